fn is_unrelenting(rates: [F64]) -> Bool {
  var pace = Pace.new()
  for rate in rates { pace.add(rate) }
  pace.is_unrelenting()
}

test is_unrelenting {
  [2.0, 2.0, 1.999]   => true
  [-1.0, -2.0, -4.0]  => true
  [0.0, 0.0, 1.0]     => true
  [0.0, 0.0]          => false
  [2.0, 1.9, 5.0]     => false
  [-2.0, -1.9]        => false
  [1.0, -3.0]         => false
  [1.0, 0.994, 0.988] => false
}
