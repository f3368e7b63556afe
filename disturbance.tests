fn last_verdict(misses: [F64]) -> Verdict {
  var watch = Watch.new()
  verdicts = misses.map(deviations => watch.judge(deviations))
  verdicts[verdicts.size - 1]
}

test last_verdict {
  [4.0]              => :on_curve
  [1e30]             => :stray
  [-9.0, -9.0]       => :stray
  [9.0, 9.0, 0.0]    => :on_curve
  [9.0, -9.0, 9.0]   => :stray
  [9.0, 9.0, 9.0]    => :disturbed
  [-9.0, -9.0, -9.0] => :disturbed
  [2.0; 9]           => :on_curve
  [2.0; 10]          => :disturbed
  [0.7; 500]         => :on_curve
}
