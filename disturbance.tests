import ./bank { Bank }

fn last_verdict(misses: [F64]) -> Verdict {
  var watch = Watch.new()
  verdicts = misses.map(deviations => watch.judge(deviations, harmless: 1.0))
  verdicts[verdicts.size - 1]
}

test last_verdict {
  [4.0]              => :on_curve
  [5.0]              => :on_curve
  [-5.01]            => :stray
  [1e30]             => :stray
  [-9.0, -9.0]       => :stray
  [9.0, 9.0, 0.0]    => :on_curve
  [9.0, -9.0, 9.0]   => :stray
  [9.0, 9.0, 9.0]    => :disturbed
  [-9.0, -9.0, -9.0] => :disturbed
  [2.0; 9]           => :on_curve
  [2.0; 10]          => :disturbed
  [-2.0; 9]          => :on_curve
  [-2.0; 10]         => :disturbed
  [0.7; 500]         => :on_curve
  [-0.7; 500]        => :on_curve
}

test "a miss that's smaller than the noise adds up slowly, unless it's harmless" {
  miss = each(0.5, -0.5)
  var strict = Watch.new(), lenient = Watch.new()
  verdicts = List.filled_by(145, _ => strict.judge(miss, harmless: 0.25))
  expect verdicts[..143].all(verdict => verdict is :on_curve) and verdicts[144] is :disturbed
  for _ in 0..1000 { expect lenient.judge(miss, harmless: 0.5) is :on_curve }
}

// In least squares, that's how much a reading adds to the error, however far it is from the others.
test "the square of a miss is what the reading adds to the error, and its sign is the side" {
  var bank = Bank.new(1h)
  for second in 1..60 {
    bank.add(F64(second), 17.0 - 17.0 * (F64(-second) / 30.0).exp())
  }

  before = bank.solve()

  seconds = each(60.0, 90.0, 600.0)
  offset = each(0.01, -0.01)
  value = 17.0 - 17.0 * (-seconds / 30.0).exp() + offset
  bank.add(seconds, value)
  after = bank.solve()

  expected = (after.best.error - before.best.error).sqrt().copysign(offset)
  expect (miss(before, after, seconds, value) / expected).is_near(1.0, 0.01)
}
