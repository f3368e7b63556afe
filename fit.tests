test "a fit with the right time constant recovers the curve" {
  var running = RunningFit.new(30.0)
  for second in 1..=10 {
    running.add(F64(second), 17.0 - 17.0 * (F64(-second) / 30.0).exp())
  }

  fit = running.solve()
  expect fit.final_value().is_near(17.0, 1e-9)
  expect fit.error.is_near(0.0, 1e-9)
  expect fit.value_at(30.0).is_near(10.746, 0.001)
}

test "the time left runs down to zero, whichever way the curve goes" {
  rise = each(8.0, -8.0)
  fit = Fit { time_constant: 10.0, start: 3.0, rise, error: 0.0, roughness: 0.0, leverage: 1.0 }

  // The gap halves every 6.931 seconds.
  expect fit.seconds_left(0.0, 1.0).is_near(20.794, 0.001)
  expect fit.seconds_left(20.0, 1.0).is_near(0.794, 0.001)
  expect fit.seconds_left(21.0, 1.0) == 0.0
  expect Fit { ..fit, rise: 0.0 }.seconds_left(0.0, 1.0) == 0.0
}

// The sum of the squared residuals of the best curve that's made to end at `final_value`.
fn error_ending_at(points: [(F64, F64)], final_value: F64) -> F64 {
  slope = points.sum(((x, y)) => (1.0 - x) * (y - final_value))
    / points.sum(((x, _)) => (1.0 - x).powi(2))

  points.sum(((x, y)) => (y - final_value - slope * (1.0 - x)).powi(2))
}

test "running sums agree with a fit to the stored readings" (first: i8, rest: List<i8>) {
  var running = RunningFit.new(7.0), points: List<(F64, F64)> = [(0.0, 0.0)]
  for value in [first] + rest {
    seconds = F64(points.size)
    running.add(seconds, F64(value))
    points.push((1.0 - (-seconds / 7.0).exp(), F64(value)))
  }

  fit = running.solve()
  residuals = points.map(((x, y)) => y - fit.start - fit.rise * x)
  changes = List.filled_by(points.size - 1, i => residuals[i + 1] - residuals[i])

  // These two conditions define the least-squares line.
  expect residuals.sum().is_near(0.0, 1e-6)
  expect List.filled_by(points.size, i => residuals[i] * points[i].0).sum().is_near(0.0, 1e-6)

  expect fit.error.is_near(residuals.sum(r => r * r), 1e-6)
  expect fit.roughness.is_near(changes.sum(c => c * c), 1e-6)
  expect error_ending_at(points, fit.final_value() + 3.0)
    .is_near(fit.error + 9.0 / fit.leverage, 1e-6)
}
