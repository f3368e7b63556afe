import ./running_pair { fit_pair }

// In the shortest run, the stages differ in shape by only a few parts in a million.
test "a pair with the right time constants recovers the curve, however little of it has passed" {
  gap = each(1e-5, 0.01, 1.0, 20.0)
  points = List.filled_by(11, index => {
    seconds = gap * F64(index)
    (seconds, 22.5 * progress(seconds, 30.0) - 6.0 * progress(seconds, 8.0))
  })

  curve = fit_pair(points[1..], 8.0, 30.0)
  expect curve.final_value().is_near(16.5, 1e-6)
  expect curve.first is some(first) and first.rise.is_near(-6.0, 1e-6)

  // The stages cancel at first, so it's their own movement that sets the precision.
  expect curve.error().is_near(0.0, 1e-14 * (6.0 * progress(10.0 * gap, 8.0)).powi(2))
}

test "stages that are both over by the second reading fit as one does" {
  curve = fit_pair([(100.0, 4.0), (101.0, 5.0), (102.0, 6.0)], 0.5, each(1.0, 3.0))
  expect curve.final_value().is_near(5.0, 1e-4) and curve.error().is_near(2.0, 1e-4)
  expect curve.fit.leverage.is_near(1.0 / 3.0, 1e-4)
}

// The sum of the squared residuals of the best curve that's made to end at `final_value`.
fn error_ending_at(points: [(F64, F64)], final_value: F64) -> F64 {
  rows = points.map(((t, y)) => ((-t / 2.0).exp(), (-t / 7.0).exp(), y - final_value))
  (aa, ab, bb) = (rows.sum(r => r.0 * r.0), rows.sum(r => r.0 * r.1), rows.sum(r => r.1 * r.1))
  (a_y, b_y) = (rows.sum(r => r.0 * r.2), rows.sum(r => r.1 * r.2))
  first = (a_y * bb - b_y * ab) / (aa * bb - ab * ab)
  second = (b_y * aa - a_y * ab) / (aa * bb - ab * ab)
  rows.sum(((a, b, y)) => (y - first * a - second * b).powi(2))
}

test "a pair's sums agree with a fit to the stored readings" (early: [i8; 2], rest: List<i8>) {
  values = [i8(0), early[0], early[1]] + rest
  points = List.filled_by(values.size, index => (F64(index), F64(values[index])))
  curve = fit_pair(points[1..], 2.0, 7.0)
  residuals = points.map(((seconds, y)) => y - curve.value_at(seconds))
  changes = List.filled_by(points.size - 1, i => residuals[i + 1] - residuals[i])

  // These three conditions define the least-squares fit.
  expect residuals.sum().is_near(0.0, 1e-6)
  for time_constant in [2.0, 7.0] {
    products = List.filled_by(points.size, i => residuals[i] * (F64(-i) / time_constant).exp())
    expect products.sum().is_near(0.0, 1e-6)
  }

  expect curve.error().is_near(residuals.sum(r => r * r), 1e-6)
  expect curve.fit.roughness.is_near(changes.sum(c => c * c), 1e-6)
  expect error_ending_at(points, curve.final_value() + 3.0)
    .is_near(curve.error() + 9.0 / curve.fit.leverage, 1e-6)
}
