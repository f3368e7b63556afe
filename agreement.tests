fn agreement_of(widths: [F64], tolerance: F64, required_readings: Int) -> Agreement {
  var agreement = Agreement.new()
  for width in widths { agreement.add(width, tolerance, required_readings) }
  agreement
}

test "another tolerance counts back to the latest range that's too wide for it" {
  var agreement = agreement_of([0.1, 0.9, 0.2, 0.4, 0.3], 0.3, 5)
  expect agreement.streak == 1

  (tolerance, streak) = each((0.29, 0), (0.3, 1), (0.4, 3), (0.9, 5))
  agreement.recount(tolerance)
  expect agreement.streak == streak
}

test "a width that's infinite or isn't a number never agrees" {
  var agreement = agreement_of([0.1, each(F64.infinity(), F64.nan()), 0.1], 0.2, 5)
  expect agreement.streak == 1
  agreement.recount(1e100)
  expect agreement.streak == 1
}

test "only as many widths are kept as it takes to be ready" {
  agreement = agreement_of(List.filled_by(1000, index => F64(index)), 0.2, 3)
  expect agreement.widths == Deque.of([997.0, 998.0, 999.0])
}
