test "a survey finds the deepest dip, though it's narrow and its samples are high" {
  floor_at = each(0.0, 0.4, 17.3, 40.0)
  found = survey(0.0, 40.0, at => {
    (min(1.0 + (at - 30.0).powi(2) / 100.0, 0.5 + (at - floor_at).powi(2) / 4.0), 0.0)
  })

  expect found.is_near(floor_at, 1e-5)
}

test "the second number decides, even in a stretch that falls between two samples" {
  sign = each(1.0, -1.0)
  found = survey(0.0, 40.0, at => {
    excess = (at - 17.3).powi(2) - 0.01
    if excess > 0.0 { (excess, 0.0) } else { (0.0, sign * at) }
  })

  expect found.is_near(17.3 - sign * 0.1, 1e-5)
}

test "a survey stays in its span, however short or flat that is" {
  to = each(2.5, 2.6, 40.0)
  expect 2.5 <= survey(2.5, to, _ => (1.0, 0.0)) <= to
  expect survey(2.5, to, at => (-at, 0.0)).is_near(to, 1e-9)
}

test "a survey tells two dips apart that lie between the same samples" {
  (deeper, other) = each((17.0, 18.5), (18.5, 17.0), (0.3, 2.0))
  found = survey(0.0, 40.0, at => ((at - deeper).powi(2) * ((at - other).powi(2) + 1e-4), 0.0))
  expect found.is_near(deeper, 1e-4)
}
