import settling { Predictor, Settings }
import ./answers { answers_to }
import ./series { each_second, measured, rounded, steep_shapes, thermometer, unrounded }

test "an exact straight or accelerating series never shows a limit" {
  shape = each(steep_shapes)
  scale = each(1e-12, -0.1, 1e6)
  settings = Settings { ..unrounded, slowest: each(2s, 1h) }
  values = each_second(60, t => scale * shape.height(t))
  expect answers_to(values, settings).all(answer => answer.has_no_limit())
}

test "a noisy and rounded straight or accelerating series never shows a limit" {
  shape = each(steep_shapes)
  scale = each(0.002, -0.1)
  values = measured(each_second(200, t => 20.0 + scale * shape.height(t)), each(0..2))
  expect answers_to(values).all(answer => answer.has_no_limit())
}

test "a level series is ready once it has been level for long enough" {
  values = measured(List.filled(120, 21.5), 1, noise: each(0.0, 0.02))
  answers = answers_to(values, Settings { ..thermometer, slowest: 2m })
  expect answers[8].has_no_limit()
  expect answers[119].prediction is :ready(estimate)
    and estimate.value.is_near(21.5, 0.02)
    and estimate.time_left == 0s
}

test "an exactly level series has a limit from its fourth reading" {
  answers = answers_to(List.filled(4, 21.5), unrounded)
  expect answers[..3].all(answer => answer.has_no_limit())
  expect answers[3].prediction is :tentative(estimate) and estimate.value == 21.5
}

// The four readings after the pause round to one value, so a fast curve fits them exactly.
test "a pause in the readings doesn't make a straight line look settled" {
  (slope, resolution) = each((0.01, 0.1), (-0.003, 0.1), (0.001, 0.01))
  var predictor = Predictor.new(Settings { tolerance: 0.2, resolution, slowest: each(10s, 2m) })
  for second in [0, 100, 101, 102, 103, 104, 105, 106] {
    value = rounded(20.0 + slope * F64(second), resolution)
    expect predictor.add(1s * second, value) is :no_visible_limit
  }
}

// The line has moved by three steps, but all except one of the readings are the same.
test "a burst of readings after a pause doesn't make a straight line look settled" {
  var predictor = Predictor.new(Settings { tolerance: 0.2, resolution: 0.1, slowest: 10s })
  _ = predictor.add(0s, 20.0)
  for index in 0..150 {
    at = 100s + 100ms * index
    expect predictor.add(at, rounded(20.0 + 0.003 * at.float_seconds(), 0.1)) is :no_visible_limit
  }
}
