import settling { Predictor, Settings }
import ./answers { answers_to, feed }
import ./series { decay, each_second, measured, rounded, steep_shapes, thermometer, unrounded }

test "an exact straight or accelerating series never shows a limit" {
  shape = each(steep_shapes)
  scale = each(1e-12, -0.1, 1e6)
  settings = Settings { ..unrounded, slowest: each(2s, 1h) }
  values = each_second(60, t => scale * shape.height(t))
  expect answers_to(values, settings).all(answer => answer.has_no_limit())
}

test "a noisy and rounded straight or accelerating series never shows a limit" {
  shape = each(steep_shapes)
  scale = each(0.002, -0.1)
  values = measured(each_second(200, t => 20.0 + scale * shape.height(t)), each(0..2))
  expect answers_to(values).all(answer => answer.has_no_limit())
}

test "a level series is ready once it has been level for long enough" {
  values = measured(List.filled(120, 21.5), 1, noise: each(0.0, 0.02))
  answers = answers_to(values, Settings { ..thermometer, slowest: 2m })
  expect answers[8].has_no_limit()
  expect answers[119].prediction is :ready(estimate)
    and estimate.value.is_near(21.5, 0.02)
    and estimate.time_left == 0s
}

test "a glitch in the first reading isn't a curve that has leveled off" {
  values = each_second(100, t => 20.0 + 0.002 * t)
  var readings = measured(values, each(0..3), noise: each(0.0, 0.02))
  readings[0] = each(0.0, 20.3, 85.0)
  expect answers_to(readings).all(answer => answer.has_no_limit())
}

test "a series that's level after its first reading is judged as a level one" {
  values = measured([20.0] + List.filled(140, 37.0), 1)
  answers = answers_to(values, Settings { ..thermometer, slowest: 2m })
  expect answers[..20].all(answer => answer.has_no_limit())
  expect answers[140].is_ready_near(37.0, 0.02)
}

test "a run that's only a jump restarts on its 16th reading, even if the second is a step short" {
  var predictor = Predictor.new(thermometer)
  answers = feed(edit predictor, [20.0, each(37.0, 36.99)] + List.filled(30, 37.0))
  expect answers.all(answer => answer.has_no_limit())
  expect predictor.started_at() == 15s
}

test "a second reading that's a few steps short shows a curve, and goes on showing it" {
  answers = answers_to([20.0, 36.97] + List.filled(100, 37.0))
  expect answers[20..].all(answer => answer.is_ready_near(37.0, 0.01))
}

test "an exactly level series has a limit from its fourth reading" {
  answers = answers_to(List.filled(4, 21.5), unrounded)
  expect answers[..3].all(answer => answer.has_no_limit())
  expect answers[3].prediction is :tentative(estimate) and estimate.value == 21.5
}

test "a curve that's over within a few readings still has a limit" {
  values = measured(each_second(20, t => decay(20.0, 37.0, 0.5, t)), each(0..3))
  expect answers_to(values)[19].is_ready_near(37.0, 0.05)
}

// The four readings after the pause round to one value, so a fast curve fits them exactly.
test "a pause in the readings doesn't make a straight line look settled" {
  (slope, resolution) = each((0.01, 0.1), (-0.003, 0.1), (0.001, 0.01))
  var predictor = Predictor.new(Settings { tolerance: 0.2, resolution, slowest: each(10s, 2m) })
  for second in [0, 100, 101, 102, 103, 104, 105, 106] {
    value = rounded(20.0 + slope * F64(second), resolution)
    expect predictor.add(1s * second, value) is :no_visible_limit
  }
}

// The line has moved by three steps, but all except one of the readings are the same.
test "a burst of readings after a pause doesn't make a straight line look settled" {
  var predictor = Predictor.new(Settings { tolerance: 0.2, resolution: 0.1, slowest: 10s })
  _ = predictor.add(0s, 20.0)
  for index in 0..150 {
    at = 100s + 100ms * index
    expect predictor.add(at, rounded(20.0 + 0.003 * at.float_seconds(), 0.1)) is :no_visible_limit
  }
}
