// A series that's straight, accelerating or slower than `slowest` has no visible limit.
import settling { Predictor, Settings }
import ./answers { answers_to, follow }
import ./series {
  Shape, decay, each_second, gentle_shapes, measured, rounded, staged, steep_shapes, thermometer,
  unrounded, warming,
}

test "an exact straight or accelerating series never shows a limit" {
  shape = each(steep_shapes)
  scale = each(1e-12, -0.1, 1e6)
  settings = Settings { ..unrounded, slowest: each(2s, 1h) }
  values = each_second(60, t => scale * shape.height(t))
  expect answers_to(values, settings).all(answer => answer.has_no_limit())
}

test "a noisy and rounded straight or accelerating series never shows a limit" {
  shape = each(steep_shapes)
  scale = each(0.002, -0.1)
  values = measured(each_second(200, t => 20.0 + scale * shape.height(t)), each(0..2))
  expect answers_to(values).all(answer => answer.has_no_limit())
}

test "a straight or accelerating series has no limit, though two stages could follow it" {
  settings = each(staged(), staged(5s, 10m))
  is_straight = each(true, false)
  answers =
    follow(settings, 500ms, 300s, t => 20.0 + if is_straight { 0.05 * t } else { 0.002 * t * t })
  expect answers.all(answer => answer.has_no_limit() and answer.stages == [])
}

test "with `second_stage`, a noisy line or accelerating series with a spike has no limit" {
  set_time_limit(120s)
  shape = each(gentle_shapes + [Shape.bend])
  slope = each(0.002, -0.1)
  var values = measured(each_second(120, t => 20.0 + slope * shape.height(t)), 1)
  values[each(0, 1, 4)] += each(0.0, 3.0)
  expect answers_to(values, staged()).all(answer => answer.has_no_limit())
}

// The four readings after the pause round to one value, so a fast curve fits them exactly.
test "a pause in the readings doesn't make a straight line look settled" {
  (slope, resolution) = each((0.01, 0.1), (-0.003, 0.1), (0.001, 0.01))
  var predictor = Predictor.new(Settings { tolerance: 0.2, resolution, slowest: each(10s, 2m) })
  for second in [0, 100, 101, 102, 103, 104, 105, 106] {
    value = rounded(20.0 + slope * F64(second), resolution)
    expect predictor.add(1s * second, value) is :no_visible_limit
  }
}

// The line has moved by three steps, but all except one of the readings are the same.
test "a burst of readings after a pause doesn't make a straight line look settled" {
  var predictor = Predictor.new(Settings { tolerance: 0.2, resolution: 0.1, slowest: 10s })
  _ = predictor.add(0s, 20.0)
  for index in 0..150 {
    at = 100s + 100ms * index
    expect predictor.add(at, rounded(20.0 + 0.003 * at.float_seconds(), 0.1)) is :no_visible_limit
  }
}

test "a process that's slower than the slowest curve has no visible limit" {
  values = each_second(100, warming)
  answers = answers_to(values, Settings { ..thermometer, slowest: 20s })
  expect answers.all(answer => answer.has_no_limit())
}

test "with `second_stage`, a process that's slower than the slowest curve has no visible limit" {
  time_constant = each(110.0, 300.0)
  values = each_second(300, t => rounded(decay(20.0, 37.0, time_constant, t), 0.01))
  answers = answers_to(values, Settings { ..staged(), slowest: 100s })
  expect answers.all(answer => answer.has_no_limit())
}
