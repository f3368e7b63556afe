// The defaults and the limits that README.md promises.
import settling {
  BadReading, Predictor, ReadingCount, Resolution, Settings, TimeConstant, Tolerance, largest_value,
}
import sim
import tasks
import ./answers { answers_to }
import ./series { decay, each_second, staged, thermometer, unrounded }

test "the defaults are five readings and an hour, and no second stage" {
  settings = Settings { tolerance: 0.2, resolution: 0.0 }
  expect settings.required_readings == 5 and settings.slowest == 1h
  expect settings.second_stage is none
}

test "a curve has a limit if it's just faster than `slowest`, and none if it's just slower" {
  (settings, slowest) = each((unrounded, 3600.0), (Settings { ..unrounded, slowest: 2m }, 120.0))
  faster = each_second(300, t => decay(20.0, 37.0, 0.99 * slowest, t))
  slower = each_second(300, t => decay(20.0, 37.0, 1.01 * slowest, t))

  expect answers_to(faster, settings)[299].is_ready_near(37.0, 0.1)
  expect answers_to(slower, settings).all(answer => answer.has_no_limit())
}

test "a setting that's out of range can't be made" {
  expect [0.0, 9e-101, 1.1e100, -0.2, F64.nan()].all(x => Tolerance.of(x) is none)
  expect [1e-100, 1e100].all(x => Tolerance.of(x) is not none)

  expect [-0.01, 1.1e100, F64.nan()].all(x => Resolution.of(x) is none)
  expect [0.0, 1e100].all(x => Resolution.of(x) is not none)

  expect ReadingCount.of(0) is none and ReadingCount.of(1) is not none
  expect TimeConstant.of(0s) is none and TimeConstant.of(1us) is not none
}

// Making one panics, as it does for any other setting that's out of range.
fn accepts_bounds(least: Duration, greatest: Duration) -> Bool {
  _ = tasks.isolated(() => staged(least, greatest)) catch _ { return false }
  true
}

test "bounds have to be in order, above zero and below `slowest`" {
  sim.allow_panics(4)
  expect not accepts_bounds(80s, 20s) and not accepts_bounds(20s, 1h)
  expect not accepts_bounds(0s, 20s) and not accepts_bounds(-1s, 20s)
  expect accepts_bounds(40s, 40s) and accepts_bounds(1us, 1h - 1us)
}

test "a value can be as large as 1e100, and no larger" {
  var predictor = Predictor.new(thermometer)
  sign = each(1.0, -1.0)
  expect predictor.add(0s, sign * 1.000_000_001e100) fails :too_large
  expect predictor.add(0s, sign * 1e100) succeeds
}

test "readings can span all of a Duration's range" {
  gap = 1us * (1 << 56)
  var predictor = Predictor.new(Settings { ..unrounded, slowest: gap * 16 })
  for step in 0..=32 {
    _ = predictor.add(gap * (step - 16), decay(20.0, 37.0, 10.0, F64(step)))
  }

  expect predictor.started_at() == gap * -16
  expect predictor.prediction() is :ready(estimate) and estimate.value.is_near(37.0, 0.001)
}

test "a refusal says what was wrong" {
  expect "{BadReading.not_finite}" == "the reading isn't a finite number"
  expect "{BadReading.too_large}".ends_with("largest_value, which is 1e100")
  expect "{BadReading.out_of_order}" == "the reading isn't later than the one before it"
}
