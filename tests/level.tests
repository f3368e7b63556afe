// A level series gets a limit in the end, so a slope that the readings can't tell from level gets
// one too. These tests say when, how faint it has to be, and that it's withdrawn once the slope
// shows.
import random
import settling { Estimate, Predictor, Settings }
import ./answers { answers_to, first_ready }
import ./series {
  any_sign, each_second, gentle_shapes, measured, rounded, spread, staged, thermometer, unrounded,
}

test "a level series is ready once it has been level for long enough" {
  values = measured(List.filled(120, 21.5), 1, noise: each(0.0, 0.02))
  answers = answers_to(values, Settings { ..thermometer, slowest: 2m })
  expect answers[8].has_no_limit()
  expect answers[119].prediction is :ready(estimate)
    and estimate.value.is_near(21.5, 0.02)
    and estimate.time_left == 0s
}

test "an exactly level series has a limit from its fourth reading" {
  answers = answers_to(List.filled(4, 21.5), unrounded)
  expect answers[..3].all(answer => answer.has_no_limit())
  expect answers[3].prediction is :tentative(estimate) and estimate.value == 21.5
}

test "an exactly level series is ready at its eighth reading, with a range of no width" {
  answers = answers_to(List.filled(8, 20.0), unrounded)
  expect first_ready(answers) == 7s
  expect answers[7].prediction
    == :ready(Estimate { value: 20.0, low: 20.0, high: 20.0, time_left: 0s })
}

test "with `second_stage`, an exactly level series has a limit from its sixth reading" {
  answers =
    answers_to(List.filled(6, 21.5), Settings { ..staged(), resolution: 0.0 }, 297.5s, 500ms)
  expect answers[..5].all(answer => answer.has_no_limit())
  expect answers[5].prediction is :tentative(estimate) and estimate.value == 21.5
}

test "with `second_stage`, a level series is believed in the end, even after a jump" {
  values = measured([each(21.5, 5.0)] + List.filled(250, 21.5), 1, noise: each(0.0, 0.02))
  answers = answers_to(values, Settings { ..staged(), slowest: 2m })
  expect answers[..20].all(answer => answer.has_no_limit())
  expect answers[250].is_ready_near(21.5, 0.02)
}

test "by default, a thermometer that's level from the start is believed after about ten minutes" {
  answers = answers_to(List.filled(660, 20.0))
  expect answers[..600].all(answer => answer.has_no_limit())
  expect answers[659].is_ready()
}

// A lower `slowest` lets a level series be believed within a few readings.
const hasty = Settings { ..thermometer, slowest: 2m }

fn shown(count: Int, height: fn(F64) -> F64) -> List<F64> {
  each_second(count, t => (20.0 + height(t)).round_to(2))
}

test "a line whose slope shows in its rounded readings has no limit, though the fits agree" {
  slope = each(0.0005, 0.001, -0.001)
  answers = answers_to(shown(300, t => slope * t), hasty)
  expect answers.all(answer => answer.has_no_limit())
}

test "a fainter line passes for level, until it has moved by two steps of the sensor" {
  values = shown(600, t => 0.0001 * t)
  answers = answers_to(values, hasty)
  expect values[..50] == List.filled(50, 20.0) and answers[24].is_ready()

  expect values[150] == 20.02
  expect answers[150..].all(answer => answer.has_no_limit())
}

test "a faint series that accelerates passes for level, until it has moved by two steps" {
  values = shown(600, t => 0.01 * (t / 100.0).exp())
  answers = answers_to(values, hasty)
  expect values[..41] == List.filled(41, 20.01) and answers[24].is_ready()

  expect values[92] == 20.03
  expect answers[92..].all(answer => answer.has_no_limit())
}

// With the shorter settings no curve can follow the line, so only the straight fit sees its slope.
test "however low `slowest` is, a line has no limit once it has moved by three steps" {
  slowest = each(1us, 1s, 5s, 30s)
  slope = each(0.0002, -0.001)
  answers = answers_to(shown(300, t => slope * t), Settings { ..hasty, slowest })

  shows_at = (0.03 / slope.abs()).to_int_clamped()
  expect answers[shows_at..].all(answer => answer.has_no_limit())
}

test "a faint line with noise has no limit once it has moved well past that noise" {
  slope = each(0.0005, -0.001)
  values = each_second(300, t => 20.0 + slope * t)
  answers = answers_to(measured(values, each(0..4), noise: 0.02), hasty)

  shows_at = (4.0 * 0.02 / slope.abs()).to_int_clamped()
  expect answers[shows_at..].all(answer => answer.has_no_limit())
}

// The seeds are fixed, since any noise is bound to mislead the fits once in a while.
test "a series only passes for level if it's too slow to cover the tolerance within `slowest`" {
  set_time_limit(120s)
  shape = each(gentle_shapes)
  is_noisy = each(false, true)
  var rng = random.new(2027), fastest_passed = 0.0
  for _ in 0..50 {
    slowest = spread(edit rng, 2.0, 300.0)
    resolution = spread(edit rng, 0.002, 0.1)
    noise = if is_noisy { spread(edit rng, 0.002, 0.1) } else { 0.0 }
    slope = spread(edit rng, 0.2, 5.0) * 0.2 / slowest * any_sign(edit rng)
    start = 20.0 + rng.float()
    var predictor = Predictor.new(Settings {
      tolerance: 0.2,
      resolution,
      slowest: 1s * slowest.ceil().to_int_clamped(),
    })

    var at = 0s
    for _ in 0..80 {
      t = at.float_seconds()
      value = rounded(start + slope * shape.height(t) + noise * rng.normal(), resolution)
      if predictor.add(at, value) is not :no_visible_limit {
        since = predictor.started_at()?.float_seconds() else panic("it has readings")
        speed = (slope * (shape.height(t) - shape.height(since))).abs() / (t - since)
        fastest_passed = max(fastest_passed, speed * predictor.settings.slowest.float_seconds())
      }

      at += if rng.chance(0.02) { 20s } else { 1ms * rng.between(200, 1800) }
    }
  }

  // The lower bound shows that some of these series did pass.
  expect 0.04 < fastest_passed < 0.2
}

// A few steps in a few readings could be noise, so this waits for four steps and twenty readings.
test "however its readings are bunched, a series has no limit once they've moved by four steps" {
  set_time_limit(120s)
  shape = each(gentle_shapes)
  var rng = random.new(2027), checked = 0
  for _ in 0..16 {
    resolution = spread(edit rng, 0.01, 0.1)
    slope = resolution * spread(edit rng, 0.02, 0.1) * any_sign(edit rng)
    start = 20.0 + rng.float()
    slowest = 1s * spread(edit rng, 2.0, 60.0).to_int_clamped()
    var predictor = Predictor.new(Settings { tolerance: 0.2, resolution, slowest })
    var at = 0s, run = List<F64>()
    for burst_size in [rng.between(1, 4), rng.between(1, 300), rng.between(1, 300)] {
      gap = 1ms * spread(edit rng, 1.0, 200.0).to_int_clamped()
      for _ in 0..burst_size {
        value = rounded(start + slope * shape.height(at.float_seconds()), resolution)
        prediction = predictor.add(at, value)
        if predictor.started_at() == at { run.clear() }
        run.push(value)

        if run.size >= 20 and (value - run[0]).abs() > 3.5 * resolution {
          expect prediction is :no_visible_limit
          checked += 1
        }

        at += gap
      }

      at += 1s * rng.between(20, 100)
    }
  }

  expect checked > 1000
}

test "a level series that shifts by two steps, and stays there, is believed again" {
  values = List.filled(30, 20.0) + List.filled(600, each(20.02, 19.98))
  answers = answers_to(values, Settings { ..hasty, slowest: each(5s, 2m) })
  expect answers[629].is_ready_near(values[629], 0.01)
}
