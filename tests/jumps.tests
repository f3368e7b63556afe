// A jump follows no decay, though a fast curve comes closer to an early one than a straight line
// does. It has to be told from a curve that really is that fast.
import random
import settling { Predictor, Settings }
import ./answers { answers_to, feed, follow, restarts, stays_ready_from }
import ./series {
  any_sign, decay, each_second, left, measured, rounded, spread, staged, thermometer, unrounded,
  warming, within,
}

test "a jump withdraws the answer at once, and restarts on its third reading" {
  var predictor = Predictor.new(thermometer)
  _ = feed(edit predictor, measured(each_second(100, warming), 1))
  expect predictor.prediction() is :ready(_)

  value = each(30.0, 37.0, 1e100)
  expect predictor.add(100s, value) is :no_visible_limit
  expect predictor.add(101s, value) is :no_visible_limit and predictor.started_at() == 0s
  expect predictor.add(102s, value) is :no_visible_limit and predictor.started_at() == 102s
}

test "a jump is noticed even if it's tiny beside the distance that the readings have come" {
  var predictor = Predictor.new(unrounded)
  values = each_second(1503, t => decay(0.0, 5000.0, 600.0, t))
  _ = feed(edit predictor, values[..1500])
  expect predictor.prediction() is :ready(_) and predictor.started_at() == 0s

  _ = feed(edit predictor, values[1500..].map(value => value + 0.3), 1500s)
  expect predictor.started_at() == 1502s
}

test "a glitch in the first reading isn't a curve that has leveled off" {
  values = each_second(100, t => 20.0 + 0.002 * t)
  var readings = measured(values, each(0..3), noise: each(0.0, 0.02))
  readings[0] = each(0.0, 20.3, 85.0)
  expect answers_to(readings).all(answer => answer.has_no_limit())
}

test "a series that's level after its first reading is judged as a level one" {
  values = measured([20.0] + List.filled(140, 37.0), 1)
  answers = answers_to(values, Settings { ..thermometer, slowest: 2m })
  expect answers[..20].all(answer => answer.has_no_limit())
  expect answers[140].is_ready_near(37.0, 0.02)
}

test "a run that's only a jump restarts on its 16th reading, even if the second is a step short" {
  var predictor = Predictor.new(thermometer)
  answers = feed(edit predictor, [20.0, each(37.0, 36.99)] + List.filled(30, 37.0))
  expect answers.all(answer => answer.has_no_limit())
  expect predictor.started_at() == 15s
}

test "a second reading that's a few steps short shows a curve, and goes on showing it" {
  answers = answers_to([20.0, 36.97] + List.filled(100, 37.0))
  expect answers[20..].all(answer => answer.is_ready_near(37.0, 0.01))
}

test "a curve that's over within a few readings still has a limit" {
  values = measured(each_second(20, t => decay(20.0, 37.0, 0.5, t)), each(0..3))
  expect answers_to(values)[19].is_ready_near(37.0, 0.05)
}

// Its first three readings are too low, if it's read ten times a second.
fn slow_after_a_jump(t: F64) -> F64 {
  37.0 - 17.0 * left(t, 600.0) - if t < 0.25 { 0.5 } else { 0.0 }
}

test "a slow curve that begins with a jump restarts once, and is only ready near its final value" {
  answers = follow(within(0.5), 100ms, 600s, slow_after_a_jump)
  expect not answers.any(answer => answer.is_ready() and answer.misses(37.0))
  expect stays_ready_from(answers, 450s)
  expect restarts(answers) == [1.8s]
}

test "a noisy slow curve that begins with a jump isn't ready early" {
  set_time_limit(120s)
  for seed in 0..100 {
    answers = follow(within(0.5), 100ms, 30s, slow_after_a_jump, noise: 0.02, seed: seed)
    expect not answers.any(answer => answer.is_ready())
  }
}

test "a line that begins with a jump restarts once, and never shows a limit" {
  answers = follow(Settings { tolerance: 0.5, resolution: 0.1 }, 1s, 900s, t => {
    20.0 + 0.003 * t - if t < 3.0 { 1.0 } else { 0.0 }
  })

  expect answers.all(answer => answer.has_no_limit())
  expect restarts(answers) == [19s]
}

// The seeds are fixed, since any noise is bound to mislead the fits once in a while.
test "no jump that stands out, early or late, gives a line a limit or a curve a wrong answer" {
  set_time_limit(120s)
  (second_stage, runs) = each((none, 150), (staged().second_stage, 20))
  is_straight = each(true, false)
  var rng = random.new(2027)
  for seed in 0..runs {
    resolution = spread(edit rng, 0.001, 0.1)
    noise = if rng.chance(0.5) { 0.0 } else { spread(edit rng, 0.002, 0.05) }
    jump = max(resolution, noise) * spread(edit rng, 8.0, 100.0) * any_sign(edit rng)
    jump_at = spread(edit rng, 2.0, 40.0).floor()
    settings = Settings { tolerance: spread(edit rng, 0.2, 1.0), resolution, second_stage }
    time_constant = spread(edit rng, 1000.0, 3000.0)
    answers = follow(settings, 100ms, 15s, noise: noise, seed: seed, probe: t => {
      progress = if is_straight { t / time_constant } else { 1.0 - left(t, time_constant) }
      20.0 + 17.0 * progress + if 10.0 * t < jump_at - 0.5 { jump } else { 0.0 }
    })

    if is_straight { expect answers.all(answer => answer.has_no_limit()) }

    expect not answers.any(answer => answer.is_ready() and answer.misses(37.0))
  }
}

// The last step comes late, so the residuals stay on one side for many readings.
test "a curve that ends just past a step of the sensor isn't taken for a jump" {
  var predictor = Predictor.new(Settings { tolerance: 0.2, resolution: 0.1 })
  values = each_second(100, t => rounded(decay(36.052, 37.052, 2.5, t), 0.1))
  expect feed(edit predictor, values)[99].is_ready() and predictor.started_at() == 0s
}
