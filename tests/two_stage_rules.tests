// The rules that hold for one stage, tried with a second stage allowed.
import random
import settling { Bounds, Predictor, Settings, largest_value }
import ./answers { Answer, answers_to, feed }
import ./series {
  Shape, any_scale, decay, each_second, gentle_shapes, left, measured, rounded, staged,
}

test "with `second_stage`, a noisy straight or accelerating series has no limit, even with a spike" {
  set_time_limit(120s)
  shape = each(gentle_shapes + [Shape.bend])
  slope = each(0.002, -0.1)
  var values = measured(each_second(120, t => 20.0 + slope * shape.height(t)), 1)
  values[each(0, 1, 4)] += each(0.0, 3.0)
  expect answers_to(values, staged()).all(answer => answer.has_no_limit())
}

test "with `second_stage`, a process that's slower than the slowest curve has no visible limit" {
  time_constant = each(110.0, 300.0)
  values = each_second(300, t => rounded(decay(20.0, 37.0, time_constant, t), 0.01))
  answers = answers_to(values, Settings { ..staged(), slowest: 100s })
  expect answers.all(answer => answer.has_no_limit())
}

test "with `second_stage`, a level series is believed in the end, even after a jump" {
  values = measured([each(21.5, 5.0)] + List.filled(250, 21.5), 1, noise: each(0.0, 0.02))
  answers = answers_to(values, Settings { ..staged(), slowest: 2m })
  expect answers[..20].all(answer => answer.has_no_limit())
  expect answers[250].is_ready_near(21.5, 0.02)
}

// The bound on rounding grows until it would excuse a drift, and then a curve of one stage.
test "with `second_stage`, a probe that has settled stays ready, and keeps both stages" {
  set_time_limit(120s)
  values = each_second(1500, t => {
    rounded(37.0 - 11.0 * left(t, 2.0) - 0.9 * left(t, 20.0), 0.1)
  })

  var predictor = Predictor.new(Settings { ..staged(15s, 25s), resolution: 0.1 })
  expect feed(edit predictor, values)[200..]
    .all(answer => answer.is_ready() and not answer.misses(37.0))

  expect predictor.stages().size == 2
}

test "at any scale of time, value and bounds, an estimate is finite and in order" (seed: u64) {
  set_time_limit(120s)
  var rng = random.new(seed)
  size = any_scale(edit rng, -320, 98)
  noise = size * any_scale(edit rng, -20, 0)
  gap = 1 << rng.between(0, 54)
  slowest = rng.between(1, 60)
  greatest = rng.between(0, slowest - 1)
  least = max(greatest - rng.between(0, 3), 0)
  var predictor = Predictor.new(Settings {
    tolerance: any_scale(edit rng, -99, 99),
    resolution: if rng.chance(0.5) { 0.0 } else { any_scale(edit rng, -320, 99) },
    slowest: 1us * (1 << slowest),
    second_stage: Bounds { least: 1us * (1 << least), greatest: 1us * (1 << greatest) },
  })

  var at = -1us * (1 << 60)
  for step in 0..20 {
    at += 1us * if rng.chance(0.1) { 1 << rng.between(0, 55) } else { gap }
    on_curve = decay(size, 0.0, 5.0, F64(step)) + noise * rng.normal()
    answer =
      Answer.after(edit predictor, at, if rng.chance(0.03) { -largest_value } else { on_curve })
    expect answer.stages.all(stage => stage.size.is_finite() and stage.time_constant >= 0s)
    expect answer.is_finite_and_in_order()
  }
}
