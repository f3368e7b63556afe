// With a second stage allowed, a probe that has settled has to be told from one that drifts.
import random
import settling { Predictor, Settings }
import ./answers { feed, follow, since, stays_ready_from }
import ./series { any_sign, each_second, left, rounded, small_second_stage, spread, staged }

const staged_in_tenths = Settings { ..staged(), resolution: 0.1 }

// The bound on rounding grows until it would excuse a drift, and then a curve of one stage.
test "with `second_stage`, a probe that has settled stays ready, and keeps both stages" {
  set_time_limit(120s)
  values = each_second(1500, t => {
    rounded(37.0 - 11.0 * left(t, 2.0) - 0.9 * left(t, 20.0), 0.1)
  })

  var predictor = Predictor.new(Settings { ..staged(15s, 25s), resolution: 0.1 })
  expect feed(edit predictor, values)[200..]
    .all(answer => answer.is_ready() and not answer.misses(37.0))

  expect predictor.stages().size == 2
}

test "a probe with a small second stage keeps its answer once it has settled" {
  answers = follow(staged_in_tenths, 2s, 1600s, small_second_stage)
  expect since(answers, 600s).all(answer => answer.is_ready() and not answer.misses(37.06))
}

// slow/settled.sh tries 100 runs. The seeds are fixed, since noise can look like a drift.
test "a noisy probe with a small second stage keeps its answer once it has settled" {
  set_time_limit(120s)
  answers = follow(staged_in_tenths, 2s, 1600s, noise: 0.05, seed: each(0..8), probe: t => {
    37.0 - 2.0 * left(t, 10.0) - 0.3 * left(t, 40.0)
  })

  expect stays_ready_from(answers, 1000s)
}

test "a first stage and then a drift is never ready, and has no limit once the drift shows" {
  drift = each(0.02, -0.02, 0.3)
  answers = follow(staged(), 500ms, 300s, t => 35.0 - 11.0 * left(t, 3.0) + drift * t)
  expect answers.all(answer => not answer.is_ready())
  expect answers[40..].all(answer => answer.has_no_limit() and answer.stages == [])
}

test "a drift that would cover the tolerance within `slowest` is never ready" {
  slope = each(0.002, 0.0005)
  answers = follow(staged_in_tenths, 2s, 1600s, t => 37.0 - 11.0 * left(t, 3.0) + slope * t)
  expect not answers.any(answer => answer.is_ready())
}

// The seeds are fixed, since noise can look like a drift.
test "whatever the size of its second stage, a probe that has long been settled is ready" {
  set_time_limit(120s)
  noise_in_steps = each(0.0, 0.5)
  var rng = random.new(2027)
  for seed in 0..12 {
    resolution = spread(edit rng, 0.02, 0.1)
    size = resolution * spread(edit rng, 1.0, 8.0) * any_sign(edit rng, plus_chance: 0.7)
    (first, second) = (spread(edit rng, 4.0, 10.0), spread(edit rng, 20.0, 60.0))
    final_value = 37.0 + rng.float()
    settings = Settings { ..staged(), resolution }
    answers = follow(
      settings,
      4s,
      1400s,
      noise: noise_in_steps * resolution,
      seed: seed,
      probe: t => { final_value - 8.0 * left(t, first) - size * left(t, second) },
    )

    expect since(answers, 1000s).all(answer => answer.is_ready() and not answer.misses(final_value))
  }
}

test "however slow a drift is, it has no limit once the readings plainly show it" {
  set_time_limit(120s)
  slope = each(0.00002, -0.0001)
  settings = Settings { ..staged(), tolerance: each(0.2, 10.0), resolution: 0.001 }
  answers = follow(settings, 2s, 800s, t => 37.0 - 11.0 * left(t, 3.0) + slope * t)
  expect since(answers, 700s).all(answer => answer.has_no_limit())
}
