// With a second stage allowed, a probe that has settled has to be told from one that drifts.
import settling { Settings }
import ./series { follow, left, since, staged }

const coarse = Settings { ..staged(), resolution: 0.1 }

test "a probe with a small second stage keeps its answer once it has settled" {
  answers = follow(coarse, 2s, 1600s, t => 37.06 - 11.0 * left(t, 5.0) - 0.3 * left(t, 60.0))
  expect since(answers, 600s).all(answer => answer.is_ready() and not answer.misses(37.06))
}

// slow/settled.sh tries 100 runs. The seeds are fixed, since noise can look like a drift.
test "so does one with noise" {
  set_time_limit(120s)
  answers = follow(coarse, 2s, 1600s, noise: 0.05, seed: each(0..8), probe: t => {
    37.0 - 2.0 * left(t, 10.0) - 0.3 * left(t, 40.0)
  })

  expect since(answers, 1000s).all(answer => answer.is_ready())
}

test "a drift that would cover the tolerance within `slowest` is never ready" {
  slope = each(0.002, 0.0005)
  answers = follow(coarse, 2s, 1600s, t => 37.0 - 11.0 * left(t, 3.0) + slope * t)
  expect not answers.any(answer => answer.is_ready())
}
