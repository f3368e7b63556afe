// Readings that are level and then jump follow no decay, though a fast one comes closer to them
// than a straight line does.
import random
import settling { Settings }
import ./answers { follow, stays_ready_from }
import ./series { any_sign, left, spread, staged, within }

// Its first three readings are too low, if it's read ten times a second.
fn slow_after_a_jump(t: F64) -> F64 {
  37.0 - 17.0 * left(t, 600.0) - if t < 0.25 { 0.5 } else { 0.0 }
}

test "a slow curve that begins with a jump is only ready near its final value" {
  answers = follow(within(0.5), 100ms, 600s, slow_after_a_jump)
  expect not answers.any(answer => answer.is_ready() and answer.misses(37.0))
  expect stays_ready_from(answers, 450s)
}

test "a noisy slow curve that begins with a jump isn't ready early" {
  set_time_limit(120s)
  for seed in 0..100 {
    answers = follow(within(0.5), 100ms, 30s, slow_after_a_jump, noise: 0.02, seed: seed)
    expect not answers.any(answer => answer.is_ready())
  }
}

test "a line that begins with a jump never shows a limit" {
  answers = follow(Settings { tolerance: 0.5, resolution: 0.1 }, 1s, 900s, t => {
    20.0 + 0.003 * t - if t < 3.0 { 1.0 } else { 0.0 }
  })

  expect answers.all(answer => answer.has_no_limit())
}

// The seeds are fixed, since any noise is bound to mislead the fits once in a while.
test "no jump that stands out, early or late, gives a line a limit or a curve a wrong answer" {
  set_time_limit(120s)
  (second_stage, runs) = each((none, 150), (staged().second_stage, 20))
  is_straight = each(true, false)
  var rng = random.new(2027)
  for seed in 0..runs {
    resolution = spread(edit rng, 0.001, 0.1)
    noise = if rng.chance(0.5) { 0.0 } else { spread(edit rng, 0.002, 0.05) }
    jump = max(resolution, noise) * spread(edit rng, 8.0, 100.0) * any_sign(edit rng)
    jump_at = spread(edit rng, 2.0, 40.0).floor()
    settings = Settings { tolerance: spread(edit rng, 0.2, 1.0), resolution, second_stage }
    time_constant = spread(edit rng, 1000.0, 3000.0)
    answers = follow(settings, 100ms, 15s, noise: noise, seed: seed, probe: t => {
      progress = if is_straight { t / time_constant } else { 1.0 - left(t, time_constant) }
      20.0 + 17.0 * progress + if 10.0 * t < jump_at - 0.5 { jump } else { 0.0 }
    })

    if is_straight { expect answers.all(answer => answer.has_no_limit()) }

    expect not answers.any(answer => answer.is_ready() and answer.misses(37.0))
  }
}
