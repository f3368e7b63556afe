// Readings that are level and then jump follow no decay, though a fast one comes closer to them
// than a straight line does.
import settling { Settings }
import ./series { follow, left, since, thermometer }

const lenient = Settings { ..thermometer, tolerance: 0.5 }

// Its first three readings are too low, if it's read ten times a second.
fn slow_after_a_jump(t: F64) -> F64 {
  37.0 - 17.0 * left(t, 600.0) - if t < 0.25 { 0.5 } else { 0.0 }
}

test "a slow curve that begins with a jump is only ready near its final value" {
  answers = follow(lenient, 100ms, 600s, slow_after_a_jump)
  expect not answers.any(answer => answer.is_ready() and answer.misses(37.0))
  expect since(answers, 450s).all(answer => answer.is_ready())
}

test "with noise, it isn't ready early either" {
  set_time_limit(120s)
  for seed in 0..100 {
    answers = follow(lenient, 100ms, 30s, slow_after_a_jump, noise: 0.02, seed: seed)
    expect not answers.any(answer => answer.is_ready())
  }
}

test "a line that begins with a jump never shows a limit" {
  answers = follow(Settings { ..lenient, resolution: 0.1 }, 1s, 900s, t => {
    20.0 + 0.003 * t - if t < 3.0 { 1.0 } else { 0.0 }
  })

  expect answers.all(answer => answer.prediction is :no_visible_limit)
}
