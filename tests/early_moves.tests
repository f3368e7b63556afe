// A probe that's moved gently, early in its approach, may cause no restart. Its readings then
// follow no one decay, and the best one can end far from either bath.
import settling { Settings }
import ./series { follow, left, since, thermometer }

const lenient = Settings { ..thermometer, tolerance: 0.5 }

// It heads from `start` toward 37, and from `moved_at` on toward `to`.
data Move { start: F64, time_constant: F64, moved_at: F64, to: F64 }

fn Move.value_at(self, t: F64) -> F64 {
  before = 37.0 + (@start - 37.0) * left(min(t, @moved_at), @time_constant)
  @to + (before - @to) * left(max(t - @moved_at, 0.0), @time_constant)
}

test "a probe that's moved early is only ready with a range that holds its new value" {
  probe = Move { start: 32.0, time_constant: 60.0, moved_at: 9.0, to: 36.0 }
  answers = follow(lenient, 100ms, 300s, t => probe.value_at(t))
  expect not answers.any(answer => answer.is_ready() and answer.misses(36.0))
  expect since(answers, 300s) is [last] and last.is_ready()
}

test "so is one whose sensor is coarse" {
  probe = Move { start: 20.0, time_constant: 120.0, moved_at: 53.0, to: 35.0 }
  answers =
    follow(Settings { tolerance: 1.0, resolution: 0.1 }, 500ms, 400s, t => probe.value_at(t))
  expect not answers.any(answer => answer.is_ready() and answer.misses(35.0))
  expect since(answers, 400s) is [last] and last.is_ready()
}

test "a probe that isn't quite one decay still gets its answer" {
  answers = follow(lenient, 500ms, 600s, t => 37.0 - 17.0 * left(t, 30.0) - 0.05 * left(t, 100.0))
  expect answers.all(answer => answer.started_at == 0s)
  expect since(answers, 40s).all(answer => {
    answer.prediction is :ready(estimate) and estimate.value.is_near(37.0, 0.1)
  })
}

test "a probe that's exactly one decay isn't kept waiting" {
  answers = follow(thermometer, 1s, 120s, t => 37.0 - 17.0 * left(t, 30.0))
  expect since(answers, 36s).all(answer => answer.is_ready() and not answer.misses(37.0))
}
