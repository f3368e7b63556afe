// A helper for pair.tests and pair_bank.tests.
import ./curve { Curve }
import ./fit { RunningFit }
import ./pair { Change, RunningPair }

// Fits the readings, which follow (0, 0), with one pair of time constants.
pub fn fit_pair(readings: [(F64, F64)], first_seconds: F64, second_seconds: F64) -> Curve {
  var first = RunningFit.new(first_seconds), second = RunningFit.new(second_seconds)
  var pair = RunningPair.new()
  for (seconds, y) in readings {
    pair.add(Change.of(first, seconds, y), Change.of(second, seconds, y))
    first.add(seconds, y)
    second.add(seconds, y)
  }

  pair.solve(first, second, second.solve()).curve(first_seconds, second_seconds)
}
