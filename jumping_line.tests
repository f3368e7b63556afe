import random

// Takes readings that follow (0, 0), and returns the error without a jump and with one.
fn errors_of(readings: [(F64, F64)]) -> (F64, F64) {
  var line = RunningFit.new(1e30), jumps = Jumps.new()
  for (seconds, value) in readings {
    jumps.add(line)
    line.add(seconds, value)
  }

  (line.solve().error, jumps.least_error(line))
}

test "a line with an early jump fits exactly, and one with a later jump nearly does" (seed: u32) {
  var rng = random.new(seed), seconds = 0.0
  jump_at = if rng.chance(0.5) { rng.between(2, 10) } else { rng.between(11, 200) }
  (slope, jump) = (rng.normal(), 1.0 + rng.float())
  readings = List.filled_by(8 * jump_at, index => {
    seconds += 0.1 + rng.float()
    (seconds, slope * seconds + if index + 1 >= jump_at { jump } else { 0.0 })
  })

  (straight, with_jump) = errors_of(readings)
  expect with_jump.abs() <= straight * if jump_at <= 10 { 1e-9 } else { 0.15 }
}

test "a jump between two tight bunches saves nothing, since the line has it already" {
  (straight, with_jump) = errors_of([(1e-6, 0.0), (1e6, 5.0), (1e6 + 1e-6, 5.0)])
  expect straight.is_near(0.0, 1e-12) and with_jump.is_near(0.0, 1e-12)
}
