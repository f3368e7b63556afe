import random
import ./bank { Bank }
import ./history { History }

// Takes a reading each second, and estimates with a tolerance of 0.1.
fn estimate_of(values: [F64], resolution: F64 = 0.0) -> Estimate? {
  var bank = Bank.new(10m)
  for second in 1..values.size { bank.add(F64(second), values[second] - values[0]) }
  solution = bank.solve()
  evidence = try Evidence.of(solution, History.new(), resolution)
  Consensus.of(evidence, values[0]).estimate(F64(values.size - 1), 0.1)
}

fn warming(second: Int) -> F64 { 37.0 - 17.0 * (F64(-second) / 30.0).exp() }

test "exact readings give the final value and the time left" {
  estimate = estimate_of(List.filled_by(20, warming)) else panic("there's a limit")
  expect estimate.value.is_near(37.0, 1e-4)
  expect estimate.low < 37.0 < estimate.high and estimate.width() < 0.01

  // The curve is within 0.1 after 30 ln 170 = 154.07 seconds, of which 19 have passed.
  expect estimate.time_left.float_seconds().is_near(135.07, 0.01)
}

test "the range holds the true value, and narrows as noisy readings arrive" {
  var rng = random.new(each(0..5)), last_width = F64.infinity()
  values = List.filled_by(160, second => warming(second) + 0.05 * rng.normal())
  for count in [20, 40, 80, 160] {
    estimate = estimate_of(values[..count]) else panic("there's a limit")
    expect estimate.low < 37.0 < estimate.high and estimate.width() < last_width
    last_width = estimate.width()
  }

  expect last_width < 0.1
}

test "the value follows the fits with small errors, and not the middle of a lopsided range" {
  values =
    List.filled_by(16, second => warming(second) + if second % 2 == 0 { 0.05 } else { -0.05 })
  estimate = estimate_of(values) else panic("there's a limit")
  expect estimate.value.is_near(37.0, 1.5) and (estimate.low + estimate.high) / 2.0 > 40.0
}

test "three readings can't show a limit" { expect estimate_of([0.0, 8.0, 9.0]) is none }

test "a straight or accelerating series has no limit" {
  power = each(1, 2, 5)
  scale = each(-3.0, 0.001)
  count = each(4, 5, 30, 1000)
  expect estimate_of(List.filled_by(count, second => scale * F64(second).powi(power))) is none
}

test "a level series has a limit once the slowest curve couldn't be hiding in its rounding" {
  expect estimate_of(List.filled(100, 20.0), resolution: 0.01) is none

  estimate = estimate_of(List.filled(300, 20.0), resolution: 0.01) else panic("there's a limit")
  expect estimate.value == 20.0 and estimate.time_left == 0s
}

test "one step of a coarse sensor isn't a curve that has leveled off" {
  values = List.filled_by(60, second => if second < 2 { 20.0 } else { 20.05 })
  expect estimate_of(values, resolution: 0.05) is none
}

test "one step of a coarse sensor doesn't count as a slope for ever" {
  values = List.filled_by(2000, second => if second < 50 { 20.0 } else { 20.05 })
  expect estimate_of(values, resolution: 0.05) is some(estimate)
    and estimate.value.is_near(20.05, 0.025)
}

test "residuals that drift together give a wider range than as much independent noise" {
  drifting = List.filled_by(200, i => warming(i) + if i / 10 % 2 == 0 { 0.02 } else { -0.02 })
  jittery = List.filled_by(200, i => warming(i) + if i % 2 == 0 { 0.02 } else { -0.02 })
  expect estimate_of(drifting) is some(wide)
    and estimate_of(jittery) is some(narrow)
    and wide.width() > 2.0 * narrow.width()
}

// A plain least-squares fit to stored readings, which returns the least error that any curve ending
// at `final_value` has. It tries time constants from 10 to 100 seconds, 0.02% apart.
fn least_error_ending_at(values: [F64], final_value: F64) -> F64 {
  var least = F64.infinity(), time_constant = 10.0
  while time_constant < 100.0 {
    var xx = 0.0, xy = 0.0, yy = 0.0
    for second, value in values {
      x = (F64(-second) / time_constant).exp()
      xx += x * x
      xy += x * (value - final_value)
      yy += (value - final_value) * (value - final_value)
    }

    least = min(least, yy - xy * xy / xx)
    time_constant *= 1.0002
  }

  least
}

test "the range ends where a search of all curves finds them to stop being plausible" {
  count = each(25, 60)
  values = List.filled_by(count, i => warming(i) + if i % 2 == 0 { 0.03 } else { -0.03 })
  estimate = estimate_of(values) else panic("there's a limit")
  bound = least_error_ending_at(values, estimate.value) * (16.0 / (F64(count) - 3.5)).exp()

  step = 0.02 * estimate.width()
  expect least_error_ending_at(values, estimate.low - step) > bound
  expect least_error_ending_at(values, estimate.low + step) < bound
  expect least_error_ending_at(values, estimate.high - step) < bound
  expect least_error_ending_at(values, estimate.high + step) > bound
}
