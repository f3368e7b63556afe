import random
import ./bank { Bank }
import ./fit { progress }
import ./running_pair { fit_pair }

const usual = Bounds { least: 20s, greatest: 80s }

fn solve_exact_curve(bounds: Bounds, height: fn(F64) -> F64) -> PairSolution {
  var bank = Bank.new(1h, bounds)
  for step in 1..=100 { bank.add(F64(step), height(F64(step))) }
  bank.solve().pairs else panic("it has bounds")
}

test "the best pair has the true speeds and sizes, though no running pair does" {
  (first, second) = each((0.7, 20.0), (3.0, 41.0), (10.0, 20.0), (40.0, 80.0), (2.0, 80.0))
  (first_rise, second_rise) = each((11.0, 2.0), (-0.5, 20.0), (15.0, -2.0))
  best = solve_exact_curve(usual, t => {
    first_rise * progress(t, first) + second_rise * progress(t, second)
  }).best

  expect best.stages() is [fast, slow]
    and (fast.time_constant.float_seconds() / first).is_near(1.0, 1e-3)
    and (slow.time_constant.float_seconds() / second).is_near(1.0, 1e-3)
    and fast.size.is_near(first_rise, 0.01)
    and slow.size.is_near(second_rise, 0.01)
}

test "the second stage stays within the bounds, and the first at half of it or less" {
  (first, second) = each((3.0, 10.0), (3.0, 200.0), (30.0, 40.0))
  bounds = each(usual, Bounds { least: 40s, greatest: 40s })
  solution = solve_exact_curve(bounds, t => 5.0 * progress(t, first) + 5.0 * progress(t, second))
  for curve in solution.curves_within(10.0 * solution.best.error() + 0.01) {
    expect curve.stages() is [fast, slow]
      and bounds.least <= slow.time_constant <= bounds.greatest
      and fast.time_constant * 2 <= slow.time_constant + 1us
  }
}

test "the best drift follows a first stage and then a straight line" {
  first = each(0.8, 3.0, 500.0)
  drift = solve_exact_curve(usual, t => 11.0 * progress(t, first) + 0.02 * t).drift
  expect drift.error().is_near(0.0, 1e-8)
  expect drift.value_at(150.0).is_near(11.0 * progress(150.0, first) + 3.0, 1e-3)
}

// A search that overlooks the true curve leaves it out of the range. That's likeliest when the
// speeds are alike and one stage is much the larger, since either could then be the large one.
test "wherever the second stage is within the bounds, the true curve isn't overlooked" {
  set_time_limit(120s)
  var rng = random.new(2027)
  for _ in 0..600 {
    greatest = rng.between(20, 160)
    second = (18.0 * (F64(greatest) / 16.0).pow(rng.float())).clamp(20.0, F64(greatest))
    first = second / 2.0 / 1.5.pow(rng.float())
    (first_rise, second_rise) = (rng.normal(), 100.0.pow(1.5 * rng.float() - 0.5))
    gap = second / F64(rng.between(10, 40))
    readings = List.filled_by(rng.between(20, 60), index => {
      seconds = gap * F64(index + 1)
      (seconds, first_rise * progress(seconds, first) + second_rise * progress(seconds, second))
    })

    var bank = Bank.new(1h, Bounds { least: 20s, greatest: 1s * greatest })
    for (seconds, value) in readings { bank.add(seconds, value) }
    solution = bank.solve()
    max_error = solution.error_blur() * 100.0.pow(rng.float())
    curves = solution.pairs?.curves_within(max_error) else panic("it has bounds")
    for direction in [1.0, -1.0] {
      expect curves.any(curve => {
        direction * (first_rise + second_rise - curve.final_value())
          <= curve.fit.end().margin(max_error)
      })
    }
  }
}

test "an interpolated pair matches one that was run at those speeds" (seed: u32) {
  var rng = random.new(seed), bank = Bank.new(1h, usual), readings = List<(F64, F64)>()
  second = 20.0 * 4.0.pow(rng.float())
  first = second / 2.0 / 100.0.pow(rng.float())
  (first_rise, second_rise) = (rng.normal(), rng.normal())
  usual_gap = 0.001 * 10_000.0.pow(rng.float())
  noise = 10.0.pow(-6.0 * rng.float())
  var seconds = 0.0
  for _ in 0..rng.between(5, 200) {
    seconds += usual_gap * (0.1 + rng.float())
    value = first_rise * progress(seconds, first) + second_rise * progress(seconds, second)
    readings.push((seconds, value + noise * rng.normal()))
  }

  for (at, value) in readings { bank.add(at, value) }
  solution = bank.solve()
  pairs = solution.pairs else panic("it has bounds")
  for found in pairs.curves_within(2.0 * pairs.best.error() + solution.error_blur()) {
    fast = found.first else panic("a pair has two stages")
    expected = fit_pair(readings, fast.time_constant, found.fit.time_constant)
    expect found.error().is_near(expected.error(), solution.error_blur())
    expect found.fit.roughness.is_near(expected.fit.roughness, solution.error_blur())
    expect (found.fit.leverage / expected.fit.leverage).is_near(1.0, 1e-6)
    expect found.final_value()
      .is_near(expected.final_value(), (solution.error_blur() * expected.fit.leverage).sqrt())
  }
}

// The true pair has no error, so all that's found is the interpolation's. The seeds are fixed,
// since the blur is an estimate.
test "the blur covers the interpolation's error, even when the readings come in bunches" {
  set_time_limit(120s)
  var rng = random.new(2027), largest_share = 0.0
  for _ in 0..500 {
    second = 1s * rng.between(20, 80)
    row = 12.0 * rng.float()
    first = time_constant_at(second.float_seconds() / 2.0, row)
    (first_rise, second_rise) = (rng.normal(), rng.normal())
    var bank = Bank.new(1h, Bounds { least: second, greatest: second }), seconds = 0.0
    for _ in 0..rng.between(5, 60) {
      seconds += rng.float() * if rng.chance(0.05) { 200.0 } else { 2.0 }
      value = first_rise * progress(seconds, first)
        + second_rise * progress(seconds, second.float_seconds())
      bank.add(seconds, value)
    }

    solution = bank.solve()
    grid = solution.pairs?.grid else panic("it has bounds")
    error = grid.cheapest_in_row(row, grid.layout.fast, by_error).fit.error.abs()
    expect error <= solution.error_blur()
    largest_share = max(largest_share, error / solution.level_error)
  }

  // This shows that the share which does for one stage wouldn't do here.
  expect largest_share > 1e-9
}
