import random

fn rise_of_ten(seconds: F64, time_constant: F64) -> F64 {
  10.0 - 10.0 * (-seconds / time_constant).exp()
}

fn solve_exact_curve(time_constant: F64) -> Solution {
  var bank = Bank.new(1h)
  for step in 1..=20 {
    seconds = time_constant * F64(step) / 20.0
    bank.add(seconds, rise_of_ten(seconds, time_constant))
  }

  bank.solve()
}

test "the best fit has the true speed, though no running fit does" {
  time_constant = each(0.000_05, 0.37, 29.0, 31.0, 3500.0)
  best = solve_exact_curve(time_constant).best
  expect (best.time_constant / time_constant).is_near(1.0, 1e-5)
  expect best.final_value().is_near(10.0, 1e-4)
}

test "the slowest fit is the best for a curve that's slower still" {
  solution = solve_exact_curve(9000.0)
  expect solution.best.time_constant == 3600.0 and solution.slowest().time_constant == 3600.0
}

test "the fits within a bound reach out to it on both sides of the best" {
  solution = solve_exact_curve(30.0)
  max_error = each(1e-5, 1e-2, 0.5)
  fits = solution.fits_within(max_error, solution.slow_edge(max_error))
  expect fits.size >= sample_count - 1 and fits.all(fit => fit.error <= max_error)

  slow = fits.max_by(fit => fit.time_constant) else panic("there are fits")
  fast = fits.min_by(fit => fit.time_constant) else panic("there are fits")
  expect slow.time_constant > 30.0 and slow.error > 0.8 * max_error
  expect fast.time_constant < 30.0 and fast.error > 0.8 * max_error
}

test "an interpolated fit matches one that was run at that speed" (seed: u32) {
  var rng = random.new(seed), bank = Bank.new(1h)
  position = rng.float() * 240.0
  var direct = RunningFit.new(time_constant_at(3600.0, position))

  true_time_constant = time_constant_at(3600.0, rng.float() * 240.0)
  usual_gap = time_constant_at(3600.0, 60.0 + rng.float() * 180.0)
  noise = 10.0.pow(-6.0 * rng.float())
  var seconds = 0.0
  for _ in 0..rng.between(3, 200) {
    seconds += usual_gap * (0.1 + rng.float())
    value = rise_of_ten(seconds, true_time_constant) + noise * rng.normal()
    bank.add(seconds, value)
    direct.add(seconds, value)
  }

  solution = bank.solve()
  found = interpolate(solution.fits, position)
  expected = direct.solve()
  expect found.error.is_near(expected.error, solution.error_blur())
  expect found.roughness.is_near(expected.roughness, solution.error_blur())
  expect (found.leverage / expected.leverage).is_near(1.0, 1e-6)
  expect found.final_value()
    .is_near(expected.final_value(), (solution.error_blur() * expected.leverage).sqrt())
}
