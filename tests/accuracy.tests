// How well the value and the range match a curve of one stage.
import random
import settling { Predictor, Settings, largest_value }
import ./answers { Answer, answers_to, feed }
import ./series {
  any_scale, any_sign, decay, each_second, measured, rounded, spread, unrounded, warming,
  whole_degrees,
}

// The seeds are fixed, since any noise is bound to mislead the fits once in a while.
test "on random curves, a ready answer is right and a range rarely misses" {
  set_time_limit(120s)
  var rng = random.new(2027), ranges = 0, misses = 0
  for seed in 0..60 {
    final_value = 200.0 * rng.float() - 100.0
    start = final_value + (3.0 + 40.0 * rng.float()) * any_sign(edit rng)
    time_constant = 2.0 + 23.0 * rng.float()
    values = each_second(120, t => decay(start, final_value, time_constant, t))
    answers = answers_to(measured(values, seed, noise: 0.06 * rng.float()))

    expect answers.any(answer => answer.is_ready())
    expect answers.all(answer => not answer.is_ready_beyond(final_value, 0.2))
    ranges += answers.count(answer => not answer.has_no_limit())
    misses += answers.count(answer => answer.misses(final_value))
  }

  expect ranges > 6000 and misses * 1000 <= ranges
}

// Rounding alone leaves nothing to chance, so here no range may miss.
test "without noise, every range holds the true value, however coarse the sensor" (seed: u64) {
  var rng = random.new(seed)
  final_value = 100.0 * rng.float()
  rise = 10.0.pow(3.0 * rng.float() - 1.0) * any_sign(edit rng)
  time_constant = 0.5 + 15.0 * rng.float()
  resolution = 0.2 * 10.0.pow(-2.0 * rng.float())
  slowest = 1s * rng.between(20, 200)
  var predictor = Predictor.new(Settings { tolerance: 0.2, resolution, slowest }), at = 0s
  for _ in 0..40 {
    value = final_value - rise * (-at.float_seconds() / time_constant).exp()
    expect not Answer.after(edit predictor, at, rounded(value, resolution)).misses(final_value)
    at += if rng.chance(0.05) { 1m } else { 1ms * rng.between(1, 2000) }
  }
}

test "the range holds the true value even if every reading is off by almost half a step" {
  final_value = each(36.501, 37.499)
  values = each_second(400, t => rounded(decay(37.0, final_value, 2.0, t), 1.0))
  answers = answers_to(values, Settings { ..whole_degrees, slowest: 5s })

  expect values.all(value => value == 37.0) and answers[399].is_ready()
  expect not answers.any(answer => answer.misses(final_value))
}

// Every residual is then smooth, which would otherwise make them count for almost nothing.
test "a flaw in the curve's shape that's far below the tolerance doesn't hold back the answer" {
  values = each_second(100, t => { warming(t) + 0.002 * (t / 10.0).sin() })

  answers = answers_to(values, unrounded)
  expect answers[70..].all(answer => answer.is_ready_near(37.0, 0.05))
}

test "the unit of the readings makes no difference" {
  unit = each(1e-95, 1e-9, 1e95)
  values = measured(each_second(80, warming), 1)
  settings = Settings { tolerance: 0.2 * unit, resolution: 0.01 * unit }
  :ready(plain) = answers_to(values)[79].prediction else panic("it isn't ready")
  expect answers_to(values.map(value => value * unit), settings)[79].prediction is :ready(scaled)
    and (scaled.value / unit).is_near(plain.value, 1e-4)
    and (scaled.width() / unit).is_near(plain.width(), 1e-4)
}

test "at any scale of time, value and settings, an estimate is finite and in order" (seed: u64) {
  var rng = random.new(seed)
  size = any_scale(edit rng, -320, 98)
  noise = size * any_scale(edit rng, -20, 0)
  gap = 1 << rng.between(0, 54)
  var predictor = Predictor.new(Settings {
    tolerance: any_scale(edit rng, -99, 99),
    resolution: if rng.chance(0.5) { 0.0 } else { any_scale(edit rng, -320, 99) },
    required_readings: rng.between(1, 3),
    slowest: 1us * (1 << rng.between(0, 60)),
  })

  var at = -1us * (1 << 60)
  for step in 0..24 {
    at += 1us * if rng.chance(0.1) { 1 << rng.between(0, 55) } else { gap }
    on_curve = decay(size, 0.0, 5.0, F64(step)) + noise * rng.normal()
    answer =
      Answer.after(edit predictor, at, if rng.chance(0.03) { -largest_value } else { on_curve })
    expect answer.is_finite_and_in_order()
  }
}

test "a probe that has settled stays ready, however many more readings say so" {
  values = each_second(1300, t => rounded(decay(20.0, 30.0, 5.0, t), 1.0))
  answers = answers_to(values, whole_degrees)
  expect answers[30..].all(answer => answer.is_ready_near(30.0, 0.5))
}

// The seeds are fixed, since any noise is bound to mislead the fits once in a while.
test "long after any curve has settled, every reading is ready, and its range holds the truth" {
  set_time_limit(120s)
  noise_in_steps = each(0.0, 0.1)
  var rng = random.new(2027)
  for _ in 0..12 {
    resolution = spread(edit rng, 0.01, 0.1)
    rise = resolution * spread(edit rng, 8.0, 16.0) * any_sign(edit rng)
    final_value = 100.0 * rng.float()
    time_constant = spread(edit rng, 1.5, 4.0)
    slowest = 1s * spread(edit rng, 10.0, 3600.0).to_int_clamped()
    values = each_second(1000, t => {
      value = decay(final_value - rise, final_value, time_constant, t)
      rounded(value + noise_in_steps * resolution * rng.normal(), resolution)
    })

    answers = answers_to(values, Settings { tolerance: 0.2, resolution, slowest })
    expect answers[150..].all(answer => answer.is_ready() and not answer.misses(final_value))
  }
}

// A search of all speeds finds that rounding allows final values from 36.9485 to 37.1810.
test "an answer isn't ready while its plausible fits are just outside the tolerance" {
  var predictor = Predictor.new(Settings { tolerance: 0.23, resolution: 0.1, required_readings: 1 })
  _ = feed(edit predictor, [35.1, 35.4])
  _ = feed(edit predictor, List.filled(12, 37.0), 30s)
  expect predictor.prediction() is :tentative(estimate) and estimate.high.is_near(37.181, 1e-4)
}

// Returns the lowest and highest final value of a curve with this time constant, by a plain
// least-squares fit. It's none if the error was ever more than half a step for each reading.
fn ends_allowed(readings: [(F64, F64)], time_constant: F64, resolution: F64) -> (F64, F64)? {
  var n = 0.0, sx = 0.0, sy = 0.0, sxx = 0.0, sxy = 0.0, syy = 0.0, ends: (F64, F64)? = none
  for (seconds, y) in readings {
    x = (-seconds / time_constant).exp()
    n += 1.0
    sx += x
    sy += y
    sxx += x * x
    sxy += x * y
    syy += y * y
    if n < 4.0 { continue }

    (xx, xy, yy) = (sxx - sx * sx / n, sxy - sx * sy / n, syy - sy * sy / n)
    spare_error = n * resolution * resolution / 4.0 - (yy - xy * xy / xx)
    if spare_error < 0.0 { return none }

    final_value = (sy - sx * xy / xx) / n
    margin = (spare_error * sxx / (n * xx)).sqrt()
    ends = (final_value - margin, final_value + margin)
  }

  ends
}

test "a range holds the end of every curve that rounding allows, at any speed" (seed: u64) {
  var rng = random.new(seed)
  resolution = spread(edit rng, 0.01, 0.1)
  rise = resolution * spread(edit rng, 5.0, 100.0) * any_sign(edit rng)
  time_constant = spread(edit rng, 1.0, 30.0)

  var predictor = Predictor.new(Settings { tolerance: 0.2, resolution, slowest: 10m })
  var readings = List<(F64, F64)>(), second = 0
  for _ in 0..rng.between(8, 24) {
    value = rounded(decay(0.0, rise, time_constant, F64(second)), resolution)
    _ = predictor.add(1s * second, value)
    if predictor.started_at() == 1s * second { readings.clear() }
    readings.push((F64(second), value))
    second += if rng.chance(0.15) { rng.between(5, 100) } else { 1 }
  }

  estimate = predictor.prediction().estimate() else return
  since_start = readings.map(((seconds, value)) => (seconds - readings[0].0, value))
  for step in 0..3000 {
    if ends_allowed(since_start, 600.0 * 0.997.powi(step), resolution) is some((low, high)) {
      expect estimate.low - 1e-6 <= low and high <= estimate.high + 1e-6
    }
  }
}
