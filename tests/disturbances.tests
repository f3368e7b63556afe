// A lasting shift causes a restart, and noise or a coarse sensor's steps don't.
import random
import settling { Predictor, Settings }
import ./answers { feed }
import ./series {
  any_sign, decay, each_second, lagging, left, measured, rounded, spread, staged, thermometer,
  unrounded, warming, whole_degrees,
}

test "a sensor that gets much noisier is trusted again, and doesn't stall the answer" {
  var predictor = Predictor.new(thermometer)
  values = each_second(300, t => {
    warming(t) + if t < 100.0 { 0.0 } else if t % 2.0 == 0.0 { 0.15 } else { -0.15 }
  })

  expect feed(edit predictor, values)[299].is_ready_near(37.0, 0.1)
  expect predictor.started_at() == 0s
}

test "noise alone doesn't restart a curve or a straight line" {
  is_straight = each(false, true)
  values = each_second(600, t => if is_straight { 0.1 * t } else { warming(t) })
  var predictor = Predictor.new(thermometer)
  _ = feed(edit predictor, measured(values, 1, noise: each(0.0, 0.02, 0.5)))
  expect predictor.started_at() == 0s
}

// The seeds are fixed, since any noise is bound to mislead the fits once in a while.
test "noise and a second stage within the bounds don't cause a restart" {
  set_time_limit(120s)
  var rng = random.new(2027)
  for seed in 0..20 {
    second = spread(edit rng, 20.0, 80.0)
    first = second / spread(edit rng, 2.0, 400.0)
    size = spread(edit rng, 2.0, 20.0) * any_sign(edit rng)
    values = each_second(150, t => 37.0 - 10.0 * left(t, first) - size * left(t, second))
    var predictor = Predictor.new(staged())
    _ = feed(edit predictor, measured(values, seed, noise: 0.02 * rng.float()))
    expect predictor.started_at() == 0s
  }
}

// Its readings stay on one value for a long time, so their jitter shows no noise at all.
fn in_whole_degrees(t: F64) -> F64 { rounded(decay(20.0, 75.0, 30.0, t), 1.0) }

test "a coarse sensor's steps don't restart a curve, or interrupt its answer" {
  var predictor = Predictor.new(whole_degrees)
  answers = feed(edit predictor, each_second(400, in_whole_degrees))

  expect predictor.started_at() == 0s
  expect answers[126..].all(answer => answer.is_ready_near(75.0, 0.5))
}

// Shifts the readings from second `from` on, and returns the second at which the last run started.
fn start_after_shift(values: [F64], from: Int, shift: F64, settings: Settings) -> Int {
  var predictor = Predictor.new(settings)
  _ = feed(edit predictor, values[..from] + values[from..].map(value => value + shift))
  predictor.started_at()?.seconds() else panic("it has readings")
}

test "the noise is taken to be at least the resolution" {
  values = each_second(340, in_whole_degrees)
  direction = each(1.0, -1.0)
  expect start_after_shift(values, 300, direction * 1.0, whole_degrees) == 0
  expect 305 < start_after_shift(values, 300, direction * 2.0, whole_degrees) <= 312
  expect start_after_shift(values, 300, direction * 6.0, whole_degrees) == 302
}

// It could be a curve that ends near the boundary between two steps, but it could be a shift too.
test "a reading that stays a whole step off a settled curve restarts it in the end" {
  values = each_second(2100, in_whole_degrees)
  expect 2045 <= start_after_shift(values, 2000, each(1.0, -1.0), whole_degrees) <= 2055
}

test "the noise is taken to be at least a tenth of the tolerance" {
  values = each_second(200, warming)
  direction = each(1.0, -1.0)
  expect start_after_shift(values, 100, direction * 0.01, unrounded) == 0
  expect start_after_shift(values, 100, direction * 0.03, unrounded) == 0
  expect 103 < start_after_shift(values, 100, direction * 0.06, unrounded) <= 108
  expect start_after_shift(values, 100, direction * 0.12, unrounded) == 102
}

test "an undisturbed curve never restarts, wherever it ends between two steps" (seed: u64) {
  var rng = random.new(seed)
  resolution = spread(edit rng, 0.01, 0.1)
  rise = resolution * spread(edit rng, 8.0, 100.0) * any_sign(edit rng)
  time_constant = spread(edit rng, 1.5, 6.0)

  // An end that's near the boundary between two steps is the hardest.
  final_value = resolution * (300.5 + spread(edit rng, 0.001, 0.5).copysign(rise))
  values = each_second(100, t => {
    rounded(decay(final_value - rise, final_value, time_constant, t), resolution)
  })

  var predictor = Predictor.new(Settings { tolerance: 0.2, resolution })
  _ = feed(edit predictor, values)
  expect predictor.started_at() == 0s
}

// This sensor's answers come from averaging, since its noise is larger than the tolerance.
test "a shift of more than the tolerance is noticed, even if it's smaller than the noise" {
  values = each_second(2400, t => warming(t) + if t < 2000.0 { 0.0 } else { 0.3 })
  var predictor = Predictor.new(thermometer)
  answers = feed(edit predictor, measured(values, 1, noise: 0.5))

  expect answers[1999].is_ready_near(37.0, 0.1)
  expect predictor.started_at() is some(start) and 2000s < start
}

// The seeds are fixed, since any noise is bound to mislead the fits once in a while.
test "however noisy the sensor, an answer that a shift has made wrong doesn't stay ready" {
  set_time_limit(120s)
  noise_in_tolerances = each(1, 2, 3)
  var rng = random.new(2027)

  // Averaging takes longer by the square of the noise.
  patience = 100 * noise_in_tolerances * noise_in_tolerances
  for seed in 0..5 {
    shift = spread(edit rng, 0.25, 0.6) * any_sign(edit rng)
    noise = 0.2 * F64(noise_in_tolerances)
    var predictor = Predictor.new(Settings { ..thermometer, slowest: 2m })
    _ = feed(edit predictor, measured(each_second(4 * patience, warming), seed, noise))
    expect predictor.prediction() is :ready(_) and predictor.started_at() == 0s

    shifted = measured(List.filled(2 * patience, 37.0 + shift), seed + 100, noise)
    expect feed(edit predictor, shifted, 4s * patience)[patience..]
      .all(answer => not answer.is_ready_beyond(37.0 + shift, 0.2))
  }
}

// A first stage and then a drift would follow this shift well enough to hide it.
test "with `second_stage`, a shift that's smaller than the noise still restarts" {
  set_time_limit(120s)
  values = each_second(2400, t => lagging(t) + if t < 2000.0 { 0.0 } else { 0.3 })
  var predictor = Predictor.new(staged())
  answers = feed(edit predictor, measured(values, 1, noise: 0.5))

  expect answers[1999].is_ready_near(37.0, 0.1)
  expect predictor.started_at() is some(start) and 2000s < start
}
