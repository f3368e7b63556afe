// A spike that stands out from the noise is left out of the fits. One gets in if it's small, or if
// it comes before the noise is known, but it still can't be all that an answer rests on.
import random
import settling { Predictor, Settings }
import ./answers {
  answers_to, as_of, feed, follow, is_about, never_restarts_or_misses, restarts, since,
  stays_ready_from,
}
import ./series {
  any_sign, each_second, lagging, left, measured, rounded, spread, staged, thermometer, warming,
}

test "a lone spike is left out of the fits, and the agreement has to be earned again" {
  var values = measured(each_second(100, warming), 1), predictor = Predictor.new(thermometer)
  values[80] = each(85.0, -127.0, 9.9e37)
  answers = feed(edit predictor, values)

  expect predictor.started_at() == 0s
  expect answers[79].is_ready() and answers[80].has_no_limit()
  expect answers[81..85].all(answer => answer.is_tentative())
  expect answers[85].is_ready_near(37.0, 0.1)
}

test "spikes on alternate sides aren't a disturbance" {
  var values = measured(each_second(100, warming), 1), predictor = Predictor.new(thermometer)
  for second in 80..84 {
    values[second] = if second % 2 == 0 { 85.0 } else { -127.0 }
  }

  answers = feed(edit predictor, values)

  expect predictor.started_at() == 0s
  expect answers[80..84].all(answer => answer.has_no_limit())
  expect answers[88].is_ready_near(37.0, 0.1)
}

test "a spike that comes before the noise is known doesn't stall the answer" {
  var values = measured(each_second(100, warming), 1)
  values[each(0..4)] = 85.0
  expect answers_to(values)[99].is_ready_near(37.0, 0.1)
}

// For their first seconds, this line and this slow probe give the same readings.
test "a spike in the second reading doesn't make a line or a slow curve look settled" {
  is_straight = each(true, false)
  var predictor = Predictor.new(Settings { tolerance: 0.2, resolution: 0.1 })
  for index in 0..200 {
    at = 100ms * index
    progress = at.float_seconds() / 1800.0
    value = 20.0 + 17.0 * if is_straight { progress } else { 1.0 - (-progress).exp() }
    expect predictor.add(at, if index == 1 { 22.0 } else { rounded(value, 0.1) })
      is :no_visible_limit
  }
}

// The seeds are fixed, since any noise is bound to mislead the fits once in a while.
test "no spike, early or late, large or small, gives a line a limit or a curve a wrong answer" {
  set_time_limit(120s)
  spike_at = each(0, 1, 2, 3, 5, 12)
  is_straight = each(true, false)
  var rng = random.new(2027)
  for _ in 0..16 {
    resolution = spread(edit rng, 0.005, 0.1)
    noise = resolution * spread(edit rng, 0.05, 2.0)
    spike = resolution * spread(edit rng, 3.0, 300.0) * any_sign(edit rng)
    rise = spread(edit rng, 1.0, 20.0)

    // It takes this many readings to move by a step, so the spike is all that there is to see.
    gap = 1800.0 * resolution / rise / spread(edit rng, 30.0, 1000.0)

    var predictor = Predictor.new(Settings { tolerance: 0.2, resolution })
    for index in 0..160 {
      seconds = gap * (F64(index) + 0.5 * rng.float())
      progress = if is_straight { seconds / 1800.0 } else { 1.0 - (-seconds / 1800.0).exp() }
      error = noise * rng.normal() + if index == spike_at { spike } else { 0.0 }
      at = Duration.from_float_seconds(seconds) else panic("it's a short time")
      prediction = predictor.add(at, rounded(20.0 + rise * progress + error, resolution))

      if is_straight { expect prediction is :no_visible_limit }
      expect prediction is not :ready(estimate) or estimate.value.is_near(20.0 + rise, 0.2)
    }
  }
}

test "a level series with an early spike is still believed in the end" {
  var values = measured(List.filled(300, 20.0), 1)
  values[each(1..4)] += each(0.2, -0.5)
  answers = answers_to(values, Settings { ..thermometer, slowest: 1m })
  expect answers[299].is_ready_near(20.0, 0.02)
}

test "a spike of ten tolerances on a fast curve is left out, and the answer is soon back" {
  (time_constant, spike_at) = each((3.0, 13.0), (5.0, 7.0))
  answers = follow(thermometer, 1s, 900s, t => {
    37.0 - 17.0 * left(t, time_constant) + if t == spike_at { 2.0 } else { 0.0 }
  })

  expect answers.all(answer => answer.started_at == 0s)
  expect since(answers, 20s).all(answer => answer.is_ready() and not answer.misses(37.0))
}

// The seeds are fixed, since any noise is bound to mislead the fits once in a while.
test "however fast a curve is, a spike that stands out from the noise is left out" {
  set_time_limit(120s)
  (settings, earliest) = each((thermometer, 7), (staged(), 11))
  var rng = random.new(2027)
  for seed in 0..30 {
    time_constant = spread(edit rng, 1.0, 10.0)
    rise = spread(edit rng, 5.0, 100.0) * any_sign(edit rng)
    spike = spread(edit rng, 1.0, 5.0) * any_sign(edit rng)
    spike_at = rng.between(earliest, 20)
    noise = 0.01 * rng.float()
    answers = follow(settings, 1s, 70s, noise: noise, seed: seed, probe: t => {
      37.0 - rise * left(t, time_constant) + if t == F64(spike_at) { spike } else { 0.0 }
    })

    expect answers[spike_at].has_no_limit()
    expect answers.all(answer => answer.started_at == 0s)
    expect answers[70].is_ready() and not answers[70].misses(37.0)
  }
}

test "with `second_stage`, a lone spike is left out, whichever stage it comes in" {
  (spike_at, spike) = each((6.0, 5.0), (40.0, -0.3), (100.0, 1e30))
  answers = follow(staged(), 500ms, 300s, t => lagging(t) + if t == spike_at { spike } else { 0.0 })
  expect never_restarts_or_misses(answers, 37.0) and stays_ready_from(answers, 103s)
  expect as_of(answers, 1s * spike_at.to_int_clamped()).has_no_limit()
  expect as_of(answers, 300s).stages is [_, second] and is_about(second, 40.0, 2.0)
}

// The dropout's third reading begins a run, where it would pass for a fast first stage.
test "with `second_stage`, calling restart after a dropout leaves a run whose ranges all hold" {
  values = each_second(401, t => {
    if 30.0 <= t <= 32.0 { return 0.0 }
    rounded(37.0 - 11.0 * left(t, 10.0) - 2.0 * left(t, 60.0), 0.01)
  })

  var predictor = Predictor.new(staged())
  expect restarts(feed(edit predictor, values[..=32])) == [32s]

  predictor.restart()
  later = feed(edit predictor, values[33..], 33s)
  expect never_restarts_or_misses(later, 37.0) and stays_ready_from(later, 144s)
}
