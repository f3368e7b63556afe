// A probe that's moved to another bath partway through a run.
import random
import settling { Predictor, Settings }
import ./answers {
  Answer, answers_to, as_of, feed, first_ready, follow, has_range, predictions, restarts, since,
}
import ./series {
  any_sign, decay, each_second, lagging, left, measured, moved, rounded, spread, staged,
  thermometer, warming, within,
}

// The probe is moved to another bath at second 100.
fn moved_to(final_value: F64, seed: Int) -> List<F64> {
  measured(each_second(260, t => moved(warming, 100.0, final_value, t)), seed)
}

test "moving the probe withdraws the answer, and leads to the new one" {
  final_value = each(5.0, 36.0, 38.0, 60.0)
  values = moved_to(final_value, each(0..2))
  var predictor = Predictor.new(thermometer)
  answers = feed(edit predictor, values)

  expect predictor.started_at() is some(start) and 100s < start <= 112s
  expect answers[100].is_ready_near(37.0, 0.1)
  expect not answers[112].is_ready()
  expect answers[259].is_ready_near(final_value, 0.1)
}

// The seeds are fixed, since any noise is bound to mislead the fits once in a while.
test "wherever and whenever the probe is moved, no ready answer is wrong for long" {
  set_time_limit(120s)
  var rng = random.new(2027)
  for seed in 0..30 {
    time_constant = 3.0 + 17.0 * rng.float()
    moved_at = rng.between(10, 100)
    to = 37.0 + 30.0.pow(rng.float()) * any_sign(edit rng)
    values = each_second(moved_at + 120, t => {
      moved(x => decay(20.0, 37.0, time_constant, x), F64(moved_at), to, t)
    })

    answers = answers_to(measured(values, seed), Settings { ..thermometer, slowest: 2m })
    expect answers[moved_at + 10..].all(answer => not answer.is_ready_beyond(to, 0.2))

    expect answers[moved_at + 119].is_ready()
  }
}

test "after a disturbance it behaves as a new predictor does" {
  values = moved_to(50.0, 1)
  var predictor = Predictor.new(thermometer)
  answers = feed(edit predictor, values)

  start = predictor.started_at()?.seconds() else panic("it has readings")
  expect start > 100 and predictions(answers[start..]) == predictions(answers_to(values[start..]))
}

test "the readings may begin before the probe is dipped" {
  wait = each(1, 2, 5, 9, 40)
  values = measured(each_second(wait + 100, t => warming(max(t - F64(wait), 0.0))), 1)
  answers = answers_to(values)

  expect answers[wait + 99].is_ready()
  expect answers.all(answer => not answer.is_ready_beyond(37.0, 0.2))
}

// Unlike `moved`, this gives its stages other shares of the way in the second bath.
fn in_two_baths(t: F64) -> F64 {
  u = t - 120.0
  if u <= 0.0 { lagging(t) } else { 30.0 + 6.0 * left(u, 3.0) + 0.9 * left(u, 40.0) }
}

test "with `second_stage`, a moved probe restarts, and then goes as a new predictor does" {
  answers = follow(staged(), 500ms, 300s, in_two_baths)
  expect as_of(answers, 120s).is_ready()
  expect as_of(answers, 120.5s) is Answer { prediction: :no_visible_limit, stages: [], .. }

  start = as_of(answers, 123s).started_at else panic("it has readings")
  values =
    since(answers, start).map(answer => rounded(in_two_baths(answer.at.float_seconds()), 0.01))
  expect start > 120s and since(answers, start) == answers_to(values, staged(), start, 500ms)
  expect as_of(answers, 300s).is_ready() and not as_of(answers, 300s).misses(30.0)
  expect as_of(answers, 300s).stages.size == 2
}

// The seeds are fixed, since any noise is bound to mislead the fits once in a while.
test "with `second_stage`, a moved probe always restarts, and no ready answer is wrong for long" {
  set_time_limit(120s)
  var rng = random.new(2027)
  for seed in 0..12 {
    moved_at = rng.between(10, 120)
    to = 37.0 + spread(edit rng, 2.0, 30.0) * any_sign(edit rng)
    values = each_second(moved_at + 200, t => moved(lagging, F64(moved_at), to, t))
    var predictor = Predictor.new(staged())
    answers = feed(edit predictor, measured(values, seed))
    expect predictor.started_at() is some(start) and 1s * moved_at < start
    expect answers[moved_at + 10..].all(answer => not answer.is_ready_beyond(to, 0.2))

    expect answers[moved_at + 199].is_ready()
  }
}

// A probe that's moved gently, early in its approach, may cause no restart. Its readings then
// follow no one decay, and the best one can end far from either bath.
fn moved_early(t: F64) -> F64 { moved(x => decay(32.0, 37.0, 60.0, x), 9.0, 36.0, t) }

test "a probe that's moved early is only ready with a range that holds its new value" {
  answers = follow(within(0.5), 100ms, 300s, moved_early)
  expect not answers.any(answer => answer.is_ready() and answer.misses(36.0))
  expect as_of(answers, 300s).is_ready()
}

test "a probe that's moved early and gently gets a wide range for a while, and no restart" {
  answers = follow(within(0.5), 100ms, 300s, moved_early)
  expect restarts(answers) == [] and first_ready(answers) == 159.5s

  prediction = as_of(answers, 18.1s).prediction
  expect prediction is :tentative(estimate) and estimate.value.round_to(2) == 34.14
  expect has_range(prediction, 27.95, 40.39)
}

test "a coarse probe that's moved early is only ready with a range that holds its new value" {
  settings = Settings { tolerance: 1.0, resolution: 0.1 }
  answers =
    follow(settings, 500ms, 400s, t => moved(x => decay(20.0, 37.0, 120.0, x), 53.0, 35.0, t))
  expect not answers.any(answer => answer.is_ready() and answer.misses(35.0))
  expect as_of(answers, 400s).is_ready()
}

test "a probe that isn't quite one decay still gets its answer" {
  answers = follow(within(0.5), 500ms, 600s, t => warming(t) - 0.05 * left(t, 100.0))
  expect answers.all(answer => answer.started_at == 0s)
  expect since(answers, 40s).all(answer => answer.is_ready_near(37.0, 0.1))
}

test "a probe that's exactly one decay isn't kept waiting" {
  answers = follow(thermometer, 1s, 120s, warming)
  expect since(answers, 36s).all(answer => answer.is_ready() and not answer.misses(37.0))
}

// Returns the least root mean square distance of these (seconds, value) readings from any decay, by
// plain least-squares fits with time constants 1% apart.
fn distance_from_any_decay(readings: [(F64, F64)]) -> F64 {
  n = F64(readings.size)
  (from, span) = (readings[0].0, readings[readings.size - 1].0 - readings[0].0)
  mean_y = readings.sum(((_, y)) => y) / n
  var least = F64.infinity()
  for step in -500..500 {
    xs = readings.map(((seconds, _)) => left(seconds - from, span * 1.01.powi(step)))
    mean_x = xs.sum() / n
    var xx = 0.0, xy = 0.0, yy = 0.0
    for index, (_, y) in readings {
      xx += (xs[index] - mean_x) * (xs[index] - mean_x)
      xy += (xs[index] - mean_x) * (y - mean_y)
      yy += (y - mean_y) * (y - mean_y)
    }

    least = min(least, yy - xy * xy / xx)
  }

  (least / n).sqrt()
}

// The seeds are fixed, since any noise is bound to mislead the fits once in a while.
test "however a probe is moved, no ready answer is far off once its readings follow no decay" {
  set_time_limit(120s)

  // A probe that's left with only a little way to go looks as if it had settled.
  share_left = each(0.15, 0.45, 0.75)
  var rng = random.new(2027), right = 0
  for _ in 0..50 {
    time_constant = spread(edit rng, 30.0, 300.0)
    moved_at = time_constant * spread(edit rng, 0.02, 0.3)
    start = 37.0 - spread(edit rng, 4.0, 17.0)
    to_go = (37.0 - start) * left(moved_at, time_constant)
    to = 37.0 - to_go * (1.0 - share_left * spread(edit rng, 0.8, 1.25))

    resolution = spread(edit rng, 0.003, 0.03)
    noise = if rng.chance(0.5) { 0.0 } else { resolution * rng.float() }
    gap = 1ms * (1000.0 * moved_at / spread(edit rng, 20.0, 100.0)).to_int_clamped()
    var predictor = Predictor.new(Settings { tolerance: 0.5, resolution })
    var run = List<(F64, F64)>(), until_wrong = List<(F64, F64)>()
    for index in 0..400 {
      t = (gap * index).float_seconds()
      exact = moved(x => decay(start, 37.0, time_constant, x), moved_at, to, t)
      value = rounded(exact + noise * rng.normal(), resolution)
      prediction = predictor.add(gap * index, value)
      if predictor.started_at() == gap * index { run.clear() }
      run.push((t, value))

      :ready(estimate) = prediction else continue
      if estimate.value.is_near(to, 0.5) {
        right += 1
      } else if not estimate.value.is_near(37.0, 0.5) {
        until_wrong = run
      }
    }

    expect until_wrong.is_empty()
      or distance_from_any_decay(until_wrong) < 0.6 * resolution + 1.5 * noise
  }

  expect right > 0
}
