// A probe that's moved gently, early in its approach, may cause no restart. Its readings then
// follow no one decay, and the best one can end far from either bath.
import random
import settling { Predictor, Settings }
import ./answers { as_of, follow, since }
import ./series { decay, left, moved, rounded, spread, thermometer, warming, within }

test "a probe that's moved early is only ready with a range that holds its new value" {
  answers =
    follow(within(0.5), 100ms, 300s, t => moved(x => decay(32.0, 37.0, 60.0, x), 9.0, 36.0, t))
  expect not answers.any(answer => answer.is_ready() and answer.misses(36.0))
  expect as_of(answers, 300s).is_ready()
}

test "a coarse probe that's moved early is only ready with a range that holds its new value" {
  settings = Settings { tolerance: 1.0, resolution: 0.1 }
  answers =
    follow(settings, 500ms, 400s, t => moved(x => decay(20.0, 37.0, 120.0, x), 53.0, 35.0, t))
  expect not answers.any(answer => answer.is_ready() and answer.misses(35.0))
  expect as_of(answers, 400s).is_ready()
}

test "a probe that isn't quite one decay still gets its answer" {
  answers = follow(within(0.5), 500ms, 600s, t => warming(t) - 0.05 * left(t, 100.0))
  expect answers.all(answer => answer.started_at == 0s)
  expect since(answers, 40s).all(answer => { answer.is_ready_near(37.0, 0.1) })
}

test "a probe that's exactly one decay isn't kept waiting" {
  answers = follow(thermometer, 1s, 120s, warming)
  expect since(answers, 36s).all(answer => answer.is_ready() and not answer.misses(37.0))
}

// Returns the least root mean square distance of these (seconds, value) readings from any decay, by
// plain least-squares fits with time constants 1% apart.
fn distance_from_any_decay(readings: [(F64, F64)]) -> F64 {
  n = F64(readings.size)
  (from, span) = (readings[0].0, readings[readings.size - 1].0 - readings[0].0)
  mean_y = readings.sum(((_, y)) => y) / n
  var least = F64.infinity()
  for step in -500..500 {
    xs = readings.map(((seconds, _)) => left(seconds - from, span * 1.01.powi(step)))
    mean_x = xs.sum() / n
    var xx = 0.0, xy = 0.0, yy = 0.0
    for index, (_, y) in readings {
      xx += (xs[index] - mean_x) * (xs[index] - mean_x)
      xy += (xs[index] - mean_x) * (y - mean_y)
      yy += (y - mean_y) * (y - mean_y)
    }

    least = min(least, yy - xy * xy / xx)
  }

  (least / n).sqrt()
}

// The seeds are fixed, since any noise is bound to mislead the fits once in a while.
test "however a probe is moved, no ready answer is far off once its readings follow no decay" {
  set_time_limit(120s)

  // A probe that's left with only a little way to go looks as if it had settled.
  share_left = each(0.15, 0.45, 0.75)
  var rng = random.new(2027), right = 0
  for _ in 0..50 {
    time_constant = spread(edit rng, 30.0, 300.0)
    moved_at = time_constant * spread(edit rng, 0.02, 0.3)
    start = 37.0 - spread(edit rng, 4.0, 17.0)
    to_go = (37.0 - start) * left(moved_at, time_constant)
    to = 37.0 - to_go * (1.0 - share_left * spread(edit rng, 0.8, 1.25))

    resolution = spread(edit rng, 0.003, 0.03)
    noise = if rng.chance(0.5) { 0.0 } else { resolution * rng.float() }
    gap = 1ms * (1000.0 * moved_at / spread(edit rng, 20.0, 100.0)).to_int_clamped()
    var predictor = Predictor.new(Settings { tolerance: 0.5, resolution })
    var run = List<(F64, F64)>(), until_wrong = List<(F64, F64)>()
    for index in 0..400 {
      t = (gap * index).float_seconds()
      exact = moved(x => decay(start, 37.0, time_constant, x), moved_at, to, t)
      value = rounded(exact + noise * rng.normal(), resolution)
      prediction = predictor.add(gap * index, value)
      if predictor.started_at() == gap * index { run.clear() }
      run.push((t, value))

      :ready(estimate) = prediction else continue
      if estimate.value.is_near(to, 0.5) {
        right += 1
      } else if not estimate.value.is_near(37.0, 0.5) {
        until_wrong = run
      }
    }

    expect until_wrong.is_empty()
      or distance_from_any_decay(until_wrong) < 0.6 * resolution + 1.5 * noise
  }

  expect right > 0
}
