// Changing the tolerance during a run, and what that does to each of the other rules.
import random
import settling { Estimate, Predictor, Settings }
import sim
import tasks
import ./answers {
  answers_to, as_of, feed, first_ready, has_range, predictions, restarts, since, stays_ready_from,
}
import ./series {
  decay, each_second, lagging, measured, moved, rounded, small_second_stage, spread, staged,
  thermometer, warming, within,
}

// These last five minutes, and are rounded to 0.01.
fn readings_of(probe: fn(F64) -> F64) -> List<F64> { each_second(301, t => probe(t).round_to(2)) }

fn estimate_of(predictor: Predictor) -> Estimate {
  predictor.prediction().estimate() else panic("there's a limit")
}

// Whether the time left went from `from` seconds to `to`, and nothing else in the estimate moved.
fn only_time_left_moved(before: Predictor, after: Predictor, from: F64, to: F64) -> Bool {
  (earlier, later) = (estimate_of(before), estimate_of(after))
  earlier.time_left.float_seconds().is_near(from, 0.2)
    and later.time_left.float_seconds().is_near(to, 0.2)
    and later == Estimate { ..earlier, time_left: later.time_left }
    and after.stages() == before.stages()
}

test "a wider tolerance shortens the time left, and is ready sooner" {
  values = readings_of(warming)
  var predictor = Predictor.new(within(0.1))
  expect feed(edit predictor, values[..=10])[10].is_tentative()

  before = copy predictor
  predictor.set_tolerance(0.5)
  expect predictor.prediction() is :tentative(estimate) and estimate.value.round_to(2) == 37.12
  expect only_time_left_moved(before, predictor, 145.6, 96.9)
  expect first_ready(feed(edit predictor, values[11..], 11s)) == 24s
  expect first_ready(answers_to(values, within(0.1))) == 51s
}

test "a narrower tolerance lengthens the time left, and keeps the run" {
  values = readings_of(warming)
  var predictor = Predictor.new(within(0.5))
  _ = feed(edit predictor, values[..=10])

  before = copy predictor
  predictor.set_tolerance(0.2)
  expect predictor.prediction() is :tentative(estimate) and estimate.value.round_to(2) == 37.12
  expect only_time_left_moved(before, predictor, 96.9, 124.6)
  expect first_ready(feed(edit predictor, values[11..], 11s)) == 36s
  expect predictor.started_at() == 0s
}

test "a ready answer stays ready under a wider tolerance, and may be close already" {
  (to, time_left) = each((1.0, 25.0), (10.0, 0.0))
  values = readings_of(warming)
  var predictor = Predictor.new(within(0.2))
  expect feed(edit predictor, values[..=60])[60].is_ready()

  before = copy predictor
  predictor.set_tolerance(to)
  expect predictor.prediction() is :ready(estimate) and estimate.value.round_to(2) == 37.0
  expect only_time_left_moved(before, predictor, 73.3, time_left)
  expect (estimate_of(predictor).time_left == 0s) == (to == 10.0)
  expect stays_ready_from(feed(edit predictor, values[61..], 61s), 61s)
}

test "with a second stage, a change leaves both stages as they were" {
  (to, time_left, ready_at) = each((0.5, 36.1, 43.5s), (0.2, 75.0, 59s))
  values = List.filled_by(601, index => lagging(F64(index) / 2.0).round_to(2))
  var predictor = Predictor.new(staged())
  _ = feed(edit predictor, values[..=50], gap: 500ms)

  before = copy predictor
  predictor.set_tolerance(to)
  expect predictor.stages().size == 2 and only_time_left_moved(before, predictor, 75.0, time_left)
  expect first_ready(feed(edit predictor, values[51..], 25.5s, 500ms)) == ready_at
  expect predictor.settings == Settings { ..staged(), tolerance: to }
}

test "the new tolerance lasts through restarts of either kind" {
  values = readings_of(t => moved(warming, 100.0, 10.0, t))
  var predictor = Predictor.new(within(0.2))
  _ = feed(edit predictor, values[..=60])
  predictor.set_tolerance(1.0)

  later = feed(edit predictor, values[61..], 61s)
  expect predictor.started_at() == 103s and first_ready(since(later, 101s)) == 121s
  expect first_ready(since(answers_to(values), 101s)) == 140s

  predictor.restart()
  expect predictor.settings == within(1.0)
}

test "a spike that was left out stays out, and a later shift is judged by the new tolerance" {
  values =
    readings_of(t => warming(t) + if t == 50.0 { 2.0 } else if t > 200.0 { 0.5 } else { 0.0 })
  var predictor = Predictor.new(within(0.2))
  _ = feed(edit predictor, values[..=60])
  predictor.set_tolerance(10.0)

  estimate = estimate_of(predictor)
  expect estimate.value.round_to(2) == 37.0 and estimate.width() < 0.07
  _ = feed(edit predictor, values[61..], 61s)
  expect predictor.started_at() == 0s
  expect answers_to(values, within(0.2))[300].started_at == 203s
}

test "setting the tolerance that it already has changes no answer" {
  var predictor = Predictor.new(within(0.2))
  values = readings_of(warming)
  for second, expected in predictions(answers_to(values, within(0.2))) {
    expect predictor.add(1s * second, values[second]) == expected
    predictor.set_tolerance(0.2)
    expect predictor.prediction() == expected
  }
}

test "a change before the first reading is as good as making it with that tolerance" {
  var predictor = Predictor.new(within(0.2))
  predictor.set_tolerance(0.5)
  expect predictor.prediction() is :no_visible_limit and predictor.started_at() is none

  values = readings_of(warming)
  expect feed(edit predictor, values) == answers_to(values, within(0.5))
}

// A refusal is a panic, as it is in the settings.
fn accepts(tolerance: F64) -> Bool {
  _ = tasks.isolated(() => {
    var predictor = Predictor.new(thermometer)
    predictor.set_tolerance(tolerance)
    predictor.settings
  }) catch _ {
    return false
  }

  true
}

test "a tolerance that's out of range is refused" {
  sim.allow_panics(4)
  expect [0.0, -1.0, 2e100, F64.nan()].all(tolerance => not accepts(tolerance))
  expect accepts(1e-100) and accepts(1e100)
}

test "a narrower tolerance takes back a ready answer, until enough ranges in a row are within it" {
  values = measured(each_second(60, warming), 1)
  widths = answers_to(values)[55..].filter_map(answer => answer.prediction.estimate()?.width())
  widest = widths.max() else panic("there's a limit")
  expect widths[4] < 0.99 * widest

  var predictor = Predictor.new(within(1.0))
  _ = feed(edit predictor, values)
  predictor.set_tolerance(widest)
  expect predictor.prediction() is :ready(_)
  predictor.set_tolerance(0.99 * widest)
  expect predictor.prediction() is :tentative(_)
  predictor.set_tolerance(widest)
  expect predictor.prediction() is :ready(_)
}

test "a level series gains and loses its limit with the tolerance" {
  var predictor = Predictor.new(thermometer)
  _ = feed(edit predictor, List.filled(300, 20.0))
  expect predictor.prediction() is :no_visible_limit

  predictor.set_tolerance(1.0)
  expect predictor.prediction() is :ready(estimate) and estimate.value == 20.0
  expect predictor.stages().size == 1

  predictor.set_tolerance(0.2)
  expect predictor.prediction() is :no_visible_limit and predictor.stages() == []
}

test "a drift that may pass for settled gains and loses its limit with the tolerance" {
  values = List.filled_by(191, index => rounded(small_second_stage(2.0 * F64(index)), 0.1))
  var predictor = Predictor.new(Settings { ..staged(), resolution: 0.1 })
  expect as_of(feed(edit predictor, values, gap: 2s), 380s).has_no_limit()

  predictor.set_tolerance(5.0)
  expect predictor.prediction() is :ready(estimate) and estimate.value.round_to(2) == 37.08
  expect has_range(predictor.prediction(), 37.02, 39.29) and predictor.stages().size == 2

  for tolerance in [2.0, 0.2] {
    predictor.set_tolerance(tolerance)
    expect predictor.prediction() is :no_visible_limit and predictor.stages() == []
  }
}

test "no tolerance gives a sloping line a limit" {
  values = measured(each_second(60, t => 20.0 + 0.05 * t), 1)
  var predictor = Predictor.new(each(thermometer, staged()))
  _ = feed(edit predictor, values)
  predictor.set_tolerance(1e100)
  expect predictor.prediction() is :no_visible_limit
}

test "a change just after a spike doesn't bring the answer back, or let the spike count" {
  var values = measured(each_second(80, warming), 1)
  values[70] += 2.0
  var predictor = Predictor.new(thermometer)
  _ = feed(edit predictor, values[..71])
  predictor.set_tolerance(10.0)
  expect predictor.prediction() is :no_visible_limit and predictor.stages() == []

  later = feed(edit predictor, values[71..], 71s)
  expect later[3].is_tentative() and later[4].is_ready()
  expect later.map(answer => answer.prediction.estimate()?.value)
    == answers_to(values)[71..].map(answer => answer.prediction.estimate()?.value)
}

test "a narrower tolerance notices a shift that the wider one would have let pass" {
  values = each_second(210, t => warming(t) + if t > 200.0 { 0.5 } else { 0.0 })
  (tolerance, started_at) = each((10.0, 0s), (0.2, 203s))
  var predictor = Predictor.new(within(10.0))
  _ = feed(edit predictor, values[..200])
  predictor.set_tolerance(tolerance)
  _ = feed(edit predictor, values[200..], 200s)
  expect predictor.started_at() == started_at
}

// The owner has accepted this restart, which neither tolerance would have had by itself.
test "a spike that a wide tolerance let in can restart a narrower one, but no range misses" {
  var values = each_second(150, t => warming(t).round_to(2))
  values[50] += 2.0
  var predictor = Predictor.new(within(10.0))
  _ = feed(edit predictor, values[..61])
  predictor.set_tolerance(0.2)
  expect predictor.started_at() == 0s

  later = feed(edit predictor, values[61..], 61s)
  expect predictor.started_at() == 63s and as_of(later, 149s).is_ready()
  expect not later.any(answer => answer.misses(37.0))
}

// The owner has accepted this wrong answer, which README.md gives as a limit.
test "a narrower tolerance just after a move is ready with the old value, until the next reading" {
  values = each_second(401, t => rounded(moved(warming, 200.0, 40.0, t), 0.01))
  var predictor = Predictor.new(within(10.0))
  _ = feed(edit predictor, values[..=203])
  predictor.set_tolerance(0.5)
  expect predictor.prediction() is :ready(estimate) and estimate.value.round_to(2) == 37.01
  expect has_range(predictor.prediction(), 36.94, 37.07)

  later = feed(edit predictor, values[204..], 204s)
  expect as_of(later, 204s).has_no_limit() and restarts(later) == [206s]
  expect as_of(later, 400s).is_ready() and not as_of(later, 400s).misses(40.0)
}

test "a change in the middle of a disturbance neither hides it nor undoes the restart" {
  var predictor = Predictor.new(thermometer)
  _ = feed(edit predictor, each_second(100, warming))
  for second in 100..103 {
    expect predictor.started_at() == 0s
    _ = predictor.add(1s * second, 10.0)
    predictor.set_tolerance(F64(second) / 100.0)
  }

  predictor.set_tolerance(1e100)
  expect predictor.started_at() == 102s and predictor.prediction() is :no_visible_limit
}

test "a change doesn't bring on a restart that the new tolerance would have had earlier" {
  var values = each_second(13, t => decay(20.0, 37.0, 8.0, t).round_to(1))
  for second in [6, 7, 9] { values[second] += 5.0 }
  settings = Settings { tolerance: 0.2, resolution: 0.1, slowest: 100s }
  expect answers_to(values, Settings { ..settings, tolerance: 0.5 })[12].started_at == 9s

  var predictor = Predictor.new(settings)
  _ = feed(edit predictor, values)
  predictor.set_tolerance(0.5)
  expect predictor.started_at() == 0s and predictor.prediction() is :tentative(_)
}

// That's so if each tolerance would leave out the same readings, and restart at the same ones. Up
// to twice the resolution they all do, and so do any others if there's nothing to leave out.
test "after any changes, it predicts as one that had the latest tolerance all along" (seed: u64) {
  set_time_limit(120s)
  var rng = random.new(seed)
  settings = Settings {
    ..if rng.chance(0.05) { staged() } else { thermometer },
    resolution: 0.1,
    required_readings: rng.between(1, 8),
    slowest: 100s,
  }

  has_spikes = rng.chance(0.5)
  from = if rng.chance(0.3) { 37.0 } else { 20.0 }
  values = each_second(40, t => {
    spike = if has_spikes and rng.chance(0.04) { 5.0 } else { 0.0 }
    decay(from, 37.0, 5.0, t).round_to(1) + spike
  })

  tolerances = if has_spikes { [0.2, 0.17, 0.15] } else { [0.2, 0.5, 3.0] }
  var fixed = tolerances.map(tolerance => Predictor.new(Settings { ..settings, tolerance }))
  var predictor = Predictor.new(settings), chosen = 0
  for second, value in values {
    for edit other in fixed { _ = other.add(1s * second, value) }
    expect predictor.add(1s * second, value) == fixed[chosen].prediction()

    while rng.chance(0.4) {
      chosen = rng.below(fixed.size)
      predictor.set_tolerance(tolerances[chosen])
      expect predictor.prediction() == fixed[chosen].prediction()
      expect predictor.stages() == fixed[chosen].stages()
      expect predictor.started_at() == fixed[chosen].started_at()
    }
  }
}

test "a change that's taken back before the next reading leaves no trace" (seed: u64) {
  set_time_limit(120s)
  var rng = random.new(seed), predictor = Predictor.new(thermometer)
  shift = spread(edit rng, 0.01, 5.0)
  exact = each_second(60, t => decay(20.0, 37.0, 8.0, t) + if t > 35.0 { shift } else { 0.0 })
  values = measured(exact, rng.below(1000))

  for second, expected in predictions(answers_to(values)) {
    expect predictor.add(1s * second, values[second]) == expected
    predictor.set_tolerance(spread(edit rng, 1e-99, 1e99))
    expect predictor.prediction().estimate() is not some(estimate) or estimate.time_left >= 0s
    predictor.set_tolerance(0.2)
    expect predictor.prediction() == expected
  }
}
