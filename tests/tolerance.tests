// Changing the tolerance during a run. The readings last five minutes, and are rounded to 0.01.
import settling { Estimate, Predictor, Settings }
import sim
import tasks
import ./answers { answers_to, feed, first_ready, predictions, since, stays_ready_from }
import ./series { each_second, lagging, moved, staged, thermometer, warming, within }

fn readings_of(probe: fn(F64) -> F64) -> List<F64> { each_second(301, t => probe(t).round_to(2)) }

fn estimate_of(predictor: Predictor) -> Estimate {
  predictor.prediction().estimate() else panic("there's a limit")
}

// Whether the time left went from `from` seconds to `to`, and nothing else in the estimate moved.
fn only_time_left_moved(before: Predictor, after: Predictor, from: F64, to: F64) -> Bool {
  (earlier, later) = (estimate_of(before), estimate_of(after))
  earlier.time_left.float_seconds().is_near(from, 0.2)
    and later.time_left.float_seconds().is_near(to, 0.2)
    and later == Estimate { ..earlier, time_left: later.time_left }
    and after.stages() == before.stages()
}

test "a wider tolerance shortens the time left, and is ready sooner" {
  values = readings_of(warming)
  var predictor = Predictor.new(within(0.1))
  expect feed(edit predictor, values[..=10])[10].is_tentative()

  before = copy predictor
  predictor.set_tolerance(0.5)
  expect predictor.prediction() is :tentative(estimate) and estimate.value.round_to(2) == 37.12
  expect only_time_left_moved(before, predictor, 145.6, 96.9)
  expect first_ready(feed(edit predictor, values[11..], 11s)) == 24s
  expect first_ready(answers_to(values, within(0.1))) == 51s
}

test "a narrower tolerance lengthens the time left, and keeps the run" {
  values = readings_of(warming)
  var predictor = Predictor.new(within(0.5))
  _ = feed(edit predictor, values[..=10])

  before = copy predictor
  predictor.set_tolerance(0.2)
  expect predictor.prediction() is :tentative(estimate) and estimate.value.round_to(2) == 37.12
  expect only_time_left_moved(before, predictor, 96.9, 124.6)
  expect first_ready(feed(edit predictor, values[11..], 11s)) == 36s
  expect predictor.started_at() == 0s
}

test "a ready answer stays ready under a wider tolerance, and may be close already" {
  (to, time_left) = each((1.0, 25.0), (10.0, 0.0))
  values = readings_of(warming)
  var predictor = Predictor.new(within(0.2))
  expect feed(edit predictor, values[..=60])[60].is_ready()

  before = copy predictor
  predictor.set_tolerance(to)
  expect predictor.prediction() is :ready(estimate) and estimate.value.round_to(2) == 37.0
  expect only_time_left_moved(before, predictor, 73.3, time_left)
  expect (estimate_of(predictor).time_left == 0s) == (to == 10.0)
  expect stays_ready_from(feed(edit predictor, values[61..], 61s), 61s)
}

test "with a second stage, a change leaves both stages as they were" {
  (to, time_left, ready_at) = each((0.5, 36.1, 43.5s), (0.2, 75.0, 59s))
  values = List.filled_by(601, index => lagging(F64(index) / 2.0).round_to(2))
  var predictor = Predictor.new(staged())
  _ = feed(edit predictor, values[..=50], gap: 500ms)

  before = copy predictor
  predictor.set_tolerance(to)
  expect predictor.stages().size == 2 and only_time_left_moved(before, predictor, 75.0, time_left)
  expect first_ready(feed(edit predictor, values[51..], 25.5s, 500ms)) == ready_at
  expect predictor.settings == Settings { ..staged(), tolerance: to }
}

test "the new tolerance lasts through restarts of either kind" {
  values = readings_of(t => moved(warming, 100.0, 10.0, t))
  var predictor = Predictor.new(within(0.2))
  _ = feed(edit predictor, values[..=60])
  predictor.set_tolerance(1.0)

  later = feed(edit predictor, values[61..], 61s)
  expect predictor.started_at() == 103s and first_ready(since(later, 101s)) == 121s
  expect first_ready(since(answers_to(values), 101s)) == 140s

  predictor.restart()
  expect predictor.settings == within(1.0)
}

test "a spike that was left out stays out, and a later shift is judged by the new tolerance" {
  values =
    readings_of(t => warming(t) + if t == 50.0 { 2.0 } else if t > 200.0 { 0.5 } else { 0.0 })
  var predictor = Predictor.new(within(0.2))
  _ = feed(edit predictor, values[..=60])
  predictor.set_tolerance(10.0)

  estimate = estimate_of(predictor)
  expect estimate.value.round_to(2) == 37.0 and estimate.width() < 0.07
  _ = feed(edit predictor, values[61..], 61s)
  expect predictor.started_at() == 0s
  expect answers_to(values, within(0.2))[300].started_at == 203s
}

test "setting the tolerance that it already has changes no answer" {
  var predictor = Predictor.new(within(0.2))
  values = readings_of(warming)
  for second, expected in predictions(answers_to(values, within(0.2))) {
    expect predictor.add(1s * second, values[second]) == expected
    predictor.set_tolerance(0.2)
    expect predictor.prediction() == expected
  }
}

test "a change before the first reading is as good as making it with that tolerance" {
  var predictor = Predictor.new(within(0.2))
  predictor.set_tolerance(0.5)
  expect predictor.prediction() is :no_visible_limit and predictor.started_at() is none

  values = readings_of(warming)
  expect feed(edit predictor, values) == answers_to(values, within(0.5))
}

// A refusal is a panic, as it is in the settings.
fn accepts(tolerance: F64) -> Bool {
  _ = tasks.isolated(() => {
    var predictor = Predictor.new(thermometer)
    predictor.set_tolerance(tolerance)
    predictor.settings
  }) catch _ {
    return false
  }

  true
}

test "a tolerance that's out of range is refused" {
  sim.allow_panics(4)
  expect [0.0, -1.0, 2e100, F64.nan()].all(tolerance => not accepts(tolerance))
  expect accepts(1e-100) and accepts(1e100)
}
