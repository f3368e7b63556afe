// Changing the tolerance during a run. The readings last five minutes, and are rounded to 0.01.
import settling { Estimate, Prediction, Predictor, Settings }
import sim
import tasks
import ./series {
  each_second, feed, lagging, moved, predictions_for, staged, thermometer, warming, within,
}

fn readings_of(probe: fn(F64) -> F64) -> List<F64> { each_second(301, t => probe(t).round_to(2)) }

// The predictor just before and just after a change, and at the end. `later` has the prediction for
// each reading after the change, by its time.
data Change {
  before: Predictor,
  after: Predictor,
  end: Predictor,
  later: List<(Duration, Prediction)>,
}

// The change comes just after the reading at `at`.
fn change(values: [F64], settings: Settings, to: F64, at: Duration, gap: Duration = 1s) -> Change {
  var predictor = Predictor.new(settings), later = List<(Duration, Prediction)>()
  for index in 0..=at / gap { _ = predictor.add(gap * index, values[index]) }

  before = copy predictor
  predictor.set_tolerance(to)
  after = copy predictor
  for index in at / gap + 1..values.size {
    later.push((gap * index, predictor.add(gap * index, values[index])))
  }

  Change { before, after, end: predictor, later }
}

fn Change.next_ready(self, from: Duration = 0s) -> Duration? {
  @later.first_where(((at, prediction)) => at >= from and prediction is :ready(_))?.0
}

fn estimate_of(predictor: Predictor) -> Estimate {
  predictor.prediction().estimate() else panic("there's a limit")
}

fn Change.only_moves_time_left(self, from: F64, to: F64) -> Bool {
  (before, after) = (estimate_of(@before), estimate_of(@after))
  before.time_left.float_seconds().is_near(from, 0.2)
    and after.time_left.float_seconds().is_near(to, 0.2)
    and after == Estimate { ..before, time_left: after.time_left }
    and @after.stages() == @before.stages()
}

test "a wider tolerance shortens the time left, and is ready sooner" {
  values = readings_of(warming)
  widened = change(values, within(0.1), to: 0.5, at: 10s)
  expect widened.before.prediction() is :tentative(_)
  expect widened.after.prediction() is :tentative(estimate) and estimate.value.round_to(2) == 37.12
  expect widened.only_moves_time_left(145.6, 96.9)
  expect widened.next_ready() == 24s
  expect predictions_for(values, within(0.1)).find_where(p => p is :ready(_)) == 51
}

test "a narrower tolerance lengthens the time left, and keeps the run" {
  narrowed = change(readings_of(warming), within(0.5), to: 0.2, at: 10s)
  expect narrowed.after.prediction() is :tentative(estimate) and estimate.value.round_to(2) == 37.12
  expect narrowed.only_moves_time_left(96.9, 124.6)
  expect narrowed.next_ready() == 36s and narrowed.end.started_at() == 0s
}

test "a ready answer stays ready under a wider tolerance, and may be close already" {
  (to, time_left) = each((1.0, 25.0), (10.0, 0.0))
  widened = change(readings_of(warming), within(0.2), to, at: 60s)
  expect widened.before.prediction() is :ready(_)
  expect widened.after.prediction() is :ready(estimate) and estimate.value.round_to(2) == 37.0
  expect widened.only_moves_time_left(73.3, time_left)
  expect (estimate_of(widened.after).time_left == 0s) == (to == 10.0)
}

test "with a second stage, a change leaves both stages as they were" {
  values = List.filled_by(601, index => lagging(F64(index) / 2.0).round_to(2))
  (to, time_left, ready_at) = each((0.5, 36.1, 43.5s), (0.2, 75.0, 59s))
  changed = change(values, staged(), to, at: 25s, gap: 500ms)
  expect changed.after.stages().size == 2 and changed.only_moves_time_left(75.0, time_left)
  expect changed.next_ready() == ready_at
  expect changed.end.settings == Settings { ..staged(), tolerance: to }
}

test "the new tolerance lasts through restarts of either kind" {
  values = readings_of(t => moved(warming, 100.0, 10.0, t))
  widened = change(values, within(0.2), to: 1.0, at: 60s)
  expect widened.end.started_at() == 103s and widened.next_ready(from: 101s) == 121s
  expect predictions_for(values)[101..].find_where(p => p is :ready(_)) == 140 - 101

  var predictor = widened.end
  predictor.restart()
  expect predictor.settings == within(1.0)
}

test "a spike that was left out stays out, and a later shift is judged by the new tolerance" {
  values = readings_of(t => {
    warming(t) + if t == 50.0 { 2.0 } else if t > 200.0 { 0.5 } else { 0.0 }
  })

  widened = change(values, within(0.2), to: 10.0, at: 60s)
  estimate = estimate_of(widened.after)
  expect estimate.value.round_to(2) == 37.0 and estimate.width() < 0.07
  expect widened.end.started_at() == 0s

  var unchanged = Predictor.new(within(0.2))
  _ = feed(edit unchanged, values)
  expect unchanged.started_at() == 203s
}

test "setting the tolerance that it already has changes no answer" {
  var predictor = Predictor.new(within(0.2))
  values = readings_of(warming)
  for second, expected in predictions_for(values, within(0.2)) {
    expect predictor.add(1s * second, values[second]) == expected
    predictor.set_tolerance(0.2)
    expect predictor.prediction() == expected
  }
}

test "a change before the first reading is as good as making it with that tolerance" {
  var predictor = Predictor.new(within(0.2))
  predictor.set_tolerance(0.5)
  expect predictor.prediction() is :no_visible_limit and predictor.started_at() is none

  values = readings_of(warming)
  expect feed(edit predictor, values) == predictions_for(values, within(0.5))
}

// A refusal is a panic, as it is in the settings.
fn accepts(tolerance: F64) -> Bool {
  _ = tasks.isolated(() => {
    var predictor = Predictor.new(thermometer)
    predictor.set_tolerance(tolerance)
    predictor.settings
  }) catch _ {
    return false
  }

  true
}

test "a tolerance that's out of range is refused" {
  sim.allow_panics(4)
  expect [0.0, -1.0, 2e100, F64.nan()].all(tolerance => not accepts(tolerance))
  expect accepts(1e-100) and accepts(1e100)
}
