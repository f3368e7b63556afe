// Probes that settle in two stages, read twice a second for five minutes and rounded to 0.01.
import random
import settling { Predictor, Settings }
import ./answers { as_of, feed, follow, is_about, never_restarts_or_misses, stays_ready_from }
import ./series { each_second, lagging, left, staged, thermometer }

fn creeping(t: F64) -> F64 { 37.0 - 12.5 * left(t, 2.0) - 0.5 * left(t, 60.0) }

// The estimate is that of the curves of one stage alone, so any pair among them would move it.
test "without `second_stage`, a probe that creeps is announced early" {
  answers = follow(thermometer, 500ms, 300s, creeping)
  expect as_of(answers, 5s).is_tentative()
  expect as_of(answers, 5.5s).prediction is :ready(estimate)
    and estimate.value.is_near(36.547_200_415, 1e-7)
    and estimate.low.is_near(36.528_870_908, 1e-7)
    and estimate.high.is_near(36.565_627_069, 1e-7)
    and estimate.time_left.ms() == 2796

  expect as_of(answers, 300s).started_at == 20.5s
  expect answers.all(answer => answer.stages.size <= 1)
}

test "with `second_stage`, a probe that creeps is only ready once it's right" {
  answers = follow(staged(), 500ms, 300s, creeping)
  expect never_restarts_or_misses(answers, 37.0) and stays_ready_from(answers, 120s)
}

test "the answer comes before the probe is close, and sooner with narrower bounds" {
  (settings, ready_at) = each((staged(), 80s), (staged(38s, 42s), 32s), (staged(40s, 40s), 35s))
  answers = follow(settings, 500ms, 300s, lagging)
  expect never_restarts_or_misses(answers, 37.0) and stays_ready_from(answers, ready_at)
}

test "a whole run with wide bounds shows both stages" {
  answers = follow(staged(5s, 10m), 500ms, 300s, lagging)
  expect never_restarts_or_misses(answers, 37.0) and stays_ready_from(answers, 59s)
  expect as_of(answers, 300s).stages is [first, second]
    and is_about(first, 3.0, 11.0)
    and is_about(second, 40.0, 2.0)
}

test "a probe with one stage never shows two" {
  answers = follow(each(thermometer, staged()), 500ms, 300s, t => 37.0 - 13.0 * left(t, 10.0))
  expect never_restarts_or_misses(answers, 37.0) and stays_ready_from(answers, 80s)
  expect answers.all(answer => answer.stages.size <= 1)
  expect as_of(answers, 300s).stages is [only] and is_about(only, 10.0, 13.0)
}

test "a probe that overshoots isn't close until it has come back" {
  answers = follow(staged(), 500ms, 300s, t => 37.0 - 15.0 * left(t, 3.0) + 2.0 * left(t, 40.0))
  expect never_restarts_or_misses(answers, 37.0)
  expect as_of(answers, 70s).prediction.estimate() is some(estimate)
    and estimate.time_left.float_seconds().is_near(22.1, 5.0)

  expect as_of(answers, 300s).stages is [first, second]
    and is_about(first, 3.0, 15.0)
    and is_about(second, 40.0, -2.0)
}

test "`second_stage` outlives a call to restart" {
  var predictor = Predictor.new(staged())
  _ = predictor.add(1h, 5.0)
  predictor.restart()
  _ = feed(edit predictor, each_second(60, t => lagging(t).round_to(2)))
  expect predictor.stages().size == 2
}

// It accelerates until 14.4 s.
fn sheathed(t: F64) -> F64 { 37.0 + 6.0 * left(t, 8.0) - 22.5 * left(t, 30.0) }

test "a sheathed probe has no limit while it accelerates, and is ready later" {
  answers = follow(staged(), 500ms, 300s, sheathed)
  expect answers[..=28].all(answer => answer.has_no_limit() and answer.stages == [])
  expect never_restarts_or_misses(answers, 37.0) and stays_ready_from(answers, 100s)
}

// The noise makes the rate dip, and the fits could tell the final value within seconds.
test "a sheathed probe has no limit while it accelerates, even if fine readings show both stages" {
  var predictor = Predictor.new(Settings { ..staged(), resolution: 0.0 }), rng = random.new(1)
  direction = each(1.0, -1.0)
  for index in 0..=288 {
    at = 50ms * index
    value = direction * sheathed(at.float_seconds()) + 2e-4 * rng.normal()
    expect predictor.add(at, value) is :no_visible_limit
  }
}

// On its way back, a straight line follows it more closely than any curve of one stage does.
test "a probe that turns round and comes most of the way back keeps its limit" {
  answers = follow(staged(), 500ms, 300s, t => 37.0 - 15.0 * left(t, 10.0) + 14.0 * left(t, 25.0))
  expect never_restarts_or_misses(answers, 37.0) and stays_ready_from(answers, 90s)
}
