// When an answer is ready, which readings are refused, and what `restart` does.
import random
import settling { Predictor, Settings }
import ./answers { answers_to, feed, first_ready, stays_ready_from }
import ./series { decay, each_second, measured, rounded, thermometer, warming }

test "the answer is ready long before the reading gets there" {
  (from, to) = each((20.0, 37.0), (90.0, -5.0), (1e9, 1e9 + 10.0))
  values = measured(each_second(70, t => decay(from, to, 30.0, t)), each(0..3))
  answers = answers_to(values)
  expect answers[0].has_no_limit() and answers[25].is_tentative()

  :ready(estimate) = answers[69].prediction else panic("it isn't ready")
  expect not answers[69].misses(to) and estimate.width() <= 0.2
  expect (values[69] - to).abs() > 0.9

  true_time_left = 30.0 * ((from - to).abs() / 0.2).ln() - 69.0
  expect estimate.time_left.float_seconds().is_near(true_time_left, 1.5)
}

test "it's ready exactly when the last few ranges were all within the tolerance" {
  required_readings = each(1, 2, 5, 12)
  values = measured(each_second(120, warming), each(0..3), noise: 0.08)
  answers = answers_to(values, Settings { ..thermometer, required_readings })
  agrees = answers.map(answer => answer.prediction.estimate() is some(e) and e.high - e.low <= 0.2)

  for index, answer in answers {
    recent = agrees[..index + 1].last_items(required_readings)
    expect answer.is_ready() == (recent.count(it_did => it_did) == required_readings)
  }

  expect answers[119].is_ready()
}

test "readings can come at uneven times, on any scale" {
  time_constant = each(2ms, 30s, 72h)
  var predictor = Predictor.new(Settings { tolerance: 0.01, resolution: 0.0, slowest: 1000h })
  var rng = random.new(1), elapsed = 0s
  while elapsed < time_constant {
    share = elapsed.float_seconds() / time_constant.float_seconds()
    _ = predictor.add(elapsed - 5h, 37.0 - 17.0 * (-share).exp())
    elapsed += time_constant / rng.between(5, 60)
  }

  expect predictor.prediction() is :ready(estimate) and estimate.value.is_near(37.0, 0.001)
  expect predictor.started_at() == -5h
}

test "a bad reading is refused, and changes nothing" {
  values = measured(each_second(60, warming), 1)
  var predictor = Predictor.new(thermometer)
  _ = feed(edit predictor, values[..30])

  expect predictor.add(30s, each(F64.nan(), F64.infinity(), -F64.infinity())) fails :not_finite
  expect predictor.add(30s, -1.1e100) fails :too_large
  expect predictor.add(29s, 30.0) fails :out_of_order
  expect predictor.add(3s, 30.0) fails :out_of_order
  expect feed(edit predictor, values[30..], 30s) == answers_to(values)[30..]
}

test "a bad reading just after a spike is refused, and changes nothing" {
  var values = each_second(121, t => rounded(warming(t), 0.01))
  values[60] = 85.0
  var predictor = Predictor.new(thermometer)
  expect feed(edit predictor, values[..=60])[60].has_no_limit()

  // The spike was left out of the fits, but its time still counts. A bad value is reported first.
  expect predictor.add(60s, 34.7) fails :out_of_order
  expect predictor.add(59.5s, 34.66) fails :out_of_order
  expect predictor.add(10s, F64.nan()) fails :not_finite
  expect predictor.add(10s, 2e100) fails :too_large

  later = feed(edit predictor, values[61..], 61s)
  expect later == answers_to(values)[61..]
  expect first_ready(later) == 65s and stays_ready_from(later, 65s)
}

test "after a restart it behaves as a new predictor does" {
  var predictor = Predictor.new(thermometer)
  _ = feed(edit predictor, measured(each_second(80, warming), 1))
  expect predictor.prediction() is :ready(_)

  predictor.restart()
  expect predictor.prediction() is :no_visible_limit and predictor.started_at() is none

  cooling = measured(each_second(60, t => decay(35.0, 4.0, 20.0, t)), 2)
  expect feed(edit predictor, cooling) == answers_to(cooling)
}
