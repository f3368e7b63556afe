// What `stages` returns for a curve of one stage.
import settling { Predictor }
import ./answers { feed, is_about }
import ./series { decay, each_second, measured, thermometer, warming }

test "a plain curve has one stage, whose size is negative for a fall" {
  to = each(37.0, 4.0)
  var predictor = Predictor.new(thermometer)
  _ = feed(edit predictor, measured(each_second(100, t => decay(20.0, to, 30.0, t)), 1))
  expect predictor.stages() is [only] and is_about(only, 30.0, to - 20.0)
}

test "there are stages exactly while a limit is visible" {
  var values = measured(each_second(60, warming), 1), predictor = Predictor.new(thermometer)
  values[50] = 85.0
  expect predictor.stages() == []

  for second, value in values {
    prediction = predictor.add(1s * second, value)
    expect predictor.stages().size == if prediction is :no_visible_limit { 0 } else { 1 }
  }

  expect predictor.stages().size == 1
  predictor.restart()
  expect predictor.stages() == []
}

test "a stage's size counts from the first reading since the restart" {
  var predictor = Predictor.new(thermometer)
  _ = feed(edit predictor, measured(each_second(100, warming), 1))
  cooling = measured(each_second(100, t => decay(30.0, 10.0, 8.0, t)), 2)
  _ = feed(edit predictor, cooling, 100s)

  expect predictor.started_at() == 102s
  expect predictor.stages() is [only] and is_about(only, 8.0, 10.0 - cooling[2])
}
