// Helpers that give readings to a predictor, and look at what it says.
import random
import settling { Prediction, Predictor, Settings, Stage }
import ./series { rounded, thermometer }

// What a predictor says after the reading at `at`.
pub data Answer { at: Duration, prediction: Prediction, stages: List<Stage>, started_at: Duration? }

pub fn Answer.after(edit predictor: Predictor, at: Duration, value: F64) -> Answer {
  prediction = predictor.add(at, value)
  Answer { at, prediction, stages: predictor.stages(), started_at: predictor.started_at() }
}

// Gives a predictor these values at even gaps.
pub fn feed(
  edit predictor: Predictor,
  values: [F64],
  from: Duration = 0s,
  gap: Duration = 1s,
) -> List<Answer> {
  List.filled_by(
    values.size,
    index => Answer.after(edit predictor, from + gap * index, values[index]),
  )
}

// Feeds a new predictor.
pub fn answers_to(
  values: [F64],
  settings: Settings = thermometer,
  from: Duration = 0s,
  gap: Duration = 1s,
) -> List<Answer> {
  var predictor = Predictor.new(settings)
  feed(edit predictor, values, from, gap)
}

// Feeds a new predictor with what its sensor shows of a probe, from 0s to `end`.
pub fn follow(
  settings: Settings,
  gap: Duration,
  end: Duration,
  probe: fn(F64) -> F64,
  noise: F64 = 0.0,
  seed: Int = 0,
) -> List<Answer> {
  var rng = random.new(seed)
  values = List.filled_by(end / gap + 1, index => {
    rounded(probe((gap * index).float_seconds()) + noise * rng.normal(), settings.resolution)
  })

  answers_to(values, settings, gap: gap)
}

pub fn Answer.is_ready(self) -> Bool { @prediction is :ready(_) }

pub fn Answer.is_tentative(self) -> Bool { @prediction is :tentative(_) }

pub fn Answer.has_no_limit(self) -> Bool { @prediction is :no_visible_limit }

pub fn Answer.is_ready_near(self, value: F64, distance: F64) -> Bool {
  @prediction is :ready(estimate) and estimate.value.is_near(value, distance)
}

pub fn Answer.is_ready_beyond(self, value: F64, distance: F64) -> Bool {
  @is_ready() and not @is_ready_near(value, distance)
}

// Whether there's a range, and it doesn't hold this value.
pub fn Answer.misses(self, value: F64) -> Bool {
  @prediction.estimate() is some(estimate) and not estimate.low <= value <= estimate.high
}

pub fn Answer.is_finite_and_in_order(self) -> Bool {
  estimate = @prediction.estimate() else return true
  estimate.width().is_finite() and not @misses(estimate.value) and estimate.time_left >= 0s
}

// Whether the range has these ends, to two decimal places.
pub fn has_range(prediction: Prediction, low: F64, high: F64) -> Bool {
  prediction.estimate() is some(estimate)
    and estimate.low.round_to(2) == low
    and estimate.high.round_to(2) == high
}

pub fn as_of(answers: [Answer], at: Duration) -> Answer {
  answers.first_where(answer => answer.at == at) else panic("there's a reading at that time")
}

pub fn since(answers: [Answer], at: Duration) -> List<Answer> {
  answers.filter(answer => answer.at >= at)
}

pub fn predictions(answers: [Answer]) -> List<Prediction> {
  answers.map(answer => answer.prediction)
}

pub fn first_ready(answers: [Answer]) -> Duration? {
  answers.first_where(answer => answer.is_ready())?.at
}

pub fn stays_ready_from(answers: [Answer], at: Duration) -> Bool {
  as_of(answers, at).is_ready() and since(answers, at).all(answer => answer.is_ready())
}

// Returns the times of the readings that caused a restart.
pub fn restarts(answers: [Answer]) -> List<Duration> {
  answers[1..].filter(answer => answer.started_at == answer.at).map(answer => answer.at)
}

pub fn never_restarts_or_misses(answers: [Answer], value: F64) -> Bool {
  answers.all(answer => answer.started_at == answers[0].at and not answer.misses(value))
}

pub fn is_about(stage: Stage, seconds: F64, size: F64) -> Bool {
  (stage.time_constant.float_seconds() / seconds).is_near(1.0, 0.02)
    and (stage.size / size).is_near(1.0, 0.02)
}
