// Helpers that make up readings, and feed them to a predictor.
import random
import settling { Bounds, Prediction, Predictor, Settings, Stage }

pub const thermometer = Settings { tolerance: 0.2, resolution: 0.01 }

// A thermometer that allows a second stage with a time constant from `least` to `greatest`.
pub fn staged(least: Duration = 20s, greatest: Duration = 80s) -> Settings {
  Settings { ..thermometer, second_stage: Bounds { least, greatest } }
}

// The share of a stage that's still to come after `t` seconds.
pub fn left(t: F64, time_constant: F64) -> F64 { (-t / time_constant).exp() }

pub fn is_about(stage: Stage, seconds: F64, size: F64) -> Bool {
  (stage.time_constant.float_seconds() / seconds).is_near(1.0, 0.02)
    and (stage.size / size).is_near(1.0, 0.02)
}

pub fn decay(from: F64, to: F64, time_constant: F64, second: Int) -> F64 {
  to + (from - to) * (F64(-second) / time_constant).exp()
}

// A probe that goes from a room into a warm bath.
pub fn warming(second: Int) -> F64 { decay(20.0, 37.0, 30.0, second) }

// What a sensor without noise shows of a true value.
pub fn rounded(value: F64, resolution: F64) -> F64 { (value / resolution).round() * resolution }

// What the thermometer shows of each true value, with its noise and its rounding.
pub fn measured(values: [F64], seed: Int, noise: F64 = 0.02) -> List<F64> {
  var rng = random.new(seed)
  values.map(value => (value + noise * rng.normal()).round_to(2))
}

// Returns a number whose logarithm is spread evenly.
pub fn spread(edit rng: random.Rng, least: F64, most: F64) -> F64 {
  least * (most / least).pow(rng.float())
}

// Adds a value each second, and returns the prediction after each.
pub fn feed(edit predictor: Predictor, values: [F64], from: Duration = 0s) -> List<Prediction> {
  List.filled_by(values.size, index => predictor.add(from + 1s * index, values[index]))
}

pub fn predictions_for(values: [F64], settings: Settings = thermometer) -> List<Prediction> {
  var predictor = Predictor.new(settings)
  feed(edit predictor, values)
}

// What a predictor says after the reading at `at`.
pub data Answer { at: Duration, prediction: Prediction, started_at: Duration? }

pub fn Answer.is_ready(self) -> Bool { @prediction is :ready(_) }

pub fn Answer.misses(self, final_value: F64) -> Bool {
  @prediction.estimate() is some(estimate) and not estimate.low <= final_value <= estimate.high
}

// Reads a probe at even gaps from 0s to `end`, with this noise, and rounds to the resolution.
pub fn follow(
  settings: Settings,
  gap: Duration,
  end: Duration,
  probe: fn(F64) -> F64,
  noise: F64 = 0.0,
  seed: Int = 0,
) -> List<Answer> {
  var predictor = Predictor.new(settings), rng = random.new(seed)
  List.filled_by(end / gap + 1, index => {
    at = gap * index
    exact = probe(at.float_seconds()) + noise * rng.normal()
    value = if settings.resolution == 0.0 { exact } else { rounded(exact, settings.resolution) }
    prediction = predictor.add(at, value)
    Answer { at, prediction, started_at: predictor.started_at() }
  })
}

pub fn since(answers: [Answer], at: Duration) -> List<Answer> {
  answers.filter(answer => answer.at >= at)
}
