// Helpers that make up settings, probes and readings.
import random
import settling { Bounds, Settings }

pub const thermometer = Settings { tolerance: 0.2, resolution: 0.01 }

// A sensor whose readings aren't rounded.
pub const unrounded = Settings { ..thermometer, resolution: 0.0 }

pub const whole_degrees = Settings { tolerance: 2.0, resolution: 1.0 }

// A thermometer with another tolerance.
pub fn within(tolerance: F64) -> Settings { Settings { ..thermometer, tolerance } }

// A thermometer that allows a second stage with a time constant from `least` to `greatest`.
pub fn staged(least: Duration = 20s, greatest: Duration = 80s) -> Settings {
  Settings { ..thermometer, second_stage: Bounds { least, greatest } }
}

// The share of a stage that's still to come after `t` seconds.
pub fn left(t: F64, time_constant: F64) -> F64 { (-t / time_constant).exp() }

// A probe is a function from the time in seconds to its true value.
pub fn decay(from: F64, to: F64, time_constant: F64, t: F64) -> F64 {
  to + (from - to) * left(t, time_constant)
}

// A probe that goes from a room into a warm bath.
pub fn warming(t: F64) -> F64 { decay(20.0, 37.0, 30.0, t) }

// A probe with two stages, which is itself only close from 92.1 s on.
pub fn lagging(t: F64) -> F64 { 37.0 - 11.0 * left(t, 3.0) - 2.0 * left(t, 40.0) }

// A probe whose second stage is easily taken for a drift.
pub fn small_second_stage(t: F64) -> F64 { 37.06 - 11.0 * left(t, 5.0) - 0.3 * left(t, 60.0) }

// A probe that's heading toward 37 is moved. It then heads from where it was toward `to`, along a
// curve of the same shape.
pub fn moved(probe: fn(F64) -> F64, moved_at: F64, to: F64, t: F64) -> F64 {
  if t <= moved_at { return probe(t) }
  to + (probe(moved_at) - to) * (probe(t - moved_at) - 37.0) / (probe(0.0) - 37.0)
}

pub fn each_second(count: Size, probe: fn(F64) -> F64) -> List<F64> {
  List.filled_by(count, second => probe(F64(second)))
}

// The ways in which a series can be straight or accelerate.
pub type Shape =
  | straight
  | gentle_square
  | gentle_growth
  | bend
  | square
  | fifth_power
  | growth
  | doubling

pub fn Shape.height(self, t: F64) -> F64 {
  match self {
    :straight => t
    :gentle_square => t * t / 100.0
    :gentle_growth => 40.0 * (t / 40.0).expm1()
    :bend => t + 20.0 * (1.0 + ((t - 30.0) / 5.0).exp()).ln()
    :square => t * t
    :fifth_power => t.powi(5)
    :growth => (t / 20.0).exp()
    :doubling => t.exp2()
  }
}

// Each of these has a slope of 1 at some time in its first minute.
pub const gentle_shapes: List<Shape> = [:straight, :gentle_square, :gentle_growth]

pub const steep_shapes: List<Shape> = [:straight, :square, :fifth_power, :growth, :doubling]

// What a sensor without noise shows of a true value.
pub fn rounded(value: F64, resolution: F64) -> F64 {
  if resolution == 0.0 { value } else { (value / resolution).round() * resolution }
}

// What the thermometer shows of each true value, with its noise and its rounding.
pub fn measured(values: [F64], seed: Int, noise: F64 = 0.02) -> List<F64> {
  var rng = random.new(seed)
  values.map(value => (value + noise * rng.normal()).round_to(2))
}

// Returns a number whose logarithm is spread evenly.
pub fn spread(edit rng: random.Rng, least: F64, most: F64) -> F64 {
  least * (most / least).pow(rng.float())
}

// Returns a number of any size from 10^least to 10^most.
pub fn any_scale(edit rng: random.Rng, least: Int, most: Int) -> F64 {
  10.0.powi(rng.between(least, most))
}

pub fn any_sign(edit rng: random.Rng, plus_chance: F64 = 0.5) -> F64 {
  if rng.chance(plus_chance) { 1.0 } else { -1.0 }
}
