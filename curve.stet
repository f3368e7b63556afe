// A fitted curve of one stage or two.

import ./fit { Fit, progress }

// The search for the time left halves its interval this many times.
const time_left_steps = 32

// The time constant is in seconds.
pub data Decay { time_constant: F64, rise: F64 }

// A first stage adds a faster decay to the fit's own. The fit's error, roughness and leverage are
// those of the whole curve. It's kept out of Fit, since a larger Fit would slow the bank down.
pub data Curve { fit: Fit, first: Decay? = none }

pub fn Curve.error(self) -> F64 { @fit.error }

pub fn Curve.final_value(self) -> F64 {
  first = @first else return @fit.final_value()
  @fit.final_value() + first.rise
}

pub fn Curve.value_at(self, seconds: F64) -> F64 {
  first = @first else return @fit.value_at(seconds)
  @fit.value_at(seconds) + first.rise * progress(seconds, first.time_constant)
}

// Returns how long after `seconds` the curve comes within `distance` of its final value for good.
pub fn Curve.seconds_left(self, seconds: F64, distance: F64) -> F64 {
  first = @first else return @fit.seconds_left(seconds, distance)
  second = Decay { time_constant: @fit.time_constant, rise: @fit.rise }

  // A curve that's too far away when it turns round only comes close for good after that.
  var far = seconds
  if turning_point(first, second) is some(turn) and gap_at(first, second, turn) > distance {
    far = max(far, turn)
  }

  if gap_at(first, second, far) <= distance { return 0.0 }

  var near = second.time_constant * ((first.rise.abs() + second.rise.abs()) / distance).ln()
  for _ in 0..time_left_steps {
    middle = (far + near) / 2.0
    if gap_at(first, second, middle) > distance { far = middle } else { near = middle }
  }

  far - seconds
}

// Returns how far a sum of two decays is from its final value.
fn gap_at(first: Decay, second: Decay, seconds: F64) -> F64 {
  (first.to_go(seconds) + second.to_go(seconds)).abs()
}

fn Decay.to_go(self, seconds: F64) -> F64 { @rise * (-seconds / @time_constant).exp() }

// Returns when a sum of two decays changes direction, which it does once at most.
fn turning_point(first: Decay, second: Decay) -> F64? {
  speed_ratio = -(first.rise / first.time_constant) / (second.rise / second.time_constant)
  if not 1.0 < speed_ratio < F64.infinity() { return none }
  speed_ratio.ln() / (1.0 / first.time_constant - 1.0 / second.time_constant)
}

// One of the decays that a curve is made of.
pub data Stage {
  time_constant: Duration,
  // How far it moves the value from the first reading since the restart onward. A fall is negative.
  size: F64,
}

// The fastest comes first.
pub fn Curve.stages(self) -> List<Stage> {
  last = Stage { time_constant: to_duration(@fit.time_constant), size: @fit.rise }
  first = @first else return [last]
  [Stage { time_constant: to_duration(first.time_constant), size: first.rise }, last]
}

// A time that's too long for a Duration becomes the longest one, which is as good as forever.
pub fn to_duration(seconds: F64) -> Duration { 1us * (seconds * 1e6).round().to_int_clamped() }
