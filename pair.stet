// Fits a sum of two decays to readings as they arrive, without keeping them.
//
// A pair builds on the running fits of its two stages. It takes out of the first stage's progress
// all that the second's could explain, and fits what's left to the second's residuals. Two stages
// often look almost alike, and plain sums of products would lose their difference to rounding.

import ./curve { Curve, Decay }
import ./fit { End, Fit, Products, RunningFit, progress }

// A pair has a start, and a rise and a speed for each stage.
pub const pair_parameters = 5

// Stages that differ by less than this share of their squares can't be told apart by an F64. The
// first then gets no size, and the curve is the second's own fit.
const least_difference = 1e-20

// What one reading does to a running fit. All of the pairs that have that stage share it.
pub type Change {
  // How far the progress is from its mean, and the reading from the fit, before they're added.
  x: F64,
  residual: F64,
  // How much the residual counts, and what this reading and the earlier ones count for in a slope.
  weight: F64,
  gain: F64,
  kept: F64,
  // The step from the previous reading, and the sums of the steps before it.
  x_step: F64,
  y_step: F64,
  steps: Products,
}

// `running` doesn't have the reading yet.
pub fn Change.of(running: RunningFit, seconds: F64, y: F64) -> Change {
  progressed = progress(seconds, running.time_constant)
  x = progressed - running.mean_x
  weight = running.count / (running.count + 1.0)
  before = running.about_means
  after_xx = before.xx + weight * x * x
  rise = if running.count > 1.0 { before.xy / before.xx } else { 0.0 }
  Change {
    x,
    residual: y - running.mean_y - rise * x,
    weight: weight * before.xx / after_xx,
    gain: weight * x / after_xx,
    kept: before.xx / after_xx,
    x_step: progressed - running.last_x,
    y_step: y - running.last_y,
    steps: running.steps,
  }
}

// The first stage's progress is `overlap` times the second's, plus a constant and a rest, u. These
// are sums of u's products with itself, the reading y and the second stage's progress x.
pub type RunningPair {
  overlap: F64 = 0.0,
  uu: F64 = 0.0,
  uy: F64 = 0.0,
  step_uu: F64 = 0.0,
  step_uy: F64 = 0.0,
  step_ux: F64 = 0.0,
}

pub fn RunningPair.new() -> RunningPair { RunningPair {} }

// This is a Givens rotation, in Gentleman's form that needs no square root.
pub fn RunningPair.add(edit self, first: Change, second: Change) {
  u = first.x - @overlap * second.x
  @uu += second.weight * u * u
  @uy += second.weight * u * second.residual

  // A new overlap changes what u was at each of the earlier steps.
  overlap = second.kept * @overlap + second.gain * first.x
  shift = overlap - @overlap
  u_step = first.x_step - overlap * second.x_step
  @step_uu += u_step * u_step + shift * (shift * second.steps.xx - 2.0 * @step_ux)
  @step_uy += u_step * second.y_step - shift * second.steps.xy
  @step_ux += u_step * second.x_step - shift * second.steps.xx
  @overlap = overlap
}

// The best curve that has one particular pair of time constants. Its fields are as a Fit's are.
pub data PairFit {
  start: F64 = 0.0,
  first_rise: F64 = 0.0,
  second_rise: F64 = 0.0,
  error: F64 = 0.0,
  roughness: F64 = 0.0,
  leverage: F64 = 0.0,
}

// `alone` is the second stage's own fit. There's no solution until a reading has been added.
pub fn RunningPair.solve(self, first: RunningFit, second: RunningFit, alone: Fit) -> PairFit {
  inverse = 1.0 / (@uu + least_difference * first.about_means.xx)
  rise = @uy * inverse
  step_residual = @step_uy - alone.rise * @step_ux
  to_go = (1.0 - first.mean_x) - @overlap * (1.0 - second.mean_x)
  PairFit {
    start: alone.start - rise * (first.mean_x - @overlap * second.mean_x),
    first_rise: rise,
    second_rise: alone.rise - rise * @overlap,
    error: alone.error - rise * @uy,
    roughness: alone.roughness + rise * (rise * @step_uu - 2.0 * step_residual),
    leverage: alone.leverage + to_go * to_go * inverse,
  }
}

pub fn PairFit.end(self) -> End {
  End { value: @start + @second_rise + @first_rise, error: @error, leverage: @leverage }
}

// Takes the time constants of the two stages.
pub fn PairFit.curve(self, first: F64, second: F64) -> Curve {
  Curve {
    fit: Fit {
      time_constant: second,
      start: @start,
      rise: @second_rise,
      error: @error,
      roughness: @roughness,
      leverage: @leverage,
    },
    first: Decay { time_constant: first, rise: @first_rise },
  }
}
