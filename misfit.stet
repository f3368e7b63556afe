// Allows for readings that plainly don't follow their best curve, as when a probe was moved too
// gently to cause a restart. The range of the plausible fits assumes that one of them is the true
// curve, so it's then far too narrow.

import ./bank { Solution }

// By chance, the error can be this many times its usual size more than that, over the square root
// of the number of readings. Rounding is given as much by the number of steps that they spread
// over.
const chance_excess = 8.0

// The doubt is this many times the misfit's share of a straight line's error. In simulated moves,
// that's about the least that kept a wrong answer from being ready.
const doubt_per_share = 150.0

// Returns how much further than the plausible fits the final value may lie, on either side. The
// worse the misfit, the less the curve is trusted on how far there is to go, and how soon it's
// over.
pub fn allowance(solution: Solution, resolution: F64) -> F64 {
  curve = solution.best_curve()
  doubt = doubt_per_share * misfit(solution, resolution) / solution.line.error
  if not doubt > 0.0 { return 0.0 }

  doubt * (curve.final_value() - curve.value_at(solution.seconds / (1.0 + doubt))).abs()
}

// Returns the part of the best curve's error that's too smooth to be noise, or 0 if chance or
// rounding would explain it.
fn misfit(solution: Solution, resolution: F64) -> F64 {
  fit = solution.best_curve().fit
  count = F64(solution.reading_count)

  // Independent noise adds twice as much to the roughness as to the error.
  noise = fit.roughness / 2.0
  by_noise = noise * (1.0 + chance_excess / count.sqrt())

  // Over many steps, rounding adds a twelfth of a squared step for each reading. Over a few it can
  // add a quarter. The readings spread over about four times their standard deviation.
  steps = 4.0 * (solution.level_error / count).sqrt() / resolution
  share = min((1.0 + chance_excess / steps.sqrt()) / 12.0, 0.25)
  by_rounding = share * count * resolution * resolution

  if fit.error > max(by_noise, by_rounding) + solution.error_blur() {
    fit.error - noise
  } else {
    0.0
  }
}
