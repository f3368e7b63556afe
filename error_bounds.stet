// Says how large a fit's error can be, and still be put down to noise or to rounding.

import ./bank { Solution }
import ./fit { Fit }

// A fit is plausible if it's within this many standard errors of the best. That's more than one
// look would need, since the fits are looked at after every reading.
pub const standard_errors = 4.0

// A fit is also plausible if it's within this many sways of the best, so that no one reading can
// rule it out. One would do for a spike alone, and the rest is for the noise that comes with it.
const sways_allowed = 3.0

// However smooth the residuals are, they count as this many independent ones. Without a floor, a
// trivial flaw in the curve's shape would hold back the answer long after the reading had settled.
const least_freedom = 6.0

pub type ErrorBounds {
  // The fit of the best curve, of one stage or two.
  best: Fit,
  // How many more readings there are than a curve can pass through exactly.
  pub readonly freedom: F64,
  blur: F64,
  sway: F64,
  // The error that rounding alone could give the true curve. Rounding needn't average out, as every
  // reading can be off by half a step.
  pub readonly by_rounding: F64,
}

// Returns none if there are too few readings to tell one fit from another.
pub fn ErrorBounds.of(solution: Solution, sway: F64, resolution: F64) -> ErrorBounds? {
  if solution.reading_count <= solution.parameter_count() { return none }

  ErrorBounds {
    best: solution.best_curve().fit,
    freedom: F64(solution.reading_count - solution.parameter_count()),
    blur: solution.error_blur(),
    sway,
    by_rounding: F64(solution.reading_count) * resolution * resolution / 4.0,
  }
}

// Returns the largest error that a plausible fit can have. The bound on rounding grows with every
// reading, but that can't excuse a fit which earlier readings ruled out. Only the bound on noise
// can bring one back, in case they were misleading.
pub fn ErrorBounds.max_error(self, was_ruled_out: Bool = false) -> F64 {
  by_noise = @by_noise(@best)
  if was_ruled_out { by_noise } else { @or_rounding(by_noise) }
}

// Returns how much closer than another one fit could be, through noise or rounding alone.
pub fn ErrorBounds.max_lead(self) -> F64 { @or_rounding(@by_noise(@best) - @best.error) }

// Takes the error that noise would explain, and returns what either noise or rounding would.
pub fn ErrorBounds.or_rounding(self, error: F64) -> F64 { max(error, @by_rounding) }

// Returns the largest error that's worse than this fit's by no more than noise would explain.
// Unless it's told how many of the residuals are independent, it goes by how smooth they are.
pub fn ErrorBounds.by_noise(self, fit: Fit, residual_count: F64? = none) -> F64 {
  count = residual_count else @independent_residuals(fit)
  max(@error_within(fit.error, standard_errors, count), fit.error + sways_allowed * @sway)
}

// Returns the largest error that's within this many standard errors of `error`. The noise is only
// known from the residuals, so the factor approximates Student's t distribution.
pub fn ErrorBounds.error_within(self, error: F64, errors: F64, residual_count: F64) -> F64 {
  factor = (errors * errors / (residual_count - 0.5)).exp()
  max(error, @blur) * factor + @blur
}

// Residuals that drift together, from a filtered sensor or a curve of the wrong shape, say less
// than their number suggests. This discounts them by the Durbin-Watson statistic, which is 2 for
// independent noise and falls toward 0 as they get smoother.
fn ErrorBounds.independent_residuals(self, fit: Fit) -> F64 {
  if fit.error <= @blur { return @freedom }

  durbin_watson = min(fit.roughness / fit.error, 2.0)
  max(@freedom * durbin_watson / (4.0 - durbin_watson), min(@freedom, least_freedom))
}
