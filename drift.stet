// Judges whether the readings show a first stage and then a steady drift, in place of a second
// stage that settles.

import ./evidence { Evidence }

// A curve has settled after this many time constants, with under 1% of the way to go.
const time_constants_to_settle = 5.0

pub type Drift =
  // No second stage is allowed, or no drift is plausible, or one stage alone does as well.
  | unseen
  // A drift is plausible, and so is a curve that settles. This holds the value that the drift would
  // reach in the slowest time constant from now.
  | possible(F64)
  // It rules out every curve that settles.
  | plain

// `origin` is the value of the bank's first reading.
pub fn Drift.of(evidence: Evidence, origin: F64) -> Drift {
  Evidence { solution, history, bounds, .. } = evidence
  drift = solution.pairs?.drift else return :unseen
  if drift.error() > bounds.max_error(was_ruled_out: history.ruled_out.drift) { return :unseen }

  // The noise is judged from the closer fit, since curves that can't follow a drift overstate it.
  // But long after a small second stage, a drift can be just plausible beside the best curve and
  // one stage just not, with next to nothing between them. So the drift then has to beat that
  // itself.
  best = solution.best_curve()
  is_over = solution.seconds > time_constants_to_settle * best.fit.time_constant
  fit = if is_over or drift.error() < best.error() { drift.fit } else { best.fit }
  max_error = bounds.or_rounding(bounds.by_noise(fit))
  if solution.best.error <= max_error { return :unseen }
  if best.error() > max_error { return :plain }

  :possible(origin + drift.value_at(solution.seconds + solution.slowest().time_constant))
}
