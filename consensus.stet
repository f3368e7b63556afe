// Decides which of the bank's fits are plausible, and what they predict together.

import ./bank { Solution }
import ./curve { Curve, to_duration }
import ./fit { Fit, curve_parameters }
import ./history { History, RuledOut }
import ./misfit

// A fit is plausible if it's within this many standard errors of the best. That's more than one
// look would need, since the fits are looked at after every reading.
const standard_errors = 4.0

// A line with a jump only has to beat every curve by this many to hold an answer back. That's
// undone if later readings favor a curve, so it takes less than a restart does.
const doubtful_standard_errors = 2.0

// A fit is also plausible if it's within this many sways of the best, so that no one reading can
// rule it out. One would do for a spike alone, and the rest is for the noise that comes with it.
const sways_allowed = 3.0

// However smooth the residuals are, they count as this many independent ones. Without a floor, a
// trivial flaw in the curve's shape would hold back the answer long after the reading had settled.
const least_freedom = 6.0

// A curve has settled after this many time constants, with under 1% of the way to go.
const time_constants_to_settle = 5.0

// Where the readings are heading.
pub data Estimate {
  // The predicted final value.
  value: F64,
  // The lowest and the highest final value that a plausible curve has.
  low: F64,
  high: F64,
  // How long after the latest reading the curve is within the tolerance for good.
  time_left: Duration,
}

pub fn Estimate.width(self) -> F64 { @high - @low }

// These two allow for a NaN, since it's only tested that an estimate never has one.
pub spec fn Estimate.has_range(self) -> Bool { not (@high - @low).is_nan() }

pub spec fn Estimate.holds_its_value(self) -> Bool { @value.is_nan() or @low <= @value <= @high }

// A plausible fit, and how far its final value could move before it stopped being plausible.
type Candidate { curve: Curve, value: F64, low: F64, high: F64, weight: F64 }
  claim not @high < @low

fn Candidate.of(
  curve: Curve,
  best: Curve,
  max_error: F64,
  origin: F64,
  allowance: F64,
) -> Candidate {
  require not allowance < 0.0

  value = origin + curve.final_value()
  margin = curve.fit.margin(max_error) + allowance
  weight = likelihood(curve.error() - best.error(), max_error - best.error())
  Candidate { curve, value, low: value - margin, high: value + margin, weight }
}

pub type Consensus {
  candidates: List<Candidate>,
  // Whether a straight line is plausible, or the slowest curve, or a series that accelerates.
  may_be_straight: Bool,
  is_sloping: Bool,
  drift: Drift?,
  // Whether what passes for a curve may be a jump, which says nothing about where the rest of the
  // readings are heading.
  may_be_a_jump: Bool,
  // Whether it plainly is one, or all of the movement may have come between the first two readings.
  // That's also how a glitch in the first one looks.
  pub readonly is_only_a_jump: Bool,
}

// `origin` is the value of the bank's first reading. Returns none if there are too few readings to
// tell one fit from another.
pub fn Consensus.of(
  solution: Solution,
  history: History,
  origin: F64,
  resolution: F64,
) -> Consensus? {
  if solution.reading_count <= solution.parameter_count() { return none }

  best = solution.best_curve()
  by_noise = curve_noise_bound(solution, history)
  by_rounding = rounding_bound(solution, resolution)
  max_error = max(by_noise, by_rounding)

  // The bound on rounding grows with every reading, but that can't excuse a fit which earlier
  // readings ruled out. Only the bound on noise can bring one back, in case they were misleading.
  (slow, max_straight_error) = match history.slow_limit {
    some(limit) => (min(limit, solution.slow_edge(by_noise)), by_noise)
    none => (solution.slow_edge(max_error), max_error)
  }

  // Two stages can follow an accelerating series so well that a straight line isn't plausible.
  may_be_accelerating = solution.pairs is not none and not history.ruled_out.acceleration
  may_be_straight = solution.straight_error() <= max_straight_error or may_be_accelerating

  // While a straight line is plausible, the range already reaches as far as the slowest curve goes.
  allowance = if may_be_straight { 0.0 } else { misfit.allowance(solution, resolution) }

  has_one_stage = may_have_one_stage(solution, history, resolution)
  fits = if has_one_stage { solution.fits_within(max_error, slow) } else { List<Fit>() }
  var candidates = fits.map(fit => Candidate.of(Curve { fit }, best, max_error, origin, allowance))
  if solution.pairs is some(pairs) {
    curves = pairs.curves_within(max_error)
    candidates.append(curves.map(curve => Candidate.of(curve, best, max_error, origin, allowance)))
  }

  // The noise is judged from the closest fit. A straight line that fits badly would overstate it,
  // and a series that has plainly moved could then pass for level.
  closest = solution.closest().fit
  is_level_with_noise =
    solution.level_error <= noise_bound(solution, history, closest, freedom(solution))
  is_level_with_rounding = solution.level_error <= by_rounding and not history.may_be_moving

  // A jump is a matter of single readings, so residuals that drift together don't widen its bound.
  // It's one of the curves of one stage, and is judged among those.
  one_stage_freedom = F64(solution.reading_count - curve_parameters)
  max_jump_error =
    noise_bound(solution, history, solution.best, one_stage_freedom) + resolution * resolution
  jumps_at_once = has_one_stage and solution.fastest().error <= max_jump_error
  Consensus {
    candidates,
    may_be_straight,
    is_sloping: not is_level_with_noise and not is_level_with_rounding,
    drift: plausible_drift(solution, history, origin, resolution),
    may_be_a_jump: not may_be_straight
      and (jumps_at_once or is_beaten_by_a_jump(solution, resolution, doubtful_standard_errors)),
    is_only_a_jump: not may_be_straight
      and (jumps_at_once or is_beaten_by_a_jump(solution, resolution, standard_errors)),
  }
}

// Whether a straight line with a jump in it follows the readings more closely than any curve, by
// this many standard errors, and by more than rounding explains.
fn is_beaten_by_a_jump(solution: Solution, resolution: F64, errors: F64) -> Bool {
  by_noise = error_within(solution, solution.jumping_line_error, errors, freedom(solution))
  solution.best_curve().error() > max(by_noise, rounding_bound(solution, resolution))
}

// If these readings rule out a straight line, returns the slowest plausible fit's position.
pub fn slowest_plausible(solution: Solution, history: History, resolution: F64) -> F64? {
  if solution.reading_count <= solution.parameter_count() { return none }

  max_error = plausible_bound(solution, history, resolution)
  if solution.straight_error() > max_error { solution.slow_edge(max_error) } else { none }
}

pub fn ruled_out(solution: Solution, history: History, resolution: F64) -> RuledOut {
  pairs = solution.pairs else return RuledOut {}
  if solution.reading_count <= solution.parameter_count() { return RuledOut {} }

  max_error = plausible_bound(solution, history, resolution)

  // No decay of one stage follows a straight or accelerating series more closely than a line does.
  // So if one does, by more than noise or rounding explains, the series has slowed at some time.
  by_noise = curve_noise_bound(solution, history) - solution.best_curve().error()
  lead = solution.line.error - solution.best.error
  RuledOut {
    one_stage: solution.best.error > max_error,
    drift: pairs.drift.error() > max_error,
    acceleration: lead > max(by_noise, rounding_bound(solution, resolution)),
  }
}

// As with a slow fit, only the bound on noise can bring back a shape that has been ruled out.
fn shape_bound(solution: Solution, history: History, resolution: F64, was_ruled_out: Bool) -> F64 {
  if was_ruled_out { return curve_noise_bound(solution, history) }
  plausible_bound(solution, history, resolution)
}

pub fn may_have_one_stage(solution: Solution, history: History, resolution: F64) -> Bool {
  solution.pairs is none
    or solution.best.error
      <= shape_bound(solution, history, resolution, history.ruled_out.one_stage)
}

// A first stage and then a steady drift, which the readings may show.
data Drift {
  // Where it would take the readings in the slowest time constant from now.
  end: F64,
  // Whether it rules out every curve that settles.
  is_plain: Bool,
}

// Returns the best drift if it's plausible, and its first stage alone isn't.
fn plausible_drift(solution: Solution, history: History, origin: F64, resolution: F64) -> Drift? {
  drift = try solution.pairs?.drift
  if drift.error() > shape_bound(solution, history, resolution, history.ruled_out.drift) {
    return none
  }

  // The noise is judged from the closer fit, since curves that can't follow a drift overstate it.
  // But long after a small second stage, a drift can be just plausible beside the best curve and
  // one stage just not, with next to nothing between them. So the drift then has to beat that
  // itself.
  best = solution.best_curve()
  is_over = solution.seconds > time_constants_to_settle * best.fit.time_constant
  fit = if is_over or drift.error() < best.error() { drift.fit } else { best.fit }
  by_noise = noise_bound(solution, history, fit, independent_residuals(solution, fit))
  max_error = max(by_noise, rounding_bound(solution, resolution))
  if solution.best.error <= max_error { return none }

  Drift {
    end: origin + drift.value_at(solution.seconds + solution.slowest().time_constant),
    is_plain: best.error() > max_error,
  }
}

// Returns the best curve of one stage if that's plausible, and otherwise the best of two.
pub fn simplest_curve(solution: Solution, history: History, resolution: F64) -> Curve {
  if may_have_one_stage(solution, history, resolution) {
    Curve { fit: solution.best }
  } else {
    solution.best_curve()
  }
}

fn freedom(solution: Solution) -> F64 { F64(solution.reading_count - solution.parameter_count()) }

// Residuals that drift together, from a filtered sensor or a curve of the wrong shape, say less
// than their number suggests. This discounts them by the Durbin-Watson statistic, which is 2 for
// independent noise and falls toward 0 as they get smoother.
fn independent_residuals(solution: Solution, fit: Fit) -> F64 {
  all = freedom(solution)
  if fit.error <= solution.error_blur() { return all }

  durbin_watson = min(fit.roughness / fit.error, 2.0)
  max(all * durbin_watson / (4.0 - durbin_watson), min(all, least_freedom))
}

// Returns the largest error that's within this many standard errors of `error`. The noise is only
// known from the residuals, so the factor approximates Student's t distribution.
fn error_within(solution: Solution, error: F64, errors: F64, residual_count: F64) -> F64 {
  factor = (errors * errors / (residual_count - 0.5)).exp()
  max(error, solution.error_blur()) * factor + solution.error_blur()
}

// Returns the largest error that's worse than this fit's by no more than noise would explain.
fn noise_bound(solution: Solution, history: History, fit: Fit, residual_count: F64) -> F64 {
  by_residuals = error_within(solution, fit.error, standard_errors, residual_count)
  max(by_residuals, fit.error + sways_allowed * history.sway)
}

fn curve_noise_bound(solution: Solution, history: History) -> F64 {
  best = solution.best_curve().fit
  noise_bound(solution, history, best, independent_residuals(solution, best))
}

fn plausible_bound(solution: Solution, history: History, resolution: F64) -> F64 {
  max(curve_noise_bound(solution, history), rounding_bound(solution, resolution))
}

// Returns the error that rounding alone could give the true curve. Rounding needn't average out, as
// every reading can be off by half a step.
fn rounding_bound(solution: Solution, resolution: F64) -> F64 {
  F64(solution.reading_count) * resolution * resolution / 4.0
}

// A fit's weight falls along a bell curve, from 1 for the best to almost 0 for the least plausible.
fn likelihood(excess_error: F64, max_excess: F64) -> F64 {
  if excess_error <= 0.0 { return 1.0 }
  (-0.5 * standard_errors * standard_errors * excess_error / max_excess).exp()
}

// The lowest and the highest final value that a plausible curve has.
data Range { low: F64, high: F64 }

// Returns none if no limit is visible, whatever the tolerance.
fn Consensus.range(self) -> Range? {
  if @may_be_a_jump or @drift?.is_plain == true or (@may_be_straight and @is_sloping) {
    return none
  }

  low = @candidates.map(candidate => candidate.low).min() else panic("the best fit is plausible")
  high = @candidates.map(candidate => candidate.high).max() else panic("the best fit is plausible")
  drift = @drift else return Range { low, high }
  Range { low: min(low, drift.end), high: max(high, drift.end) }
}

// Returns the least tolerance that the plausible fits agree within, or none if there isn't one.
pub fn Consensus.width(self) -> F64? { @range().map(range => range.high - range.low) }

// Returns the prediction as of `seconds` after the first reading, or none if no limit is visible.
pub fn Consensus.estimate(self, seconds: F64, tolerance: F64) -> Estimate? {
  claim if result is some(estimate) and estimate.has_range() {
    @is_inside(estimate) and estimate.holds_its_value()
  }

  claim if result is some(estimate) { @allows(estimate, tolerance) }
  claim if not (@may_be_straight or @drift is not none or @may_be_a_jump) { result is not none }
  claim if result is some(estimate) {
    identical(@width(), some(estimate.width()))
  } else {
    (@width() else F64.infinity()) > tolerance or not tolerance.is_finite()
  }

  Range { low, high } = try @range()

  // A level series could be the start of a slow one, until it's been level for long enough. And a
  // drift only passes for settled if it's too slow to cover the tolerance.
  if (@may_be_straight or @drift is not none) and high - low > tolerance { return none }

  // Only rounding could take a mean outside the range.
  value = (low + @weighted_mean(candidate => candidate.value - low)).clamp(low, high)
  seconds_left = @weighted_mean(candidate => candidate.curve.seconds_left(seconds, tolerance))
  Estimate { value, low, high, time_left: to_duration(seconds_left) }
}

// Whether the estimate's range holds every plausible fit's own range.
pub spec fn Consensus.is_inside(self, estimate: Estimate) -> Bool {
  @candidates.size > 0 and every candidate in @candidates {
    estimate.low <= candidate.low and candidate.high <= estimate.high
  }
}

// Readings that may be straight only get an estimate if they may be level too, and the fits agree.
// Those that may be drifting only get one if they may have settled too, and the range holds the
// drift's end and is still within the tolerance. Those that may be only a jump get none.
pub spec fn Consensus.allows(self, estimate: Estimate, tolerance: F64) -> Bool {
  not @may_be_a_jump
    and (@drift is not some(drift)
      or not (drift.is_plain
        or drift.end < estimate.low
        or drift.end > estimate.high
        or estimate.width() > tolerance))
    and (not @may_be_straight or not (@is_sloping or estimate.high - estimate.low > tolerance))
}

fn Consensus.weighted_mean(self, quantity: fn(Candidate) -> F64) -> F64 {
  total_weight = @candidates.sum(candidate => candidate.weight)
  @candidates.sum(candidate => candidate.weight * quantity(candidate)) / total_weight
}
