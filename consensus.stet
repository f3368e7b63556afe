// Decides which of the bank's fits are plausible, and what they predict together.

import ./bank { Solution }
import ./curve { Curve, to_duration }
import ./error_bounds { standard_errors }
import ./evidence { Evidence }
import ./jump { Jump }
import ./misfit

// A curve has settled after this many time constants, with under 1% of the way to go.
const time_constants_to_settle = 5.0

// Where the readings are heading.
pub data Estimate {
  // The predicted final value.
  value: F64,
  // The lowest and the highest final value that a plausible curve has.
  low: F64,
  high: F64,
  // How long after the latest reading the curve is within the tolerance for good.
  time_left: Duration,
}

pub fn Estimate.width(self) -> F64 { @high - @low }

// These two allow for a NaN, since it's only tested that an estimate never has one.
pub spec fn Estimate.has_range(self) -> Bool { not (@high - @low).is_nan() }

pub spec fn Estimate.holds_its_value(self) -> Bool { @value.is_nan() or @low <= @value <= @high }

// A plausible fit, and how far its final value could move before it stopped being plausible.
type Candidate { curve: Curve, value: F64, low: F64, high: F64, weight: F64 }
  claim not @high < @low

fn Candidate.of(
  curve: Curve,
  best: Curve,
  max_error: F64,
  origin: F64,
  allowance: F64,
) -> Candidate {
  require not allowance < 0.0

  value = origin + curve.final_value()
  margin = curve.fit.margin(max_error) + allowance
  weight = likelihood(curve.error() - best.error(), max_error - best.error())
  Candidate { curve, value, low: value - margin, high: value + margin, weight }
}

pub type Consensus {
  candidates: List<Candidate>,
  // Whether a straight line is plausible, or the slowest curve, or a series that accelerates.
  may_be_straight: Bool,
  is_sloping: Bool,
  drift: Drift?,
  pub readonly jump: Jump,
}

// `origin` is the value of the bank's first reading.
pub fn Consensus.of(evidence: Evidence, origin: F64) -> Consensus {
  Evidence { solution, history, resolution, bounds } = evidence
  best = solution.best_curve()
  max_error = bounds.max_error()

  // Two stages can follow an accelerating series so well that a straight line isn't plausible.
  may_be_accelerating = solution.pairs is not none and not history.ruled_out.acceleration
  may_be_straight = solution.straight_error() <= evidence.max_slow_error() or may_be_accelerating

  // While a straight line is plausible, the range already reaches as far as the slowest curve goes.
  allowance = if may_be_straight { 0.0 } else { misfit.allowance(solution, resolution) }

  candidates = evidence.plausible_curves()
    .map(curve => Candidate.of(curve, best, max_error, origin, allowance))

  // The noise is judged from the closest fit. A straight line that fits badly would overstate it,
  // and a series that has plainly moved could then pass for level.
  closest = solution.closest().fit
  is_level_with_noise = solution.level_error <= bounds.by_noise(closest, bounds.freedom)
  is_level_with_rounding = solution.level_error <= bounds.by_rounding and not history.may_be_moving

  Consensus {
    candidates,
    may_be_straight,
    is_sloping: not is_level_with_noise and not is_level_with_rounding,
    drift: plausible_drift(evidence, origin),

    // Readings that may be straight don't pass for a curve, so there's no need to look for a jump.
    jump: if may_be_straight { :unseen } else { Jump.of(evidence) },
  }
}

// A first stage and then a steady drift, which the readings may show.
data Drift {
  // Where it would take the readings in the slowest time constant from now.
  end: F64,
  // Whether it rules out every curve that settles.
  is_plain: Bool,
}

// Returns the best drift if it's plausible, and its first stage alone isn't.
fn plausible_drift(evidence: Evidence, origin: F64) -> Drift? {
  Evidence { solution, history, bounds, .. } = evidence
  drift = try solution.pairs?.drift
  if drift.error() > bounds.max_error(history.ruled_out.drift) { return none }

  // The noise is judged from the closer fit, since curves that can't follow a drift overstate it.
  // But long after a small second stage, a drift can be just plausible beside the best curve and
  // one stage just not, with next to nothing between them. So the drift then has to beat that
  // itself.
  best = solution.best_curve()
  is_over = solution.seconds > time_constants_to_settle * best.fit.time_constant
  fit = if is_over or drift.error() < best.error() { drift.fit } else { best.fit }
  max_error = bounds.or_rounding(bounds.by_noise(fit))
  if solution.best.error <= max_error { return none }

  Drift {
    end: origin + drift.value_at(solution.seconds + solution.slowest().time_constant),
    is_plain: best.error() > max_error,
  }
}

// A fit's weight falls along a bell curve, from 1 for the best to almost 0 for the least plausible.
fn likelihood(excess_error: F64, max_excess: F64) -> F64 {
  if excess_error <= 0.0 { return 1.0 }
  (-0.5 * standard_errors * standard_errors * excess_error / max_excess).exp()
}

// The lowest and the highest final value that a plausible curve has.
data Range { low: F64, high: F64 }

// Returns none if no limit is visible, whatever the tolerance.
fn Consensus.range(self) -> Range? {
  if @jump is not :unseen or @drift?.is_plain == true or (@may_be_straight and @is_sloping) {
    return none
  }

  low = @candidates.map(candidate => candidate.low).min() else panic("the best fit is plausible")
  high = @candidates.map(candidate => candidate.high).max() else panic("the best fit is plausible")
  drift = @drift else return Range { low, high }
  Range { low: min(low, drift.end), high: max(high, drift.end) }
}

// Returns the least tolerance that the plausible fits agree within, or none if there isn't one.
pub fn Consensus.width(self) -> F64? { @range().map(range => range.high - range.low) }

// Returns the prediction as of `seconds` after the first reading, or none if no limit is visible.
pub fn Consensus.estimate(self, seconds: F64, tolerance: F64) -> Estimate? {
  claim if result is some(estimate) and estimate.has_range() {
    @is_inside(estimate) and estimate.holds_its_value()
  }

  claim if result is some(estimate) { @allows(estimate, tolerance) }
  claim if not (@may_be_straight or @drift is not none or @jump is not :unseen) {
    result is not none
  }

  claim if result is some(estimate) {
    identical(@width(), some(estimate.width()))
  } else {
    (@width() else F64.infinity()) > tolerance or not tolerance.is_finite()
  }

  Range { low, high } = try @range()

  // A level series could be the start of a slow one, until it's been level for long enough. And a
  // drift only passes for settled if it's too slow to cover the tolerance.
  if (@may_be_straight or @drift is not none) and high - low > tolerance { return none }

  // Only rounding could take a mean outside the range.
  value = (low + @weighted_mean(candidate => candidate.value - low)).clamp(low, high)
  seconds_left = @weighted_mean(candidate => candidate.curve.seconds_left(seconds, tolerance))
  Estimate { value, low, high, time_left: to_duration(seconds_left) }
}

// Whether the estimate's range holds every plausible fit's own range.
pub spec fn Consensus.is_inside(self, estimate: Estimate) -> Bool {
  @candidates.size > 0 and every candidate in @candidates {
    estimate.low <= candidate.low and candidate.high <= estimate.high
  }
}

// Readings that may be straight only get an estimate if they may be level too, and the fits agree.
// Those that may be drifting only get one if they may have settled too, and the range holds the
// drift's end and is still within the tolerance. Those that may be only a jump get none.
pub spec fn Consensus.allows(self, estimate: Estimate, tolerance: F64) -> Bool {
  @jump is :unseen
    and (@drift is not some(drift)
      or not (drift.is_plain
        or drift.end < estimate.low
        or drift.end > estimate.high
        or estimate.width() > tolerance))
    and (not @may_be_straight or not (@is_sloping or estimate.high - estimate.low > tolerance))
}

fn Consensus.weighted_mean(self, quantity: fn(Candidate) -> F64) -> F64 {
  total_weight = @candidates.sum(candidate => candidate.weight)
  @candidates.sum(candidate => candidate.weight * quantity(candidate)) / total_weight
}
