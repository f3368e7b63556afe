// Decides whether a limit is visible, and what the plausible fits predict together.

import ./curve { Curve, to_duration }
import ./drift { Drift }
import ./error_bounds { standard_errors }
import ./evidence { Evidence }
import ./jump { Jump }
import ./line { Line }
import ./misfit

// Where the readings are heading.
pub data Estimate {
  // The predicted final value.
  value: F64,
  // The lowest and the highest final value that a plausible curve has.
  low: F64,
  high: F64,
  // How long after the latest reading the curve is within the tolerance for good.
  time_left: Duration,
}

pub fn Estimate.width(self) -> F64 { @high - @low }

// These two allow for a NaN, since it's only tested that an estimate never has one.
pub spec fn Estimate.has_range(self) -> Bool { not (@high - @low).is_nan() }

pub spec fn Estimate.holds_its_value(self) -> Bool { @value.is_nan() or @low <= @value <= @high }

// A plausible fit, and how far its final value could move before it stopped being plausible.
type Candidate { curve: Curve, value: F64, low: F64, high: F64, weight: F64 }
  claim not @high < @low

fn Candidate.of(
  curve: Curve,
  best: Curve,
  max_error: F64,
  origin: F64,
  allowance: F64,
) -> Candidate {
  require not allowance < 0.0

  value = origin + curve.final_value()
  margin = curve.fit.end().margin(max_error) + allowance
  weight = likelihood(curve.error() - best.error(), max_error - best.error())
  Candidate { curve, value, low: value - margin, high: value + margin, weight }
}

// A fit's weight falls along a bell curve, from 1 for the best to almost 0 for the least plausible.
fn likelihood(excess_error: F64, max_excess: F64) -> F64 {
  if excess_error <= 0.0 { return 1.0 }
  (-0.5 * standard_errors * standard_errors * excess_error / max_excess).exp()
}

// The plausible curves, and what the readings make of each shape that has no limit.
pub type Consensus {
  candidates: List<Candidate>,
  line: Line,
  drift: Drift,
  pub readonly jump: Jump,
}

// `origin` is the value of the bank's first reading.
pub fn Consensus.of(evidence: Evidence, origin: F64) -> Consensus {
  line = Line.of(evidence)

  // While a line is plausible, the range already reaches as far as the slowest curve goes. And
  // the readings don't pass for a curve yet, so no jump is looked for.
  is_curved = line is :ruled_out
  allowance = if is_curved { misfit.allowance(evidence.solution, evidence.resolution) } else { 0.0 }
  jump = if is_curved { Jump.of(evidence) } else { :unseen }

  best = evidence.solution.best_curve()
  max_error = evidence.bounds.max_error()
  curves = evidence.plausible_curves()
  candidates = curves.map(curve => Candidate.of(curve, best, max_error, origin, allowance))
  Consensus { candidates, line, drift: Drift.of(evidence, origin), jump }
}

type Limit = visible | only_within_tolerance | hidden

// A level series could be the start of a slow one, until it's been level for long enough. And a
// drift only passes for settled if it's too slow to cover the tolerance.
table limit_given(line: Line, drift: Drift, jump: Jump) -> Limit {
  :sloping   | _            | _                   => :hidden
  _          | :plain       | _                   => :hidden
  _          | _            | :possible or :plain => :hidden
  :level     | _            | :unseen             => :only_within_tolerance
  _          | :possible(_) | :unseen             => :only_within_tolerance
  :ruled_out | :unseen      | :unseen             => :visible
}

fn Consensus.limit(self) -> Limit { limit_given(@line, @drift, @jump) }

// The lowest and the highest final value that a plausible curve has.
data Range { low: F64, high: F64 }

// Returns none if no limit is visible, whatever the tolerance.
fn Consensus.range(self) -> Range? {
  if @limit() is :hidden { return none }

  low = @candidates.map(candidate => candidate.low).min() else panic("the best fit is plausible")
  high = @candidates.map(candidate => candidate.high).max() else panic("the best fit is plausible")
  :possible(drift_end) = @drift else return Range { low, high }
  Range { low: min(low, drift_end), high: max(high, drift_end) }
}

// Returns the least tolerance that the plausible fits agree within, or none if there isn't one.
pub fn Consensus.width(self) -> F64? { @range().map(range => range.high - range.low) }

// Returns the prediction as of `seconds` after the first reading, or none if no limit is visible.
pub fn Consensus.estimate(self, seconds: F64, tolerance: F64) -> Estimate? {
  claim if result is some(estimate) and estimate.has_range() {
    @is_inside(estimate) and estimate.holds_its_value()
  }

  claim if result is some(estimate) { @allows(estimate, tolerance) }
  claim if @line is :ruled_out and @drift is :unseen and @jump is :unseen { result is not none }

  claim if result is some(estimate) {
    identical(@width(), some(estimate.width()))
  } else {
    (@width() else F64.infinity()) > tolerance or not tolerance.is_finite()
  }

  Range { low, high } = try @range()
  if @limit() is :only_within_tolerance and high - low > tolerance { return none }

  // Only rounding could take a mean outside the range.
  value = (low + @weighted_mean(candidate => candidate.value - low)).clamp(low, high)
  seconds_left = @weighted_mean(candidate => candidate.curve.seconds_left(seconds, tolerance))
  Estimate { value, low, high, time_left: to_duration(seconds_left) }
}

// Whether the estimate's range holds every plausible fit's own range.
pub spec fn Consensus.is_inside(self, estimate: Estimate) -> Bool {
  @candidates.size > 0 and every candidate in @candidates {
    estimate.low <= candidate.low and candidate.high <= estimate.high
  }
}

// Readings that may be straight only get an estimate if they may be level too, and the fits agree.
// Those that may be drifting only get one if they may have settled too, and the range holds the
// drift's end and is still within the tolerance. Those that may be only a jump get none.
//
// This checks `limit_given`, so it mustn't use that table.
pub spec fn Consensus.allows(self, estimate: Estimate, tolerance: F64) -> Bool {
  // Each comparison is negated so that a NaN passes, as it's only tested that there never is one.
  is_narrow = not estimate.high - estimate.low > tolerance
  line_allows = match @line {
    :ruled_out => true
    :level => is_narrow
    :sloping => false
  }

  drift_allows = match @drift {
    :unseen => true
    :possible(end) => is_narrow and not end < estimate.low and not end > estimate.high
    :plain => false
  }

  line_allows and drift_allows and @jump is :unseen
}

fn Consensus.weighted_mean(self, quantity: fn(Candidate) -> F64) -> F64 {
  total_weight = @candidates.sum(candidate => candidate.weight)
  @candidates.sum(candidate => candidate.weight * quantity(candidate)) / total_weight
}
