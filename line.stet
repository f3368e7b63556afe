// Judges whether the readings may be straight, and if so, whether they pass for level.

import ./evidence { Evidence }

// The slowest curve and a series that accelerates count as a line too.
pub type Line =
  | ruled_out
  // A line is plausible, and so is a level one.
  | level
  // A line is plausible, and a level one isn't.
  | sloping

pub fn Line.of(evidence: Evidence) -> Line {
  if not may_be_straight(evidence) { return :ruled_out }
  if may_be_level(evidence) { :level } else { :sloping }
}

fn may_be_straight(evidence: Evidence) -> Bool {
  Evidence { solution, history, .. } = evidence

  // Two stages can follow an accelerating series so well that a straight line isn't plausible.
  may_be_accelerating = solution.pairs is not none and not history.ruled_out.acceleration
  solution.straight_error() <= evidence.max_slow_error() or may_be_accelerating
}

fn may_be_level(evidence: Evidence) -> Bool {
  Evidence { solution, history, bounds, .. } = evidence

  // The noise is judged from the closest fit. A straight line that fits badly would overstate it,
  // and a series that has plainly moved could then pass for level.
  solution.level_error <= bounds.by_noise(solution.closest().fit, bounds.freedom)
    or (solution.level_error <= bounds.by_rounding and not history.may_be_moving)
}
