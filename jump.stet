// Judges whether what passes for a curve is a jump, and when that calls for a restart. A jump says
// nothing about where the rest of the readings are heading.

import ./error_bounds { standard_errors }
import ./evidence { Evidence }
import ./fit { curve_parameters }

// A line with a jump only has to beat every curve by this many to hold an answer back. That's
// undone if later readings favor a curve, so it takes less than a restart does.
const doubtful_standard_errors = 2.0

// It can take this many readings to tell a fast curve from an early jump.
const patience = 16

pub type Jump =
  | unseen
  // A straight line with a jump in it follows the readings more closely than any curve.
  | possible
  // It plainly does, or all of the movement may have come between the first two readings. That's
  // also how a glitch in the first one looks.
  | plain

pub fn Jump.of(evidence: Evidence) -> Jump {
  if may_jump_at_once(evidence) or beats_every_curve(evidence, standard_errors) { return :plain }
  if beats_every_curve(evidence, doubtful_standard_errors) { :possible } else { :unseen }
}

// A run that goes on looking like a jump starts again, to be rid of the readings before it.
pub fn Jump.needs_restart(self, reading_count: Int) -> Bool {
  self is :plain and reading_count >= patience
}

// A jump straight after the first reading is the fastest curve of one stage, so it's judged among
// those. It's a matter of single readings, so residuals that drift together don't widen its bound.
fn may_jump_at_once(evidence: Evidence) -> Bool {
  Evidence { solution, resolution, bounds, .. } = evidence
  freedom = F64(solution.reading_count - curve_parameters)
  max_error = bounds.by_noise(solution.best, freedom) + resolution * resolution
  evidence.may_have_one_stage() and solution.fastest().error <= max_error
}

// Whether a straight line with a jump in it follows the readings more closely than any curve, by
// this many standard errors, and by more than rounding explains.
fn beats_every_curve(evidence: Evidence, errors: F64) -> Bool {
  Evidence { solution, bounds, .. } = evidence
  by_noise = bounds.error_within(solution.jumping_line_error, errors, bounds.freedom)
  solution.best_curve().error() > bounds.or_rounding(by_noise)
}
