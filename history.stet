// What a run's readings showed as they arrived, which the bank's sums can't show afterward.

import ./bank { Solution }
import ./fit { curve_parameters }

pub type History {
  // How much error the fits could save by bending toward any one reading. A spike gets into them if
  // it's small, or if it comes before the noise is known.
  pub readonly sway: F64 = 0.0,
}

pub fn History.new() -> History { History {} }

// `before` is the solution without the latest reading, and `after` is the one with it.
pub fn History.add(edit self, before: Solution?, after: Solution) {
  added_error = after.closest().error - (before?.closest().error else 0.0)

  // A curve can only bend toward a reading by leaving the ones before it, so early ones pull most.
  pull = F64(curve_parameters) / F64(after.reading_count)
  @sway = max(@sway, pull * added_error)
}
