// Gathers all that a run's readings show, and picks the curves that could be the true one.

import ./bank { Solution }
import ./curve { Curve }
import ./error_bounds { ErrorBounds }
import ./history { History }

pub type Evidence {
  pub readonly solution: read Solution,
  pub readonly history: History,
  pub readonly resolution: F64,
  pub readonly bounds: ErrorBounds,
}

// Returns none if there are too few readings to judge by.
pub fn Evidence.of(solution: Solution, history: History, resolution: F64) -> Evidence? {
  bounds = try ErrorBounds.of(solution, history.sway, resolution)
  Evidence { solution, history, resolution, bounds }
}

// Returns the largest error that a straight line or a slow fit can have, and still be plausible.
pub fn Evidence.max_slow_error(self) -> F64 {
  @bounds.max_error(was_ruled_out: @history.slow_limit is not none)
}

pub fn Evidence.may_have_one_stage(self) -> Bool {
  @solution.pairs is none
    or @solution.best.error <= @bounds.max_error(was_ruled_out: @history.ruled_out.one_stage)
}

// Returns the best curve of one stage if that's plausible, and otherwise the best of two.
pub fn Evidence.simplest_curve(self) -> Curve {
  if @may_have_one_stage() { Curve { fit: @solution.best } } else { @solution.best_curve() }
}

// Returns curves that stand for all of the plausible ones, of one stage or two.
pub fn Evidence.plausible_curves(self) -> List<Curve> {
  max_error = @bounds.max_error()
  var curves = List<Curve>()
  if @may_have_one_stage() {
    edge = @solution.slow_edge(@max_slow_error())
    slow = min(@history.slow_limit else edge, edge)
    curves = @solution.fits_within(max_error, slow).map(fit => Curve { fit })
  }

  if @solution.pairs is some(pairs) { curves.append(pairs.curves_within(max_error)) }
  curves
}
