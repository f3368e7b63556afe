// What a run's readings showed as they arrived, which the bank's sums can't show afterward.

import ./bank { Solution }
import ./error_bounds { ErrorBounds }

// Rounding can put the distance between two readings off by one step. This leaves a little more, so
// that a single step of the sensor never counts as a slope.
const doubtful_steps = 1.5

// The shapes that some readings rule out. This is only judged if a second stage is allowed.
pub data RuledOut { one_stage: Bool = false, drift: Bool = false, acceleration: Bool = false }

pub type History {
  // How much error the fits could save by bending toward any one reading. A spike gets into them if
  // it's small, or if it comes before the noise is known.
  pub readonly sway: F64 = 0.0,
  // The highest average speed, counted from the first reading, that rounding can't account for.
  peak_speed: F64 = 0.0,
  // Whether the readings have moved by more than rounding explains, and may still be keeping up
  // that speed. This goes by time, so a burst of equal readings can't outvote those before a pause.
  pub readonly may_be_moving: Bool = false,
  // Once a straight line has been ruled out, the position of the slowest fit that hasn't been.
  pub readonly slow_limit: F64? = none,
  // What has been ruled out at any reading so far.
  pub readonly ruled_out: RuledOut = RuledOut {},
}

pub fn History.new() -> History { History {} }

// Takes the latest reading's value, measured from the first. `before` is the solution without that
// reading, and `after` is the one with it.
pub fn History.add(edit self, before: Solution?, after: Solution, value: F64, resolution: F64) {
  @track_speed(after.seconds, value, resolution)

  // The sway comes before anything is ruled out, or a spike could do that by itself, and for good.
  @track_sway(before, after)
  bounds = ErrorBounds.of(after, @sway, resolution) else return
  @rule_out(after, bounds)
}

fn History.track_speed(edit self, seconds: F64, value: F64, resolution: F64) {
  doubt = doubtful_steps * resolution
  @peak_speed = max(@peak_speed, (value.abs() - doubt) / seconds)
  @may_be_moving = 0.0 < @peak_speed <= (value.abs() + doubt) / seconds
}

fn History.track_sway(edit self, before: Solution?, after: Solution) {
  added_error = after.closest().error() - (before?.closest().error() else 0.0)

  // A curve can only bend toward a reading by leaving the ones before it, so early ones pull most.
  pull = F64(after.parameter_count()) / F64(after.reading_count)
  @sway = max(@sway, pull * added_error)
}

fn History.rule_out(edit self, solution: Solution, bounds: ErrorBounds) {
  max_error = bounds.max_error()
  if solution.straight_error() > max_error {
    position = solution.slow_edge(max_error)
    @slow_limit = max(@slow_limit else position, position)
  }

  pairs = solution.pairs else return
  if solution.best.error > max_error { @ruled_out.one_stage = true }
  if pairs.drift.error() > max_error { @ruled_out.drift = true }

  // No decay of one stage follows a straight or accelerating series more closely than a line does.
  // So if one does, by more than noise or rounding explains, the series has slowed at some time.
  lead = solution.line.error - solution.best.error
  if lead > bounds.max_lead() { @ruled_out.acceleration = true }
}
