// What a run's readings showed as they arrived, which the bank's sums can't show afterward.

import ./bank { Solution }

// Rounding can put the distance between two readings off by one step. This leaves a little more, so
// that a single step of the sensor never counts as a slope.
const doubtful_steps = 1.5

// The shapes that some readings rule out. This is only judged if a second stage is allowed.
pub data RuledOut { one_stage: Bool = false, drift: Bool = false, acceleration: Bool = false }

pub type History {
  // How much error the fits could save by bending toward any one reading. A spike gets into them if
  // it's small, or if it comes before the noise is known.
  pub readonly sway: F64 = 0.0,
  // The highest average speed, counted from the first reading, that rounding can't account for.
  peak_speed: F64 = 0.0,
  // Whether the readings have moved by more than rounding explains, and may still be keeping up
  // that speed. This goes by time, so a burst of equal readings can't outvote those before a pause.
  pub readonly may_be_moving: Bool = false,
  // Once a straight line has been ruled out, the position of the slowest fit that hasn't been.
  pub readonly slow_limit: F64? = none,
  // What has been ruled out at any reading so far.
  pub readonly ruled_out: RuledOut = RuledOut {},
}

pub fn History.new() -> History { History {} }

// The time and the value are measured from the first reading.
pub fn History.add_reading(edit self, seconds: F64, value: F64, resolution: F64) {
  doubt = doubtful_steps * resolution
  @peak_speed = max(@peak_speed, (value.abs() - doubt) / seconds)
  @may_be_moving = 0.0 < @peak_speed <= (value.abs() + doubt) / seconds
}

// `before` is the solution without the latest reading, and `after` is the one with it.
pub fn History.add_solution(edit self, before: Solution?, after: Solution) {
  added_error = after.closest().error() - (before?.closest().error() else 0.0)

  // A curve can only bend toward a reading by leaving the ones before it, so early ones pull most.
  pull = F64(after.parameter_count()) / F64(after.reading_count)
  @sway = max(@sway, pull * added_error)
}

pub fn History.rule_out_slower_than(edit self, position: F64) {
  @slow_limit = max(@slow_limit else position, position)
}

pub fn History.rule_out(edit self, shapes: RuledOut) {
  if shapes.one_stage { @ruled_out.one_stage = true }
  if shapes.drift { @ruled_out.drift = true }
  if shapes.acceleration { @ruled_out.acceleration = true }
}
