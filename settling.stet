// Predicts where a slowly approaching measurement will end up, from the early part of its curve.

pub module

import ./agreement { Agreement }
import ./consensus
import ./curve
import ./disturbance { Watch }
import ./pace { Pace }
import ./reading { Reading }
import ./run { Run }

// The fits add up squares of readings, which an F64 can only hold for sizes between these.
const smallest_scale = 1e-100
pub const largest_value = 1e100

pub type Tolerance = F64 where smallest_scale <= it <= largest_value
pub type Resolution = F64 where 0.0 <= it <= largest_value
pub type TimeConstant = Duration where it > 0s
pub type ReadingCount = Int where it >= 1

// The least and the greatest time constant that a second stage may have.
pub data Bounds { least: TimeConstant, greatest: TimeConstant } where least <= greatest

pub data Settings {
  // The widest range that counts as agreement, in the readings' own unit.
  tolerance: Tolerance,
  // The step between the values that the sensor can report, or 0 if they aren't rounded. It has no
  // default, since a coarse sensor that sticks on one value looks like a process that has settled.
  resolution: Resolution,
  // How many readings in a row the plausible fits have to agree for.
  required_readings: ReadingCount = 5,
  // The time constant of the slowest curve. Anything as slow as this has no visible limit.
  slowest: TimeConstant = 1h,
  // For a process that may settle in two stages, what the slower one's time constant can be.
  second_stage: Bounds? = none,
} where second_stage is not some(bounds) or bounds.greatest < slowest

pub type Estimate = consensus.Estimate
pub type Stage = curve.Stage

pub type Prediction =
  // The series is straight or accelerating, or ends in a steady drift, or has only jumped, or it's
  // too early to tell that it's none of those. Or the latest reading was far off the curve.
  | no_visible_limit
  // It's leveling off, but the fits haven't agreed for long enough.
  | tentative(Estimate)
  | ready(Estimate)

// Returns the estimate, whether or not it's ready.
pub fn Prediction.estimate(self) -> Estimate? {
  match self {
    :no_visible_limit => none
    :tentative(estimate) | :ready(estimate) => estimate
  }
}

pub type BadReading = not_finite | too_large | out_of_order

BadReading is Shown {
  fn text(self) -> Text {
    match self {
      :not_finite => "the reading isn't a finite number"
      :too_large => "the reading is further from zero than largest_value, which is 1e100"
      :out_of_order => "the reading isn't later than the one before it"
    }
  }
}

// All that a predictor knows about its readings is in `run`, so a restart has one thing to drop.
pub type Predictor { pub readonly settings: Settings, run: Run? }
  claim if @run is some(run) { run.has_estimate_for(@settings) }
  claim if @run is some(run) { run.has_agreement_for(@settings) }

pub fn Predictor.new(settings: Settings) -> Predictor { Predictor { settings, run: none } }

// Takes the reading at time `at`, which can be counted from any moment, and returns the prediction.
// If the readings have left their curve, it restarts with this one as the first.
pub fn Predictor.add(edit self, at: Duration, value: F64) -> Prediction fails BadReading {
  claim fails
    == (not value.abs() <= largest_value
      or ((old self).latest() is some(latest) and at <= latest.at))
  claim if fails { identical(self, old self) }
  claim identical(@settings, old @settings)
  claim if succeeds { identical(@latest(), some(Reading { at, value })) }
  claim if succeeds { identical(result, @prediction()) }

  // A run that begins with this reading is made from it and the settings alone.
  claim if succeeds {
    @started_at() == (old self).started_at()
      or identical(@run, some(Run.new(Reading { at, value }, @settings)))
  }

  // A reading that's judged to be off the curve withdraws the answer, and a disturbance restarts.
  claim if succeeds and Watch.judge returned :stray { result is :no_visible_limit }
  claim if succeeds and Watch.judge returned :disturbed {
    result is :no_visible_limit and @started_at() == at
  }

  claim if succeeds {
    @agreed_for()
      == if result.agrees_within(@settings.tolerance) { (old self).agreed_for() + 1 } else { 0 }
  }

  claim if succeeds {
    (result is :ready(_)) == (@agreed_for() >= @settings.required_readings)
  }

  // The range's width is kept for a later tolerance to judge, until a restart.
  claim if succeeds {
    if result.estimate() is some(estimate) {
      identical(@width(), estimate.width())
    } else {
      @width() > @settings.tolerance
    }
  }

  claim if succeeds {
    @agreement().follows((old self).agreement(), @width(), @settings.required_readings)
      or (@agreement().widths.size == 0 and @width() == F64.infinity())
  }

  // A range holds the predicted value, and all that the plausible fits predict.
  claim if succeeds and result.estimate() is some(estimate) and estimate.has_range() {
    estimate.holds_its_value()
      and @run is some(run)
      and identical(result.estimate(), run.estimate)
      and run.has_fits_inside_estimate(@settings)
  }

  // While a straight line is plausible, only a series that passes for level has a limit. While a
  // drift is, only one that passes for settled has. One that may be only a jump has none.
  claim if succeeds and result is not :no_visible_limit {
    @run is some(run) and run.has_allowed_estimate(@settings)
  }

  if not value.is_finite() { fail :not_finite }
  if value.abs() > largest_value { fail :too_large }
  if @run is some(run) and at <= run.latest.at { fail :out_of_order }

  reading = Reading { at, value }
  next = if edit @run is some(run) { run.add(reading, @settings) } else { :start_again }
  if next is :start_again { @run = Run.new(reading, @settings) }
  @prediction()
}

// Returns the prediction as of the latest reading.
pub fn Predictor.prediction(self) -> Prediction {
  // However the tolerance has changed, the latest ranges are judged by the one that it has now.
  spec widths = @agreement().widths
  claim (result is :ready(_))
    == (widths.size == @settings.required_readings
      and every i in 0..widths.size { widths[i] <= @settings.tolerance })

  run = @run else return :no_visible_limit
  estimate = run.estimate else return :no_visible_limit
  if run.agreement.streak >= @settings.required_readings {
    :ready(estimate)
  } else {
    :tentative(estimate)
  }
}

// Returns the stages of the best curve, fastest first. There are two only if no curve of one stage
// is plausible, and none while no limit is visible.
pub fn Predictor.stages(self) -> List<Stage> {
  claim result.is_empty() == (@prediction() is :no_visible_limit)
  claim result.size <= if @run is some(run) and run.needs_two_stages(@settings) { 2 } else { 1 }

  @run?.stages(@settings) else []
}

// Returns the time of the first reading since the latest restart, or none if there hasn't been one.
pub fn Predictor.started_at(self) -> Duration? { @run?.first.at }

// Changes the tolerance, and keeps every reading. The prediction is for the new one at once.
pub fn Predictor.set_tolerance(edit self, tolerance: Tolerance) {
  claim identical(@settings, Settings { ..old @settings, tolerance })
  claim if tolerance == old @settings.tolerance { identical(self, old self) }

  // No reading is lost, and nothing that the readings showed.
  claim if old @run is some(before) {
    @run is some(run) and run.has_readings_of(before)
  } else {
    @run is none
  }

  claim identical(@agreement().widths, (old self).agreement().widths)

  // An estimate's value and range don't move.
  claim if @prediction().estimate() is some(after)
      and (old self).prediction().estimate() is some(before) {
    identical(after, Estimate { ..before, time_left: after.time_left })
  }

  // What's claimed of an estimate after a reading holds for the new tolerance.
  claim if @run is some(run) and run.estimate is some(estimate) {
    run.has_allowed_estimate(@settings)
      and if estimate.has_range() {
        estimate.holds_its_value() and run.has_fits_inside_estimate(@settings)
      }
  }

  if tolerance == @settings.tolerance { return }

  @settings.tolerance = tolerance
  if edit @run is some(run) { run.reassess(@settings) }
}

// Forgets every reading. The next one can have any time.
pub fn Predictor.restart(edit self) {
  claim identical(self, Predictor.new(old @settings))

  @run = none
}

// The claims are written in terms of these definitions, which are never compiled.

internal spec fn Prediction.agrees_within(self, tolerance: F64) -> Bool {
  @estimate() is some(estimate) and estimate.high - estimate.low <= tolerance
}

internal spec fn Predictor.agreed_for(self) -> Int { @run?.agreement.streak else 0 }

internal spec fn Predictor.agreement(self) -> Agreement { @run?.agreement else Agreement.new() }

internal spec fn Predictor.width(self) -> F64 { @run?.width(@settings) else F64.infinity() }

internal spec fn Predictor.latest(self) -> Reading? { @run?.latest }

internal spec fn Predictor.pace(self) -> Pace { @run?.pace else Pace.new() }
