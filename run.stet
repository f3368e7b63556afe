// The readings since the latest restart, and what they predict.

import ./agreement { Agreement }
import ./bank { Bank, Solution }
import ./consensus { Consensus, Estimate }
import ./curve { Stage }
import ./disturbance { Verdict, Watch }
import ./evidence { Evidence }
import ./history { History }
import ./noise { Noise }
import ./pace { Pace }
import ./reading { Reading }
import ./settling { Settings }

pub type Run {
  pub readonly first: Reading,
  pub readonly latest: Reading,
  bank: Bank,
  solution: Solution? = none,
  history: History = History.new(),
  noise: Noise,
  pub readonly pace: Pace = Pace.new(),
  watch: Watch = Watch.new(),
  // Whether the latest reading was left out of the fits.
  is_off_curve: Bool = false,
  pub readonly estimate: Estimate? = none,
  pub readonly agreement: Agreement = Agreement.new(),
}

pub fn Run.new(first: Reading, settings: Settings) -> Run {
  bank = Bank.new(settings.slowest, settings.second_stage)
  Run { first, latest: first, bank, noise: Noise.new(first) }
}

pub type NextStep = carry_on | start_again

// The reading has to be later than the latest one.
pub fn Run.add(edit self, reading: Reading, settings: Settings) -> NextStep {
  claim identical(@first, old @first) and identical(@latest, reading)
  claim @agreement.streak
    == if @estimate is some(estimate) and estimate.width() <= settings.tolerance {
      old @agreement.streak + 1
    } else {
      0
    }

  claim if @estimate is some(estimate) {
    identical(@width(settings), estimate.width())
  } else {
    @width(settings) > settings.tolerance
  }

  claim if (old self).has_agreement_for(settings) { @has_agreement_for(settings) }
  claim @agreement.follows(old @agreement, @width(settings), settings.required_readings)
  claim if @estimate is some(estimate) and estimate.has_range() {
    @has_fits_inside_estimate(settings) and estimate.holds_its_value()
  }

  claim if @estimate is not none { @has_allowed_estimate(settings) }

  verdict = @fit_unless_off_curve(reading, settings)
  @noise.add(reading)
  @pace.add(reading.rate_since(@latest))
  @latest = reading
  @is_off_curve = verdict is not :on_curve

  consensus = @consensus(settings)
  @estimate = consensus?.estimate(reading.seconds_since(@first), settings.tolerance)

  // A level series has a width even while that's too wide for it to have an estimate.
  width = consensus?.width() else F64.infinity()
  @agreement.add(width, settings.tolerance, settings.required_readings)

  has_jumped = consensus?.jump.needs_restart(@bank.reading_count) == true
  if verdict is :disturbed or has_jumped { :start_again } else { :carry_on }
}

// Tries the reading on a copy of the bank, and keeps the copy if the reading belongs to the curve.
fn Run.fit_unless_off_curve(edit self, reading: Reading, settings: Settings) -> Verdict {
  value = reading.value - @first.value
  var bank = @bank
  bank.add(reading.seconds_since(@first), value)
  solution = bank.solve()

  verdict = @judge(solution, value, settings)
  if verdict is :on_curve { @keep(bank, solution, value, settings) }
  verdict
}

// Has the watch judge a reading's miss. `after` is the solution with that reading, and `value` is
// measured from the first. Until the noise is known, every reading is on the curve.
fn Run.judge(edit self, after: Solution, value: F64, settings: Settings) -> Verdict {
  before = @solution else return :on_curve
  measured = @noise.deviation_around(before) else return :on_curve

  deviation = max(measured, disturbance.noise_floor(settings.tolerance, settings.resolution))
  miss = disturbance.miss(before, after, after.seconds, value)
  harmless = disturbance.harmless_miss(settings.tolerance, settings.resolution)
  @watch.judge(miss / deviation, harmless / deviation)
}

// Takes over the fits that have a new reading. The history compares them with the ones before.
fn Run.keep(edit self, take bank: Bank, take solution: Solution, value: F64, settings: Settings) {
  @history.add(@solution, solution, value, settings.resolution)
  @bank = bank
  @solution = solution
}

// Predicts again from the same fits, after the tolerance has changed.
pub fn Run.reassess(edit self, settings: Settings) {
  @estimate = @consensus(settings)?.estimate(@latest.seconds_since(@first), settings.tolerance)
  @agreement.recount(settings.tolerance)
}

pub fn Run.stages(self, settings: Settings) -> List<Stage> {
  if @estimate is none { return [] }
  evidence = @evidence(settings) else panic("an estimate comes from evidence")
  evidence.simplest_curve().stages()
}

fn Run.evidence(self, settings: Settings) -> Evidence? {
  Evidence.of(try @solution, @history, settings.resolution)
}

fn Run.consensus(self, settings: Settings) -> Consensus? {
  // A stray may be the start of a disturbance, so nothing is predicted until the next reading.
  if @is_off_curve or @pace.is_unrelenting() { return none }
  Consensus.of(try @evidence(settings), @first.value)
}

// Whether the estimate is the one that the fits give under these settings.
pub spec fn Run.has_estimate_for(self, settings: Settings) -> Bool {
  identical(
    @estimate,
    @consensus(settings)?.estimate(@latest.seconds_since(@first), settings.tolerance),
  )
}

// Whether the streak is counted by these settings, and its latest width is that of the fits.
pub spec fn Run.has_agreement_for(self, settings: Settings) -> Bool {
  @agreement.is_counted_for(settings.tolerance, settings.required_readings)
    and (@agreement.widths.size == 0
      or identical(@agreement.widths[@agreement.widths.size - 1], @width(settings)))
}

// The width of the plausible fits' range at the latest reading. It doesn't depend on the tolerance.
pub spec fn Run.width(self, settings: Settings) -> F64 {
  @consensus(settings)?.width() else F64.infinity()
}

// Whether two runs differ only in what a tolerance makes of their fits.
pub spec fn Run.has_readings_of(self, other: Run) -> Bool {
  identical(self, Run { ..other, estimate: @estimate, agreement: @agreement })
}

pub spec fn Run.has_fits_inside_estimate(self, settings: Settings) -> Bool {
  @estimate is some(estimate)
    and @consensus(settings) is some(consensus)
    and consensus.is_inside(estimate)
}

pub spec fn Run.needs_two_stages(self, settings: Settings) -> Bool {
  @evidence(settings) is some(evidence) and not evidence.may_have_one_stage()
}

// Whether there's an estimate, which no line, drift or jump forbids.
pub spec fn Run.has_allowed_estimate(self, settings: Settings) -> Bool {
  @estimate is some(estimate)
    and @consensus(settings) is some(consensus)
    and consensus.allows(estimate, settings.tolerance)
}
