// The readings since the latest restart, and what they predict.

import ./bank { Bank }
import ./consensus { Consensus, Estimate }
import ./pace { Pace }
import ./reading { Reading }
import ./settling { Settings }

pub type Run {
  pub readonly first: Reading,
  pub readonly latest: Reading,
  bank: Bank,
  pace: Pace = Pace.new(),
  pub readonly estimate: Estimate? = none,
  // How many readings in a row, up to the latest, had a range within the tolerance.
  pub readonly agreed_for: Int = 0,
}

pub fn Run.new(first: Reading, settings: Settings) -> Run {
  Run { first, latest: first, bank: Bank.new(settings.slowest) }
}

// The reading has to be later than the latest one.
pub fn Run.add(edit self, reading: Reading, settings: Settings) {
  seconds = reading.seconds_since(@first)
  @pace.add(reading.rate_since(@latest))
  @latest = reading
  @bank.add(seconds, reading.value - @first.value)

  consensus = Consensus.of(@bank.solve(), @first.value, settings.resolution)
  @estimate = if @pace.is_unrelenting() {
    none
  } else {
    consensus?.estimate(seconds, settings.tolerance)
  }

  agrees = @estimate is some(estimate) and estimate.width() <= settings.tolerance
  @agreed_for = if agrees { @agreed_for + 1 } else { 0 }
}
