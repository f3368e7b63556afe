// Watches for the first sign that a series is slowing down.
//
// The fits judge a noisy series by statistics, which a few tiny readings can fool. This check is
// exact: a series that has never slowed has no visible limit, whatever the fits say.

// A rate has to fall below this share of the peak, so that rounding in a straight line doesn't
// count.
const slowed_share = 0.99

// A rate is the change in value per second, from one reading to the next.
pub type Pace { pub readonly peak_rate: F64 = 0.0, pub readonly has_slowed: Bool = false }

pub fn Pace.new() -> Pace { Pace {} }

pub fn Pace.add(edit self, rate: F64) {
  if @peak_rate > 0.0 and rate < slowed_share * @peak_rate { @has_slowed = true }
  if @peak_rate < 0.0 and rate > slowed_share * @peak_rate { @has_slowed = true }
  if rate.abs() > @peak_rate.abs() { @peak_rate = rate }
}

// Whether the series has started to move, and has kept up its speed and direction ever since.
pub fn Pace.is_unrelenting(self) -> Bool { @peak_rate != 0.0 and not @has_slowed }
