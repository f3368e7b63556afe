// Measures a sensor's noise from how much its recent readings jitter.
//
// The fits' residuals would be the obvious measure, but a disturbance inflates them, and could then
// hide behind the noise that it had made.

import ./bank { Solution }
import ./reading { Reading }

const window_size = 64

// Half of all normally distributed noise is smaller than this many standard deviations.
const median_deviation = 0.6745

// With this many samples, the noise is taken to be twice what they show.
const doubtful_sample_count = 16.0

// Each jitter takes three readings in a row, so there are two more of those than the window's size.
pub type Noise { first: Reading, recent: List<Reading> }

pub fn Noise.new(first: Reading) -> Noise { Noise { first, recent: [first] } }

pub fn Noise.add(edit self, reading: Reading) {
  if @recent.size == window_size + 2 { _ = @recent.remove(0) }
  @recent.push(reading)
}

// Returns a generous estimate of the noise's standard deviation, once there are three readings.
pub fn Noise.deviation(self) -> F64? { deviation_among(@recent, @recent.size - 2) }

// The bend of a fast curve looks like jitter too, so this also measures the readings' distances
// from the fitted curve. That curve could be wrong, so it takes whichever shows less noise.
pub fn Noise.deviation_around(self, solution: Solution) -> F64? {
  plain = try @deviation()
  curve = solution.closest()
  residuals = @recent.map(reading => {
    expected = curve.value_at(reading.seconds_since(@first))
    Reading { ..reading, value: reading.value - @first.value - expected }
  })

  sample_count = min(solution.reading_count - solution.parameter_count(), @recent.size - 2)
  min(plain, deviation_among(residuals, sample_count) else plain)
}

// This goes by the median, which a spike or a jump doesn't move.
fn deviation_among(readings: [Reading], sample_count: Int) -> F64? {
  if sample_count < 1 { return none }

  var jitters =
    List.filled_by(readings.size - 2, i => jitter(readings[i], readings[i + 1], readings[i + 2]))
  jitters.sort()
  jitters[jitters.size / 2] / median_deviation * (1.0 + doubtful_sample_count / F64(sample_count))
}

// Returns how far three readings are from a straight line, scaled to the size of one's noise.
fn jitter(a: Reading, b: Reading, c: Reading) -> F64 {
  share = b.seconds_since(a) / c.seconds_since(a)
  off_line = b.value - a.value - share * (c.value - a.value)
  off_line.abs() / (1.0 + share * share + (1.0 - share) * (1.0 - share)).sqrt()
}
