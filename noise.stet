// Measures a sensor's noise from how much its recent readings jitter.
//
// The fits' residuals would be the obvious measure, but a disturbance inflates them, and could then
// hide behind the noise that it had made.

import ./reading { Reading }

const window_size = 64

// Half of all normally distributed noise is smaller than this many standard deviations.
const median_deviation = 0.6745

// With this many samples, the noise is taken to be twice what they show.
const doubtful_sample_count = 16.0

pub type Noise { earlier: Reading?, latest: Reading, jitters: List<F64> }

pub fn Noise.new(first: Reading) -> Noise { Noise { earlier: none, latest: first, jitters: [] } }

pub fn Noise.add(edit self, reading: Reading) {
  if @earlier is some(earlier) {
    if @jitters.size == window_size { _ = @jitters.remove(0) }
    @jitters.push(jitter(earlier, @latest, reading))
  }

  @earlier = @latest
  @latest = reading
}

// Returns how far three readings are from a straight line, scaled to the size of one's noise.
fn jitter(a: Reading, b: Reading, c: Reading) -> F64 {
  share = b.seconds_since(a) / c.seconds_since(a)
  off_line = b.value - a.value - share * (c.value - a.value)
  off_line.abs() / (1.0 + share * share + (1.0 - share) * (1.0 - share)).sqrt()
}

// Returns a generous estimate of the noise's standard deviation, once there are three readings. It
// goes by the median, which a spike or a jump doesn't move.
pub fn Noise.deviation(self) -> F64? {
  if @jitters.is_empty() { return none }
  median = @jitters.sorted()[@jitters.size / 2]
  median / median_deviation * (1.0 + doubtful_sample_count / F64(@jitters.size))
}
