// Notices when readings stop following the curve that the earlier ones drew.

import ./bank { Solution }

// These three are in standard deviations of the noise. A reading that misses by more than the first
// is a stray. What each miss has beyond the second adds up, and the third is the sum that shows a
// disturbance. So it takes three strays in a row on one side, or a longer run of smaller misses.
const stray_miss = 5.0
const forgiven_miss = 0.75
const disturbed_sum = 12.0

// Noise is taken to be at least this share of the tolerance, so that a very quiet sensor doesn't
// restart over misses that its user wouldn't care about.
const least_noise_share = 0.1

// Returns the least standard deviation that the noise is taken to have.
pub fn noise_floor(tolerance: F64, resolution: F64) -> F64 {
  max(resolution, least_noise_share * tolerance)
}

// Returns the largest lasting miss that does no harm. A ready answer can be off by half of the
// tolerance already, and rounding can leave a miss.
pub fn harmless_miss(tolerance: F64, resolution: F64) -> F64 { max(tolerance / 2.0, resolution) }

// Returns how far a reading lies above the curve, or below it if negative. `before` is the solution
// without the reading, and `after` is the one with it. The geometric mean of the two residuals
// allows for how loosely the earlier readings had pinned the curve down.
pub fn miss(before: Solution, after: Solution, seconds: F64, value: F64) -> F64 {
  unforeseen = value - before.closest().value_at(seconds)
  remaining = value - after.closest().value_at(seconds)
  max(unforeseen * remaining, 0.0).sqrt().copysign(unforeseen)
}

pub type Verdict = on_curve | stray | disturbed

// This is a two-sided cumulative sum (CUSUM) test.
pub type Sums { pub readonly above: F64 = 0.0, pub readonly below: F64 = 0.0 }

fn Sums.add(edit self, counted: F64, forgiven: F64) {
  @above = max(@above + counted - forgiven, 0.0)
  @below = max(@below - counted - forgiven, 0.0)
}

fn Sums.show_disturbance(self) -> Bool { max(@above, @below) > disturbed_sum }

// The quick sums catch a shift that stands out from the noise. The patient ones catch a shift
// that's smaller than the noise, but would still make the answer wrong.
pub type Watch { pub readonly quick: Sums, patient: Sums }

pub fn Watch.new() -> Watch { Watch { quick: Sums {}, patient: Sums {} } }

// Takes a reading's miss, and the largest lasting miss that does no harm. Both are in standard
// deviations of the noise.
pub fn Watch.judge(edit self, deviations: F64, harmless: F64) -> Verdict {
  claim if deviations.abs() > 5.0 { result is not :on_curve }

  // One wild reading mustn't be enough for a restart.
  counted = deviations.clamp(-stray_miss, stray_miss)
  @quick.add(counted, forgiven_miss)

  // The less that's forgiven, the less each miss counts, which keeps false alarms just as rare.
  forgiven = min(harmless, forgiven_miss)
  weight = forgiven / forgiven_miss
  @patient.add(weight * counted, weight * forgiven)

  if @quick.show_disturbance() or @patient.show_disturbance() { return :disturbed }
  if deviations.abs() > stray_miss { :stray } else { :on_curve }
}
