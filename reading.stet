// A value, and the time at which it was measured.

pub data Reading { at: Duration, value: F64 }

// This subtracts microseconds, since a difference of two Durations is clamped.
pub fn Reading.seconds_since(self, earlier: Reading) -> F64 {
  F64(@at.micros() - earlier.at.micros()) / 1e6
}

pub fn Reading.rate_since(self, earlier: Reading) -> F64 {
  (@value - earlier.value) / @seconds_since(earlier)
}
