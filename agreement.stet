// Counts the readings in a row whose range was within the tolerance.

pub type Agreement {
  // The widths of the latest ranges, oldest first, so that another tolerance can judge them. No
  // more are kept than it takes to be ready.
  widths: Deque<F64> = Deque(),
  // How many readings in a row agree, up to the latest.
  pub readonly streak: Int = 0,
}

pub fn Agreement.new() -> Agreement { Agreement {} }

pub fn Agreement.add(edit self, width: F64, tolerance: F64, required_readings: Int) {
  if @widths.size >= required_readings { @widths.pop_front() }
  @widths.push_back(width)
  @streak = if width <= tolerance { @streak + 1 } else { 0 }
}

// Counts again, among the widths that were kept.
pub fn Agreement.recount(edit self, tolerance: F64) {
  @streak = 0
  for width in @widths {
    @streak = if width <= tolerance { @streak + 1 } else { 0 }
  }
}
