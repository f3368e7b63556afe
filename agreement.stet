// Counts the readings in a row whose range was within the tolerance.

pub type Agreement {
  // The widths of the latest ranges, oldest first, so that another tolerance can judge them. No
  // more are kept than it takes to be ready.
  pub readonly widths: Deque<F64> = Deque(),
  // How many readings in a row agree, up to the latest.
  pub readonly streak: Int = 0,
}

pub fn Agreement.new() -> Agreement { Agreement {} }

pub fn Agreement.add(edit self, width: F64, tolerance: F64, required_readings: Int) {
  claim @streak == if width <= tolerance { old @streak + 1 } else { 0 }
  claim if required_readings >= 1 { @follows(old self, width, required_readings) }
  claim if required_readings >= 1 and (old self).is_counted_for(tolerance, required_readings) {
    @is_counted_for(tolerance, required_readings)
  }

  if @widths.size >= required_readings { @widths.pop_front() }
  @widths.push_back(width)
  @streak = if width <= tolerance { @streak + 1 } else { 0 }
}

// Counts again, among the widths that were kept.
pub fn Agreement.recount(edit self, tolerance: F64) {
  claim identical(@widths, old @widths)
  claim every required: Int {
    if required >= @widths.size { @is_counted_for(tolerance, required) }
  }

  @streak = 0
  for done, width in @widths {
    invariant every i in done - @streak..done { @widths[i] <= tolerance }
    invariant @streak == done or not @widths[done - @streak - 1] <= tolerance

    @streak = if width <= tolerance { @streak + 1 } else { 0 }
  }
}

// Whether this has the earlier one's widths and then one more, less any that's too old to matter.
pub spec fn Agreement.follows(
  self,
  earlier: Agreement,
  width: F64,
  required_readings: Int,
) -> Bool {
  dropped = if earlier.widths.size >= required_readings { 1 } else { 0 }
  @widths.size == earlier.widths.size + 1 - dropped
    and @widths.size > 0
    and identical(@widths[@widths.size - 1], width)
    and every i in 0..@widths.size - 1 { identical(@widths[i], earlier.widths[i + dropped]) }
}

// Whether the streak goes back to the latest width that's too wide, or past all that were kept.
pub spec fn Agreement.is_counted_for(self, tolerance: F64, required_readings: Int) -> Bool {
  size = @widths.size
  first = max(size - @streak, 0)
  @streak >= 0
    and (size == required_readings or @streak <= size < required_readings)
    and (every i in first..size { @widths[i] <= tolerance })
    and (first == 0 or not @widths[first - 1] <= tolerance)
}
