// Fits a straight line that has one jump in it, to readings as they arrive.
//
// A jump shifts all of the readings before it, so their count and their means are enough to fit it.

import ./fit { RunningFit }

// Each place that's tried for a jump has at least this many times the readings before it that the
// last one had. So every early place is tried, and a million readings take about 120.
const place_growth = 1.1

// With readings in two tight bunches, a jump between them is a slope too. It's only tried if the
// line leaves this share of it unexplained, since the rest would be lost to an F64's rounding.
const least_difference = 1e-6

// The readings before a place where a jump is tried.
data Before { count: F64, mean_x: F64, mean_y: F64 }

// A jump straight after the first reading isn't among these, since the fastest curve is one.
pub type Jumps { places: List<Before> = [] }

pub fn Jumps.new() -> Jumps { Jumps {} }

// `line` doesn't have the latest reading yet.
pub fn Jumps.add(edit self, line: RunningFit) {
  if line.count >= place_growth * (@places.last()?.count else 1.0) {
    @places.push(Before { count: line.count, mean_x: line.mean_x, mean_y: line.mean_y })
  }
}

// Returns the least error that the line has, if it may jump at one place.
pub fn Jumps.least_error(self, line: RunningFit) -> F64 {
  line.solve().error - (@places.map(before => before.error_saved(line)).max() else 0.0)
}

// These are sums of products about the means, in which j is 1 before the jump and 0 after it, and u
// is the part of j that the line's x can't explain.
fn Before.error_saved(self, line: RunningFit) -> F64 {
  jj = @count * (1.0 - @count / line.count)
  jx = @count * (@mean_x - line.mean_x)
  jy = @count * (@mean_y - line.mean_y)
  overlap = jx / line.about_means.xx
  uu = jj - overlap * jx
  uy = jy - overlap * line.about_means.xy
  if uu > least_difference * jj { uy * uy / uu } else { 0.0 }
}
