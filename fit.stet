// Fits one decay curve to readings as they arrive, without keeping them.
//
// A curve is start + rise * (1 - exp(-seconds / time_constant)). Once the time constant is fixed,
// that's a straight line in the bracketed term, so ordinary least squares finds the other two.

// A curve has a start, a rise and a speed, so it can pass through this many readings exactly.
pub const curve_parameters = 3

// The best curve that has one particular time constant.
pub data Fit {
  time_constant: F64,  // In seconds.
  start: F64,
  rise: F64,
  error: F64,      // The sum of the squared residuals.
  roughness: F64,  // The sum of the squared changes from each residual to the next.
  leverage: F64,   // Moving the final value by d adds at least d * d / leverage to the error.
}

pub fn Fit.final_value(self) -> F64 { @start + @rise }

pub fn Fit.end(self) -> End {
  End { value: @final_value(), error: @error, leverage: @leverage }
}

pub fn Fit.value_at(self, seconds: F64) -> F64 {
  @start + @rise * progress(seconds, @time_constant)
}

// Returns how long after `seconds` the curve comes within `distance` of its final value.
pub fn Fit.seconds_left(self, seconds: F64, distance: F64) -> F64 {
  max(@time_constant * (@rise.abs() / distance).ln() - seconds, 0.0)
}

// A fit's final value, and how firmly the readings hold it there. That takes no time constant.
pub data End { value: F64, error: F64, leverage: F64 }

// Returns how far the final value can move, at the fit's speed, before the error passes the bound.
pub fn End.margin(self, max_error: F64) -> F64 { ((max_error - @error) * @leverage).sqrt() }

// Returns the least that `sign` times the final value can be, for a fit that's within the bound.
pub fn End.least(self, sign: F64, max_error: F64) -> F64 { sign * @value - @margin(max_error) }

// The share of its rise that a curve has made. expm1 keeps this precise early in a slow curve.
pub fn progress(seconds: F64, time_constant: F64) -> F64 { -(-seconds / time_constant).expm1() }

// Sums of products, in which x is a curve's progress and y is a reading.
pub data Products { xx: F64 = 0.0, xy: F64 = 0.0, yy: F64 = 0.0 }

fn Products.add(edit self, x: F64, y: F64, weight: F64) {
  @xx += weight * x * x
  @xy += weight * x * y
  @yy += weight * y * y
}

// Returns the sum of the squares of y - slope * x.
fn Products.unexplained(self, slope: F64) -> F64 { @yy - slope * (2.0 * @xy - slope * @xx) }

// Times and values are measured from the first reading, so a new fit already holds (0, 0).
pub type RunningFit {
  pub readonly time_constant: F64,
  pub readonly count: F64 = 1.0,
  pub readonly mean_x: F64 = 0.0,
  pub readonly mean_y: F64 = 0.0,
  pub readonly last_x: F64 = 0.0,
  pub readonly last_y: F64 = 0.0,
  pub readonly about_means: Products = Products {},
  pub readonly steps: Products = Products {},
}

pub fn RunningFit.new(time_constant: F64) -> RunningFit { RunningFit { time_constant } }

// This is Welford's update. Plain sums of squares would lose their digits in a long run.
pub fn RunningFit.add(edit self, seconds: F64, y: F64) {
  x = progress(seconds, @time_constant)
  @count += 1.0
  share = 1.0 / @count
  @about_means.add(x - @mean_x, y - @mean_y, 1.0 - share)
  @mean_x += (x - @mean_x) * share
  @mean_y += (y - @mean_y) * share
  @steps.add(x - @last_x, y - @last_y, 1.0)
  @last_x = x
  @last_y = y
}

// The error of a level line through the readings.
pub fn RunningFit.level_error(self) -> F64 { @about_means.yy }

// There's no solution until a reading has been added.
pub fn RunningFit.solve(self) -> Fit {
  rise = @about_means.xy / @about_means.xx
  to_go = 1.0 - @mean_x
  Fit {
    time_constant: @time_constant,
    start: @mean_y - rise * @mean_x,
    rise,
    error: @about_means.unexplained(rise),
    roughness: @steps.unexplained(rise),
    leverage: 1.0 / @count + to_go * to_go / @about_means.xx,
  }
}
