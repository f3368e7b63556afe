// A bank of running fits, one for each of many approach speeds. Each speed has a position, as
// position.stet explains.

import ./curve { Curve }
import ./fit { Fit, RunningFit, curve_parameters }
import ./jumping_line { Jumps }
import ./pair { pair_parameters }
import ./pair_bank { PairBank, PairSolution }
import ./position { Stencil, fits_per_halving, reach, time_constant_at }
import ./search { find_least }
import ./settling { Bounds }

// The speeds go on for this many halvings past a time constant of about a microsecond, so that the
// fastest curve has had 15 time constants or more by then.
const finishing_halvings = 5

// Interpolation and rounding put a fit's error off by less than this share of the level error.
const error_precision = 1e-10

// Each search between two positions narrows down this many times.
const search_steps = 32

// How many evenly spaced fits stand for all of those within a bound.
const sample_count = 32

// A curve with this time constant is straight, to an F64's precision, for as long as any Duration.
const line_time_constant = 1e30

// The first reading is the origin of the times and values that the bank takes and returns.
pub type Bank {
  fits: List<RunningFit>,
  line: RunningFit,
  jumps: Jumps = Jumps.new(),
  second_stage: Bounds?,
  // The time of the second reading decides how many pairs are needed, so they're made then.
  pairs: PairBank? = none,
  pub readonly reading_count: Int,
  seconds: F64 = 0.0,
}

// The fastest curve is over within a microsecond, the least time that two readings can be apart.
pub fn Bank.new(slowest: Duration, second_stage: Bounds? = none) -> Bank {
  require slowest > 0s

  halvings = F64(slowest.micros()).log2().to_int() else panic("a Duration's logarithm is small")
  fits = List.filled_by((halvings + finishing_halvings) * fits_per_halving + 2 * reach, index => {
    RunningFit.new(time_constant_at(slowest.float_seconds(), F64(index - reach)))
  })

  Bank { fits, line: RunningFit.new(line_time_constant), second_stage, reading_count: 1 }
}

pub fn Bank.add(edit self, seconds: F64, value: F64) {
  if @pairs is none and @second_stage is some(bounds) {
    @pairs = PairBank.new(@fits[reach].time_constant, bounds, seconds, @fits.size)
  }

  if edit @pairs is some(pairs) { pairs.add(@fits, @line, seconds, value) }
  for edit running in @fits { running.add(seconds, value) }
  @jumps.add(@line)
  @line.add(seconds, value)
  @reading_count += 1
  @seconds = seconds
}

// What the bank makes of its readings so far.
pub type Solution {
  fits: List<Fit>,
  best_position: F64,
  // This is the best fit of one stage.
  pub readonly best: Fit,
  pub readonly line: Fit,
  // The error of a straight line that may jump once, after its second reading or later.
  pub readonly jumping_line_error: F64,
  pub readonly pairs: PairSolution?,
  pub readonly level_error: F64,
  pub readonly reading_count: Int,
  // The time of the latest reading.
  pub readonly seconds: F64,
}

// There's no solution until a reading has been added.
pub fn Bank.solve(self) -> Solution {
  fits = @fits.map(running => running.solve())
  best_position = find_best(fits)
  best = interpolate(fits, best_position)
  pairs = @pairs?.solve(@fits, fits, @line)
  Solution {
    fits,
    best_position,
    best,
    line: @line.solve(),
    jumping_line_error: @jumps.least_error(@line),
    pairs,
    level_error: @line.level_error(),
    reading_count: @reading_count,
    seconds: @seconds,
  }
}

pub fn Solution.slowest(self) -> Fit { @fits[reach] }

pub fn Solution.fastest(self) -> Fit { @fits[@fits.size - reach - 1] }

// Returns how many readings one of its curves can pass through exactly.
pub fn Solution.parameter_count(self) -> Int {
  if @pairs is none { curve_parameters } else { pair_parameters }
}

// Returns the best curve, of one stage or two.
pub fn Solution.best_curve(self) -> Curve {
  if @pairs is some(pairs) and pairs.best.error() < @best.error { return pairs.best }
  Curve { fit: @best }
}

// Returns the best curve, or the straight line if that follows the readings more closely. It's
// never the drift, which could lean into a late shift, and keep that from being noticed.
pub fn Solution.closest(self) -> Curve {
  best = @best_curve()
  if @line.error < best.error() { Curve { fit: @line } } else { best }
}

// Returns the error of a straight line, or that of the slowest curve if it's less. That one stands
// for all slower curves. These also come nearer to an accelerating series than the others do.
pub fn Solution.straight_error(self) -> F64 { min(@line.error, @slowest().error) }

// Two errors that differ by less than this can't be told apart.
pub fn Solution.error_blur(self) -> F64 {
  blur = @level_error * error_precision
  if @pairs is some(pairs) { blur + pairs.blur } else { blur }
}

// Returns the position of the slowest fit that's within the bound.
pub fn Solution.slow_edge(self, max_error: F64) -> F64 {
  var slow = @best_position
  if without_spares(@fits).find_where(fit => fit.error <= max_error) is some(position) {
    slow = min(slow, F64(position))
  }

  find_edge(@fits, slow, max(slow - 1.0, 0.0), max_error)
}

fn Solution.fast_edge(self, max_error: F64) -> F64 {
  var fast = @best_position
  if without_spares(@fits).find_last_where(fit => fit.error <= max_error) is some(position) {
    fast = max(fast, F64(position))
  }

  find_edge(@fits, fast, min(fast + 1.0, last_position(@fits)), max_error)
}

// Returns the best fit, and others within the bound, spread from position `slow` to the fastest.
// They include the two that allow the lowest and the highest final value.
pub fn Solution.fits_within(self, max_error: F64, slow: F64) -> List<Fit> {
  fast = @fast_edge(max_error)
  spacing = (fast - slow) / F64(sample_count - 1)
  samples = List.filled_by(sample_count, index => interpolate(@fits, slow + spacing * F64(index)))

  // The extremes nearly always fall between two of the samples.
  extremes = [1.0, -1.0].map(sign => {
    nearest = samples.find_min_by(fit => by_final_value(fit, sign, max_error))
      else panic("there are samples")

    start = slow + spacing * F64(nearest)
    low = max(start - spacing, slow)
    high = min(start + spacing, fast)
    position = find_least(start, low, high, search_steps, at => {
      by_final_value(interpolate(@fits, at), sign, max_error)
    })

    interpolate(@fits, position)
  })

  [@best] + (samples + extremes).filter(fit => fit.error <= max_error)
}

// The least of these costs is an end of the range. Unlike the pairs, the bank has samples inside
// the bound to start from, so a fit that's outside needn't lead the search back.
fn by_final_value(fit: Fit, sign: F64, max_error: F64) -> F64 {
  if fit.error > max_error { F64.infinity() } else { fit.end().least(sign, max_error) }
}

fn without_spares(fits: [Fit]) -> [Fit] { fits[reach..fits.size - reach] }

fn last_position(fits: [Fit]) -> F64 { F64(without_spares(fits).size - 1) }

// Returns the position with the least error, which is next to the best running fit.
fn find_best(fits: [Fit]) -> F64 {
  nearest = without_spares(fits).find_min_by(fit => fit.error) else panic("a bank has fits")
  low = max(F64(nearest - 1), 0.0)
  high = min(F64(nearest + 1), last_position(fits))
  find_least(F64(nearest), low, high, search_steps, at => interpolate(fits, at).error)
}

// Returns the position nearest to `beyond` whose fit is still within the bound, as `within`'s is.
fn find_edge(fits: [Fit], within: F64, beyond: F64, max_error: F64) -> F64 {
  var inside = within, outside = beyond
  for _ in 0..search_steps {
    middle = (inside + outside) / 2.0
    if interpolate(fits, middle).error <= max_error { inside = middle } else { outside = middle }
  }

  inside
}

// Returns the fit at any position, from the polynomial through the running fits around it. It's
// inline so that a search only works out the fields that it compares.
inline fn interpolate(fits: [Fit], position: F64) -> Fit {
  stencil = Stencil.at(position)
  var start = 0.0, rise = 0.0, error = 0.0, roughness = 0.0, leverage = 0.0
  for node, weight in stencil.weights {
    fit = fits[stencil.first + node]
    start += weight * fit.start
    rise += weight * fit.rise
    error += weight * fit.error
    roughness += weight * fit.roughness
    leverage += weight * fit.leverage
  }

  time_constant = time_constant_at(fits[reach].time_constant, position)
  Fit { time_constant, start, rise, error, roughness, leverage }
}
