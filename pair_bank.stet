// Running fits for curves of two stages, which pair up the fits of a bank.
//
// Each row has the pairs whose time constants are in one ratio, for every second stage within the
// bounds. Row 0 has the ratio 2, and each further row moves the first stage on by one position. The
// pairs in between are interpolated, as the bank's fits are.
//
// Readings pin down the speed of a large stage, so the plausible pairs lie in a thin valley where
// that speed is fixed. Both speeds change along a row, so it crosses the valley of either stage.

import ./curve { Curve }
import ./fit { Fit, RunningFit }
import ./pair { Change, PairFit, RunningPair }
import ./position { Stencil, fits_per_halving, position_of, reach, time_constant_at, whole }
import ./search { Cost, survey, survey_closely }
import ./settling { Bounds }

// A first stage is over after this many time constants. All that are over by the second reading
// fit alike, so the rows stop there.
const time_constants_to_finish = 32.0

// How many evenly spaced rows stand for all of those that have a pair within a bound.
const sample_count = 16

// An interpolation is off by about 0.00024 times the tenth difference. The rest is a margin.
const blur_per_difference = 0.005

type Layout {
  slowest: F64,
  // The bank's position at which the rows begin, and from there, those of the bounds.
  origin: Int,
  slow: F64,
  fast: F64,
  last_row: Int,
}

// The drifts pair each of the bank's fits with a straight line, in place of a second stage.
pub type PairBank { layout: Layout, rows: List<List<RunningPair>>, drifts: List<RunningPair> }

// `gap` is the time between the first two readings, and `fit_count` is the size of the bank.
pub fn PairBank.new(slowest: F64, bounds: Bounds, gap: F64, fit_count: Size) -> PairBank {
  slow = position_of(slowest, bounds.greatest.float_seconds())
  fast = position_of(slowest, bounds.least.float_seconds())
  finished = position_of(slowest, gap / time_constants_to_finish)
  origin = whole(slow.floor())
  layout = Layout {
    slowest,
    origin,
    slow: slow - F64(origin),
    fast: fast - F64(origin),
    last_row: max(whole(finished.ceil()) - origin - fits_per_halving, 0),
  }

  row = List.filled(size_to_reach(layout.fast), RunningPair.new())
  PairBank {
    layout,
    rows: List.filled(size_to_reach(F64(layout.last_row)), row),
    drifts: List.filled(fit_count, RunningPair.new()),
  }
}

// Returns how many fits it takes to interpolate as far as this position.
fn size_to_reach(position: F64) -> Int { whole(position.ceil()) + 2 * reach + 1 }

// Returns where a pair's first stage is in the bank, given its row's index and its second stage's.
// The bank's last fit is over before any second reading, so it stands for all that are faster.
fn first_index(row: Int, second: Int, fit_count: Size) -> Int {
  min(second + fits_per_halving + row - reach, fit_count - 1)
}

// The running fits don't have the reading yet.
pub fn PairBank.add(edit self, fits: [RunningFit], line: RunningFit, seconds: F64, value: F64) {
  changes = fits.map(running => Change.of(running, seconds, value))
  origin = @layout.origin
  for row, edit pairs in @rows {
    for column, edit pair in pairs {
      second = origin + column
      pair.add(changes[first_index(row, second, fits.size)], changes[second])
    }
  }

  line_change = Change.of(line, seconds, value)
  for first, edit pair in @drifts { pair.add(changes[first], line_change) }
}

// What the pairs make of the readings so far.
pub type PairSolution {
  grid: Grid,
  pub readonly best: Curve,
  // The best curve that has a first stage and then a steady drift.
  pub readonly drift: Curve,
  // How far interpolation may have put the errors off, near the best curve.
  pub readonly blur: F64,
}

type Grid { layout: Layout, rows: List<List<PairFit>> }

// `solved` has the solution of each running fit. Without `simd`, this isn't built with vector
// instructions, and a reading takes about 1% longer.
pub simd fn PairBank.solve(
  self,
  fits: [RunningFit],
  solved: [Fit],
  line: RunningFit,
) -> PairSolution {
  rows = List.filled_by(@rows.size, row => {
    List.filled_by(@rows[row].size, column => {
      second = @layout.origin + column
      @rows[row][column].solve(
        fits[first_index(row, second, fits.size)],
        fits[second],
        solved[second],
      )
    })
  })

  grid = Grid { layout: @layout, rows }
  best = grid.cheapest(by_error)

  line_fit = line.solve()
  drifts = List.filled_by(fits.size, first => @drifts[first].solve(fits[first], line, line_fit))
  position = survey(0.0, F64(drifts.size - 2 * reach - 1), at => by_error(interpolate(drifts, at)))
  first = time_constant_at(@layout.slowest, position)
  drift = interpolate(drifts, position).curve(first, line.time_constant)
  PairSolution { best: grid.curve_of(best), drift, blur: grid.blur_near(best), grid }
}

// Returns curves that are within the bound: the best, the two that allow the lowest and the highest
// final value, and the best of each row in a spread between those two.
pub fn PairSolution.curves_within(self, max_error: F64) -> List<Curve> {
  if @best.error() > max_error { return [] }

  lowest = @grid.cheapest(fit => by_final_value(fit, 1.0, max_error))
  highest = @grid.cheapest(fit => by_final_value(fit, -1.0, max_error))
  samples = List.filled_by(sample_count, index => {
    share = (F64(index) + 0.5) / F64(sample_count)
    row = lowest.row + share * (highest.row - lowest.row)
    @grid.cheapest_in_row(row, @grid.layout.fast, by_error)
  })

  within = (samples + [lowest, highest]).filter(found => found.fit.error <= max_error)
  [@best] + within.map(found => @grid.curve_of(found))
}

fn by_error(fit: PairFit) -> Cost { (fit.error, 0.0) }

// Pairs within the bound cost the least that `sign` times their final value can be. The rest cost
// more, by their errors, which leads a search into a valley that's too thin to hit by chance.
fn by_final_value(fit: PairFit, sign: F64, max_error: F64) -> Cost {
  if fit.error > max_error { return (fit.error - max_error, 0.0) }
  (0.0, fit.end().least(sign, max_error))
}

// A pair, and where it is.
data Found { row: F64, column: F64, fit: PairFit }

// The slowest second stage is searched by itself too. It often sets an end of the range, from a
// corner that's too small to show between two sampled rows.
fn Grid.cheapest(self, cost_of: readonly fn(PairFit) -> Cost) -> Found {
  [@layout.fast, @layout.slow]
      .map(to => {
        row = survey(
          0.0,
          F64(@layout.last_row),
          at => cost_of(@cheapest_in_row(at, to, cost_of).fit),
        )
        @cheapest_in_row(row, to, cost_of)
      })
      .min_by(found => cost_of(found.fit))
    else panic("there are two")
}

// Searches from the slowest second stage to column `to`. A row crosses the valleys, and that of a
// large second stage is only a few columns wide.
fn Grid.cheapest_in_row(self, row: F64, to: F64, cost_of: readonly fn(PairFit) -> Cost) -> Found {
  stencil = Stencil.at(row)
  fits = List.filled_by(size_to_reach(to), column => blend(stencil, index => @rows[index][column]))
  column = survey_closely(@layout.slow, to, at => cost_of(interpolate(fits, at)))
  Found { row, column, fit: interpolate(fits, column) }
}

fn Grid.curve_of(self, found: Found) -> Curve {
  second = F64(@layout.origin) + found.column
  first = second + F64(fits_per_halving) + found.row
  slowest = @layout.slowest
  found.fit.curve(time_constant_at(slowest, first), time_constant_at(slowest, second))
}

// Readings that come in bunches make the errors change sharply at some speeds, so no fixed share
// of them would do. This goes by the first term that the interpolation leaves out, each way.
fn Grid.blur_near(self, found: Found) -> F64 {
  (row, column) = (whole(found.row.floor()), whole(found.column.floor()))
  along = tenth_difference(step => @rows[row + reach][column + step].error)
  across = tenth_difference(step => @rows[row + step][column + reach].error)
  blur_per_difference * (along.abs() + across.abs())
}

fn tenth_difference(value_at: fn(Int) -> F64) -> F64 {
  var sum = 0.0, weight = 1.0
  for step in 0..=2 * reach {
    sum += weight * value_at(step)
    weight *= F64(step - 2 * reach) / F64(step + 1)
  }

  sum
}

fn interpolate(fits: [PairFit], position: F64) -> PairFit {
  blend(Stencil.at(position), index => fits[index])
}

// This is apart from the bank's interpolation because a PairFit has other fields. One record for
// both would make a Fit larger, which would slow the bank down.
fn blend(stencil: Stencil, fit_at: fn(Int) -> PairFit) -> PairFit {
  var sum = PairFit {}
  for node, weight in stencil.weights {
    fit = fit_at(stencil.first + node)
    sum.start += weight * fit.start
    sum.first_rise += weight * fit.first_rise
    sum.second_rise += weight * fit.second_rise
    sum.error += weight * fit.error
    sum.roughness += weight * fit.roughness
    sum.leverage += weight * fit.leverage
  }

  // Leverage drops sharply where two stages become too alike, and the polynomial can overshoot.
  sum.leverage = max(sum.leverage, 0.0)
  sum
}
