// Searches along the bank's positions for the least cost.

// A survey first takes samples this many positions apart. If costs change slowly, that shows each
// dip, even if its floor lies far below the samples.
const wide_spacing = 4.0

// It then samples each dip more closely, since it can be two. Stages of like size fit almost as
// well with their sizes swapped.
const close_spacing = 0.5

// Each stage can make a dip. Rounding makes many more in a flat stretch, which would only take
// time.
const dips_searched = 2

// After those, this many steps find a floor more precisely than the costs are known.
const floor_steps = 24

// Each probe goes this share of the way into the wider side. It's 2 minus the golden ratio, which
// keeps the two sides in the same proportion at every step.
const golden_share = 0.382

// Returns the position from `from` to `to` with the least cost, by a golden-section search.
pub fn find_least<C: Ordered + Plain>(
  start: F64,
  from: F64,
  to: F64,
  steps: Size,
  cost_at: readonly fn(F64) -> C,
) -> F64 {
  var low = from, high = to
  var best = start, least_cost = cost_at(start)
  for _ in 0..steps {
    probe = best + golden_share * if high - best > best - low { high - best } else { low - best }
    cost = cost_at(probe)
    if cost < least_cost {
      if probe > best { low = best } else { high = best }
      best = probe
      least_cost = cost
    } else {
      if probe > best { high = probe } else { low = probe }
    }
  }

  best
}

// The second number only decides between costs whose first is the same.
pub type Cost = (F64, F64)

// Returns the position from `from` to `to` with the least cost, which may have several dips.
pub fn survey(from: F64, to: F64, cost_at: readonly fn(F64) -> Cost) -> F64 {
  search_dips(from, to, wide_spacing, cost_at, (_, low, high) => survey_closely(low, high, cost_at))
}

// This is for a cost whose dips can be too narrow to show between a survey's first samples.
pub fn survey_closely(from: F64, to: F64, cost_at: readonly fn(F64) -> Cost) -> F64 {
  search_dips(from, to, close_spacing, cost_at, (start, low, high) => {
    find_least(start, low, high, floor_steps, cost_at)
  })
}

// `floor_of` takes a dip's lowest sample and the span around it, and returns the dip's floor.
fn search_dips(
  from: F64,
  to: F64,
  spacing: F64,
  cost_at: readonly fn(F64) -> Cost,
  floor_of: readonly fn(F64, F64, F64) -> F64,
) -> F64 {
  gaps = ((to - from) / spacing).ceil().to_int() else panic("a bank has few positions")
  if gaps == 0 { return from }

  positions = List.filled_by(gaps + 1, index => from + (to - from) * F64(index) / F64(gaps))
  costs = positions.map(position => cost_at(position))
  var best = from, least_cost = (F64.infinity(), 0.0)
  for (depth, index) in dips(costs).first_items(dips_searched) {
    if not depth < least_cost { break }

    (low, high) = (positions[max(index - 2, 0)], positions[min(index + 2, gaps)])
    position = floor_of(positions[index], low, high)
    cost = cost_at(position)
    if cost < least_cost { (best, least_cost) = (position, cost) }
  }

  best
}

// Returns how low each dip might go, and the index of its lowest sample. The lowest come first.
fn dips(costs: [Cost]) -> List<(Cost, Int)> {
  var found = List<(Cost, Int)>()
  for index, cost in costs {
    if index > 0 and costs[index - 1] <= cost { continue }
    if index + 1 < costs.size and costs[index + 1] < cost { continue }

    // A dip goes no further below its lowest sample than the samples near it rise above.
    rim = costs[max(index - 2, 0)..min(index + 3, costs.size)].max() else panic("it has a sample")
    found.push(((2.0 * cost.0 - rim.0, 2.0 * cost.1 - rim.1), index))
  }

  found.sort()
  found
}
