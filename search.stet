// Searches along the bank's positions for the least cost.

// Each search between two positions narrows down this many times.
pub const search_steps = 32

// A survey's samples are at most this many positions apart. Costs change slowly, so that's enough
// to show each dip, even if its floor lies far below the samples on either side.
const survey_spacing = 3.0

// A survey searches no more dips than this, since rounding makes many in a flat stretch.
const dips_searched = 3

// Returns the position from `from` to `to` with the least cost, by a golden-section search.
pub fn find_least<C: Ordered + Plain>(
  start: F64,
  from: F64,
  to: F64,
  cost_at: fn(F64) -> C,
) -> F64 {
  var low = from, high = to
  var best = start, least_cost = cost_at(start)
  for _ in 0..search_steps {
    probe = best + 0.382 * if high - best > best - low { high - best } else { low - best }
    cost = cost_at(probe)
    if cost < least_cost {
      if probe > best { low = best } else { high = best }
      best = probe
      least_cost = cost
    } else {
      if probe > best { high = probe } else { low = probe }
    }
  }

  best
}

// The second number only decides between costs whose first is the same.
pub type Cost = (F64, F64)

// Returns the position from `from` to `to` with the least cost, which may have several dips.
pub fn survey(from: F64, to: F64, cost_at: fn(F64) -> Cost) -> F64 {
  gaps = ((to - from) / survey_spacing).ceil().to_int() else panic("a bank has few positions")
  if gaps == 0 { return from }

  positions = List.filled_by(gaps + 1, index => from + (to - from) * F64(index) / F64(gaps))
  costs = positions.map(position => cost_at(position))
  var best = from, least_cost = (F64.infinity(), 0.0)
  for (floor, index) in dips(costs).first_items(dips_searched) {
    if not floor < least_cost { break }

    (low, high) = (positions[max(index - 1, 0)], positions[min(index + 1, gaps)])
    position = find_least(positions[index], low, high, at => cost_at(at))
    cost = cost_at(position)
    if cost < least_cost { (best, least_cost) = (position, cost) }
  }

  best
}

// Returns how low each dip might go, and the index of its lowest sample. The lowest come first.
fn dips(costs: [Cost]) -> List<(Cost, Int)> {
  var found = List<(Cost, Int)>()
  for index, cost in costs {
    if index > 0 and costs[index - 1] <= cost { continue }
    if index + 1 < costs.size and costs[index + 1] < cost { continue }

    // A dip goes no further below its lowest sample than the samples near it rise above.
    rim = costs[max(index - 2, 0)..min(index + 3, costs.size)].max() else panic("it has a sample")
    found.push(((2.0 * cost.0 - rim.0, 2.0 * cost.1 - rim.1), index))
  }

  found.sort()
  found
}
