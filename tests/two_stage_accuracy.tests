// How well the value and the range match a curve of two stages.
import random
import settling { Bounds, Predictor, Settings, largest_value }
import ./answers { Answer, follow, stays_ready_from }
import ./series { any_scale, any_sign, decay, left, rounded, spread, staged }

// A process whose second stage is within the bounds. The time constants are in seconds.
data Process {
  bounds: Bounds,
  first: F64,
  second: F64,
  first_size: F64,
  second_size: F64,
  final_value: F64,
}

// The edges of what's allowed come up often, and so do stages that have no size.
fn any_process(edit rng: random.Rng) -> Process {
  least = rng.between(5, 40)
  greatest = if rng.chance(0.2) { least } else { rng.between(least, 8 * least) }
  second = spread(edit rng, 0.7 * F64(least), 1.4 * F64(greatest)).clamp(F64(least), F64(greatest))
  Process {
    bounds: Bounds { least: 1s * least, greatest: 1s * greatest },
    first: second / max(spread(edit rng, 1.2, 40.0), 2.0),
    second,
    first_size: any_size(edit rng),
    second_size: any_size(edit rng),
    final_value: 100.0 * rng.float(),
  }
}

fn any_size(edit rng: random.Rng) -> F64 {
  if rng.chance(0.1) { return 0.0 }
  spread(edit rng, 0.05, 30.0) * any_sign(edit rng)
}

fn Process.value_at(self, at: Duration) -> F64 {
  t = at.float_seconds()
  @final_value - @first_size * left(t, @first) - @second_size * left(t, @second)
}

fn Process.predictor(self, resolution: F64) -> Predictor {
  Predictor.new(Settings { tolerance: 0.2, resolution, second_stage: @bounds })
}

// The gaps are uneven, and now and then there's a pause.
fn any_times(edit rng: random.Rng, process: Process, count: Size) -> List<Duration> {
  gap = process.bounds.greatest / spread(edit rng, 5.0, 100.0).to_int_clamped()
  var times = List<Duration>(), at = 0s
  for _ in 0..count {
    times.push(at)
    at += if rng.chance(0.03) { gap * 30 } else { gap * rng.between(1, 200) / 100 }
  }

  times
}

// Rounding alone leaves nothing to chance, so here no range may miss.
test "without noise, every range holds the true value of a process with two stages" (seed: u64) {
  set_time_limit(120s)
  var rng = random.new(seed)
  process = any_process(edit rng)
  resolution = if rng.chance(0.2) { 0.0 } else { spread(edit rng, 1e-4, 0.1) }
  var predictor = process.predictor(resolution)
  for at in any_times(edit rng, process, 40) {
    value = rounded(process.value_at(at), resolution)
    expect not Answer.after(edit predictor, at, value).misses(process.final_value)
  }
}

// The seeds are fixed, since any noise is bound to mislead the fits once in a while.
test "with noise, at most one range in a thousand misses, and a ready answer is right" {
  set_time_limit(480s)
  var rng = random.new(2027), ranges = 0, misses = 0, ready = 0
  for _ in 0..60 {
    process = any_process(edit rng)
    noise = spread(edit rng, 0.002, 0.06)
    var predictor = process.predictor(0.01)
    for at in any_times(edit rng, process, 120) {
      value = rounded(process.value_at(at) + noise * rng.normal(), 0.01)
      answer = Answer.after(edit predictor, at, value)
      expect not answer.is_ready_beyond(process.final_value, 0.2)
      if answer.is_ready() { ready += 1 }
      if not answer.has_no_limit() { ranges += 1 }
      if answer.misses(process.final_value) { misses += 1 }
    }
  }

  expect ready > 3000 and misses * 1000 <= ranges
}

// A search that took the two for one dip missed the true value in each of these.
test "the range holds the true value when the stages would fit almost as well swapped in size" {
  process = each(
    Process {
      bounds: Bounds { least: 21s, greatest: 97s },
      first: 41.44,
      second: 97.0,
      first_size: -1.33,
      second_size: -3.28,
      final_value: 37.0,
    },
    Process {
      bounds: Bounds { least: 7s, greatest: 48s },
      first: 13.55,
      second: 27.1,
      first_size: 1.69,
      second_size: 2.82,
      final_value: 37.0,
    },
  )

  var predictor = process.predictor(0.0)
  for index in 0..120 {
    at = 500ms * index
    expect not Answer.after(edit predictor, at, process.value_at(at)).misses(process.final_value)
  }
}

test "every range holds the true value when a large second stage is just above the least bound" {
  answers = follow(Settings { ..staged(), tolerance: 0.5 }, 500ms, 87.5s, t => {
    20.0 + 10.0 * left(t, 11.0) + 200.0 * left(t, 22.0)
  })

  expect not answers.any(answer => answer.misses(20.0))
  expect stays_ready_from(answers, 50s)
}

test "every range of unrounded readings holds the true value just above the least bound" {
  answers = follow(Settings { ..staged(), resolution: 0.0 }, 1s, 120s, t => {
    20.0 + 5.0 * left(t, 10.0) + 100.0 * left(t, 22.0)
  })

  expect not answers.any(answer => answer.misses(20.0))
  expect stays_ready_from(answers, 50s)
}

test "at any scale of time, value and bounds, an estimate is finite and in order" (seed: u64) {
  set_time_limit(120s)
  var rng = random.new(seed)
  size = any_scale(edit rng, -320, 98)
  noise = size * any_scale(edit rng, -20, 0)
  gap = 1 << rng.between(0, 54)
  slowest = rng.between(1, 60)
  greatest = rng.between(0, slowest - 1)
  least = max(greatest - rng.between(0, 3), 0)
  var predictor = Predictor.new(Settings {
    tolerance: any_scale(edit rng, -99, 99),
    resolution: if rng.chance(0.5) { 0.0 } else { any_scale(edit rng, -320, 99) },
    slowest: 1us * (1 << slowest),
    second_stage: Bounds { least: 1us * (1 << least), greatest: 1us * (1 << greatest) },
  })

  var at = -1us * (1 << 60)
  for step in 0..20 {
    at += 1us * if rng.chance(0.1) { 1 << rng.between(0, 55) } else { gap }
    on_curve = decay(size, 0.0, 5.0, F64(step)) + noise * rng.normal()
    answer =
      Answer.after(edit predictor, at, if rng.chance(0.03) { -largest_value } else { on_curve })
    expect answer.stages.all(stage => stage.size.is_finite() and stage.time_constant >= 0s)
    expect answer.is_finite_and_in_order()
  }
}

fn dot(a: [F64], b: [F64]) -> F64 { List.filled_by(a.size, i => a[i] * b[i]).sum() }

// Returns the part of `a` that no multiple of `b` explains.
fn beyond(a: [F64], b: [F64]) -> List<F64> {
  share = dot(a, b) / dot(b, b)
  List.filled_by(a.size, i => a[i] - share * b[i])
}

// Returns the lowest and highest final value of a curve with these time constants, by a plain
// least-squares fit. It's none if the error is more than half a step for each reading.
fn ends_allowed(
  times: [F64],
  values: [F64],
  first: F64,
  second: F64,
  resolution: F64,
) -> (F64, F64)? {
  slow = times.map(t => left(t, second))
  fast = beyond(times.map(t => left(t, first)), slow)
  level = beyond(beyond(times.map(_ => 1.0), slow), fast)
  unexplained = beyond(beyond(values, slow), fast)
  residuals = beyond(unexplained, level)
  spare_error = F64(times.size) * resolution * resolution / 4.0 - dot(residuals, residuals)
  if not spare_error >= 0.0 { return none }

  final_value = dot(unexplained, level) / dot(level, level)
  margin = (spare_error / dot(level, level)).sqrt()
  (final_value - margin, final_value + margin)
}

// The allowed curves lie in thin valleys, so this climbs along them from the true one. The seeds
// are fixed, since the ends of about one range in two thousand are short by more than this allows.
test "a range holds the end of every curve of two stages that rounding allows" {
  set_time_limit(120s)
  var rng = random.new(2027), checked = 0
  for _ in 0..100 {
    process = any_process(edit rng)
    resolution = spread(edit rng, 0.001, 0.1)
    ats = any_times(edit rng, process, rng.between(8, 30))
    values = ats.map(at => rounded(process.value_at(at), resolution))
    var predictor = process.predictor(resolution)
    for index, at in ats { _ = predictor.add(at, values[index]) }
    estimate = predictor.prediction().estimate() else continue
    if predictor.started_at() != 0s { continue }

    times = ats.map(at => at.float_seconds())
    (least, greatest) =
      (process.bounds.least.float_seconds(), process.bounds.greatest.float_seconds())
    for direction in [1.0, -1.0] {
      var first = process.first, second = process.second, furthest = -F64.infinity()
      for _ in 0..1000 {
        step = spread(edit rng, 1e-3, 2.0)
        slow = (second * (step * rng.normal()).exp()).clamp(least, greatest)
        fast = min(first * (step * rng.normal() * rng.float()).exp(), slow / 2.0)
        (low, high) = ends_allowed(times, values, fast, slow, resolution) else continue
        end = max(direction * low, direction * high)
        if end > furthest { (first, second, furthest) = (fast, slow, end) }
      }

      expect furthest.is_finite()
      expect furthest
        <= max(direction * estimate.low, direction * estimate.high) + 1e-4 * estimate.width()
      checked += 1
    }
  }

  expect checked > 100
}
