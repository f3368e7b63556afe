// With bounds a factor of four apart, a reading has to take under 5 ms.
import random
import settling { Bounds, Predictor, Settings }

const reading_count = 600

// Returns the mean time that a reading takes.
fn time_readings(least: Duration, first_gap: Duration) -> Duration {
  var rng = random.new(1), at = 0s
  var predictor = Predictor.new(Settings {
    tolerance: 0.2,
    resolution: 0.01,
    slowest: 100 * least,
    second_stage: Bounds { least, greatest: 4 * least },
  })

  start = Clock.monotonic()
  for index in 0..reading_count {
    t = at.float_seconds() / least.float_seconds()
    value = 37.0 - 11.0 * (-7.0 * t).exp() - 2.0 * (-t / 2.0).exp() + 0.01 * rng.normal()
    _ = predictor.add(at, value.round_to(2))
    at += if index == 0 { first_gap } else { least / 40 }
  }

  if predictor.prediction() is not :ready(_) or predictor.started_at() != 0s {
    panic("the readings should make one run, which ends ready")
  }

  (Clock.monotonic() - start) / reading_count
}

fn main() -> u8 {
  // The slower the bounds and the sooner the second reading, the more first stages there are to
  // try.
  times = [time_readings(20s, 500ms), time_readings(24h, 1us)]
  Console.print("a reading takes {times[0]} as a rule, and {times[1]} with the most first stages")
  if times.all(time => time < 5ms) { 0 } else { 1 }
}
