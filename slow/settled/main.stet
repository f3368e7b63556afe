// A noisy probe with a small second stage has to stay ready from 1,000 s on in 95 runs of 100.
import random
import settling { Bounds, Predictor, Settings }

fn stays_ready(seed: Int) -> Bool {
  bounds = Bounds { least: 20s, greatest: 80s }
  var predictor = Predictor.new(Settings { tolerance: 0.2, resolution: 0.1, second_stage: bounds })
  var rng = random.new(seed)
  for index in 0..=800 {
    at = 2s * index
    t = at.float_seconds()
    value = 37.0 - 2.0 * (-t / 10.0).exp() - 0.3 * (-t / 40.0).exp() + 0.05 * rng.normal()
    prediction = predictor.add(at, value.round_to(1))
    if at >= 1000s and prediction is not :ready(_) { return false }
  }

  true
}

fn main() -> u8 {
  count = List.filled_by(100, stays_ready).count(stayed => stayed)
  Console.print("{count} runs of 100 stayed ready")
  if count >= 95 { 0 } else { 1 }
}
