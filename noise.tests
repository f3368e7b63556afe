import random

fn deviation_of(readings: [Reading]) -> F64? {
  var noise = Noise.new(readings[0])
  for reading in readings[1..] { noise.add(reading) }
  noise.deviation()
}

test "two readings show nothing about the noise" {
  expect deviation_of([Reading { at: 0s, value: 1.0 }, Reading { at: 1s, value: 5.0 }]) is none
}

test "a straight line has no noise, however it's sampled" {
  readings = [0, 1, 5, 6, 20].map(second => Reading { at: 1s * second, value: 3.0 * F64(second) })
  expect deviation_of(readings) is some(deviation) and deviation < 1e-12
}

test "it measures the recent noise, and ignores a jump and what came long ago" {
  var rng = random.new(each(0..5))
  readings = List.filled_by(300, second => {
    level = if second < 280 { 0.0 } else { 100.0 }
    spread = if second < 200 { 10.0 } else { 1.0 }
    Reading { at: 1s * second, value: level + spread * rng.normal() }
  })

  expect deviation_of(readings) is some(deviation) and 0.8 < deviation < 2.0
}

test "on average it finds the true noise, with a margin that's wider for fewer readings" {
  // The upper of the two middle samples runs about 10% high among 16, and 2.5% among 64.
  (count, margin) = each((18, 2.0 * 1.1), (66, 1.25 * 1.025), (150, 1.25 * 1.025))
  is_uneven = each(false, true)
  var rng = random.new(1), total = 0.0
  for _ in 0..400 {
    readings = List.filled_by(count, index => {
      late = if is_uneven { 1ms * rng.below(1000) } else { 0s }
      Reading { at: 1s * index + late, value: 3.0 * rng.normal() }
    })

    total += deviation_of(readings) else panic("there are enough readings")
  }

  expect (total / 400.0 / 3.0 / margin).is_near(1.0, 0.05)
}
