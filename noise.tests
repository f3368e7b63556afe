import random

fn deviation_of(readings: [Reading]) -> F64? {
  var noise = Noise.new(readings[0])
  for reading in readings[1..] { noise.add(reading) }
  noise.deviation()
}

test "two readings show nothing about the noise" {
  expect deviation_of([Reading { at: 0s, value: 1.0 }, Reading { at: 1s, value: 5.0 }]) is none
}

test "a straight line has no noise, however it's sampled" {
  readings = [0, 1, 5, 6, 20].map(second => Reading { at: 1s * second, value: 3.0 * F64(second) })
  expect deviation_of(readings) is some(deviation) and deviation < 1e-12
}

test "it measures the recent noise, and ignores a jump and what came long ago" {
  var rng = random.new(each(0..5))
  readings = List.filled_by(300, second => {
    level = if second < 280 { 0.0 } else { 100.0 }
    spread = if second < 200 { 10.0 } else { 1.0 }
    Reading { at: 1s * second, value: level + spread * rng.normal() }
  })

  expect deviation_of(readings) is some(deviation) and 0.8 < deviation < 2.0
}
