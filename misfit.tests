import random
import ./bank { Bank }

// Takes a reading each second.
fn allowance_for(values: [F64], resolution: F64) -> F64 {
  var bank = Bank.new(1h)
  for second in 1..values.size { bank.add(F64(second), values[second] - values[0]) }
  allowance(bank.solve(), resolution)
}

// The seeds are fixed, since any noise is bound to mislead the fits once in a while.
test "noise and rounding get no allowance, however few steps a curve covers" {
  noise_in_steps = each(0.0, 0.15, 3.0)
  var rng = random.new(2027)
  for _ in 0..100 {
    (start, rise) = (rng.float(), 2.0 * 500.0.pow(rng.float()))
    time_constant = 2.0 * 100.0.pow(rng.float())
    values = List.filled_by(rng.between(20, 300), second => {
      (start + rise * (-F64(second) / time_constant).exp() + noise_in_steps * rng.normal()).round()
    })

    expect allowance_for(values, 1.0) == 0.0
  }
}

test "a smooth flaw gets one that grows with the flaw, and fades as the curve settles" {
  flawed = List.filled_by(2, index => {
    List.filled_by(400, second => {
      t = F64(second)
      10.0 * (-t / 30.0).exp() + 0.01 * F64(index + 1) * (t / 5.0).sin()
    })
  })

  early = allowance_for(flawed[0][..60], 0.0)
  expect 0.0 < early < allowance_for(flawed[1][..60], 0.0)
  expect allowance_for(flawed[0], 0.0) < early / 1000.0
}
