fn two_stages(first: Decay, second: Decay) -> Curve {
  (time_constant, rise) = (second.time_constant, second.rise)
  fit = Fit { time_constant, start: 3.0, rise, error: 0.0, roughness: 0.0, leverage: 1.0 }
  Curve { fit, first }
}

// It passes through its final value at 6.5 s, turns at 14.9 s, and is back within 0.2 at 92.1 s.
test "passing through the final value doesn't count as getting there" {
  overshoot =
    two_stages(Decay { time_constant: 3.0, rise: 15.0 }, Decay { time_constant: 40.0, rise: -2.0 })
  expect overshoot.final_value() == 16.0 and overshoot.value_at(6.5).is_near(16.0, 0.02)
  expect overshoot.stages()
    == [Stage { time_constant: 3s, size: 15.0 }, Stage { time_constant: 40s, size: -2.0 }]

  seconds = each(0.0, 6.5, 70.0)
  expect overshoot.seconds_left(seconds, 0.2).is_near(92.103 - seconds, 0.001)
  expect overshoot.seconds_left(93.0, 0.2) == 0.0

  // Its overshoot is less than 1.5, so by that measure it's close on the way up.
  expect overshoot.seconds_left(0.0, 1.5).is_near(4.556, 0.001)
}

test "the time left for two stages ends where a walk along the curve last finds it far" (
  first_rise: i8,
  second_rise: i8,
  ratio: u8,
  now: u8,
) {
  curve = two_stages(
    Decay { time_constant: 20.0 / (2.0 + F64(ratio) / 10.0), rise: F64(first_rise) / 3.0 },
    Decay { time_constant: 20.0, rise: F64(second_rise) / 3.0 },
  )

  var last_far = 0.0
  for step in 0..2000 {
    ahead = F64(step) / 10.0
    if (curve.value_at(F64(now) + ahead) - curve.final_value()).abs() > 0.9 { last_far = ahead }
  }

  expect last_far <= curve.seconds_left(F64(now), 0.9) <= last_far + 0.1
}
