// A spike gets into the fits if it's small, or if it comes before the noise is known. These tests
// say that it still can't be all that an answer rests on.
import settling { Predictor, Settings }
import ./series { rounded }

// For their first seconds, this line and this slow probe give the same readings.
test "a spike in the second reading doesn't make a line or a slow curve look settled" {
  is_straight = each(true, false)
  var predictor = Predictor.new(Settings { tolerance: 0.2, resolution: 0.1 })
  for index in 0..200 {
    at = 100ms * index
    progress = at.float_seconds() / 1800.0
    value = 20.0 + 17.0 * if is_straight { progress } else { 1.0 - (-progress).exp() }
    expect predictor.add(at, if index == 1 { 22.0 } else { rounded(value, 0.1) })
      is :no_visible_limit
  }
}
