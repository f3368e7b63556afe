// A program that uses the package. A simulated probe is dipped in a bath at 37 degrees, and after
// a minute and a half it's moved to one at 25.
import random
import settling { Estimate, Prediction, Predictor, Settings }

fn describe(prediction: Prediction) -> Text {
  match prediction {
    :no_visible_limit => "no visible limit"
    :tentative(estimate) => "perhaps {describe_estimate(estimate)}"
    :ready(estimate) => "READY   {describe_estimate(estimate)}"
  }
}

fn describe_estimate(estimate: Estimate) -> Text {
  range = "{estimate.low.to_fixed(2)} to {estimate.high.to_fixed(2)}"
  "{estimate.value.to_fixed(2)} ({range}), close in {estimate.time_left.seconds()} s"
}

fn main() {
  var predictor = Predictor.new(Settings { tolerance: 0.2, resolution: 0.01 })
  var rng = random.new(1), probe = 20.0
  for second in 0..=170 {
    at = 1s * second
    reading = (probe + 0.02 * rng.normal()).round_to(2)
    prediction = predictor.add(at, reading)

    label = "{second} s".pad_start(5) + "  reads {reading.to_fixed(2)}"
    if second > 0 and predictor.started_at() == at {
      Console.print("{label}  disturbed, so starting again")
    } else if second % 10 == 0 {
      Console.print("{label}  {describe(prediction)}")
    }

    bath = if second < 90 { 37.0 } else { 25.0 }
    probe += (bath - probe) / 30.0
  }
}
