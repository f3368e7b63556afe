// This file is only here for its proofs, of the rules that span many readings. It has no
// "pub module" line, so the package's users can't import it.

import ./reading { Reading }
import ./settling { Prediction, Predictor, Settings }

// Whether the range was within the tolerance for the required number of readings, up to `last`.
spec fn has_agreed(predictions: [Prediction], last: Int, settings: Settings) -> Bool {
  first = last + 1 - settings.required_readings
  first >= 0 and every i in first..last + 1 { predictions[i].agrees_within(settings.tolerance) }
}

// A prediction is ready exactly when the fits have agreed for long enough.
pub fn predict_each(settings: Settings, readings: [Reading]) -> List<Prediction> {
  claim if succeeds and result.size > 0 {
    (result[result.size - 1] is :ready(_)) == has_agreed(result, result.size - 1, settings)
  }

  var predictor = Predictor.new(settings), predictions = List<Prediction>()
  for done, reading in readings {
    invariant predictions.size == done and identical(predictor.settings, settings)
    invariant 0 <= predictor.agreed_for() <= done
    invariant every i in done - predictor.agreed_for()..done {
      predictions[i].agrees_within(settings.tolerance)
    }

    invariant predictor.agreed_for() == done
      or not predictions[done - predictor.agreed_for() - 1].agrees_within(settings.tolerance)
    invariant done == 0
      or (predictions[done - 1] is :ready(_))
        == (predictor.agreed_for() >= settings.required_readings)

    predictions.push(predictor.add(reading.at, reading.value))
  }

  predictions
}
