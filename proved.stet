// This file is only here for its proofs, of the rules that span many readings. It has no
// "pub module" line, so the package's users can't import it.

import ./disturbance { Verdict, Watch }
import ./reading { Reading }
import ./settling { Prediction, Predictor, Settings }

// Whether the range was within the tolerance for the required number of readings, up to `last`.
spec fn has_agreed(predictions: [Prediction], last: Int, settings: Settings) -> Bool {
  first = last + 1 - settings.required_readings
  first >= 0 and every i in first..last + 1 { predictions[i].agrees_within(settings.tolerance) }
}

// Every prediction is ready exactly when the fits have agreed for long enough.
pub fn predict_each(settings: Settings, readings: [Reading]) -> List<Prediction> {
  claim if succeeds { result.size == readings.size }
  claim if succeeds {
    every i in 0..result.size { (result[i] is :ready(_)) == has_agreed(result, i, settings) }
  }

  var predictor = Predictor.new(settings), predictions = List<Prediction>()
  for done, reading in readings {
    invariant every i in done - predictor.agreed_for()..done {
      predictions[i].agrees_within(settings.tolerance)
    }

    invariant predictor.agreed_for() == done
      or not predictions[done - predictor.agreed_for() - 1].agrees_within(settings.tolerance)

    predictions.push(predictor.add(reading.at, reading.value))
  }

  predictions
}

// A predictor that restarts by itself is then the same in every way as a new one that was given
// only that reading. Unlike the claim on `add`, this doesn't rely on `Run.new`, and covers any
// field that's added to a Predictor later.
pub fn restarts_afresh(take predictor: Predictor, reading: Reading) -> ProofOnly<Bool> {
  claim if succeeds { result }

  var fresh = Predictor.new(predictor.settings)
  started_at = predictor.started_at()
  prediction = predictor.add(reading.at, reading.value)
  fresh_prediction = fresh.add(reading.at, reading.value)
  proof_only(
    predictor.started_at() == started_at
      or (identical(predictor, fresh) and identical(prediction, fresh_prediction))
  )
}

// The change per second from the reading before this one.
spec fn rate_at(readings: [Reading], index: Int) -> F64 {
  if not 1 <= index < readings.size { return 0.0 }
  micros = readings[index].at.micros() - readings[index - 1].at.micros()
  (readings[index].value - readings[index - 1].value) / (F64(micros) / 1e6)
}

// Whether a rate goes in the given direction, and is at least 99% of an earlier one. The 1% lets in
// a straight line whose values were rounded to floats.
spec fn keeps_up(rate: F64, earlier: F64, is_rising: Bool) -> Bool {
  if is_rising {
    rate > 0.0 and rate >= 0.99 * earlier
  } else {
    rate < 0.0 and rate <= 0.99 * earlier
  }
}

spec fn is_straight_or_accelerating(readings: [Reading], is_rising: Bool) -> Bool {
  every later in 1..readings.size {
    every earlier in 0..later {
      keeps_up(rate_at(readings, later), rate_at(readings, earlier), is_rising)
    }
  }
}

// A straight or accelerating series has no visible limit, under any settings.
pub fn ever_shows_limit(settings: Settings, readings: [Reading], is_rising: Bool) -> Bool {
  claim if succeeds and is_straight_or_accelerating(readings, is_rising) { not result }

  spec never_slows = is_straight_or_accelerating(readings, is_rising)
  var predictor = Predictor.new(settings)
  for done, reading in readings {
    invariant identical(predictor.latest(), readings.get(done - 1))
    invariant if never_slows { not predictor.pace().has_slowed }
    invariant if never_slows {
      every later in max(done, 1)..readings.size {
        keeps_up(rate_at(readings, later), predictor.pace().peak_rate, is_rising)
      }
    }

    invariant if never_slows {
      if is_rising { predictor.pace().peak_rate >= 0.0 } else { predictor.pace().peak_rate <= 0.0 }
    }

    prove if predictor.latest() is some(latest) {
      identical(reading.rate_since(latest), rate_at(readings, done))
    }

    prove if never_slows and done > 0 {
      keeps_up(rate_at(readings, done), predictor.pace().peak_rate, is_rising)
    }

    if predictor.add(reading.at, reading.value) is not :no_visible_limit { return true }
  }

  false
}

// Three strays in a row on one side are a disturbance, whatever came before them.
pub fn verdict_after(earlier: [F64], strays: [F64; 3], harmless: F64) -> Verdict {
  spec are_numbers = every miss in earlier { not miss.is_nan() }
  claim if are_numbers and every miss in strays { miss > 5.0 } { result is :disturbed }
  claim if are_numbers and every miss in strays { miss < -5.0 } { result is :disturbed }

  var watch = Watch.new()
  for miss in earlier {
    invariant if are_numbers { watch.quick.above >= 0.0 and watch.quick.below >= 0.0 }

    _ = watch.judge(miss, harmless)
  }

  _ = watch.judge(strays[0], harmless)
  _ = watch.judge(strays[1], harmless)
  watch.judge(strays[2], harmless)
}
