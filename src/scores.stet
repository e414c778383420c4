// Divides the squared error of predictions into three parts, by comparing them with their
// reliability curve and with the base rate.
import ./cases { Case }
import ./pools { Pool, counts }
import ./rounding { are_equal }

// Apart from rounding, `squared_error` is `miscalibration - discrimination + uncertainty`.
pub data Scores {
  // The weighted mean of (prediction - outcome)^2, which is known as the Brier score.
  squared_error: F64,
  // The error that would go away if each prediction were replaced by its pool's frequency.
  miscalibration: F64,
  // How much better those frequencies do than the base rate. It's 0 if there's no insight.
  discrimination: F64,
  // The error of always predicting the base rate, which depends only on the outcomes.
  uncertainty: F64,
  // The weighted share of all cases that happened.
  base_rate: F64,
}

pub fn squared_error(prediction: F64, happened: Bool) -> F64 {
  gap = if happened { 1.0 - prediction } else { prediction }
  gap * gap
}

// `curve` is the reliability curve of `sorted`.
pub fn score(sorted: [Case], curve: [Pool]) -> Scores {
  proved require counts(curve, sorted.size)

  total = curve.sum(pool => pool.weight)
  base_rate = curve.sum(pool => pool.happened_weight) / total

  // Weights become shares before they're multiplied, so that tiny ones don't underflow.
  var error = 0.0, avoidable = 0.0, discrimination = 0.0, start = 0
  for at, pool in curve {
    invariant start == curve[..at].sum(done => done.count)

    is_right = are_equal(pool.lowest, pool.frequency) and are_equal(pool.highest, pool.frequency)
    for case in sorted[start..start + pool.count] {
      share = case.weight / total
      stated_error = squared_error(case.prediction, case.happened)
      error += share * stated_error
      if is_right { continue }
      avoidable += share * (stated_error - squared_error(pool.frequency, case.happened))
    }

    lift = pool.frequency - base_rate
    discrimination += pool.weight / total * (lift * lift)
    start += pool.count
  }

  Scores {
    squared_error: error,
    // No rising curve has less error than this one, so only rounding can make the sum negative.
    miscalibration: max(avoidable, 0.0),
    discrimination,
    uncertainty: base_rate * (1.0 - base_rate),
    base_rate,
  }
}
