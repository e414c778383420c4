// A table mustn't trust a pool further than its cases allow.
import calibration { Case, Correction, fit_in_folds, reliability_curve }
import ./samples { hit, miss, repeated, rescaled }

const last_digits = 1e-15

fn final_table(cases: [Case]) -> Correction { fit_in_folds(cases).final_correction }

fn expect_corrections(cases: [Case], predictions: [F64], corrected: [F64]) {
  correction = final_table(cases)
  for at, prediction in predictions {
    expect correction.apply(prediction).is_near(corrected[at], last_digits)
  }
}

test "light cases don't take three misses to near certainty" {
  light = each([], repeated(0.2, 1, 1), repeated(0.2, 0, 1000))
  cases = repeated(0.2, 0, 3) + repeated(0.6, 300, 1000) + repeated(0.9, 600, 1000)
  expect_corrections(cases + rescaled(light, 1e-6), [0.2, 0.6, 0.9], [0.2, 0.3, 0.6])
}

test "a light upset leaves a run about where its length allows" {
  low = final_table(repeated(0.1, 0, 19) + [hit(0.1, 1e-6)])
  expect low.apply(0.1).to_fixed(9) == "0.049999995"
  high = final_table(repeated(0.9, 19, 19) + [miss(0.9, 1e-6)])
  expect high.apply(0.9).to_fixed(9) == "0.950000005"
}

test "a pool that one case outweighs counts as about one case, but not in the curve" {
  cases = repeated(0.7, 40, 100) + [miss(0.71, 1000.0)]
  expect final_table(cases).rows.map(row => row.corrected.to_fixed(6)) == ["0.452513"]
  expect reliability_curve(cases).map(pool => F64(pool.frequency)) == [40.0 / 1100.0]
}
