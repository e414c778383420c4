import calibration { Case, decompose, reliability_curve }
import ./helpers { share_that_happened, weighted_mean }
import ./samples { Samples, WildSamples, cases_of, hit, miss, repeated, wild_cases_of }

const tolerance = 1e-14

test "the scores of a worked example are right, at any scale of weights" {
  weight = each(5e-324, 1.0, 1e290)

  // The curve is 0, 0.5, 0.5 and 1, so its own error is 0.125.
  scores = decompose([miss(0.1, weight), hit(0.3, weight), miss(0.6, weight), hit(0.9, weight)])
  expect scores.squared_error.is_near((0.01 + 0.49 + 0.36 + 0.01) / 4.0, tolerance)
  expect scores.miscalibration.is_near(0.2175 - 0.125, tolerance)
  expect scores.discrimination == 0.125
  expect scores.uncertainty == 0.25 and scores.base_rate == 0.5
}

test "overconfidence is told apart from a lack of insight" {
  honest = decompose(repeated(0.3, 3, 10) + repeated(0.7, 7, 10))
  expect honest.miscalibration == 0.0 and honest.discrimination.is_near(0.04, tolerance)

  overconfident = decompose(repeated(0.1, 3, 10) + repeated(0.9, 7, 10))
  expect overconfident.miscalibration.is_near(0.04, tolerance)
  expect overconfident.discrimination == honest.discrimination

  clueless = decompose(repeated(0.5, 10, 20))
  expect clueless.miscalibration == 0.0 and clueless.discrimination == 0.0
}

test "predictions that are only slightly off still have miscalibration" {
  gap = each(1e-3, 1e-5, 1e-7)
  expect (decompose(repeated(0.5 + gap, 1, 2)).miscalibration / gap.powi(2)).is_near(1.0, 0.01)
}

test "predictions that are exactly backward have no discrimination" {
  scores = decompose([hit(0.0), miss(1.0)])
  expect (scores.squared_error, scores.miscalibration, scores.discrimination) == (1.0, 0.75, 0.0)
}

test "when every outcome is the same, all of the error is miscalibration" {
  scores = decompose([hit(0.5), hit(0.75)])
  expect scores.miscalibration == scores.squared_error
  expect scores.discrimination == 0.0 and scores.uncertainty == 0.0
}

test "decompose refuses bad cases" {
  expect decompose([]) fails :empty
  expect decompose([hit(70.0)]) fails :bad_prediction(0)
}

fn mean_error(cases: [Case], predict: fn(Case) -> F64) -> F64 {
  weighted_mean(cases, case => (predict(case) - F64(Int(case.happened))).powi(2))
}

test "each part matches its definition" (samples: Samples) {
  cases = cases_of(samples)
  curve = reliability_curve(cases)
  base_rate = share_that_happened(cases)
  stated = mean_error(cases, case => case.prediction)
  pooled =
    mean_error(cases, case => curve.filter(pool => pool.highest >= case.prediction)[0].frequency)
  constant = mean_error(cases, _ => base_rate)

  scores = decompose(cases)
  expect scores.base_rate == base_rate
  expect scores.squared_error.is_near(stated, tolerance)
  expect scores.miscalibration.is_near(stated - pooled, tolerance)
  expect scores.discrimination.is_near(constant - pooled, tolerance)
  expect scores.uncertainty.is_near(constant, tolerance)
}

test "the parts add up, and none is negative, even for extreme numbers" (samples: WildSamples) {
  scores = decompose(wild_cases_of(samples))
  expect scores.miscalibration >= 0.0 and scores.discrimination >= 0.0 and scores.uncertainty >= 0.0
  parts = scores.miscalibration - scores.discrimination + scores.uncertainty
  expect parts.is_near(scores.squared_error, tolerance)
}
