// The bands: where they are, and what their limits say.
import calibration { Options, check }
import ./helpers { few_rounds }
import ./samples { drawn, hit, miss, repeated }

test "for one prediction, the band is the binomial's" {
  // Of 100 events at 70%, the 2.5th percentile is 61 and the 97.5th is 79.
  report = check(repeated(0.7, 65, 100), Options { rounds: 3999 })
  expect report.bands.size == 1
  band = report.bands[0]
  expect band.prediction == 0.7 and band.frequency == 0.65
  expect band.low.is_near(0.61, 0.011) and band.high.is_near(0.79, 0.011)

  // The chance of at most 65 is 0.163, and so is that of at least 75. Both ends tie with the real
  // outcomes, and have to count.
  expect report.miscalibration_p_value.is_near(0.326, 0.02)
}

test "a band isn't widened by how its significance rounds" {
  // 0.58 of 100 is 29 at each end, and so is 0.581, but in floats the first is just under that.
  cases = drawn(1, 50, _ => 0.5)
  expect check(cases, Options { significance: 0.58, rounds: 99 }).bands
    == check(cases, Options { significance: 0.581, rounds: 99 }).bands
}

test "a heavy case is one draw of chance, and not many" {
  band = check(repeated(0.5, 50, 100) + [hit(0.5, 900.0)]).bands[0]
  expect band.low < 0.05 and band.high > 0.95
}

test "chance can't explain a certain prediction that was wrong" {
  report = check([hit(0.0), miss(0.0), hit(1.0)])
  expect report.bands.map(band => (band.frequency, band.low, band.high))
    == [(0.5, 0.0, 0.0), (1.0, 1.0, 1.0)]
  expect report.miscalibration_p_value == 0.001
}

test "predictions in whole percents each get a band" {
  cases = List.filled_by(101, percent => hit(F64(percent) / 100.0))
  crowded = cases + repeated(0.5, 500, 1000)
  expect check(crowded, few_rounds).bands.map(band => band.prediction)
    == cases.map(case => case.prediction)
}

test "bands cover both the crowded and the sparse parts of the scale" {
  rare = List.filled_by(2000, at => miss(F64(at) / 1e6))
  points =
    check(rare + [hit(0.3), hit(0.6), hit(0.601)], few_rounds).bands.map(band => band.prediction)
  expect points.size == 103
  expect points[0] == 0.0 and points.last_items(3) == [0.3, 0.6, 0.601]
}
