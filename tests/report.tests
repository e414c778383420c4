// The report as a whole, and its p-value.
import calibration {
  InvalidCases, InvalidOptions, Options, check, decompose, fit_correction, reliability_curve,
}
import ./helpers { few_rounds }
import ./samples { WildSamples, drawn, hit, miss, wild_cases_of }

test "a report repeats, agrees with the other calls, and has rising bands" (samples: WildSamples) {
  cases = wild_cases_of(samples)
  report = check(cases, few_rounds)
  expect report.curve == reliability_curve(cases) and report.scores == decompose(cases)
  expect report.fitted == fit_correction(cases, few_rounds)
  expect report == check(cases, few_rounds)
  expect report.bands.all(band => 0.0 <= band.low <= band.high <= 1.0)
  expect report.bands.map(band => band.low).is_sorted()
  expect report.bands.map(band => band.high).is_sorted()
}

test "check refuses what the other calls do" {
  expect check([hit(0.5), hit(F64.nan())]) fails InvalidCases.bad_prediction(1)
  expect check([hit(0.5)]) fails InvalidOptions.bad_hold_out
  expect check([hit(0.5), miss(0.5)], Options { rounds: 10 }) fails InvalidOptions.too_few_rounds
}

test "the default options are those in README.md" {
  expect Options {}
    == Options { hold_out: :random_share(0.25), significance: 0.05, rounds: 999, seed: 0 }
}

test "a simulated score ties with the real one within 1e-7 of its size, however small that is" {
  // Honest predictions miss the heavier case 10% of the time, and just the lighter one 9%. The two
  // scores differ by 2.5 times the extra weight, as a share of their size.
  certain = hit(1.0, each(1.0, 1e9))
  for (extra, expected) in [(1e-7, 0.1), (2e-8, 0.19)] {
    report = check([miss(0.9, 1.0 + extra), hit(0.9), certain], Options { rounds: 3999 })
    expect report.miscalibration_p_value.is_near(expected, 0.02)
  }
}

test "honest predictions are outside the bands, or called miscalibrated, about as often as allowed" {
  var outside = 0, total = 0, miscalibrated = 0
  for seed in 0..200 {
    report =
      check(drawn(seed, 60, chance => chance), Options { significance: 0.2, rounds: 19, seed })
    outside += report.bands.count(band => not (band.low <= band.frequency <= band.high))
    total += report.bands.size
    if report.miscalibration_p_value <= 0.2 { miscalibrated += 1 }
  }

  // Ties at 0 and 1 count as inside, so the first share is a little under 20%.
  expect 0.1 <= F64(outside) / F64(total) <= 0.22
  expect 25 <= miscalibrated <= 55
}
