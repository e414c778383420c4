// Each pool becomes a row. Whichever rules move it, its value lies between how often its cases
// happened and what they stated.
import calibration { Case, Row, fit_correction }
import ../helpers { cases_between, row, share_that_happened, stated_mean, table_for }
import ../samples {
  Samples, WildSamples, any_factor, cases_of, repeated, rescaled, wild_cases_of, wild_predictions,
  with_lopsided_ends,
}

test "the correction follows the reliability curve" {
  expect table_for(repeated(0.1, 3, 10) + repeated(0.9, 7, 10)).rows
    == [row(0.1, 0.1, 0.3), row(0.9, 0.9, 0.7)]
}

test "a fitted correction keeps order and range, even for extreme numbers" (samples: WildSamples) {
  correction = fit_correction(wild_cases_of(samples)).correction
  corrected = wild_predictions.map(prediction => correction.apply(prediction))
  expect corrected.is_sorted() and corrected.all(value => 0.0 <= value <= 1.0)
}

// Nothing in a row's cases speaks for a value beyond both what happened and what they stated.
fn expect_rows_between(cases: [Case]) {
  for Row { lowest, highest, corrected } in table_for(cases).rows {
    own = cases_between(cases, lowest, highest)
    observed = share_that_happened(own)
    stated = stated_mean(own)
    rounding = 1e-14 * corrected + 1e-300
    expect min(observed, stated) - rounding <= corrected <= max(observed, stated) + rounding
  }
}

test "a row is between what happened and what was stated" (samples: Samples) {
  expect_rows_between(cases_of(samples))
}

test "a row is between what happened and what was stated, for extreme numbers" (
  samples: WildSamples,
) {
  expect_rows_between(wild_cases_of(samples))
}

test "a row is between what happened and what was stated, with lopsided ends at any scale" (
  seed: Int,
) {
  cases = with_lopsided_ends(seed)
  for factor in [1.0, any_factor(seed), 5e-324, 1e287] {
    expect_rows_between(rescaled(cases, factor))
  }
}
