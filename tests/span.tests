// Applying a table only within its span.
import calibration { Correction, FoldOptions, NotAProbability, fit_correction, fit_in_folds }
import ./helpers { last_digits, restored_from_json, row, row_ends, table_for }
import ./samples { WildSamples, repeated, wild_cases_of, wild_predictions }

fn two_rows() -> Correction {
  Correction.from_rows([row(0.2, 0.3, 0.25), row(0.6, 0.7, 0.5)])
}

fn calm_season() -> Correction {
  table_for(repeated(0.1, 50, 1000) + repeated(0.3, 200, 1000))
}

fn one_row() -> Correction { table_for(repeated(0.9, 140, 200)) }

fn expect_both_ways(correction: Correction, prediction: F64, corrected: F64) {
  expect correction.apply(prediction).is_near(corrected, last_digits)
  expect correction.apply_within_span(prediction).bits() == correction.apply(prediction).bits()
}

fn expect_left_alone(correction: Correction, prediction: F64) {
  expect correction.apply_within_span(prediction).bits() == prediction.bits()
}

test "a calm season's table doesn't overrule a storm, whether it's fresh or restored" {
  for correction in [calm_season(), Correction.from_rows(calm_season().rows)] {
    expect_both_ways(correction, 0.1, 0.05)
    expect_both_ways(correction, 0.2, 0.125)
    expect_both_ways(correction, 0.3, 0.2)
    expect_left_alone(correction, 0.9)
    expect_left_alone(correction, 0.01)
    expect correction.apply(0.9).is_near(0.2, last_digits)
    expect correction.apply(0.01).is_near(0.05, last_digits)
  }
}

test "the span includes its ends and the gaps between rows" {
  expect_both_ways(two_rows(), 0.2, 0.25)
  expect_both_ways(two_rows(), 0.45, 0.375)
  expect_both_ways(two_rows(), 0.7, 0.5)
}

test "a prediction outside the span comes back as it was, however near it is" {
  expect_left_alone(two_rows(), each(-0.0, 0.0, 0.1999, 0.2.nextafter(0.0)))
  expect_left_alone(two_rows(), each(0.7000000000000001, 0.7001, 1.0))
}

test "a span can be a single prediction" {
  correction = one_row()
  expect row_ends(correction.rows) == [(0.9, 0.9)]
  expect_both_ways(correction, 0.9, 0.7)
  for prediction in [0.95, 0.2] {
    expect_left_alone(correction, prediction)
    expect correction.apply(prediction).is_near(0.7, last_digits)
  }
}

test "nothing is outside a span from 0 to 1" {
  correction = Correction.from_rows([row(0.0, 0.4, 0.1), row(0.5, 1.0, 0.8)])
  expect_both_ways(correction, 0.0, 0.1)
  expect_both_ways(correction, 0.45, 0.45)
  expect_both_ways(correction, 1.0, 0.8)
}

test "what isn't a probability is refused both ways" {
  prediction = each(-0.1, 1.1, F64.infinity(), F64.nan())
  expect two_rows().apply(prediction) fails NotAProbability {}
  expect two_rows().apply_within_span(prediction) fails NotAProbability {}
}

test "folds are still corrected and judged by tables that stay flat beyond their rows" {
  cases = repeated(0.2, 2, 10) + repeated(0.9, 7, 10)
  folded = fit_in_folds(cases, FoldOptions { folds: 2, dealing: :in_order })
  expect folded.cases[0].corrected.is_near(0.7, last_digits)
  expect folded.cases[19].corrected.is_near(0.2, last_digits)
  expect folded.trial.error_before.is_near(0.205, last_digits)
  expect folded.trial.error_after.is_near(0.435, last_digits)
  expect_left_alone(folded.folds[0].correction, 0.2)
  expect_left_alone(folded.folds[1].correction, 0.9)
}

test "a prediction below the span never comes out above the first row's value" {
  expect_both_ways(calm_season(), each(0.05.nextafter(1.0), 0.09, 0.1.nextafter(0.0)), 0.05)
  expect_left_alone(calm_season(), each(0.05.nextafter(0.0), 0.05))
  expect_both_ways(one_row(), 0.8, 0.7)
}

test "a prediction above the span never comes out below the last row's value" {
  correction = Correction.from_rows([row(0.4, 0.6, 0.8)])
  expect_both_ways(correction, each(0.6.nextafter(1.0), 0.7, 0.8.nextafter(0.0)), 0.8)
  expect_left_alone(correction, each(0.8, 0.8.nextafter(1.0), 0.9))
}

test "a zero keeps its sign beside a row that corrects to zero" {
  correction = Correction.from_rows([row(0.1, 0.2, each(0.0, -0.0))])
  expect_left_alone(correction, each(0.0, -0.0))
}

// Returns extreme predictions, and those at and beside each number in the table, in rising order.
fn telling_predictions(correction: Correction) -> List<F64> {
  var predictions = copy wild_predictions
  for each_row in correction.rows {
    for number in [F64(each_row.lowest), F64(each_row.highest), F64(each_row.corrected)] {
      predictions.extend([number.nextafter(0.0), number, number.nextafter(1.0)])
    }
  }

  predictions.sorted_by(prediction => prediction)
}

test "order and range are kept across the span's ends, for extreme numbers" (samples: WildSamples) {
  correction = fit_correction(wild_cases_of(samples)).correction
  answers =
    telling_predictions(correction).map(prediction => correction.apply_within_span(prediction))
  expect answers.is_sorted() and answers.all(answer => 0.0 <= answer <= 1.0)
}

test "a table that's saved as JSON and restored gives the same answers" (samples: WildSamples) {
  saved = fit_correction(wild_cases_of(samples)).correction
  restored = restored_from_json(saved)
  for prediction in telling_predictions(saved) {
    expect restored.apply(prediction).bits() == saved.apply(prediction).bits()
    expect restored.apply_within_span(prediction).bits()
      == saved.apply_within_span(prediction).bits()
  }
}
