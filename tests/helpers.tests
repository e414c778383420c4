// What several files of tests share. The arithmetic here is the tests' own, so it mustn't call the
// package's, or one slip would change both.
import calibration {
  Case, Correction, FoldOptions, Options, Probability, Row, Verdict, fit_correction, fit_in_folds,
}
import json { Json }
import ./samples { hit, rescaled }

// How far rounding may take a number from 0 to 1 off its exact value.
pub const last_digits = 1e-15

// The fewest that the default significance allows.
pub const few_rounds = Options { rounds: 39 }

// Wide significance puts the limits where the real frequencies often are.
pub const touchy = Options { significance: 0.5, rounds: 39 }

// Returns the cases of a pool, a row or a range.
pub fn cases_between(cases: [Case], lowest: F64, highest: F64) -> List<Case> {
  cases.filter(case => lowest <= case.prediction <= highest)
}

// Weights become shares first, since a tiny weight times a tiny value would be lost.
pub fn weighted_mean(cases: [Case], value: fn(Case) -> F64) -> F64 {
  total = cases.sum(case => case.weight)
  cases.sum(case => case.weight / total * value(case))
}

pub fn stated_mean(cases: [Case]) -> F64 { weighted_mean(cases, case => case.prediction) }

// For whole weights this rounds only once, unlike `weighted_mean`, so it can be compared exactly.
pub fn share_that_happened(cases: [Case]) -> F64 {
  cases.filter(case => case.happened).sum(case => case.weight) / cases.sum(case => case.weight)
}

// Fits a table to some cases and judges it on others, with every weight multiplied by `factor`.
pub fn held_out_verdict(fitting: [Case], judging: [Case], factor: F64 = 1.0) -> Verdict {
  options = Options { hold_out: :last(judging.size) }
  fit_correction(rescaled(fitting + judging, factor), options).trial.verdict
}

pub fn row(lowest: Probability, highest: Probability, corrected: Probability) -> Row {
  Row { lowest, highest, corrected }
}

// Returns the table that's fitted to exactly these cases. It has to be the same whether they're
// what a hold-out leaves, or all the cases of a call in folds.
pub fn table_for(cases: [Case]) -> Correction {
  tested = fit_correction(cases + [hit(0.5)], Options { hold_out: :last(1), rounds: 39 })
  if cases.size > 1 {
    folded = fit_in_folds(cases, FoldOptions { folds: 2, rounds: 39 })
    expect folded.final_correction.rows == tested.correction.rows
  }

  tested.correction
}

// Returns the final table, each fold's and the held-out trial's, with the cases that fitted them.
pub fn every_table(cases: [Case]) -> List<(Correction, List<Case>)> {
  folded = fit_in_folds(cases, FoldOptions { folds: 2, rounds: 39 })
  tested = fit_correction(cases, few_rounds)
  [
    (folded.final_correction, copy cases),
    (folded.folds[0].correction, those(cases, at => folded.cases[at].fold != 0)),
    (folded.folds[1].correction, those(cases, at => folded.cases[at].fold != 1)),
    (tested.correction, those(cases, at => not tested.is_held_out[at])),
  ]
}

fn those(cases: [Case], is_wanted: fn(Int) -> Bool) -> List<Case> {
  List.filled_by(cases.size, at => at).filter(at => is_wanted(at)).map(at => cases[at])
}

// Returns the lowest and the highest prediction of each row.
pub fn row_ends(rows: [Row]) -> List<(F64, F64)> {
  rows.map(one => (F64(one.lowest), F64(one.highest)))
}

// The table has just these rows, apart from their values' last digits, and corrects by them.
pub fn expect_rows(correction: Correction, expected: [Row]) {
  expect row_ends(correction.rows) == row_ends(expected)
  for at, found in correction.rows {
    expect found.corrected.is_near(expected[at].corrected, last_digits * expected[at].corrected)
    expect correction.apply(found.lowest) == found.corrected
    expect correction.apply(found.highest) == found.corrected
  }
}

data Saved { rows: List<Row> }

Saved is Json

pub fn restored_from_json(correction: Correction) -> Correction {
  text = json.encode(Saved { rows: correction.rows })
  Correction.from_rows(json.decode<Saved>(text).rows)
}
