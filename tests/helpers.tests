// What several files of tests share. The arithmetic here is the tests' own, so it mustn't call the
// package's, or one slip would change both.
import calibration { Case, Correction, Options, Probability, Row, Verdict, fit_correction }
import json { Json }
import ./samples { rescaled }

// How far rounding may take a number from 0 to 1 off its exact value.
pub const last_digits = 1e-15

// Returns the cases of a pool, a row or a range.
pub fn cases_between(cases: [Case], lowest: F64, highest: F64) -> List<Case> {
  cases.filter(case => lowest <= case.prediction <= highest)
}

// Weights become shares first, since a tiny weight times a tiny value would be lost.
pub fn weighted_mean(cases: [Case], value: fn(Case) -> F64) -> F64 {
  total = cases.sum(case => case.weight)
  cases.sum(case => case.weight / total * value(case))
}

pub fn stated_mean(cases: [Case]) -> F64 { weighted_mean(cases, case => case.prediction) }

// For whole weights this rounds only once, unlike `weighted_mean`, so it can be compared exactly.
pub fn share_that_happened(cases: [Case]) -> F64 {
  cases.filter(case => case.happened).sum(case => case.weight) / cases.sum(case => case.weight)
}

// Fits a table to some cases and judges it on others, with every weight multiplied by `factor`.
pub fn held_out_verdict(fitting: [Case], judging: [Case], factor: F64 = 1.0) -> Verdict {
  options = Options { hold_out: :last(judging.size) }
  fit_correction(rescaled(fitting + judging, factor), options).trial.verdict
}

pub fn row(lowest: Probability, highest: Probability, corrected: Probability) -> Row {
  Row { lowest, highest, corrected }
}

data Saved { rows: List<Row> }

Saved is Json

pub fn restored_from_json(correction: Correction) -> Correction {
  text = json.encode(Saved { rows: correction.rows })
  Correction.from_rows(json.decode<Saved>(text).rows)
}
