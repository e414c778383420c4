// Laws about two calls, or about some inputs. This file is only here for its proofs, and users
// can't import it.
import ./calibration { Case, FoldOptions, Options, fit_correction, fit_in_folds, reliability_curve }
import ./src/cases { in_prediction_order }
import ./src/fitting { side }
import ./src/pools { are_whole, whole_pools_are_exact }
import ./src/rounding { max_whole, whole }

// With whole weights, such as the default, a pool's weights are exactly those of its own cases.
pub proof fn whole_weights_give_exact_pools(cases: [Case]) {
  require are_whole(cases)

  claim if reliability_curve(cases) returns curve {
    every pool in curve {
      pool.is_exact_for(cases.filter(case => pool.covers(case.prediction)))
    }
  }

  if reliability_curve(cases) returns curve {
    whole_pools_are_exact(curve, in_prediction_order(cases), cases)
  }
}

// So that law covers every list of cases that are given no weights.
pub proof fn default_weights_are_whole(cases: [Case]) {
  require cases.size <= max_whole, every case in cases { identical(case.weight, 1.0) }
  claim are_whole(cases)

  prove every case in cases { whole(case.weight) == 1 }
  prove cases.sum(case => whole(case.weight)) == cases.size
}

// Cases that are used to judge a correction never help to fit it.
pub proof fn held_out_cases_never_help_to_fit(a: [Case], b: [Case], options: Options) {
  require a.size == b.size

  claim if fit_correction(a, options) returns first and fit_correction(b, options) returns second {
    first.is_held_out == second.is_held_out
  }

  claim if fit_correction(a, options) returns first and fit_correction(b, options) returns second {
    if agree(a, b, first.is_held_out, false) { identical(first.correction, second.correction) }
  }

  if fit_correction(a, options) returns first { same_side(a, b, first.is_held_out, false, a.size) }
}

// The cases that fit a correction reach its trial only through the correction itself.
pub proof fn only_held_out_cases_judge(a: [Case], b: [Case], options: Options) {
  require a.size == b.size

  claim if fit_correction(a, options) returns first and fit_correction(b, options) returns second {
    if agree(a, b, first.is_held_out, true) and identical(first.correction, second.correction) {
      identical(first.trial, second.trial)
    }
  }

  if fit_correction(a, options) returns first { same_side(a, b, first.is_held_out, true, a.size) }
}

// Predictions, outcomes and weights have no say in the dealing.
pub proof fn cases_have_no_say_in_dealing(
  a: [Case],
  b: [Case],
  options: FoldOptions,
  labels: [Int]?,
) {
  require a.size == b.size

  claim if fit_in_folds(a, options, labels) returns first
      and fit_in_folds(b, options, labels) returns second {
    first.fold_of_case() == second.fold_of_case()
  }
}

// A fold's cases never help to fit the table that they judge.
pub proof fn a_fold_never_helps_to_fit_its_table(
  a: [Case],
  b: [Case],
  options: FoldOptions,
  labels: [Int]?,
  fold: Int,
) {
  require a.size == b.size, 0 <= fold < options.folds

  claim if fit_in_folds(a, options, labels) returns first
      and fit_in_folds(b, options, labels) returns second {
    if every at, case in first.cases { case.fold == fold or identical(a[at], b[at]) } {
      identical(first.folds[fold].correction, second.folds[fold].correction)
    }
  }

  // Both calls deal alike, so they fit this fold's table to the same cases.
  cases_have_no_say_in_dealing(a, b, options, labels)
  if fit_in_folds(a, options, labels) returns first {
    same_side(a, b, first.is_in(fold), false, a.size)
  }
}

// The two lists have the same held-out cases, or the same other cases.
spec fn agree(a: [Case], b: [Case], is_held_out: [Bool], wanted: Bool) -> Bool {
  a.size == b.size == is_held_out.size
    and every at in 0..a.size { is_held_out[at] != wanted or identical(a[at], b[at]) }
}

proof fn same_side(a: [Case], b: [Case], is_held_out: [Bool], wanted: Bool, end: Int) {
  claim if agree(a, b, is_held_out, wanted) {
    identical(side(a, is_held_out, wanted, end), side(b, is_held_out, wanted, end))
  }

  if end > 0 { same_side(a, b, is_held_out, wanted, end - 1) }
}
