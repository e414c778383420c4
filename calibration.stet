// Checks whether events that were given a 70% chance happen about that often.

pub module

import ./src/bands
import ./src/cases as input
import ./src/correction as correcting
import ./src/dealing
import ./src/fitting
import ./src/folds
import ./src/options as choices
import ./src/pools as pooling
import ./src/ranges
import ./src/report as reporting
import ./src/scores as scoring
import ./src/trial

pub type Probability = input.Probability

pub type Case = input.Case
pub type InvalidCases = input.InvalidCases
pub type Pool = pooling.Pool
pub type Scores = scoring.Scores
pub type Correction = correcting.Correction
pub type Row = correcting.Row
pub type InvalidRows = correcting.InvalidRows
pub type NotAProbability = correcting.NotAProbability
pub type TestedCorrection = fitting.TestedCorrection
pub type Trial = trial.Trial
pub type Verdict = trial.Verdict
pub type Report = reporting.Report
pub type Band = bands.Band
pub type Range = ranges.Range
pub type Options = choices.Options
pub type HoldOut = choices.HoldOut
pub type InvalidOptions = choices.InvalidOptions
pub type FoldedCorrection = folds.FoldedCorrection
pub type Fold = folds.Fold
pub type FoldedCase = folds.FoldedCase
pub type FoldOptions = choices.FoldOptions
pub type Dealing = choices.Dealing
pub type InvalidFolds = dealing.InvalidFolds

// Returns all that the package can say about these cases. Most of its time goes to simulation, so
// if you need just the curve, the scores or the correction, call the function for that.
pub fn check(cases: [Case], options: Options = Options {}) -> Report
    fails InvalidCases | InvalidOptions {
  claim succeeds == (cases.size > 0 and input.are_valid(cases) and options.suit(cases.size))
  claim if succeeds {
    pooling.rises(result.curve) and pooling.partitions(result.curve, cases)
  }

  claim if succeeds {
    pooling.weighs(result.curve, input.in_prediction_order(cases))
  }

  claim if succeeds { bands.follow(result.bands, result.curve, cases) }

  claim if succeeds {
    every band in result.bands { band.is_clear_cut() }
  }

  claim if succeeds {
    every range in result.overconfident { range.overstates() }
  }

  claim if succeeds {
    every range in result.underconfident { not range.overstates() }
  }

  claim if succeeds { identical(result.fitted, fit_correction(cases, options)) }

  input.validate(cases)
  reporting.report(cases, options)
}

// Returns how often the events happened, by prediction, as pools whose frequencies rise.
pub fn reliability_curve(cases: [Case]) -> List<Pool> fails InvalidCases {
  claim never panics except [pooling.frequency_of]
  claim succeeds == (cases.size > 0 and input.are_valid(cases))
  claim if succeeds { pooling.rises(result) and pooling.partitions(result, cases) }
  claim if succeeds { pooling.weighs(result, input.in_prediction_order(cases)) }

  input.validate(cases)
  pooling.pool_sorted(input.in_prediction_order(cases))
}

// Divides the squared error into miscalibration, discrimination and uncertainty.
pub fn decompose(cases: [Case]) -> Scores fails InvalidCases {
  claim never panics except [pooling.frequency_of]
  claim succeeds == (cases.size > 0 and input.are_valid(cases))

  input.validate(cases)
  sorted = input.in_prediction_order(cases)
  scoring.score(sorted, pooling.pool_sorted(sorted))
}

// Holds some cases out, fits a correction to the rest, and judges it on those that were held out.
pub fn fit_correction(cases: [Case], options: Options = Options {}) -> TestedCorrection
    fails InvalidCases | InvalidOptions {
  claim never panics except [pooling.frequency_of]
  claim succeeds == (cases.size > 0 and input.are_valid(cases) and options.suit(cases.size))
  claim if succeeds {
    fitting.splits(result.is_held_out, cases.size, options.hold_out)
  }

  claim if succeeds {
    result.trial.count == result.is_held_out.count(is_held => is_held)
  }

  claim if succeeds { result.trial.agrees_with_its_errors() }

  input.validate(cases)
  fitting.fit_and_judge(cases, options)
}

// Deals the cases into folds, and has each fold judge a correction that's fitted to the others.
// `labels` has a number for each case, and cases with the same one are kept together.
pub fn fit_in_folds(
  cases: [Case],
  options: FoldOptions = FoldOptions {},
  labels: [Int]? = none,
) -> FoldedCorrection fails InvalidCases | InvalidOptions | InvalidFolds {
  claim never panics except [pooling.frequency_of]
  claim succeeds
    == (cases.size > 0
      and input.are_valid(cases)
      and dealing.are_one_each(labels, cases.size)
      and options.suit(dealing.group_count(labels, cases.size)))
  claim if succeeds { result.splits(cases.size, options.folds, labels) }
  claim if succeeds { result.corrects(cases) }
  claim if succeeds {
    result.trial.count == cases.size and result.trial.agrees_with_its_errors()
  }

  input.validate(cases)
  folds.fit_and_judge(cases, options, labels)
}
