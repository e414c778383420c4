// Lets every case judge a correction, by fitting one for each fold to all the other folds.
import ./cases { Case, are_valid }
import ./chance { Simulation }
import ./correction { Correction }
import ./dealing { InvalidFolds, are_one_each, deal, fills, group, group_count, keeps_together }
import ./fitting { fit, select }
import ./options { FoldOptions, InvalidOptions }
import ./trial { Trial, judge_in_groups, measure }

// The correction is fitted to all the other folds. The count and the errors are of this one.
pub data Fold { correction: Correction, count: Int, error_before: F64, error_after: F64 }

// A case's fold, and its prediction as that fold's table corrects it.
pub data FoldedCase { fold: Int, corrected: F64 }

pub data FoldedCorrection {
  folds: List<Fold>,
  // These are in the caller's order.
  cases: List<FoldedCase>,
  // How the folds' tables did, over all the cases.
  trial: Trial,
  // This is fitted to all the cases, for future predictions. It wasn't itself judged.
  final_correction: Correction,
}

pub fn fit_and_judge(cases: [Case], options: FoldOptions, labels: [Int]?) -> FoldedCorrection
    fails InvalidOptions | InvalidFolds {
  proved require are_valid(cases)
  claim succeeds
    == (are_one_each(labels, cases.size) and options.suit(group_count(labels, cases.size)))
  claim if succeeds { result.splits(cases.size, options.folds, labels) }
  claim if succeeds { result.corrects(cases) }
  claim if succeeds {
    identical(
      result.fold_of_case(),
      deal(group(cases.size, labels), options.folds, options.dealing, options.seed),
    )
  }

  claim if succeeds {
    every number, fold in result.folds {
      identical(fold.correction, fit(select(cases, result.is_in(number), false)))
    }
  }

  claim if succeeds {
    result.trial.count == cases.size and result.trial.agrees_with_its_errors()
  }

  simulation = Simulation(options.for_simulation())
  groups = group(cases.size, labels)
  fold_of_case = deal(groups, options.folds, options.dealing, options.seed)
  tables = List.filled_by(options.folds, fold => fit_to_others(cases, fold_of_case, fold))
  corrected =
    List.filled_by(cases.size, at => tables[fold_of_case[at]].look_up(cases[at].prediction))

  var folds = List<Fold>()
  for fold, correction in take tables {
    folds.push(measure_fold(correction, cases, corrected, fold_of_case, fold))
  }

  folded = FoldedCorrection {
    folds,
    cases: List.filled_by(cases.size, at => FoldedCase {
      fold: fold_of_case[at],
      corrected: corrected[at],
    }),
    trial: judge_in_groups(cases, corrected, groups, simulation),
    final_correction: fit(cases),
  }

  prove identical(folded.fold_of_case(), fold_of_case)
  prove every number in 0..options.folds {
    folded.is_in(number).count(is_in => is_in == false) > 0
  } by {
    // There's always another fold to fit to.
    prove fold_of_case.has(if number == 0 { 1 } else { 0 })
    prove folded.is_in(number).has(false)
  }

  folded
}

fn fit_to_others(cases: [Case], fold_of_case: [Int], fold: Int) -> Correction {
  proved require are_valid(cases) and fold_of_case.size == cases.size
  proved require any other in fold_of_case { other != fold }
  claim identical(result, fit(select(cases, fold_of_case.map(other => other == fold), false)))

  fit(select(cases, fold_of_case.map(other => other == fold), false))
}

// `corrected` has every case's prediction as its own fold's table corrects it.
fn measure_fold(
  take correction: Correction,
  cases: [Case],
  corrected: [F64],
  fold_of_case: [Int],
  fold: Int,
) -> Fold {
  proved require fold_of_case.size == cases.size == corrected.size
  claim identical(result.correction, old correction)
  claim result.count == fold_of_case.count(other => other == fold)

  var own = List<Case>(), own_corrected = List<F64>()
  for at, other in fold_of_case {
    if other != fold { continue }
    own.push(cases[at])
    own_corrected.push(corrected[at])
  }

  effect = measure(own, own_corrected)
  Fold {
    correction,
    count: own.size,
    error_before: effect.error_before,
    error_after: effect.error_after,
  }
}

pub spec fn FoldedCorrection.fold_of_case(self) -> [Int] { @cases.map(case => case.fold) }

pub spec fn FoldedCorrection.is_in(self, fold: Int) -> [Bool] {
  @fold_of_case().map(other => other == fold)
}

// Each case is in one fold, with its whole group. No fold is empty, and each counts its own cases.
pub spec fn FoldedCorrection.splits(self, total: Int, folds: Int, labels: [Int]?) -> Bool {
  @cases.size == total
    and @folds.size == folds
    and fills(@fold_of_case(), folds)
    and keeps_together(@fold_of_case(), labels)
    and every number, fold in @folds {
      fold.count == @fold_of_case().count(other => other == number)
    }
}

// Each case's prediction is corrected by the table of its own fold.
pub spec fn FoldedCorrection.corrects(self, given: [Case]) -> Bool {
  @cases.size == given.size and every at, case in @cases {
    0 <= case.fold < @folds.size
      and @folds[case.fold].correction.apply(given[at].prediction) returns corrected
      and corrected == case.corrected
  }
}
