// Lets every case judge a correction, by fitting one for each fold to all the other folds.
import ./cases { Case, are_valid }
import ./chance { Simulation }
import ./correction { Correction }
import ./dealing { InvalidFolds, deal, group }
import ./fitting { fit, select }
import ./options { FoldOptions, InvalidOptions }
import ./trial { Trial, judge_in_groups, measure }

// The correction is fitted to all the other folds. The count and the errors are of this one.
pub data Fold { correction: Correction, count: Int, error_before: F64, error_after: F64 }

// A case's fold, and its prediction as that fold's table corrects it.
pub data FoldedCase { fold: Int, corrected: F64 }

pub data FoldedCorrection {
  folds: List<Fold>,
  // These are in the caller's order.
  cases: List<FoldedCase>,
  // How the folds' tables did, over all the cases.
  trial: Trial,
  // This is fitted to all the cases, for future predictions. It wasn't itself judged.
  final_correction: Correction,
}

pub fn fit_and_judge(cases: [Case], options: FoldOptions, labels: [Int]?) -> FoldedCorrection
    fails InvalidOptions | InvalidFolds {
  proved require are_valid(cases)

  simulation = Simulation(options.for_simulation())
  groups = group(cases.size, labels)
  fold_of_case = deal(groups, options.folds, options.dealing, options.seed)
  folds = List.filled_by(options.folds, fold => fit_fold(cases, fold_of_case, fold))
  corrected = List.filled_by(cases.size, at => {
    folds[fold_of_case[at]].correction.look_up(cases[at].prediction)
  })

  FoldedCorrection {
    folds,
    cases: List.filled_by(cases.size, at => FoldedCase {
      fold: fold_of_case[at],
      corrected: corrected[at],
    }),
    trial: judge_in_groups(cases, corrected, groups, simulation),
    final_correction: fit(cases),
  }
}

fn fit_fold(cases: [Case], fold_of_case: [Int], fold: Int) -> Fold {
  is_held_out = fold_of_case.map(other => other == fold)
  correction = fit(select(cases, is_held_out, false))
  own = select(cases, is_held_out, true)
  effect = measure(own, own.map(case => correction.look_up(case.prediction)))
  Fold {
    correction,
    count: own.size,
    error_before: effect.error_before,
    error_after: effect.error_after,
  }
}
