import calibration {
  Case, FoldOptions, FoldedCorrection, InvalidCases, InvalidFolds, InvalidOptions, Verdict,
  fit_in_folds,
}
import ./helpers { expect_rows, last_digits, row }
import ./samples { hit, repeated, rescaled }

fn in_order(cases: [Case], folds: Int, labels: [Int]? = none) -> FoldedCorrection {
  fit_in_folds(cases, FoldOptions { folds, dealing: :in_order }, labels)
}

fn blocks(count: Size, block: fn(Int) -> List<Case>) -> List<Case> {
  List.filled_by(count, block).flat_map(same => same)
}

// Returns labels that put each `size` cases in a row into a group.
fn in_blocks(cases: [Case], size: Int) -> List<Int> { List.filled_by(cases.size, at => at / size) }

fn expect_near(found: [F64], expected: [F64]) {
  expect found.size == expected.size
  for at, number in found { expect number.is_near(expected[at], last_digits) }
}

fn expect_errors(folded: FoldedCorrection, before: F64, after: F64) {
  expect_near([folded.trial.error_before, folded.trial.error_after], [before, after])
}

fn two_halves(later_weight: F64) -> List<Case> {
  repeated(0.2, 2, 10)
    + repeated(0.9, 7, 10)
    + rescaled(repeated(0.2, 3, 10) + repeated(0.9, 6, 10), later_weight)
}

fn expect_folds_of_two_halves(folded: FoldedCorrection) {
  expect folded.folds.map(fold => fold.count) == [20, 20] and folded.trial.count == 40
  expect_rows(folded.folds[0].correction, [row(0.2, 0.2, 0.3), row(0.9, 0.9, 0.6)])
  expect_rows(folded.folds[1].correction, [row(0.2, 0.2, 0.2), row(0.9, 0.9, 0.7)])
  expect_near(folded.folds.map(fold => fold.error_before), [0.205, 0.275])
  expect_near(folded.folds.map(fold => fold.error_after), [0.195, 0.235])
  expect folded.cases.map(case => case.fold) == List.filled_by(40, at => at / 20)
  corrected = List.filled_by(40, at => [0.3, 0.6, 0.2, 0.7][at / 10])
  expect_near(folded.cases.map(case => case.corrected), corrected)
}

test "each fold judges a table that's fitted to the other, and the final one is fitted to both" {
  folded = in_order(two_halves(1.0), 2)
  expect_folds_of_two_halves(folded)
  expect_errors(folded, 0.24, 0.215)
  expect folded.trial.verdict == :unclear
  expect_rows(folded.final_correction, [row(0.2, 0.2, 0.25), row(0.9, 0.9, 0.65)])
}

test "the errors over all the cases, and the final table, go by the weights" {
  folded = in_order(rescaled(two_halves(3.0), each(1.0, 0.1)), 2)
  expect_folds_of_two_halves(folded)
  expect_errors(folded, 0.2575, 0.225)
  expect_rows(folded.final_correction, [row(0.2, 0.2, 0.275), row(0.9, 0.9, 0.625)])
}

test "a fold has its own errors, however little it weighs beside another" {
  cases = two_halves(1.0)
  expect_folds_of_two_halves(
    in_order(rescaled(cases[..20], 5e-324) + rescaled(cases[20..], 1e290), 2)
  )
}

test "a correction helps if many groups agree, and four are too few" {
  cases = blocks(20, _ => repeated(0.2, 20, 100) + repeated(0.9, 70, 100))
  unlabeled = in_order(cases, 4)
  by_block = in_order(cases, 4, in_blocks(cases, 200))
  by_five_blocks = in_order(cases, 4, in_blocks(cases, 1000))
  expect unlabeled.trial.verdict == :helps and by_block.trial.verdict == :helps
  expect by_five_blocks.trial.verdict == :unclear
  for folded in [unlabeled, by_block, by_five_blocks] {
    expect_errors(folded, 0.205, 0.185)
    expect folded.folds.size == 4
    for fold in folded.folds {
      expect_rows(fold.correction, [row(0.2, 0.2, 0.2), row(0.9, 0.9, 0.7)])
    }
  }
}

test "cases that share their day's luck don't count as separate evidence" {
  cases = blocks(20, day => repeated(0.5, if day % 10 < 7 { 100 } else { 0 }, 100))
  unlabeled = in_order(cases, 2)
  by_day = in_order(cases, 2, in_blocks(cases, 100))
  expect unlabeled.trial.verdict == :helps and by_day.trial.verdict == :unclear
  for folded in [unlabeled, by_day] {
    expect_errors(folded, 0.25, 0.21)
    for fold in folded.folds { expect_rows(fold.correction, [row(0.5, 0.5, 0.7)]) }
  }
}

test "a spell without a storm gets a table that takes the risk out, as README.md warns" {
  cases = blocks(30, _ => repeated(0.0376, 2, 100))
  folded = fit_in_folds(cases, labels: in_blocks(cases, 100))
  expect folded.trial.verdict == :helps
  expect_rows(folded.final_correction, [row(0.0376, 0.0376, 0.02)])
}

test "tables that are wrong for each other's folds hurt, if there are enough groups to tell" {
  cases = repeated(0.5, 800, 1000) + repeated(0.5, 200, 1000)
  folded = in_order(cases, 2)
  expect_rows(folded.folds[0].correction, [row(0.5, 0.5, 0.2)])
  expect_rows(folded.folds[1].correction, [row(0.5, 0.5, 0.8)])
  expect_errors(folded, 0.25, 0.52)
  expect folded.trial.verdict == :hurts
  expect_rows(folded.final_correction, [row(0.5, 0.5, 0.5)])
  expect in_order(cases, 2, in_blocks(cases, 1000)).trial.verdict == :unclear
}

// Each group has `size` cases at 0.9, of which half happened, so all gain the same.
fn verdict_for_groups(groups: Size, size: Size) -> Verdict {
  cases = blocks(groups, _ => repeated(0.9, size / 2, size))
  in_order(cases, 2, in_blocks(cases, size)).trial.verdict
}

// Five groups agree one time in 32, and six, one in 64. But luck explains the gain of twelve cases.
test verdict_for_groups {
  5, 100 => :unclear
  6, 100 => :helps
  6, 2   => :unclear
}

test "days that no table changes don't let the seed decide" {
  set_time_limit(120s)
  (days, verdict) = each((5, Verdict.unclear), (6, Verdict.helps))
  cases = blocks(days, _ => repeated(0.9, 70, 100)) + repeated(0.0, 0, 500)
  for seed in 0..400 {
    trial = fit_in_folds(cases, FoldOptions { seed }, in_blocks(cases, 100)).trial
    expect trial.verdict == verdict and trial.count == 100 * (days + 5)
  }
}

const seven_labels: List<Int> = [7, 3, 7, 9, 3, 5, 1]

test "each case is told its group's fold" {
  folded = in_order(repeated(0.5, 3, 7), 3, seven_labels)
  expect folded.cases.map(case => case.fold) == [0, 0, 0, 1, 0, 1, 2]
  expect folded.folds.map(fold => fold.count) == [4, 2, 1]
}

test "wrong labels, too few folds and too many each have their own reason" {
  cases = repeated(0.5, 3, 7)
  expect in_order(cases, 5, seven_labels) succeeds
  expect in_order(cases, 6, seven_labels) fails InvalidFolds.too_many_folds
  expect in_order(cases, 1, seven_labels) fails InvalidFolds.too_few_folds
  expect in_order(
    cases,
    5,
    seven_labels.first_items(each(6, 0)),
  ) fails InvalidFolds.wrong_label_count
  expect in_order(cases, 7) succeeds
  expect in_order(cases, 8) fails InvalidFolds.too_many_folds
}

test "bad cases, significance and rounds are refused first, as the other calls refuse them" {
  expect fit_in_folds([]) fails InvalidCases.empty
  expect fit_in_folds([hit(0.5), hit(1.5)]) fails InvalidCases.bad_prediction(1)
  expect fit_in_folds([hit(0.5, 0.0)]) fails InvalidCases.bad_weight(0)
  significance = each(0.0, 1.0, F64.nan())
  expect fit_in_folds([hit(0.5)], FoldOptions {
    significance,
  }) fails InvalidOptions.bad_significance

  expect fit_in_folds([hit(0.5)], FoldOptions { rounds: 38 }) fails InvalidOptions.too_few_rounds
  expect fit_in_folds(repeated(0.5, 2, 5), FoldOptions { rounds: 39 }) succeeds
}

test "the significance is refused before the rounds, then the labels, and then the folds" {
  cases = repeated(0.5, 3, 7)
  labels = List.filled_by(7, at => at)
  var options = FoldOptions { folds: 1, significance: 0.0, rounds: 38 }
  expect fit_in_folds(cases, options, labels[..6]) fails InvalidOptions.bad_significance
  options.significance = 0.05
  expect fit_in_folds(cases, options, labels[..6]) fails InvalidOptions.too_few_rounds
  options.rounds = 999
  expect fit_in_folds(cases, options, labels[..6]) fails InvalidFolds.wrong_label_count
  expect fit_in_folds(cases, options, labels) fails InvalidFolds.too_few_folds
}

test "the default options for folds are those in README.md" {
  expect FoldOptions {}
    == FoldOptions { folds: 5, dealing: :at_random, significance: 0.05, rounds: 999, seed: 0 }
}
