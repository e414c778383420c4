// Compares the package with its plain version, number for number.
import calibration {
  Case, Correction, Dealing, FoldOptions, Options, Range, TestedCorrection, Verdict, check,
  fit_correction, fit_in_folds,
}
import random
import ./helpers { row_ends }
import ./plain
import ./samples { on_a_schedule, repeated, with_lopsided_ends }

// The plain version's sums drift, so it's right to fewer digits than the package is.
const plain_drift = 1e-13

// Returns cases with few or many predictions, equal or lopsided weights, and some honesty.
fn any_cases(edit rng: random.Rng, count: Size) -> List<Case> {
  levels = List.filled_by([1, 3, 8, 1000][rng.below(4)], _ => {
    if rng.chance(0.2) { [0, 1, 499, 500, 501, 999, 1000][rng.below(7)] } else { rng.below(1001) }
  })

  heaviest = [1, 4, 200][rng.below(3)]
  honesty = [1.0, 0.9, 0.5, 0.0, 1.5][rng.below(5)]
  List.filled_by(count, _ => {
    prediction = F64(levels[rng.below(levels.size)]) / 1000.0
    Case {
      prediction,
      happened: rng.chance(0.4 + (prediction - 0.4) * honesty),
      weight: F64(1 + rng.below(1 + rng.below(heaviest))),
    }
  })
}

// With few rounds, a rank that's off by one shows.
fn any_options(edit rng: random.Rng) -> Options {
  (significance, fewest) = [(0.02, 99), (0.05, 39), (0.1, 19), (0.25, 7), (0.8, 2)][rng.below(5)]
  Options {
    hold_out: :random_share([0.1, 0.25, 0.5, 0.9][rng.below(4)]),
    significance,
    rounds: fewest + rng.below(2) * rng.below(45),
    seed: rng.below(1000),
  }
}

fn expect_ranges(found: [Range], expected: [Range]) {
  expect found.map(range => (range.lowest, range.highest, range.count, range.observed))
    == expected.map(range => (range.lowest, range.highest, range.count, range.observed))

  for at, range in found {
    expect range.stated.is_near(expected[at].stated, plain_drift)
    expect range.lowest <= range.stated <= range.highest
  }
}

fn expect_plain_table(correction: Correction, rows: [(F64, F64, F64)], cases: [Case]) {
  expect row_ends(correction.rows) == rows.map(row => (row.0, row.1))

  for prediction in [0.0, 1.0][..] + cases.map(case => case.prediction) {
    expect correction.apply(prediction).is_near(plain.corrected(rows, prediction), plain_drift)
    expected = plain.corrected_within_span(rows, prediction)
    expect correction.apply_within_span(prediction).is_near(expected, plain_drift)
  }
}

fn expect_plain_correction(fitted: TestedCorrection, cases: [Case], options: Options) {
  var fitting = List<Case>(), judging = List<Case>()
  for at, case in cases {
    if fitted.is_held_out[at] { judging.push(case) } else { fitting.push(case) }
  }

  rows = plain.rows(fitting)
  expect_plain_table(fitted.correction, rows, cases)

  trial = plain.trial(judging, judging.map(case => plain.corrected(rows, case.prediction)), options)
  expect fitted.trial.count == trial.count and fitted.trial.verdict == trial.verdict
  expect fitted.trial.error_before.is_near(trial.error_before, plain_drift)
  expect fitted.trial.error_after.is_near(trial.error_after, plain_drift)
}

fn expect_plain_report(seed: Int, count: Size) {
  var rng = random.new(seed)
  cases = any_cases(edit rng, count)
  options = any_options(edit rng)
  report = check(cases, options)
  expect report.miscalibration_p_value == plain.p_value(cases, options)
  expect report.bands.map(band => (band.frequency, band.low, band.high))
    == plain.bands(cases, options, report.bands.map(band => band.prediction))

  (overconfident, underconfident) = plain.ranges(cases, options)
  expect_ranges(report.overconfident, overconfident)
  expect_ranges(report.underconfident, underconfident)
  expect_plain_correction(report.fitted, cases, options)
}

type Few = Int where 2 <= it <= 60

test "a report is the plain version's" (seed: Int, count: Few) { expect_plain_report(seed, count) }

test "a report is the plain version's, in a fixed spread of sizes" {
  set_time_limit(120s)
  for seed in 0..200 { expect_plain_report(seed, 2 + seed / 2) }
}

test "a report on thousands of cases is the plain version's" {
  set_time_limit(120s)
  for seed in 0..12 { expect_plain_report(seed, 2000) }
}

test "the ranges of events on a schedule are the plain version's, however many tips they take" {
  set_time_limit(120s)
  var most = 0
  for seed in 0..40 {
    // One outcome in a hundred is off schedule, so that the tips differ.
    var rng = random.stream(seed, 1)
    cases = on_a_schedule(seed, 1000, 1e-6)
      .map(case => Case { ..case, happened: case.happened != rng.chance(0.01) })

    options = Options { significance: 0.8, rounds: 4, seed }
    report = check(cases, options)
    (overconfident, underconfident) = plain.ranges(cases, options)
    expect_ranges(report.overconfident, overconfident)
    expect_ranges(report.underconfident, underconfident)
    most = max(most, overconfident.size + underconfident.size)
  }

  expect most >= 40
}

test "a correction with many rows, judged on thousands of cases, is the plain version's" {
  // Each hundredth is about two points too high, which is near what luck could explain.
  var rng = random.new(each(0..4))
  cases = List.filled_by(6000, at => {
    percent = 3 + at % 95
    Case {
      prediction: F64(percent) / 100.0,
      happened: rng.chance(F64(percent - 2) / 100.0),
      weight: F64(1 + rng.below(3)),
    }
  })

  exact =
    List.filled_by(95, at => repeated(F64(3 + at) / 100.0, 1 + at, 100)).flat_map(same => same)
  options = Options { hold_out: :last(cases.size), rounds: 39, significance: 0.1 }
  fitted = fit_correction(exact + cases, options)
  expect fitted.correction.rows.size == 95
  expect_plain_correction(fitted, exact + cases, options)
}

test "a correction with lopsided ends is the plain version's" (seed: Int) {
  var rng = random.new(seed)
  judging = any_cases(edit rng, 40)
  cases = with_lopsided_ends(seed) + judging
  options = Options { ..any_options(edit rng), hold_out: :last(judging.size) }
  expect_plain_correction(fit_correction(cases, options), cases, options)
}

// Returns labels for two or more groups, which are scattered through the list.
fn any_labels(edit rng: random.Rng, count: Size) -> List<Int> {
  names = [2, 4, 6, 9, 30, 1_000_000][rng.below(6)]
  var labels = List.filled_by(count, at => 17 * (if at < 2 { at } else { rng.below(names) }) - 40)
  rng.shuffle(edit labels)
  labels
}

// Returns the verdict, and what it would have been if the groups hadn't had to agree.
fn expect_plain_folds(seed: Int, count: Size) -> (Verdict, Verdict) {
  var rng = random.new(seed)
  cases = any_cases(edit rng, count)
  options = any_options(edit rng)
  labels = any_labels(edit rng, count)
  fold_options = FoldOptions {
    folds: rng.between(2, min(plain.groups(labels).size, 7)),
    dealing: Dealing.all[rng.below(2)],
    significance: options.significance,
    rounds: options.rounds,
    seed: options.seed,
  }

  folded = fit_in_folds(cases, fold_options, labels)
  fold_of_case = plain.folds(labels, fold_options)
  expect folded.cases.map(case => case.fold) == fold_of_case
  expect folded.folds.size == fold_options.folds

  var corrected = List.filled(count, F64.nan())
  positions = List.filled_by(count, at => at)
  for number, fold in folded.folds {
    own = positions.filter(at => fold_of_case[at] == number)
    rows = plain.rows(positions.filter(at => fold_of_case[at] != number).map(at => cases[at]))
    expect_plain_table(fold.correction, rows, cases)
    for at in own {
      corrected[at] = plain.corrected(rows, cases[at].prediction)
      expect folded.cases[at].corrected == fold.correction.apply(cases[at].prediction)
    }

    (before, after) = plain.errors(own.map(at => cases[at]), own.map(at => corrected[at]))
    expect fold.count == own.size
    expect fold.error_before.is_near(before, plain_drift)
    expect fold.error_after.is_near(after, plain_drift)
  }

  expect_plain_table(folded.final_correction, plain.rows(cases), cases)
  trial = plain.trial_in_groups(cases, corrected, labels, options)
  expect folded.trial.count == trial.count and folded.trial.verdict == trial.verdict
  expect folded.trial.error_before.is_near(trial.error_before, plain_drift)
  expect folded.trial.error_after.is_near(trial.error_after, plain_drift)
  (trial.verdict, plain.trial(cases, corrected, options).verdict)
}

test "a correction in folds is the plain version's" (seed: Int, count: Few) {
  _ = expect_plain_folds(seed, count)
}

test "folds are the plain version's for each verdict, and where only the groups keep it unclear" {
  set_time_limit(120s)
  var met = Set<(Verdict, Verdict)>()
  for seed in 0..400 { met.add(expect_plain_folds(seed, 2 + seed / 3)) }
  expect met.size == 5
}

test "folds of thousands of cases are the plain version's" {
  set_time_limit(120s)
  for seed in 0..12 { _ = expect_plain_folds(seed, 2000) }
}
