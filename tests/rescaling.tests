// Only the ratios of weights count, though most weights and their sums are rounded.
import calibration {
  Band, Case, FoldOptions, Options, Range, check, fit_correction, fit_in_folds, reliability_curve,
}
import random
import ./helpers { expect_rows, held_out_verdict, last_digits, row_ends, table_for, touchy }
import ./samples { any_factor, full_of_ties, hit, miss, repeated, rescaled, with_lopsided_ends }

test "rescaling leaves the pools and the correction's rows as they were" (seed: Int) {
  cases = full_of_ties(seed)
  factor = any_factor(seed)
  before = reliability_curve(cases)
  after = reliability_curve(rescaled(cases, factor))
  expect after.map(pool => (pool.lowest, pool.highest, pool.count))
    == before.map(pool => (pool.lowest, pool.highest, pool.count))

  for at, pool in after {
    expect pool.frequency.is_near(before[at].frequency, last_digits)
    expect (pool.weight / factor / before[at].weight).is_near(1.0, last_digits)
  }

  expect_rows(table_for(rescaled(cases, factor)), table_for(cases).rows)
}

fn place(band: Band) -> (F64, Bool, Bool) {
  (band.prediction, band.frequency < band.low, band.frequency > band.high)
}

test "rescaling leaves the same points outside their bands, and the bands rising" (seed: Int) {
  cases = full_of_ties(seed)
  before = check(cases, touchy).bands
  after = check(rescaled(cases, any_factor(seed)), touchy).bands
  expect after.map(place) == before.map(place)
  expect after.map(band => band.low).is_sorted() and after.map(band => band.high).is_sorted()
  for at, band in after {
    expect band.low.is_near(before[at].low, last_digits)
    expect band.high.is_near(before[at].high, last_digits)
  }
}

fn expect_same_ranges(after: [Range], before: [Range]) {
  expect after.map(range => (range.lowest, range.highest, range.count))
    == before.map(range => (range.lowest, range.highest, range.count))

  for at, range in after {
    expect range.stated.is_near(before[at].stated, last_digits)
    expect range.observed.is_near(before[at].observed, last_digits)
  }
}

fn expect_ranges_kept(cases: [Case], factor: F64) {
  before = check(cases, touchy)
  after = check(rescaled(cases, factor), touchy)
  expect_same_ranges(after.overconfident, before.overconfident)
  expect_same_ranges(after.underconfident, before.underconfident)
}

test "rescaling leaves the ranges as they were" (seed: Int) {
  expect_ranges_kept(full_of_ties(seed), any_factor(seed))
}

test "rescaling leaves the verdict as it was" (seed: Int) {
  cases = full_of_ties(seed)
  factor = any_factor(seed)
  expect fit_correction(rescaled(cases, factor), touchy).trial.verdict
    == fit_correction(cases, touchy).trial.verdict

  // One prediction is judged at a time, so that a real gain elsewhere can't hide a false one.
  for tenths in 0..=10 {
    for hits in [0, 12] {
      judging = repeated(F64(tenths) / 10.0, hits, 12)
      expect held_out_verdict(cases, judging, factor) == held_out_verdict(cases, judging, 1.0)
    }
  }
}

fn expect_correction_kept(cases: [Case], factor: F64) {
  options = Options { ..touchy, hold_out: :last(cases.size) }
  before = fit_correction(cases + cases, options)
  after = fit_correction(rescaled(cases + cases, factor), options)
  expect after.trial.verdict == before.trial.verdict
  expect_rows(after.correction, before.correction.rows)
}

test "rescaling leaves the rows and the verdict as they were, with lopsided ends" (seed: Int) {
  for factor in [any_factor(seed), 0.1, 5e-324, 1e287] {
    expect_correction_kept(with_lopsided_ends(seed), factor)
  }
}

test "a tiny weight times a tiny prediction isn't lost" {
  factor = each(1e-280, 5e-324)
  expect_correction_kept([miss(1e-200), miss(3e-200), hit(0.5), miss(0.5)], factor)
  expect_correction_kept([miss(1e-50), hit(2e-50), miss(2e-50, 1e60)], factor)
}

test "rescaling leaves the p-value as it was" (seed: Int) {
  cases = full_of_ties(seed)
  expect check(rescaled(cases, any_factor(seed)), touchy).miscalibration_p_value
    == check(cases, touchy).miscalibration_p_value
}

const nearly_certain: List<F64> = [0.0, 1e-200, 0.9999999999999998, 0.9999999999999999, 1.0]

test "rescaling leaves the ranges of nearly certain predictions as they were" (seed: Int) {
  var rng = random.new(seed)
  cases = List.filled_by(2 + rng.below(8), _ => {
    prediction = nearly_certain[rng.below(nearly_certain.size)]

    // Only a light surprise is weak enough evidence to be in doubt.
    is_surprise = rng.chance(0.3)
    weight = F64(1 + rng.below(5)) * if is_surprise { 0.01 } else { 1.0 }
    Case { prediction, happened: (prediction > 0.5) != is_surprise, weight }
  })

  expect_ranges_kept(cases + repeated(0.5, 1, 2), any_factor(seed))
}

test "rescaling leaves the folds, their tables' pools and the verdict as they were" (seed: Int) {
  var rng = random.new(seed)
  cases = each(full_of_ties(seed), with_lopsided_ends(seed))
  groups = min([2, 4, 8, 1000][rng.below(4)], cases.size)
  labels = List.filled_by(cases.size, at => at % groups)
  options = FoldOptions {
    folds: rng.between(2, min(groups, 5)),
    significance: 0.5,
    rounds: 39,
    seed,
  }

  before = fit_in_folds(cases, options, labels)
  for factor in [any_factor(seed), 0.1, 5e-324, 1e287] {
    after = fit_in_folds(rescaled(cases, factor), options, labels)
    expect after.cases.map(case => case.fold) == before.cases.map(case => case.fold)
    expect after.folds.map(fold => row_ends(fold.correction.rows))
      == before.folds.map(fold => row_ends(fold.correction.rows))
    expect row_ends(after.final_correction.rows) == row_ends(before.final_correction.rows)
    expect after.trial.verdict == before.trial.verdict
  }
}
