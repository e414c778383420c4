// What counts as equal. Numbers that differ only by rounding decide nothing, and those that differ
// by more stay apart. Most of these tests rescale the weights, to make them round.
import calibration { Case, FoldOptions, Options, check, fit_in_folds, reliability_curve }
import ./helpers { held_out_verdict, last_digits, touchy }
import ./samples { Samples, any_factor, hit, miss, repeated, rescaled, rounding_factors }

fn expect_one_pool(cases: [Case], lowest: F64, highest: F64, frequency: F64) {
  curve = reliability_curve(cases)
  expect curve.map(pool => (F64(pool.lowest), F64(pool.highest), pool.count))
    == [(lowest, highest, cases.size)]
  expect curve[0].frequency.is_near(frequency, last_digits)
}

test "neighbors with equal frequencies share a pool and a range, though their weights round" {
  cases = rescaled(repeated(0.8, 12, 20) + repeated(0.9, 24, 40), each(1.0, 0.1))
  expect_one_pool(cases, 0.8, 0.9, 0.6)

  ranges = check(cases).overconfident
  expect ranges.map(range => (range.lowest, range.highest, range.count)) == [(0.8, 0.9, 60)]
  expect ranges[0].stated.is_near(13.0 / 15.0, last_digits)
  expect ranges[0].observed.is_near(0.6, last_digits)
}

// Returns the cases with a weight of 0.7 for those that happened, and 0.1 for the others.
fn favoring_hits(cases: [Case]) -> List<Case> {
  cases.map(case => Case { ..case, weight: if case.happened { 0.7 } else { 0.1 } })
}

test "equal frequencies share a pool when the weights are unequal" {
  expect_one_pool(favoring_hits(repeated(0.3, 1, 4) + repeated(0.6, 5, 20)), 0.3, 0.6, 0.7)
}

test "equal frequencies share a pool, however many weights were added up" {
  cases = repeated(0.3, 30_000, 100_000) + repeated(0.6, 90_000, 300_000)
  expect_one_pool(rescaled(cases, 0.1), 0.3, 0.6, 0.3)
}

test "a pool that grows by one prediction at a time doesn't drift from its equal" {
  falling = List.filled_by(100_000, at => Case { prediction: F64(at) / 1e6, happened: at < 30_000 })
  cases = rescaled(falling + repeated(0.6, 3, 10), each(0.1, 0.3, 0.7))
  expect_one_pool(cases, 0.0, 0.6, 0.3)
}

test "frequencies that differ a little stay apart" {
  curve = reliability_curve([hit(0.4), miss(0.4), hit(0.6, 1.000001), miss(0.6)])
  expect curve.size == 2
  expect curve[0].frequency == 0.5 and curve[1].frequency.is_near(0.50000025, 1e-12)
}

test "frequencies that differ near 0 or 1 stay apart" {
  low = [hit(0.001), miss(0.001, 1e9), hit(0.002, 2.0), miss(0.002, 1e9)]
  high = [hit(0.998, 1e9), miss(0.998, 2.0), hit(0.999, 1e9), miss(0.999)]
  curve = reliability_curve(low[..] + high)
  expect curve.size == 4
  for at, frequency in [1e-9, 2e-9, 0.999999998, 0.999999999] {
    expect curve[at].frequency.is_near(frequency, last_digits)
  }
}

test "frequencies are equal if they differ by up to 1e-14 of the larger, at any size" {
  factor = each(1.0, 0.1, 3e-200)
  rarity = each(1e3, 1e80)
  for (hit_weight, pools) in [(1.0 + 0.7e-14, 1), (1.0 + 1.3e-14, 2)] {
    cases = [hit(0.4), miss(0.4, rarity), hit(0.6, hit_weight), miss(0.6, rarity)]
    expect reliability_curve(rescaled(cases, factor)).size == pools
  }
}

test "predictions that are exactly right have no miscalibration" {
  cases = repeated(0.6, 6, 10) + rescaled(repeated(0.6, 6, 10), 3.0)
  report = check(rescaled(cases, each(rounding_factors)))
  expect report.miscalibration_p_value == 1.0 and report.scores.miscalibration == 0.0
}

test "exactly right predictions have no miscalibration, whatever they weigh" (
  samples: Samples,
  seed: Int,
) {
  cases = samples.first_items(4).flat_map(sample => {
    rescaled(repeated(F64(sample.tenths) / 10.0, sample.tenths, 10), F64(sample.weight))
  })

  report = check(rescaled(cases, any_factor(seed)), touchy)
  expect report.miscalibration_p_value == 1.0 and report.scores.miscalibration == 0.0
}

test "a prediction that's off only in its last digit is exactly right" {
  report = check(repeated(0.7000000000000001, 7, 10))
  expect report.overconfident.is_empty() and report.underconfident.is_empty()
  expect report.miscalibration_p_value == 1.0 and report.scores.miscalibration == 0.0
}

test "a frequency that equals a limit of its band is inside it" {
  factor = each(1.0, 0.1, 0.3, 0.7)
  high = check(rescaled(repeated(0.5, 8, 10) + repeated(0.7, 5, 5), factor)).bands[0]
  expect high.low.is_near(0.2, last_digits) and high.high.is_near(0.8, last_digits)
  expect high.frequency.is_near(0.8, last_digits) and high.frequency <= high.high

  low = check(rescaled(repeated(0.3, 0, 5) + repeated(0.5, 2, 10), factor)).bands[1]
  expect low.low.is_near(0.2, last_digits)
  expect low.frequency.is_near(0.2, last_digits) and low.frequency >= low.low
}

fn overconfident_spans(cases: [Case], factor: F64) -> List<(F64, F64)> {
  report = check(rescaled(cases, factor), Options { rounds: 199 })
  report.overconfident.map(range => (range.lowest, range.highest))
}

test "a pool isn't cut after a prediction that equals its frequency" {
  cases = repeated(0.7, 35, 50) + repeated(0.9, 105, 150)
  expect overconfident_spans(cases, each(rounding_factors)) == [(0.7, 0.9)]
}

test "a range doesn't bridge predictions that were exactly right" {
  cases = repeated(0.7, 110, 200) + repeated(0.8, 16, 20) + repeated(0.95, 170, 200)
  expect overconfident_spans(cases, each(rounding_factors)) == [(0.7, 0.7), (0.95, 0.95)]
}

test "a tip doesn't take in a case that adds only last digits to its evidence" {
  light = miss(0.9, each(1e-12, 1e-15, 1e-17))
  cases = repeated(0.7, 700, 1000) + [light] + repeated(0.99, 14, 20)
  expect overconfident_spans(cases, each(rounding_factors)) == [(0.99, 0.99)]
}

test "a certain prediction that's right apart from rounding is in no range" {
  cases = [hit(1.0, each(1e15, 1e16, 1e17)), miss(1.0)]
  report = check(rescaled(cases, each(rounding_factors)), touchy)
  expect report.overconfident.is_empty() and report.underconfident.is_empty()
}

test "the evidence against nearly certain predictions doesn't rest on their mean's last digit" {
  cases = [hit(0.1, 0.7), hit(0.9999999999999999), miss(1.0, 0.1), hit(1.0, 2.0), miss(0.0, 2.0)]
  expect overconfident_spans(cases, F64(each(1..=30)) / 10.0) == overconfident_spans(cases, 1.0)
}

test "a correction that changes only last digits neither helps nor hurts" {
  factor = each(rounding_factors)
  expect held_out_verdict(repeated(0.7, 70, 100), repeated(0.7, each(0, 100), 100), factor)
    == :unclear
  expect held_out_verdict(repeated(0.999, 999, 1000), repeated(0.999, 9000, 9000), factor)
    == :unclear
}

test "a correction that exactly breaks even neither helps nor hurts" {
  // It takes 0.018 to 0.002, and 0.01 happened. Luck nearly always gives two misses, and a gain.
  judging = [miss(0.018, 99.0), hit(0.018)]
  expect held_out_verdict(repeated(0.018, 1, 500), judging, each(rounding_factors)) == :unclear
}

test "gains and losses that nearly cancel still tie with luck" {
  // Luck nearly always gives these three hits, and so this very gain.
  judging = [hit(0.9993, 3.0), hit(0.9996), hit(0.9998, 3.0)]
  fitting = each(repeated(0.9995, 2, 2), repeated(0.9995, 1999, 2000))
  expect held_out_verdict(fitting, judging, each(rounding_factors)) == :unclear
}

test "a tie with luck doesn't rest on the last digit of a nearly certain correction" {
  fitting = [
    hit(0.999999999993),
    hit(0.999999999999),
    hit(0.999999999998, 2.0),
    hit(0.999999999999, 3.0),
    hit(1.0, 3.0),
  ]

  // These are corrected to 1 - 1.5e-12, where one miss gains what the other loses. So the gain is
  // the one that luck gives, with no misses.
  judging = [
    miss(0.999999999997, 1.37e-12),
    miss(0.999999999999, 4.11e-12),
    hit(0.999999999993),
    hit(0.999999999996),
    hit(0.999999999998, 3.0),
    hit(0.999999999995, 2.0),
  ]

  expect held_out_verdict(fitting, judging, each(rounding_factors)) == :unclear
}

test "a group that breaks even is no sixth voice, at any scale" {
  // Every table takes 0.9 to 0.6, which breaks even for the second group.
  hits = [45, 75, 60, 60, 60, 60]
  cases = hits.flat_map(count => repeated(0.9, count, 100))
  labels = List.filled_by(cases.size, at => at / 100)
  options = FoldOptions { folds: 3, dealing: :in_order }
  factor = each(rounding_factors)
  expect fit_in_folds(rescaled(cases, factor), options, labels).trial.verdict == :unclear
}

test "a tie between groups doesn't rest on the last digit of a nearly certain correction" {
  unit = 2.0.powi(each(-34, -37, -40))

  // The second group is corrected to 4.6 and 2.6 units from 1, so its gain and its loss cancel.
  first = [hit(1.0 - 3.0 * unit, 3.0), hit(1.0 - 2.0 * unit, 2.0), miss(0.5, 30.0 * unit * unit)]
  second = [hit(1.0 - 5.0 * unit, 3.0), hit(1.0 - unit, 2.0)]
  cases = rescaled(first[..] + second, each(rounding_factors))
  options = FoldOptions { folds: 2, dealing: :in_order, significance: 0.9 }
  expect fit_in_folds(cases, options, [0, 0, 0, 1, 1][..]).trial.verdict == :unclear
}

test "groups still agree on a gain that's only a little more than counts as equal" {
  // The heavy cases are exactly right, so the light ones gain 4e-14 of the error.
  group = repeated(0.5, 1, 2) + rescaled(repeated(0.9, 60, 100), 1e-14 / 4.5)
  cases = rescaled(List.filled(20, group).flat_map(same => same), each(rounding_factors))
  labels = List.filled_by(cases.size, at => at / group.size)
  expect fit_in_folds(cases, FoldOptions { rounds: 199 }, labels).trial.verdict == :helps
}
