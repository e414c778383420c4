import calibration { Case, Options, Range, check }
import random
import ./helpers { cases_between, share_that_happened, stated_mean }
import ./samples {
  Samples, WildSamples, cases_of, drawn, hit, miss, repeated, rescaled, wild_cases_of,
}

const quick = Options { rounds: 199 }

fn spans(ranges: [Range]) -> List<(F64, F64)> { ranges.map(range => (range.lowest, range.highest)) }

test "ranges say what was stated and what happened" {
  report = check(repeated(0.1, 30, 100) + repeated(0.5, 50, 100) + repeated(0.9, 70, 100), quick)
  expect report.overconfident == [
    Range { lowest: 0.1, highest: 0.1, count: 100, stated: 0.1, observed: 0.3 },
    Range { lowest: 0.9, highest: 0.9, count: 100, stated: 0.9, observed: 0.7 },
  ]

  expect report.underconfident.is_empty()
}

test "timid predictions aren't called overconfident" {
  report = check(repeated(0.4, 10, 100) + repeated(0.5, 80, 100) + repeated(0.6, 90, 100), quick)
  expect report.overconfident.is_empty()
  expect spans(report.underconfident) == [(0.4, 0.4), (0.5, 0.5), (0.6, 0.6)]
}

test "predictions of one half that are too high are underconfident" {
  report = check(repeated(0.5, 20, 100))
  expect report.underconfident
    == [Range { lowest: 0.5, highest: 0.5, count: 100, stated: 0.5, observed: 0.2 }]
  expect report.overconfident.is_empty()
}

test "a gap of ten points in a few cases is put down to chance" {
  expect check(repeated(0.9, 4, 5) + repeated(0.1, 1, 5), quick).overconfident.is_empty()
}

test "bold guesses are overconfident at both ends, though their one pool is right on average" {
  report = check(repeated(0.1, 50, 100) + repeated(0.9, 50, 100), quick)
  expect report.curve.size == 1
  expect spans(report.overconfident) == [(0.1, 0.1), (0.9, 0.9)]
}

test "a pool is cut where it crosses the diagonal" {
  report = check(repeated(0.6, 320, 400) + repeated(0.95, 320, 400), quick)
  expect spans(report.underconfident) == [(0.6, 0.6)]
    and spans(report.overconfident) == [(0.95, 0.95)]
}

test "a small fault near zero isn't drowned by many honest cases" {
  report = check(repeated(0.001, 5, 100) + repeated(0.3, 601, 2000), quick)
  expect spans(report.overconfident) == [(0.001, 0.001)]
}

test "a fault isn't drowned by the honest cases that share its pool" {
  report = check(repeated(0.9, 4500, 5000) + repeated(1.0, 170, 200), quick)
  expect report.curve.size == 1
  expect report.overconfident
    == [Range { lowest: 1.0, highest: 1.0, count: 200, stated: 1.0, observed: 0.85 }]

  expect spans(check(repeated(0.01, 20, 50) + repeated(0.3, 3000, 10_000), quick).overconfident)
    == [(0.01, 0.01)]
}

test "a stronger fault doesn't hide a second one in the same pool" {
  cases = repeated(0.7, 7000, 10_000) + repeated(0.9, 30, 50) + repeated(1.0, 3, 5)
  expect spans(check(cases, quick).overconfident) == [(0.9, 1.0)]
}

test "a slight fault in many cases isn't drowned by the luck of a few" {
  // Three points is over six standard deviations here.
  report = check(repeated(0.3, 3300, 10_000) + repeated(0.8, 8, 10), quick)
  expect spans(report.overconfident) == [(0.3, 0.3)]
}

test "one impossible event is enough" {
  expect spans(check([hit(0.0), miss(0.0), hit(0.8)], quick).overconfident) == [(0.0, 0.0)]
}

test "a range bridges a weak piece only if it leans the same way" {
  low = repeated(0.7, 110, 200)
  high = repeated(0.95, 170, 200)
  expect spans(check(low + repeated(0.8, 3, 4) + high, quick).overconfident) == [(0.7, 0.95)]
  expect spans(check(low + repeated(0.72, 3, 4) + high, quick).overconfident)
    == [(0.7, 0.7), (0.95, 0.95)]
}

test "a range bridges the rest of a piece with a strong tip, unless that's most of the piece" {
  // The cases at 0.8 share a pool with those at 0.9, and by themselves lean the other way.
  faults = repeated(0.6, 80, 200) + repeated(0.9, 19, 30)
  expect spans(check(faults + repeated(0.8, 23, 25), quick).overconfident) == [(0.6, 0.9)]
  expect spans(check(faults + repeated(0.8, 801, 1000), quick).overconfident)
    == [(0.6, 0.6), (0.9, 0.9)]
}

test "one heavy miss isn't evidence, but many light ones are" {
  expect check(repeated(0.8, 80, 100) + [miss(0.8, 500.0)], quick).overconfident.is_empty()
  light = repeated(0.8, 50, 100).map(case => Case { ..case, weight: 1e-300 })
  expect spans(check(light + repeated(0.2, 20, 100), quick).overconfident) == [(0.8, 0.8)]
}

test "the luck of one heavy case doesn't drown a fault elsewhere" {
  // The cases at 0.8 are worth about one and a half draws, and not 101.
  cases = repeated(0.8, 80, 100) + [hit(0.8, 500.0)] + repeated(0.2, 45, 100)
  expect spans(check(cases, quick).overconfident) == [(0.2, 0.2)]
}

// Returns each range's ends, its count, and what was stated and observed, to six places.
fn outline(ranges: [Range]) -> List<Text> {
  ranges.map(range => {
    numbers = "{range.count} {range.stated.to_fixed(6)} {range.observed.to_fixed(6)}"
    "{range.lowest} to {range.highest}: {numbers}"
  })
}

test "a range can take in predictions that were right" {
  report = check(repeated(0.8, 800, 1000) + repeated(0.9, 100, 200))
  expect outline(report.overconfident) == ["0.8 to 0.9: 1200 0.816667 0.750000"]
  expect report.underconfident.is_empty()
}

test "a range can take in predictions that were wrong the other way" {
  set_time_limit(120s)
  report = check(repeated(0.7, 9000, 10_000) + repeated(0.8, 0, 200))
  expect outline(report.underconfident) == ["0.7 to 0.8: 10200 0.701961 0.882353"]
  expect report.overconfident.is_empty()
}

test "a fault that the curve doesn't show gets no range, as README.md warns" {
  set_time_limit(120s)
  report = check(repeated(0.8, 8060, 10_000) + repeated(0.801, 25, 50))
  expect report.overconfident.is_empty() and report.underconfident.is_empty()
}

test "a very heavy case hides a fault from the ranges but not the p-value, as README.md warns" {
  cases = repeated(0.7, 40, 100)
  plain = check(cases)
  expect spans(plain.overconfident) == [(0.7, 0.7)] and plain.miscalibration_p_value == 0.001
  hidden = check(cases + [miss(0.71, 1000.0)])
  expect hidden.overconfident.is_empty() and hidden.underconfident.is_empty()
  expect hidden.miscalibration_p_value == 0.001
}

// The other case is certain, so honest predictions look this bad just when this one misses.
fn is_one_miss_enough(prediction: F64, significance: F64) -> Bool {
  report = check([miss(prediction), hit(1.0)], Options { significance, rounds: 9999 })
  not report.overconfident.is_empty()
}

// A range is reported if its chance is within the significance. Each of these is over three
// standard deviations from that line.
test is_one_miss_enough {
  0.94, 0.05  => false
  0.96, 0.05  => true
  0.78, 0.2   => false
  0.82, 0.2   => true
  0.985, 0.01 => false
  0.994, 0.01 => true
}

test "exaggerated predictions are caught on both sides, and corrected" {
  cases =
    drawn(each(0..3), 8000, chance => chance.powi(3) / (chance.powi(3) + (1.0 - chance).powi(3)))
  report = check(cases, quick)
  expect report.overconfident.any(range => range.lowest <= 0.02 <= range.highest)
  expect report.overconfident.any(range => range.lowest <= 0.98 <= range.highest)
  expect report.underconfident.is_empty() and report.fitted.trial.verdict == :helps
  expect report.fitted.correction.apply(0.964).is_near(0.75, 0.1)
}

// Returns a few groups of cases, at whole tenths, that happened exactly as often as was said.
fn exactly_right(edit rng: random.Rng) -> List<Case> {
  var cases = List<Case>()
  for _ in 0..=rng.below(4) {
    tenths = rng.below(11)
    tens = [1, 10, 300][rng.below(3)]
    weight = [1e-200, 0.01, 1.0, 1000.0, 1e200][rng.below(5)]
    cases.append(rescaled(repeated(F64(tenths) / 10.0, tenths * tens, 10 * tens), weight))
  }

  cases
}

fn expect_fault_found(seed: Int) {
  var rng = random.new(seed)

  // These 200 cases are 30 to 50 points off, at one prediction or at 200 that are close together.
  percent = 5 + 10 * rng.below(10)
  gap = 30 + 10 * rng.below(3)
  is_too_high = percent + gap > 100 or (percent > gap and rng.chance(0.5))
  happened = if is_too_high { percent - gap } else { percent + gap }
  spacing = [0.0, 1e-4][rng.below(2)]
  fault = List.filled_by(200, at => Case {
    prediction: F64(percent) / 100.0 + F64(at) * spacing,
    happened: at * 7 % 20 < happened / 5,
  })

  report = check(exactly_right(edit rng) + fault, Options { rounds: 39 })
  ranges = if is_too_high == (percent > 50) { report.overconfident } else { report.underconfident }
  expect ranges.any(range => range.lowest <= fault[100].prediction <= range.highest)
}

test "right predictions never hide a glaring fault, however many or heavy they are" (seed: Int) {
  expect_fault_found(seed)
}

test "right predictions hide none of a fixed spread of glaring faults" {
  set_time_limit(120s)
  for seed in 0..200 { expect_fault_found(seed) }
}

test "honest predictions get a range about as often as the significance allows" {
  var accused = 0
  for seed in 0..400 {
    report =
      check(drawn(seed, 60, chance => chance), Options { significance: 0.1, rounds: 19, seed })
    if report.overconfident.size + report.underconfident.size > 0 { accused += 1 }
  }

  expect 22 <= accused <= 58  // 40, give or take three standard deviations
}

fn expect_true_ranges(cases: [Case]) {
  report = check(cases, Options { significance: 0.5, rounds: 9 })
  all = (report.overconfident + report.underconfident).sorted_by(range => range.lowest)
  for at, range in all {
    expect at == 0 or all[at - 1].highest < range.lowest
    members = cases_between(cases, range.lowest, range.highest)
    expect range.count == members.size
    expect range.stated.is_near(stated_mean(members), 1e-14)
    expect range.observed.is_near(share_that_happened(members), 1e-14)
  }

  for range in report.overconfident {
    expect (range.lowest > 0.5 and range.observed < range.stated)
      or (range.highest < 0.5 and range.observed > range.stated)
  }

  for range in report.underconfident {
    expect (range.lowest >= 0.5 and range.observed > range.stated)
      or (range.highest <= 0.5 and range.observed < range.stated)
  }
}

test "ranges don't overlap, and describe their cases" (samples: Samples) {
  expect_true_ranges(cases_of(samples))
}

test "ranges of extreme numbers don't overlap, and describe their cases" (samples: WildSamples) {
  expect_true_ranges(wild_cases_of(samples))
}
