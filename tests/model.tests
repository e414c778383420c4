// Compares the package with its plain version, number for number.
import calibration { Case, Options, Range, check }
import random
import ./plain

const last_digits = 1e-13

// Returns cases with few or many predictions, equal or lopsided weights, and some honesty.
fn any_cases(edit rng: random.Rng, count: Size) -> List<Case> {
  levels = List.filled_by([1, 3, 8, 1000][rng.below(4)], _ => {
    if rng.chance(0.2) { [0, 1, 499, 500, 501, 999, 1000][rng.below(7)] } else { rng.below(1001) }
  })

  heaviest = [1, 4, 200][rng.below(3)]
  honesty = [1.0, 0.9, 0.5, 0.0, 1.5][rng.below(5)]
  List.filled_by(count, _ => {
    prediction = F64(levels[rng.below(levels.size)]) / 1000.0
    Case {
      prediction,
      happened: rng.chance(0.4 + (prediction - 0.4) * honesty),
      weight: F64(1 + rng.below(1 + rng.below(heaviest))),
    }
  })
}

// With few rounds, a rank that's off by one shows.
fn any_options(edit rng: random.Rng) -> Options {
  (significance, fewest) = [(0.02, 99), (0.05, 39), (0.1, 19), (0.25, 7), (0.8, 2)][rng.below(5)]
  Options { significance, rounds: fewest + rng.below(2) * rng.below(45), seed: rng.below(1000) }
}

fn expect_ranges(found: [Range], expected: [Range]) {
  expect found.map(range => (range.lowest, range.highest, range.count, range.observed))
    == expected.map(range => (range.lowest, range.highest, range.count, range.observed))

  for at, range in found {
    expect range.stated.is_near(expected[at].stated, last_digits)
    expect range.lowest <= range.stated <= range.highest
  }
}

fn expect_plain_report(seed: Int, count: Size) {
  var rng = random.new(seed)
  cases = any_cases(edit rng, count)
  options = any_options(edit rng)
  report = check(cases, options)
  expect report.miscalibration_p_value == plain.p_value(cases, options)
  expect report.bands.map(band => (band.frequency, band.low, band.high))
    == plain.bands(cases, options, report.bands.map(band => band.prediction))

  (overconfident, underconfident) = plain.ranges(cases, options)
  expect_ranges(report.overconfident, overconfident)
  expect_ranges(report.underconfident, underconfident)
}

type Few = Int where 2 <= it <= 60

test "the p-value, the bands and the ranges are the plain version's" (seed: Int, count: Few) {
  expect_plain_report(seed, count)
}

test "that holds for a spread of sizes, which every run tries" {
  set_time_limit(120s)
  for seed in 0..200 { expect_plain_report(seed, 2 + seed / 2) }
}

test "that holds for reports on thousands of cases" {
  set_time_limit(120s)
  for seed in 0..12 { expect_plain_report(seed, 2000) }
}
