import calibration { Case, reliability_curve }
import math { exact_sum }
import random
import ./helpers { cases_between, share_that_happened }
import ./samples { Samples, WildSamples, cases_of, hit, miss, repeated, wild_cases_of }

fn outline(cases: [Case]) -> List<(F64, F64, Int, F64)> {
  reliability_curve(cases)
    .map(pool => (F64(pool.lowest), F64(pool.highest), pool.count, F64(pool.frequency)))
}

test "neighbors are pooled where the frequency falls" {
  cases = [hit(0.9), miss(0.1), miss(0.6), hit(0.3)]
  expect outline(cases) == [(0.1, 0.1, 1, 0.0), (0.3, 0.6, 2, 0.5), (0.9, 0.9, 1, 1.0)]
}

test "neighbors with the same frequency share a pool" {
  expect outline(repeated(0.2, 1, 2) + repeated(0.8, 2, 4)) == [(0.2, 0.8, 6, 0.5)]
}

test "equal predictions share a pool, even where splitting them would rise" {
  expect outline([miss(0.7), hit(0.7)]) == [(0.7, 0.7, 2, 0.5)]
  expect outline([miss(-0.0), hit(0.0)]) == [(0.0, 0.0, 2, 0.5)]
}

test "a tie that begins with a miss isn't pulled into the pool below" {
  cases = [hit(0.2), miss(0.2), miss(0.8), hit(0.8), hit(0.8), hit(0.8)]
  expect outline(cases) == [(0.2, 0.2, 2, 0.5), (0.8, 0.8, 4, 0.75)]
}

test "only the ratios of weights count, however large or small they are" {
  unit = each(5e-324, 0.5, 1e289)
  expect outline([hit(0.3, 4.0 * unit), miss(0.6, 4.0 * unit), miss(0.7, 8.0 * unit)])
    == [(0.3, 0.7, 3, 0.25)]
}

test "bad cases are refused, by position" {
  expect reliability_curve([]) fails :empty
  prediction = each(-0.01, 1.01, F64.nan(), F64.infinity())
  expect reliability_curve([hit(0.5), hit(prediction)]) fails :bad_prediction(1)
  weight = each(0.0, -1.0, 1e291, F64.nan(), F64.infinity())
  expect reliability_curve([hit(0.5, weight), hit(0.5)]) fails :bad_weight(0)
}

test "the first bad case is refused, and for its prediction before its weight" {
  expect reliability_curve([hit(0.5), hit(1.5, 0.0), hit(0.5, 0.0)]) fails :bad_prediction(1)
  expect reliability_curve([hit(0.5, 0.0), hit(1.5)]) fails :bad_weight(0)
}

// The textbook formula for the best rising fit, which does no pooling: the greatest, over all
// starts at or below the prediction, of the least frequency up to any end at or above it.
fn best_rising_fit(cases: [Case], prediction: F64) -> F64 {
  var greatest = 0.0
  levels = List.filled_by(11, tenths => F64(tenths) / 10.0)
  for low in levels.filter(level => level <= prediction) {
    var least = 1.0
    for high in levels.filter(level => level >= prediction) {
      least = min(least, share_that_happened(cases_between(cases, low, high)))
    }

    greatest = max(greatest, least)
  }

  greatest
}

test "each case is in one pool, whose frequency is the best rising fit" (samples: Samples) {
  cases = cases_of(samples)
  curve = reliability_curve(cases)
  for case in cases {
    homes = curve.filter(pool => pool.lowest <= case.prediction <= pool.highest)
    expect homes.size == 1
    expect homes[0].frequency == best_rising_fit(cases, case.prediction)
  }

  for at, pool in curve {
    members = cases_between(cases, pool.lowest, pool.highest)
    expect pool.count == members.size and pool.weight == members.sum(case => case.weight)
    expect at == 0 or curve[at - 1].frequency < pool.frequency
  }
}

fn is_right_to_last_digit(found: F64, exact: F64) -> Bool {
  (found - exact).abs() <= 2.0 * F64.epsilon() * exact
}

fn expect_exact_weights(cases: [Case]) {
  for pool in reliability_curve(cases) {
    members = cases_between(cases, pool.lowest, pool.highest)
    hits = members.filter(case => case.happened)
    expect is_right_to_last_digit(pool.weight, exact_sum(members.map(case => case.weight)))
    expect is_right_to_last_digit(pool.happened_weight, exact_sum(hits.map(case => case.weight)))
  }
}

test "a pool's weights are right to the last digit, even for extreme numbers" (
  samples: WildSamples,
) {
  expect_exact_weights(wild_cases_of(samples))
}

test "many weights that round are right to the last digit, added or joined" (seed: Int) {
  var rng = random.new(seed)
  levels = [1, 10, 100_000][rng.below(3)]
  cases = List.filled_by(2000, _ => Case {
    prediction: F64(rng.below(levels)) / F64(levels),
    happened: rng.chance(0.3),
    weight: 10.0.pow(3.0 * rng.float()),
  })

  expect_exact_weights(cases)
}

test "a light case isn't lost when a much heavier one comes after it" {
  // A plain sum rounds both of the light ones away.
  pool = reliability_curve([hit(0.5), hit(0.5, 1e16), hit(0.5)])[0]
  expect pool.weight == 1e16 + 2.0
}
