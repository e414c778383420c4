// A table mustn't trust a pool further than its cases allow.
import calibration {
  Case, Correction, FoldOptions, Options, Row, fit_correction, fit_in_folds, reliability_curve,
}
import random
import ./helpers {
  cases_between, expect_rows, last_digits, row, share_that_happened, stated_mean, table_for,
}
import ./samples { Samples, cases_of, hit, miss, repeated, rescaled, with_runs }

test "light cases don't take three misses to near certainty" {
  light = each([], repeated(0.2, 1, 1), repeated(0.2, 0, 1000))
  cases = repeated(0.2, 0, 3) + repeated(0.6, 300, 1000) + repeated(0.9, 600, 1000)
  expect_rows(table_for(cases + rescaled(light, 1e-6)), [
    row(0.2, 0.2, 0.2),
    row(0.6, 0.6, 0.3),
    row(0.9, 0.9, 0.6),
  ])
}

test "a light upset leaves a run about where its length allows" {
  low = table_for(repeated(0.1, 0, 19) + [hit(0.1, 1e-6)])
  expect low.apply(0.1).to_fixed(9) == "0.049999995"
  high = table_for(repeated(0.9, 19, 19) + [miss(0.9, 1e-6)])
  expect high.apply(0.9).to_fixed(9) == "0.950000005"
}

test "a pool that one case outweighs counts as about one case, but not in the curve" {
  cases = repeated(0.7, 40, 100) + [miss(0.71, 1000.0)]
  expect table_for(cases).rows.map(only => only.corrected.to_fixed(6)) == ["0.452513"]
  expect reliability_curve(cases).map(pool => F64(pool.frequency)) == [40.0 / 1100.0]
}

// Returns the final table, each fold's and the held-out trial's, with the cases that fitted them.
fn every_table(cases: [Case]) -> List<(Correction, List<Case>)> {
  folded = fit_in_folds(cases, FoldOptions { folds: 2, rounds: 39 })
  tested = fit_correction(cases, Options { rounds: 39 })
  [
    (folded.final_correction, copy cases),
    (folded.folds[0].correction, those(cases, at => folded.cases[at].fold != 0)),
    (folded.folds[1].correction, those(cases, at => folded.cases[at].fold != 1)),
    (tested.correction, those(cases, at => not tested.is_held_out[at])),
  ]
}

fn those(cases: [Case], is_wanted: fn(Int) -> Bool) -> List<Case> {
  List.filled_by(cases.size, at => at).filter(at => is_wanted(at)).map(at => cases[at])
}

// So many cases can't show that anything is rarer than one in `count` + 1.
fn expect_no_surer_than(count: F64, correction: Correction) {
  for Row { lowest, highest, corrected } in correction.rows {
    expect corrected >= min(1.0 / (count + 1.0), lowest) - last_digits
    expect corrected <= max(count / (count + 1.0), highest) + last_digits
  }
}

test "a table is no surer than its heavy cases allow, whatever light ones join them" (
  samples: Samples,
  seed: Int,
) {
  var rng = random.new(seed)
  heavy = cases_of(samples)
  lightness = [1e-5, 1e-9, 1e-200][rng.below(3)]
  light = heavy.flat_map(case => {
    count = [0, 1, 200][rng.below(3)]
    rescaled(repeated(case.prediction, min(rng.below(3), count), count), lightness)
  })

  // All the light cases together are worth less than one more.
  expect_no_surer_than(F64(heavy.size + 1), table_for(heavy + light))
}

test "weights that fade with age leave no table surer than its recent cases allow" (seed: Int) {
  var rng = random.new(seed)
  half_life = [1.0, 7.0, 30.0][rng.below(3)]
  cases = List.filled_by(1000, age => {
    prediction = 0.05 + 0.9 * rng.float()
    Case {
      prediction,
      happened: rng.chance(0.2 + 0.6 * prediction),
      weight: 0.5.pow(F64(age) / half_life),
    }
  })

  // Whichever days a pool takes, they're worth no more cases than three half-lives have days.
  for (correction, _) in every_table(cases) { expect_no_surer_than(3.0 * half_life, correction) }
}

test "one lucky case doesn't set a table's end" {
  rare = repeated(0.01, 30, 10_000) + [hit(0.011)]
  expect_rows(table_for(rare), [row(0.01, 0.01, 0.003), row(0.011, 0.011, 0.011)])
  expect table_for(rare).apply_within_span(0.3) == 0.3

  common = repeated(0.99, 9970, 10_000) + [miss(0.989)]
  expect_rows(table_for(common), [row(0.989, 0.989, 0.989), row(0.99, 0.99, 0.997)])
}

test "pools of under ten cases at the top are capped, unless one of ten is above them" {
  below = repeated(0.1, 50, 1000) + repeated(0.2, 2, 4)
  factor = each(1.0, 0.1)
  nine = table_for(rescaled(below + repeated(0.3, 7, 9), factor))
  expect_rows(nine, [row(0.1, 0.1, 0.05), row(0.2, 0.2, 0.2), row(0.3, 0.3, 0.3)])
  ten = table_for(rescaled(below + repeated(0.3, 8, 10), factor))
  expect_rows(ten, [row(0.1, 0.1, 0.05), row(0.2, 0.2, 0.5), row(0.3, 0.3, 0.8)])
}

test "a capped pool is joined at its cap, and weighs one average case more" {
  cases = repeated(0.6, 900, 1000) + repeated(0.7, 3, 3)
  expect_rows(table_for(cases), [row(0.6, 0.7, 902.8 / 1004.0)])
}

test "a thin pool may still pull an end in, and is trusted if every pool is thin" {
  cases = repeated(0.1, 50, 1000) + repeated(0.9, 2, 4)
  expect_rows(table_for(cases), [row(0.1, 0.1, 0.05), row(0.9, 0.9, 0.5)])
  expect_rows(table_for(repeated(0.6, 5, 5)), [row(0.6, 0.6, 5.0 / 6.0)])
}

// This is exact for whole weights.
fn is_worth_ten(cases: [Case]) -> Bool {
  cases.sum(case => case.weight).powi(2) >= 10.0 * cases.sum(case => case.weight.powi(2))
}

// A table may go as far out as ten cases have shown, or as far as its end pool said, but no
// further.
fn expect_ends_borne_out(cases: [Case]) {
  for (correction, fitting) in every_table(cases) {
    pools =
      reliability_curve(fitting).map(pool => cases_between(fitting, pool.lowest, pool.highest))
    shown = pools.filter(own => is_worth_ten(own)).map(own => share_that_happened(own))
    if shown.is_empty() { continue }
    least = min(shown[0], stated_mean(pools[0]))
    most = max(shown[shown.size - 1], stated_mean(pools[pools.size - 1]))
    expect least - 1e-13 <= correction.apply(0.0) and correction.apply(1.0) <= most + 1e-13
  }
}

test "thin pools never push a table's end further out than they stated" (seed: Int) {
  expect_ends_borne_out(with_runs(seed))
}

test "that holds in a calm season, and in its mirror image" (seed: Int) {
  var rng = random.new(seed)
  heaviest = [1, 4, 200][rng.below(3)]
  calm = List.filled_by(500, _ => {
    prediction = 0.02 + 0.28 * rng.float()
    Case {
      prediction,
      happened: rng.chance(prediction / 1.5),
      weight: F64(1 + rng.below(1 + rng.below(heaviest))),
    }
  })

  expect_ends_borne_out(calm)
  expect_ends_borne_out(calm.map(case => Case {
    ..case,
    prediction: 1.0 - case.prediction,
    happened: not case.happened,
  }))
}
