// A pool that counts as fewer than ten cases is thin. Thin pools never push a table's end further
// out than they stated, unless every pool is thin.
import calibration { Case, reliability_curve }
import random
import ../helpers {
  cases_between, every_table, expect_rows, row, share_that_happened, stated_mean, table_for,
}
import ../samples { hit, miss, repeated, rescaled, with_lopsided_ends }

test "one lucky case doesn't set a table's end" {
  rare = repeated(0.01, 30, 10_000) + [hit(0.011)]
  expect_rows(table_for(rare), [row(0.01, 0.01, 0.003), row(0.011, 0.011, 0.011)])
  expect table_for(rare).apply_within_span(0.3) == 0.3

  common = repeated(0.99, 9970, 10_000) + [miss(0.989)]
  expect_rows(table_for(common), [row(0.989, 0.989, 0.989), row(0.99, 0.99, 0.997)])
}

test "pools of under ten cases at the top are capped, unless one of ten is above them" {
  below = repeated(0.1, 50, 1000) + repeated(0.2, 2, 4)
  factor = each(1.0, 0.1)
  nine = table_for(rescaled(below + repeated(0.3, 7, 9), factor))
  expect_rows(nine, [row(0.1, 0.1, 0.05), row(0.2, 0.2, 0.2), row(0.3, 0.3, 0.3)])
  ten = table_for(rescaled(below + repeated(0.3, 8, 10), factor))
  expect_rows(ten, [row(0.1, 0.1, 0.05), row(0.2, 0.2, 0.5), row(0.3, 0.3, 0.8)])
}

test "pools of under ten cases at the bottom are raised, unless one of ten is below them" {
  above = repeated(0.8, 2, 4) + repeated(0.9, 950, 1000)
  nine = table_for(repeated(0.7, 2, 9) + above)
  expect_rows(nine, [row(0.7, 0.7, 0.7), row(0.8, 0.8, 0.8), row(0.9, 0.9, 0.95)])
  ten = table_for(repeated(0.7, 2, 10) + above)
  expect_rows(ten, [row(0.7, 0.7, 0.2), row(0.8, 0.8, 0.5), row(0.9, 0.9, 0.95)])
}

test "a pool that's worth exactly ten cases isn't thin, at any scale" {
  // The weights total 20, and their squares 40.
  top = rescaled(repeated(0.3, 3, 3), 3.0) + [hit(0.3, 2.0)] + repeated(0.3, 5, 9)
  cases = rescaled(repeated(0.1, 5, 100) + top, F64(each(1..=30)) / 10.0)
  expect_rows(table_for(cases), [row(0.1, 0.1, 0.05), row(0.3, 0.3, 0.8)])
}

test "a thin pool may still pull an end in, and is trusted if every pool is thin" {
  cases = repeated(0.1, 50, 1000) + repeated(0.9, 2, 4)
  expect_rows(table_for(cases), [row(0.1, 0.1, 0.05), row(0.9, 0.9, 0.5)])
  expect_rows(table_for(repeated(0.6, 5, 5)), [row(0.6, 0.6, 5.0 / 6.0)])
}

// This is exact for whole weights.
fn is_worth_ten(cases: [Case]) -> Bool {
  cases.sum(case => case.weight).powi(2) >= 10.0 * cases.sum(case => case.weight.powi(2))
}

// A table may go as far out as ten cases have shown, or as far as its end pool said, but no
// further.
fn expect_ends_borne_out(cases: [Case]) {
  for (correction, fitting) in every_table(cases) {
    pools =
      reliability_curve(fitting).map(pool => cases_between(fitting, pool.lowest, pool.highest))
    shown = pools.filter(own => is_worth_ten(own)).map(own => share_that_happened(own))
    if shown.is_empty() { continue }
    least = min(shown[0], stated_mean(pools[0]))
    most = max(shown[shown.size - 1], stated_mean(pools[pools.size - 1]))
    expect least - 1e-13 <= correction.apply(0.0) and correction.apply(1.0) <= most + 1e-13
  }
}

test "thin pools never push a table's end further out than they stated" (seed: Int) {
  expect_ends_borne_out(with_lopsided_ends(seed))
}

test "thin pools don't push out the ends of a calm season's table, or of its mirror image" (
  seed: Int,
) {
  var rng = random.new(seed)
  heaviest = [1, 4, 200][rng.below(3)]
  calm = List.filled_by(500, _ => {
    prediction = 0.02 + 0.28 * rng.float()
    Case {
      prediction,
      happened: rng.chance(prediction / 1.5),
      weight: F64(1 + rng.below(1 + rng.below(heaviest))),
    }
  })

  expect_ends_borne_out(calm)
  expect_ends_borne_out(calm.map(case => Case {
    ..case,
    prediction: 1.0 - case.prediction,
    happened: not case.happened,
  }))
}
