// A pool counts as n cases by its weights, so light cases beside heavy ones add almost nothing.
import calibration { Case, Correction, Row, reliability_curve }
import random
import ../helpers { every_table, expect_rows, last_digits, row, table_for }
import ../samples { Samples, cases_of, hit, miss, repeated, rescaled }

test "a rare outcome is believed if many cases show it, but not if one heavy case does" {
  many = repeated(0.1, 1, 20_000) + repeated(0.9, 19_999, 20_000)
  expect table_for(many).rows == [row(0.1, 0.1, 0.00005), row(0.9, 0.9, 0.99995)]
  heavy = [hit(0.1), miss(0.1, 1e12 - 1.0), hit(0.9, 1e12 - 1.0), miss(0.9)]
  expect table_for(heavy).rows == [row(0.1, 0.1, 0.1), row(0.9, 0.9, 0.9)]
}

test "light cases don't take three misses to near certainty" {
  light = each([], repeated(0.2, 1, 1), repeated(0.2, 0, 1000))
  cases = repeated(0.2, 0, 3) + repeated(0.6, 300, 1000) + repeated(0.9, 600, 1000)
  expect_rows(table_for(cases + rescaled(light, 1e-6)), [
    row(0.2, 0.2, 0.2),
    row(0.6, 0.6, 0.3),
    row(0.9, 0.9, 0.6),
  ])
}

test "a light upset leaves a pool's limit about where it was" {
  low = table_for(repeated(0.1, 0, 19) + [hit(0.1, 1e-6)])
  expect low.apply(0.1).to_fixed(9) == "0.049999995"
  high = table_for(repeated(0.9, 19, 19) + [miss(0.9, 1e-6)])
  expect high.apply(0.9).to_fixed(9) == "0.950000005"
}

test "a pool that one case outweighs counts as about one case, but not in the curve" {
  cases = repeated(0.7, 40, 100) + [miss(0.71, 1000.0)]
  expect table_for(cases).rows.map(only => only.corrected.to_fixed(6)) == ["0.452513"]
  expect reliability_curve(cases).map(pool => F64(pool.frequency)) == [40.0 / 1100.0]
}

test "light cases that are alone in a pool count in full" {
  (count, corrected) = each((10, 0.8), (9, 0.3))
  cases = repeated(0.1, 50, 1000) + rescaled(repeated(0.3, 8, count), 1e-6)
  expect_rows(table_for(cases), [row(0.1, 0.1, 0.05), row(0.3, 0.3, corrected)])
}

// So many cases can't show that anything is rarer than one in `count` + 1.
fn expect_no_surer_than(count: F64, correction: Correction) {
  for Row { lowest, highest, corrected } in correction.rows {
    expect corrected >= min(1.0 / (count + 1.0), lowest) - last_digits
    expect corrected <= max(count / (count + 1.0), highest) + last_digits
  }
}

test "a table is no surer than its heavy cases allow, whatever light ones join them" (
  samples: Samples,
  seed: Int,
) {
  var rng = random.new(seed)
  heavy = cases_of(samples)
  lightness = [1e-5, 1e-9, 1e-200][rng.below(3)]
  light = heavy.flat_map(case => {
    count = [0, 1, 200][rng.below(3)]
    rescaled(repeated(case.prediction, min(rng.below(3), count), count), lightness)
  })

  // All the light cases together are worth less than one more.
  expect_no_surer_than(F64(heavy.size + 1), table_for(heavy + light))
}

test "weights that fade with age leave no table surer than its recent cases allow" (seed: Int) {
  var rng = random.new(seed)
  half_life = [1.0, 7.0, 30.0][rng.below(3)]
  cases = List.filled_by(1000, age => {
    prediction = 0.05 + 0.9 * rng.float()
    Case {
      prediction,
      happened: rng.chance(0.2 + 0.6 * prediction),
      weight: 0.5.pow(F64(age) / half_life),
    }
  })

  // Whichever days a pool takes, they're worth no more cases than three half-lives have days.
  for (correction, _) in every_table(cases) { expect_no_surer_than(3.0 * half_life, correction) }
}
