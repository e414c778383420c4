// If a table wouldn't rise, neighbors are joined. A pool that was moved goes in at its new value,
// and weighs one average case more.
import ../helpers { expect_rows, row, table_for }
import ../samples { hit, miss, repeated, rescaled, rounding_factors }

test "a moved pool is joined at its new value, and weighs one average case more" {
  cases = repeated(0.1, 0, 3) + repeated(0.2, 1, 20)
  expect_rows(table_for(cases), [row(0.1, 0.2, 7.0 / 120.0)])
}

test "a moved pool of over fifty misses weighs just one average case more" {
  cases = repeated(0.1, 0, 99) + repeated(0.2, 1, 200)
  expect_rows(table_for(cases), [row(0.1, 0.2, 1.0 / 150.0)])
}

test "a large moved pool of either outcome weighs one average case more, at any scale" {
  count = each(51, 999, 20_000)
  weight = each(1.0, 0.25, 8.0)

  // The moved pool goes in as one upset in count + 1, beside a pool that has one in twice as many.
  beside = 2 * (count + 1)
  upsets = 2.0 / F64(count + 1 + beside)
  low = repeated(0.1, 0, count) + repeated(0.2, 1, beside)
  expect_rows(table_for(rescaled(low, weight)), [row(0.1, 0.2, upsets)])
  high = repeated(0.8, beside - 1, beside) + repeated(0.9, count, count)
  expect_rows(table_for(rescaled(high, weight)), [row(0.8, 0.9, 1.0 - upsets)])
}

test "a pool of unequal weights is joined as the number of cases that it's worth" {
  // These misses are worth 576 / 48 cases, so they go in at 1 / 13, and weigh 26.
  factor = each(1.0, 0.1)
  solid = repeated(0.3, 0, 12) + rescaled(repeated(0.3, 0, 4), 3.0) + repeated(0.4, 1, 20)
  expect_rows(table_for(rescaled(solid, factor)), [row(0.3, 0.4, 3.0 / 46.0)])

  // These are worth 36 / 12, so they're thin. They go in at 0.3, and weigh 8.
  thin = repeated(0.3, 0, 3) + [miss(0.3, 3.0)] + repeated(0.4, 2, 20)
  expect_rows(table_for(rescaled(thin, factor)), [row(0.3, 0.4, 4.4 / 28.0)])
}

test "a capped pool is joined at its cap, and weighs one average case more" {
  cases = repeated(0.6, 900, 1000) + repeated(0.7, 3, 3)
  expect_rows(table_for(cases), [row(0.6, 0.7, 902.8 / 1004.0)])
}

test "a pool that's exactly at its limit isn't moved, and so weighs no more, at any scale" {
  // The upper pool is worth two cases, and a third of it happened. The miss goes in at 0.4.
  cases = rescaled([miss(0.4), hit(0.5), hit(0.5), miss(0.5, 4.0)], F64(each(1..=30)) / 10.0)
  expect_rows(table_for(cases), [row(0.4, 0.5, 2.8 / 8.0)])
}

test "a pool that's beyond its limit only by rounding isn't moved, and so weighs no more" {
  (weight, corrected) = each((4.00000000000001, "0.350000"), (4.000001, "0.345455"))
  rows = table_for([miss(0.4), hit(0.5), hit(0.5), miss(0.5, weight)]).rows
  expect rows.map(only => only.corrected.to_fixed(6)) == [corrected]
}

test "one lucky hit at the top joins the pool below" {
  expect table_for(repeated(0.7, 5, 6) + [hit(0.75)]).rows == [row(0.7, 0.75, 0.8125)]
}

test "a hit that was stated above the pool below keeps its own row" {
  cases = repeated(0.8, 5, 6) + [hit(0.9)]
  expect_rows(table_for(cases), [row(0.8, 0.8, 5.0 / 6.0), row(0.9, 0.9, 0.9)])
}

test "neighbors with equal frequencies share a row of the correction" {
  cases = rescaled(repeated(0.3, 1, 2) + repeated(0.6, 3, 6), 0.1)
  expect_rows(table_for(cases), [row(0.3, 0.6, 0.5)])
}

test "a pool that's moved to its neighbor's frequency shares its row, at any scale" {
  low = [miss(0.05), miss(0.15)][..] + repeated(0.2, 1, 10)
  high = repeated(0.8, 9, 10) + [hit(0.85), hit(0.95)]
  cases = rescaled(low + high, each(rounding_factors))
  expect_rows(table_for(cases), [row(0.05, 0.2, 0.1), row(0.8, 0.95, 0.9)])
}
