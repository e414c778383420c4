// The ends of a correction, where none or all of a pool's cases happened.
import ./helpers { expect_rows, row, table_for }
import ./samples { hit, miss, repeated, rescaled }

test "a run is joined at its new value, and weighs one average case more" {
  cases = repeated(0.1, 0, 3) + repeated(0.2, 1, 20)
  expect_rows(table_for(cases), [row(0.1, 0.2, 7.0 / 120.0)])
}

test "a run of over fifty misses is joined at that weight too" {
  cases = repeated(0.1, 0, 99) + repeated(0.2, 1, 200)
  expect_rows(table_for(cases), [row(0.1, 0.2, 1.0 / 150.0)])
}

test "so is a longer run of either outcome, whatever its cases weigh" {
  count = each(51, 999, 20_000)
  weight = each(1.0, 0.25, 8.0)

  // The run goes in as one upset in count + 1, beside a pool that has one in twice as many.
  beside = 2 * (count + 1)
  upsets = 2.0 / F64(count + 1 + beside)
  low = repeated(0.1, 0, count) + repeated(0.2, 1, beside)
  expect_rows(table_for(rescaled(low, weight)), [row(0.1, 0.2, upsets)])
  high = repeated(0.8, beside - 1, beside) + repeated(0.9, count, count)
  expect_rows(table_for(rescaled(high, weight)), [row(0.8, 0.9, 1.0 - upsets)])
}

test "a pool of unequal weights is joined as the number of cases that it's worth" {
  // These misses are worth 576 / 48 cases, so they go in at 1 / 13, and weigh 26.
  factor = each(1.0, 0.1)
  solid = repeated(0.3, 0, 12) + rescaled(repeated(0.3, 0, 4), 3.0) + repeated(0.4, 1, 20)
  expect_rows(table_for(rescaled(solid, factor)), [row(0.3, 0.4, 3.0 / 46.0)])

  // These are worth 36 / 12, so they're thin. They go in at 0.3, and weigh 8.
  thin = repeated(0.3, 0, 3) + [miss(0.3, 3.0)] + repeated(0.4, 2, 20)
  expect_rows(table_for(rescaled(thin, factor)), [row(0.3, 0.4, 4.4 / 28.0)])
}

test "a hit that was stated above the pool below keeps its own row" {
  cases = repeated(0.8, 5, 6) + [hit(0.9)]
  expect_rows(table_for(cases), [row(0.8, 0.8, 5.0 / 6.0), row(0.9, 0.9, 0.9)])
}
