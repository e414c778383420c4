// A pool of n cases is corrected to at least 1 / (n + 1) and at most n / (n + 1), unless its stated
// mean is further out than that.
import calibration { Options, fit_correction }
import ../helpers { expect_rows, row, table_for }
import ../samples { hit, miss, repeated, rescaled }

test "a pool of only hits or only misses moves a timid prediction as far as its limit" {
  expect_rows(table_for(repeated(0.6, 4, 4)), [row(0.6, 0.6, 0.8)])
  expect_rows(table_for(repeated(0.1, 0, 19)), [row(0.1, 0.1, 0.05)])
}

test "a pool of only hits or only misses isn't corrected to certainty" {
  timid = repeated(0.4, 0, 3) + repeated(0.5, 1, 2) + repeated(0.6, 4, 4)
  expect table_for(timid).rows == [row(0.4, 0.4, 0.25), row(0.5, 0.5, 0.5), row(0.6, 0.6, 0.8)]
  expect table_for([hit(0.3, 7.0)]).rows == [row(0.3, 0.3, 0.5)]

  bold = repeated(0.1, 0, 3) + repeated(0.5, 1, 2) + repeated(0.9, 4, 4)
  expect table_for(bold).rows == [row(0.1, 0.1, 0.1), row(0.5, 0.5, 0.5), row(0.9, 0.9, 0.9)]
  expect table_for([hit(0.9, 7.0)]).rows == [row(0.9, 0.9, 0.9)]
}

test "the limits go by the number of cases, however many there are and whatever they all weigh" {
  count = each(1, 2, 50, 51, 999, 20_000)
  weight = each(1.0, 0.25, 8.0)
  (low, high) = each((0.1, 0.9), (0.5, 0.5))
  expect table_for(rescaled(repeated(low, 0, count), weight)).rows
    == [row(low, low, min(1.0 / F64(count + 1), low))]
  expect table_for(rescaled(repeated(high, count, count), weight)).rows
    == [row(high, high, max(F64(count) / F64(count + 1), high))]
}

test "a frequency that's 1 apart from rounding isn't corrected to certainty" {
  (stated, corrected) = each((0.4, 0.5), (0.6, 0.6), (0.9, 0.9))
  cases = rescaled([hit(stated, 1e16), miss(stated)], each(1.0, 0.1))
  expect_rows(table_for(cases), [row(stated, stated, corrected)])
}

test "misses don't raise a risk, and hits don't lower a chance" {
  expect_rows(table_for(repeated(0.001, 0, 9)), [row(0.001, 0.001, 0.001)])
  expect_rows(table_for(repeated(0.999, 9, 9)), [row(0.999, 0.999, 0.999)])
}

test "one heavy miss doesn't raise the right predictions above it" {
  cases = [miss(0.01, 1000.0)][..] + repeated(0.1, 10, 100) + repeated(0.3, 30, 100)
  expect_rows(table_for(cases), [row(0.01, 0.01, 0.01), row(0.1, 0.1, 0.1), row(0.3, 0.3, 0.3)])
}

test "a correction that helps elsewhere doesn't raise a risk that never happened" {
  cases = repeated(0.001, 0, 20) + repeated(0.5, 250, 500) + repeated(0.9, 350, 500)
  tested = fit_correction(cases + cases, Options { hold_out: :last(1020) })
  expect_rows(tested.correction, [row(0.001, 0.001, 0.001), row(0.5, 0.5, 0.5), row(0.9, 0.9, 0.7)])
  expect tested.trial.error_before.to_fixed(6) == "0.245098"
  expect tested.trial.error_after.to_fixed(6) == "0.225490"
  expect tested.trial.verdict == :helps
}

test "a pool of different predictions stops at their weighted mean" {
  cases = repeated(0.01, 0, 2) + [miss(0.04, 2.0)] + repeated(0.5, 1, 2)
  expect_rows(table_for(rescaled(cases, each(1.0, 0.1))), [
    row(0.01, 0.04, 0.025),
    row(0.5, 0.5, 0.5),
  ])
}

test "certain predictions that were all right stay certain" {
  correction = table_for(repeated(0.0, 0, 5) + repeated(0.5, 1, 2) + repeated(1.0, 5, 5))
  expect correction.rows.map(one => F64(one.corrected)) == [0.0, 0.5, 1.0]
  expect correction.apply(0.25) == 0.25
}
