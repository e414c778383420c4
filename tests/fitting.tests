// Holding cases out of a fit. The rules for the table itself are tested in table/.
import calibration { Case, InvalidCases, InvalidOptions, Options, fit_correction }
import ./samples { Samples, cases_of, hit, miss, repeated }

test "the trial weighs the errors of the held-out cases alone" {
  cases = repeated(1.0, 3, 4) + [hit(1.0), miss(1.0, 3.0)]
  tested = fit_correction(cases, Options { hold_out: :last(2) })
  expect tested.is_held_out == [false, false, false, false, true, true]
  expect tested.trial.count == 2 and tested.trial.error_before == 0.75
  expect tested.trial.error_after == (0.0625 + 3.0 * 0.5625) / 4.0
}

fn held_out_count(total: Size, share: F64) -> Int {
  tested = fit_correction(repeated(0.5, 1, total), Options { hold_out: :random_share(share) })
  tested.is_held_out.count(is_held => is_held)
}

// A share is rounded to the nearest case, but leaves one on each side.
test held_out_count {
  100, 0.25 => 25
  10, 0.27  => 3
  10, 0.23  => 2
  2, 0.01   => 1
  3, 0.99   => 2
}

test "the seed decides which cases are held out, from all through the list" {
  cases = repeated(0.5, 200, 400)
  first = fit_correction(cases).is_held_out
  expect first == fit_correction(cases).is_held_out
  expect first != fit_correction(cases, Options { seed: 1 }).is_held_out
  expect 35 <= first[..200].count(is_held => is_held) <= 65
}

test "a hold-out that leaves nothing to fit or to judge is refused" {
  cases = repeated(0.5, 2, 4)
  count = each(Int.min_value(), 0, 4, Int.max_value())
  expect fit_correction(cases, Options { hold_out: :last(count) }) fails InvalidOptions.bad_hold_out
  share = each(0.0, 1.0, F64.nan())
  expect fit_correction(cases, Options {
    hold_out: :random_share(share),
  }) fails InvalidOptions.bad_hold_out

  expect fit_correction([hit(0.5)]) fails InvalidOptions.bad_hold_out
}

test "a bad case is refused even if it's held out" {
  cases = [hit(0.5), hit(1.5)]
  expect fit_correction(cases, Options { hold_out: :last(1) }) fails InvalidCases.bad_prediction(1)
}

test "replacing the held-out cases doesn't change the correction" (samples: Samples, seed: Int) {
  cases = cases_of(samples)
  tested = fit_correction(cases, Options { seed })
  replaced = List.filled_by(cases.size, at => {
    if tested.is_held_out[at] {
      Case { prediction: 0.55, happened: not cases[at].happened, weight: 99.0 }
    } else {
      cases[at]
    }
  })

  expect fit_correction(replaced, Options { seed }).correction.rows == tested.correction.rows
}
