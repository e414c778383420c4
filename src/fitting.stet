// Fits a correction to some cases, and judges it on the others.
import ./cases as input { Case }
import ./chance
import ./correction { Correction }
import ./options { HoldOut, InvalidOptions, Options }
import ./pools
import ./table_values
import ./trial { Trial, judge }

pub data TestedCorrection {
  // This is the very table that was judged. It isn't fitted again to all the cases.
  correction: Correction,
  trial: Trial,
  // For each case, in the caller's order, whether it judged the correction instead of fitting it.
  is_held_out: List<Bool>,
}

pub fn fit_and_judge(cases: [Case], options: Options) -> TestedCorrection fails InvalidOptions {
  proved require input.are_valid(cases)
  claim succeeds == options.suit(cases.size)
  claim if succeeds { splits(result.is_held_out, cases.size, options.hold_out) }
  claim if succeeds {
    result.trial.count == result.is_held_out.count(is_held => is_held)
  }

  claim if succeeds { result.trial.agrees_with_its_errors() }

  simulation = chance.Simulation(options)
  is_held_out = choose_held_out(cases.size, options)
  correction = fit(select(cases, is_held_out, false))
  trial = judge(correction, select(cases, is_held_out, true), simulation)
  TestedCorrection { correction, trial, is_held_out }
}

// It isn't shown the cases, so nothing about a case can decide which side it's on.
fn choose_held_out(total: Size, options: Options) -> List<Bool> fails InvalidOptions {
  claim succeeds == options.hold_out.can_split(total)
  claim if succeeds { splits(result, total, options.hold_out) }

  count = match options.hold_out {
    :last(wanted) => wanted
    :random_share(share) => {
      if not (0.0 < share < 1.0) { fail :bad_hold_out }

      // With few cases, rounding to the nearest could leave one side with none.
      min(max(Int((share * F64(total)).round()), 1), total - 1)
    }
  }

  if not (0 < count < total) { fail :bad_hold_out }
  var is_held_out = List.filled_by(total, at => at >= total - count)
  prove is_held_out.count(is_held => is_held) == count
  if options.hold_out is :random_share(_) {
    var rng = chance.generator(options.seed, :hold_out, 0)
    rng.shuffle(edit is_held_out)
  }

  is_held_out
}

pub fn select(cases: [Case], is_held_out: [Bool], wanted: Bool) -> List<Case> {
  require is_held_out.size == cases.size
  claim identical(result, side(cases, is_held_out, wanted, cases.size))
  claim result.size == is_held_out.count(is_held => is_held == wanted)
  claim if input.are_valid(cases) { input.are_valid(result) }

  var selected = List<Case>()
  for at, case in cases {
    if is_held_out[at] == wanted { selected.push(case) }
  }

  selected
}

pub fn fit(cases: [Case]) -> Correction {
  proved require cases.size > 0 and input.are_valid(cases)

  sorted = input.in_prediction_order(cases)
  rows = table_values.rows_for(pools.pool_sorted(sorted), sorted)
  Correction.from_rows(rows) catch _ { panic("a table's rows are in rising order") }
}

// As many cases are held out as were asked for, and each side has at least one.
pub spec fn splits(is_held_out: [Bool], total: Size, hold_out: HoldOut) -> Bool {
  count = is_held_out.count(is_held => is_held)
  is_held_out.size == total and 0 < count < total and match hold_out {
    :last(wanted) => count == wanted
      and every at in 0..total { is_held_out[at] == (at >= total - wanted) }
    :random_share(share) =>
      count == ((share * F64(total)).round().to_int() else 0).clamp(1, total - 1)
  }
}

// The cases before `end` that are held out, or those that aren't.
pub spec fn side(cases: [Case], is_held_out: [Bool], wanted: Bool, end: Int) -> [Case] {
  if not (0 < end <= min(cases.size, is_held_out.size)) { return [] }
  before = side(cases, is_held_out, wanted, end - 1)
  if is_held_out[end - 1] == wanted { before + [cases[end - 1]] } else { before }
}
