// Pools neighboring predictions until their frequencies rise. This is the pool-adjacent-violators
// algorithm, and of all the curves that never fall, it finds the one with the least squared error.
import ./cases { Case, Probability, are_valid, is_in_order }
import ./rounding {
  Sum, is_above, joins_terms, max_whole, really_rises, whole, whole_terms_add_exactly,
}

part pools_lemmas

// All the cases whose predictions are from `lowest` to `highest`, including both.
pub data Pool {
  lowest: Probability,
  highest: Probability,
  count: Int,
  weight: F64,
  // The weight of the cases that happened, and its share of the pool's weight.
  happened_weight: F64,
  frequency: Probability,
}

// A pool that may still be joined with others. Its misses are added up apart from its hits, so that
// rounding can't take its frequency above 1.
pub data Tally {
  lowest: Probability,
  highest: Probability,
  count: Int,
  happened: Sum,
  missed: Sum,
  // The share of its weight that's in `happened`. In a curve that's the pool's frequency, and in a
  // table, where pools may have been moved, it's the row's value.
  value: Probability,
}

fn Tally.pool(self) -> Pool {
  Pool {
    lowest: @lowest,
    highest: @highest,
    count: @count,
    weight: @happened.value() + @missed.value(),
    happened_weight: @happened.value(),
    frequency: @value,
  }
}

// That the share is from 0 to 1 is checked at run time, since it rests on the accuracy of Sums.
pub fn frequency_of(happened: Sum, missed: Sum) -> Probability {
  happened.value() / (happened.value() + missed.value())
}

fn joined(lower: Tally, upper: Tally) -> Tally {
  claim every sorted: List<Case>, end: Size {
    if spans(upper, sorted, end) and spans(lower, sorted, end - upper.count) {
      spans(result, sorted, end)
    }
  } by {
    cut = end - upper.count
    joins_cases(lower.happened, upper.happened, sorted, cut - lower.count, cut, end, true)
    joins_cases(lower.missed, upper.missed, sorted, cut - lower.count, cut, end, false)
  }

  happened = lower.happened.plus(upper.happened)
  missed = lower.missed.plus(upper.missed)
  Tally {
    lowest: lower.lowest,
    highest: upper.highest,
    count: lower.count + upper.count,
    happened,
    missed,
    value: frequency_of(happened, missed),
  }
}

// Adds a tally at the top of a rising curve, and joins it with those below until the curve rises.
pub fn push_rising(edit tallies: List<Tally>, tally: Tally) {
  proved require rises(pools_of(tallies)) and fits_above(tallies, tally)
  proved require tally.count >= 0 and every other in tallies { other.count >= 0 }
  proved require case_count(tallies) + tally.count <= Int.max_value()
  claim rises(pools_of(tallies))
  claim case_count(tallies) == case_count(old tallies) + tally.count
  claim every other in tallies { other.count >= 0 }
  claim tallies.size > 0 and tallies[tallies.size - 1].highest == tally.highest
  claim every other in tallies { other.highest <= tally.highest }

  // Joining loses no case.
  claim every sorted: List<Case>, end: Size {
    if tiles(old tallies, sorted, end - tally.count) and spans(tally, sorted, end) {
      tiles(tallies, sorted, end)
    }
  }

  var top = tally
  while tallies.last() is some(below) and not is_above(top.value, below.value) {
    invariant rises(pools_of(tallies)) and fits_above(tallies, top) and top.highest == tally.highest
    invariant case_count(tallies) + top.count == case_count(old tallies) + tally.count
    invariant every sorted: List<Case>, end: Size {
      if tiles(old tallies, sorted, end - tally.count) and spans(tally, sorted, end) {
        tiles(tallies, sorted, end - top.count) and spans(top, sorted, end)
      }
    }

    decreases tallies.size

    top = joined(below, top)
    _ = tallies.pop()
  }

  prove every below in tallies { really_rises(below.value, top.value) } by {
    steps_add_up(below.value, tallies[tallies.size - 1].value, top.value)
  }

  tallies.push(top)
}

// Returns the cases from `start` on that are sure to share a pool. Equal predictions are gathered
// before they meet the curve, because a join is never undone, and the first few of them could cause
// one that all of them together wouldn't.
fn gathered(sorted: [Case], start: Int) -> Tally {
  require 0 <= start < sorted.size
  proved require are_valid(sorted)
  claim spans(result, sorted, start + result.count)
  claim start + result.count == sorted.size
    or sorted[start + result.count].prediction != result.highest

  var happened = Sum(), missed = Sum(), end = start, has_miss = false
  loop {
    // Each sum holds just the cases that have been gathered so far.
    invariant start <= end < sorted.size
    invariant happened.is_of(weights(sorted[start..end], true))
    invariant missed.is_of(weights(sorted[start..end], false))

    proof adds_a_case(happened, sorted, start, end, true)
    proof adds_a_case(missed, sorted, start, end, false)
    case = sorted[end]
    happened.add(if case.happened { case.weight } else { 0.0 })
    missed.add(if case.happened { 0.0 } else { case.weight })
    has_miss = has_miss or not case.happened
    end += 1
    if end == sorted.size { break }
    next = sorted[end]
    if next.prediction == case.prediction { continue }

    // The curve can't rise after hits alone, or to a miss alone. Seeing that here is just faster.
    is_alone = end + 1 == sorted.size or sorted[end + 1].prediction != next.prediction
    if not is_alone or (has_miss and next.happened) { break }
  }

  Tally {
    lowest: sorted[start].prediction,
    highest: sorted[end - 1].prediction,
    count: end - start,
    happened,
    missed,
    value: frequency_of(happened, missed),
  }
}

// Returns the reliability curve of valid cases that are in the order of their predictions.
pub fn pool_sorted(sorted: [Case]) -> List<Pool> {
  require sorted.size > 0
  proved require are_valid(sorted) and is_in_order(sorted)
  claim counts(result, sorted.size)
  claim rises(result) and partitions(result, sorted) and weighs(result, sorted)

  var tallies = List<Tally>(), start = 0
  while start < sorted.size {
    invariant tiles(tallies, sorted, start) and rises(pools_of(tallies))
    invariant case_count(tallies) == start and every tally in tallies { tally.count >= 0 }

    decreases sorted.size - start

    tally = gathered(sorted, start)
    push_rising(edit tallies, tally)
    start += tally.count
  }

  proof tiles_partition(tallies, sorted, sorted.size)
  proof tiles_weigh(tallies, sorted, sorted.size)
  tallies.map(tally => tally.pool())
}

pub spec fn pools_of(tallies: [Tally]) -> [Pool] { tallies.map(tally => tally.pool()) }

pub spec fn case_count(tallies: [Tally]) -> Int { tallies.sum(tally => tally.count) }

// The pools' counts add up to the total.
pub spec fn counts(pools: [Pool], total: Int) -> Bool {
  (every pool in pools { pool.count >= 0 }) and pools.sum(pool => pool.count) == total
}

pub spec fn Pool.covers(self, prediction: F64) -> Bool { @lowest <= prediction <= @highest }

// Each pool's predictions, and its frequency, are above those of all the pools before it. No step
// is so small that rounding could have made it.
pub spec fn rises(pools: [Pool]) -> Bool {
  (every pool in pools { pool.lowest <= pool.highest }) and every j in 0..pools.size {
    every i in 0..j {
      pools[i].highest < pools[j].lowest and really_rises(pools[i].frequency, pools[j].frequency)
    }
  }
}

spec fn fits_above(tallies: [Tally], top: Tally) -> Bool {
  top.lowest <= top.highest and every tally in tallies { tally.highest < top.lowest }
}

// The tally is made of the cases that come just before `end`, and of their weights.
spec fn spans(tally: Tally, sorted: [Case], end: Int) -> Bool {
  1 <= tally.count <= end <= sorted.size
    and tally.lowest == sorted[end - tally.count].prediction
    and tally.highest == sorted[end - 1].prediction
    and tally.adds_up(sorted[end - tally.count..end])
}

spec fn Tally.adds_up(self, own: [Case]) -> Bool {
  @happened.is_of(weights(own, true))
    and @missed.is_of(weights(own, false))
    and @value == @happened.value() / (@happened.value() + @missed.value())
}

// The weight of each case that had this outcome, and 0 for each of the others.
spec fn weights(cases: [Case], happened: Bool) -> [F64] {
  cases.map(case => if case.happened == happened { case.weight } else { 0.0 })
}

// Each pool's weights are sums of just its own cases, and its frequency is the share that happened.
pub spec fn weighs(pools: [Pool], sorted: [Case]) -> Bool {
  every pool in pools {
    pool.adds_up(sorted.filter(case => pool.covers(case.prediction)))
  }
}

spec fn Pool.adds_up(self, own: [Case]) -> Bool {
  @frequency == @happened_weight / @weight and any happened: Sum, missed: Sum {
    happened.is_of(weights(own, true))
      and missed.is_of(weights(own, false))
      and identical(@happened_weight, happened.value())
      and identical(@weight, happened.value() + missed.value())
  }
}

// The tallies, one after another, are made of all the cases before `end`.
spec fn tiles(tallies: [Tally], sorted: [Case], end: Int) -> Bool {
  top = tallies.last() else return end == 0
  spans(top, sorted, end) and tiles(tallies[..tallies.size - 1], sorted, end - top.count)
}

// Each case is in exactly one pool, and each pool counts just the cases that are in it.
pub spec fn partitions(pools: [Pool], cases: [Case]) -> Bool {
  (every case in cases { pools.count(pool => pool.covers(case.prediction)) == 1 })
    and every pool in pools {
      pool.count > 0 and pool.count == cases.count(case => pool.covers(case.prediction))
    }
}

// The weights are whole numbers, and floats can hold their total.
pub spec fn are_whole(cases: [Case]) -> Bool {
  (every case in cases { identical(case.weight, F64(whole(case.weight))) })
    and cases.sum(case => whole(case.weight)) <= max_whole
}

// The exact weight of the cases that had this outcome.
pub spec fn whole_weight(cases: [Case], happened: Bool) -> Int {
  cases.sum(case => if case.happened == happened { whole(case.weight) } else { 0 })
}

// This says what `adds_up` does, but without relying on Sum.
pub spec fn Pool.is_exact_for(self, own: [Case]) -> Bool {
  hits = whole_weight(own, true)
  total = hits + whole_weight(own, false)
  0 <= hits <= total <= max_whole
    and @happened_weight == F64(hits)
    and @weight == F64(total)
    and @frequency == F64(hits) / F64(total)
}
