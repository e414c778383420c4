// Pools neighboring predictions until their frequencies rise. This is the pool-adjacent-violators
// algorithm, and of all the curves that never fall, it finds the one with the least squared error.
import ./cases { Case, Probability, is_in_order }

// All the cases whose predictions are from `lowest` to `highest`, including both.
pub data Pool {
  lowest: Probability,
  highest: Probability,
  count: Int,
  weight: F64,
  // The weight of the cases that happened, and its share of the pool's weight.
  happened_weight: F64,
  frequency: Probability,
}

fn Pool.of(case: Case) -> Pool {
  Pool {
    lowest: case.prediction,
    highest: case.prediction,
    count: 1,
    weight: case.weight,
    happened_weight: if case.happened { case.weight } else { 0.0 },
    frequency: if case.happened { 1.0 } else { 0.0 },
  }
}

fn joined(lower: Pool, upper: Pool) -> Pool {
  weight = lower.weight + upper.weight
  happened_weight = lower.happened_weight + upper.happened_weight
  Pool {
    lowest: lower.lowest,
    highest: upper.highest,
    count: lower.count + upper.count,
    weight,
    happened_weight,
    frequency: happened_weight / weight,
  }
}

// Adds a pool at the top of a rising curve, and joins it with those below until the curve rises.
fn push_rising(edit pools: List<Pool>, pool: Pool) {
  proved require rises(pools) and fits_above(pools, pool)
  claim rises(pools) and pools.size > 0 and pools[pools.size - 1].highest == pool.highest

  // Joining loses no case.
  claim every sorted: List<Case>, end: Size {
    if tiles(old pools, sorted, end - pool.count) and spans(pool, sorted, end) {
      tiles(pools, sorted, end)
    }
  }

  var top = pool
  while pools.last() is some(below) and below.frequency >= top.frequency {
    invariant rises(pools) and fits_above(pools, top) and top.highest == pool.highest

    decreases pools.size

    top = joined(below, top)
    _ = pools.pop()
  }

  pools.push(top)
}

// Returns the reliability curve of valid cases that are in the order of their predictions.
pub fn pool_sorted(sorted: [Case]) -> List<Pool> {
  require sorted.size > 0
  proved require is_in_order(sorted)
  claim rises(result) and partitions(result, sorted)

  // Equal predictions are gathered before they meet the curve, because a join is never undone, and
  // the first few of them could cause one that all of them together wouldn't.
  var pools = List<Pool>(), tied = Pool.of(sorted[0])
  for at in 1..sorted.size {
    invariant tiles(pools, sorted, at - tied.count) and spans(tied, sorted, at)

    next = Pool.of(sorted[at])
    if next.lowest == tied.highest {
      tied = joined(tied, next)
    } else {
      push_rising(edit pools, tied)
      tied = next
    }
  }

  push_rising(edit pools, tied)
  proof tiles_partition(pools, sorted, sorted.size)
  pools
}

// A curve usually ends in pools where nothing or everything happened, often of just a few cases.
// Taken as a forecast, that would be overconfident itself, so each of those pools gets one
// imaginary case, of its average weight, that went the other way.
pub fn without_certainty(curve: [Pool]) -> List<Pool> {
  proved require rises(curve)
  claim rises(result) and (result.size > 0) == (curve.size > 0)

  var pools = List<Pool>()
  for pool in curve { push_rising(edit pools, doubted(pool)) }

  pools
}

fn doubted(pool: Pool) -> Pool {
  if 0.0 < pool.frequency < 1.0 { return pool }
  extra = pool.weight / F64(pool.count)
  weight = pool.weight + extra
  happened_weight = pool.happened_weight + if pool.frequency == 0.0 { extra } else { 0.0 }
  Pool { ..pool, weight, happened_weight, frequency: happened_weight / weight }
}

pub spec fn Pool.covers(self, prediction: F64) -> Bool { @lowest <= prediction <= @highest }

// Each pool's predictions, and its frequency, are above those of all the pools before it. No step
// is so small that rounding could have made it.
pub spec fn rises(pools: [Pool]) -> Bool {
  (every pool in pools { pool.lowest <= pool.highest }) and every j in 0..pools.size {
    every i in 0..j {
      pools[i].highest < pools[j].lowest and pools[i].frequency < pools[j].frequency
        and (i + 1 < j or pools[j].frequency - pools[i].frequency > 1e-14 * pools[j].frequency)
    }
  }
}

spec fn fits_above(pools: [Pool], top: Pool) -> Bool {
  top.lowest <= top.highest and every pool in pools { pool.highest < top.lowest }
}

// The pool is made of the cases that come just before `end`.
spec fn spans(pool: Pool, sorted: [Case], end: Int) -> Bool {
  1 <= pool.count <= end <= sorted.size
    and pool.lowest == sorted[end - pool.count].prediction
    and pool.highest == sorted[end - 1].prediction
}

// The pools, one after another, are made of all the cases before `end`.
spec fn tiles(pools: [Pool], sorted: [Case], end: Int) -> Bool {
  top = pools.last() else return end == 0
  spans(top, sorted, end) and tiles(pools[..pools.size - 1], sorted, end - top.count)
}

// Each case is in exactly one pool, and each pool counts just the cases that are in it.
pub spec fn partitions(pools: [Pool], cases: [Case]) -> Bool {
  (every case in cases { pools.count(pool => pool.covers(case.prediction)) == 1 })
    and every pool in pools {
      pool.count > 0 and pool.count == cases.count(case => pool.covers(case.prediction))
    }
}

proof fn tiles_partition(pools: [Pool], sorted: [Case], end: Int) {
  require rises(pools), is_in_order(sorted), tiles(pools, sorted, end)
  claim 0 <= end <= sorted.size and partitions(pools, sorted[..end])

  top = pools.last() else return
  rest = pools[..pools.size - 1]
  start = end - top.count
  tiles_partition(rest, sorted, start)
  prove every case in sorted[..start] { case.prediction < top.lowest }
  prove every case in sorted[start..end] { top.covers(case.prediction) }
  prove sorted[..start].count(case => top.covers(case.prediction)) == 0
  prove every pool in rest {
    sorted[start..end].count(case => pool.covers(case.prediction)) == 0
  }

  prove every case in sorted[start..end] { rest.count(pool => pool.covers(case.prediction)) == 0 }
}
