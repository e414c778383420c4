// Pools neighboring predictions until their frequencies rise. This is the pool-adjacent-violators
// algorithm, and of all the curves that never fall, it finds the one with the least squared error.
import ./cases { Case, Probability }

// All the cases whose predictions are from `lowest` to `highest`, including both.
pub data Pool {
  lowest: Probability,
  highest: Probability,
  count: Int,
  weight: F64,
  // The weight of the cases that happened, and its share of the pool's weight.
  happened_weight: F64,
  frequency: Probability,
}

fn Pool.of(case: Case) -> Pool {
  Pool {
    lowest: case.prediction,
    highest: case.prediction,
    count: 1,
    weight: case.weight,
    happened_weight: if case.happened { case.weight } else { 0.0 },
    frequency: if case.happened { 1.0 } else { 0.0 },
  }
}

fn joined(lower: Pool, upper: Pool) -> Pool {
  weight = lower.weight + upper.weight
  happened_weight = lower.happened_weight + upper.happened_weight
  Pool {
    lowest: lower.lowest,
    highest: upper.highest,
    count: lower.count + upper.count,
    weight,
    happened_weight,
    frequency: happened_weight / weight,
  }
}

// Adds a pool at the top of a rising curve, and joins it with those below until the curve rises.
fn push_rising(edit pools: List<Pool>, pool: Pool) {
  var top = pool
  while pools.last() is some(below) and below.frequency >= top.frequency {
    top = joined(below, top)
    _ = pools.pop()
  }

  pools.push(top)
}

// Returns the reliability curve of valid cases that are in the order of their predictions.
pub fn pool_sorted(sorted: [Case]) -> List<Pool> {
  require sorted.size > 0

  // Equal predictions are gathered before they meet the curve, because a join is never undone, and
  // the first few of them could cause one that all of them together wouldn't.
  var pools = List<Pool>(), tied = Pool.of(sorted[0])
  for at in 1..sorted.size {
    next = Pool.of(sorted[at])
    if next.lowest == tied.highest {
      tied = joined(tied, next)
    } else {
      push_rising(edit pools, tied)
      tied = next
    }
  }

  push_rising(edit pools, tied)
  pools
}

// A curve usually ends in pools where nothing or everything happened, often of just a few cases.
// Taken as a forecast, that would be overconfident itself, so each of those pools gets one
// imaginary case, of its average weight, that went the other way.
pub fn without_certainty(curve: [Pool]) -> List<Pool> {
  var pools = List<Pool>()
  for pool in curve { push_rising(edit pools, doubted(pool)) }
  pools
}

fn doubted(pool: Pool) -> Pool {
  if 0.0 < pool.frequency < 1.0 { return pool }
  extra = pool.weight / F64(pool.count)
  weight = pool.weight + extra
  happened_weight = pool.happened_weight + if pool.frequency == 0.0 { extra } else { 0.0 }
  Pool { ..pool, weight, happened_weight, frequency: happened_weight / weight }
}
