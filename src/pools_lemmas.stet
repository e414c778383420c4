// The lemmas behind the claims in pools.stet.
part of pools

proof fn steps_add_up(lowest: Probability, lower: Probability, higher: Probability) {
  require lowest <= lower, is_above(higher, lower)
  claim really_rises(lowest, higher)
}

proof fn joins_cases(
  left: Sum,
  right: Sum,
  sorted: [Case],
  start: Int,
  cut: Int,
  end: Int,
  happened: Bool,
) {
  require 0 <= start < cut < end <= sorted.size
  require left.is_of(weights(sorted[start..cut], happened)),
    right.is_of(weights(sorted[cut..end], happened))
  claim left.plus(right).is_of(weights(sorted[start..end], happened))

  first = weights(sorted[start..cut], happened)
  second = weights(sorted[cut..end], happened)
  joins_terms(left, first, right, second)
}

proof fn adds_a_case(sum: Sum, sorted: [Case], start: Int, end: Int, happened: Bool) {
  require 0 <= start <= end < sorted.size, sum.is_of(weights(sorted[start..end], happened))

  spec term = if sorted[end].happened == happened { sorted[end].weight } else { 0.0 }
  claim sum.plus(Sum(term)).is_of(weights(sorted[start..end + 1], happened))
}

proof fn tiles_weigh(tallies: [Tally], sorted: [Case], end: Int) {
  require rises(pools_of(tallies)), is_in_order(sorted), tiles(tallies, sorted, end)
  claim 0 <= end <= sorted.size and weighs(pools_of(tallies), sorted[..end])

  tally = tallies.last() else return
  top = tally.pool()
  rest = pools_of(tallies[..tallies.size - 1])
  start = end - top.count
  tiles_weigh(tallies[..tallies.size - 1], sorted, start)
  prove identical(pools_of(tallies), rest + [top])
  prove every case in sorted[..start] { case.prediction < top.lowest }
  prove identical(sorted[..end], sorted[..start] + sorted[start..end])
  owns_the_last(top, sorted[..start], sorted[start..end])
  prove every pool in rest {
    pool.adds_up(sorted[..end].filter(case => pool.covers(case.prediction)))
  } by {
    owns_none_of_the_last(pool, sorted[..start], sorted[start..end])
  }
}

proof fn owns_the_last(pool: Pool, first: [Case], last: [Case]) {
  require every case in first { not pool.covers(case.prediction) }
  require every case in last { pool.covers(case.prediction) }
  claim identical((first + last).filter(case => pool.covers(case.prediction)), last)
}

proof fn owns_none_of_the_last(pool: Pool, first: [Case], last: [Case]) {
  require every case in last { not pool.covers(case.prediction) }
  claim identical(
    (first + last).filter(case => pool.covers(case.prediction)),
    first.filter(case => pool.covers(case.prediction)),
  )
}

proof fn tiles_partition(tallies: [Tally], sorted: [Case], end: Int) {
  require rises(pools_of(tallies)), is_in_order(sorted), tiles(tallies, sorted, end)
  claim 0 <= end <= sorted.size and partitions(pools_of(tallies), sorted[..end])

  top = pools_of(tallies).last() else return
  rest = pools_of(tallies[..tallies.size - 1])
  start = end - top.count
  tiles_partition(tallies[..tallies.size - 1], sorted, start)
  prove identical(pools_of(tallies), rest + [top])
  prove every case in sorted[..start] { case.prediction < top.lowest }
  prove every case in sorted[start..end] { top.covers(case.prediction) }
  prove sorted[..start].count(case => top.covers(case.prediction)) == 0
  prove every pool in rest {
    sorted[start..end].count(case => pool.covers(case.prediction)) == 0
  }

  prove every case in sorted[start..end] { rest.count(pool => pool.covers(case.prediction)) == 0 }
}

pub proof fn whole_pools_are_exact(pools: [Pool], sorted: [Case], cases: [Case]) {
  require weighs(pools, sorted), is_permutation(sorted, cases), are_whole(cases)
  claim every pool in pools {
    pool.is_exact_for(cases.filter(case => pool.covers(case.prediction)))
  } by {
    own = sorted.filter(case => pool.covers(case.prediction))
    given = cases.filter(case => pool.covers(case.prediction))
    permutation_filter(sorted, cases, case => pool.covers(case.prediction))
    prove are_whole(given)
    whole_pool_is_exact(pool, own)

    // Exact sums don't depend on the order of the cases.
    prove whole_weight(own, true) == whole_weight(given, true)
    prove whole_weight(own, false) == whole_weight(given, false)
  }
}

proof fn whole_pool_is_exact(pool: Pool, own: [Case]) {
  require pool.adds_up(own), are_whole(own)
  claim pool.is_exact_for(own)

  hits = whole_weight(own, true)
  misses = whole_weight(own, false)
  prove 0 <= hits and 0 <= misses and hits + misses == own.sum(case => whole(case.weight))
  whole_weights_add_exactly(own, true)
  whole_weights_add_exactly(own, false)
  prove identical(F64(hits) + F64(misses), F64(hits + misses))
}

proof fn whole_weights_add_exactly(own: [Case], happened: Bool) {
  require are_whole(own)
  claim 0 <= whole_weight(own, happened) <= max_whole
  claim every sum: Sum {
    if sum.is_of(weights(own, happened)) {
      identical(sum.value(), F64(whole_weight(own, happened)))
    }
  } by {
    prove weights(own, happened).sum(term => whole(term)) == whole_weight(own, happened)
    whole_terms_add_exactly(sum, weights(own, happened))
  }
}
