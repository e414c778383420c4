// The rules for a table's values, which README.md gives under "How the correction is fitted".
//
// A curve usually ends in pools that are further out than their few cases can show. Taken as a
// forecast, that would be overconfident itself, so each such pool is moved toward its stated mean.
import ./cases { Case, Probability }
import ./correction { Row }
import ./pools { Pool, Tally, case_count, counts, frequency_of, pools_of, push_rising, rises }
import ./rounding { Sum, are_equal, is_above, really_rises }

// A pool is thin if its n is below this.
const thin_limit = 10.0

// Floats end at 2^1024. Moving a pool at most doubles its weight, so a total that's below 2 to this
// power leaves room to spare.
const scaled_total_exponent = 1020

// What the rules ask about a pool's own cases. They count as `n` cases, by their weights.
data Basis { n: F64, stated_mean: Probability }

fn Basis.is_thin(self) -> Bool { is_above(thin_limit, @n) }

// Where a pool is, beside those that aren't thin.
type Place = thin_bottom | inside | thin_top

// Returns a row for each pool of `curve`, which is the curve of `sorted`. Where the table wouldn't
// rise once pools are moved, neighbors are joined.
pub fn rows_for(curve: [Pool], sorted: [Case]) -> List<Row> {
  proved require rises(curve) and counts(curve, sorted.size)
  claim rows_rise(result) and (result.size > 0) == (curve.size > 0)

  // If every pool is thin, none is in a thin end.
  bases = bases_of(curve, sorted)
  first_solid = bases.find_where(basis => not basis.is_thin()) else 0
  last_solid = bases.find_last_where(basis => not basis.is_thin()) else curve.size - 1

  doublings = doublings_for(curve)
  var tallies = List<Tally>()
  for at, pool in curve {
    invariant rises(pools_of(tallies)) and (tallies.size > 0) == (at > 0)
    invariant at == 0 or every tally in tallies { tally.highest <= curve[at - 1].highest }
    invariant case_count(tallies) == curve[..at].sum(done => done.count)

    place: Place = if at < first_solid {
      :thin_bottom
    } else if at > last_solid {
      :thin_top
    } else {
      :inside
    }

    value = value_for(pool.frequency, bases[at], place)
    push_rising(edit tallies, weighed_for_joins(pool, value, bases[at].n, doublings))
  }

  tallies.map(tally => Row { lowest: tally.lowest, highest: tally.highest, corrected: tally.value })
}

// Returns the pool's frequency, or the value that the pool is moved to.
fn value_for(frequency: Probability, basis: Basis, place: Place) -> Probability {
  claim min(frequency, basis.stated_mean) <= result <= max(frequency, basis.stated_mean)
  claim if place is :thin_bottom { result >= basis.stated_mean }
  claim if place is :thin_top { result <= basis.stated_mean }

  // An end's value goes to every prediction beyond it, so a thin pool's luck mustn't push that out.
  Basis { n, stated_mean } = basis
  if place is :thin_bottom and frequency < stated_mean { return stated_mean }
  if place is :thin_top and frequency > stated_mean { return stated_mean }

  // These cases can't show that an outcome is rarer than one in n + 1.
  least = 1.0 / (n + 1.0)
  most = n / (n + 1.0)
  if frequency < least and frequency < stated_mean { return min(least, stated_mean) }
  if frequency > most and frequency > stated_mean { return max(most, stated_mean) }
  frequency
}

// A pool that was moved goes into a join at its new value, and weighs one average case more.
fn weighed_for_joins(pool: Pool, value: Probability, n: F64, doublings: Int) -> Tally {
  var weight = pool.weight.ldexp(doublings), happened = pool.happened_weight.ldexp(doublings)
  is_moved = not are_equal(value, pool.frequency)
  if is_moved {
    weight += weight / n
    happened = value * weight
  }

  Tally {
    lowest: pool.lowest,
    highest: pool.highest,
    count: pool.count,
    happened: Sum(happened),
    missed: Sum(weight - happened),
    value,
  }
}

// A join needs a share of a weight, and a tiny weight has no digits for that. So all are doubled
// this many times, which is exact, and keeps their ratios.
fn doublings_for(curve: [Pool]) -> Int {
  (_, exponent) = curve.sum(pool => pool.weight).frexp()
  scaled_total_exponent - exponent
}

fn bases_of(curve: [Pool], sorted: [Case]) -> List<Basis> {
  proved require counts(curve, sorted.size)
  claim result.size == curve.size

  var bases = List<Basis>(), start = 0
  for at, pool in curve {
    invariant bases.size == at and start == curve[..at].sum(done => done.count)

    own = sorted[start..start + pool.count]
    bases.push(Basis { n: n_of(own), stated_mean: stated_mean_of(pool, own) })
    start += pool.count
  }

  bases
}

// Returns the square of the total weight over the sum of the squared weights. It's exact if the
// weights are equal, and otherwise right to about its last digit, since a row's value rests on it.
// evidence.stet has two quicker ways, and says why they're kept apart.
fn n_of(own: [Case]) -> F64 {
  var heaviest = 0.0, total = Sum(), squares = Sum()
  for case in own { heaviest = max(heaviest, case.weight) }
  for case in own {
    // Weights become shares before they're squared, or they could overflow or underflow.
    share = case.weight / heaviest
    total.add(share)
    squares.add(share * share)
  }

  total.value() * (total.value() / squares.value())
}

// Returns the weighted mean of the predictions of the pool's `own` cases.
fn stated_mean_of(pool: Pool, own: [Case]) -> Probability {
  var happened = Sum(), missed = Sum()
  for case in own {
    // Weights become shares before they're multiplied, or they could underflow.
    share = case.weight / pool.weight
    happened.add(share * case.prediction)
    missed.add(share * (1.0 - case.prediction))
  }

  // Rounding could otherwise take the mean of equal predictions off them.
  frequency_of(happened, missed).clamp(pool.lowest, pool.highest)
}

// Each row's predictions, and its value, are above those of all the rows before it. No step is so
// small that rounding could have made it.
pub spec fn rows_rise(rows: [Row]) -> Bool {
  (every row in rows { row.lowest <= row.highest }) and every j in 0..rows.size {
    every i in 0..j {
      rows[i].highest < rows[j].lowest and really_rises(rows[i].corrected, rows[j].corrected)
    }
  }
}
