// Shows where chance alone could put the reliability curve, if every prediction were right.
import ./cases { Case, are_valid }
import ./chance { Simulation }
import ./pools { Pool, rises }
import ./rounding { is_above, really_rises }

// Bands are given at each hundredth of the scale and each hundredth of the cases, which is enough
// to draw them. One for every case would take memory for cases times rounds.
const steps = 100.0

// `frequency` is the real curve's height at `prediction`, and chance explains `low` to `high`.
// Each band stands alone, so even an honest curve is likely to be outside a few of them.
pub data Band { prediction: F64, frequency: F64, low: F64, high: F64 }

// Returns the predictions that get a band, in rising order. They don't depend on the outcomes.
pub fn choose_points(sorted: [Case]) -> List<F64> {
  claim every point in result {
    any case in sorted { identical(case.prediction, point) }
  }

  claim if sorted.size > 0 and are_valid(sorted) {
    result.last() == sorted[sorted.size - 1].prediction
  }

  var points = List<F64>(), last_step = (-1.0, -1.0)
  for at, case in sorted {
    if points.last() == case.prediction { continue }
    step = ((case.prediction * steps).round(), (F64(at) / F64(sorted.size) * steps).floor())
    if step != last_step or case.prediction == sorted[sorted.size - 1].prediction {
      points.push(case.prediction)
      last_step = step
    }
  }

  points
}

// Returns the curve's height at each point. Each has to be the prediction of one of its cases.
pub fn heights(curve: [Pool], points: [F64]) -> List<F64> {
  proved require rises(curve)
  claim result.size == points.size
  claim every at, point in points { is_height(curve, point, result[at]) }
  claim every height in result {
    any pool in curve { identical(height, F64(pool.frequency)) }
  }

  points.map(point => F64(curve[curve.partition_point(pool => pool.highest < point)].frequency))
}

// `simulated` has the heights of each round's curve.
pub fn bands(
  points: [F64],
  curve: [Pool],
  simulated: [List<F64>],
  simulation: Simulation,
) -> List<Band> {
  proved require rises(curve)
  claim result.size == points.size
  claim every at, band in result { identical(band.prediction, points[at]) }
  claim every band in result { is_height(curve, band.prediction, band.frequency) }
  claim every band in result { band.is_clear_cut() }

  real = heights(curve, points)
  List.filled_by(points.size, at => {
    (low, high) = simulation.limits(simulated.map(round => round[at]))
    Band {
      prediction: points[at],
      frequency: real[at],
      low: lowered(low, curve),
      high: raised(high, curve),
    }
  })
}

// A limit that equals a frequency, apart from rounding, is moved out to it, so that callers can
// compare the two plainly. That goes for any pool's frequency, or a band that was moved could pass
// a neighbor that wasn't.
fn lowered(low: F64, curve: [Pool]) -> F64 {
  proved require rises(curve)
  claim every pool in curve {
    not (pool.frequency < result) or really_rises(pool.frequency, result)
  }

  pool = curve.first_where(pool => not is_above(low, pool.frequency)) else return low
  min(low, pool.frequency)
}

fn raised(high: F64, curve: [Pool]) -> F64 {
  proved require rises(curve)
  claim every pool in curve {
    not (pool.frequency > result) or really_rises(result, pool.frequency)
  }

  pool = curve.last_where(pool => not is_above(pool.frequency, high)) else return high
  max(high, pool.frequency)
}

// If the frequency is beyond a limit at all, it's further than rounding could have taken it.
pub spec fn Band.is_clear_cut(self) -> Bool {
  (not (@frequency > @high) or really_rises(@high, @frequency))
    and (not (@frequency < @low) or really_rises(@frequency, @low))
}

spec fn is_height(curve: [Pool], prediction: F64, height: F64) -> Bool {
  every pool in curve {
    if pool.covers(prediction) { height == pool.frequency }
  }
}

// There's a band, and each is at a case's prediction and has the frequency of that case's pool.
pub spec fn follow(all: [Band], curve: [Pool], cases: [Case]) -> Bool {
  all.size > 0 and every band in all {
    is_height(curve, band.prediction, band.frequency)
      and any case in cases { identical(case.prediction, band.prediction) }
  }
}
