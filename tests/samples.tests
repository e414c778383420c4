// Cases for the tests to use.
import calibration { Case }
import random

pub fn hit(prediction: F64, weight: F64 = 1.0) -> Case {
  Case { prediction, happened: true, weight }
}

pub fn miss(prediction: F64, weight: F64 = 1.0) -> Case {
  Case { prediction, happened: false, weight }
}

// Returns `count` cases with one prediction, of which the first `hits` happened.
pub fn repeated(prediction: F64, hits: Size, count: Size) -> List<Case> {
  List.filled_by(count, at => Case { prediction, happened: at < hits })
}

// Returns cases whose true chances are spread from 0 to 1, with weights from 1 to 4. `predict` says
// what is stated for a true chance.
pub fn drawn(seed: Int, count: Size, predict: fn(F64) -> F64) -> List<Case> {
  var rng = random.new(seed), cases = List<Case>()
  for _ in 0..count {
    chance = rng.float()
    cases.push(Case {
      prediction: predict(chance),
      happened: rng.chance(chance),
      weight: 1.0 + 3.0 * rng.float(),
    })
  }

  cases
}

// A case to generate. There are few predictions, so ties are common, and the weights are whole
// numbers, so their sums are exact.
pub data Sample { tenths: Int where 0 <= it <= 10, happened: Bool, weight: Int where 1 <= it <= 5 }
pub type Samples = List<Sample> where 2 <= it.size <= 40

pub fn cases_of(samples: [Sample]) -> List<Case> {
  samples.map(sample => Case {
    prediction: F64(sample.tenths) / 10.0,
    happened: sample.happened,
    weight: F64(sample.weight),
  })
}

// A case to generate, with numbers from the ends of their ranges and numbers that round.
pub data WildSample { prediction: u8, happened: Bool, weight: u8 }
pub type WildSamples = List<WildSample> where 2 <= it.size <= 40

pub const wild_predictions: List<F64> = [
  -0.0, 0.0, 5e-324, 1e-323, 1e-200, 0.1, 0.3, 0.30000000000000004, 0.5, 0.7, 0.9999999999999999,
  1.0,
]

const wild_weights: List<F64> = [1.0, 0.1, 3.7, 5e-324, 1e-300, 1e-17, 1e17, 1e290]

pub fn wild_cases_of(samples: [WildSample]) -> List<Case> {
  samples.map(sample => Case {
    prediction: wild_predictions[Int(sample.prediction) % wild_predictions.size],
    happened: sample.happened,
    weight: wild_weights[Int(sample.weight) % wild_weights.size],
  })
}

// Returns the cases with every weight multiplied by `factor`.
pub fn rescaled(cases: [Case], factor: F64) -> List<Case> {
  cases.map(case => Case { ..case, weight: case.weight * factor })
}

// Returns groups of cases that are full of ties: a group's frequency often equals its neighbor's or
// its own prediction. The weights are whole numbers, so every sum is exact until they're rescaled.
pub fn full_of_ties(seed: Int) -> List<Case> {
  var rng = random.new(seed), cases = List<Case>(), hits = 0
  for tenths in 0..=10 {
    if rng.chance(0.4) { continue }
    hits = [hits, tenths, rng.below(11)][rng.below(3)]
    prediction = F64(tenths) / 10.0
    for _ in 0..=rng.below(3) {
      // The misses are sometimes gathered into one case of the same total weight.
      weight = F64(1 + rng.below(3))
      cases.append(
        if hits < 10 and rng.chance(0.3) {
          rescaled(repeated(prediction, hits, hits) + [miss(prediction, F64(10 - hits))], weight)
        } else {
          rescaled(repeated(prediction, hits, 10), weight)
        }
      )
    }
  }

  if cases.size < 2 { repeated(0.3, 3, 10) } else { cases }
}

// Returns cases whose lowest prediction always missed, and whose highest always hit. Beside each
// are groups where the other outcome is rare, so a table often has to move pools and join them.
// Predictions are in thousandths, and weights are whole numbers up to 1,000.
pub fn with_lopsided_ends(seed: Int) -> List<Case> {
  var rng = random.new(seed), cases = List<Case>()
  for happened in [false, true] {
    // A group's distance is from certainty, in thousandths.
    var distance = [0, 1, 50, 100, 200][rng.below(5)]
    for group in 0..=rng.below(5) {
      prediction = F64(if happened { 1000 - distance } else { distance }) / 1000.0
      upsets = if group == 0 { 0 } else { rng.below(3) }
      count = upsets + [1, 2, 3, 8, 9, 19][rng.below(6)]
      weight = [1.0, 1.0, 2.0, 3.0, 1000.0][rng.below(5)]
      hits = if happened { count - upsets } else { upsets }
      cases.append(rescaled(repeated(prediction, hits, count), weight))
      distance += [1, 25, 50][rng.below(3)]
    }
  }

  cases
}

// Numbers to rescale weights by, which make them round in different ways.
pub const rounding_factors: List<F64> = [1.0, 0.1, 0.3, 0.7, 0.005, 1.1]

// Returns a number to rescale weights by, from 1e-280 to 1e280.
pub fn any_factor(seed: Int) -> F64 {
  var rng = random.stream(seed, 1)
  10.0.pow(560.0 * rng.float() - 280.0)
}

// Returns events that come in runs of hits and of misses. Their predictions start out right, and
// move by `drift` at a time. The weights are whole numbers.
pub fn on_a_schedule(seed: Int, count: Size, drift: F64) -> List<Case> {
  var rng = random.new(seed)
  (hits, period) = [(20, 40), (20, 50), (36, 50), (30, 100), (16, 200), (184, 200)][rng.below(6)]
  per_prediction = [1, 1, 2, 5][rng.below(4)]
  step = if rng.chance(0.5) { drift } else { -drift }
  heavier = F64(1 + rng.below(3))
  List.filled_by(count, at => Case {
    prediction: F64(hits) / F64(period) + step * F64(1 + at / per_prediction),
    happened: at % period < hits,
    weight: if at % 2 == 0 { 1.0 } else { heavier },
  })
}
