// Cases for the tests to use.
import calibration { Case }

pub fn hit(prediction: F64, weight: F64 = 1.0) -> Case {
  Case { prediction, happened: true, weight }
}

pub fn miss(prediction: F64, weight: F64 = 1.0) -> Case {
  Case { prediction, happened: false, weight }
}

// Returns `count` cases with one prediction, of which the first `hits` happened.
pub fn repeated(prediction: F64, hits: Size, count: Size) -> List<Case> {
  List.filled_by(count, at => Case { prediction, happened: at < hits })
}

// A case to generate. There are few predictions, so ties are common, and the weights are whole
// numbers, so their sums are exact.
pub data Sample { tenths: Int where 0 <= it <= 10, happened: Bool, weight: Int where 1 <= it <= 5 }
pub type Samples = List<Sample> where 2 <= it.size <= 40

pub fn cases_of(samples: [Sample]) -> List<Case> {
  samples.map(sample => Case {
    prediction: F64(sample.tenths) / 10.0,
    happened: sample.happened,
    weight: F64(sample.weight),
  })
}
