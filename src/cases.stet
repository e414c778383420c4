// The cases that callers supply, and what makes one valid.

// A list holds at most 2^48 cases, so weights up to this can be added without overflow.
const max_weight = 1e290

pub type Probability = F64 where 0.0 <= it <= 1.0

// One event: the chance that it was given, and whether it happened. The weight says how much it
// matters beside the other cases, so only the ratios of weights count.
pub data Case { prediction: F64, happened: Bool, weight: F64 = 1.0 }

// Why a list of cases was refused. An Int is the position of the first bad case, from 0.
pub type InvalidCases = empty | bad_prediction(Int) | bad_weight(Int)

InvalidCases is Shown {
  fn text(self) -> Text {
    match self {
      :empty => "there are no cases"
      :bad_prediction(at) => "the prediction of case {at} isn't a number from 0 to 1"
      :bad_weight(at) => "the weight of case {at} isn't a number above 0 and at most {max_weight}"
    }
  }
}

pub fn validate(cases: [Case]) fails InvalidCases {
  claim succeeds == (cases.size > 0 and are_valid(cases))

  if cases.is_empty() { fail :empty }
  for at, case in cases {
    if not (0.0 <= case.prediction <= 1.0) { fail :bad_prediction(at) }
    if not (0.0 < case.weight <= max_weight) { fail :bad_weight(at) }
  }
}

pub fn in_prediction_order(cases: [Case]) -> List<Case> {
  proved require are_valid(cases)
  claim is_permutation(result, cases) and is_in_order(result)

  cases.sorted_by(case => case.prediction)
}

// The limit on weights is written out, so that a change to `max_weight` can't change the claims.
pub spec fn are_valid(cases: [Case]) -> Bool {
  every case in cases { 0.0 <= case.prediction <= 1.0 and 0.0 < case.weight <= 1e290 }
}

pub spec fn is_in_order(cases: [Case]) -> Bool {
  every j in 0..cases.size {
    every i in 0..=j { cases[i].prediction <= cases[j].prediction }
  }
}
