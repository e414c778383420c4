// Keeps rounding from deciding anything. Weights such as 0.1 aren't exact, so numbers that should
// be equal can differ in their last digits, and differently at each scale of the weights.

// A share of the larger number, so that numbers near 0 stay apart. Two equal ratios of Sums can
// differ by about a fifth of this.
const tolerance = 1e-14

// Whether `value` is above `other` by more than rounding explains.
pub fn is_above(value: F64, other: F64) -> Bool { value - other > tolerance * value.abs() }

pub fn are_equal(a: F64, b: F64) -> Bool { (a - b).abs() <= tolerance * max(a, b) }

// A total that's right to about its last digit. A plain one drifts further with each term, and
// would soon be off by more than the tolerance.
pub type Sum { rounded: F64, lost: F64 }

pub fn Sum.new(term: F64 = 0.0) -> Sum { Sum { rounded: term, lost: 0.0 } }

pub fn Sum.plus(self, other: Sum) -> Sum {
  // This is Knuth's two-sum, which finds exactly what an addition rounded away.
  rounded = @rounded + other.rounded
  from_other = rounded - @rounded
  lost = (@rounded - (rounded - from_other)) + (other.rounded - from_other)
  Sum { rounded, lost: @lost + (other.lost + lost) }
}

pub fn Sum.add(edit self, term: F64) { self = @plus(Sum(term)) }

pub fn Sum.value(self) -> F64 { @rounded + @lost }

pub fn sum_of<T>(items: [T], term: fn(T) -> F64) -> F64 {
  var sum = Sum()
  for item in items { sum.add(term(item)) }

  sum.value()
}

// The limit that README.md promises, for claims. It's written out, so that a change to `tolerance`
// can't weaken them.
pub spec fn really_rises(from: F64, to: F64) -> Bool { from < to and to - from > 1e-14 * to.abs() }
