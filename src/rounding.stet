// Keeps rounding from deciding anything. Weights such as 0.1 aren't exact, so numbers that should
// be equal can differ in their last digits, and differently at each scale of the weights.

// A share of the larger number, so that numbers near 0 stay apart. Two equal ratios of Sums can
// differ by about a fifth of this.
const tolerance = 1e-14

// Whether `value` is above `other` by more than rounding explains.
pub fn is_above(value: F64, other: F64) -> Bool { value - other > tolerance * value.abs() }

pub fn are_equal(a: F64, b: F64) -> Bool { (a - b).abs() <= tolerance * max(a, b) }

// A total that's right to about its last digit. A plain one drifts further with each term, and
// would soon be off by more than the tolerance.
pub type Sum { rounded: F64, lost: F64 }

pub fn Sum.new(term: F64 = 0.0) -> Sum { Sum { rounded: term, lost: 0.0 } }

pub fn Sum.plus(self, other: Sum) -> Sum {
  // This is Knuth's two-sum, which finds exactly what an addition rounded away.
  rounded = @rounded + other.rounded
  from_other = rounded - @rounded
  lost = (@rounded - (rounded - from_other)) + (other.rounded - from_other)
  Sum { rounded, lost: @lost + (other.lost + lost) }
}

pub fn Sum.add(edit self, term: F64) { self = @plus(Sum(term)) }

pub fn Sum.value(self) -> F64 { @rounded + @lost }

pub fn sum_of<T>(items: [T], term: fn(T) -> F64) -> F64 {
  var sum = Sum()
  for item in items { sum.add(term(item)) }

  sum.value()
}

// The limit that README.md promises, for claims. It's written out, so that a change to `tolerance`
// can't weaken them.
pub spec fn really_rises(from: F64, to: F64) -> Bool { from < to and to - from > 1e-14 * to.abs() }

// The sum was made from just these terms, each added once, in some grouping.
pub spec fn Sum.is_of(self, terms: [F64]) -> Bool {
  decreases terms.size

  last = terms.last() else return identical(self, Sum())
  is_one_more = any before: Sum {
    before.is_of(terms[..terms.size - 1]) and identical(self, before.plus(Sum(last)))
  }

  is_one_more or any cut in 1..terms.size {
    any left: Sum, right: Sum {
      left.is_of(terms[..cut]) and right.is_of(terms[cut..]) and identical(self, left.plus(right))
    }
  }
}

pub proof fn adds_a_term(sum: Sum, terms: [F64], term: F64) {
  require sum.is_of(terms)
  claim sum.plus(Sum(term)).is_of(terms + [term])

  prove identical((terms + [term])[..terms.size], terms)
}

pub proof fn joins_terms(left: Sum, first: [F64], right: Sum, second: [F64]) {
  require left.is_of(first), right.is_of(second), first.size > 0, second.size > 0
  claim left.plus(right).is_of(first + second)

  prove identical((first + second)[..first.size], first)
  prove identical((first + second)[first.size..], second)
}
