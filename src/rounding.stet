// Keeps rounding from deciding anything. Weights such as 0.1 aren't exact, so numbers that should
// be equal can differ in their last digits, and differently at each scale of the weights.
part rounding_lemmas

// A share of the larger number, so that numbers near 0 stay apart. Two equal ratios of Sums can
// differ by about a fifth of this.
const tolerance = 1e-14

// Whether `value` is above `other` by more than rounding explains.
pub fn is_above(value: F64, other: F64) -> Bool { value - other > tolerance * value.abs() }

pub fn are_equal(a: F64, b: F64) -> Bool { (a - b).abs() <= tolerance * max(a, b) }

// About how far a number can move, and still count as equal to what it was.
pub fn leeway(value: F64) -> F64 { tolerance * value.abs() }

// A number that's short of a whole one only by rounding counts as that one. It can't be negative.
pub inline fn round_down(value: F64) -> Int { Int(value * (1.0 + tolerance)) }

// A total that's right to about its last digit. A plain one drifts further with each term, and
// would soon be off by more than the tolerance.
pub type Sum { rounded: F64, lost: F64 }

pub fn Sum.new(term: F64 = 0.0) -> Sum { Sum { rounded: term, lost: 0.0 } }

pub fn Sum.plus(self, other: Sum) -> Sum {
  // This is Knuth's two-sum, which finds exactly what an addition rounded away.
  rounded = @rounded + other.rounded
  from_other = rounded - @rounded
  lost = (@rounded - (rounded - from_other)) + (other.rounded - from_other)
  Sum { rounded, lost: @lost + (other.lost + lost) }
}

pub fn Sum.add(edit self, term: F64) { self = @plus(Sum(term)) }

pub fn Sum.value(self) -> F64 { @rounded + @lost }

pub fn sum_of<T>(items: [T], term: fn(T) -> F64) -> F64 {
  var sum = Sum()
  for item in items { sum.add(term(item)) }

  sum.value()
}

// The limit that README.md promises, for claims. It's written out, so that a change to `tolerance`
// can't weaken them.
pub spec fn really_rises(from: F64, to: F64) -> Bool { from < to and to - from > 1e-14 * to.abs() }

// The sum was made from just these terms, each added once, in some grouping.
pub spec fn Sum.is_of(self, terms: [F64]) -> Bool {
  decreases terms.size

  last = terms.last() else return identical(self, Sum())
  is_one_more = any before: Sum {
    before.is_of(terms[..terms.size - 1]) and identical(self, before.plus(Sum(last)))
  }

  is_one_more or any cut in 1..terms.size {
    any left: Sum, right: Sum {
      left.is_of(terms[..cut]) and right.is_of(terms[cut..]) and identical(self, left.plus(right))
    }
  }
}

// Floats hold every whole number up to this, with room to spare.
pub const max_whole = 1_000_000_000_000_000

// The whole part of a weight, as a number that claims can add up without rounding.
pub spec fn whole(number: F64) -> Int { number.to_int_clamped(0, max_whole) }
