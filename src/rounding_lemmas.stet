// The lemmas about what a Sum holds.
part of rounding

pub proof fn joins_terms(left: Sum, first: [F64], right: Sum, second: [F64]) {
  require left.is_of(first), right.is_of(second), first.size > 0, second.size > 0
  claim left.plus(right).is_of(first + second)

  prove identical((first + second)[first.size..], second)
}

pub proof fn whole_terms_add_exactly(sum: Sum, terms: [F64]) {
  require sum.is_of(terms), every term in terms { identical(term, F64(whole(term))) }
  require terms.sum(term => whole(term)) <= max_whole
  claim identical(sum.value(), F64(terms.sum(term => whole(term))))

  nothing_is_lost(sum, terms)
}

spec fn Sum.is_exactly(self, total: Int) -> Bool {
  0 <= total <= max_whole and identical(@rounded, F64(total)) and @lost == 0.0
}

proof fn nothing_is_lost(sum: Sum, terms: [F64]) {
  require sum.is_of(terms), every term in terms { identical(term, F64(whole(term))) }
  require terms.sum(term => whole(term)) <= max_whole
  claim sum.is_exactly(terms.sum(term => whole(term)))
  decreases terms.size

  last = terms.last() else return
  total = terms.sum(term => whole(term))
  rest = terms[..terms.size - 1]
  prove every before: Sum {
    if before.is_of(rest) { before.plus(Sum(last)).is_exactly(total) }
  } by {
    nothing_is_lost(before, rest)
    adds_exactly(before, total - whole(last), Sum(last), whole(last))
  }

  prove every cut in 1..terms.size {
    every left: Sum, right: Sum {
      if left.is_of(terms[..cut]) and right.is_of(terms[cut..]) {
        left.plus(right).is_exactly(total)
      }
    }
  } by {
    nothing_is_lost(left, terms[..cut])
    nothing_is_lost(right, terms[cut..])

    // Both halves are exact, so their sum is too.
    adds_exactly(
      left,
      terms[..cut].sum(term => whole(term)),
      right,
      terms[cut..].sum(term => whole(term)),
    )
  }
}

proof fn adds_exactly(left: Sum, first: Int, right: Sum, second: Int) {
  require left.is_exactly(first), right.is_exactly(second), first + second <= max_whole
  claim left.plus(right).is_exactly(first + second)

  prove identical(F64(first) + F64(second), F64(first + second))
  prove identical(F64(first + second) - F64(first), F64(second))
  prove identical(F64(first + second) - F64(second), F64(first))
}
