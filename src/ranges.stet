// Finds the ranges of predictions that are further from their outcomes than chance explains.
//
// The cases are cut into pieces where the curve steps, where it crosses the diagonal, and at one
// half. A piece counts if its evidence beats the strongest piece anywhere in nearly all simulated
// rounds. That allows for looking in many places, and for the outcomes having chosen the pieces.
import ./cases { Case }
import ./chance
import ./pools { Pool }
import ./rounding { Sum, is_above, really_rises, sum_of }

// The cases whose predictions are from `lowest` to `highest`, including both.
pub data Range {
  lowest: F64,
  highest: F64,
  count: Int,
  // The weighted mean of their predictions, and the weighted share of them that happened.
  stated: F64,
  observed: F64,
}

type Side = unlikely | even | likely
type Lean = too_low | exact | too_high

// The sorted cases from `start` up to `end`.
data Piece { start: Int, end: Int, side: Side, lean: Lean, evidence: F64 }

fn side_of(prediction: F64) -> Side {
  if prediction < 0.5 { :unlikely } else if prediction > 0.5 { :likely } else { :even }
}

fn Range.lean(self) -> Lean {
  if is_above(@observed, @stated) { return :too_low }
  if is_above(@stated, @observed) { :too_high } else { :exact }
}

// Whether its predictions are closer to certainty than the outcomes justify.
internal fn Range.is_overconfident(self) -> Bool {
  claim result == @overstates()

  (side_of(@lowest), @lean()) is (:unlikely, :too_low) | (:likely, :too_high)
}

// Returns the ranges in rising order. `simulated` has the strongest evidence of each round.
pub fn find(sorted: [Case], curve: [Pool], simulated: [F64], significance: F64) -> List<Range> {
  all_pieces = pieces(sorted, curve)
  var ranges = List<Range>()

  // A range runs across weaker pieces that lean the same way, so one fault isn't reported in bits.
  for run in all_pieces.chunks_by(piece => (piece.side, piece.lean)) {
    strong = run.filter(piece => chance.p_value(piece.evidence, simulated) <= significance)
    if strong.is_empty() { continue }
    (range, _) = summarize(sorted[strong[0].start..strong[strong.size - 1].end])
    ranges.push(range)
  }

  ranges
}

pub fn strongest_evidence(sorted: [Case], curve: [Pool]) -> F64 {
  pieces(sorted, curve).map(piece => piece.evidence).max() else panic("a curve has a pool")
}

fn pieces(sorted: [Case], curve: [Pool]) -> List<Piece> {
  var found = List<Piece>(), start = 0
  for pool in curve {
    members = sorted[start..start + pool.count]
    for part in parts(members, pool.frequency) {
      (range, evidence) = summarize(part)
      found.push(Piece {
        start,
        end: start + part.size,
        side: side_of(range.lowest),
        lean: range.lean(),
        evidence,
      })

      start += part.size
    }
  }

  found
}

// Cuts a pool's sorted cases where it crosses the diagonal, and on each side of one half.
fn parts(members: [Case], frequency: F64) -> List<[Case]> {
  cuts = [
    0,
    members.partition_point(case => is_above(frequency, case.prediction)),
    members.partition_point(case => side_of(case.prediction) == :unlikely),
    members.partition_point(case => side_of(case.prediction) != :likely),
    members.size,
  ].sorted()

  List
    .filled_by(cuts.size - 1, at => members[cuts[at]..cuts[at + 1]])
    .filter(part => not part.is_empty())
}

// Returns the range of cases that are all on one side of one half, and the evidence that it's
// wrong.
fn summarize(sorted: [Case]) -> (Range, F64) {
  lowest = sorted[0].prediction
  highest = sorted[sorted.size - 1].prediction
  var happened = Sum(), missed = Sum()
  for case in sorted {
    happened.add(if case.happened { case.weight } else { 0.0 })
    missed.add(if case.happened { 0.0 } else { case.weight })
  }

  total = happened.value() + missed.value()

  // The mean distance from certainty keeps the digits that a mean near 1 would round away.
  doubt = sum_of(sorted, case => case.weight / total * min(case.prediction, 1.0 - case.prediction))
  is_likely = side_of(lowest) == :likely
  range = Range {
    lowest,
    highest,
    count: sorted.size,
    // Rounding could otherwise take the mean of equal predictions off them.
    stated: (if is_likely { 1.0 - doubt } else { doubt }).clamp(lowest, highest),
    observed: happened.value() / total,
  }

  if range.lean() == :exact { return (range, 0.0) }
  gap = if is_likely {
    divergence(missed.value() / total, doubt)
  } else {
    divergence(range.observed, range.stated)
  }

  (range, effective_count(sorted, total) * gap)
}

// The number of equally weighted cases that would say as much as these do.
fn effective_count(cases: [Case], total_weight: F64) -> F64 {
  1.0 / cases.sum(case => (case.weight / total_weight).powi(2))
}

// The Kullback-Leibler divergence. Unlike a plain gap, it sees that 5% is far from 0.1%, and that
// 55% is near 50%. It's infinite if something happened that was said to be impossible.
fn divergence(observed: F64, stated: F64) -> F64 {
  surprise(observed, stated) + surprise(1.0 - observed, 1.0 - stated)
}

fn surprise(observed: F64, stated: F64) -> F64 {
  if observed == 0.0 { 0.0 } else { observed * (observed.ln() - stated.ln()) }
}

// Its lowest prediction is above one half and less happened than was stated, or that's below one
// half and more happened. The gap is more than rounding explains.
pub spec fn Range.overstates(self) -> Bool {
  (@lowest > 0.5 and really_rises(@observed, @stated))
    or (@lowest < 0.5 and really_rises(@stated, @observed))
}
