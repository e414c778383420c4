// Finds the ranges of predictions that are further from their outcomes than chance explains.
//
// The cases are cut into pieces where the curve steps, where it crosses the diagonal, and at one
// half. A piece counts if its evidence beats the strongest piece anywhere in nearly all simulated
// rounds. That allows for looking in many places, and for the outcomes having chosen the pieces.
// A weak piece may be cut again, as tips.stet explains, and then pieces are joined into ranges.
import ./cases { Case }
import ./chance
import ./evidence { Totals, divergence, quick_effective_count, would_beat }
import ./pools { Pool }
import ./rounding { Sum, is_above, really_rises, sum_of }

part tips, tip_index

// The cases whose predictions are from `lowest` to `highest`, including both.
pub data Range {
  lowest: F64,
  highest: F64,
  count: Int,
  // The weighted mean of their predictions, and the weighted share of them that happened.
  stated: F64,
  observed: F64,
}

type Side = unlikely | even | likely
type Lean = too_low | exact | too_high
type End = low | high

// Some cases of one pool that are judged together, which are the sorted ones from `start` up to
// `end`. Its far end is the one that's further from the pool's frequency.
data Piece { start: Int, end: Int, far_end: End, side: Side, lean: Lean, evidence: F64 }

fn Piece.new(sorted: [Case], start: Int, end: Int, far_end: End) -> Piece {
  (range, evidence) = summarize(sorted[start..end])
  Piece { start, end, far_end, side: side_of(range.lowest), lean: range.lean(), evidence }
}

fn Piece.count(self) -> Int { @end - @start }

// Returns the smaller piece from `start` up to `end`, counting its cases from its far end.
fn Piece.subpiece(self, sorted: [Case], start: Int, end: Int) -> Piece {
  match @far_end {
    :low => Piece(sorted, @start + start, @start + end, :low)
    :high => Piece(sorted, @end - end, @end - start, :high)
  }
}

// Returns what's left of it once `taken` cases are cut off its far end.
fn Piece.rest(self, sorted: [Case], taken: Int) -> Piece { @subpiece(sorted, taken, @count()) }

fn Piece.is_strong(self, threshold: Threshold) -> Bool { threshold.is_passed_by(@evidence) }

// What evidence has to beat to be strong. `simulated` has the strongest of each round.
data Threshold { simulated: [F64], significance: F64 }

fn Threshold.is_passed_by(self, evidence: F64) -> Bool {
  chance.p_value(evidence, @simulated) <= @significance
}

fn side_of(prediction: F64) -> Side {
  if prediction < 0.5 { :unlikely } else if prediction > 0.5 { :likely } else { :even }
}

fn Range.lean(self) -> Lean {
  if is_above(@observed, @stated) { return :too_low }
  if is_above(@stated, @observed) { :too_high } else { :exact }
}

// Whether its predictions are closer to certainty than the outcomes justify.
internal fn Range.is_overconfident(self) -> Bool {
  claim result == @overstates()

  (side_of(@lowest), @lean()) is (:unlikely, :too_low) | (:likely, :too_high)
}

// Returns the ranges in rising order. `simulated` has the strongest evidence of each round.
pub fn find(sorted: [Case], curve: [Pool], simulated: [F64], significance: F64) -> List<Range> {
  threshold = Threshold { simulated, significance }
  all_pieces =
    pieces(sorted, curve).flat_map(piece => cut_off_strong_tips(sorted, piece, threshold))
  var ranges = List<Range>()

  // A range runs across weaker pieces that lean the same way, so one fault isn't reported in bits.
  for run in all_pieces.chunks_by(piece => (piece.side, piece.lean)) {
    strong = run.filter(piece => piece.is_strong(threshold))
    if strong.is_empty() { continue }
    (range, _) = summarize(sorted[strong[0].start..strong[strong.size - 1].end])
    ranges.push(range)
  }

  ranges
}

pub fn strongest_evidence(sorted: [Case], curve: [Pool]) -> F64 {
  strongest =
    pieces(sorted, curve).map(piece => max(piece.evidence, strongest_tip(sorted, piece).evidence))
  strongest.max() else panic("a curve has a pool")
}

fn pieces(sorted: [Case], curve: [Pool]) -> List<Piece> {
  var found = List<Piece>(), start = 0
  for pool in curve {
    members = sorted[start..start + pool.count]
    for own in cases_by_piece(members, pool.frequency) {
      far_end: End = if is_above(pool.frequency, own[0].prediction) { :low } else { :high }
      found.push(Piece(sorted, start, start + own.size, far_end))
      start += own.size
    }
  }

  found
}

// Cuts a pool's sorted cases where it crosses the diagonal, and on each side of one half.
fn cases_by_piece(members: [Case], frequency: F64) -> List<[Case]> {
  cuts = [
    0,
    members.partition_point(case => is_above(frequency, case.prediction)),
    members.partition_point(case => side_of(case.prediction) == :unlikely),
    members.partition_point(case => side_of(case.prediction) != :likely),
    members.size,
  ].sorted()

  List
    .filled_by(cuts.size - 1, at => members[cuts[at]..cuts[at + 1]])
    .filter(own => not own.is_empty())
}

// Returns the range of cases that are all on one side of one half, and the evidence that it's
// wrong.
fn summarize(sorted: [Case]) -> (Range, F64) {
  lowest = sorted[0].prediction
  highest = sorted[sorted.size - 1].prediction
  var happened = Sum(), missed = Sum()
  for case in sorted {
    happened.add(if case.happened { case.weight } else { 0.0 })
    missed.add(if case.happened { 0.0 } else { case.weight })
  }

  total = happened.value() + missed.value()

  // The mean distance from certainty keeps the digits that a mean near 1 would round away.
  doubt = sum_of(sorted, case => case.weight / total * min(case.prediction, 1.0 - case.prediction))
  is_likely = side_of(lowest) == :likely
  range = Range {
    lowest,
    highest,
    count: sorted.size,
    // Rounding could otherwise take the mean of equal predictions off them.
    stated: (if is_likely { 1.0 - doubt } else { doubt }).clamp(lowest, highest),
    observed: happened.value() / total,
  }

  if range.lean() == :exact { return (range, 0.0) }
  gap = if is_likely {
    divergence(missed.value() / total, doubt)
  } else {
    divergence(range.observed, range.stated)
  }

  (range, quick_effective_count(sorted, total) * gap)
}

// Its lowest prediction is above one half and less happened than was stated, or that's below one
// half and more happened. The gap is more than rounding explains.
pub spec fn Range.overstates(self) -> Bool {
  (@lowest > 0.5 and really_rises(@observed, @stated))
    or (@lowest < 0.5 and really_rises(@stated, @observed))
}
