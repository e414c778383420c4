// A pool can join a few predictions that are far off with many that are right. So a piece's tips
// are searched too, in the real round and the simulated ones alike. A tip is any number of its
// predictions from its far end.
part of ranges

// Returns the piece whole if it's strong. Otherwise each strong tip becomes a piece of its own, and
// so does the rest.
fn cut_off_strong_tips(sorted: [Case], piece: Piece, threshold: Threshold) -> List<Piece> {
  if piece.is_strong(threshold) { return [piece] }

  // Few pieces have a strong tip, and the others need no index.
  if not strongest_tip(sorted, piece).is_strong(threshold) { return [piece] }

  index = TipIndex(sorted, piece)
  var found = List<Piece>(), taken = 0
  while confirmed_tip(sorted, piece, index.search(taken), threshold) is some(tip) {
    decreases piece.count() - taken

    found.push(tip)
    taken += tip.count()
  }

  found.push(with_rule_for_scraps(piece.rest(sorted, taken), piece, threshold))
  found.sorted_by(smaller => smaller.start)
}

// Returns the tip that the index proposed, if it's strong and the rest isn't strong as a whole.
fn confirmed_tip(sorted: [Case], piece: Piece, proposal: Proposal, threshold: Threshold) -> Piece? {
  Proposal { start, end, rest_evidence } = proposal
  if end == piece.count() { return none }

  // The rest's exact evidence takes a pass over it, so that's only found to confirm the index's.
  if threshold.is_passed_by(rest_evidence) and piece.rest(sorted, start).is_strong(threshold) {
    return none
  }

  tip = piece.subpiece(sorted, start, end)
  if tip.is_strong(threshold) { tip } else { none }
}

// A strong tip tends to leave cases that lean the other way by luck. If they're weak, and under
// half of the piece, they're a scrap. A scrap counts as leaning the way that the whole piece did,
// so that it doesn't break a range in two.
fn with_rule_for_scraps(rest: Piece, whole: Piece, threshold: Threshold) -> Piece {
  is_scrap = 2 * rest.count() < whole.count() and not rest.is_strong(threshold)
  if is_scrap { Piece { ..rest, lean: whole.lean } } else { rest }
}

// Returns the tip with the most evidence, which may be the whole piece. Of two that tie, it's the
// shorter. This tries every tip in turn. The index is tested against it, so keep the two apart.
fn strongest_tip(sorted: [Case], piece: Piece) -> Piece {
  members = sorted[piece.start..piece.end]
  if members[0].prediction == members[members.size - 1].prediction { return piece }

  var tip = Totals(), best_count = members.size, best = 0.0
  for count in 1..=members.size {
    (at, next) = match piece.far_end {
      :low => (count - 1, count)
      :high => (members.size - count, members.size - count - 1)
    }

    tip.add(members[at])
    if count < members.size and members[next].prediction == members[at].prediction { continue }
    if tip.beats(best) {
      best_count = count
      best = tip.evidence()
    }
  }

  if best_count == members.size { piece } else { piece.subpiece(sorted, 0, best_count) }
}
