// Events on a schedule can give one piece thousands of strong tips, one behind another. A pass over
// the rest of the piece for each would take quadratic time. So its cases are added up once, in
// blocks, and each search steps over the blocks that can't hold a stronger tip.
part of ranges

// How many blocks make up one of the next tier.
const fan_out = 4

// An entry of the index. It sums up some neighboring predictions of a piece, read from its far end
// inward. Unlike a piece, it's cut by position alone, and is never judged or reported.
data Block {
  // How many of the piece's cases have been read by its end.
  end: Int,
  total: Totals,
  // The least and the most that the upsets get ahead of what was stated, after any of its
  // predictions. They're shares of its whole weight.
  least_lead: F64,
  most_lead: F64,
}

fn Block.new(same_prediction: [Case], end: Int) -> Block {
  var total = Totals()
  for case in same_prediction { total.add(case) }
  Block { end, total, least_lead: total.lead(), most_lead: total.lead() }
}

fn Block.joined(self, next: Block) -> Block {
  total = @total.joined(next.total)
  kept = @total.weight / total.weight
  share = next.total.weight / total.weight
  Block {
    end: next.end,
    total,
    least_lead: min(kept * @least_lead, kept * @total.lead() + share * next.least_lead),
    most_lead: max(kept * @most_lead, kept * @total.lead() + share * next.most_lead),
  }
}

// Whether the tip might beat `best` as it grows through this block. False means that it can't.
fn Block.might_end_stronger_tip(self, tip: Totals, best: F64) -> Bool {
  // The limits below would be too loose to be of use, and could overflow.
  if @total.weight > tip.weight { return true }

  // The predictions are in order, so the mean doubt only moves one way.
  growth = @total.weight / tip.weight
  final_doubt = tip.joined(@total).doubt
  least_doubt = min(tip.doubt, final_doubt)
  most_doubt = max(tip.doubt, final_doubt)

  // Evidence grows with the effective count, and as the upsets and the doubt move apart. So no
  // longer tip has more than both of these extremes.
  extremes = [
    (most_doubt + tip.lead() + growth * @most_lead, least_doubt),
    (least_doubt + tip.lead() + growth * @least_lead, most_doubt),
  ]

  concentration = tip.concentration / (1.0 + growth).powi(2)
  extremes.any(((upsets, doubt)) => would_beat(best, upsets.clamp(0.0, 1.0), doubt, concentration))
}

// The first tier has a block for each prediction, and the last has one for the whole piece.
type TipIndex { tiers: List<List<Block>> }

fn TipIndex.new(sorted: [Case], piece: Piece) -> TipIndex {
  var groups = sorted[piece.start..piece.end].chunks_by(case => case.prediction)
  if piece.far_end is :high { groups.reverse() }

  var tier = List<Block>(), tiers = List<List<Block>>(), end = 0
  tier.reserve(groups.size)
  for group in groups {
    end += group.size
    tier.push(Block(group, end))
  }

  while tier.size > 1 {
    next = tier.chunks(fan_out).map(blocks => {
      var whole = blocks[0]
      for block in blocks[1..] { whole = whole.joined(block) }
      whole
    })

    tiers.push(replace(edit tier, next))
  }

  tiers.push(tier)
  TipIndex { tiers }
}

// The strongest tip of what's left of a piece, counted in cases from the piece's far end.
data Proposal {
  start: Int,
  end: Int,
  // About how much evidence there is in all that's left, including the tip.
  rest_evidence: F64,
}

// Searches what's left of the piece once `taken` cases are cut off, as `strongest_tip` would.
fn TipIndex.search(self, taken: Int) -> Proposal {
  predictions = @tiers[0]
  var at = predictions.partition_point(block => block.end <= taken)
  var tip = Totals(), best_end = predictions[predictions.size - 1].end, best = 0.0
  while at < predictions.size {
    decreases predictions.size - at

    // Takes the longest block that starts here and ends no stronger tip, or else one prediction.
    var tier = 0, width = 1
    while tier + 1 < @tiers.size and at % (width * fan_out) == 0 {
      tier += 1
      width *= fan_out
    }

    while tier > 0 and @tiers[tier][at / width].might_end_stronger_tip(tip, best) {
      tier -= 1
      width /= fan_out
    }

    block = @tiers[tier][at / width]
    tip = tip.joined(block.total)
    at += width
    if tip.beats(best) {
      best_end = block.end
      best = tip.evidence()
    }
  }

  Proposal { start: taken, end: best_end, rest_evidence: tip.evidence() }
}
