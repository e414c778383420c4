import random

// Returns sorted cases on one side of one half, in runs, with weights that are even, uneven, fading
// or extreme.
fn any_piece(edit rng: random.Rng) -> List<Case> {
  count = rng.between(2, 300)
  lowest = [0.0, 1e-9, 0.02, 0.3, 0.51, 0.9][rng.below(6)]
  step = [1e-12, 1e-5, 3e-4][rng.below(3)]
  switching = [0.05, 0.3, 1.0][rng.below(3)]
  weighting = rng.below(5)
  var prediction = lowest, happened = false
  List.filled_by(count, at => {
    if rng.chance(0.7) { prediction += step }
    if rng.chance(switching) { happened = rng.chance(0.02 + prediction) }
    weight = [
      1.0,
      1.0 / (0.01 + rng.float()),
      0.9.powi(at),
      1.02.powi(at),
      [1e-300, 1.0, 1.0, 1e290][rng.below(4)],
    ][weighting]

    Case { prediction, happened, weight }
  })
}

fn expect_same_tips(seed: Int) {
  var rng = random.new(seed)
  sorted = any_piece(edit rng)
  piece = Piece(sorted, 0, sorted.size, End.all[rng.below(2)])
  index = TipIndex(sorted, piece)
  for taken in [0][..] + index.tiers[0].map(block => block.end) {
    if taken == sorted.size { break }
    rest = piece.rest(sorted, taken)
    Proposal { start, end, rest_evidence } = index.search(taken)
    expect start == taken and end - taken == strongest_tip(sorted, rest).count()
    expect rest_evidence == rest.evidence
      or rest_evidence.is_near(rest.evidence, 1e-10 * (1.0 + rest.evidence))
  }
}

test "wherever a search starts, the index finds the tip that a full pass does" (seed: Int) {
  expect_same_tips(seed)
}

test "the index finds the tip that a full pass does, in a fixed spread of pieces" {
  set_time_limit(120s)
  for seed in 0..600 { expect_same_tips(seed) }
}
