# Notes

## Open questions about the spec
None.

## Rules that must always hold
1. Every case belongs to exactly one pool, equal predictions always share a pool, and the
   reliability curve rises from each pool to the next.
2. The squared error is miscalibration, minus discrimination, plus uncertainty, and none of them is
   negative.
3. The correction never reverses the order of two predictions, or leaves the range from 0 to 1,
   whichever of the two ways it's applied. Within a table's span, the two ways give exactly the same
   number.
4. A table that's restored from its rows answers exactly as the one that was saved, both ways.
5. Each fitted row's value lies between how often its fitting cases happened and what they stated on
   average, both weighted, apart from rounding. Thin pools at a table's end never push it further
   out than they stated, unless every pool is thin.
6. Cases used to judge a correction never help to fit it. In folds, every case is in exactly one
   fold, with its whole group.
7. Honest predictions of independent events are called overconfident no more often than the
   significance allows, and the same goes for being told that a correction helps. In folds, that
   holds however they're labeled, so long as the outcomes had no say in the labels or the cases'
   order.
8. Multiplying every weight by the same number leaves the curve's pools, every table's pools, the
   ranges, the folds, the verdicts and the points outside their bands as they were, within the limit
   that README.md gives.

## Other rules that a user would notice
### Tables
- Whether a pool is thin is decided on the fitting cases' curve, before any are moved or joined.
- A pool is "moved", and a prediction is "changed", only if the new value doesn't count as equal to
  the old one.
- In a report, the curve, the scores, the bands and the ranges use all the cases. Only the
  correction leaves the held-out ones out, and it isn't fitted again afterward.
- A held-out share is rounded to the nearest case, but leaves at least one case on each side. So
  `check` and `fit_correction` refuse a single case.

### Ranges
- A range never crosses one half. Predictions of exactly one half that are off are underconfident,
  whichever way they're off.
- Ranges are made of pieces of pools, which are cut at one half and where predictions pass the
  pool's frequency. If a piece is weak evidence as a whole, but its predictions furthest from that
  frequency are strong evidence, they become a piece of their own. If they're most of it, a weak
  rest counts as leaning the way that the whole piece did.
- A range runs from its first to its last piece of strong evidence, and may include weaker pieces
  that lean the same way. A piece whose predictions equal what happened leans neither way, and is in
  no range.

### Chance
- A tie is put down to chance. A simulated score, gain or piece of evidence ties with the real one
  if they're within about 1e-7 of their size. A gain's size is the sum of what each case gained or
  lost, with signs ignored.
- Two gains also tie if the errors that they leave count as equal. And the groups' total ties with
  one of other signs if it could reach that one, were each corrected prediction another number that
  counts as equal. That only matters where corrections are tiny beside their predictions, as they
  are very near 1.
- Rounds that fall short of 2 / significance - 1 only by rounding are enough, as 160 are for a
  significance of 2 / 161. In the same way, 0.58 with 99 rounds puts a band's limits at the 29th
  value from each end, and not the 28th.

### Folds
- A group with a changed prediction has a part in whether the groups agree, even if it breaks even.
- If there are at most rounds + 1 ways to give signs to the gains of those groups, all of them are
  tried, so the seed can't make a handful of groups agree. Otherwise each round draws one.
- A call in folds gives the first of these reasons that applies: bad cases, the significance, the
  rounds, labels that don't number one per case, fewer than two folds, and more folds than groups.
  An empty list of labels isn't the same as no labels.
