# Notes

## Open questions about the spec
None.

## Rules that must always hold
1. Every case belongs to exactly one pool, and equal predictions always share a pool.
2. The reliability curve rises from each pool to the next.
3. The squared error is miscalibration, minus discrimination, plus uncertainty, and none of them is
   negative.
4. The correction never reverses the order of two predictions, or leaves the range from 0 to 1,
   whichever of the two ways it's applied.
5. Cases used to judge a correction never help to fit it. In folds, every case is in exactly one
   fold, with its whole group, and never helps to fit the table that it judges.
6. Honest predictions are called overconfident no more often than the significance level allows, and
   the same goes for being told that a correction helps. In folds, that holds for independent events
   however they're labeled, so long as the outcomes had no say in the labels or the cases' order.
7. Multiplying every weight by the same number leaves the pools, the ranges, the verdict and the
   points outside their bands as they were, within the limit that README.md gives. The pools are
   both the curve's and the correction's. In folds, it leaves the folds, every table's pools and the
   verdict as they were.
8. Each fitted row's corrected value lies between how often its fitting cases happened and what they
   stated on average, both weighted, apart from rounding.
9. Within a table's span, `apply` and `apply_within_span` give exactly the same number. The span is
   from the first row's lowest to the last row's highest, including both, compared exactly.
10. A table that's restored from its rows answers exactly as the one that was saved, both ways.
11. Thin pools at a table's end never push it further out than they stated, unless every pool is
    thin.

## Other rules that a user would notice
- A weight says how much one event matters, and not how many times it occurred. The ranges use the
  weights, even though a very heavy case can hide a fault in its pool.
- The ranges follow the curve, and don't search every stretch of predictions.
- A weight of zero is refused. A pool of such cases would have no frequency, and dropping them would
  leave cases that belong to no pool.
- Overconfidence is measured from one half, and not from the base rate.
- The limit for equal numbers also applies when every weight is 1, or rescaling could change a
  finding.
- Whether a pool is thin is decided on the fitting cases' curve, before any are moved or joined.
- A pool counts as moved, and so weighs more in a join, only if its value doesn't count as equal to
  its frequency.
- In a report, the curve, the scores, the bands and the ranges use all the cases. Only the
  correction leaves the held-out ones out, and it isn't fitted again afterward.
- A simulated score, gain or piece of evidence ties with the real one if they're within about 1e-7
  of their size, and a tie is put down to chance. A gain's size is the sum of what each case gained
  or lost, with signs ignored. Two gains also tie if the errors that they leave count as equal.
- A range never crosses one half. Predictions of exactly one half that are off are underconfident,
  whichever way they're off.
- Ranges are made of pieces of pools, which are cut at one half and where predictions pass the
  pool's frequency. If a piece is weak evidence as a whole, but its predictions furthest from that
  frequency are strong evidence, they become a piece of their own. If they're most of it, a weak
  rest counts as leaning the way that the whole piece did.
- A range runs from its first to its last piece of strong evidence, and may include weaker pieces
  that lean the same way. It describes its cases together, and not each prediction in it. A piece
  whose predictions equal what happened leans neither way, and is in no range.
- A held-out share is rounded to the nearest case, but leaves at least one case on each side. So
  `check` and `fit_correction` refuse a single case.
- Rounds that fall short of 2 / significance - 1 only by rounding are enough, as 160 are for a
  significance of 2 / 161. In the same way, 0.58 with 99 rounds puts a band's limits at the 29th
  value from each end, and not the 28th.
- Cases with the same label are one group, wherever they are in the list. Without labels, each case
  is its own group. Whole groups are dealt into folds, whose numbers of groups differ by at most
  one, and earlier folds take the extra ones. In order, groups are dealt by their first case. At
  random, any dealing of those sizes is as likely as another.
- Predictions, outcomes, weights and the labels' own values have no say in the dealing.
- In folds, `helps` needs the error to fall, the total gain to beat luck, and the groups to agree.
  They agree if, were each group's gain as likely to have had the other sign, a total this high
  would come at most half as often as the significance. `hurts` is the mirror image.
- If there are at most rounds + 1 ways to give signs to the groups' gains, all of them are tried, so
  the seed can't make a handful of groups agree. Otherwise each round draws one.
- A group has no part in either of those if each of its corrected predictions counts as equal to
  what was stated. One that's changed takes part, even if it breaks even.
- The groups' total also ties with one of other signs if it could reach that one, were each corrected
  prediction another number that counts as equal. That only matters where corrections are tiny
  beside their predictions, as they are very near 1.
- The final table is fitted to all the cases, and has no trial of its own.
- A call in folds gives the first of these reasons that applies: bad cases, the significance, the
  rounds, labels that don't number one per case, fewer than two folds, and more folds than groups.
  An empty list of labels isn't the same as no labels.
- `apply_within_span` returns a prediction outside the span as it was, unless it's below the span and
  above the first row's value, or above the span and below the last row's. It then gets that value,
  since leaving predictions alone may never reverse two.
