# Reviews

## 2027-01-09, of f3aac92
One bug, which is about time. No wrong answer was found.

### What was tried
All of it went through a separate program that adds the package as README.md says.
- 12,000 drawn sets, with many ties, both zeros, and extreme predictions and weights. The curve, the
  scores, the rows' bounds and the ranges' numbers were compared with exact fractions. They agreed,
  except in sets with numbers as extreme as a weight of 1e290 beside one of 1e-200. There a
  frequency can round to 0, so that pools join, or a hit at a prediction of 0 gets no range.
- 10,500 honest sets of seven kinds, at a significance of 0.05. By kind, 3% to 5.6% got a range,
  and under 1% were told that a correction helps, held out or in folds. That's within sampling error
  of what's promised. Log odds 1.5 times too bold got `helps` in folds in 169 of 200 sets.
- README.md's two examples, extreme options, seeds and labels, and rows restored through JSON. Rows
  have to be put in a record of the caller's for that, since `json.encode(rows)` doesn't compile.
- Times for up to a million cases that were tied, backward, clustered, cyclic or fading in weight.

### Bug: `check` takes quadratic time when outcomes cycle and predictions drift
Input, with the default options:

```stet
List.filled_by(1_000_000, n => Case {
  prediction: 0.3 + 0.001 * F64(n) / 1e6,
  happened: n % 100 < 30,
})
```

It should take about 10 seconds, since README.md says so for a million cases, and says that the time
is in proportion to cases times rounds. It took 105 seconds on four cores.

| Cases | Rounds | As above | With the outcomes shuffled, or drawn at 30% |
|-|-|-|-|
| 100,000 | 999 | 1.6 s | 0.6 s |
| 200,000 | 999 | 5.2 s | 1.1 s |
| 400,000 | 999 | 18.5 s | 2.3 s |
| 1,000,000 | 999 | 105 s | 5.3 s |
| 1,000,000 | 39 | 106 s | 0.3 s |

The report has 20,000 ranges. It takes a regular cycle, as in events on a schedule or data that's
built from a known rate. At 400,000 cases, a drift from 0.295 to 0.305 was slow too (10 s), but a
noisy cycle, or a drift from 0.25 to 0.35, took the usual 2 s.

### For the owner to decide
These follow README.md and NOTES.md, but each could hurt a user. The worst is first.
1. **Should one case be able to set a table's end?** Take 30 hits in 10,000 at 0.01, and one hit at
   0.011. In folds the verdict is `helps`, and the final table, which wasn't judged, corrects 0.011
   to 0.5. So `apply` gives 0.5 for every prediction from 0.011 up.
2. **Should `apply_within_span` change predictions outside the span?** The ticket says that they
   come back as they were, and SPEC.md that no two are reversed. This is the open question in
   NOTES.md, and it can matter far more than its example of 0.09 becoming 0.05.
   - With the table above, `apply_within_span` also gives 0.5 for everything from 0.011 to 0.5.
   - It's common in the ticket's own setting. 200 calm seasons were drawn, each of 5,000 predictions
     from 0.02 to 0.3 whose events happened two thirds as often as stated. All got `helps`. In 81,
     the final table's `apply_within_span(0.31)` was 0.5 or more, and at worst 0.83.
3. **Should a glaring fault be found where the curve doesn't show it?** With 0 hits in 50 at 0.801,
   beside 8,060 in 10,000 at 0.8, there's no range, no point is outside its band, and the p-value is
   0.55. With 0 in 200 at 0.8, beside 9,000 in 10,000 at 0.7, the 200 are listed in an
   *underconfident* range, from 0.7 to 0.8, and nothing is overconfident.
4. **Should the full report take labels?** Honest predictions of 0.3, for 100 days whose 20 flights
   all share one outcome, got a range in 152 of 200 drawn sets.
5. **Should a heavy case hide a fault in its pool?** As README.md says, 40 hits in 100 at 0.7 get no
   range beside one miss of weight 1,000 at 0.71. The p-value (0.001) and the bands still show it.
6. **Should a table be able to promise certainty for what it never saw?** One that's fitted to 50
   misses at 0 makes `apply(0.9)` exactly 0. Its verdict is `unclear`.
