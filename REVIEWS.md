# Reviews

## 2027-01-09, of f3aac92
One bug, which is about time. No wrong answer was found.

### What was tried
All of it went through a separate program that adds the package as README.md says.
- 12,000 drawn sets, with many ties, both zeros, and extreme predictions and weights. The curve, the
  scores, the rows' bounds and the ranges' numbers were compared with exact fractions. They agreed,
  except in sets with numbers as extreme as a weight of 1e290 beside one of 1e-200. There a
  frequency can round to 0, so that pools join, or a hit at a prediction of 0 gets no range.
- 10,500 honest sets of seven kinds, at a significance of 0.05. By kind, 3% to 5.6% got a range,
  and under 1% were told that a correction helps, held out or in folds. That's within sampling error
  of what's promised. Log odds 1.5 times too bold got `helps` in folds in 169 of 200 sets.
- README.md's two examples, extreme options, seeds and labels, and rows restored through JSON. Rows
  have to be put in a record of the caller's for that, since `json.encode(rows)` doesn't compile.
- Times for up to a million cases that were tied, backward, clustered, cyclic or fading in weight.

### Bug: `check` takes quadratic time when outcomes cycle and predictions drift
Input, with the default options:

```stet
List.filled_by(1_000_000, n => Case {
  prediction: 0.3 + 0.001 * F64(n) / 1e6,
  happened: n % 100 < 30,
})
```

It should take about 10 seconds, since README.md says so for a million cases, and says that the time
is in proportion to cases times rounds. It took 105 seconds on four cores.

| Cases | Rounds | As above | With the outcomes shuffled, or drawn at 30% |
|-|-|-|-|
| 100,000 | 999 | 1.6 s | 0.6 s |
| 200,000 | 999 | 5.2 s | 1.1 s |
| 400,000 | 999 | 18.5 s | 2.3 s |
| 1,000,000 | 999 | 105 s | 5.3 s |
| 1,000,000 | 39 | 106 s | 0.3 s |

The report has 20,000 ranges. It takes a regular cycle, as in events on a schedule or data that's
built from a known rate. At 400,000 cases, a drift from 0.295 to 0.305 was slow too (10 s), but a
noisy cycle, or a drift from 0.25 to 0.35, took the usual 2 s.

### For the owner to decide
These follow README.md and NOTES.md, but each could hurt a user. The worst is first.
1. **Should one case be able to set a table's end?** Take 30 hits in 10,000 at 0.01, and one hit at
   0.011. In folds the verdict is `helps`, and the final table, which wasn't judged, corrects 0.011
   to 0.5. So `apply` gives 0.5 for every prediction from 0.011 up.
2. **Should `apply_within_span` change predictions outside the span?** The ticket says that they
   come back as they were, and SPEC.md that no two are reversed. This is the open question in
   NOTES.md, and it can matter far more than its example of 0.09 becoming 0.05.
   - With the table above, `apply_within_span` also gives 0.5 for everything from 0.011 to 0.5.
   - It's common in the ticket's own setting. 200 calm seasons were drawn, each of 5,000 predictions
     from 0.02 to 0.3 whose events happened two thirds as often as stated. All got `helps`. In 81,
     the final table's `apply_within_span(0.31)` was 0.5 or more, and at worst 0.83.
3. **Should a glaring fault be found where the curve doesn't show it?** With 0 hits in 50 at 0.801,
   beside 8,060 in 10,000 at 0.8, there's no range, no point is outside its band, and the p-value is
   0.55. With 0 in 200 at 0.8, beside 9,000 in 10,000 at 0.7, the 200 are listed in an
   *underconfident* range, from 0.7 to 0.8, and nothing is overconfident.
4. **Should the full report take labels?** Honest predictions of 0.3, for 100 days whose 20 flights
   all share one outcome, got a range in 152 of 200 drawn sets.
5. **Should a heavy case hide a fault in its pool?** As README.md says, 40 hits in 100 at 0.7 get no
   range beside one miss of weight 1,000 at 0.71. The p-value (0.001) and the bands still show it.
6. **Should a table be able to promise certainty for what it never saw?** One that's fitted to 50
   misses at 0 makes `apply(0.9)` exactly 0. Its verdict is `unclear`.

## 2027-01-09, of dc076ba
No new bug was found. The code hasn't changed since the review above, so its bug and its six
questions are still open.

### What was tried
This went where the review above didn't, again through a separate program that adds the package.
- 20,000 sets built from known rates, half of them with weights up to 10,000 times apart. None broke
  any of these:
  - Asking about the opposite event gives the same scores and the mirrored table.
  - Shuffling the cases, or giving them twice, keeps the miscalibration and the number of pools.
  - Predictions that are replaced by their own curve get no miscalibration and no range.
  - An event that was called impossible is in an overconfident range, and no ranges overlap.
  - The folds' error is that of their `corrected` predictions, and rows survive being saved as text.
  - Three scales of the weights give the same ranges, verdicts and points outside their bands.
- False alarms, summed over every outcome of 400 honest sets of 6 to 10 cases, at significances from
  0.05 to 0.8. `helps` in folds came at most 0.43 times as often as allowed. Ranges came at most
  1.05 times as often, with just one seed for each outcome.
- Sixteen calls at once, and a run on one core. The answers were the same to the last digit.
- Sixteen kinds of a million cases, such as rare events, predictions that round to 0 or 1, and a
  curve of 500,000 pools. `check` took 3 to 11 s, or up to 19 s with predictions below 1e-150 or
  weights of 1e-315. Folds took about a second, also with ten patterns of labels.
- Days that share their luck, weights that fade with age, and groups that gain nothing. See below.

### For the owner to decide
These follow README.md and NOTES.md, but each could hurt a user. The worst is first.
1. **Should README.md warn that labels don't allow for rare bad days?** It recommends labels for
   flights that share a day's weather. But in a spell without a storm, every day agrees that the
   predictions are too high, and the table takes the storms' risk out. Only NOTES.md says that the
   folds' promise about false alarms is for independent events. Here is how many of 400 drawn sets
   got `helps`, with 100 flights a day, the day as the label, and every prediction the true overall
   chance. The significance would suggest at most 20.

   | Share of days with a storm | Late in a storm, and otherwise | 10 days | 30 | 60 | 100 | 365 |
   |-|-|-|-|-|-|-|
   | 50% | 90%, 10% | 1 | 0 | 0 | 0 | 0 |
   | 5% | 90%, 10% | 53 | 75 | 17 | 3 | 1 |
   | 2% | 90%, 2% | 69 | 182 | 109 | 40 | 0 |

2. **Should a case of almost no weight let a table promise near certainty?** Take 3 misses at 0.2,
   300 hits in 1,000 at 0.6, and 600 in 1,000 at 0.9. The final table leaves 0.2 at 0.2. Add one
   *hit* at 0.2, of weight 1e-6, and 0.2 becomes 0.00000033, since the pool's frequency is no longer
   exactly 0. Add 1,000 misses of that weight instead, and it becomes 0.001. All three get `helps`.
   - Weights that fade with age do this by themselves. 200 sets were drawn, each of 20 cases a day
     for three years, with true chances from 0.23 to 0.77, stated as 0.05 to 0.95. All got `helps`.
     With weights that halve every 30 days, 94 final tables had an end row within 0.001 of 0 or 1.
     The worst corrected 0.04745, and so everything below it, to 3e-11, where the truth was 0.23.
     With 90 days it was 8 tables, and with a year, none.
3. **Should a range take in predictions that were exactly right?** With 800 hits in 1,000 at 0.8, and
   100 in 200 at 0.9, the overconfident range is from 0.8 to 0.9, with 0.82 stated and 0.75
   observed. So it blames the 1,000, and makes a gap of 0.4 look like 0.07. With all 1,000 hits at
   0.625, 750 in 1,000 at 0.75, and 500 in 1,000 at 0.875, the right ones are in an overconfident
   range. Asked about the opposite event, the same cases are in an underconfident one.
4. **Should groups that gain nothing count as groups?** Five days of 70 hits in 100 at 0.9 are
   `unclear` in folds, for each of 400 seeds. Add five days of 100 misses at 0, which no table
   changes, and 33 of those seeds give `helps`, because the signs are then drawn.
5. **Should README.md say that memory grows with the rounds?** It gives only 110 MB for a million
   cases. But `check` on 1,000 cases with a million rounds took 3.5 GB, and a significance of 1e-6
   needs twice those rounds.
