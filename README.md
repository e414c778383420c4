# calibration
This Stet package checks whether events that were given a 70% chance happen about that often. You
give it past predictions and their outcomes. It tells you where they were overconfident, fits a
table that corrects them, and judges whether correcting helps by more than luck would.

## Check, decide and correct
Add the package with `stet add PATH/TO/THIS/FOLDER stats/calibration`. Then run this program:

```stet
import stats/calibration { Case }

fn main() {
  // Each day, 20 flights were given a 90% chance of delay, and 12 to 16 of them were late.
  // Another 20 were given 20%, and 4 of those were late.
  var cases = List<Case>(), days = List<Int>()
  for day in 1..=30 {
    for flight in 0..20 {
      cases.push(Case { prediction: 0.9, happened: flight < 12 + day % 5 })
      cases.push(Case { prediction: 0.2, happened: flight < 4 })
      days.extend([day, day])
    }
  }

  // Check the predictions.
  report = calibration.check(cases)
  for range in report.overconfident {
    Console.print("said {range.stated}, but {range.observed} happened")
  }

  // Decide whether to correct them. Flights share a day's weather, so each is labeled by its day.
  folded = calibration.fit_in_folds(cases, labels: days)
  Console.print("verdict: {folded.trial.verdict}")

  // Apply the table to a new prediction.
  if folded.trial.verdict == :helps {
    Console.print("0.9 should be {folded.final_correction.apply(0.9).to_fixed(2)}")
  }
}
```

It prints:

```text
said 0.9, but 0.7 happened
verdict: helps
0.9 should be 0.70
```

1. **Check.** `check` returns a report, whose `overconfident` ranges are too high above 50%, or too
   low below it. A report with no ranges doesn't show that the predictions are right.
2. **Decide.** `fit_in_folds` deals the cases into folds, and has each fold judge a table that's
   fitted to the others. Correct only if its verdict is `:helps`. If some cases share their luck,
   give them the same label, which is any whole number. Otherwise leave the labels out.
3. **Apply.** `final_correction` is fitted to all the cases. To keep it, save its `rows` to their
   last digit, and restore them with `Correction.from_rows`.

Read the fine print below before you rely on a verdict. demo/main.stet prints a whole report.

## What's proved
These hold, with rounding, for every call that returns. Where a rule compares frequencies or errors,
the gap is more than counts as equal.
- The five calls that take cases refuse an empty list, a bad case, or options or labels that break
  the limits under Options, and nothing else. The default `Options` suit any two or more cases.
- `reliability_curve`, `decompose`, `fit_correction` and `fit_in_folds` can't panic, except by
  running out of memory, or at one run-time check that each frequency or mean prediction is from 0
  to 1. Nor can `apply` or `apply_within_span`.
- Every case is in exactly one pool of the curve, equal predictions share a pool, and each pool's
  frequency is above the one before. A pool's `count`, `weight` and `happened_weight` add up just
  its own cases, and its frequency is the ratio of those weights. They're exact for whole weights
  that total at most 1e15.
- There's at least one band. Each is at a case's prediction and has the frequency of that case's
  pool, which is never outside the band by a gap that counts as equal.
- An overconfident range starts above 50% and happened less often than stated, or starts below 50%
  and happened more often. No such range is listed as underconfident.
- `apply` and `apply_within_span` accept just the predictions from 0 to 1, and answer from 0 to 1.
  Neither reverses the order of two predictions, so long as you use the same one for both. The
  second follows the two rules under "Applying a table" exactly.
- Any table's rows can be restored, and then give exactly the same answers, both ways.
- As many cases are held out as the options ask for, and `:last(n)` takes the last n. Which they are
  depends only on the options and the number of cases. They can't change the table, and the others
  affect the trial only through the table. `check`'s `fitted` is what `fit_correction` returns.
- Every case is in exactly one fold, with all that have its label, and is `corrected` by that fold's
  table. No fold is empty, and each counts just its own cases. Predictions, outcomes and weights
  have no say in the dealing, and a fold's own cases can't change its table.
- A verdict is `:helps` only if the trial's error fell, and `:hurts` only if it rose.

## What's only tested
The proofs don't show that the scores, the bands' limits, the ranges' numbers, the tables' values or
the errors are right, or that a fault is ever found. Those are only tested.
- The curve is compared with the textbook formula, its weights with exact sums, and the scores with
  their definitions.
- The p-value, bands, ranges, tables, dealing, errors and verdicts are compared with a slow, plain
  version (tests/plain.tests), on up to several thousand cases with whole weights. That's what
  checks that a table covers its cases, and that the folds' errors come from `corrected`.
- False alarms are counted on hundreds of sets of honest predictions, to see that they come no more
  often than the significance allows. Glaring faults are planted, to see that they get a range.
- Other tests cover each rule for a table's values, rescaled weights, whether the groups agree, the
  reason for a refusal, saving rows as JSON, and that `check` neither panics nor gets slow.

## The fine print
### Cases
Predictions are from 0 to 1. A case may have a `weight`, which is above 0 and at most 1e290, so
leave out a case of weight zero. A bad case makes the call fail with its position.

A weight says how much one event matters, so enter ten events as ten cases. A heavy case moves the
curve more, but is still one draw of chance. **All that the package promises about chance assumes
that the events are independent,** with labels or without.

### The report
- `curve` pools neighboring predictions, and gives each pool's `frequency`, which is how often its
  events happened. The data chooses the pools, by isotonic regression.
- `scores` has the `squared_error` (the Brier score), which is `miscalibration - discrimination +
  uncertainty`. A correction can remove miscalibration, but low discrimination is a lack of insight.
- `miscalibration_p_value` says how often honest predictions would look at least this miscalibrated.
- `bands` gives the `low` and `high` frequency that chance could explain, at up to about 200
  predictions. Each band stands alone, so an honest curve is often outside a few.
- `overconfident` and `underconfident` list ranges, each with what was `stated` and `observed`.
  Unlike the bands, they allow for having looked everywhere.
- `fitted` has a `correction`, and its `trial` on the cases that `is_held_out` marks.

`reliability_curve`, `decompose` and `fit_correction` return just `curve`, `scores` and `fitted`.

Overconfidence is measured from one half, and not from the base rate. So 20% for events that happen
5% of the time is listed as underconfident.

**A range describes its cases together,** so it can take in some that were right, or wrong the other
way. 800 hits in 1,000 at 0.8 share an overconfident range with 100 in 200 at 0.9. And no hits in
200 at 0.8 share an underconfident one with 9,000 in 10,000 at 0.7.

**No ranges doesn't mean that the predictions are calibrated.**
- A slight fault that's spread over the whole scale often shows only in the p-value.
- The ranges follow the curve, and don't search every stretch of predictions. So 25 hits in 50 at
  0.801 go unreported beside 8,060 in 10,000 at 0.8.
- A very heavy case can hide a fault in its pool. 40 hits in 100 at 0.7 get a range, but not beside
  one miss of weight 1,000 at 0.71.

### The verdict
**Decide by `fit_in_folds`, and not by `report.fitted` or `fit_correction`,** if you have only a few
thousand cases, or if some share their luck. With 3,000 cases whose log odds are 1.5 times too bold,
folds say `:helps` about 85% of the time, and one held-out quarter about a third.

In its answer, `folds` has each fold's `correction`, `count` and errors. `cases` has each case's
`fold`, from 0, and its `corrected` prediction, in your order. `trial` has the weighted errors of
all the cases, before and after, and the verdict.

Cases with the same label are one group, wherever they are in the list, and without labels each case
is a group. The verdict is `:helps` if the error fell, the gain beats luck, and the groups agree.
They agree if, were each group's gain as likely to have had the other sign, a total this high would
come at most half as often as the significance. A group with no changed prediction has no part in
that, though it's still dealt, and counts in the errors. `:hurts` is the mirror image, and anything
else is `:unclear`.
- **The final table wasn't itself judged.** The verdict is about the folds' tables.
- **A handful of groups gives `:unclear`,** however many cases they hold. At the default
  significance, any other verdict takes at least six that a table changed.
- **`check` and `fit_correction` take no labels,** and treat every event as independent.
- **Choose labels without looking at the outcomes.** Groups that are picked to match bear each other
  out, and can get `:helps` for honest predictions.
- **Labels don't allow for rare bad days, so the cases must include several.** Say that storms come
  on 2% of days, and make 90% of flights late instead of 2%, so that 0.0376 is honest. After 30 days
  without one, the verdict is `:helps`, and the table corrects that to 0.02, which takes the storms'
  risk out.

### Applying a table
A table's span is from its first row's `lowest` to its last row's `highest`, including both. `apply`
follows a straight line between rows, and stays flat beyond the span. So a calm season's table can
turn a storm's 90% into 20%. **Prefer `apply_within_span` if new predictions may go well beyond the
span,** and you'd rather trust them than the table.
1. In the span, it gives exactly what `apply` gives.
2. Outside it, a prediction comes back as it was. But so that no two are reversed, one below the
   span is capped at the first row's value, and one above it is raised to the last row's.

This is what they give, for a table that corrects 0.1 to 0.05 and 0.3 to 0.2:

| Prediction | 0.01 | 0.09 | 0.2 | 0.3 | 0.31 | 0.9 |
|-|-|-|-|-|-|-|
| `apply` | 0.05 | 0.05 | 0.125 | 0.2 | 0.2 | 0.2 |
| `apply_within_span` | 0.01 | 0.05 | 0.125 | 0.2 | 0.31 | 0.9 |

**The answer can jump at the span's ends.** They're compared exactly, so 0.30000000000000004 is
outside this span. **Verdicts, errors and `corrected` all come from `apply`,** and say nothing about
leaving predictions alone.

### How the correction is fitted
In every table, each pool of the fitting cases becomes a row, whose value is the pool's frequency
unless these rules move it. A pool counts as n cases, where n is the square of its total weight over
the sum of its squared weights. With equal weights, however small, that's just their number, but
light cases beside heavy ones add almost nothing. Its stated mean is the weighted mean of its
predictions.
- Its value is at least the lesser of 1 / (n + 1) and its stated mean, and at most the greater of
  n / (n + 1) and that mean. So nineteen misses at 0.1 become 0.05, and four hits at 0.6 become 0.8.
- A pool is thin if n is below 10, and doesn't count as equal to it. Thin pools above the last that
  isn't thin are then capped at their own stated means, and those below the first that isn't are
  raised to theirs. If every pool is thin, this doesn't apply.
- If the table then wouldn't rise, neighbors are joined. A pool that was moved goes in at its new
  value, and weighs one average case more, which is 1 / n of its own weight.

So each row's value lies between how often its cases happened and what they stated.

**A pool of ten or more can still be lucky.** With 8 hits in 10 at 0.3 as its top pool, a table
corrects 0.3 to 0.8, and `apply` gives that for every higher prediction too.

**A bold prediction can be left as it was,** however few cases bear it out. Alone in their pools,
one hit at 0.99 stays at 0.99, and misses at 0 stay at 0. So `apply` can return exactly 0 or 1.

### What counts as equal
Two numbers count as equal if they differ by at most 1e-14 of the larger. That goes for frequencies,
the limits of bands, a prediction beside a frequency, and a trial's two errors, even when every
weight is 1. So 1e-20 and 2e-20 stay apart, but 1 - 1e-15 counts as 1, and 0.7000000000000001 is
exactly right if 7 of 10 happened. From about ten million cases, two different frequencies can count
as equal.

Neighboring pools with equal frequencies are one pool, in the curve and in a table. A limit that
equals its band's frequency is moved out to it, so `low <= frequency <= high` says whether a point
is inside.

Multiplying every weight by the same number leaves the pools, ranges, folds, verdicts and points
outside their bands as they were. But a difference that's itself close to the limit can go either
way, and so can a tie that rests on a number below 1e-300.

### Options
Pass them as in `check(cases, calibration.Options { seed: 1 })`, or
`fit_in_folds(cases, calibration.FoldOptions { folds: 10 }, days)`. There has to be one label for
each case, if you give any.

| Option | In | Default | Meaning |
|-|-|-|-|
| `significance` | Both | 0.05 | Chance may be mistaken for a finding this often. It's above 0 and below 1, and 0.05 gives 95% bands. |
| `rounds` | Both | 999 | This many sets of outcomes are simulated. It's at least 2 / significance - 1. |
| `seed` | Both | 0 | The same cases, options and seed always give the same answer. |
| `hold_out` | `Options` | `:random_share(0.25)` | These cases judge the table. A share is above 0 and below 1, and `:last(n)` suits cases in the order of time. Each side needs a case. |
| `folds` | `FoldOptions` | 5 | It's from 2 up to the number of groups, so the default needs five. The folds' numbers of groups differ by at most one, and earlier folds take the extra ones. |
| `dealing` | `FoldOptions` | `:at_random` | Any such dealing is as likely as another. With `:in_order`, fold 0 takes the groups whose first cases come first, and so on. The labels' own values have no say. |

### Time and memory
On a million cases and four cores, `check` takes about 10 seconds and 110 MB (bench/main.stet). Its
time is in proportion to cases times rounds, even for events on a schedule. **Its memory grows with
the rounds,** and was 630 to 750 MB for 1,000 cases and 200,000 rounds.

On those million cases, five folds take a second or two, and the other calls under half a second.
Each fold is a whole fit, so 100 folds take about 10 seconds, and a fold for each of 20,000 cases
takes about 20.
