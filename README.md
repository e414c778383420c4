# calibration
A Stet package that checks whether events given a 70% chance happen about that often. It separates
overconfidence from a lack of insight, shows what chance alone could explain, and fits a correction.

Add it with `stet add PATH/TO/THIS/FOLDER stats/calibration`, and then:

```stet
import stats/calibration { Case }

fn main() {
  // Of 200 flights that were given a 90% chance of delay, 140 were late. At 20%, 40 of 200 were.
  var cases = List<Case>()
  for n in 0..200 {
    cases.push(Case { prediction: 0.9, happened: n < 140 })
    cases.push(Case { prediction: 0.2, happened: n < 40, weight: 2.0 })  // A weight is optional.
  }

  report = calibration.check(cases)
  for range in report.overconfident {
    Console.print("said {range.stated}, but {range.observed} happened")
  }

  // Use the correction only if it did better on cases that it hadn't seen.
  Console.print("verdict: {report.fitted.trial.verdict}")
  if report.fitted.trial.verdict == :helps {
    Console.print("0.9 should be {report.fitted.correction.apply(0.9).to_fixed(2)}")
  }
}
```

It prints:

```text
said 0.9, but 0.7 happened
verdict: helps
0.9 should be 0.71
```

demo/main.stet is a longer example, which prints a whole report.

## The report
| Field | What it holds |
|-|-|
| `curve` | The reliability curve: pools of neighboring predictions, each with how often its events happened. The data chooses the pools (by isotonic regression), so there are no bins to pick. |
| `scores` | `squared_error` (the Brier score), which is `miscalibration - discrimination + uncertainty`. A correction can remove miscalibration. Low discrimination is a lack of insight, which none can mend. |
| `miscalibration_p_value` | How often honest predictions would look at least this miscalibrated. |
| `bands` | At up to about 200 predictions, the curve's `frequency`, and the `low` and `high` that chance could give it if every prediction were right. Each band stands alone, so an honest curve is often outside a few. |
| `overconfident` | Ranges that are too high above 50%, or too low below it, each with what was `stated` and `observed`. Unlike the bands, they allow for having looked everywhere. |
| `underconfident` | Ranges that are wrong the other way. |
| `fitted.correction` | A table of `rows`, and `apply(prediction)`, which follows a straight line between rows and stays flat beyond them. `apply_within_span` is a second way, described below. To keep a table, save the rows, and restore them with `Correction.from_rows`. |
| `fitted.trial` | The error on the held-out cases before and after that table, and a `verdict` of `:helps`, `:unclear` or `:hurts`. `fitted.is_held_out` says which cases those were. |

**No ranges doesn't mean that the predictions are calibrated.**
- A slight fault that's spread over the whole scale often shows only in `miscalibration_p_value`.
- The ranges follow the curve, and don't search every stretch of predictions. So 25 hits in 50 at
  0.801 go unreported beside 8,060 in 10,000 at 0.8, where the curve looks right.
- The ranges use the weights, so a very heavy case can hide a fault in its pool. 40 hits in 100 at
  0.7 are an overconfident range, but not beside one miss of weight 1,000 at 0.71.

Overconfidence is measured from one half, and not from the base rate, even for rare events. So 20%
for events that happen 5% of the time is listed as underconfident.

`reliability_curve(cases)`, `decompose(cases)` and `fit_correction(cases, options)` return just
`curve`, `scores` and `fitted`. On a million cases and four cores, each takes under half a second,
and `check` takes about 10 seconds and 110 MB (bench/main.stet). Its time is in proportion to cases
times rounds. That goes for events on a schedule too, which can get thousands of ranges.

Predictions are from 0 to 1, and weights are above 0 and at most 1e290. A bad case makes the call
fail with its position. That includes a weight of zero, so leave such a case out. A weight says how
much one event matters, so enter ten events as ten cases. A heavy case moves the curve more, but is
still one draw of chance. All that these calls say about chance assumes that the events are
independent.

## Judging in folds
`fit_in_folds` deals the cases into folds, and has each fold judge a table that's fitted to all the
others. **Prefer it to `fit_correction` and `report.fitted` when you decide whether to correct:**
- If you have only a few thousand cases, since every case then judges. With 3,000 whose log odds are
  1.5 times too bold, it says `helps` about 85% of the time, and one held-out quarter about a third.
- If some cases share their luck, as flights share a day's weather. Give those the same label, which
  is any whole number. They're then one group, wherever they are in the list, and stay in one fold.

**Labels don't allow for rare bad days.** Say that storms come on 2% of days, and make 90% of
flights late instead of 2%, so that 0.0376 is an honest prediction. In 30 days without a storm,
every day agrees that it's too high. The verdict is `:helps`, and the table corrects it to 0.02,
which takes the storms' risk out. No verdict can show a risk that the cases never met, so **the
cases must include several bad days.** The promise about false alarms is for independent events,
with labels or without.

```stet
import stats/calibration { Case }

fn main() {
  // Each day has 20 flights that were given a 90% chance of delay, and 12 to 16 of them were late.
  var cases = List<Case>(), dates = List<Int>()
  for day in 1..=30 {
    for flight in 0..20 {
      cases.push(Case { prediction: 0.9, happened: flight < 12 + day % 5 })
      dates.push(20270100 + day)
    }
  }

  folded = calibration.fit_in_folds(cases, labels: dates)
  Console.print("verdict: {folded.trial.verdict}")
  if folded.trial.verdict == :helps {
    Console.print("0.9 should be {folded.final_correction.apply(0.9).to_fixed(2)}")
  }
}
```

It prints:

```text
verdict: helps
0.9 should be 0.70
```

| Field | What it holds |
|-|-|
| `folds` | For each fold, the `correction` that's fitted to all the others, and its own `count`, `error_before` and `error_after`. |
| `cases` | For each case, in your order, its `fold`, from 0, and its prediction as `corrected` by that fold's table. |
| `trial` | The errors before and after over all the cases, by their weights, and the `verdict`. |
| `final_correction` | A table that's fitted to all the cases, for future predictions. |

The verdict is `:helps` if the error fell, the gain beats luck as in the held-out trial, and the
groups agree. They agree if, were each group's gain as likely to have had the other sign, a total
this high would come at most half as often as the significance. `:hurts` is the mirror image. A
group with no prediction changed by its fold's table has no part in whether they agree, though it's
still dealt, and counts in the errors.

- **The final table wasn't itself judged.** The verdict is about the folds' tables.
- **A handful of groups gives `:unclear`,** however many cases they hold. At the default
  significance, any other verdict takes at least six that a table changed.
- **The full report still treats events as independent,** and so does `fit_correction`. Neither
  takes labels.
- Choose labels without looking at the outcomes. Groups that are picked to have matching outcomes
  bear each other out, and can get `:helps` for honest predictions.

Pass options as in `fit_in_folds(cases, calibration.FoldOptions { folds: 10 }, dates)`.
`significance`, `rounds` and `seed` are as under Options below, and there are two more:

| Option | Default | Meaning |
|-|-|-|
| `folds` | 5 | From 2 up to the number of groups. Without labels, each case is a group. The folds' numbers of groups differ by at most one, and earlier folds take the extra ones. |
| `dealing` | `:at_random` | The seed decides. With `:in_order`, fold 0 takes the groups whose first cases come first, fold 1 the next, and so on. |

It refuses bad cases, significance and rounds as the other calls do. It also fails with the
`InvalidFolds` reasons `:wrong_label_count`, `:too_few_folds` and `:too_many_folds`.

A million cases in five folds take a second or two on four cores, labeled or not. Each fold is a
whole fit, so 100 folds take about 10 seconds, and a fold for each of 20,000 cases takes about 20.

## Leaving a prediction alone outside the table
A table's span is from its first row's `lowest` to its last row's `highest`, including both. `apply`
stays flat beyond it, so a table from a calm season can turn a storm's 90% into 20%. **Prefer
`apply_within_span` when new predictions may go well beyond those that the table was fitted to,** and
you'd rather trust them than a table that never saw their like. It works on any table, fitted or
restored, and refuses what `apply` refuses.
- In the span, including the gaps between rows, it gives exactly what `apply` gives.
- Outside it, a prediction comes back as it was, unless that would reverse the order of two. So one
  below the span never comes out above the first row's value, and one above the span never comes out
  below the last row's. It gets that value instead, as it does from `apply`.

For a table that corrects 0.1 to 0.05 and 0.3 to 0.2:

| Prediction | 0.01 | 0.09 | 0.1 | 0.2 | 0.3 | 0.31 | 0.9 |
|-|-|-|-|-|-|-|-|
| `correction.apply(prediction)` | 0.05 | 0.05 | 0.05 | 0.125 | 0.2 | 0.2 | 0.2 |
| `correction.apply_within_span(prediction)` | 0.01 | 0.05 | 0.05 | 0.125 | 0.2 | 0.31 | 0.9 |

- **The answer can jump at the table's ends,** as it does here just past 0.3. The ends are compared
  exactly, with no allowance for rounding, so 0.30000000000000004 is outside this span.
- **The verdict judged `apply`,** and says nothing about leaving predictions alone. The trials' errors
  and the folds' `corrected` predictions come from `apply` too.

## How the correction is fitted
Each pool of the fitting cases becomes a row, which is corrected to the pool's frequency. But a few
cases can't settle that something almost never or almost always happens. A pool counts as n cases,
where n is the square of its total weight over the sum of its squared weights. With equal weights,
however small, that's just their number. Beside heavy cases, light ones add almost nothing. Its
stated mean is the weighted mean of its predictions. These rules go for every fitted table, whether
it's the held-out trial's, a fold's or the final one:
- Whatever its outcomes, a pool's value is at least the lesser of 1 / (n + 1) and its stated mean.
  Nineteen misses at 0.1 become 0.05, and nine misses at 0.001 stay at 0.001.
- It's at most the greater of n / (n + 1) and that mean. Four hits at 0.6 become 0.8, and nine hits
  at 0.999 stay at 0.999.
- A pool is thin if n is below 10, and doesn't count as equal to it. After the rules above, thin
  pools above the last pool that isn't thin are capped at their own stated means. Thin pools below
  the first that isn't are raised to theirs, if they're lower. So beside 30 hits in 10,000 at 0.01,
  one hit at 0.011 stays at 0.011. If every pool is thin, this doesn't apply.
- If the table then wouldn't rise, neighbors are joined. A pool that was moved goes in at its new
  value, and weighs one average case more, which is 1 / n of its own weight.

So each row's value lies between how often its fitting cases happened and what they stated on
average, both weighted, apart from rounding. And thin pools never push a table's end further out
than they stated, unless every pool is thin.

**A pool of ten or more can still be lucky.** With 8 hits in 10 at 0.3 as its top pool, a table
corrects 0.3 to 0.8, and `apply` gives that for every higher prediction too.

**A bold prediction can be left as it was,** however few cases bear it out. One hit at 0.99, alone
in its pool, stays at 0.99. Predictions of exactly 0 that all missed, alone in their pool, stay at
0, and likewise at 1. So `apply` can return exactly 0 or 1.

## What counts as equal
**Two numbers count as equal if they differ by at most 1e-14 of the larger.** That goes for
frequencies, the limits of bands, a prediction beside a frequency, and the trial's two errors. So
1e-20 and 2e-20 stay apart, and so do 1 - 1e-13 and 1 - 2e-13, but 1 - 1e-15 counts as 1.

The limit also applies when every weight is 1. So a prediction of 0.7000000000000001 is exactly
right if 7 of 10 happened, and from about ten million cases, two different frequencies can count as
equal.

Neighboring pools with equal frequencies are one pool, in the curve and in the correction. A limit
that equals its band's frequency is moved out to it, so `low <= frequency <= high` says whether a
point is inside.

Multiplying every weight by the same number leaves the pools, the ranges, the verdict and the points
outside their bands as they were, and likewise the folds and their tables' pools. A difference
that's itself close to the limit can go either way, and so can a tie that rests on a number below
1e-300, where floats run out of digits.

## Options
Pass them as in `calibration.check(cases, calibration.Options { hold_out: :last(100) })`.

| Option | Default | Meaning |
|-|-|-|
| `hold_out` | `:random_share(0.25)` | The cases that judge the correction. `:last(n)` suits cases in the order of time. |
| `significance` | 0.05 | How often chance may be mistaken for a finding. 0.05 gives 95% bands. |
| `rounds` | 999 | How many sets of outcomes are simulated. It has to be at least 2 / significance - 1. |
| `seed` | 0 | The same cases, options and seed always give the same report. |

## What's proved
These hold, with rounding, for every call that returns. `check`'s `fitted` is proved to be what
`fit_correction` returns. Where a rule compares frequencies or errors, the gap is more than counts
as equal.

The proofs don't show that the scores, the bands' limits, the ranges' numbers, the tables' values or
the errors are right, or that a fault is ever found. Those are only tested.
- **What's accepted.** The five calls that take cases refuse an empty list, a bad case or unsuitable
  options, and nothing else. Which reason a refusal gives is only tested.
  - The significance has to be above 0 and below 1, with enough rounds for it.
  - A hold-out has to leave a case on each side. The default does for any two or more cases.
  - `fit_in_folds` needs one label per case, if you give labels, and from two folds up to the number
    of groups. So its default of five folds needs at least five groups.
- **No panics.** `reliability_curve`, `decompose`, `fit_correction` and `fit_in_folds` can't panic,
  except at one run-time check that each frequency, or mean prediction, is from 0 to 1, or by
  running out of memory. Nor can a correction's `apply` or `apply_within_span`. For `check`, that's
  only tested.
- **The curve's pools.** Every case is in exactly one pool, equal predictions share a pool, and each
  pool counts just its own cases. Each pool's frequency is above the one before. That a correction's
  rows cover all its fitting cases is only tested.
- **Their weights.** A pool's `weight` and `happened_weight` are sums of just its own cases, each
  added once, and its frequency is their ratio. With the default weights, or other whole ones that
  total at most 1e15, those sums are exact. How little the others are rounded is only tested.
- **The bands.** There's at least one. Each is at a case's prediction, and has the frequency of that
  case's pool. A frequency is never outside its band by a gap that counts as equal.
- **The ranges.** An overconfident range starts above 50% and happened less often than stated, or
  starts below 50% and happened more often. No such range is listed as underconfident.
- **The correction,** fitted or restored, accepts every prediction from 0 to 1, refuses any other
  number, and answers from 0 to 1. It never reverses the order of two predictions, so long as you
  use `apply` for both, or `apply_within_span` for both.
- **The span.** Within it, the two ways give exactly the same number. Outside it,
  `apply_within_span` returns the prediction as it was, with one exception. A prediction that's
  below the span but above the first row's value gets that value. One that's above the span but
  below the last row's value gets the last row's.
- **Restoring.** Any table's rows are accepted by `from_rows`, and the restored table gives exactly
  the same answers, both ways. You have to save the rows to their last digit. That Stet's JSON does
  so is only tested.
- **The held-out cases.** There are as many as the options ask for, and `:last(n)` takes the last n.
  Which they are depends only on the number of cases and the options. Changing them can't change the
  correction, and the other cases affect the trial only through the correction.
- **The folds.** Every case is in exactly one, with all the cases that have its label, and its
  `corrected` prediction comes from that fold's table. No fold is empty, and each counts just its
  own cases. Predictions, outcomes and weights have no say in the dealing, and changing them in a
  fold can't change its table. That the errors and the verdict come from those `corrected`
  predictions is only tested, and so is which groups each fold gets.
- **The verdict** is `:helps` only if the trial's error fell, and `:hurts` only if it rose. That goes
  for folds too. Telling that from luck, and whether the groups agree, is only tested.

## What's only tested
- That the frequencies are the best rising fit, against the textbook formula.
- That a pool's weights are right to about their last digit, against exact sums.
- That rescaling the weights keeps the pools, the ranges, the verdict and the points outside their
  bands, in folds too, and that frequencies which really differ stay apart.
- That the scores match their definitions, add up, and are never negative.
- The p-value, the bands' limits, the ranges, the correction's values and the trial. Each has to
  match a slow, plain version (tests/plain.tests) that sees the same simulated outcomes. That's for
  whole weights and predictions in millionths, on up to several thousand cases.
- The folds' dealing, tables, errors and verdict, and the final table, against that plain version.
- That each dealing is as likely as another, and that renaming labels changes nothing.
- That groups which no table changes have no say in whether the groups agree.
- That each fitted row is between what happened and what was stated, with extreme numbers too.
- That light cases which share a pool with heavy ones leave it no surer than those allow, and that
  thin pools never push a table's end further out than they stated.
- That a glaring fault gets a range, among any number of predictions that were exactly right.
- That events on a schedule don't make `check` slow. slow/ has the timing of a million of them.
- That chance is mistaken for a finding no more often than the significance allows, against binomial
  probabilities and by counting false alarms on hundreds of sets of honest predictions. For
  folds, that's with several kinds of labels, and over every outcome of up to eight cases.
- That each seed and each round gets simulated outcomes of its own.
