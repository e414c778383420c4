// What has to hold of folds for any cases, and how often their advice is right.
import calibration { Case, Dealing, FoldOptions, Verdict, fit_in_folds }
import random
import ./samples { Samples, WildSamples, cases_of, drawn, repeated, rescaled, wild_cases_of }

test "replacing a fold's cases changes neither the dealing nor its table" (
  samples: Samples,
  seed: Int,
) {
  cases = cases_of(samples)
  labels = List.filled_by(cases.size, at => at % 7)
  options = FoldOptions { folds: min(cases.size, 3), dealing: each(Dealing.all), rounds: 39, seed }
  folded = fit_in_folds(cases, options, labels)
  for number, fold in folded.folds {
    replaced = List.filled_by(cases.size, at => {
      if folded.cases[at].fold == number {
        Case { prediction: 0.55, happened: not cases[at].happened, weight: 99.0 }
      } else {
        cases[at]
      }
    })

    again = fit_in_folds(replaced, options, labels)
    expect again.cases.map(case => case.fold) == folded.cases.map(case => case.fold)
    expect again.folds[number].correction.rows == fold.correction.rows
  }
}

test "the labels' own values change nothing in the answer" (samples: Samples, seed: Int) {
  cases = cases_of(samples)
  options = FoldOptions { folds: 2, significance: 0.5, rounds: 39, seed }
  different = List.filled_by(cases.size, at => Int.max_value() - at)
  expect fit_in_folds(cases, options, different) == fit_in_folds(cases, options)
  expect fit_in_folds(cases, options, different.map(label => label % 9))
    == fit_in_folds(cases, options, List.filled_by(cases.size, at => at % 9))
}

test "errors and corrected predictions are from 0 to 1, even for extreme numbers" (
  samples: WildSamples,
) {
  cases = wild_cases_of(samples)
  folded = fit_in_folds(cases, FoldOptions { folds: each(2, cases.size), rounds: 39 })
  errors = folded.folds.map(fold => (fold.error_before, fold.error_after))
    + [(folded.trial.error_before, folded.trial.error_after)]
  expect errors.all(
    ((before, after)) => 0.0 <= before <= 1.0 + 1e-15 and 0.0 <= after <= 1.0 + 1e-15
  )
  expect folded.cases.all(case => 0.0 <= case.corrected <= 1.0)
}

// Each day is a fold, so more days don't change how the others are dealt.
fn verdict_by_day(days: [List<Case>], options: FoldOptions) -> Verdict {
  cases = days.flat_map(day => day)
  labels = List.filled_by(days.size, at => List.filled(days[at].size, at)).flat_map(day => day)
  fit_in_folds(cases, FoldOptions { ..options, folds: days.size }, labels).trial.verdict
}

test "groups that no table changes have no say in the verdict" {
  set_time_limit(120s)
  var met = Set<Verdict>()
  for seed in 0..300 {
    var rng = random.new(seed)
    days = List.filled_by(rng.between(2, 10), _ => repeated(0.9, rng.between(20, 46), 50))

    // These are exactly right, though with some weights a table's last digit says otherwise.
    tenths = [0, 1, 3, 10][rng.below(4)]
    idle = List.filled_by(rng.between(2, 12), _ => {
      rescaled(repeated(F64(tenths) / 10.0, tenths, 10), [1.0, 0.1, 0.7][rng.below(3)])
    })

    (significance, rounds) = [(0.05, 39), (0.05, 199), (0.25, 15)][rng.below(3)]
    options = FoldOptions { significance, rounds, seed }
    verdict = verdict_by_day(days, options)
    expect verdict_by_day(days + idle, options) == verdict
    met.add(verdict)
  }

  expect met.has(:helps) and met.has(:unclear)
}

// Returns how many of the seeds up to `tries` draw cases that a correction is said to help.
fn times_helped(
  tries: Size,
  options: FoldOptions,
  labels: [Int]?,
  draw: fn(Int) -> List<Case>,
) -> Int {
  List
    .filled_by(tries, seed => {
      fit_in_folds(draw(seed), FoldOptions { ..options, seed }, labels).trial.verdict
    })
    .count(verdict => verdict == :helps)
}

test "honest predictions are seldom told that a correction helps, however they're labeled" {
  set_time_limit(120s)
  labels = each(
    List.filled_by(80, at => at),
    List.filled_by(80, at => at % 7),
    List.filled_by(80, at => at / 4),
    List.filled_by(80, at => min(at, 12)),
  )

  (significance, most) = each((0.05, 5), (0.5, 50))
  options = FoldOptions { folds: each(2, 5), significance, rounds: 39 }
  expect times_helped(200, options, labels, seed => drawn(seed, 80, chance => chance)) <= most
  expect times_helped(200, options, labels, seed => {
    drawn(seed, 80, chance => chance).sorted_by(case => case.prediction)
  }) <= most
}

test "honest predictions are seldom told that a correction helps, if most groups have no say" {
  set_time_limit(120s)
  labels = List.filled_by(160, at => at / 10)
  (significance, most) = each((0.05, 5), (0.5, 50))
  options = FoldOptions { significance, rounds: 99 }
  expect times_helped(200, options, labels, seed => {
    drawn(seed, 60, chance => chance) + repeated(0.0, 0, 100)
  }) <= most
}

// With few cases, the folds lean on each other most.
test "over every outcome of a few honest cases, a correction helps no more often than allowed" {
  set_time_limit(120s)
  count = each(2, 3, 6, 8)
  prediction = each(0.1, 0.5, 0.6)
  options = FoldOptions { folds: each(2, count), significance: each(0.05, 0.5, 0.9), rounds: 199 }
  var helped = 0.0
  for outcomes in 0..1 << count {
    cases = List.filled_by(count, at => Case { prediction, happened: (outcomes >> at) % 2 == 1 })
    if fit_in_folds(cases, FoldOptions { ..options, seed: outcomes }).trial.verdict == :helps {
      hits = cases.count(case => case.happened)
      helped += prediction.powi(hits) * (1.0 - prediction).powi(count - hits)
    }
  }

  expect helped <= options.significance
}

// The predictions are honest, but each day's 100 flights share a chance that nobody foresaw.
fn flights_in_weather(seed: Int) -> List<Case> {
  var rng = random.new(seed)
  weather = List.filled_by(30, _ => rng.float())
  List.filled_by(3000, at => Case { prediction: 0.5, happened: rng.chance(weather[at / 100]) })
}

test "a day's weather is seldom taken for a fault, once the days are labeled" {
  set_time_limit(120s)
  options = FoldOptions { rounds: 39 }
  expect times_helped(60, options, List.filled_by(3000, at => at / 100), flights_in_weather) <= 3
  expect times_helped(60, options, none, flights_in_weather) >= 15
}

fn too_bold(chance: F64) -> F64 {
  chance.pow(1.5) / (chance.pow(1.5) + (1.0 - chance).pow(1.5))
}

test "log odds that are 1.5 times too bold are usually found in 3,000 cases" {
  set_time_limit(120s)
  helped = times_helped(40, FoldOptions { rounds: 199 }, none, seed => {
    drawn(seed, 3000, too_bold).map(case => Case { ..case, weight: 1.0 })
  })

  expect helped >= 28
}
