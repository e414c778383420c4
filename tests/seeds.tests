// Another seed has to give other simulated outcomes, or running again would be no second opinion.
import calibration { Options, Verdict, check, fit_correction }
import random
import ../src/chance { Purpose, generator }
import ./samples { drawn, repeated }

test "the seed changes the bands and the p-value, and not the curve or the scores" {
  cases = drawn(7, 50, chance => chance)
  reports = List.filled_by(5, seed => check(cases, Options { rounds: 99, seed }))
  for at, report in reports {
    expect report.curve == reports[0].curve and report.scores == reports[0].scores
    expect reports[..at].all(earlier => earlier.bands != report.bands)
  }

  expect reports.any(report => report.miscalibration_p_value != reports[0].miscalibration_p_value)
}

test "the seed changes a verdict that's on the edge of luck" {
  // At 75%, at most 65 of 100 happen 1.6% of the time, so 39 rounds have such a one half the time.
  cases = repeated(0.9, 6, 10) + repeated(0.9, 65, 100)
  verdicts = List.filled_by(20, seed => {
    fit_correction(cases, Options { hold_out: :last(100), rounds: 39, seed }).trial.verdict
  })

  expect Set.of(verdicts) == Set.of([Verdict.helps, :unclear])
}

test "no two rounds, jobs or seeds share a generator, and none is the caller's own" {
  var first_draws = Set<u64>(), count = 0
  for seed in [0, 1, 2, -1, Int.min_value(), Int.max_value()] {
    var callers = random.new(seed)
    first_draws.add(callers.next())
    count += 1
    for purpose in Purpose.all {
      for round in 0..2000 {
        var rng = generator(seed, purpose, round)
        first_draws.add(rng.next())
        count += 1
      }
    }
  }

  expect first_draws.size == count
}

test "a job keeps its generators when others are added, so that a seed keeps its report" {
  (purpose, first_stream) = each((Purpose.hold_out, 1), (:trial, 2), (:honest_outcomes, 3))
  round = each(0, 1, 998)
  var rng = generator(7, purpose, round), stream = random.stream(7, first_stream + 3 * round)
  expect rng.next() == stream.next()
}
