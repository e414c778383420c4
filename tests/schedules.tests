// Events on a schedule, where a piece has thousands of strong tips, one after another.
// These rely on stet's limit on a test's steps, so don't give them a time limit, which lifts it.
import calibration { Case, Options, check }
import ./samples { on_a_schedule }

test "every run of hits or misses in a long schedule is found, and in good time" {
  cases = List.filled_by(400_000, at => Case {
    prediction: 0.3 + 0.001 * F64(at) / 1e6,
    happened: at % 100 < 30,
  })

  report = check(cases, Options { rounds: 39 })
  expect report.overconfident.map(range => range.count) == List.filled(4000, 30)
  expect report.underconfident.map(range => range.count) == List.filled(4000, 70)
}

test "no kind of schedule is slow, whether its weights fade, grow or stay" {
  seed = each(0..12)
  cases = on_a_schedule(seed, 300_000, 1e-10)
  doublings_per_case = [0.0, -2e-5, 2e-5][seed % 3]
  weighted = List.filled_by(cases.size, at => Case {
    ..cases[at],
    weight: cases[at].weight * (doublings_per_case * F64(at)).exp2(),
  })

  report = check(weighted, Options { significance: 0.5, rounds: 3 })
  expect report.overconfident.size + report.underconfident.size > 1000
}
