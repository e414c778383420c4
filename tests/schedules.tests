// Events on a schedule, where a piece has thousands of strong tips, one after another.
import calibration { Case, Options, check }

test "every run of hits or misses in a long schedule is found, and in good time" {
  cases = List.filled_by(400_000, at => Case {
    prediction: 0.3 + 0.001 * F64(at) / 1e6,
    happened: at % 100 < 30,
  })

  report = check(cases, Options { rounds: 39 })
  expect report.overconfident.map(range => range.count) == List.filled(4000, 30)
  expect report.underconfident.map(range => range.count) == List.filled(4000, 70)
}
