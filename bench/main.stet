// Times each call on a million cases whose predictions are all different.
import calibration { Case }
import random

fn main() {
  var rng = random.new(1), cases = List<Case>()
  for _ in 0..1_000_000 {
    prediction = rng.float()
    cases.push(Case {
      prediction,
      happened: rng.chance(0.1 + 0.8 * prediction),
      weight: 0.5 + rng.float(),
    })
  }

  var start = Clock.monotonic()
  scores = calibration.decompose(cases)
  Console.print("decompose: {Clock.monotonic() - start}, miscalibration {scores.miscalibration}")

  start = Clock.monotonic()
  fitted = calibration.fit_correction(cases)
  Console.print("fit_correction: {Clock.monotonic() - start}, verdict {fitted.trial.verdict}")

  start = Clock.monotonic()
  var folded = calibration.fit_in_folds(cases)
  Console.print("fit_in_folds: {Clock.monotonic() - start}, verdict {folded.trial.verdict}")

  // Labels cost the most when they're all different.
  labels = List.filled_by(cases.size, at => at << 32)
  start = Clock.monotonic()
  folded = calibration.fit_in_folds(cases, labels: labels)
  Console.print("with labels: {Clock.monotonic() - start}, verdict {folded.trial.verdict}")

  start = Clock.monotonic()
  report = calibration.check(cases)
  Console.print(
    "check: {Clock.monotonic() - start}, {report.overconfident.size} overconfident ranges"
  )
}
