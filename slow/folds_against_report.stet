// A million cases in five folds, labeled or not, take no longer than the full report does.
// Scripts in test/ are neither optimized nor alone on the machine, so `stet build` this and run it.
import calibration { Case, check, fit_in_folds }
import random

fn main() -> u8 {
  var rng = random.new(1)
  cases = List.filled_by(1_000_000, _ => {
    prediction = rng.float()
    Case { prediction, happened: rng.chance(0.1 + 0.8 * prediction) }
  })

  var start = Clock.monotonic()
  _ = check(cases)
  limit = Clock.monotonic() - start

  // Labels cost the most when they're all different.
  different = List.filled_by(cases.size, at => at << 32)
  for is_labeled in [false, true] {
    start = Clock.monotonic()
    folded = if is_labeled { fit_in_folds(cases, labels: different) } else { fit_in_folds(cases) }
    taken = Clock.monotonic() - start
    Console.print("labeled: {is_labeled}, {folded.trial.verdict} in {taken}, against {limit}")
    if taken > limit or folded.trial.verdict != :helps { return 1 }
  }

  0
}
