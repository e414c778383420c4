// Runs a million labeled cases through five folds. slow/ has the check on how long that takes.
import calibration { Case, fit_in_folds }
import random

fn main() -> u8 {
  var rng = random.new(1)
  cases = List.filled_by(1_000_000, _ => {
    prediction = rng.float()
    Case { prediction, happened: rng.chance(0.1 + 0.8 * prediction) }
  })

  folded = fit_in_folds(cases, labels: List.filled_by(cases.size, at => (at / 2) << 32))
  corrected = folded.final_correction.apply(0.9)
  counts = folded.folds.map(fold => fold.count)
  Console.print("{folded.trial.verdict}, 0.9 becomes {corrected}, and the folds have {counts}")
  is_right = folded.trial.verdict == :helps
    and corrected.is_near(0.82, 0.02)
    and counts == List.filled(5, 200_000)
  if is_right { 0 } else { 1 }
}
