// A program that uses the package. An airline's model states the chance that each flight is late.
// It has real insight, but exaggerates.
import calibration { Case, Range }
import random

fn made_up_flights() -> List<Case> {
  var rng = random.new(2027), flights = List<Case>()
  for _ in 0..20_000 {
    chance = 0.05 + 0.9 * rng.float()
    exaggerated = chance.powi(2) / (chance.powi(2) + (1.0 - chance).powi(2))
    flights.push(Case {
      prediction: (exaggerated * 20.0).round() / 20.0,
      happened: rng.chance(chance),
    })
  }

  flights
}

fn percent(probability: F64) -> Text { "{(probability * 100.0).to_fixed(0)}%" }

fn print_range(kind: Str, range: Range) {
  Console.print(
    "{kind} from {percent(range.lowest)} to {percent(range.highest)}: said {percent(range.stated)}, happened {percent(range.observed)} ({range.count} flights)"
  )
}

fn main() {
  report = calibration.check(made_up_flights())

  scores = report.scores
  Console.print("Squared error     {scores.squared_error.to_fixed(4)}")
  Console.print(
    "= miscalibration  {scores.miscalibration.to_fixed(4)} (p = {report.miscalibration_p_value})"
  )
  Console.print("- discrimination  {scores.discrimination.to_fixed(4)}")
  Console.print("+ uncertainty     {scores.uncertainty.to_fixed(4)}")

  Console.print("\nSaid  Happened  Chance explains  Corrected")
  for band in report.bands {
    limits = "{percent(band.low)} to {percent(band.high)}"
    corrected = report.fitted.correction.apply(band.prediction)
    Console.print(
      percent(band.prediction).pad_start(4)
        + percent(band.frequency).pad_start(10)
        + limits.pad_start(17)
        + percent(corrected).pad_start(11)
    )
  }

  Console.print("")
  for range in report.overconfident { print_range("Overconfident", range) }
  for range in report.underconfident { print_range("Underconfident", range) }

  trial = report.fitted.trial
  Console.print(
    "\nOn {trial.count} held-out flights, the correction takes the error from {trial.error_before.to_fixed(4)} to {trial.error_after.to_fixed(4)}. Verdict: {trial.verdict}"
  )
}
