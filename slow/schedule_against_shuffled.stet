// A million scheduled events take at most three times as long as with their outcomes shuffled.
// Scripts in test/ are neither optimized nor alone on the machine, so `stet build` this and run it.
import calibration { Case, Options, check }
import random

fn time_to_check(outcomes: [Bool], rounds: Size) -> Duration {
  cases = List.filled_by(outcomes.size, at => Case {
    prediction: 0.3 + 0.001 * F64(at) / 1e6,
    happened: outcomes[at],
  })

  start = Clock.monotonic()
  _ = check(cases, Options { rounds })
  Clock.monotonic() - start
}

fn main() -> u8 {
  scheduled = List.filled_by(1_000_000, at => at % 100 < 30)
  var shuffled = copy scheduled, rng = random.new(1)
  rng.shuffle(edit shuffled)
  for rounds in [39, 999] {
    usual = time_to_check(shuffled, rounds)
    taken = time_to_check(scheduled, rounds)
    Console.print("{rounds} rounds: {taken} on a schedule, against {usual} shuffled")
    if taken > usual * 3 { return 1 }
  }

  0
}
