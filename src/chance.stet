// Finds what chance alone could do to a number, by working it out again for simulated outcomes.
//
// If the real outcomes were drawn in the same way as the simulated ones, the real number is as
// likely to take any rank among them as any other. So the limits here hold for any number of cases
// and any weights, where a normal approximation wouldn't.
import parallel
import random
import ./options { InvalidOptions, Options }
import ./rounding { is_above, round_down }

// Far more than rounding puts between two equal sums, and far less than chance does.
const tie_tolerance = 1e-7

// The jobs that draw numbers. Each has streams of its own, which are `step` apart. Changing a row
// would change the answers that a seed gives.
pub table Purpose | first_stream: Int | step: Int {
  hold_out        | 1                 | 3
  trial           | 2                 | 3
  honest_outcomes | 3                 | 3
  dealing         | -1                | -2
  signs           | -2                | -2
}

// Returns the generator for one round of one job. Stream 0 isn't used, since it's the same as
// `random.new(seed)`, from which a caller may have made the outcomes themselves.
pub fn generator(seed: Int, purpose: Purpose, round: Size) -> random.Rng {
  random.stream(seed, purpose.first_stream + purpose.step * round)
}

// Options that have been found to give enough rounds for their significance.
pub type Simulation {
  seed: Int,
  rounds: Size,
  significance: F64,
  // The rank, from either end, of the simulated values that serve as limits.
  tail: Size,
} where 1 <= tail <= rounds and 0.0 < significance < 1.0

pub fn Simulation.new(options: Options) -> Simulation fails InvalidOptions {
  claim succeeds == options.can_simulate()

  if not (0.0 < options.significance < 1.0) { fail :bad_significance }
  rare_rounds = options.significance * F64(options.rounds + 1)

  // No value could then be rare enough to count, and that would look like a clean result.
  if is_above(2.0, rare_rounds) { fail :too_few_rounds }
  tail = max(round_down(rare_rounds / 2.0), 1)
  Simulation {
    seed: options.seed,
    rounds: options.rounds,
    significance: options.significance,
    tail,
  }
}

// Returns the result of each round. They run on all cores, and don't depend on how many there are.
pub fn Simulation.run<T: Owned>(
  self,
  purpose: Purpose,
  play: pure fn(edit random.Rng) -> T,
) -> List<T> {
  parallel.filled_by(@rounds, round => {
    var rng = generator(@seed, purpose, round)
    play(edit rng)
  })
}

// Returns a low and a high limit. Chance takes a value beyond each one with a probability of at
// most half the significance.
pub fn Simulation.limits(self, simulated: [F64]) -> (F64, F64) {
  require simulated.size == @rounds

  ascending = simulated.sorted()
  (ascending[@tail - 1], ascending[@rounds - @tail])
}

// Returns such limits for a total, if each of its terms were as likely to have had the other sign.
pub fn Simulation.limits_of_signs(self, terms: [F64]) -> (F64, F64) {
  // Five terms all agree one time in 32, but drawn signs could make that look as rare as one in 40.
  // So every choice of signs is tried, if that takes no more rounds.
  if 2.checked_pow(terms.size) is some(choices) and choices <= @rounds + 1 {
    ascending = signed_totals(terms).sorted()

    // The real total is among these, so it's beyond a limit only if it's one of the rare ones.
    rare = round_down(@significance * F64(ascending.size) / 2.0)
    return (ascending[rare], ascending[ascending.size - 1 - rare])
  }

  totals = @run(:signs, (edit rng) => {
    var total = 0.0
    for term in terms {
      total += if rng.chance(0.5) { term } else { -term }
    }

    total
  })

  @limits(totals)
}

// Returns the total for every choice of the terms' signs.
fn signed_totals(terms: [F64]) -> List<F64> {
  var totals: List<F64> = [0.0]
  for term in terms {
    totals = totals.map(total => total + term) + totals.map(total => total - term)
  }

  totals
}

// Returns the share of values that are at least as large as the real one. That counts as one of
// them, so the share is never 0.
pub fn p_value(real: F64, simulated: [F64]) -> F64 {
  F64(1 + simulated.count(value => not exceeds(real, value))) / F64(1 + simulated.size)
}

// A simulated value often equals the real one, but was added up in another order. If rounding
// could break such ties, it would turn chance into findings.
pub fn exceeds(value: F64, other: F64) -> Bool { exceeds_at_size(value, other, other.abs()) }

// For sums whose terms can cancel. Their rounding goes by the `size` of the terms, signs ignored.
pub fn exceeds_at_size(value: F64, other: F64, size: F64) -> Bool {
  value - other > tie_tolerance * size
}
