// The random numbers that the package uses.
import random

pub type Purpose = hold_out

// Returns the generator for one round of one job. Stream 0 isn't used, since it's the same as
// `random.new(seed)`, from which a caller may have made the outcomes themselves.
pub fn generator(seed: Int, purpose: Purpose, round: Size) -> random.Rng {
  random.stream(seed, 1 + Int(purpose) + Purpose.all.size * round)
}
