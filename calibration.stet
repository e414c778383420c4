// Checks whether events that were given a 70% chance happen about that often.

pub module

import ./src/cases as input
import ./src/pools as pooling

pub type Probability = input.Probability

pub type Case = input.Case
pub type InvalidCases = input.InvalidCases
pub type Pool = pooling.Pool

// Returns how often the events happened, by prediction, as pools whose frequencies rise.
pub fn reliability_curve(cases: [Case]) -> List<Pool> fails InvalidCases {
  input.validate(cases)
  pooling.pool_sorted(input.in_prediction_order(cases))
}
