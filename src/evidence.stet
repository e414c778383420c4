// Measures the evidence that some predictions are wrong. It's their effective count, times the
// divergence of what happened from what was stated.
//
// The effective count is the number of equally weighted cases that would say as much. It's worked
// out in three ways, which agree except in their last digits, and each is kept for a reason:
// - `n_of`, in table_values.stet, is right to about its last digit, since a row's value rests on
//   it. That would slow down every simulated round.
// - `quick_effective_count` is a plain sum. That's enough for evidence, whose ties are far wider.
// - `Totals.concentration` is 1 over the count. It can be joined with another, so a search of tips
//   doesn't have to add up each one from its start.
import ./cases { Case }
import ./chance { exceeds }

pub fn quick_effective_count(cases: [Case], total_weight: F64) -> F64 {
  1.0 / cases.sum(case => (case.weight / total_weight).powi(2))
}

// The Kullback-Leibler divergence. Unlike a plain gap, it sees that 5% is far from 0.1%, and that
// 55% is near 50%. It's infinite if something happened that was said to be impossible.
pub fn divergence(observed: F64, stated: F64) -> F64 {
  surprise(observed, stated) + surprise(1.0 - observed, 1.0 - stated)
}

fn surprise(observed: F64, stated: F64) -> F64 {
  if observed == 0.0 { 0.0 } else { observed * (observed.ln() - stated.ln()) }
}

// What the evidence needs to know about some cases that are all on one side of one half. Totals
// drift in their last digits as they're joined, so they only guide the search for tips.
pub type Totals {
  pub readonly weight: F64,
  // The weight of the upsets, which are the cases that had their less likely outcome.
  upset_weight: F64,
  // The mean distance from certainty, which is the share of upsets that was stated.
  pub readonly doubt: F64,
  // The sum of the squares of the cases' shares of the weight.
  pub readonly concentration: F64,
}

// Returns the totals of no cases.
pub fn Totals.new() -> Totals {
  Totals { weight: 0.0, upset_weight: 0.0, doubt: 0.0, concentration: 0.0 }
}

pub fn Totals.add(edit self, case: Case) {
  self = @joined(Totals {
    weight: case.weight,
    upset_weight: if case.happened == (case.prediction > 0.5) { 0.0 } else { case.weight },
    doubt: min(case.prediction, 1.0 - case.prediction),
    concentration: 1.0,
  })
}

pub fn Totals.joined(self, more: Totals) -> Totals {
  // Weights become shares before they're multiplied, or they could overflow or underflow.
  weight = @weight + more.weight
  kept = @weight / weight
  share = more.weight / weight
  Totals {
    weight,
    upset_weight: @upset_weight + more.upset_weight,
    doubt: kept * @doubt + share * more.doubt,
    concentration: kept * kept * @concentration + share * share * more.concentration,
  }
}

fn Totals.upsets(self) -> F64 { @upset_weight / @weight }

// How far the share of upsets is above what was stated.
pub fn Totals.lead(self) -> F64 { @upsets() - @doubt }

pub fn Totals.evidence(self) -> F64 { evidence_of(@upsets(), @doubt, @concentration) }

pub fn Totals.beats(self, best: F64) -> Bool { would_beat(best, @upsets(), @doubt, @concentration) }

fn evidence_of(upsets: F64, doubt: F64, concentration: F64) -> F64 {
  divergence(upsets, doubt) / concentration
}

// Whether cases with this share of upsets, doubt and concentration have more evidence than `best`.
pub fn would_beat(best: F64, upsets: F64, doubt: F64, concentration: F64) -> Bool {
  // This rules out most without the cost of logarithms. A divergence is at most the squared gap
  // over twice the lesser of the two variances.
  variance = min(upsets * (1.0 - upsets), doubt * (1.0 - doubt))
  if (upsets - doubt).powi(2) < 2.0 * variance * concentration * best { return false }
  exceeds(evidence_of(upsets, doubt, concentration), best)
}
