// The choices that a caller can make.

// Which cases are kept out of the fit, to judge the correction.
pub type HoldOut =
  // This share of the cases, chosen at random.
  | random_share(F64)
  // This many from the end of the list. Use it when cases are in the order of time, or when
  // related cases have to stay on the same side.
  | last(Int)

pub data Options {
  hold_out: HoldOut = :random_share(0.25),
  // How often chance alone may be mistaken for a finding. 0.05 gives 95% bands.
  significance: F64 = 0.05,
  // How many sets of outcomes are simulated. More give steadier limits, and take longer.
  rounds: Size = 999,
  // The same cases, options and seed always give the same answer.
  seed: Int = 0,
}

pub type InvalidOptions = bad_hold_out | bad_significance | too_few_rounds

InvalidOptions is Shown {
  fn text(self) -> Text {
    match self {
      :bad_hold_out => "hold_out has to leave at least one case to fit and one to judge"
      :bad_significance => "significance has to be above 0 and below 1"
      :too_few_rounds => "rounds has to be at least 2 / significance - 1"
    }
  }
}
