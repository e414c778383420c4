// The choices that a caller can make.

// Which cases are kept out of the fit, to judge the correction.
pub type HoldOut =
  // This share of the cases, chosen at random.
  | random_share(F64)
  // This many from the end of the list. Use it when cases are in the order of time, or when
  // related cases have to stay on the same side.
  | last(Int)

pub data Options {
  hold_out: HoldOut = :random_share(0.25),
  // The same cases, options and seed always give the same answer.
  seed: Int = 0,
}

pub type InvalidOptions = bad_hold_out

InvalidOptions is Shown {
  fn text(self) -> Text {
    match self {
      :bad_hold_out => "hold_out has to leave at least one case to fit and one to judge"
    }
  }
}
