// The choices that a caller can make.
import ./rounding { really_rises }

// Which cases are kept out of the fit, to judge the correction.
pub type HoldOut =
  // This share of the cases, chosen at random.
  | random_share(F64)
  // This many from the end of the list. Use it when cases are in the order of time, or when
  // related cases have to stay on the same side.
  | last(Int)

pub data Options {
  hold_out: HoldOut = :random_share(0.25),
  // How often chance alone may be mistaken for a finding. 0.05 gives 95% bands.
  significance: F64 = 0.05,
  // How many sets of outcomes are simulated. More give steadier limits, and take longer.
  rounds: Size = 999,
  // The same cases, options and seed always give the same answer.
  seed: Int = 0,
}

// How groups of cases are dealt into folds. In order, fold 0 takes the groups that start first.
pub type Dealing = at_random | in_order

// The choices for judging in folds. The last three are as in `Options`.
pub data FoldOptions {
  folds: Int = 5,
  dealing: Dealing = :at_random,
  significance: F64 = Options {}.significance,
  rounds: Size = Options {}.rounds,
  seed: Int = Options {}.seed,
}

internal fn FoldOptions.for_simulation(self) -> Options {
  Options { significance: @significance, rounds: @rounds, seed: @seed }
}

pub type InvalidOptions = bad_hold_out | bad_significance | too_few_rounds

InvalidOptions is Shown {
  fn text(self) -> Text {
    match self {
      :bad_hold_out => "hold_out has to leave at least one case to fit and one to judge"
      :bad_significance => "significance has to be above 0 and below 1"
      :too_few_rounds => "rounds has to be at least 2 / significance - 1"
    }
  }
}

// The options can be used on this many cases.
pub spec fn Options.suit(self, total: Int) -> Bool {
  @can_simulate() and @hold_out.can_split(total)
}

// The options can be used on cases that are in this many groups.
pub spec fn FoldOptions.suit(self, groups: Int) -> Bool {
  Options { significance: @significance, rounds: @rounds }.can_simulate() and 2 <= @folds <= groups
}

// There are at least 2 / significance - 1 rounds, apart from rounding.
pub spec fn Options.can_simulate(self) -> Bool {
  0.0 < @significance < 1.0 and not really_rises(@significance * F64(@rounds + 1), 2.0)
}

pub spec fn HoldOut.can_split(self, total: Int) -> Bool {
  match self {
    :random_share(share) => 0.0 < share < 1.0 and total >= 2
    :last(count) => 0 < count < total
  }
}

// A caller who chooses no options is never refused because of them.
pub proof fn defaults_suit_two_or_more(total: Int) { claim Options {}.suit(total) == (total >= 2) }
