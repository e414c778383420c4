// Judges whether a correction lowers the squared error by more than luck would.
import ./cases { Case, are_valid }
import ./chance { Simulation, exceeds_at_size }
import ./correction { Correction }
import ./dealing { Groups }
import ./rounding { Sum, are_equal, is_above, leeway, really_rises, sum_of }
import ./scores { squared_error }

// `unclear` means that luck could explain the difference, and not that there is none.
pub type Verdict = helps | unclear | hurts

// How correcting did on cases that had no part in the fit. Those are the held-out ones, or in folds
// all of them, each under its own fold's table. The errors are weighted means of squared errors.
pub data Trial { count: Int, error_before: F64, error_after: F64, verdict: Verdict }

// What correcting one case takes off the mean error, for each outcome.
data Stake { gain_if_happened: F64, gain_otherwise: F64, break_even: F64 }

fn Stake.gain(self, happened: Bool) -> F64 {
  if happened { @gain_if_happened } else { @gain_otherwise }
}

// What correcting some cases did to their weighted mean error.
pub type Effect {
  pub readonly error_before: F64,
  pub readonly error_after: F64,
  gain: F64,
  // The sum of what each case gained or lost, with signs ignored.
  gain_size: F64,
  stakes: List<Stake>,
  // The gain of each group that has a changed prediction, even if it breaks even. The other groups
  // have no gain to give a sign to.
  group_gains: List<F64>,
  // How far their total could move, if each changed prediction were another that counts as equal.
  blur: F64,
}

// `looked_up` has each case's prediction as a table corrects it. Without `groups`, the effect has
// no group gains and no blur.
pub fn measure(cases: [Case], looked_up: [F64], groups: read Groups? = none) -> Effect {
  require looked_up.size == cases.size
  claim result.stakes.size == cases.size

  total = sum_of(cases, case => case.weight)
  var before = Sum(), after = Sum(), gain = Sum(), gain_size = 0.0, stakes = List<Stake>()
  var group_gains = List<F64?>.filled(groups?.count else 0, none), blur = 0.0
  stakes.reserve(cases.size)
  for at, case in cases {
    share = case.weight / total
    stated = case.prediction

    // Near 1, a change in a prediction's last digit is a far larger share of its error.
    is_changed = not are_equal(looked_up[at], stated)
    corrected = if is_changed { looked_up[at] } else { stated }
    before.add(share * squared_error(stated, case.happened))
    after.add(share * squared_error(corrected, case.happened))

    stake = Stake {
      gain_if_happened: share * (squared_error(stated, true) - squared_error(corrected, true)),
      gain_otherwise: share * (squared_error(stated, false) - squared_error(corrected, false)),
      break_even: (stated + corrected) / 2.0,
    }

    own_gain = stake.gain(case.happened)
    gain.add(own_gain)
    gain_size += own_gain.abs()
    stakes.push(stake)
    if is_changed and groups is some(given) {
      edit group_gain = group_gains[given.of_case[at]]
      group_gain = (group_gain else 0.0) + own_gain
      gap = if case.happened { 1.0 - corrected } else { corrected }
      blur += share * (2.0 * gap * leeway(corrected))
    }
  }

  Effect {
    error_before: before.value(),
    error_after: after.value(),
    gain: gain.value(),
    gain_size,
    stakes,
    group_gains: group_gains.filter_map(group_gain => group_gain),
    blur,
  }
}

// Luck explains any gain from `low` to `high`.
fn Effect.trial(self, low: F64, high: F64) -> Trial {
  // Near 1, a correction's last digit can move the gain by more than a tie allows for. So the error
  // also has to differ from the one that luck would leave.
  beats_luck =
    exceeds_at_size(@gain, high, @gain_size) and is_above(@error_before - high, @error_after)
  trails_luck =
    exceeds_at_size(low, @gain, @gain_size) and is_above(@error_after, @error_before - low)

  // With rare events, both of luck's limits can be on one side of zero, so passing one isn't
  // enough.
  verdict: Verdict = if is_above(@error_before, @error_after) and beats_luck {
    :helps
  } else if is_above(@error_after, @error_before) and trails_luck {
    :hurts
  } else {
    :unclear
  }

  Trial { count: @stakes.size, error_before: @error_before, error_after: @error_after, verdict }
}

pub fn judge(correction: Correction, cases: [Case], simulation: Simulation) -> Trial {
  proved require are_valid(cases)
  claim result.count == cases.size
  claim result.agrees_with_its_errors()

  effect = measure(cases, cases.map(case => correction.look_up(case.prediction)))
  (low, high) = limits_of_luck(effect.stakes, simulation)
  effect.trial(low, high)
}

// The cases of a group may have had their luck in common, so the groups have to agree as well.
pub fn judge_in_groups(
  cases: [Case],
  looked_up: [F64],
  groups: Groups,
  simulation: Simulation,
) -> Trial {
  require looked_up.size == cases.size and groups.of_case.size == cases.size
  claim result.count == cases.size
  claim result.agrees_with_its_errors()

  effect = measure(cases, looked_up, groups)
  (lucky_low, lucky_high) = limits_of_luck(effect.stakes, simulation)
  (signed_low, signed_high) = simulation.limits_of_signs(effect.group_gains)

  // Near 1, a correction's last digit can decide whether one group's gain cancels another's loss.
  effect.trial(min(lucky_low, signed_low - effect.blur), max(lucky_high, signed_high + effect.blur))
}

// Two predictions are equally good if the true chance is halfway between them. So outcomes that are
// drawn at that chance show how much a correction can gain or lose by luck.
fn limits_of_luck(stakes: [Stake], simulation: Simulation) -> (F64, F64) {
  lucky_gains = simulation.run(:trial, (edit rng) => {
    var lucky_gain = 0.0
    for stake in stakes { lucky_gain += stake.gain(rng.chance(stake.break_even)) }
    lucky_gain
  })

  simulation.limits(lucky_gains)
}

// It helps only if the error fell, and hurts only if it rose, by more than rounding explains.
pub spec fn Trial.agrees_with_its_errors(self) -> Bool {
  match @verdict {
    :helps => really_rises(@error_after, @error_before)
    :hurts => really_rises(@error_before, @error_after)
    :unclear => true
  }
}
