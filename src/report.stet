// Sets the real outcomes beside simulated ones in which every prediction is right.
import random
import ./bands { Band }
import ./cases as input { Case }
import ./chance { Simulation }
import ./fitting { TestedCorrection }
import ./options { InvalidOptions, Options }
import ./pools { Pool }
import ./ranges { Range }
import ./scores { Scores }

pub data Report {
  curve: List<Pool>,
  scores: Scores,
  // How often chance alone gives honest predictions at least this much miscalibration.
  miscalibration_p_value: F64,
  bands: List<Band>,
  // Where predictions are too close to certainty, and where they're wrong the other way. Honest
  // predictions get a range of either kind no more often than the significance allows.
  overconfident: List<Range>,
  underconfident: List<Range>,
  fitted: TestedCorrection,
}

// What is kept from one set of simulated outcomes.
data Round { heights: List<F64>, miscalibration: F64, strongest_evidence: F64 }

pub fn report(cases: [Case], options: Options) -> Report fails InvalidOptions {
  proved require input.are_valid(cases)
  claim succeeds == options.suit(cases.size)
  claim if succeeds {
    pools.rises(result.curve) and pools.partitions(result.curve, cases)
  }

  claim if succeeds { pools.weighs(result.curve, input.in_prediction_order(cases)) }

  claim if succeeds { bands.follow(result.bands, result.curve, cases) }

  claim if succeeds {
    every band in result.bands { band.is_clear_cut() }
  }

  claim if succeeds {
    every range in result.overconfident { range.overstates() }
  }

  claim if succeeds {
    every range in result.underconfident { not range.overstates() }
  }

  claim if succeeds {
    identical(result.fitted, fitting.fit_and_judge(cases, options))
  }

  simulation = Simulation(options)
  fitted = fitting.fit_and_judge(cases, options)
  sorted = input.in_prediction_order(cases)
  curve = pools.pool_sorted(sorted)
  real = scores.score(sorted, curve)
  points = bands.choose_points(sorted)
  rounds = simulation.run(:honest_outcomes, (edit rng) => play_round(sorted, points, edit rng))
  strongest = rounds.map(round => round.strongest_evidence)
  faults = ranges.find(sorted, curve, strongest, options.significance)

  Report {
    curve,
    scores: real,
    miscalibration_p_value: chance.p_value(
      real.miscalibration,
      rounds.map(round => round.miscalibration),
    ),
    bands: bands.bands(points, curve, rounds.map(round => round.heights), simulation),
    overconfident: faults.filter(range => range.is_overconfident()),
    underconfident: faults.filter(range => not range.is_overconfident()),
    fitted,
  }
}

fn play_round(sorted: [Case], points: [F64], edit rng: random.Rng) -> Round {
  proved require input.are_valid(sorted) and input.is_in_order(sorted)

  redrawn = sorted.map(case => Case { ..case, happened: rng.chance(case.prediction) })
  curve = pools.pool_sorted(redrawn)
  Round {
    heights: bands.heights(curve, points),
    miscalibration: scores.score(redrawn, curve).miscalibration,
    strongest_evidence: ranges.strongest_evidence(redrawn, curve),
  }
}
