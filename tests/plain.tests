// A slow and plain version of the package, written from README.md and NOTES.md. It shares only the
// random generators with the real one, so that both see the same simulated outcomes.
//
// It's for whole weights, predictions in millionths and significances in thousandths, where ties
// are exact.
import calibration { Case, FoldOptions, Options, Range, Trial, Verdict }
import ../src/chance { generator }

fn weight(cases: [Case]) -> F64 { cases.sum(case => case.weight) }

fn mean(cases: [Case], value: fn(Case) -> F64) -> F64 {
  cases.sum(case => case.weight * value(case)) / weight(cases)
}

fn outcome(case: Case) -> F64 {
  if case.happened { 1.0 } else { 0.0 }
}

fn frequency(cases: [Case]) -> F64 { mean(cases, outcome) }

// Kish's effective sample size.
fn effective_size(cases: [Case]) -> F64 {
  weight(cases).powi(2) / cases.sum(case => case.weight.powi(2))
}

fn thousandths(number: F64) -> F64 { (number * 1000.0).round() }

// Joins neighboring groups until their frequencies rise.
fn rising(groups: [List<Case>]) -> List<List<Case>> {
  var joined = List<List<Case>>()
  for group in groups {
    var top = copy group
    while joined.last() is some(below) and frequency(below) > frequency(top) - 1e-13 {
      top = below + top
      _ = joined.pop()
    }

    joined.push(top)
  }

  joined
}

// Returns the cases of each pool, in the order of their predictions.
fn pools(cases: [Case]) -> List<List<Case>> {
  sorted = cases.sorted_by(case => case.prediction)
  rising(sorted.chunks_by(case => case.prediction).map(group => copy group))
}

// Returns the pools of each round in which every prediction is right.
fn honest_rounds(cases: [Case], options: Options) -> List<List<List<Case>>> {
  sorted = cases.sorted_by(case => case.prediction)
  List.filled_by(options.rounds, round => {
    var rng = generator(options.seed, :honest_outcomes, round)
    pools(sorted.map(case => Case { ..case, happened: rng.chance(case.prediction) }))
  })
}

// The real value counts as one of the rounds, and a tie is put down to chance.
fn share_as_large(real: F64, simulated: [F64]) -> F64 {
  F64(1 + simulated.count(value => value >= real * (1.0 - 1e-7))) / F64(1 + simulated.size)
}

// How many rounds, counting the real one, make up half the significance.
fn rare_count(options: Options) -> Int {
  Int(thousandths(options.significance)) * (options.rounds + 1) / 2000
}

fn miscalibration(curve: [List<Case>]) -> F64 {
  avoidable = curve.sum(pool => {
    best = frequency(pool)
    pool.sum(case => case.weight * (error(case.prediction, case) - error(best, case)))
  })

  avoidable / curve.sum(pool => weight(pool))
}

fn error(prediction: F64, case: Case) -> F64 { (prediction - outcome(case)).powi(2) }

pub fn p_value(cases: [Case], options: Options) -> F64 {
  simulated = honest_rounds(cases, options).map(curve => miscalibration(curve))
  share_as_large(miscalibration(pools(cases)), simulated)
}

fn heights(curve: [List<Case>], points: [F64]) -> List<F64> {
  tops = curve.map(pool => (pool[pool.size - 1].prediction, frequency(pool)))
  points.map(point => tops.filter(top => top.0 >= point)[0].1)
}

// Returns the frequency, the low limit and the high limit at each point.
pub fn bands(cases: [Case], options: Options, points: [F64]) -> List<(F64, F64, F64)> {
  real = heights(pools(cases), points)
  rounds = honest_rounds(cases, options).map(curve => heights(curve, points))
  rank = rare_count(options) - 1
  List.filled_by(points.size, at => {
    ascending = rounds.map(round => round[at]).sorted()
    (real[at], ascending[rank], ascending.reversed()[rank])
  })
}

fn sign(number: F64) -> Int { Int(number > 0.0) - Int(number < 0.0) }

// It's 1 above one half, and -1 below.
fn side(case: Case) -> Int { sign(case.prediction - 0.5) }

// It's 1 if the predictions are too high, and -1 if they're too low.
fn lean(cases: [Case]) -> Int {
  sign(cases.sum(case => case.weight * ((case.prediction * 1e6).round() - 1e6 * outcome(case))))
}

// Each piece starts with the cases that are furthest from its pool's frequency.
fn pieces(curve: [List<Case>]) -> List<List<Case>> {
  curve.flat_map(pool => {
    height = frequency(pool)
    pool
      .chunks_by(case => (side(case), case.prediction < height))
      .map(piece => if piece[0].prediction < height { copy piece } else { piece.reversed() })
  })
}

// Tries the piece's first prediction, its first two, and so on up to all of them.
fn strongest_tip(piece: [Case]) -> List<Case> {
  var tip = List<Case>(), best = copy piece, most = 0.0
  for group in piece.chunks_by(case => case.prediction) {
    tip.extend(group)
    found = evidence(tip)
    if found > most * (1.0 + 1e-7) {
      best = tip
      most = found
    }
  }

  best
}

// `lean` is the way that it counts as leaning, when pieces are joined into ranges.
data Part { cases: List<Case>, lean: Int }

fn with_tips_cut_off(piece: [Case], is_strong: fn([Case]) -> Bool) -> List<Part> {
  var parts = List<Part>(), rest = copy piece
  while not is_strong(rest) and is_strong(strongest_tip(rest)) {
    tip = strongest_tip(rest)
    rest.remove_range(0, tip.size)
    parts.push(Part { cases: tip, lean: lean(tip) })
  }

  stands_alone = is_strong(rest) or rest.size >= piece.size - rest.size
  parts + [Part { cases: rest, lean: if stands_alone { lean(rest) } else { lean(piece) } }]
}

// The effective size, times the Kullback-Leibler divergence.
fn evidence(piece: [Case]) -> F64 {
  if lean(piece) == 0 { return 0.0 }
  stated = mean(piece, case => case.prediction)
  observed = frequency(piece)
  var divergence = 0.0
  if observed > 0.0 { divergence += observed * (observed / stated).ln() }
  if observed < 1.0 {
    divergence += (1.0 - observed) * ((1.0 - observed) / (1.0 - stated)).ln()
  }

  effective_size(piece) * divergence
}

// Returns the overconfident ranges, and the underconfident ones.
pub fn ranges(cases: [Case], options: Options) -> (List<Range>, List<Range>) {
  strongest = honest_rounds(cases, options)
    .map(curve => pieces(curve).map(piece => evidence(strongest_tip(piece))).sorted().reversed()[0])

  parts = pieces(pools(cases))
    .flat_map(piece => with_tips_cut_off(piece, part => {
      share_as_large(evidence(part), strongest) <= options.significance
    }))
    .sorted_by(part => part.cases[0].prediction)

  var overconfident = List<Range>(), underconfident = List<Range>()
  for run in parts.chunks_by(part => (side(part.cases[0]), part.lean)) {
    is_strong =
      run.map(part => share_as_large(evidence(part.cases), strongest) <= options.significance)
    first = is_strong.find(true) else continue
    last = is_strong.size - 1 - (is_strong.reversed().find(true) else panic("one was found"))
    members = run[first..last + 1].flat_map(part => part.cases).sorted_by(case => case.prediction)
    range = Range {
      lowest: members[0].prediction,
      highest: members[members.size - 1].prediction,
      count: members.size,
      stated: mean(members, case => case.prediction),
      observed: frequency(members),
    }

    edit kind = if side(members[0]) == lean(members) { overconfident } else { underconfident }
    kind.push(range)
  }

  (overconfident, underconfident)
}

// Returns the lowest and highest prediction of each row, and what they become.
pub fn rows(fitting: [Case]) -> List<(F64, F64, F64)> {
  curve = pools(fitting)
  is_solid = curve.map(pool => effective_size(pool) >= 10.0)
  moved = List.filled_by(curve.size, at => {
    pool = curve[at]
    n = effective_size(pool)
    stated = mean(pool, case => case.prediction)
    var value = frequency(pool).clamp(min(1.0 / (n + 1.0), stated), max(n / (n + 1.0), stated))
    if is_solid.has(true) and not is_solid[at..].has(true) { value = min(value, stated) }
    if is_solid.has(true) and not is_solid[..at + 1].has(true) { value = max(value, stated) }
    if value.is_near(frequency(pool), 1e-13) { return copy pool }

    // A hit and a miss stand in for the pool, with its ends, its new value and its new weight.
    total = weight(pool) + weight(pool) / n
    [
      Case { ..pool[0], happened: true, weight: total * value },
      Case { ..pool[pool.size - 1], happened: false, weight: total * (1.0 - value) },
    ]
  })

  rising(moved).map(pool => (pool[0].prediction, pool[pool.size - 1].prediction, frequency(pool)))
}

// Follows straight lines through both ends of every row, and is flat beyond them.
pub fn corrected(table: [(F64, F64, F64)], prediction: F64) -> F64 {
  corners = table.flat_map(((lowest, highest, value)) => {
    ends: List<(F64, F64)> = [(lowest, value), (highest, value)]
    ends
  })

  (left, low) = corners.last_where(corner => corner.0 <= prediction) else return table[0].2
  (right, high) = corners.first_where(corner => corner.0 > prediction) else return low
  low + (high - low) * (prediction - left) / (right - left)
}

// Outside the span, this is the nearest number to the prediction that's in order with every row.
pub fn corrected_within_span(table: [(F64, F64, F64)], prediction: F64) -> F64 {
  if table.any(row => row.0 <= prediction) and table.any(row => prediction <= row.1) {
    return corrected(table, prediction)
  }

  var answer = prediction
  for (lowest, _, value) in table {
    answer = if prediction < lowest { min(answer, value) } else { max(answer, value) }
  }

  answer
}

// Returns how the cases do when their predictions are replaced by `new`.
pub fn trial(judging: [Case], new: [F64], options: Options) -> Trial {
  real = errors(judging, new)
  gain = real.0 - real.1
  lucky_gains = List.filled_by(options.rounds, round => {
    var rng = generator(options.seed, :trial, round), redrawn = List<Case>()
    for at, case in judging {
      redrawn.push(Case { ..case, happened: rng.chance((case.prediction + new[at]) / 2.0) })
    }

    (before, after) = errors(redrawn, new)
    before - after
  })

  var size = 0.0
  for at, case in judging {
    size += case.weight * (error(case.prediction, case) - error(new[at], case)).abs()
  }

  tie = 1e-7 * size / weight(judging)
  as_good = lucky_gains.count(lucky => lucky >= gain - tie)
  as_bad = lucky_gains.count(lucky => lucky <= gain + tie)
  verdict: Verdict = if gain > 1e-14 and as_good < rare_count(options) {
    :helps
  } else if gain < -1e-14 and as_bad < rare_count(options) {
    :hurts
  } else {
    :unclear
  }

  Trial { count: judging.size, error_before: real.0, error_after: real.1, verdict }
}

// Returns the mean error of the cases' own predictions, and that of the new ones.
pub fn errors(cases: [Case], new: [F64]) -> (F64, F64) {
  var after = 0.0
  for at, case in cases { after += case.weight * error(new[at], case) }
  (mean(cases, case => error(case.prediction, case)), after / weight(cases))
}

// Returns the positions of each group's cases. Groups are in the order of their first cases.
pub fn groups(labels: [Int]) -> List<List<Int>> {
  positions = List.filled_by(labels.size, at => at)
  positions
    .filter(at => not labels[..at].has(labels[at]))
    .map(first => positions.filter(at => labels[at] == labels[first]))
}

// Returns the fold of each case.
pub fn folds(labels: [Int], options: FoldOptions) -> List<Int> {
  members = groups(labels)

  // Going round the folds gives the earlier ones the extra groups.
  var seats = List.filled_by(members.size, at => at % options.folds).sorted()
  var rng = generator(options.seed, :dealing, 0), fold_of_case = List.filled(labels.size, -1)
  if options.dealing == :at_random { rng.shuffle(edit seats) }
  for number, group in members {
    for at in group { fold_of_case[at] = seats[number] }
  }

  fold_of_case
}

// Returns the trial, whose verdict stands only if the groups agree with it.
pub fn trial_in_groups(cases: [Case], new: [F64], labels: [Int], options: Options) -> Trial {
  alone = trial(cases, new, options)
  toward_verdict = if alone.verdict == :hurts { -1.0 } else { 1.0 }
  gains = List.filled_by(cases.size, at => {
    case = cases[at]
    toward_verdict * case.weight * (error(case.prediction, case) - error(new[at], case))
  })

  // Other signs do as well if the groups that they turn around had gained nothing between them.
  group_gains = groups(labels)
    .filter(group => group.any(at => not new[at].is_near(cases[at].prediction, 1e-13)))
    .map(group => group.sum(at => gains[at]))
  tie = 1e-7 * gains.sum(gain => gain.abs())
  others = other_signs(group_gains.size, options)
  as_good = others.count(is_turned => {
    2.0
        * List
          .filled_by(is_turned.size, at => if is_turned[at] { group_gains[at] } else { 0.0 })
          .sum()
      <= tie
  })

  is_rare = 2000 * (1 + as_good) <= Int(thousandths(options.significance)) * (1 + others.size)
  Trial { ..alone, verdict: if is_rare { alone.verdict } else { :unclear } }
}

// Returns which groups are turned around, for every way but the real one, or else for each round.
fn other_signs(count: Size, options: Options) -> List<List<Bool>> {
  if 2.0.pow(F64(count)) <= F64(options.rounds + 1) {
    return List.filled_by(
      2.pow(count) - 1,
      way => List.filled_by(count, at => ((way + 1) >> at) % 2 == 1),
    )
  }

  List.filled_by(options.rounds, round => {
    var rng = generator(options.seed, :signs, round)
    List.filled_by(count, _ => not rng.chance(0.5))
  })
}
