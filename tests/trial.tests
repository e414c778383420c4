import calibration { Case, InvalidOptions, Options, Verdict, fit_correction }
import random
import ./helpers { held_out_verdict }
import ./samples { any_factor, drawn, hit, miss, repeated, rescaled }

// The correction takes 0.9 to 0.6, so it breaks even if 75 of 100 happen. Luck moves that count by
// up to 8 or 9, in 95% of trials.
fn verdict_for_hits(hits: Size) -> Verdict {
  held_out_verdict(repeated(0.9, 6, 10), repeated(0.9, hits, 100))
}

test verdict_for_hits {
  60 => :helps
  64 => :helps
  68 => :unclear
  75 => :unclear
  82 => :unclear
  86 => :hurts
}

test "a gain that ties with luck's limit is unclear, in whatever order the cases come" {
  // If each has a 75% chance, fewer than 5 of 10 happen 2.0% of the time, and fewer than 6, 7.8%.
  var judging = repeated(0.9, 5, 10), rng = random.new(each(0..20))
  rng.shuffle(edit judging)
  options = Options { hold_out: :last(10), significance: 0.1 }
  expect fit_correction(repeated(0.9, 6, 10) + judging, options).trial.verdict == :unclear
}

test "outcomes that luck nearly always gives settle nothing, however small the gain" (seed: Int) {
  var rng = random.new(seed)
  happened = rng.chance(0.5)
  unit = [1e-5, 1e-7, 1e-9][rng.below(3)]

  // These are distances from certainty. The correction takes the outer two to the middle one.
  near = F64(rng.below(4))
  middle = near + F64(1 + rng.below(4))
  far = middle + F64(1 + rng.below(4))
  cases = [near, middle, far].map(distance => Case {
    prediction: if happened { 1.0 - distance * unit } else { distance * unit },
    happened,
  })

  // With these weights, what the far cases gain is about what the near ones lose.
  nudge = 1.0 + [0.0, 1e-13, -1e-13, 1e-11, -1e-11, 1e-9][rng.below(6)]
  count = 1 + rng.below(20)
  var judging = rescaled(List.filled(count, cases[0]), far * far - middle * middle)
    + rescaled(List.filled(count, cases[2]), (middle * middle - near * near) * nudge)
  rng.shuffle(edit judging)
  expect held_out_verdict([cases[1]], rescaled(judging, any_factor(seed))) == :unclear
}

test "misses on each side of a nearly certain correction settle nothing" (seed: Int) {
  var rng = random.new(seed)
  unit = [1e-13, 1e-12, 1e-11][rng.below(3)]
  middle = F64(3 + rng.below(5))
  fitting = [hit(1.0 - (middle - 1.0) * unit), hit(1.0 - (middle + 1.0) * unit)]

  // The misses cancel, apart from last digits. That leaves the hit's gain, which luck gives too.
  judging = [
    miss(1.0 - (middle - 2.0) * unit, unit),
    miss(1.0 - (middle + 2.0) * unit, unit),
    hit(1.0 - F64(rng.below(12)) * unit),
  ]

  factor = any_factor(seed)
  expect held_out_verdict(rescaled(fitting, factor), rescaled(judging, factor)) == :unclear
}

test "a few lucky cases settle nothing, however heavy they are" {
  judging = repeated(0.9, 0, 2).map(case => Case { ..case, weight: 1000.0 })
  expect held_out_verdict(repeated(0.9, 6, 10), judging) == :unclear
}

test "many light cases can't hide what the heavy ones show" {
  // The light ones break even. Counted like the others, they'd let luck move the hits by about 50.
  light = rescaled(repeated(0.9, 2250, 3000), 1e-6)
  expect held_out_verdict(repeated(0.9, 6, 10), repeated(0.9, 60, 100) + light) == :helps
  expect held_out_verdict(repeated(0.9, 6, 10), repeated(0.9, 90, 100) + light) == :hurts
}

test "many light cases can't settle what a few heavy ones leave open" {
  // At 75%, luck gives more than two misses in four 5% of the time, and none 32% of the time.
  (heavy_hits, light_hits) = each((2, 50), (3, 100))
  judging = repeated(0.9, heavy_hits, 4) + rescaled(repeated(0.9, light_hits, 100), 1e-6)
  expect held_out_verdict(repeated(0.9, 6, 10), judging) == :unclear
}

test "a correction that lowered the error is never said to hurt" {
  // Luck nearly always gives two misses, so even a light hit takes the gain below luck's limit.
  judging = [miss(0.01, 1e3), hit(0.01)]
  trial = fit_correction(repeated(0.01, 1, 1000) + judging, Options { hold_out: :last(2) }).trial
  expect trial.error_after < trial.error_before and trial.verdict == :unclear
}

test "a correction that raised the error is never said to help" {
  judging = [miss(0.001, 1e3), hit(0.001)]
  trial = fit_correction(repeated(0.001, 1, 100) + judging, Options { hold_out: :last(2) }).trial
  expect trial.error_after > trial.error_before and trial.verdict == :unclear
}

test "a correction that changes nothing neither helps nor hurts" {
  expect held_out_verdict(repeated(0.6, 6, 10), repeated(0.6, 0, 100)) == :unclear
}

test "honest predictions are seldom told that a correction helps" {
  var helped = 0
  for seed in 0..200 {
    cases = drawn(seed, 80, chance => chance)
    if fit_correction(cases, Options { rounds: 39, seed }).trial.verdict == :helps { helped += 1 }
  }

  expect helped <= 5
}

test "a significance that can't be reached is refused" {
  cases = repeated(0.5, 2, 4)
  significance = each(0.0, 1.0, F64.nan())
  expect fit_correction(cases, Options { significance }) fails InvalidOptions.bad_significance
  expect fit_correction(cases, Options { rounds: each(0, 38) }) fails InvalidOptions.too_few_rounds
  expect fit_correction(cases, Options { rounds: 39 }) succeeds
}

test "the fewest rounds for a significance are enough, however the significance was rounded" {
  // 2 / 161, times 161, is just under 2.
  cases = repeated(0.5, 2, 4)
  for rounds in 2..400 {
    significance = 2.0 / F64(rounds + 1)
    expect fit_correction(cases, Options { significance, rounds }) succeeds
    expect fit_correction(cases, Options {
      significance,
      rounds: rounds - 1,
    }) fails InvalidOptions.too_few_rounds
  }
}
