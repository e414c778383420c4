import calibration { Options }
import ../src/chance { Simulation }

test "the limits leave out half the significance at each end, as exact arithmetic counts it" {
  rounds = each(1, 7, 39, 99, 160, 199, 999, 4999, 9999)
  ranks = List.filled_by(rounds, at => F64(at + 1))
  for thousandths in 1..1000 {
    options = Options { significance: F64(thousandths) / 1000.0, rounds }
    rare = thousandths * (rounds + 1) / 2000
    if rare == 0 {
      expect Simulation(options) fails :too_few_rounds
    } else {
      expect Simulation(options).limits(ranks) == (F64(rare), F64(rounds + 1 - rare))
    }
  }
}

fn limits_of_ones(count: Size, options: Options) -> (F64, F64) {
  Simulation(options).limits_of_signs(List.filled(count, 1.0))
}

test "a handful of terms can't pass the limits of their signs, whatever the seed" (seed: Int) {
  count = each(1..=5)
  options = Options { seed, rounds: each(39, 999) }
  expect limits_of_ones(count, options) == (-F64(count), F64(count))
}

test "six or nine terms get the limits that counting their signs gives" (seed: Int) {
  // Of 64 choices, one gives 6, and seven give 4 or more. Of 512, ten give 7 or more, and 46
  // give 5.
  expect limits_of_ones(6, Options { seed, rounds: each(63, 999) }) == (-4.0, 4.0)
  expect limits_of_ones(9, Options { seed }) == (-5.0, 5.0)
}

test "a total that's exactly as rare as half the significance is beyond its limit" {
  // These give each odd number from -15 to 15 once.
  terms = [1.0, -2.0, 4.0, 8.0]
  (significance, limit) = each((0.124, 15.0), (0.125, 13.0), (0.25, 11.0), (0.999, 1.0))
  expect Simulation(Options { significance }).limits_of_signs(terms) == (-limit, limit)
}

test "the signs of many terms are drawn, and give about the binomial limits" {
  // The total of 400 has a standard deviation of 20.
  (low, high) = limits_of_ones(400, Options { seed: each(0..5) })
  expect -44.0 <= low <= -34.0 and 34.0 <= high <= 44.0
}
