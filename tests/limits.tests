import calibration { Options }
import ../src/chance { Simulation }

test "the limits leave out half the significance at each end, as exact arithmetic counts it" {
  rounds = each(1, 7, 39, 99, 160, 199, 999, 4999, 9999)
  ranks = List.filled_by(rounds, at => F64(at + 1))
  for thousandths in 1..1000 {
    options = Options { significance: F64(thousandths) / 1000.0, rounds }
    rare = thousandths * (rounds + 1) / 2000
    if rare == 0 {
      expect Simulation(options) fails :too_few_rounds
    } else {
      expect Simulation(options).limits(ranks) == (F64(rare), F64(rounds + 1 - rare))
    }
  }
}
