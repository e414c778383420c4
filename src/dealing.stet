// Deals whole groups of cases into folds. It isn't shown the cases, so their predictions, outcomes
// and weights have no say.
import ./chance
import ./options { Dealing }

pub type InvalidFolds = wrong_label_count | too_few_folds | too_many_folds

InvalidFolds is Shown {
  fn text(self) -> Text {
    match self {
      :wrong_label_count => "there has to be one label for each case"
      :too_few_folds => "there have to be at least two folds"
      :too_many_folds => "there are more folds than groups of cases"
    }
  }
}

// Groups are numbered from 0 by their first case, so nothing is left of the labels' own values.
pub data Groups { count: Size, of_case: List<Int> }

pub fn group(total: Size, labels: [Int]?) -> Groups fails InvalidFolds {
  given = labels else return Groups { count: total, of_case: List.filled_by(total, at => at) }
  if given.size != total { fail :wrong_label_count }

  var numbers = Map<Int, Int>(), of_case = List<Int>()
  for label in given {
    unused = numbers.size
    of_case.push(numbers.get_or_insert(label, unused))
  }

  Groups { count: numbers.size, of_case }
}

// Returns the fold of each case.
pub fn deal(groups: Groups, folds: Int, dealing: Dealing, seed: Int) -> List<Int>
    fails InvalidFolds {
  if folds < 2 { fail :too_few_folds }
  if folds > groups.count { fail :too_many_folds }

  var fold_of_group = List<Int>()
  for fold in 0..folds {
    fold_of_group.grow_by(groups.count / folds + Int(fold < groups.count % folds), fold)
  }

  if dealing is :at_random {
    var rng = chance.generator(seed, :dealing, 0)
    rng.shuffle(edit fold_of_group)
  }

  groups.of_case.map(group => fold_of_group[group])
}
