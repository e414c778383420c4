// Deals whole groups of cases into folds. It isn't shown the cases, so their predictions, outcomes
// and weights have no say.
import ./chance
import ./options { Dealing }

pub type InvalidFolds = wrong_label_count | too_few_folds | too_many_folds

InvalidFolds is Shown {
  fn text(self) -> Text {
    match self {
      :wrong_label_count => "there has to be one label for each case"
      :too_few_folds => "there have to be at least two folds"
      :too_many_folds => "there are more folds than groups of cases"
    }
  }
}

// Groups are numbered from 0 by their first case, so nothing is left of the labels' own values.
pub type Groups { pub readonly count: Size, pub readonly of_case: List<Int> }
  claim every group in @of_case { 0 <= group < @count }
  claim every group in 0..@count { @of_case.has(group) }

pub fn group(total: Size, labels: [Int]?) -> Groups fails InvalidFolds {
  claim succeeds == are_one_each(labels, total)
  claim if succeeds {
    result.of_case.size == total and result.count == group_count(labels, total)
  }

  claim if succeeds { keeps_together(result.of_case, labels) }

  given = labels else return Groups { count: total, of_case: List.filled_by(total, at => at) }
  if given.size != total { fail :wrong_label_count }

  var numbers = Map<Int, Int>(), of_case = List<Int>()
  for at, label in given {
    invariant of_case.size == at and numbers.size == different(given[..at])
    invariant every other: Int { numbers.has(other) == given[..at].has(other) }
    invariant every done in 0..at { numbers.get(given[done]) == of_case[done] }

    unused = numbers.size
    of_case.push(numbers.get_or_insert(label, unused))
  }

  Groups { count: numbers.size, of_case }
}

// Returns the fold of each case.
pub fn deal(groups: Groups, folds: Int, dealing: Dealing, seed: Int) -> List<Int>
    fails InvalidFolds {
  claim succeeds == (2 <= folds <= groups.count)
  claim if succeeds { result.size == groups.of_case.size and fills(result, folds) }
  claim if succeeds { keeps_together(result, groups.of_case) }

  if folds < 2 { fail :too_few_folds }
  if folds > groups.count { fail :too_many_folds }

  var fold_of_group = List<Int>()
  for fold in 0..folds {
    invariant fold_of_group.size == fold * (groups.count / folds) + min(fold, groups.count % folds)
    invariant fills(fold_of_group, fold)

    fold_of_group.grow_by(groups.count / folds + Int(fold < groups.count % folds), fold)
  }

  if dealing is :at_random {
    var rng = chance.generator(seed, :dealing, 0)
    rng.shuffle(edit fold_of_group)
  }

  fold_of_case = groups.of_case.map(group => fold_of_group[group])
  prove every fold in 0..folds { fold_of_case.has(fold) } by {
    // Each fold has a group, and each group has a case.
    prove fold_of_group.has(fold)
    spec group = fold_of_group.find(fold) else 0
    prove groups.of_case.has(group)
  }

  fold_of_case
}

pub spec fn are_one_each(labels: [Int]?, total: Int) -> Bool {
  given = labels else return true
  given.size == total
}

pub spec fn group_count(labels: [Int]?, total: Int) -> Int {
  given = labels else return total
  different(given)
}

spec fn different(labels: [Int]) -> Int {
  last = labels.last() else return 0
  before = labels[..labels.size - 1]
  different(before) + Int(not before.has(last))
}

// Cases that have the same label have the same number.
pub spec fn keeps_together(numbers: [Int], labels: [Int]?) -> Bool {
  given = labels else return true
  numbers.size == given.size and every i in 0..given.size {
    every j in 0..given.size { given[i] != given[j] or numbers[i] == numbers[j] }
  }
}

// Each case is in one of the folds, and each fold has a case.
pub spec fn fills(fold_of_case: [Int], folds: Int) -> Bool {
  (every fold in fold_of_case { 0 <= fold < folds })
    and every fold in 0..folds { fold_of_case.has(fold) }
}
