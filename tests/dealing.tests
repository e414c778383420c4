import ../src/dealing { InvalidFolds, deal, group }
import ../src/options { Dealing }

fn dealt(total: Size, labels: [Int]?, folds: Int, dealing: Dealing, seed: Int = 0) -> List<Int> {
  deal(group(total, labels), folds, dealing, seed)
}

const short_labels: List<Int> = [7, 3, 7, 9, 3, 5, 1]
const other_labels: List<Int> = [-4, 20270109, -4, 0, 20270109, 8, 6]

test "in order, groups are dealt by their first case, and earlier folds take the extra ones" {
  expect dealt(7, none, 3, :in_order) == [0, 0, 0, 1, 1, 2, 2]
  expect dealt(7, short_labels, 3, :in_order) == [0, 0, 0, 1, 0, 1, 2]
  expect dealt(7, other_labels, 3, :in_order) == [0, 0, 0, 1, 0, 1, 2]
}

test "at random, groups stay whole, and their names have no say" (seed: Int) {
  folds = dealt(7, short_labels, 3, :at_random, seed)
  expect folds == dealt(7, other_labels, 3, :at_random, seed)
  expect folds[0] == folds[2] and folds[1] == folds[4]
  expect [0, 1, 3, 5, 6].map(first_case => folds[first_case]).sorted() == [0, 0, 1, 1, 2]
}

test "labels that are all different are dealt as none are" (seed: Int) {
  labels = [Int.max_value(), 0, 5, Int.min_value(), -1, 4, 1 << 32]
  dealing = each(Dealing.all)
  expect dealt(7, labels[..], 3, dealing, seed) == dealt(7, none, 3, dealing, seed)
}

test "the folds' sizes differ by at most one, with the larger ones first" {
  dealing = each(Dealing.all)
  for total in 2..30 {
    for count in 2..=total {
      folds = dealt(total, none, count, dealing)
      sizes = List.filled_by(count, wanted => folds.count(fold => fold == wanted))
      expect sizes.sum() == total and sizes.reversed().is_sorted()
      expect sizes[0] - sizes[count - 1] <= 1
    }
  }
}

test "at random, each dealing is as likely as another" {
  var times = Map<List<Int>, Int>()
  for seed in 0..30_000 { times.increment(dealt(7, short_labels, 3, :at_random, seed)) }

  // Five groups can be dealt as two, two and one in 30 ways. Chance moves a count by about 31.
  expect times.size == 30 and times.values().all(count => 880 <= count <= 1120)
}

test "labels have to number one per case" {
  labels = each(short_labels.first_items(6), short_labels.first_items(0), (short_labels + [1])[..])
  expect dealt(7, labels, 5, :in_order) fails InvalidFolds.wrong_label_count
}

test "there have to be at least two folds, and a group for each" {
  dealing = each(Dealing.all)
  expect dealt(7, short_labels, each(2, 5), dealing) succeeds
  expect dealt(7, short_labels, 6, dealing) fails InvalidFolds.too_many_folds
  expect dealt(7, none, 7, dealing) succeeds
  expect dealt(7, none, each(8, Int.max_value()), dealing) fails InvalidFolds.too_many_folds
  too_few = each(1, 0, Int.min_value())
  expect dealt(7, short_labels, too_few, dealing) fails InvalidFolds.too_few_folds
}
