import ./weights { weight_of_item }

fn lengths_of(sizes: [Int]) -> Lengths {
  Lengths { filled: sizes.count(size => size > 0), longest: sizes.max() else 0 }
}

// Takes the number of items that are picked from each list, and its length.
fn amount_of(picks: [(Int, Int)]) -> Amount {
  var amount = Amount {}
  for (count, length) in picks {
    if count > 0 {
      amount = amount.plus(Amount { count, weight: count * weight_of_item(length) })
    }
  }

  amount
}

fn all_of(lengths: [Int]) -> Amount { amount_of(lengths.map(length => (length, length))) }

fn one_each(count: Size) -> Owners { Owners.of_one_each(Amount { count }) }

// The values of one dictionary in each object.
fn entries_of(lengths: [Int]) -> Owners {
  one_each(lengths.size).of_contents(lengths_of(lengths), Amount { count: lengths.sum() })
}

test "a share that's scaled down stays never, sometimes or always" {
  entries = entries_of([500, 250, 250])
  expect entries.share(Amount { count: 0 }) == Share { size: 3, having: 0 }
  expect entries.share(Amount { count: 1 }) == Share { size: 3, having: 1 }
  expect entries.share(Amount { count: 500 }) == Share { size: 3, having: 1, in_doubt: 1 }
  expect entries.share(Amount { count: 999 }) == Share { size: 3, having: 2 }
  expect entries.share(Amount { count: 1000 }) == Share { size: 3, having: 3 }
  expect entries_of([1000]).share(Amount { count: 500 }) is none
  expect entries_of([1, 1, 1]).of_some(Amount { count: 2 }).share(Amount { count: 1 })
    == Share { size: 2, having: 1 }
}

test "weights tell one long list from several short ones" {
  lengths = [30, 10, 10, 10]
  items = one_each(4).of_items(lengths_of(lengths), all_of(lengths))
  expect items.share(amount_of([(30, 30)])) == Share { size: 4, having: 1 }
  expect items.share(amount_of([(10, 10), (10, 10), (10, 10)])) == Share { size: 4, having: 3 }
}

// Each object has a list of lists of flags, and the raised ones are picked. Either level is also
// taken for a dictionary.
test "the true number of owners is between the bounds" (objects: List<List<List<Bool>>>) {
  lists = objects.flat_map(object => copy object)
  if not lists.any(list => list.has(true)) { return }

  var owners = one_each(objects.size)
  for sizes in [objects.map(object => object.size), lists.map(list => list.size)] {
    owners = if each(true, false) {
      owners.of_items(lengths_of(sizes), all_of(sizes))
    } else {
      owners.of_contents(lengths_of(sizes), all_of(sizes))
    }
  }

  picked = owners.of_some(amount_of(lists.map(list => (list.count(flag => flag), list.size))))
  expect picked.spread.fewest
    <= objects.count(object => object.any(list => list.has(true)))
    <= picked.most
}
