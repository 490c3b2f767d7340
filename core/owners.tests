// The items of one list in each object.
fn items_of(lengths: [Size]) -> Owners {
  longest = lengths.max() else panic("there are some lists")
  Owners.of_one_each(lengths.size)
    .of_contents(Lengths { filled: lengths.size, longest }, lengths.sum())
}

test "a share that's scaled down stays never, sometimes or always" {
  items = items_of([500, 250, 250])
  expect items.share(0) == Share { size: 3, having: 0 }
  expect items.share(1) == Share { size: 3, having: 1 }
  expect items.share(500) == Share { size: 3, having: 1, in_doubt: 1 }
  expect items.share(999) == Share { size: 3, having: 2 }
  expect items.share(1000) == Share { size: 3, having: 3 }
  expect items_of([1000]).share(500) is none
  expect items_of([1, 1, 1]).of_some(2).share(1) == Share { size: 2, having: 1 }
}

// Each object has a list of lists of flags, and the raised ones are picked.
test "the true number of owners is between the bounds" (objects: List<List<List<Bool>>>) {
  lists = objects.flat_map(object => copy object)
  flags = lists.flat_map(list => copy list)
  if not flags.has(true) { return }

  picked = Owners.of_one_each(objects.size)
    .of_contents(lengths_of(objects.map(object => object.size)), lists.size)
    .of_contents(lengths_of(lists.map(list => list.size)), flags.size)
    .of_some(flags.count(flag => flag))
  expect picked.fewest <= objects.count(object => object.any(list => list.has(true))) <= picked.most
}

fn lengths_of(sizes: [Int]) -> Lengths {
  Lengths { filled: sizes.count(size => size > 0), longest: sizes.max() else 0 }
}
