// Compares orders by positions alone, whatever the items are and however they were paired.
// list_order.stet says which items to compare.

// Where one item is in each of the three lists.
pub data Positions { first: Size, new: Size, second: Size }

// Wherever both old lists divide their items alike, so does the new one. So if the old server only
// shuffles a stretch of the list, such as a tie in a ranking, that excuses no move into or out of
// the stretch.
pub spec fn is_kept(items: [Positions]) -> Bool {
  every start in items {
    not second_divides_at(items, start.first) or new_divides_at(items, start.first)
  }
}

// The items that the first list has before `point` come before all the rest in the second too.
spec fn second_divides_at(items: [Positions], point: Int) -> Bool {
  every early in items {
    every late in items {
      not (early.first < point <= late.first) or early.second < late.second
    }
  }
}

spec fn new_divides_at(items: [Positions], point: Int) -> Bool {
  every early in items {
    every late in items {
      not (early.first < point <= late.first) or early.new < late.new
    }
  }
}

pub spec fn follows_first(items: [Positions]) -> Bool {
  every late in 0..items.size {
    every early in 0..late { items[early].first < items[late].first }
  }
}

// If the old server kept the items in one order, no two of them can change places.
pub proof fn steady_order_is_kept(items: [Positions], early: Positions, late: Positions) {
  require is_kept(items), every it in items { it.second == it.first }
  require items.has(early), items.has(late), early.first < late.first
  claim early.new < late.new
}

// `items` is in the order of the first answer, here and below.
pub fn varies(items: [Positions]) -> Bool {
  claim result == any at in 1..items.size { items[at].second < items[at - 1].second }

  not items.map(it => it.second).is_sorted()
}

pub fn is_broken(items: [Positions]) -> Bool {
  proved require follows_first(items)
  claim result == not is_kept(items)

  in_second = divisions(items.map(it => it.second))
  in_new = divisions(items.map(it => it.new))

  // The items are in the first list's order, so an index stands for a point in that list.
  prove every at in 0..items.size {
    in_second[at] == second_divides_at(items, items[at].first)
      and in_new[at] == new_divides_at(items, items[at].first)
  }

  any at in 0..items.size { in_second[at] and not in_new[at] }
}

// Where an item of one old list is in the new list, and in the other old list if that has it.
pub data Sighting { new: Size, other: Size? }

// Like `is_broken`, for the items that the new list shares with one old list, in that one's order.
// An item that the other lacks counts as having stayed put, while the rest moved around it.
pub fn is_broken_beside(items: [Sighting]) -> Bool {
  var second = List.filled_by(items.size, at => Size(at))
  slots = second.filter(at => items[at].other is not none)
  for rank, at in slots.sorted_by(at => items[at].other else panic("it's in both")) {
    second[at] = slots[rank]
  }

  is_broken(List.filled_by(items.size, at => Positions {
    first: at,
    new: items[at].new,
    second: second[at],
  }))
}

// Returns whether `whole` is `part` with any items added, anywhere.
pub fn is_subsequence<T: Equal>(part: [T], whole: [T]) -> Bool {
  var found = 0
  for item in whole {
    if found < part.size and part[found] == item { found += 1 }
  }

  found == part.size
}

spec fn divides_at(positions: [Size], at: Int) -> Bool {
  every early in 0..positions.size {
    every late in 0..positions.size {
      not (early < at <= late) or positions[early] < positions[late]
    }
  }
}

// For each index, says whether all the positions before it are less than all the rest.
pub fn divisions(positions: [Size]) -> List<Bool> {
  claim result.size == positions.size
  claim every at in 0..positions.size { result[at] == divides_at(positions, at) }

  var least_from = List.filled(positions.size + 1, Int.max_value())
  for at, position in reverse positions {
    invariant least_from.size == positions.size + 1, least_from[positions.size] == Int.max_value()
    invariant every from in at..positions.size { is_least_from(positions, from, least_from[from]) }

    least_from[at] = min(position, least_from[at + 1])
  }

  var divides = List<Bool>(), greatest_before = -1
  for at, position in positions {
    invariant every early in 0..at { positions[early] <= greatest_before }
    invariant greatest_before == -1 or any early in 0..at { positions[early] == greatest_before }

    divides.push(greatest_before < least_from[at])
    greatest_before = max(greatest_before, position)
  }

  divides
}

spec fn is_least_from(positions: [Size], from: Int, least: Int) -> Bool {
  (every late in 0..positions.size { late < from or least <= positions[late] })
    and any late in 0..positions.size { late >= from and positions[late] == least }
}
