// Compares the order of items that have been paired by key.

// Where one item is in each of the three lists.
pub data Positions { first: Size, new: Size, second: Size }

// `items` is in the order of the first answer, here and below.
pub fn varies(items: [Positions]) -> Bool { not items.map(it => it.second).is_sorted() }

// Returns whether the new list has an item on the wrong side of a point at which both old lists
// divide their items alike. So if the old server only shuffles a stretch of the list, such as a tie
// in a ranking, that excuses no move into or out of the stretch.
pub fn is_broken(items: [Positions]) -> Bool {
  in_second = divisions(items.map(it => it.second))
  in_new = divisions(items.map(it => it.new))
  any at in 0..items.size { in_second[at] and not in_new[at] }
}

// For each index, says whether all the positions before it are less than all the rest.
fn divisions(positions: [Size]) -> List<Bool> {
  var least_from = List.filled(positions.size + 1, Int.max_value())
  for at, position in reverse positions { least_from[at] = min(position, least_from[at + 1]) }

  var divides = List<Bool>(), greatest_before = -1
  for at, position in positions {
    divides.push(greatest_before < least_from[at])
    greatest_before = max(greatest_before, position)
  }

  divides
}
