// Checks the order of a list in which items came or went, and some look alike. Copies are paired
// first with first, so one that's added makes the rest seem to move, and that would excuse any
// order. Here only an item that each old list has just once can show a move.
import ./order
import ./pairing { Label, Row }

// Whether the old server moved anything, and whose order the new list doesn't keep.
pub data Checked { is_shuffled: Bool, breaks_first: Bool = false, breaks_second: Bool = false }

// This is for when `rows` seem to show a shuffle. `labels` has the first list's, the new one's and
// the second's.
pub fn check(rows: [Row], labels: [[Label]; 3]) -> Checked {
  if have_own_keys(labels[0]) and have_own_keys(labels[2]) { return Checked { is_shuffled: true } }

  var looks = Looks {}
  first = looks.of(labels[0], labels[2])
  second = looks.of(labels[2], labels[0])

  // If nothing came or went, then whatever is in another place has moved.
  if first.sorted() == second.sorted() { return Checked { is_shuffled: true } }

  new = NewList(rows, labels, first, second, looks.seen_once)
  lone = lone_items(first, second)
  divides = order.divisions(lone.map(it => it.1)) + [true]

  // Lone items may only move within a stretch that the old server shuffles.
  ends = List.filled_by(divides.size, at => (Size(at), Size(at))).filter(it => divides[it.0])
  of_lone = new.follow(
    lone.map(it => first[it.0]),
    lone.map(it => it.1).sorted().map(at => second[at]),
    ends,
  )

  // Those that didn't move are landmarks, and the rest have their places between them.
  var cuts: List<Places> = [(0, 0)]
  for at, (one, other) in lone {
    if divides[at] and divides[at + 1] { cuts.extend([(one, other), (one + 1, other + 1)]) }
  }

  cuts.push((first.size, second.size))
  of_first = new.follow(first, second, cuts)
  of_second = new.follow(second, first, cuts.map(it => (it.1, it.0)))
  is_shuffled = of_first.is_shuffled or of_second.is_shuffled
  if not (of_lone.is_kept and of_first.is_kept) {
    return Checked { is_shuffled, breaks_first: true }
  }

  if not of_second.is_kept { return Checked { is_shuffled, breaks_second: true } }

  // A copy that's out of place is put down to the old list that has more of them.
  stray = new.find_stray(first, second, cuts) else return Checked { is_shuffled }
  is_seconds = second.count(it => it == stray) > first.count(it => it == stray)
  Checked { is_shuffled, breaks_first: not is_seconds, breaks_second: is_seconds }
}

fn have_own_keys(labels: [Label]) -> Bool {
  Set.of(labels.map(it => it.key[..])).size == labels.size
}

// Old items have the same look if nothing that both lists have tells them apart.
type Look = Size

type Closeness = content | likeness | key

// `seen_once` has the looks of the items whose keys only one old list has.
type Looks { numbers: Map<(Closeness, Str), Look> = Map(), seen_once: Set<Look> = Set() }

fn Looks.of(edit self, own: [Label], other: [Label]) -> List<Look> {
  from own

  contents = Set.of(other.map(it => it.content[..]))
  likenesses = Set.of(other.map(it => it.likeness[..]))
  keys = Set.of(other.map(it => it.key[..]))
  var found = List<Look>()
  for label in own {
    text: (Closeness, Str) = if contents.has(label.content) {
      (:content, label.content)
    } else if likenesses.has(label.likeness) {
      (:likeness, label.likeness)
    } else {
      (:key, label.key)
    }

    next = @numbers.size
    look = copy @numbers.get_or_insert(text, next)
    if text.0 is :key and not keys.has(label.key) { @seen_once.add(look) }
    found.push(look)
  }

  found
}

// Returns the items that both old lists have just once, in the first one's order.
fn lone_items(first: [Look], second: [Look]) -> List<Places> {
  (in_first, in_second) = (counts(first), counts(second))
  places = Map.of(List.filled_by(second.size, at => Size(at)), at => (second[at], at))
  var lone = List<Places>()
  for at, look in first {
    if in_first[look] == 1 and in_second.get(look) == 1 { lone.push((at, places[look])) }
  }

  lone
}

// A position in each of the two old lists.
type Places = (Size, Size)

fn counts(looks: [Look]) -> Map<Look, Int> {
  var found = Map<Look, Int>()
  for look in looks { found.increment(look) }
  found
}

// Each item has the looks of the old items in its row that it passes for. `lacking` has the looks
// of which the list hasn't every copy, so that they have no place to keep.
type NewList { items: List<[Look?; 2]>, lacking: Set<Look>, seen_once: read Set<Look> }

fn NewList.new(
  rows: [Row],
  labels: [[Label]; 3],
  first: [Look],
  second: [Look],
  seen_once: Set<Look>,
) -> NewList {
  var items: List<[Look?; 2]> = List.filled(labels[1].size, [none, none])
  var lacking = Set<Look>()
  for row in rows {
    did_stay =
      row.first is some(a) and row.second is some(b) and labels[0][a].key == labels[2][b].key
    for side, index in [row.first, row.second] {
      at = index else continue
      (label, look) = if side == 0 {
        (labels[0][at], first[at])
      } else {
        (labels[2][at], second[at])
      }

      if row.new is some(new)
          and (labels[1][new].key == label.key or labels[1][new].likeness == label.likeness) {
        items[new][side] = look
      } else if did_stay or seen_once.has(look) {
        lacking.add(look)
      }
    }
  }

  NewList { items, lacking, seen_once }
}

data Followed { is_kept: Bool = true, is_shuffled: Bool = false }

// Looks in the new list for the items of one old list, from each cut to the next.
fn NewList.follow(self, own: [Look], other: [Look], cuts: [Places]) -> Followed {
  var followed = Followed {}, rest: Size? = 0
  for at in 1..cuts.size {
    (piece, other_piece) = (own[cuts[at - 1].0..cuts[at].0], other[cuts[at - 1].1..cuts[at].1])

    // If this piece has more copies of an item, there's no telling which of them stayed.
    (in_own, in_other) = (counts(piece), counts(other_piece))
    placed =
      piece.filter(look => @seen_once.has(look) or in_own[look] <= (in_other.get(look) else 0))
    is_in_order = order.is_subsequence(placed.filter(look => not @seen_once.has(look)), other_piece)
    if not is_in_order { followed.is_shuffled = true }

    wanted = placed.filter(look => not @lacking.has(look))
    for group in wanted.chunks(if is_in_order { 1 } else { max(wanted.size, 1) }) {
      if rest is some(start) { rest = @find(group, start) }
    }
  }

  followed.is_kept = rest is not none
  followed
}

// Returns how far the new list has to be read from `start` to find all of `looks`, in any order.
fn NewList.find(self, looks: [Look], start: Size) -> Size? {
  var wanted = counts(looks), end = start
  while not wanted.is_empty() {
    item = try @items.get(end)
    end += 1
    look = item.filter_map(it => it).first_where(it => wanted.has(it)) else continue
    wanted[look] -= 1
    if wanted[look] == 0 { _ = wanted.swap_remove(look) }
  }

  end
}

// Returns a look that the new list has more often between two landmarks than either old list does.
// The cuts come in pairs, with a landmark between each pair and the next.
fn NewList.find_stray(self, first: [Look], second: [Look], cuts: [Places]) -> Look? {
  var next = 0
  for at in 0..cuts.size by 2 {
    (start, end) = (cuts[at], cuts[at + 1])
    landmark = first.get(end.0)
    if landmark is some(look) and @lacking.has(look) { return none }

    var room = counts(first[start.0..end.0])
    for look, count in counts(second[start.1..end.1]) {
      room[look] = max(room.get(look) else 0, count)
    }

    while @items.get(next) is some(item) {
      next += 1
      look = item[0] else item[1] else continue

      // After an item that passes for two unlike ones, there's no telling where the list is.
      if item[1] is some(other) and other != look { return none }
      if look == landmark { break }
      if (room.get(look) else 0) == 0 { return look }
      room[look] -= 1
    }
  }

  none
}
