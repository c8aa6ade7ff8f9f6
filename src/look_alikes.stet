// Checks the order of a list in which items came or went, and some look alike. Copies are paired
// first with first, so one that's added makes the rest seem to move, and that would excuse any
// order. Here only a lone item, which each old list has just once, can show a move.
//
// Take the old lists `a b x` and `x a b x`. The lone items are a and b, and neither moved, so both
// are landmarks. The gap before a has an x in the second list alone, and the gap after b has one in
// both. So the new list needs a, b and x in that order, and may have another x before a.
import ./order
import ./pairing { Label, Row }
import ./three { Olds, OldTurn, Three }

// What the two old lists say of the order. The new one has no part in this.
pub type Layout {
  looks: Olds<List<Look>>,
  // The looks of the items whose keys only one old list has.
  seen_once: Set<Look>,
  // The lone items, in the shortest runs that the old server moved none of them out of.
  lone_runs: List<Stretch>,
  gaps: List<Gap>,
  // For each old list, the items that have a place to keep: a gap's, then its landmark, and so on.
  stretches: Olds<List<Stretch>>,
}

// Old items have the same look if nothing that both lists have tells them apart.
type Look = Size

// The items from `start` up to `end`, where the next landmark is, unless the lists end there.
data Gap { start: Olds<Size>, end: Olds<Size>, landmark: Look? }

// Items that the new list needs, after those of the stretch before.
data Stretch { looks: List<Look>, is_shuffled: Bool }

// This is for when the pairing seems to show a shuffle. Returns none if there's no doubt of that.
pub fn layout(labels: Three<List<Label>>) -> Layout? {
  if have_own_keys(labels.first) and have_own_keys(labels.second) { return none }

  var known = Looks {}
  first = known.of(labels.first, labels.second)
  second = known.of(labels.second, labels.first)

  // If nothing came or went, then whatever is in another place has moved.
  if first.sorted() == second.sorted() { return none }

  looks = Olds { first, second }
  runs = runs_of(lone_items(looks))
  gaps = gaps_between(runs.filter_map(run => landmark_in(run)), looks)
  stretches = Olds {
    first: stretches_of(:first, gaps, looks, known.seen_once),
    second: stretches_of(:second, gaps, looks, known.seen_once),
  }

  lone_runs = runs.map(run => Stretch { looks: run.map(it => it.look), is_shuffled: run.size > 1 })
  Layout { looks, seen_once: take known.seen_once, lone_runs, gaps, stretches }
}

pub fn Layout.is_shuffled(self) -> Bool {
  @stretches.first.any(it => it.is_shuffled) or @stretches.second.any(it => it.is_shuffled)
}

// Returns the old list whose order the new one doesn't keep, or the first if it keeps neither's.
pub fn Layout.broken_in(self, rows: [Row], labels: Three<List<Label>>) -> OldTurn? {
  new = NewList(rows, labels, self)
  if not new.keeps(@lone_runs) or not new.keeps(@stretches.first) { return :first }
  if not new.keeps(@stretches.second) { return :second }

  // A copy that's out of place is put down to the old list that has more of them.
  stray = try new.find_stray(@gaps, @looks)
  in_second = @looks.second.count(it => it == stray)
  if in_second > @looks.first.count(it => it == stray) { :second } else { :first }
}

fn have_own_keys(labels: [Label]) -> Bool {
  Set.of(labels.map(it => it.key[..])).size == labels.size
}

type Closeness = content | likeness | key

type Looks { numbers: Map<(Closeness, Str), Look> = Map(), seen_once: Set<Look> = Set() }

fn Looks.of(edit self, own: [Label], other: [Label]) -> List<Look> {
  from own

  contents = Set.of(other.map(it => it.content[..]))
  likenesses = Set.of(other.map(it => it.likeness[..]))
  keys = Set.of(other.map(it => it.key[..]))
  var found = List<Look>()
  for label in own {
    text: (Closeness, Str) = if contents.has(label.content) {
      (:content, label.content)
    } else if likenesses.has(label.likeness) {
      (:likeness, label.likeness)
    } else {
      (:key, label.key)
    }

    next = @numbers.size
    look = copy @numbers.get_or_insert(text, next)
    if text.0 is :key and not keys.has(label.key) { @seen_once.add(look) }
    found.push(look)
  }

  found
}

fn counts(looks: [Look]) -> Map<Look, Int> {
  var found = Map<Look, Int>()
  for look in looks { found.increment(look) }
  found
}

data Lone { look: Look, at: Olds<Size> }

// They're in the first list's order.
fn lone_items(looks: Olds<List<Look>>) -> List<Lone> {
  Olds { first, second } = looks
  (in_first, in_second) = (counts(first), counts(second))
  places = Map.of(List.filled_by(second.size, at => Size(at)), at => (second[at], at))
  var lone = List<Lone>()
  for at, look in first {
    if in_first[look] == 1 and in_second.get(look) == 1 {
      lone.push(Lone { look, at: Olds { first: at, second: places[look] } })
    }
  }

  lone
}

// A run begins wherever the second list has the same items before that point as the first does.
fn runs_of(lone: [Lone]) -> List<List<Lone>> {
  begins_run = order.divisions(lone.map(it => it.at.second))
  var runs = List<List<Lone>>()
  for index, it in lone {
    if begins_run[index] { runs.push([it]) } else { runs[runs.size - 1].push(it) }
  }

  runs
}

// An item that's alone in its run didn't move.
fn landmark_in(run: [Lone]) -> Lone? {
  if run is [only] { only } else { none }
}

fn gaps_between(landmarks: [Lone], looks: Olds<List<Look>>) -> List<Gap> {
  var gaps = List<Gap>(), start = Olds<Size> { first: 0, second: 0 }
  for it in landmarks {
    gaps.push(Gap { start, end: it.at, landmark: it.look })
    start = Olds { first: it.at.first + 1, second: it.at.second + 1 }
  }

  end = Olds<Size> { first: looks.first.size, second: looks.second.size }
  gaps.push(Gap { start, end, landmark: none })
  gaps
}

fn Gap.looks_in(self, turn: OldTurn, looks: Olds<List<Look>>) -> [Look] {
  from looks

  looks.at(turn)[@start.at(turn)..@end.at(turn)]
}

fn stretches_of(
  turn: OldTurn,
  gaps: [Gap],
  looks: Olds<List<Look>>,
  seen_once: Set<Look>,
) -> List<Stretch> {
  var stretches = List<Stretch>()
  for gap in gaps {
    (own, other) = (gap.looks_in(turn, looks), gap.looks_in(three.other_old(turn), looks))

    // If this list has more copies of an item here, there's no telling which of them stayed.
    (in_own, in_other) = (counts(own), counts(other))
    placed = own.filter(look => seen_once.has(look) or in_own[look] <= (in_other.get(look) else 0))
    is_shuffled = not order.is_subsequence(placed.filter(look => not seen_once.has(look)), other)
    if not placed.is_empty() { stretches.push(Stretch { looks: placed, is_shuffled }) }
    if gap.landmark is some(look) {
      stretches.push(Stretch { looks: [look], is_shuffled: false })
    }
  }

  stretches
}

// Each item has the looks of the old items in its row that it passes for. `lacking` has the looks
// of which the list hasn't every copy, so that they have no place to keep.
type NewList { items: List<Olds<Look?>>, lacking: Set<Look> }

fn NewList.new(rows: [Row], labels: Three<List<Label>>, old_lists: Layout) -> NewList {
  var items = List.filled(labels.new.size, Olds<Look?> { first: none, second: none })
  var lacking = Set<Look>()
  for row in rows {
    did_stay =
      row.first is some(a) and row.second is some(b) and labels.first[a].key == labels.second[b].key
    for turn in three.old_turns {
      at = row.at(turn) else continue
      (label, look) = (labels.at(turn)[at], old_lists.looks.at(turn)[at])
      if row.new is some(new)
          and (labels.new[new].key == label.key or labels.new[new].likeness == label.likeness) {
        items[new].at(turn) = look
      } else if did_stay or old_lists.seen_once.has(look) {
        lacking.add(look)
      }
    }
  }

  NewList { items, lacking }
}

// Returns whether the list has each stretch after the one before, whatever else is among them.
fn NewList.keeps(self, stretches: [Stretch]) -> Bool {
  var next: Size = 0
  for stretch in stretches {
    wanted = stretch.looks.filter(look => not @lacking.has(look))
    for group in wanted.chunks(if stretch.is_shuffled { max(wanted.size, 1) } else { 1 }) {
      next = @find(group, next) else return false
    }
  }

  true
}

// Returns how far the new list has to be read from `start` to find all of `looks`, in any order.
fn NewList.find(self, looks: [Look], start: Size) -> Size? {
  var wanted = counts(looks), end = start
  while not wanted.is_empty() {
    item = try @items.get(end)
    end += 1
    look =
      [item.first, item.second].filter_map(it => it).first_where(it => wanted.has(it)) else continue
    wanted[look] -= 1
    if wanted[look] == 0 { _ = wanted.swap_remove(look) }
  }

  end
}

// Returns a look that the new list has more often in some gap than either old list does.
fn NewList.find_stray(self, gaps: [Gap], looks: Olds<List<Look>>) -> Look? {
  var next = 0
  for gap in gaps {
    if gap.landmark is some(look) and @lacking.has(look) { return none }

    var room = counts(gap.looks_in(:first, looks))
    for look, count in counts(gap.looks_in(:second, looks)) {
      room[look] = max(room.get(look) else 0, count)
    }

    while @items.get(next) is some(item) {
      next += 1
      look = item.first else item.second else continue

      // After an item that passes for two unlike ones, there's no telling where the list is.
      if item.second is some(other) and other != look { return none }
      if look == gap.landmark { break }
      if (room.get(look) else 0) == 0 { return look }
      room[look] -= 1
    }
  }

  none
}
