// Decides what to say of an item that pairing has left without a counterpart.
import ./judge { Change }
import ./lineup { Lineup }
import ./pairing { Identity, Label, Row }
import ./three { Three, Turn }
import ./value { Value }

pub type Leftover =
  // `was` is the old item to show, if there is one.
  | difference(Change, was: read Value?)
  // The new list lacks an item, which is reported. That leaves room for this one, and so it's only
  // compared with the old item that has its key.
  | takes_spare_room(was: read Value)

// Both old lists have the row's item, and the new one doesn't.
pub fn is_lacking(row: Row) -> Bool {
  row.new is none and row.first is not none and row.second is not none
}

fn is_surplus(row: Row) -> Bool {
  row.new is not none and row.first is none and row.second is none
}

// What the three lists have of each key.
pub type Census {
  pub readonly lacks_item: Bool,
  is_longer: Bool,
  counts: Map<Str, Three<Int>> = Map(),
  old_by_key: Map<Str, read Value> = Map(),
  old_by_identity: Map<Identity, read Value> = Map(),
}

pub fn census(list: Lineup) -> Census {
  claim result.lacks_item == list.rows.any(row => is_lacking(row))

  sizes = list.lists.map(items => items.size)
  var found = Census {
    lacks_item: list.rows.any(row => is_lacking(row)),
    is_longer: sizes.new > max(sizes.first, sizes.second),
  }

  is_needed = found.lacks_item or list.rows.any(row => is_surplus(row))
  if is_needed and list.labeling is some(labeling) {
    for turn in Turn.all {
      for at, label in labeling.labels.at(turn) { found.add(turn, label, list.lists.at(turn)[at]) }
    }
  }

  found
}

fn Census.add(edit self, turn: Turn, label: Label, item: Value) {
  from label, item

  edit counts = @counts.get_or_insert(label.key, Three { first: 0, new: 0, second: 0 })
  counts.at(turn) += 1
  if turn is :new { return }
  @old_by_identity[label.identity()] = item

  // Copies are paired in order, so it's the last one that's left over.
  if counts.at(turn) > counts.at(three.other_old(turn)) { @old_by_key[label.key] = item }
}

// Returns none if the row's items can be compared as they are.
pub fn Census.explain(self, list: Lineup, row: Row) -> Leftover? {
  claim (result is not none) == (is_lacking(row) or is_surplus(row))
  claim if result is some(:takes_spare_room(_)) { @lacks_item and row.new is not none }

  if is_lacking(row) {
    has_other_copy = list.label(row, :first) is some(label) and @is_in_all(label)
    return :difference(
      if has_other_copy { :fewer_copies } else { :missing },
      list.item(row, :first),
    )
  }

  if not is_surplus(row) { return none }
  label = list.label(row, :new) else return :difference(:added, none)
  was = @old_by_identity.get(label.identity())
    else @old_by_key.get(label.key)
    else return :difference(:added, none)

  counts = @counts[label.key]
  has_most_copies = counts.new > max(counts.first, counts.second)
  if has_most_copies and (@is_in_all(label) or not @is_longer) {
    return :difference(:more_copies, none)
  }

  if @is_longer { return :difference(:longer, was) }

  // The list isn't too long, but another item has this one's row.
  if @lacks_item { return :takes_spare_room(was) }
  :difference(if @is_in_all(label) { :more_copies } else { :added }, none)
}

fn Census.is_in_all(self, label: Label) -> Bool {
  counts = @counts[label.key]
  Turn.all.all(turn => counts.at(turn) > 0)
}
