// Judges the order of a list, once its items are lined up. README.md gives four rules under "The
// order of a list", and `broken_in` has a check for each.
import ./agreement
import ./lineup { Lineup }
import ./look_alikes { Layout }
import ./order { Positions, Sighting }
import ./pairing { Label, Row }
import ./three { OldTurn, Three, Turn }

pub type Finding =
  | steady
  | shuffled         // The old server moved some items, and that excuses any that the new one did.
  | broken(OldTurn)  // It's the first old list's order if both are broken.

pub fn check(list: Lineup) -> Finding {
  proved require list.is_fair()
  claim if result is not :broken(_) {
    order.is_kept(list.rows.filter_map(row => agreement.positions(row)))
  }

  claim if list.is_old_list { result is not :broken(_) }

  // By position, no item can be out of its place.
  labels = (list.labeling else return :steady).labels
  paired = list.rows.filter_map(row => positions_of(row))
  stayed = paired.filter(it => labels.first[it.first].key == labels.second[it.second].key)
  prove order.follows_first(paired)
  prove order.follows_first(stayed)

  // What seems to be a shuffle may only be copies that came or went.
  seems_shuffled = order.varies(stayed)
  layout = if seems_shuffled { look_alikes.layout(labels) } else { none }
  is_shuffled = if layout is some(found) { found.is_shuffled() } else { seems_shuffled }

  if not list.is_old_list and broken_in(list.rows, labels, paired, stayed, layout) is some(turn) {
    return :broken(turn)
  }

  if is_shuffled { :shuffled } else { :steady }
}

// `paired` has the rows that have an item from all three lists, and `stayed` has those of them
// whose item the old server didn't replace.
fn broken_in(
  rows: [Row],
  labels: Three<List<Label>>,
  paired: [Positions],
  stayed: [Positions],
  layout: Layout?,
) -> OldTurn? {
  proved require order.follows_first(paired), order.follows_first(stayed)
  claim if result is none { order.is_kept(paired) }

  // Rule 1: the items that stayed move only within a stretch that the old server shuffles. They're
  // checked by themselves because, when a feed moves on, its oldest item is paired with its newest,
  // and that looks like a shuffle of the whole list.
  if order.is_broken(stayed) { return :first }

  // Rule 2: a copy that came or went is no shuffle, though the first check has to take it for one.
  among_copies = layout?.broken_in(rows, labels)

  // Rule 3: an item that only one old list has keeps its place in that one. The first check leaves
  // it out, and the second is only made if the list seems shuffled.
  for turn in three.old_turns {
    if among_copies == turn { return turn }
    if stayed.size < rows.size and is_out_of_order(rows, labels, turn) { return turn }
  }

  // Rule 4: an item that stands for a replaced one takes that one's place. No old list has its key,
  // so none of the other checks sees it.
  if order.is_broken(paired) { :first } else { none }
}

fn positions_of(row: Row) -> Positions? {
  Positions { first: try row.first, new: try row.new, second: try row.second }
}

// Returns whether the items that the new list shares with one old list are out of that one's order.
fn is_out_of_order(rows: [Row], labels: Three<List<Label>>, own: OldTurn) -> Bool {
  var found = List<(Size, Sighting)>()
  for row in rows {
    new = row.new else continue
    key = labels.new[new].key
    at = position_if_keyed(labels, row, own, key) else continue
    other = position_if_keyed(labels, row, three.other_old(own), key)
    found.push((at, Sighting { new, other }))
  }

  if not order.is_broken_beside(found.sorted_by(it => it.0).map(it => it.1)) { return false }

  // A new item may just have been paired with the wrong copy.
  contents = labels.at(own).map(label => label.content[..])
  not order.is_subsequence(found.sorted_by(it => it.1.new).map(it => contents[it.0]), contents)
}

fn position_if_keyed(labels: Three<List<Label>>, row: Row, turn: Turn, key: Str) -> Size? {
  at = try row.at(turn)
  if labels.at(turn)[at].key == key { at } else { none }
}

// Shows the order of one old list, and of the new one. An item is shown whole, unless its name says
// which one it is.
pub fn example(list: Lineup, broken: OldTurn) -> (Text, Text) {
  labels = list.labeling?.labels else panic("by position, no order is broken")
  (old_names, new_names) = (names_in(list, broken), names_in(list, :new))
  shared = repeated(old_names).union(repeated(new_names))
  (listed(labels.at(broken), old_names, shared), listed(labels.new, new_names, shared))
}

fn names_in(list: Lineup, turn: Turn) -> List<Text?> {
  List.filled_by(list.lists.at(turn).size, at => list.name_of(turn, at))
}

fn repeated(names: [Text?]) -> Set<Str> {
  var seen = Set<Str>(), found = Set<Str>()
  for name in names {
    if name is some(text) and not seen.add(text) { found.add(text) }
  }

  found
}

fn listed(labels: [Label], names: [Text?], shared: Set<Str>) -> Text {
  texts = List.filled_by(labels.size, at => {
    if names[at] is some(name) and not shared.has(name) { name[..] } else { labels[at].content[..] }
  })

  texts.join("; ")
}
