// Lines up the items of three lists. Each item gets a row, which it shares with its counterparts.
import ./three { Turn }

// `key` says which thing an item is, and `content` is all of it. Items have the same `likeness` if
// they only differ in the order of lists inside them, or share a key and what holds steady.
// Under an `allow`, single values that pass for each other are found first, and share a
// `partnership`.
pub data Label { key: Text, likeness: Text, content: Text, partnership: Size? = none }

// Items that have the same identity are paired before any others.
pub type Identity = content(Str) | partnership(Size)

pub fn Label.identity(self) -> Identity {
  if @partnership is some(number) { :partnership(number) } else { :content(@content) }
}

// An item's position in each list, or none where it has no counterpart.
pub data Row { first: Size? = none, new: Size? = none, second: Size? = none }

pub table Row.at(self, turn: Turn) -> Size? {
  _ | :first  => @first
  _ | :new    => @new
  _ | :second => @second
}

// `has_keys` says that the keys are ids or were declared, and aren't a guess.
pub fn pair(first: [Label], new: [Label], second: [Label], has_keys: Bool = false) -> List<Row> {
  // Every item is in exactly one row, so no duplicate is dropped and none stands in for two.
  claim holds_each_once(result, :first, first.size)
  claim holds_each_once(result, :new, new.size)
  claim holds_each_once(result, :second, second.size)
  claim follows_first(result, first.size)
  claim pairs_all_it_can(result)

  // Equal lists are paired item for item. Any other pairing would make steady values seem to vary.
  claim if second == first {
    every row in result { row.second == row.first }
  }

  claim if new == first {
    every row in result { row.new == row.first }
  }

  claim if new == second {
    every row in result { row.new == row.second }
  }

  var rows = List<Row>()
  for index in 0..first.size { rows.push(Row { first: index }) }

  if second == first {
    pair_item_for_item(edit rows, :first, :second)
  } else {
    second_choices = choose_for_second(first, new, second, has_keys)
    seat(edit rows, :second, second.size, index => second_choices[index])
    pair_replaced(edit rows, first.size)
  }

  // The old lists are lined up, and what follows only adds the new one's items.
  prove holds_each_once(rows, :first, first.size), holds_each_once(rows, :second, second.size)
  prove holds_each_once(rows, :new, 0)

  if new == first {
    pair_item_for_item(edit rows, :first, :new)
  } else if new == second {
    pair_item_for_item(edit rows, :second, :new)
  } else {
    new_choices = choose_for_new(rows, first, new, second)
    seat(edit rows, :new, new.size, index => new_choices[index])
  }

  rows
}

// The first items share a row, and so do the second ones, and so on.
pub fn by_position(first_size: Size, new_size: Size, second_size: Size) -> List<Row> {
  claim holds_each_once(result, :first, first_size)
  claim holds_each_once(result, :new, new_size)
  claim holds_each_once(result, :second, second_size)
  claim every at, row in result {
    row.first == if_below(at, first_size)
      and row.new == if_below(at, new_size)
      and row.second == if_below(at, second_size)
  }

  List.filled_by(max(first_size, max(new_size, second_size)), at => Row {
    first: if_below(at, first_size),
    new: if_below(at, new_size),
    second: if_below(at, second_size),
  })
}

fn if_below(at: Size, size: Size) -> Size? {
  if at < size { at } else { none }
}

pub spec fn is_by_position(rows: [Row]) -> Bool {
  every row in rows { row.first is none or row.new is none or row.new == row.first }
}

// The old lists can't both have an item that's left over.
pub spec fn pairs_all_it_can(rows: [Row]) -> Bool {
  (every row in rows { row.first is none or row.second is not none })
    or every row in rows { row.second is none or row.first is not none }
}

// The rows begin with the items of the first list, in order.
pub spec fn follows_first(rows: [Row], size: Int) -> Bool {
  size <= rows.size and every at, row in rows {
    if at < size { row.first is some(index) and index == at } else { row.first is none }
  }
}

pub spec fn holds_each_once(rows: [Row], turn: Turn, size: Int) -> Bool {
  every index: Int {
    times_held(rows, turn, index) == if 0 <= index < size { 1 } else { 0 }
  }
}

pub spec fn times_held(rows: [Row], turn: Turn, index: Int) -> Int {
  rows.count(row => row.at(turn) is some(held) and held == index)
}

pub proof fn held_is_in_range(rows: [Row], row: Row, turn: Turn, size: Int) {
  require holds_each_once(rows, turn, size), rows.has(row)
  claim if row.at(turn) is some(index) { index < size }

  if row.at(turn) is some(index) { prove times_held(rows, turn, index) > 0 }
}

// Puts each item in the row that was chosen for it, or else in a new one. However the rows were
// chosen, no item is lost.
fn seat(edit rows: List<Row>, turn: Turn, size: Size, choice: fn(Size) -> Size?) {
  proved require holds_each_once(rows, turn, 0)
  claim holds_each_once(rows, turn, size)
  claim every other: Turn {
    every index: Int {
      other == turn
        or rows.count(row => row.at(other) is some(held) and held == index)
          == (old rows).count(row => row.at(other) is some(held) and held == index)
    }
  }

  claim every count: Size {
    if turn != :first and follows_first(old rows, count) { follows_first(rows, count) }
  }

  claim if turn == :new and pairs_all_it_can(old rows) { pairs_all_it_can(rows) }
  claim if turn == :new and (every row in old rows { row.second == row.first }) {
    every row in rows { row.second == row.first }
  }

  for index in 0..size {
    if choice(index) is some(at) and rows[at].at(turn) is none {
      rows[at] = rows[at].with_item(turn, index)
    } else {
      rows.push(Row {}.with_item(turn, index))
    }
  }
}

fn pair_item_for_item(edit rows: List<Row>, from: Turn, to: Turn) {
  claim every index: Int {
    times_held(rows, to, index) == times_held(old rows, from, index)
  }

  claim every other: Turn {
    every index: Int {
      other == to or times_held(rows, other, index) == times_held(old rows, other, index)
    }
  }

  rows = rows.map(row => row.with_item(to, row.at(from)))
}

// Pairs an item that only the first answer has with one that only the second has. The old server
// replaced it, and so the new server is expected to have something there too.
fn pair_replaced(edit rows: List<Row>, first_size: Size) {
  proved require follows_first(rows, first_size), every row in rows { row.new is none }
  claim follows_first(rows, first_size),
    pairs_all_it_can(rows),
    every row in rows { row.new is none }
  claim holds_each_once(rows, :first, first_size)
  claim every index: Int {
    rows.count(row => row.second is some(held) and held == index)
      == (old rows).count(row => row.second is some(held) and held == index)
  }

  unpaired = rows.split_off(first_size)
  var at = 0
  for row in unpaired {
    // No row before `at` is free, so a new row is only added once they're all filled.
    invariant every filled in 0..at { rows[filled].second is not none }

    while at < first_size and rows[at].second is not none { at += 1 }

    if at < first_size { rows[at].second = row.second } else { rows.push(row) }
  }
}

fn Row.with_item(self, turn: Turn, index: Size?) -> Row {
  match turn {
    :first => Row { ..self, first: index }
    :new => Row { ..self, new: index }
    :second => Row { ..self, second: index }
  }
}

// Among items with the same key, the most alike are paired first.
fn choose_for_second(first: [Label], new: [Label], second: [Label], has_keys: Bool) -> List<Size?> {
  var choices = Choices(items: second.size, rows: first.size)
  var offers = List<Offer>()
  for row, label in first { offers.push(Offer { row, label }) }
  choices.pair_alike(offers, second)
  if has_keys { choices.make_room(offers, second, new) }
  take choices.rows
}

fn choose_for_new(rows: [Row], first: [Label], new: [Label], second: [Label]) -> List<Size?> {
  var offers = List<Offer>(), from_second = List<(Size, Size)>(), replaced = List<Offer>()
  for at, row in rows {
    if row.first is some(index) { offers.push(Offer { row: at, label: first[index] }) }
    if row.second is some(index) { from_second.push((index, at)) }
    if row.first is some(a) and row.second is some(b) and first[a].key != second[b].key {
      replaced.push(Offer { row: at, label: first[a] })
    }
  }

  for (index, row) in from_second.sorted() { offers.push(Offer { row, label: second[index] }) }

  var choices = Choices(items: new.size, rows: rows.size)
  choices.pair_alike(offers, new)

  // Only an unknown item may stand for a replaced one. An extra copy of a known one is a
  // difference.
  known = Set.of(offers.map(offer => offer.label.key[..]))
  choices.pair_in_order(replaced, index => not known.has(new[index].key))
  take choices.rows
}

type Offer { row: Size, label: read Label }

// `rows` has the row that's been chosen for each item, and `is_taken` is by row.
type Choices { rows: List<Size?>, is_taken: List<Bool> }

fn Choices.new(items: Size, rows: Size) -> Choices {
  Choices { rows: List.filled(items, none), is_taken: List.filled(rows, false) }
}

fn Choices.pair_alike(edit self, offers: [Offer], items: [Label]) {
  @pair_by(offers, items, label => label.identity())
  @pair_by(offers, items, label => label.likeness[..])
  @pair_by(offers, items, label => label.key[..])
}

// The old items that are left over will be paired in order, and each pair has room for one new
// item. If the new list has both of a pair, this pairs those that it has with those that it lacks.
fn Choices.make_room(edit self, offers: [Offer], items: [Label], new: [Label]) {
  dropped = offers.filter(offer => not @is_taken[offer.row])
  added = List.filled_by(items.size, index => index).filter(index => @rows[index] is none)
  if dropped.is_empty() or added.is_empty() { return }

  in_new = Set.of(new.map(label => label.key[..]))
  may_be_crowded = any at in 0..min(dropped.size, added.size) {
    in_new.has(dropped[at].label.key) and in_new.has(items[added[at]].key)
  }

  if not may_be_crowded { return }

  // Items may share a key, so this tries which of them the new ones take if each has its own row.
  var trial = Choices(items: new.size, rows: offers.size + items.size)
  trial.pair_alike(
    offers + List.filled_by(items.size, index => Offer {
      row: @rows[index] else offers.size + index,
      label: items[index],
    }),
    new,
  )

  for is_full in [true, false] {
    @pair_in_order(
      dropped.filter(offer => trial.is_taken[offer.row] == is_full),
      index => trial.is_taken[offers.size + index] != is_full,
    )
  }
}

// Gives each item that has no row yet the first free one whose label is the same in this part.
fn Choices.pair_by<K: Key + Copy>(
  edit self,
  offers: [Offer],
  items: [Label],
  part_of: fn(Label) -> K,
) {
  var queues = Map<K, List<Size>>()
  for offer in reverse offers {
    if not @is_taken[offer.row] {
      queues.get_or_insert(part_of(offer.label), []).push(offer.row)
    }
  }

  for index, label in items {
    if @rows[index] is not none { continue }
    edit queue = queues.get(part_of(label)) else continue
    @take_next(index, edit queue)
  }
}

// Gives each item that has no row yet, and that `may_take` one, the first that's free.
fn Choices.pair_in_order(edit self, offers: [Offer], may_take: fn(Size) -> Bool) {
  var queue = offers.reversed().map(offer => offer.row)
  for index in 0..@rows.size {
    if @rows[index] is none and may_take(index) { @take_next(index, edit queue) }
  }
}

// `queue` has rows, with the next one last.
fn Choices.take_next(edit self, index: Size, edit queue: List<Size>) {
  while queue.pop() is some(row) {
    if @is_taken[row] { continue }
    @is_taken[row] = true
    @rows[index] = row
    return
  }
}
