// Lines up the items of three lists. Each item gets a row, which it shares with its counterparts.

// `key` says which thing an item is, and `content` is all of it. Items have the same `likeness` if
// they only differ in the order of lists inside them.
pub data Label { key: Text, likeness: Text, content: Text }

// An item's position in each list, or none where it has no counterpart.
pub data Row { first: Size? = none, new: Size? = none, second: Size? = none }

type Column = first | new | second

table Row.at(self, column: Column) -> Size? {
  _ | :first  => @first
  _ | :new    => @new
  _ | :second => @second
}

pub fn pair(first: [Label], new: [Label], second: [Label]) -> List<Row> {
  // Every item is in exactly one row, so no duplicate is dropped and none stands in for two.
  claim holds_each_once(result, :first, first.size)
  claim holds_each_once(result, :new, new.size)
  claim holds_each_once(result, :second, second.size)
  claim follows_first(result, first.size)

  var rows = List<Row>()
  for index in 0..first.size { rows.push(Row { first: index }) }

  second_choices = choose_for_second(first, second)
  seat(edit rows, :second, second.size, index => second_choices[index])

  new_choices = choose_for_new(rows, first, new, second)
  seat(edit rows, :new, new.size, index => new_choices[index])
  rows
}

// The rows begin with the items of the first list, in order.
pub spec fn follows_first(rows: [Row], size: Int) -> Bool {
  size <= rows.size and every at, row in rows {
    if at < size { row.first is some(index) and index == at } else { row.first is none }
  }
}

spec fn holds_each_once(rows: [Row], column: Column, size: Int) -> Bool {
  every index: Int {
    rows.count(row => row.at(column) is some(held) and held == index)
      == if 0 <= index < size { 1 } else { 0 }
  }
}

// Puts each item in the row that was chosen for it, or else in a new one. However the rows were
// chosen, no item is lost.
fn seat(edit rows: List<Row>, column: Column, size: Size, choice: fn(Size) -> Size?) {
  proved require holds_each_once(rows, column, 0)
  claim holds_each_once(rows, column, size)
  claim every other: Column {
    every index: Int {
      other == column
        or rows.count(row => row.at(other) is some(held) and held == index)
          == (old rows).count(row => row.at(other) is some(held) and held == index)
    }
  }

  claim every count: Size {
    if column != :first and follows_first(old rows, count) { follows_first(rows, count) }
  }

  for index in 0..size {
    if choice(index) is some(at) and rows[at].at(column) is none {
      rows[at] = rows[at].with_item(column, index)
    } else {
      rows.push(Row {}.with_item(column, index))
    }
  }
}

fn Row.with_item(self, column: Column, index: Size) -> Row {
  match column {
    :first => Row { ..self, first: index }
    :new => Row { ..self, new: index }
    :second => Row { ..self, second: index }
  }
}

// Among items with the same key, the most alike are paired first. Then an item that only the first
// answer has is paired with one that only the second has: the old server replaced it, and so the
// new server is expected to have something there too.
fn choose_for_second(first: [Label], second: [Label]) -> List<Size?> {
  var choices = Choices(items: second.size, rows: first.size)
  var offers = List<Offer>()
  for row, label in first { offers.push(Offer { row, label }) }
  choices.pair_alike(offers, second)
  choices.pair_by(offers, _ => "", _ => "")
  take choices.rows
}

fn choose_for_new(rows: [Row], first: [Label], new: [Label], second: [Label]) -> List<Size?> {
  var offers = List<Offer>(), from_second = List<(Size, Size)>(), replaced = List<Offer>()
  for at, row in rows {
    if row.first is some(index) { offers.push(Offer { row: at, label: first[index] }) }
    if row.second is some(index) { from_second.push((index, at)) }
    if row.first is some(a) and row.second is some(b) and first[a].key != second[b].key {
      replaced.push(Offer { row: at, label: first[a] })
    }
  }

  for (index, row) in from_second.sorted() { offers.push(Offer { row, label: second[index] }) }

  var choices = Choices(items: new.size, rows: rows.size)
  choices.pair_alike(offers, new)

  // Only an unknown item may stand for a replaced one. An extra copy of a known one is a
  // difference.
  known = Set.of(offers.map(offer => offer.label.key[..]))
  choices.pair_by(replaced, _ => "", index => if known.has(new[index].key) { none } else { "" })
  take choices.rows
}

type Offer { row: Size, label: read Label }

// `rows` has the row that's been chosen for each item, and `is_taken` is by row.
type Choices { rows: List<Size?>, is_taken: List<Bool> }

fn Choices.new(items: Size, rows: Size) -> Choices {
  Choices { rows: List.filled(items, none), is_taken: List.filled(rows, false) }
}

fn Choices.pair_alike(edit self, offers: [Offer], items: [Label]) {
  @pair_by(offers, label => label.content, index => items[index].content)
  @pair_by(offers, label => label.likeness, index => items[index].likeness)
  @pair_by(offers, label => label.key, index => items[index].key)
}

// Gives each item that has no row yet the first free one that offers what it wants.
fn Choices.pair_by(
  edit self,
  offers: [Offer],
  offered: fn(Label) -> Str,
  wanted: fn(Size) -> Str?,
) {
  var queues = Map<Str, List<Size>>()
  for offer in reverse offers {
    if not @is_taken[offer.row] {
      queues.get_or_insert(offered(offer.label), []).push(offer.row)
    }
  }

  for index in 0..@rows.size {
    if @rows[index] is not none { continue }
    edit queue = queues.get(wanted(index) else continue) else continue
    while queue.pop() is some(row) {
      if @is_taken[row] { continue }
      @is_taken[row] = true
      @rows[index] = row
      break
    }
  }
}
