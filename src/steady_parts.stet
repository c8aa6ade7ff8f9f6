// Learns which parts of a list's items say which item is which, from the old server's two answers.
// Places and values are both hashed. A collision can only spoil the guess.
import xxh
import ./three { OldTurn, Olds }
import ./value { Value }
import ./words

// A column is one place within an item, across all the items that have it.
pub type SteadyParts { columns: Set<u64> }

// Looks for the columns by which the most items can be told apart and found in both answers. One
// that varies in some items, such as a flag or a stock level, parts those from their counterparts.
pub fn learn(first: [Value], second: [Value]) -> SteadyParts {
  columns = ranked(columns_of(first, second))
  var keys = Keys.new(first.size, second.size)

  // A lone item needs no column to tell it from the rest of its list, but the other list does.
  has_lone_item = min(first.size, second.size) == 1 and first.size != second.size
  for column in columns {
    is_essential = has_lone_item or column.is_essential(first.size + second.size)
    if keys.are_unique() and not is_essential { continue }
    gain = keys.toggle(column)
    if gain < 0 or (gain == 0 and not is_essential) { _ = keys.toggle(column) }
  }

  // Noise may have helped at first, and be in the way now that better columns have been added.
  for _ in 0..max_second_looks {
    if keys.are_unique() { break }
    before = keys.hashes.in_both
    for column in columns {
      if keys.toggle(column) <= 0 { _ = keys.toggle(column) }
    }

    if keys.hashes.in_both == before { break }
  }

  SteadyParts { columns: take keys.columns }
}

const max_second_looks = 3

// An item that has no steady part is known by all of it.
pub fn SteadyParts.digest_of(self, item: Value) -> u64 {
  var sum: u64? = none
  for part in parts_of(item) {
    if @columns.has(part.column) { sum = (sum else 0) +% part.digest }
  }

  sum else digest(item)
}

// A hash that leaves out the order of any list inside, since that mayn't matter, and is checked
// later if it does.
pub fn digest(item: Value) -> u64 {
  var sum = xxh.xxh64(value.kind_of(item).label())
  match item {
    :scalar(_, spelling) => return xxh.xxh64(spelling)
    :line(bytes) => return xxh.xxh64(bytes)
    :list(_, items) => for inner in items { sum +%= digest(inner) }
    :object(members) => for member in members {
      sum +%= xxh.xxh64(member.name, digest(member.value))
    }
  }

  xxh.xxh64(sum.le_bytes())
}

// A field is reached by names alone, unlike a cell of a row or a word of a line.
type Part { column: u64, is_field: Bool, digest: u64 }

// A row or a line is told by how it begins, so a huge one needn't have a column for each part.
const max_positions = 200

fn parts_of(item: Value) -> List<Part> {
  var parts = List<Part>()
  add_parts(edit parts, item, 0, is_field: true)
  parts
}

fn add_parts(edit parts: List<Part>, given: Value, column: u64, is_field: Bool) {
  match given {
    :object(members) => for member in members {
      add_parts(edit parts, member.value, xxh.xxh64(member.name, column), is_field)
    }
    :line(bytes) => add_words(edit parts, bytes)
    :scalar(_, _) | :list(_, _) =>
      parts.push(Part { column, is_field, digest: xxh.xxh64(digest(given).le_bytes(), column) })
  }

  if is_field and given is :list(_, items) {
    for at, item in items.first_items(max_positions) {
      add_parts(edit parts, item, xxh.xxh64("[{at}]", column), is_field: false)
    }
  }
}

// A word's column is the marks that come before it.
fn add_words(edit parts: List<Part>, line: [u8]) {
  var column: u64 = 0
  for piece in words.first_pieces(line, max_positions) {
    hash = xxh.xxh64(piece, column)
    if words.is_word(piece) {
      parts.push(Part { column, is_field: false, digest: hash })
    } else {
      column = hash
    }
  }
}

type Column { id: u64, is_field: Bool, entries: Olds<List<Entry>> = Olds { first: [], second: [] } }
type Entry { item: Size, digest: u64 }

// A steady field that every item has is part of what an item is. Any other column only counts if
// it's needed, since a cell may be in a list whose order doesn't matter.
fn Column.is_essential(self, item_count: Int) -> Bool {
  @is_field and @entries.first.size + @entries.second.size == item_count
}

fn columns_of(first: [Value], second: [Value]) -> Map<u64, Column> {
  var columns = Map<u64, Column>()
  for turn in three.old_turns {
    for item, given in (if turn is :first { first } else { second }) {
      for part in parts_of(given) {
        edit column =
          columns.get_or_insert(part.column, Column { id: part.column, is_field: part.is_field })
        column.entries.at(turn).push(Entry { item, digest: part.digest })
      }
    }
  }

  columns
}

// Keeps the columns that have mostly the same values in both answers. The steadiest come first,
// then those that tell the most items apart, and then those that stayed in place, so that no move
// is made up.
fn ranked(take columns: Map<u64, Column>) -> List<Column> {
  var scored = List<((Int, Int, Int), Column)>()
  for _, column in take columns {
    var hashes = HashCounts {}, in_place = 0
    for turn in three.old_turns {
      for entry in column.entries.at(turn) { hashes.add(turn, entry.digest, 1) }
    }

    for at, entry in column.entries.first {
      if column.entries.second.get(at) == entry { in_place += 1 }
    }

    pairs = hashes.pairs()
    unpaired = min(column.entries.first.size, column.entries.second.size) - pairs
    if unpaired < pairs {
      scored.push(((unpaired, -hashes.in_both, -in_place), column))
    }
  }

  scored.sort_by(it => it.0)
  scored.map(it => it.1)
}

// How often each answer has each hash, and how many different hashes they both have.
type HashCounts { counts: Map<u64, Olds<Int>> = Map(), in_both: Int = 0 }

fn HashCounts.add(edit self, turn: OldTurn, hash: u64, change: Int) {
  edit counts = @counts.get_or_insert(hash, Olds { first: 0, second: 0 })
  if min(counts.first, counts.second) > 0 { @in_both -= 1 }
  counts.at(turn) += change
  if min(counts.first, counts.second) > 0 { @in_both += 1 }
  if counts.first == 0 and counts.second == 0 { _ = @counts.swap_remove(hash) }
}

fn HashCounts.pairs(self) -> Int {
  @counts.values().sum(counts => min(counts.first, counts.second))
}

// Each item's key, which is the sum of its parts in `columns`.
type Keys { columns: Set<u64> = Set(), sums: Olds<List<u64>>, hashes: HashCounts }

fn Keys.new(first_size: Size, second_size: Size) -> Keys {
  var hashes = HashCounts {}
  hashes.add(:first, 0, first_size)
  hashes.add(:second, 0, second_size)
  Keys {
    sums: Olds { first: List.filled(first_size, 0), second: List.filled(second_size, 0) },
    hashes,
  }
}

// Every item of the shorter list has a key of its own, which the other list has too.
fn Keys.are_unique(self) -> Bool { @hashes.in_both == min(@sums.first.size, @sums.second.size) }

// Adds the column, or takes it out if it's there. Returns how many more keys both answers now have.
fn Keys.toggle(edit self, column: Column) -> Int {
  (before, was_there) = (@hashes.in_both, @columns.has(column.id))
  if was_there { _ = @columns.swap_remove(column.id) } else { _ = @columns.add(column.id) }
  for turn in three.old_turns {
    for entry in column.entries.at(turn) {
      edit sum = @sums.at(turn)[entry.item]
      @hashes.add(turn, sum, -1)
      sum = if was_there { sum -% entry.digest } else { sum +% entry.digest }
      @hashes.add(turn, sum, 1)
    }
  }

  @hashes.in_both - before
}
