// Chooses what identifies the items of a list.
import xxh
import ./pairing { Label }
import ./value { Value }

pub type Key =
  | position
  | content  // the whole item
  | fields(List<Field>)
  | steady_fields(List<Field>)  // those that the old server's two answers mostly agree on

// The names that lead to a field from an item, as in owner.id.
pub type Field = List<Text>

// This is for a list that has no declared key.
pub fn choose(first: [Value], new: [Value], second: [Value], is_unordered: Bool) -> Key {
  if have_lasting_ids(first, new, second) { return :fields([["id"]]) }
  if is_unordered { return learn(first, second) }
  if first == second { return :position }

  // If the old server moves its items about, then by position every value would seem to vary, and
  // anything at all would pass for noise.
  learned = learn(first, second)
  if have_moved(learned.texts(first), learned.texts(second)) { learned } else { :position }
}

// An id that's made up afresh for each answer identifies nothing.
fn have_lasting_ids(first: [Value], new: [Value], second: [Value]) -> Bool {
  if not [first, new, second].all(items => items.all(item => has_id(item))) { return false }
  first.is_empty() or second.is_empty() or shared_values(first, second, ["id"]) > 0
}

fn has_id(item: Value) -> Bool { field_of(item, ["id"]) is some(:scalar(_, _)) }

fn learn(first: [Value], second: [Value]) -> Key {
  some(:object(members)) = first.first() else return :content
  var steady = List<Field>()
  for member in members {
    field: Field = [member.name]
    if all_have(first, field)
        and all_have(second, field)
        and 2 * shared_values(first, second, field) > min(first.size, second.size) {
      steady.push(field)
    }
  }

  if steady.is_empty() { :content } else { :steady_fields(steady) }
}

fn have_moved(first: [Text], second: [Text]) -> Bool {
  var in_place = 0
  for at, key in first {
    if second.get(at) == key { in_place += 1 }
  }

  shared_count(first, second) > in_place
}

fn all_have(items: [Value], field: Field) -> Bool {
  items.all(item => field_of(item, field) is not none)
}

fn shared_values(first: [Value], second: [Value], field: Field) -> Int {
  shared_count(
    first.map(item => key_part(field_of(item, field))),
    second.map(item => key_part(field_of(item, field))),
  )
}

// Counts the texts that both lists have, with their duplicates.
fn shared_count(first: [Text], second: [Text]) -> Int {
  var unused = Map<Str, Int>(), count = 0
  for text in first { unused.increment(text) }
  for text in second {
    if edit unused.get(text) is some(left) and left > 0 {
      left -= 1
      count += 1
    }
  }

  count
}

pub fn Key.labels(self, items: [Value]) -> List<Label> {
  claim result.size == items.size

  if self is :position {
    return items.map(_ => Label { key: "", likeness: "", content: "" })
  }

  items.map(item => Label { key: @text(item), likeness: "{digest(item)}", content: item.show() })
}

fn Key.texts(self, items: [Value]) -> List<Text> { items.map(item => @text(item)) }

// Items that have the same key are paired in order, so by position they all have the same one.
fn Key.text(self, item: Value) -> Text {
  match self {
    :position => ""
    :content => "{digest(item)}"
    :fields(fields) => key_of(item, fields)
    :steady_fields(fields) =>
      "{fields.map(field => field_of(item, field).map(part => digest(part)) else 0)}"
  }
}

// A hash that leaves out the order of any list inside, since that mayn't matter, and is checked
// later if it does. A collision only pairs two items that are then found to differ.
fn digest(item: Value) -> u64 {
  var sum = xxh.xxh64(value.kind_of(item).label())
  match item {
    :scalar(_, spelling) => return xxh.xxh64(spelling)
    :line(bytes) => return xxh.xxh64(bytes)
    :list(_, items) => for inner in items { sum +%= digest(inner) }
    :object(members) => for member in members {
      sum +%= xxh.xxh64(member.name, digest(member.value))
    }
  }

  xxh.xxh64(sum.le_bytes())
}

// Returns a text such as id=7.
fn key_of(item: Value, fields: [Field]) -> Text {
  fields.map(field => "{field.join(".")}={key_part(field_of(item, field))}").join(",")
}

// The quotes are left off, so that if an id has changed from 7 to "7", the items are still paired
// and that's the difference that is reported.
fn key_part(part: read Value?) -> Text {
  match part {
    none => "(none)"
    some(:scalar(:string, quoted)) => quoted[1..quoted.size - 1]
    some(other) => other.show()
  }
}

fn field_of(item: Value, names: [Text]) -> read Value? {
  [name, ..] = names else return item
  :object(members) = item else return none
  field_of(try value.member(members, name), names[1..])
}
