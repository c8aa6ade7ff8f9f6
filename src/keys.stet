// Chooses what identifies the items of a list.
import ./order
import ./pairing { Label }
import ./path { Names }
import ./steady_parts { SteadyParts, digest }
import ./three { Three, Turn }
import ./value { Value }

pub type Key = fields(List<Names>) | steady(SteadyParts)

// This is for a list that has no declared key. Every item has each of `ids`, the best one first.
// Returns none if the items are to be paired by position.
pub fn choose(first: [Value], second: [Value], ids: [Names], is_unordered: Bool) -> Key? {
  if ids.first_where(id => ids_last(first, second, id)) is some(id) { return :fields([id]) }
  if is_unordered { return :steady(steady_parts.learn(first, second)) }
  if first == second { return none }

  // If the old server moves its items about, then by position every value would seem to vary, and
  // anything at all would pass for noise.
  parts = steady_parts.learn(first, second)
  has_moves = shows_moves(first, second, item => parts.digest_of(item))
    or shows_moves(first, second, item => digest(item))

  // Digests don't see an item give way to one that has the same things in another order.
  if has_moves or has_insertion(first, second) or has_insertion(second, first) {
    :steady(parts)
  } else {
    none
  }
}

// `longer` is `shorter` with items added, and not only at the end.
fn has_insertion(shorter: [Value], longer: [Value]) -> Bool {
  shorter.size < longer.size
    and shorter != longer[..shorter.size]
    and order.is_subsequence(shorter, longer)
}

pub fn all_have_ids(lists: Three<[Value]>, id: Names) -> Bool {
  Turn.all.all(turn => lists.at(turn).all(item => field_of(item, id) is some(:scalar(_, _))))
}

// An id that's made up afresh for each answer identifies nothing.
fn ids_last(first: [Value], second: [Value], id: Names) -> Bool {
  if first.is_empty() or second.is_empty() { return true }
  in_first = Set.of(first.map(item => key_part(field_of(item, id))))
  second.any(item => in_first.has(key_part(field_of(item, id))))
}

// Returns whether the lists share more items than they have in the same places.
fn shows_moves(first: [Value], second: [Value], known_by: fn(Value) -> u64) -> Bool {
  (in_first, in_second) = (first.map(item => known_by(item)), second.map(item => known_by(item)))
  var in_place = 0
  for at, key in in_first {
    if in_second.get(at) == key { in_place += 1 }
  }

  shared_count(in_first, in_second) > in_place
}

// Counts the keys that both lists have, with their duplicates.
fn shared_count(first: [u64], second: [u64]) -> Int {
  var unused = Map<u64, Int>(), count = 0
  for key in first { unused.increment(key) }
  for key in second {
    if edit unused.get(key) is some(left) and left > 0 {
      left -= 1
      count += 1
    }
  }

  count
}

// Items that share a key, and have noise in them, are told apart by what holds steady.
pub fn Key.tiebreak(self, first: [Value], second: [Value]) -> SteadyParts? {
  if self is not :fields(_) or first == second { return none }
  if Set.of(@texts(first)).size == first.size and Set.of(@texts(second)).size == second.size {
    return none
  }

  steady_parts.learn(first, second)
}

// The key and the likeness are those of `stand_in`, which is the item itself if nothing is allowed.
pub fn Key.label(self, item: Value, stand_in: Value, tiebreak: SteadyParts?) -> Label {
  key = @text(stand_in)
  likeness = if tiebreak is some(parts) {
    "{key} {parts.digest_of(stand_in)}"
  } else {
    "{digest(stand_in)}"
  }

  Label { key, likeness, content: item.show() }
}

fn Key.texts(self, items: [Value]) -> List<Text> { items.map(item => @text(item)) }

pub fn Key.text(self, item: Value) -> Text {
  match self {
    :fields(fields) => key_of(item, fields)
    :steady(parts) => "{parts.digest_of(item)}"
  }
}

// Returns a text such as id=7.
fn key_of(item: Value, fields: [Names]) -> Text {
  fields.map(field => "{field.join(".")}={key_part(field_of(item, field))}").join(",")
}

// The quotes are left off, so that if an id has changed from 7 to "7", the items are still paired
// and that's the difference that is reported.
fn key_part(part: read Value?) -> Text {
  match part {
    none => "(none)"
    some(:scalar(:string, quoted)) => quoted[1..quoted.size - 1]
    some(other) => other.show()
  }
}

fn field_of(item: Value, names: [Text]) -> read Value? {
  [name, ..] = names else return item
  :object(members) = item else return none
  field_of(try value.member(members, name), names[1..])
}
