// Where a value is in an answer, as the steps that lead to it.
import json

pub type Step =
  | field(Text)
  | index(Size)
  | key(Text)
  | some_item  // of a list, with no saying which

// The names that lead from an object to a field, as in address.city.
pub type Names = List<Text> where it.size > 0

// Rules can't tell the items of a list apart. So for them a place is just names, with none for an
// item.
pub spec fn place_of(steps: [Step]) -> [Text?] { steps.map(step => name_of(step)) }

pub spec fn name_of(step: Step) -> Text? {
  if step is :field(name) { name } else { none }
}

// The place that `names` lead to from `place`.
pub spec fn below(place: [Text?], names: [Text]) -> [Text?] {
  decreases names.size

  if names.is_empty() { place } else { below(place + [names[0]], names[1..]) }
}

// A name that has only these needs no quotes.
const plain_name =
  ascii_set_where(c => c is 'a'..='z' | 'A'..='Z' | '0'..='9' | '_' | '-' | '$' | '@')

// Names one value, as in body.items[3].price or body.items[id=7].price.
pub fn exact(steps: [Step]) -> Text {
  var out = ""
  for step in steps {
    match step {
      :field(name) => add_name(edit out, name)
      :index(index) => out.add("[{index}]")
      :key(key) => out.add("[{key}]")
      :some_item => out.add("[]")
    }
  }

  out
}

// Names all the values that play the same part, as in body.items[].price.
pub fn general(steps: [Step]) -> Text {
  var out = ""
  for step in steps {
    match step {
      :field(name) if is_id(name) => out.add(".*")
      :field(name) => add_name(edit out, name)
      :index(_) | :key(_) | :some_item => out.add("[]")
    }
  }

  out
}

fn add_name(edit out: Text, name: Str) {
  if not out.is_empty() { out.push('.') }
  is_plain = not name.is_empty() and name.bytes.all(byte => plain_name.has(byte))
  if is_plain { out.add(name) } else { out.add(json.quote(name)) }
}

// Objects are often tables whose names are numbers or UUIDs.
fn is_id(name: Str) -> Bool {
  if name.is_empty() { return false }
  if name.bytes.all(byte => byte.is_digit()) { return true }
  name.split('-').map(part => part.size) == [8, 4, 4, 4, 12]
    and name.bytes.all(byte => byte == '-' or byte.to_digit(16) is not none)
}

test "a path is written exactly, or with its positions and ids left out" {
  steps: List<Step> = [:field("body"), :field("17"), :field("a.b"), :index(2), :field("e2e")]
  expect exact(steps) == `body.17."a.b"[2].e2e`
  expect general(steps) == `body.*."a.b"[].e2e`
  expect general([:field("body"), :field("123e4567-e89b-12d3-a456-426614174000")]) == "body.*"
}
