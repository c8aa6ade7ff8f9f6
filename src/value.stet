// The parts of an answer, in a form where `==` means "says the same thing". The order of an
// object's members, whitespace, and how a number or a string is spelled are all gone.
import codec
import json
import sha256

part proofs/value

pub type Value =
  | scalar(ScalarKind, spelling: Text)
  | line(List<u8>)  // of a body that isn't JSON, kept as it came so that its words can be compared
  | list(ListKind, items: List<Value>)
  | object(members: Members)

// They're sorted by name, and no name comes twice.
pub type Members = List<Member> where every at in 1..it.size { it[at - 1].name < it[at].name }

pub data Member { name: Text, value: Value }

// What sort of thing is at a place. Noise can excuse another value of the same kind, but never
// another kind.
pub type Kind =
  | absent
  | null
  | boolean
  | number
  | string
  | array
  | object
  | repeated  // the values of a name that's given more than once
  | lines     // a body that's text but not JSON
  | line
  | binary       // a body that's neither
  | bytes        // a header that isn't UTF-8
  | status(u16)  // Each status is a kind of its own, so that no third one passes for noise.

pub type ListKind = Kind where it is :array | :repeated | :lines
pub type ScalarKind = Kind where it is not (:absent | :array | :repeated | :lines | :line | :object)

pub table Kind.label(self) -> Text {
  :absent           => "nothing"
  :null             => "null"
  :boolean          => "a boolean"
  :number           => "a number"
  :string           => "a string"
  :array            => "a list"
  :object           => "an object"
  :repeated         => "a repeated name"
  :lines            => "plain text"
  :line             => "a line"
  :binary or :bytes => "binary data"
  :status(code)     => "{code}"
}

pub fn kind_of(value: read Value?) -> Kind {
  match value {
    none => :absent
    some(:scalar(kind, _)) => kind
    some(:list(kind, _)) => kind
    some(:line(_)) => :line
    some(:object(_)) => :object
  }
}

pub fn string(text: Str) -> Value { :scalar(:string, json.quote(text)) }

pub fn fingerprint(bytes: [u8]) -> Text {
  "<{bytes.size.with_noun("byte", "bytes")}, SHA-256 {codec.hex(sha256.sha256(bytes))}>"
}

// If several members have the same name, all their values are kept.
pub fn object(take given: List<Member>) -> Value {
  claim result is :object(members) and gathers(members, old given)

  given.sort_by(it => it.name[..])
  are_distinct = every at in 1..given.size { given[at - 1].name != given[at].name }
  if are_distinct {
    proof distinct_names_are_gathered(given)
    proof order_is_ignored(given, given, old given)
    return :object(given)
  }

  runs = given.chunks_by(it => it.name)
  merged = runs.map(namesakes => merge(namesakes))
  proof runs_are_namesakes(given)
  prove identical(runs, given.chunks_by(it => it.name))

  prove every at, it in merged { stands_for(it.value, values_named(given, it.name)) } by {
    prove runs[at] == given.filter(other => other.name == it.name)
  }

  prove gathers(merged, given)
  :object(merged)
}

fn merge(namesakes: [Member]) -> Member {
  require not namesakes.is_empty()
  claim result.name == namesakes[0].name
  claim stands_for(result.value, namesakes.map(it => it.value))

  if namesakes is [only] { return only }
  Member { name: namesakes[0].name, value: :list(:repeated, namesakes.map(it => it.value)) }
}

// Each name that was given has a member, which stands for all its values, and there are no others.
pub spec fn gathers(members: [Member], given: [Member]) -> Bool {
  has_all = every was in given {
    any it in members { it.name == was.name }
  }

  has_all and every it in members { stands_for(it.value, values_named(given, it.name)) }
}

pub spec fn stands_for(kept: Value, values: [Value]) -> Bool {
  if values.size == 1 { return kept == values[0] }
  values.size > 1 and kept is :list(:repeated, items) and is_permutation(items, values)
}

pub spec fn values_named(given: [Member], name: Str) -> [Value] {
  given.filter(it => it.name == name).map(it => it.value)
}

// What `member` finds, by looking at every member.
pub spec fn field(members: [Member], name: Str) -> Value? {
  members.first_where(it => it.name == name)?.value
}

// Follows names through objects, as in body.user.mail.
pub spec fn value_at(given: Value, names: [Text]) -> Value? {
  decreases names.size

  if names.is_empty() { return given }
  :object(members) = given else return none
  value_at(try field(members, names[0]), names[1..])
}

pub fn member(members: Members, name: Str) -> read Value? {
  claim result == field(members, name)

  found = try members.get(members.partition_point(it => it.name < name))
  if found.name == name { found.value } else { none }
}

// Every walk over a Value is recursive, so its depth has to fit on the stack.
const max_json_depth = 1000

// Returns none if `source` isn't JSON, or if reading it would lose something.
pub fn from_json(source: [u8]) -> Value? {
  options = json.Options { max_depth: max_json_depth, allow_duplicates: true }
  document = json.parse_with(source, options) catch _ { return none }
  from_node(document.root())
}

// The JSON reader turns every half of a surrogate pair into this, which would make them all equal.
const replacement = "\u{fffd}"

fn from_node(node: json.Node) -> Value? {
  match node.value() {
    :missing | :raw => none
    :null => :scalar(:null, "null")
    :bool(truth) => :scalar(:boolean, "{truth}")
    :number(digits) => :scalar(:number, try normalized(digits))
    :text(text) if text.contains(replacement) => :scalar(:string, try normalized(node.json()))
    :text(text) => string(text)
    :list(nodes) => {
      var items = List<Value>()
      for item in nodes { items.push(try from_node(item)) }
      :list(:array, items)
    }
    :object(entries) => {
      var members = List<Member>()
      for entry in entries {
        members.push(Member { name: entry.name, value: try from_node(entry.value) })
      }

      has_odd_name = members.any(it => it.name.contains(replacement))
      if has_odd_name and json.has_lone_surrogate(node.json()) { return none }
      object(members)
    }
  }
}

fn normalized(source: Str) -> Text? {
  json.normalize(source) catch _ { none }
}

// Writes the value on one line, as JSON where it can. Equal values are written alike.
pub fn Value.show(self) -> Text {
  var out = ""
  @write(edit out)
  out
}

// Returns where `show` writes what follows `start`, which is the first part of a line.
pub fn shown_offset(start: [u8]) -> Size { quoted(start).size - 1 }

// Writes a line as a JSON string, except that a byte that isn't UTF-8 is written as in \xe9.
fn quoted(line: [u8]) -> Text {
  var out = "\"", start = 0
  loop {
    rest = line[start..]
    valid_size = rest.find_invalid_utf8() else rest.size
    valid = json.quote(rest[..valid_size].utf8_lossy())
    out.add(valid[1..valid.size - 1])
    invalid = rest.get(valid_size) else return out + "\""
    out.add("\\x{Int(invalid).hex(2)}")
    start += valid_size + 1
  }
}

fn Value.write(self, edit out: Text) {
  match self {
    :scalar(_, spelling) => out.add(spelling)
    :line(bytes) => out.add(quoted(bytes))
    :list(kind, items) => {
      if kind is :repeated { out.add("repeated ") }
      out.push('[')
      for index, item in items {
        if index > 0 { out.push(',') }
        item.write(edit out)
      }

      out.push(']')
    }
    :object(members) => {
      out.push('{')
      for index, it in members {
        if index > 0 { out.push(',') }
        out.add("{json.quote(it.name)}:")
        it.value.write(edit out)
      }

      out.push('}')
    }
  }
}
