// Draws a service's fields, with renames, moves, ignores, allows, keys and noise all at once. The
// model writes the rules file and the three answers, so it knows which value is which, and the
// program has to find that out.
import random
import web
import ./answer
import ./outcome
import ./samples
import ./servers { Replies }
import ./three { Three }

// Fields are named by their positions, so the same names recur at every depth.
type Field { is_renamed: Bool, depth: Depth, is_ignored: Bool, shape: Shape }

// How many objects, each named m, the new server has put around a field.
type Depth = Int where 0 <= it <= 2
type Fields = List<Field> where it.size <= 3
type Shape = single | object(Fields) | list(Fields, has_renamed_key: Bool, is_unordered: Bool)

// What each answer has at one place, as JSON.
type Texts = Three<List<Text>>

fn no_texts() -> Texts { Three { first: [], new: [], second: [] } }

// `is_compared` is false inside a field that's ignored.
type Place { exact: Text, general: Text, is_compared: Bool = true }

fn Place.then(self, exact: Str, general: Str) -> Place {
  Place { ..self, exact: @exact + exact, general: @general + general }
}

type Allows { within_one: Bool, null_left_out: Bool }

fn Allows.lets(self, one: Str, other: Str) -> Bool {
  pair = [one, other].sorted()
  (@within_one and pair is ["0", "1"] | ["1", "2"]) or (@null_left_out and pair is ["", "null"])
}

type Model {
  rng: random.Rng,
  declared: Set<Text> = Set(),
  differing: List<Text> = [],
  noisy: Set<Text> = Set(),
  allowed: Set<Text> = Set(),
  // Whether to allow changes at all, and if so, which at each general path.
  has_allows: Bool,
  allows: Map<Text, Allows> = Map(),
}

fn Model.expect_difference(edit self, place: Place) {
  if place.is_compared { @differing.push(place.exact) }
}

fn Model.members(edit self, fields: [Field], place: Place) -> Texts {
  var members = no_texts(), new_by_depth: [List<Text>; 3] = [[], [], []]
  for at, field in fields {
    (old_name, name) = ("f{at}", if field.is_renamed { "g{at}" } else { "f{at}" })
    names = "m.".repeat(field.depth) + name
    if names != old_name {
      @declared.add("rename {place.general}.{old_name} to {names}")
    }

    if field.is_ignored { @declared.add("ignore {place.general}.{names}") }

    var inner = place.then(".{names}", ".{names}")
    if field.is_ignored { inner.is_compared = false }
    values = match field.shape {
      :single => @single(inner)
      :object(parts) => joined(@members(parts, inner), "\{", "\}")
      :list(parts, has_renamed_key, is_unordered) =>
        joined(@items(parts, has_renamed_key, is_unordered, inner), "[", "]")
    }

    for it in values.first { members.first.push("\"{old_name}\":{it}") }
    for it in values.new { new_by_depth[field.depth].push("\"{name}\":{it}") }
    for it in values.second { members.second.push("\"{old_name}\":{it}") }

    // The rules know a field by its new name, so they don't excuse a leftover with the old one.
    if names != old_name and @rng.below(8) == 0 {
      members.new.push("\"{old_name}\":0")
      @expect_difference(place.then(".{old_name}", ".{old_name}"))
    }
  }

  if fields.any(field => field.depth > 0) {
    // A steady field keeps both objects in all three answers. It's there already, or moves too.
    @declared.add("rename {place.general}.pin to m.m.pin")
    members.first.push(pins[@rng.below(pins.size)])
    members.second.push(pins[@rng.below(pins.size)])
    new_by_depth[1].push("\"m\":\{{(new_by_depth[2] + [`"pin":0`]).join(",")}\}")
    new_by_depth[0].push("\"m\":\{{new_by_depth[1].join(",")}\}")
  }

  members.new.extend(new_by_depth[0])
  members
}

const pins: [Str] = [`"pin":0`, `"pin":0,"m":{}`, `"m":{"m":{"pin":0}}`]

// Each value comes with its kind. The first is that of a field that's left out.
const singles: [(Str, Int)] = [("", 0), ("0", 1), ("1", 1), ("2", 1), (`"0"`, 2), ("null", 3)]

fn Model.single(edit self, place: Place) -> Texts {
  first = singles[@rng.below(singles.size)]
  second = if @rng.below(2) == 0 { first } else { singles[@rng.below(singles.size)] }
  new = if @rng.below(2) == 0 { first } else { singles[@rng.below(singles.size)] }

  allows = @allows_at(place)
  varies = first != second and not allows.lets(first.0, second.0)
  varies_in_its_kind = varies and first.1 == second.1 and new.1 == first.1
  is_excused = new == first or new == second or varies_in_its_kind
  is_allowed = not is_excused and (allows.lets(first.0, new.0) or allows.lets(second.0, new.0))
  if not is_excused and not is_allowed { @expect_difference(place) }
  if (is_excused or is_allowed) and varies and place.is_compared { @noisy.add(place.general) }
  if is_allowed and place.is_compared { @allowed.add(place.general) }
  Three { first: unless_empty(first.0), new: unless_empty(new.0), second: unless_empty(second.0) }
}

fn Model.allows_at(edit self, place: Place) -> Allows {
  if not @has_allows { return Allows { within_one: false, null_left_out: false } }
  drawn = Allows { within_one: @rng.below(2) == 0, null_left_out: @rng.below(2) == 0 }
  allows = copy @allows.get_or_insert(place.general, drawn)
  if allows.within_one { @declared.add("allow {place.general} within 1") }
  if allows.null_left_out { @declared.add("allow {place.general} null left out") }
  allows
}

fn unless_empty(text: Str) -> List<Text> {
  if text.is_empty() { [] } else { [text] }
}

fn Model.items(
  edit self,
  fields: [Field],
  has_renamed_key: Bool,
  is_unordered: Bool,
  place: Place,
) -> Texts {
  (old_key, key) = if has_renamed_key { ("sku", "code") } else { ("id", "id") }
  if has_renamed_key {
    @declared.add("rename {place.general}[].sku to code\nkey {place.general} by code")
  }

  var items = no_texts()
  for id in 0..@rng.below(4) {
    item = place.then("[{key}={id}]", "[]")
    new_copies = [0, 2, 1, 1, 1, 1][@rng.below(6)]
    if new_copies != 1 { @expect_difference(item) }

    // Nothing inside an item is compared if the new answer lacks it.
    var members =
      @members(fields, Place { ..item, is_compared: item.is_compared and new_copies > 0 })
    members.first.push("\"{old_key}\":{id}")
    members.new.push("\"{key}\":{id}")
    members.second.push("\"{old_key}\":{id}")

    whole = joined(members, "\{", "\}")
    items.first.append(whole.first)
    for _ in 0..new_copies { items.new.append(whole.new) }
    items.second.append(whole.second)
  }

  if is_unordered {
    @declared.add("unordered {place.general}")
    @rng.shuffle(edit items.new)
    @rng.shuffle(edit items.second)
  }

  items
}

fn joined(parts: Texts, opening: Str, closing: Str) -> Texts {
  parts.map(texts => ["{opening}{texts.join(",")}{closing}"])
}

fn reply(body: Str) -> answer.Reply { answer.reply_of(web.reply(200, body), false) }

fn expect_as_modeled(fields: [Field], seed: u64) {
  var model = Model { rng: random.new(seed), has_allows: each(false, true) }
  bodies = joined(model.members(fields, Place { exact: "body", general: "body" }), "\{", "\}")
  replies = Replies {
    first: reply(bodies.first[0]),
    new: reply(bodies.new[0]),
    second: reply(bodies.second[0]),
  }

  // No rule's meaning depends on its line, and the last one is for another request.
  var lines = model.declared.keys()
  model.rng.shuffle(edit lines)
  book = samples.rulebook("on /books/*\n{lines.join("\n")}\non /books\nignore body")

  found = outcome.outcome_of(replies, book.rules_for("/books/1"))
  expect (found is :matched(_)) == model.differing.is_empty()
  expect found is :matched(comparison) | :differed(comparison)
    and comparison.findings.differences.map(it => it.path).sorted() == model.differing.sorted()
    and comparison.findings.noisy_places == model.noisy
    and comparison.findings.allowed_places == model.allowed
}

test "with rules and noise together, just what varied, or was ignored or allowed, is dismissed" (
  fields: Fields,
  seed: u64,
) {
  expect_as_modeled(fields, seed)
}

// Drawn fields are seldom this deep.
test "the same goes for lists within lists" (
  outer: Fields,
  inner: Fields,
  depth: Depth,
  seed: u64,
) {
  (is_renamed, has_renamed_key, is_unordered) =
    (each(false, true), each(false, true), each(false, true))
  nested = Field {
    is_renamed,
    depth,
    is_ignored: false,
    shape: :list(inner, true, not is_unordered),
  }

  shape = Shape.list(outer.first_items(2) + [nested], has_renamed_key, is_unordered)
  expect_as_modeled([Field { is_renamed, depth, is_ignored: false, shape }], seed)
}
