import random
import ./samples { Sample, found, found_when_steady, is_match, parsed }

fn by_default(first: Value, new: Value, second: Value) -> Findings {
  compare(first, new, second, Rules.of([]))
}

fn changes(steady: Str, new: Str) -> List<Change> {
  by_default(parsed(steady), parsed(new), parsed(steady)).differences.map(it => it.cause.change)
}

test "each nested difference is found where it is" {
  (steady, new) = (`{"a":{"b":[1,2]},"c":null,"d":1}`, `{"a":{"b":[1,3]},"d":"1","e":{}}`)
  expect found_when_steady("", steady, new) == [
    "body.a.b[1]: another value, 2 > 3",
    "body.c: missing from the new answer, null > -",
    `body.d: a number became a string, 1 > "1"`,
    `body.e: only in the new answer, - > {}`,
  ]
  expect changes(steady, new) == [:other_value, :missing, :other_kind(:number, :string), :added]
}

test "a value that varies excuses only itself" {
  expect found("", `{"t":1,"n":5}`, `{"t":2,"n":6}`, `{"t":3,"n":5}`)
    == ["body.n: another value, 5 > 6", "noise body.t"]
  expect found("", `[{"n":1},{"n":5}]`, `[{"n":2},{"n":6}]`, `[{"n":3},{"n":5}]`)
    == ["body[1].n: another value, 5 > 6", "noise body[].n"]
}

test "a value that varies still has to be there, and of the same kind" {
  expect found("", `{"t":1}`, `{}`, `{"t":3}`) == ["body.t: missing from the new answer, 1 > -"]
  expect found("", `{"t":1}`, `{"t":null}`, `{"t":3}`) == ["body.t: a number became null, 1 > null"]
  expect found("", `{}`, `{"t":"x"}`, `{"t":3}`) == [`body.t: a number became a string, 3 > "x"`]
}

test "a field that comes and goes is noise, but its value isn't" {
  expect found("", `{"t":1}`, each(`{}`, `{"t":1}`), `{}`) == ["noise body.t"]
  expect found("", `{"t":1}`, `{"t":2}`, `{}`) == ["body.t: another value, 1 > 2"]
  expect found("", "[1]", "[1,3]", "[1,2]") == ["body[1]: another value, 2 > 3"]
}

test "fields that are named status and body are like any others" {
  expect found("", `{"status":200,"body":1}`, `{"status":200,"body":2}`, `{"status":404,"body":3}`)
    == ["noise body.body", "noise body.status"]
}

test "duplicates count" {
  expect found_when_steady("", "[1,1]", "[1]") == ["body[1]: missing from the new answer, 1 > -"]
  expect found_when_steady("", "[1]", "[1,1]") == ["body[1]: only in the new answer, - > 1"]
}

// Writes "1a 2b" as [{"id":1,"v":"a"},{"id":2,"v":"b"}].
fn items(words: Str) -> Text {
  "[{words.words().map(it => "\{\"id\":{it[..1]},\"v\":\"{it[1..]}\"\}").join(",")}]"
}

test "items are paired by their ids" {
  expect found_when_steady("", items("1a 2b 3c"), items("2b 3x")) == [
    `body[id=1]: missing from the new answer, {"id":1,"v":"a"} > -`,
    `body[id=3].v: another value, "c" > "x"`,
  ]
  expect found_when_steady("", `[{"id":7}]`, `[{"id":"7"}]`)
    == [`body[id=7].id: a number became a string, 7 > "7"`]
}

test "items that share an id are all kept" {
  expect changes(items("1a 1a"), items("1a")) == [:fewer_copies]
  expect changes(items("1a"), items("1a 1a")) == [:more_copies]
  expect found_when_steady("", items("1a 1b"), items("1b"))
    == [`body[id=1]: the new answer has fewer copies of an item, {"id":1,"v":"a"} > -`]
}

test "another order is one difference" {
  expect found_when_steady("", items("1a 2b 3c"), items("3c 2b 1a"))
    == ["body: another order, id=1; id=2; id=3 > id=3; id=2; id=1"]
}

test "an order that varies excuses nothing in the items" {
  expect found("", items("1a 2b 3c"), items("2b 3x 1a"), items("3c 1a 2b"))
    == [`body[id=3].v: another value, "c" > "x"`, "noise body"]
}

test "a feed that moves on still has an order and a length" {
  (first, second) = (items("1a 2a 3a"), items("2a 3a 4a"))
  expect found("", first, second, second) == ["noise body[].id"]
  expect found("", first, items("4a 3a 2a"), second)
    .has("body: another order, id=1; id=2; id=3 > id=4; id=3; id=2")
  expect found("", first, items("2a 3a"), second)
    == [`body[id=1]: missing from the new answer, {"id":1,"v":"a"} > -`]
}

test "the new list may have both an item that was dropped and one that was added, if they fit" {
  (first, second) = (items("1a 2b 3c"), items("4d 5e 3c"))
  expect found("", first, items("1a 4d 3c"), second) == ["noise body[].id", "noise body[].v"]
  expect found("", first, items("1a 4x 3c"), second).has(`body[id=4].v: another value, "d" > "x"`)
  expect found("", first, items("1a 2b 4d 3c"), second).has(
    `body[id=4]: the new list is longer than both old ones, {"id":4,"v":"d"} > {"id":4,"v":"d"}`
  )
}

test "it isn't called longer if it lacks another item" {
  (first, second) = (items("1a 2a 3a"), items("2a 3a 4a"))
  lacking = `body[id=2]: missing from the new answer, {"id":2,"v":"a"} > -`
  expect found("", first, items("1a 3a 4a"), second) == [lacking, "noise body[].id"]
  expect found("", first, items("1a 3a 4x"), second)
    == [lacking, `body[id=4].v: another value, "a" > "x"`, "noise body[].id"]
}

test "an item that all three lists have is never said to be only in the new one" {
  reported = by_default(parsed("[1,0,4]"), parsed("[1,0,4,0]"), parsed("[0,1,0,2]")).differences
  expect reported.filter(it => it.now == "0").map(it => it.cause.change) == [:more_copies]
}

test "an item with no key can be one too many as well" {
  expect by_default(parsed("[1,2,3]"), parsed("[1,2,3,4]"), parsed("[2,3,4]")).differences is [only]
    and (only.cause.change, only.was, only.now) == (:longer, "4", "4")
}

test "an item that only one old answer has still has its place" {
  feed = items("1a 2a 3a")
  expect found("", feed, items(each("4a 2a 3a", "2a 4a 3a")), items("2a 3a 4a"))
    .any(it => it.starts_with("body: another order, id=2; id=3; id=4 > "))
  expect found("", feed, items("4a 1a 2a 3a"), items("1a 2a 3a 4a"))
    .has("body: another order, id=1; id=2; id=3; id=4 > id=4; id=1; id=2; id=3")
}

test "shuffling a list of plain values excuses only its order" {
  (first, second) = ("[1,2,2,3]", "[3,2,1,2]")
  expect found("", first, "[2,2,3,1]", second) == ["noise body"]
  expect found("", first, "[3,1,2]", second)
    .has("body[2]: the new answer has fewer copies of an item, 2 > -")
  expect found("", first, "[3,1,2,1]", second)
    .has("body[3]: the new answer has more copies of an item, - > 1")
  expect found("", first, "[7,8,9,9]", second).size == 8
}

test "swapping two values excuses no move among the rest" {
  expect found("", "[0,1,5,7]", "[0,1,7,5]", "[1,0,5,7]")
    == ["body: another order, 0; 1; 5; 7 > 0; 1; 7; 5"]
  expect not is_match(found("", "[0,1,5]", "[1,5,9]", "[1,2,5]"))
}

test "shuffled items are recognized by the fields that hold steady" {
  first = `[{"id":1,"name":"a"},{"id":2,"name":"b"}]`
  second = `[{"id":3,"name":"b"},{"id":4,"name":"a"}]`
  expect found("", first, `[{"id":5,"name":"b"},{"id":6,"name":"a"}]`, second)
    == ["noise body", "noise body[].id"]
  expect found("", first, `[{"id":5,"name":"b"},{"id":6,"name":"x"}]`, second) == [
    `body[0]: missing from the new answer, {"id":1,"name":"a"} > -`,
    `body[1]: only in the new answer, - > {"id":6,"name":"x"}`,
    "noise body[].id",
  ]
}

// Returns the path of each difference, where the old server is steady.
fn differing_paths(declared: Str, steady: Value, new: Value) -> List<Text> {
  was = value.object([Member { name: "body", value: steady }])
  now = value.object([Member { name: "body", value: new }])
  compare(was, now, was, samples.rulebook(declared).rules_for("/")).differences.map(it => it.path)
}

fn paths_by_rules(declared: Str, steady: Str, new: Str) -> List<Text> {
  differing_paths(declared, parsed(steady), parsed(new))
}

test "a declared key pairs the items, and their order still counts" {
  steady = `[{"sku":"a","at":{"shop":1},"n":1},{"sku":"a","at":{"shop":2},"n":2}]`
  new = `[{"sku":"a","at":{"shop":2},"n":9},{"sku":"a","at":{"shop":1},"n":1}]`
  expect paths_by_rules("key body by sku, at.shop", steady, new)
    == ["body[sku=a,at.shop=2].n", "body"]
  expect paths_by_rules("key body by sku, at.shop\nunordered body", steady, new)
    == ["body[sku=a,at.shop=2].n"]
}

test "items that lack the declared key are still compared" {
  expect paths_by_rules("key body by sku", `[{"n":1},5]`, `[{"n":2}]`)
    == ["body[sku=(none)].n", "body[sku=(none)]"]
}

test "unordered lists may be nested" {
  (steady, new) = (`[{"tags":[1,2]},{"tags":[3]}]`, `[{"tags":[3]},{"tags":[2,1]}]`)
  expect paths_by_rules("unordered body.**", steady, new).is_empty()
  expect paths_by_rules("unordered body", steady, new) == ["body[0].tags[0]", "body[0].tags[1]"]
}

test "an empty list isn't taken for an empty object when items are paired" {
  expect paths_by_rules("unordered body.**", `[[0,[]],[0,{}]]`, `[[{},0],[[],0]]`).is_empty()
}

test "an id that's a list isn't taken for a key" {
  expect paths_by_rules("unordered body.**", `[{"id":[1,2]}]`, `[{"id":[2,1]}]`).is_empty()
}

test "items that share an id are told apart by their unordered lists" {
  (steady, new) =
    (`[{"id":1,"a":[1,2]},{"id":1,"a":[3,4]}]`, `[{"id":1,"a":[4,3]},{"id":1,"a":[2,1]}]`)
  expect paths_by_rules("unordered body.**", steady, new).is_empty()
}

// What a value says if the order of every list is left out.
fn sorted_text(given: Value) -> Text {
  match given {
    :scalar(_, _) | :line(_) => given.show()
    :list(kind, inner) => "{kind}[{inner.map(it => sorted_text(it)).sorted().join(",")}]"
    :object(members) => "({members.map(it => "{it.name}:{sorted_text(it.value)}").join(",")})"
  }
}

test "unordered lists match if they have the same items, as many times each" (
  steady: List<Item>,
  new: List<Item>,
  seed: u64,
) {
  var shuffled = copy steady, rng = random.new(seed)
  rng.shuffle(edit shuffled)
  (was, now) = (list_of(steady), list_of(each(new, shuffled)))
  declared =
    each("unordered body", "unordered body\nkey body by v", "unordered body\nkey body by absent")
  expect differing_paths(declared, was, now).is_empty() == (sorted_text(was) == sorted_text(now))
}

fn backward(given: Value) -> Value {
  match given {
    :scalar(_, _) | :line(_) => given
    :list(kind, inner) => :list(kind, inner.reversed().map(it => backward(it)))
    :object(members) =>
      :object(members.map(it => Member { name: it.name, value: backward(it.value) }))
  }
}

test "with every list unordered, only order is overlooked" (steady: Sample, new: Sample) {
  was = steady.value()
  now = each(new.value(), backward(was))
  expect differing_paths("unordered body.**", was, now).is_empty()
    == (sorted_text(was) == sorted_text(now))
}

test "the deepest JSON can be compared" {
  (opening, closing) = ("[".repeat(1000), "]".repeat(1000))
  expect changes("{opening}1{closing}", "{opening}2{closing}") == [:other_value]
}

type Item { id: samples.Digit, v: samples.Digit }

fn list_of(list: [Item]) -> Value { parsed(items(list.map(it => "{it.id}{it.v}").join(" "))) }

test "steady lists match only if they're the same" (steady: List<Item>, new: List<Item>) {
  expect by_default(list_of(steady), list_of(new), list_of(steady)).differences.is_empty()
    == (new == steady)
}

fn numbers(list: [samples.Digit]) -> Value { parsed("{list}") }

test "a shuffle never hides a lost or an extra copy" (
  first: List<samples.Digit>,
  new: List<samples.Digit>,
  seed: u64,
) {
  var second = copy first, rng = random.new(seed)
  rng.shuffle(edit second)
  findings = by_default(numbers(first), numbers(new), numbers(second))
  if new.sorted() != first.sorted() { expect not findings.differences.is_empty() }
}

test "either of the old server's lists is accepted" (first: List<Item>, second: List<Item>) {
  expect by_default(list_of(first), list_of(each(first, second)), list_of(second)).differences
    .is_empty()
}

test "if the old server is steady, any change is reported" (steady: Sample, new: Sample) {
  findings = by_default(steady.value(), new.value(), steady.value())
  expect findings.differences.is_empty() == (new.value() == steady.value())
  expect findings.noisy_places.is_empty()
}

test "either of the old server's answers is accepted" (first: Sample, second: Sample) {
  findings = by_default(first.value(), each(first, second).value(), second.value())
  expect findings.differences.is_empty()
  expect findings.noisy_places.is_empty() == (first.value() == second.value())
}

// One item's price and stock in each of the three answers.
type Stocked { price: Three<samples.Digit>, stock: Three<samples.Digit> }

// The model knows which item is which, and the comparison has to find that out.
test "however the items are shuffled, just the values that the old server varied are dismissed" (
  stocked: List<Stocked>,
  seed: u64,
) {
  var rng = random.new(seed), answers = List<Value>(), expected = List<Text>()
  for turn in three.Turn.all {
    var entries = List<Text>()
    for id, it in stocked {
      price = it.price.at(turn)
      stock = it.stock.at(turn)
      entries.push("\{\"id\":{id},\"price\":{price},\"shop\":\{\"stock\":{stock}\}\}")
    }

    rng.shuffle(edit entries)
    answers.push(parsed("[{entries.join(",")}]"))
  }

  for id, it in stocked {
    for (name, given) in [("price", it.price), ("shop.stock", it.stock)] {
      if given.first == given.second and given.new != given.first {
        expected.push("[id={id}].{name}")
      }
    }
  }

  differences = by_default(answers[0], answers[1], answers[2]).differences
  paths = differences.filter(it => it.cause.change is not :other_order).map(it => it.path)
  expect paths.sorted() == expected.sorted()
}

type Presence = in_first | in_second | in_both
type Presences = List<Presence> where it.size <= 6

test "if the old server adds and drops items but keeps their order, any other order is reported" (
  presences: Presences,
  seed: u64,
) {
  all = presences + [Presence.in_both]
  var ids = List.filled_by(all.size, id => id), rng = random.new(seed)
  rng.shuffle(edit ids)
  first = ids.filter(id => all[id] is not :in_second)
  second = ids.filter(id => all[id] is not :in_first)

  given = each(first, second)
  var new = copy given
  if each(false, true) { rng.shuffle(edit new) }
  [a, n, b] = [(first, "x"), (new, "y"), (second, "z")].map(((list, at)) => {
    parsed(items(list.map(id => if all[id] is :in_both { "{id}{at}" } else { "{id}" }).join(" ")))
  }) else panic("three answers")

  expect by_default(a, n, b).differences.map(it => it.cause.change)
    == if new == given { [] } else { [Change.other_order] }
}

// What the new list has of an item that the old ones may or may not both have.
type Fate = kept | left_out | other_price
type Feed = List<(Presence, Fate)> where it.size <= 6

test "whichever items come and go, each that has a key is compared with itself" (
  drawn: Feed,
  seed: u64,
) {
  feed = drawn + [(Presence.in_both, Fate.kept)]
  (name, declared) = each(("id", ""), ("sku", "key body by sku"))
  var rng = random.new(seed), lists: [List<Text>; 3] = [[], [], []], expected = List<Text>()
  for id, (presence, fate) in feed {
    item = "\{\"{name}\":{id},\"price\":{id}\}"
    if presence is not :in_second { lists[0].push(item) }
    if presence is not :in_first { lists[2].push(item) }
    if fate is :kept { lists[1].push(item) }
    if fate is :other_price {
      lists[1].push("\{\"{name}\":{id},\"price\":99\}")
      expected.push("body[{name}={id}].price: another value, {id} > 99")
    }
  }

  for edit list in lists { rng.shuffle(edit list) }
  [a, n, b] = lists.map(it => parsed("\{\"body\":[{it.join(",")}]\}")) else panic("three answers")
  differences =
    compare(a, n, b, samples.rulebook("unordered body\n{declared}").rules_for("/")).differences

  // The items that come and go have only so many places between them.
  sizes = lists.map(it => it.size)
  if sizes[1] > max(sizes[0], sizes[2]) {
    expect differences.any(it => it.cause.change is :longer)
    return
  }

  changed = differences.filter(it => it.cause.change is not :missing)
  expect changed.map(it => samples.line_for(it)).sorted() == expected
  if sizes[0] == sizes[2] {
    is_complete = sizes[1] == sizes[0] and not feed.has((:in_both, :left_out))
    expect (changed.size == differences.size) == is_complete
  }
}

type Id = Int where 0 <= it <= 4
type Entries = List<(Id, samples.Digit)> where it.size <= 5

fn entry(it: (Id, samples.Digit)) -> Text { "\{\"id\":{it.0},\"v\":{it.1}\}" }

fn keyed_differences(first: Entries, new: Entries, second: Entries) -> List<Difference> {
  [a, n, b] = [first, new, second].map(list => {
    parsed("\{\"body\":[{list.map(it => entry(it)).join(",")}]\}")
  }) else panic("three answers")

  compare(a, n, b, samples.rulebook("key body by id").rules_for("/")).differences
}

test "whatever is said of an item that's left over is true" (
  first: Entries,
  new: Entries,
  second: Entries,
) {
  for difference in keyed_differences(first, new, second) {
    if difference.cause.place != "body[]" or difference.now is none { continue }
    id = new.first_where(it => entry(it) == difference.now)?.0 else panic("it isn't a new item")
    [a, n, b] = [first, new, second].map(list => list.count(it => it.0 == id)) else panic("three")
    if difference.cause.change is :added {
      expect a + b == 0
    } else if difference.cause.change is :more_copies {
      expect n > max(a, b)
    } else {
      expect new.size > max(first.size, second.size)
      namesakes = (first + second).filter(it => it.0 == id).map(it => entry(it))
      expect namesakes.any(it => it == difference.was)
      if namesakes.any(it => it == difference.now) { expect difference.was == difference.now }
    }
  }
}

test "a dropped item fits beside an added one, though some of those share a key" {
  expect keyed_differences([(0, 0)], [(0, 0), (2, 0), (1, 0)], [(2, 0), (1, 0), (1, 0)]) == []
}

test "an example of another order tells the items apart" (steady: Entries, seed: u64) {
  var new = copy steady, rng = random.new(seed)
  rng.shuffle(edit new)
  if new == steady { return }
  [was, now] = [steady, new].map(list => {
    list
      .map(it => if list.count(other => other.0 == it.0) > 1 { entry(it) } else { "id={it.0}" })
      .join("; ")
  }) else panic("two lists")

  expect keyed_differences(steady, new, steady) is [only] and only.was == was and only.now == now
}

test "it shows the old answer whose order was broken, or the first if both were" (
  presences: Presences,
  seed: u64,
) {
  all = List.filled_by(min(presences.size, 5), id => (Id(id), samples.Digit(0)))
  first = all.filter(it => presences[it.0] is not :in_second)
  second = all.filter(it => presences[it.0] is not :in_first)
  var new = copy each(first, second), rng = random.new(seed)
  rng.shuffle(edit new)
  if new.is_sorted() { return }

  shown = if new.filter(it => first.has(it)).is_sorted() { second } else { first }
  expect keyed_differences(first, new, second) is [only]
    and only.was == shown.map(it => "id={it.0}").join("; ")
}
