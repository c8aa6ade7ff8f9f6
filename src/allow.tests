// What `allow` rules let through, and what they don't.
import web
import ./samples { Sample, found, found_in, found_when_steady, is_match, json }
import ./value { Value }

// An empty value is one that's left out.
fn with_field(name: Str, given: Str) -> Text {
  if given.is_empty() { `{}` } else { "\{\"{name}\":{given}\}" }
}

fn totals(first: Str, new: Str, second: Str) -> List<Text> {
  [a, n, b] = [first, new, second].map(it => with_field("total", it)) else panic("three answers")
  found("allow body.total within 0.005", a, n, b)
}

test totals {
  "26.400000000000002", "26.4", "26.400000000000002" => ["allowed body.total"]
  "1", "1.005", "1"                                  => ["allowed body.total"]
  "1", "0.995", "1"                                  => ["allowed body.total"]
  "1", "1.0", "1"                                    => []
  "1", "1.0051", "1"                                 => ["body.total: another value, 1 > 1.0051"]
  "1", `"1"`, "1"                                    => [`body.total: a number became a string, 1 > "1"`]
  `"1"`, `"1.001"`, `"1"`                            => [`body.total: another value, "1" > "1.001"`]
  "0", "", "0"                                       => ["body.total: missing from the new answer, 0 > -"]
}

test "numbers aren't rounded to floats" {
  expect totals("9007199254740993", "9007199254740992", "9007199254740993")
    == ["body.total: another value, 9007199254740993 > 9007199254740992"]
}

test "old values that differ only as allowed held steady" {
  expect totals("10.001", "99", "10.002") == ["body.total: another value, 10.001 > 99"]
  expect totals("10.001", each("10.007", "9.996"), "10.002") == ["allowed body.total"]
  expect totals("10.001", each("10.001", "10.002"), "10.002") == []
  expect totals("10", each("99", "10.001"), "20") == ["noise body.total"]
}

test "an allow holds for a value that was seen only once" {
  other = each("", "null", `"10"`)
  (first, second) = each((other, "10"), ("10", other))
  expect totals(first, "10.001", second) == ["noise body.total", "allowed body.total"]
  expect totals(first, "10.006", second) == ["body.total: another value, 10 > 10.006"]
}

test "an allow reaches just the places that its path names" {
  expect found_when_steady("allow body.total within 0.005", `{"tax":1}`, `{"tax":1.001}`)
    == ["body.tax: another value, 1 > 1.001"]
  expect found_when_steady("allow body.a within 1", `{"a":[1]}`, `{"a":[2]}`)
    == ["body.a[0]: another value, 1 > 2"]
  expect found_when_steady("on /other\nallow body within 1", "1", "2")
    == ["body: another value, 1 > 2"]
  expect found_when_steady("allow body within 1", "1", "2") == ["allowed body"]
}

test "an allow uses the new names, the last amount wins, and an ignore comes first" {
  (was, now) = (`{"a":1}`, `{"a":3}`)
  expect found_when_steady("allow body.b within 2\nrename body.a to b", was, `{"b":3}`)
    == ["allowed body.b"]
  expect found_when_steady("allow body.a within 1\nallow body.* within 2", was, now)
    == ["allowed body.a"]
  expect found_when_steady("allow body.* within 2\nallow body.a within 1", was, now)
    == ["body.a: another value, 1 > 3"]
  expect found_when_steady("ignore body.a\nallow body.a within 2", was, now) == []
}

test "a number in a header or in plain text isn't a JSON number" {
  (was, now) = (web.reply(200, "1", [("Age", "1")]), web.reply(200, "2", [("Age", "2")]))
  expect found_in("allow body.** within 5\nallow headers.age within 5", [was, now, was])
    == [`body[0]: another value, "1" > "2"`, `headers.age: another value, "1" > "2"`]
}

test "no allow makes an answer of a failure" {
  expect found_in("allow body.** within 5", [json("1"), web.reply(500), json("1")])
    == ["unanswered"]
}

fn placed(first: Str, new: Str, second: Str) -> List<Text> {
  [a, n, b] =
    [first, new, second].map(it => with_field("placed", "\"{it}\"")) else panic("three answers")
  found("allow body.placed same time", a, n, b)
}

test "a time may be spelled another way, but has to be the very same instant" {
  was = "2026-03-01T00:30:00Z"
  second = each(was, "2026-03-01T01:30:00+01:00")
  expect placed(was, "2026-02-28 23:30:00.000-01:00", second) == ["allowed body.placed"]

  other = each(
    "2026-03-01T00:30:00+01:00",
    "2026-03-01T00:30:00.0000000001Z",
    "2026-03-01T00:30:00",
    "2026-02-29T00:30:00Z",
  )
  expect placed(was, other, second) == ["body.placed: another value, \"{was}\" > \"{other}\""]
}

test "two strings that aren't times aren't the same time" {
  expect placed("soon", "later", "soon") == [`body.placed: another value, "soon" > "later"`]
}

test "a header may have a time" {
  [was, now] = ["2026-03-01T00:30:00Z", "2026-03-01 00:30:00+00:00"].map(at => {
    web.reply(200, "", [("X-At", at[..])])
  }) else panic("two answers")

  expect found_in("allow headers.X-At same time", [was, now, was]) == ["allowed headers.x-at"]
}

fn nulls(first: Str, new: Str, second: Str) -> List<Text> {
  found("allow body.** null left out", first, new, second)
}

test "a field may be null on one side and absent on the other, and nothing else" {
  (was, now, expected) = each(
    (`{"a":null}`, `{"a":5}`, "body.a: null became a number, null > 5"),
    (`{"a":5}`, `{}`, "body.a: missing from the new answer, 5 > -"),
    (`{"a":{"b":null}}`, `{}`, `body.a: missing from the new answer, {"b":null} > -`),
    (`{"l":[1,null]}`, `{"l":[1]}`, "body.l[1]: missing from the new answer, null > -"),
    ("[]", "[null]", "body[0]: only in the new answer, - > null"),
    ("null", "", "body: missing from the new answer, null > -"),
  )
  expect nulls(was, now, was) == [expected]
  expect nulls(`{"a":null,"b":1}`, `{"b":1,"c":null}`, `{"a":null,"b":1}`)
    == ["allowed body.a", "allowed body.c"]
  expect nulls(`[{"a":null}]`, `[{}]`, `[{"a":null}]`) == ["allowed body[].a"]
}

test "a null that the old server only sometimes leaves out held steady" {
  (first, second) = each((`{"a":null}`, `{}`), (`{}`, `{"a":null}`))
  expect nulls(first, each(first, second), second) == []
  expect nulls(first, `{"a":5}`, second) == ["body.a: null became a number, null > 5"]
}

test "a null that was seen only once may be left out, and the other way round" {
  (was, now) = each((`{"a":null}`, `{}`), (`{}`, `{"a":null}`))
  (first, second) = each((was, `{"a":5}`), (`{"a":5}`, was))
  expect nulls(first, now, second) == ["noise body.a", "allowed body.a"]
}

fn addressed(text: Str) -> Text {
  text.replace("OLD", "http://old:1").replace("NEW", "http://new:2")
}

fn links(first: Str, new: Str, second: Str) -> List<Text> {
  [a, n, b] = [first, new, second].map(it => with_field("links", "\"{addressed(it)}\""))
    else panic("three answers")
  found("allow body.** own address\nallow body.links same time", a, n, b).map(it => it.cut(',').0)
}

test links {
  "<OLD/a>, <OLD/b>", "<NEW/a>, <NEW/b>", "<OLD/a>, <OLD/b>" => ["allowed body.links"]
  "<OLD/a>, <OLD/b>", "<NEW/a>, <NEW/c>", "<OLD/a>, <OLD/b>" => ["body.links: another value"]
  "<OLD/a>, <OLD/b>", "<NEW/a>, <OLD/b>", "<OLD/a>, <OLD/b>" => ["body.links: another value"]
  "OLD0/b", "NEW0/b", "OLD0/b"                               => ["body.links: another value"]
  "OLD/b", "OLD/b", "OLD/b"                                  => []
  "NEW/b", "OLD/b", "NEW/b"                                  => ["body.links: another value"]
  "NEW/b", "NEW/c", "OLD/b"                                  => ["body.links: another value"]
  `OLD \ud800`, `NEW \ud800`, `OLD \ud800`                   => ["allowed body.links"]
  `OLD \ud800`, `NEW \ud801`, `OLD \ud800`                   => ["body.links: another value"]
}

test "an address in plain text isn't changed" {
  (was, now) = (addressed("OLD/b"), addressed("NEW/b"))
  expect found_when_steady("allow body.** own address", was, now)
    == ["body[0]: another value, \"{was}\" > \"{now}\""]
}

test "within never pairs two different keys" {
  declared = "allow body.** within 1\n{each("", "unordered body", "key body by id")}"
  expect found_when_steady(declared, `[{"id":1,"v":1}]`, `[{"id":2,"v":1}]`) == [
    `body[id=1]: missing from the new answer, {"id":1,"v":1} > -`,
    `body[id=2]: only in the new answer, - > {"id":2,"v":1}`,
  ]
}

// Each word is an item's key and its value, as in "a=1". An empty key is one that's left out.
fn keyed(name: Str, words: Str) -> Text {
  items = words.words().map(word => {
    (key, given) = word.cut('=')
    spelled = addressed(key)
      .replace("ZULU", "2026-03-01T10:00:00Z")
      .replace("PARIS", "2026-03-01T11:00:00+01:00")
      .replace("OTHER", "2026-03-01T11:00:00Z")
    member = match key {
      "" => ""
      "null" => "\"{name}\":null,"
      else => "\"{name}\":\"{spelled}\","
    }

    "\{{member}\"v\":{given else "0"}\}"
  })

  "[{items.join(",")}]"
}

const all_but_numbers =
  "allow body.** same time\nallow body.** own address\nallow body.** null left out\n"

fn by_key(first: Str, new: Str, second: Str, declared: Str = "") -> List<Text> {
  [a, n, b] = [first, new, second].map(it => keyed("at", it)) else panic("three answers")
  found("{all_but_numbers}key body by at\n{declared}", a, n, b)
}

test "keys that pass are paired, and shown as the old server gave them" {
  (was, now, shown) = each(
    ("ZULU", "PARIS", "2026-03-01T10:00:00Z"),
    ("OLD/a", "NEW/a", "http://old:1/a"),
    ("null", "", "null"),
  )
  expect by_key("{was}=1", "{now}=2", "{was}=1")
    == ["body[at={shown}].v: another value, 1 > 2", "allowed body[].at"]
}

test "so are ids, even if the old server spells them in two ways" {
  [a, n, b] = ["ZULU=1 OTHER=2", "OTHER=2 ZULU=9", "OTHER=2 PARIS=1"].map(it => keyed("id", it))
    else panic("three answers")
  expect found(all_but_numbers, a, n, b)
    == ["body[id=2026-03-01T10:00:00Z].v: another value, 1 > 9", "noise body"]
}

test "a key that has its old address still pairs, and so do two that become one" {
  steady = "OLD/a=1 OLD/b=2 NEW/b=3"
  expect by_key(steady, "NEW/b=3 NEW/b=2 OLD/a=1", steady, "unordered body")
    == ["allowed body[].at"]
  expect by_key("NEW/a", "OLD/a", "NEW/a").size == 2
}

test "keys that pass keep their order and their number" {
  steady = "ZULU OLD/a"
  expect by_key(steady, "NEW/a PARIS", steady) == [
    "body: another order, at=2026-03-01T10:00:00Z; at=http://old:1/a > at=http://new:2/a; at=2026-03-01T11:00:00+01:00",
    "allowed body[].at",
  ]
  expect by_key(steady, "PARIS ZULU OLD/a", steady) is [extra]
    and extra.starts_with("body[at=2026-03-01T11:00:00+01:00]: the new answer has more copies")
}

test "items with no key are recognized despite a time, an address or a null" {
  steady = keyed("at", "ZULU=1 OLD/a=1 null=1 OLD/b=1")
  new = keyed("at", "OLD/b=1 =1 NEW/a=1 PARIS=1")
  expect found_when_steady("{all_but_numbers}unordered body", steady, new) == ["allowed body[].at"]
}

fn counted(first: Str, new: Str, second: Str) -> List<Text> {
  found("unordered body\nallow body[] within 0.01", first, new, second)
}

test "each value of an unordered list needs a partner of its own" {
  expect counted("[1,1,2]", "[2.001,1.001,0.999]", "[1,1,2]") == ["allowed body[]"]
  expect counted("[1,1.01]", "[1.01,1.02]", "[1,1.01]") == ["allowed body[]"]
  expect counted("[1,1.01]", "[1.01,1]", "[1,1.01]") == []
  expect counted("[1,2,3]", "[3.001,2.001]", "[1,2,3]")
    == ["body[0]: missing from the new answer, 1 > -", "allowed body[]"]
  expect counted("[1,1,2]", "[2.001,1.001,2.002]", "[1,1,2]") == [
    "body[1]: the new answer has fewer copies of an item, 1 > -",
    "body[2]: the new answer has more copies of an item, - > 2.002",
    "allowed body[]",
  ]
}

test "values that the old server shuffles and only changes as allowed held steady" {
  (first, second) = ("[10.001,20.001]", "[20.002,10.002]")
  expect counted(first, "[20.012,9.991]", second) == ["allowed body[]"]
  expect counted(first, "[20.001,10.002]", second) == []

  declared = "allow body[] within 0.01\n{each("", "unordered body")}"
  expect found(declared, first, "[20.001,99]", second).first_items(2) == [
    "body[0]: missing from the new answer, 10.001 > -",
    "body[1]: only in the new answer, - > 99",
  ]
}

test "a shuffle is seen even if each value is close to the next" {
  (first, second) = ("[1,2,3,4]", "[4,3,2,1]")
  expect found("allow body[] within 1", first, "[3.5,1.5,2.5,0.5]", second)
    == ["noise body", "allowed body[]"]
  expect found("allow body[] within 1", first, "[99,2,3,4]", second)
    .has("body[0]: only in the new answer, - > 99")
}

test "close values that held steady where they are aren't taken for a move" {
  item = each("N", "[N]", `{"p":N}`)
  [a, n, wrong, b] = ["1 2", "1.5 2.5", "2 99", "2 3"].map(numbers => {
    "[{numbers.words().map(it => item.replace("N", it)).join(",")}]"
  }) else panic("four answers")

  expect found("allow body.** within 1", a, n, b) is [only] and only.starts_with("allowed ")
  expect found("allow body.** within 1", a, wrong, b) is [only] and only.ends_with(", 2 > 99")
  expect found("allow body[] within 1", "[1,2]", "[0,0]", "[2,1]") == ["allowed body[]"]
}

test "two noisy numbers that happen to be close aren't taken for a move" {
  expect found("allow body[] within 0.01", "[1,5,9]", "[2,3,4]", "[7,8,1.001]") == ["noise body[]"]
}

test "an extra copy can't stand for a replaced value, though it's rounded" {
  expect counted("[1,5]", "[1.001,7]", "[1,6]") == ["noise body[]", "allowed body[]"]
  expect counted("[1,5]", "[1.001,1.001]", "[1,6]")
    .has("body[1]: the new answer has more copies of an item, - > 1.001")
}

test "a list that moves on keeps its order when it's rounded" {
  (declared, first, second) = ("allow body[] within 0.005", "[0,1.004,1,3]", "[1.004,1,3,4]")
  expect found(declared, first, "[1,1,3,4]", second) == ["noise body[]", "allowed body[]"]
  expect found(declared, first, "[1,3.001,1,4]", second)[0]
    == "body: another order, 0; 1.004; 1; 3 > 1; 3.001; 1; 4"
}

test "times and links are counted too" {
  was = addressed(`["2026-03-01T10:00:00Z","OLD/a","NEW/a",{"n":1},null]`)
  now = addressed(`[null,{"n":1},"NEW/a","NEW/a","2026-03-01 10:00:00Z"]`)
  declared = "{all_but_numbers}unordered body"
  expect found_when_steady(declared, was, now) == ["allowed body[]"]
  expect found_when_steady(declared, was, now.replace("null,", ""))
    == ["body[4]: missing from the new answer, null > -", "allowed body[]"]
  expect found_when_steady(declared, now, was).first_items(2) == [
    addressed(`body[3]: the new answer has fewer copies of an item, "NEW/a" > -`),
    addressed(`body[1]: only in the new answer, - > "OLD/a"`),
  ]
}

type Small = Int where 0 <= it <= 6
type Smalls = List<(Small, Small)> where it.size <= 6

test "an unordered list of numbers matches just if it does when both are sorted" (
  pairs: Smalls,
  amount: samples.Digit,
) {
  (was, now) = (pairs.map(it => it.0), pairs.map(it => it.1))
  (old_sorted, new_sorted) = (was.sorted(), now.sorted())
  lines = found(
    "unordered body\nallow body[] within {amount}",
    "{was}",
    "{now}",
    "{each(was, old_sorted)}",
  )

  if every at in 0..pairs.size { (old_sorted[at] - new_sorted[at]).abs() <= amount } {
    expect lines == if old_sorted == new_sorted { [] } else { ["allowed body[]"] }
  } else {
    expect lines.any(it => it.starts_with("body["))
  }
}

// Each word is a price, and "-" is one that's left out.
fn ranking(prices: Str) -> Text {
  var items = List<Text>()
  for price in prices.words() {
    items.push("\{\"rank\":{items.size}{if price == "-" { "" } else { ",\"price\":{price}" }}\}")
  }

  "[{items.join(",")}]"
}

fn ranked(first: Str, new: Str, second: Str) -> List<Text> {
  declared = "allow body[].price within 0.01\nallow body[].price null left out"
  found(declared, ranking(first), ranking(new), ranking(second))
    .filter(it => it != "noise body[].price")
}

test "each value of a field whose values only move needs a partner of its own" {
  second = each("6 5", "6.002 5.002")
  expect ranked("5 6", "5.001 6.001", second) == ["allowed body[].price"]
  expect ranked("5 6", "5.001 5.002", second)
    == ["body[].price: another value, 6 > 5.002", "allowed body[].price"]
  expect ranked("5 6", "99 6", second) == ["body[].price: another value, 5 > 99"]
  expect ranked("5 6 7", "5 7 6", "6 7 5") == []
  expect ranked("5 6", "98 99", "6 7") == []
}

test "values that pass where they are aren't taken to have moved" {
  expect ranked("1 1.004", "0.99 0.991", "1.008 1.001") == ["allowed body[].price"]
}

test "a null that moves may be left out, but can't take the place of a value" {
  expect ranked("null 5 6", "- 5 6", "6 null 5") == ["allowed body[].price"]
  expect ranked("null -", "- -", "- null") == ["allowed body[].price"]
  expect ranked("null 5 6", "null null 5", "6 - 5")
    == ["body[].price: another value, 6 > -", "allowed body[].price"]
  expect ranked("null [1]", "[1] [1]", "[1] null") == ["body[].price: another value, null > -"]
}

fn list_rules() -> Str { each("", "unordered body.**\n", "key body.** by a\n") }

test "either old answer still matches, and needs no allow" (first: Sample, second: Sample) {
  declared = "{list_rules()}{all_but_numbers}allow body.** within 1"
  lines = found(declared, first.text(), each(first, second).text(), second.text())
  expect lines.all(it => it.starts_with("noise "))
}

test "an allow that lets nothing through changes no verdict" (
  first: Sample,
  new: Sample,
  second: Sample,
) {
  (a, n, b) = (first.text(), new.text(), each(first, second).text())
  declared = list_rules()
  idle = "allow body.** within 0.5\nallow body.** same time\nallow body.** own address"
  expect is_match(found(declared + idle, a, n, b)) == is_match(found(declared, a, n, b))
}

// What a value says if its fields that are null, and the order of its lists, are left out.
fn without_nulls(given: Value) -> Text {
  match given {
    :scalar(_, _) | :line(_) => given.show()
    :list(_, items) => "[{items.map(it => without_nulls(it)).sorted().join(",")}]"
    :object(members) => {
      kept = members.filter(it => it.value is not :scalar(:null, _))
      "\{{kept.map(it => "\"{it.name}\":{without_nulls(it.value)}").join(",")}\}"
    }
  }
}

test "with nulls left out everywhere, any other change is still reported" (
  steady: Sample,
  other: Sample,
) {
  was = steady.text()
  bare = without_nulls(samples.parsed(was))
  now = each(other.text(), bare)
  expect is_match(found_when_steady("unordered body.**\nallow body.** null left out", was, now))
    == (without_nulls(samples.parsed(now)) == bare)
}
