// Compares lists and texts in which some items look alike, and others come or go.
import random
import web
import ./samples { found, found_in, is_match }

data Book { name: Text, price: Int, is_in_stock: Bool = true }

fn Book.xml(self) -> Text {
  stock = if @is_in_stock { "yes" } else { "no" }
  "<book>\n<name>{@name}</name>\n<stock>{stock}</stock>\n<price>{@price}</price>\n</book>\n"
}

// If `has_time`, each answer begins with a line that's its own.
fn in_catalogs(first: [Book], new: [Book], second: [Book], has_time: Bool) -> List<Text> {
  sent = List.filled_by(3, at => {
    start = if has_time { "<at>{1000 + at}</at>\n" } else { "" }
    body = start + [first, new, second][at].map(book => book.xml()).join("")
    web.reply(200, body, [("Content-Type", "application/xml")])
  })

  found_in("", sent)
}

// Writes "a1 b2" as two books, each with its name and price.
fn books(words: Str) -> List<Book> {
  words.words().map(it => Book { name: it[..1], price: it[1..].to_int() else panic("no price") })
}

test "a record that's added at the top doesn't hide prices on the wrong records" {
  (first, second) = each(("a1 b2", "z9 a1 b2"), ("z9 a1 b2", "a1 b2"))
  (start, has_time) = (each("", "z9 "), each(false, true))
  expect in_catalogs(books(first), books("{start}a2 b1"), books(second), has_time)[0]
    .starts_with("body: another order")
  expect in_catalogs(books(first), books("{start}a1 b2"), books(second), has_time)
    == ["noise body[]"]
}

test "nor does one that's added anywhere among a hundred" (seed: u64) {
  var rng = random.new(seed)
  shorter =
    List.filled_by(100, n => Book { name: "b{n}", price: n, is_in_stock: rng.below(2) == 0 })
  (at, has_time) = ([0, 50, 100][rng.below(3)], rng.below(2) == 0)
  longer = shorter[..at] + [Book { name: "z", price: 999 }] + shorter[at..]
  (first, second) = if rng.below(2) == 0 { (shorter, longer) } else { (longer, shorter) }
  right = if rng.below(2) == 0 { first } else { second }
  expect is_match(in_catalogs(first, right, second, has_time))

  one = rng.below(100)
  other = (one + 1 + rng.below(99)) % 100
  wrong = right.map(book => {
    price = if book.price == one { other } else if book.price == other { one } else { book.price }
    Book { ..book, price }
  })

  expect in_catalogs(first, wrong, second, has_time)[0].starts_with("body: another order")
}

test "a copy that's added isn't a move, but an item that's in another place is" {
  (first, new) = (`["a","b","x"]`, `["b","a","x"]`)
  expect found("", first, new, `["x","a","b","x"]`)[0]
    == `body: another order, "a"; "b"; "x" > "b"; "a"; "x"`
  expect is_match(found("unordered body", first, new, `["x","a","b","x"]`))
  expect found("", first, new, `["x","a","b"]`) == ["noise body"]
}

// N says which item it is, and AT is another number in each answer.
table Form | was: Str                 | now: Str                 | declared: Str {
  strings  | `"N"`                    | `"N"`                    | ""
  lines    | "line N"                 | "line N"                 | ""
  objects  | `{"n":N}`                | `{"n":N}`                | ""
  ids      | `{"id":N}`               | `{"id":N}`               | ""
  one_id   | `{"id":7,"n":N}`         | `{"id":7,"n":N}`         | ""
  no_key   | `{"n":N}`                | `{"n":N}`                | "key body by sku"
  stamped  | `{"n":N,"at":AT}`        | `{"n":N,"at":AT}`        | "key body by n"
  ignored  | `{"n":N,"at":AT}`        | `{"n":N,"at":AT}`        | "ignore body[].at"
  rounded  | "N.001"                  | "N"                      | "allow body[] within 0.01"
  times    | `"200N-01-01T00:00:00Z"` | `"200N-01-01 00:00:00Z"` | "allow body[] same time"
  nulls    | `{"n":N,"a":null}`       | `{"n":N}`                | "allow body.** null left out"
  sets     | "[N,9]"                  | "[9,N]"                  | "unordered body[]"
}

fn Form.body(self, items: [Item], at: Int) -> Text {
  template = if at == 1 { @now } else { @was }
  texts = items.map(it => template.replace("N", "{it}").replace("AT", "{at}"))
  if self is :lines { "Lines\n{texts.join("\n")}" } else { "[{texts.join(",")}]" }
}

type Item = Int where 0 <= it <= 3

// Each item of the longer list, with whether the shorter one has it.
type Grown = List<(Item, Bool)> where it.size <= 7

// A slow search, which tries each item as the first one's partner.
fn keeps<T: Equal>(whole: [T], part: [T]) -> Bool {
  part.is_empty()
    or any at in 0..whole.size { whole[at] == part[0] and keeps(whole[at + 1..], part[1..]) }
}

// Returns the old lists, the shorter first, and a new one that may have two items swapped.
fn lists_of(grown: Grown, seed: u64) -> (List<Item>, List<Item>, List<Item>) {
  var rng = random.new(seed)
  var new = grown.filter(it => it.1 or rng.below(2) == 0).map(it => it.0)
  if new.size > 0 { new.swap(rng.below(new.size), rng.below(new.size)) }
  (grown.filter(it => it.1).map(it => it.0), grown.map(it => it.0), new)
}

test "if one old list is the other with items added, the new one has to keep the shorter in order" (
  grown: Grown,
  seed: u64,
) {
  (shorter, longer, drawn) = lists_of(grown, seed)
  (first, second) = each((shorter, longer), (longer, shorter))
  form = each(Form.all)
  for new in [drawn, shorter, longer] {
    lines = found(form.declared, form.body(first, 0), form.body(new, 1), form.body(second, 2))
    if not keeps(new, shorter) { expect not is_match(lines) }

    // An item that was seen only once can't show that its timestamp varies.
    if new == shorter or (new == longer and form is not :stamped) { expect is_match(lines) }
  }
}

test "so it does if items look alike but for the order inside them" (grown: Grown, seed: u64) {
  (shorter, longer, new) = lists_of(grown, seed)
  [a, n, b] = [shorter, new, longer].map(items => {
    "[{items.map(it => ["[1,2]", "[2,1]", "[3,4]", "[4,3]"][it]).join(",")}]"
  }) else panic("three lists")

  if not keeps(new, shorter) { expect not is_match(found("", a, n, b)) }
}

// What the old server does to a catalog between its two answers.
type Event = adds(Place) | drops(Place)
type Place = Int where 0 <= it <= 8
type Events = List<Event> where it.size <= 3

test "whichever records come and go, no line can move between two that stayed" (
  events: Events,
  seed: u64,
) {
  // Each price and stock is there several times, so only a name says which book it is.
  var rng = random.new(seed)
  first = List.filled_by(14, n => Book { name: "b{n}", price: n % 3, is_in_stock: n % 2 == 0 })
  var second = copy first
  for at, event in events {
    added = Book { name: "z{at}", price: rng.below(3), is_in_stock: rng.below(2) == 0 }
    match event {
      :adds(place) => second.insert(place, added)
      :drops(place) => _ = second.remove(place)
    }
  }

  // It may really shuffle the last two as well, which excuses just that.
  has_shuffle = each(false, true)
  if has_shuffle { second.swap(second.size - 2, second.size - 1) }
  right = each(first, second)
  expect is_match(in_catalogs(first, right, second, has_time: true))

  stayed = first[..12].filter(book => second.has(book))
  [one, other] = [0, 1].map(_ => {
    right.find(stayed[rng.below(stayed.size)]) else panic("it stayed")
  }) else panic("two books")

  var wrong = copy right
  if each(false, true) {
    (wrong[one].price, wrong[other].price) = (right[other].price, right[one].price)
  } else {
    wrong[one].is_in_stock = right[other].is_in_stock
    wrong[other].is_in_stock = right[one].is_in_stock
  }

  if wrong != right {
    expect not is_match(in_catalogs(first, wrong, second, has_time: true))
  }
}

test "a record that only one old answer has keeps its place" {
  (first, second) = each(("a1 b2", "z9 a1 b2"), ("z9 a1 b2", "a1 b2"))
  lines = in_catalogs(books(first), books(each("a1 z9 b2", "a1 b2 z9")), books(second), true)
  expect lines[0].starts_with("body: another order") and lines[0].count("<name>z") == 2
}

test "the new answer may have just some of the records that were added" {
  (first, second) = (books("a1 b2 c3"), books("z9 y8 a1 x7 b2 c3 w6"))
  new = books(each("y8 a1 b2 c3", "z9 a1 x7 b2 c3", "a1 x7 b2 c3 w6", "z9 y8 a1 b2 c3 w6"))
  expect is_match(in_catalogs(first, new, second, has_time: true))
  expect is_match(found("", "[0]", "[2,0]", "[1,0,2,0]"))
}

test "if the old lists have just the same items, copies that move are a shuffle" {
  expect found("", "[1,2,0,0]", "[2,0,1,0]", "[0,0,1,2]") == ["noise body"]
  expect not is_match(found("", "[1,2,0,0]", "[2,0,1,0]", "[0,0,1,2,3]"))
}

test "a real shuffle is still one if a record is added too, but only within its stretch" {
  (first, second) = (books("a1 b1 c2 d2 e3"), books("z1 e3 a1 d2 b1 c2"))
  expect is_match(in_catalogs(first, books("e3 d2 c2 b1 a1"), second, has_time: true))

  // Both old answers end with a price of 1, but it isn't the same book's.
  expect is_match(in_catalogs(books("a2 b1 c1"), books("b1 c1 a2"), books("z1 c1 a2 b1"), true))

  (was, later) = ("[1,2,3,4,0]", "[0,2,1,4,3,0]")
  expect found("", was, "[2,1,3,4,0]", later) == ["noise body", "noise body[]"]
  expect not is_match(found("", was, "[1,3,2,4,0]", later))
}

test "rounded copies keep their order when one is added" {
  (first, second) = ("[0.001,0.001,0.001,0.001]", "[0.001,0.001,0.001,1.001,0.001,0.001]")
  expect is_match(found("allow body[] within 0.01", first, "[0,0,0,1,0,0]", second))
}

test "so do copies that were only close before they were rounded" {
  (first, second) = ("[1,2.001,5,2.001,2]", "[1,5,2.001,2]")
  expect is_match(found("allow body[] within 0.01", first, "[1,2,5,2,2]", second))
}

test "an added record's lines can't cover for those of the one before it" {
  (first, second) = (books("a1 b2 c1 d2"), books("a1 z1 b2 y2 c1 d2"))
  expect not is_match(in_catalogs(first, books("a2 z1 b1 y2 c1 d2"), second, has_time: false))
  expect found("", "[1,2,0]", "[1,0,2,0]", "[0,1,2,0]")[0]
    == "body: another order, 0; 1; 2; 0 > 1; 0; 2; 0"
}
