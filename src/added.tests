// Compares lists and texts in which some items look alike, and others come or go.
import random
import web
import ./samples { found, found_in }

fn is_match(lines: [Text]) -> Bool {
  lines.all(it => it.starts_with("noise ") or it.starts_with("allowed "))
}

data Book { name: Text, price: Int, is_in_stock: Bool = true }

fn Book.xml(self) -> Text {
  stock = if @is_in_stock { "yes" } else { "no" }
  "<book>\n<name>{@name}</name>\n<stock>{stock}</stock>\n<price>{@price}</price>\n</book>\n"
}

// If `has_time`, each answer begins with a line that's its own.
fn in_catalogs(first: [Book], new: [Book], second: [Book], has_time: Bool) -> List<Text> {
  sent = List.filled_by(3, at => {
    start = if has_time { "<at>{1000 + at}</at>\n" } else { "" }
    body = start + [first, new, second][at].map(book => book.xml()).join("")
    web.reply(200, body, [("Content-Type", "application/xml")])
  })

  found_in("", sent)
}

// Writes "a1 b2" as two books, each with its name and price.
fn books(words: Str) -> List<Book> {
  words.words().map(it => Book { name: it[..1], price: it[1..].to_int() else panic("no price") })
}

test "a record that's added at the top doesn't hide prices on the wrong records" {
  (first, second) = each(("a1 b2", "z9 a1 b2"), ("z9 a1 b2", "a1 b2"))
  (start, has_time) = (each("", "z9 "), each(false, true))
  expect in_catalogs(books(first), books("{start}a2 b1"), books(second), has_time)[0]
    .starts_with("body: another order")
  expect in_catalogs(books(first), books("{start}a1 b2"), books(second), has_time)
    == ["noise body[]"]
}

test "nor does one that's added anywhere among a hundred" (seed: u64) {
  var rng = random.new(seed)
  shorter =
    List.filled_by(100, n => Book { name: "b{n}", price: n, is_in_stock: rng.below(2) == 0 })
  (at, has_time) = ([0, 50, 100][rng.below(3)], rng.below(2) == 0)
  longer = shorter[..at] + [Book { name: "z", price: 999 }] + shorter[at..]
  (first, second) = if rng.below(2) == 0 { (shorter, longer) } else { (longer, shorter) }
  right = if rng.below(2) == 0 { first } else { second }
  expect is_match(in_catalogs(first, right, second, has_time))

  one = rng.below(100)
  other = (one + 1 + rng.below(99)) % 100
  wrong = right.map(book => {
    price = if book.price == one { other } else if book.price == other { one } else { book.price }
    Book { ..book, price }
  })

  expect in_catalogs(first, wrong, second, has_time)[0].starts_with("body: another order")
}

test "a copy that's added isn't a move, but an item that's in another place is" {
  (first, new) = (`["a","b","x"]`, `["b","a","x"]`)
  expect found("", first, new, `["x","a","b","x"]`)[0]
    == `body: another order, "a"; "b"; "x" > "b"; "a"; "x"`
  expect is_match(found("unordered body", first, new, `["x","a","b","x"]`))
  expect found("", first, new, `["x","a","b"]`) == ["noise body"]
}
