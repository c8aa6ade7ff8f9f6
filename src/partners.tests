import ./addresses
import ./samples { parsed }

fn singles(values: [Value], is_ordered: Bool) -> List<Single> {
  var made = List<Single>()
  for at, given in values {
    made.push(
      single(at, given, if is_ordered { :all_others } else { :no_other }) else panic("it's single")
    )
  }

  made
}

fn rows_of(lists: [List<Text>], is_ordered: Bool, leeway: Leeway) -> List<Row> {
  [a, n, b] = lists.map(list => list.map(it => parsed(it))) else panic("three lists")
  find(Three { first: a[..], new: n[..], second: b[..] }.map(it => singles(it, is_ordered)), leeway)
}

// Each row is shown as first/new/second, and numbers pass within 1.
fn partnered(first: Str, new: Str, second: Str, is_ordered: Bool = false) -> Text {
  [a, n, b] = [first, new, second].map(it => it.words().map(word => Text(word))) else panic("three")
  one = number.of("1")
  rows_of([a, n, b], is_ordered, Leeway { amount: one })
    .map(row => "{word(a, row.first)}/{word(n, row.new)}/{word(b, row.second)}")
    .join(" ")
}

fn word(words: [Text], at: Size?) -> Text { words[at else return "-"] }

test partnered {
  "1 2", "2 1", "1 2" => "1/1/1 2/2/2"
  "1 2", "2", "1 2"   => "1/-/1 2/2/2"
  "1 2", "2 3", "1 2" => "1/2/1 2/3/2"
  "1", "0 2", "1"     => "1/0/1 -/2/-"
  "1 2", "2", "1"     => "1/2/1 2/-/-"
  "3 1", "2 4", "3"   => "3/4/3 1/2/-"
  "1 1", "2 1", "2 1" => "1/1/1 1/2/2"
  "1 5", "3 9", "9 2" => "1/3/2 5/-/- -/9/9"
}

test "if order counts, values that pass in order are kept so" {
  expect partnered("1.4 1 1.2", "1 1 1", "1.4 1 1.2", true) == "1.4/1/1.4 1/1/1 1.2/1/1.2"
  expect partnered("1.4 1", "1 1.2", "1.4 1", true) == "1.4/1/1.4 1/1.2/1"
}

// One address begins with the other, so each link passes for one beside it.
const drawn_values: [Str] = [
  "0",
  "1",
  "1.5",
  "2",
  "3",
  "4",
  "null",
  `"http://a/x"`,
  `"http://a/v2/x"`,
  `"http://a/v2/v2/x"`,
  `"http://a/v2/v2/v2/x"`,
  `"2026-03-01T10:00:00Z"`,
  `"2026-03-01 11:00:00+01:00"`,
  `"2026-03-01T11:00:00Z"`,
]

type Choice = Int where 0 <= it < 14
type Drawn = List<Choice> where it.size <= 5

// A slow version, which tries every way to fill the seats.
fn most_filled(seats: [List<Text>], items: [Text], leeway: Leeway) -> Int {
  [olds, ..] = seats else return 0
  var most = most_filled(seats[1..], items, leeway)
  for at, item in items {
    if passes(olds, item, leeway) {
      most = max(most, 1 + most_filled(seats[1..], items[..at] + items[at + 1..], leeway))
    }
  }

  most
}

fn passes(olds: [Text], now: Str, leeway: Leeway) -> Bool {
  olds.any(was => was == now or leeway.lets(parsed(was), parsed(now)))
}

test "as many values get a partner as can, and first those that held steady" (
  one: Drawn,
  other: Drawn,
  third: Drawn,
  is_ordered: Bool,
) {
  (from, count) = each((0, 14), (0, 6), (7, 4))
  [a, n, b] = [one, other, each(one, third)].map(list => {
    list.map(it => Text(drawn_values[from + it % count]))
  }) else panic("three lists")

  amount = number.of("1")
  own = each(addresses.of("http://a", "http://a/v2"), addresses.of("http://a/v2", "http://a"))
  leeway = Leeway { amount, same_time: true, addresses: own }
  rows = rows_of([a, n, b], is_ordered, leeway)
  expect rows.filter_map(row => row.first).sorted() == List.filled_by(a.size, at => at)
  expect rows.filter_map(row => row.new).sorted() == List.filled_by(n.size, at => at)
  expect rows.filter_map(row => row.second).sorted() == List.filled_by(b.size, at => at)

  var steady = List<List<Text>>(), all = List<List<Text>>(), in_steady = 0, in_all = 0
  for row in rows {
    olds = [word(a, row.first), word(b, row.second)].filter(it => it != "-")
    if olds.is_empty() { continue }
    all.push(olds)
    if olds is [was, later] {
      expect passes([was], later, leeway)
      steady.push(olds)
    }

    if row.new is some(at) {
      expect passes(olds, n[at], leeway)
      in_all += 1
      if olds.size == 2 { in_steady += 1 }
    }
  }

  expect steady.size == most_filled(a.map(it => [it]), b, leeway)
  expect in_steady == most_filled(steady, n, leeway)
  expect in_all == most_filled(all, n, leeway)
}

test "a link that held steady in two forms leaves the nearer one to a link that needs it" {
  [far, near, plain] = [9, 8, 7].map(at => Text(drawn_values[at])) else panic("three links")
  own = addresses.of("http://a/v2", "http://a")
  expect rows_of([[far, far], [near, plain], [near]], false, Leeway { addresses: own })
    == [Row { first: 0, new: 1, second: 0 }, Row { first: 1, new: 0 }]
}
