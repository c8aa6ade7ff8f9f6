// Each word is an item, whose key is its first letter. Each row is shown as first/new/second.
fn paired(first: Str, new: Str, second: Str) -> Text {
  (a, n, b) = (labels(first), labels(new), labels(second))
  pair(a, n, b)
    .map(row => "{word(a, row.first)}/{word(n, row.new)}/{word(b, row.second)}")
    .join(" ")
}

fn labels(words: Str) -> List<Label> {
  words.words().map(it => Label { key: it[..1], likeness: it, content: it })
}

fn word(items: [Label], index: Size?) -> Text { items[index else return "-"].content }

test paired {
  "a1 b1", "b2 a2", "b3 a3" => "a1/a2/a3 b1/b2/b3"
  "a b", "c a", "a b"       => "a/a/a b/-/b -/c/-"
  "a a", "a", "a a"         => "a/a/a a/-/a"
  "a", "a a", "a"           => "a/a/a -/a/-"
  "a1 a2", "a2", "a1 a2"    => "a1/-/a1 a2/a2/a2"
  "a x", "a y", "a z"       => "a/a/a x/y/z"
  "a x", "a", "a z"         => "a/a/a x/-/z"
  "a x", "a a", "a z"       => "a/a/a x/-/z -/a/-"
  "a x", "a y", "a"         => "a/a/a x/-/- -/y/-"
  "", "", ""                => ""
}

test "by position, the rows are those of items that all look alike" {
  (first, new, second) = (Size(each(0..4)), Size(each(0..4)), Size(each(0..4)))
  expect by_position(first, new, second)
    == pair(labels("a ".repeat(first)), labels("a ".repeat(new)), labels("a ".repeat(second)))
}

// Each part of a label tells apart more items than the one before.
type Bit = Int where 0 <= it <= 1
type Few = Int where 0 <= it <= 2
type Drawn = List<(Few, Bit, Bit)> where it.size <= 6

fn drawn_labels(items: Drawn) -> List<Label> {
  items.map(((a, b, c)) => Label { key: "{a}", likeness: "{a}{b}", content: "{a}{b}{c}" })
}

fn part_of(label: Label, closeness: Int) -> Text {
  [label.content, label.likeness, label.key, ""][closeness]
}

// A slow version, which searches the rows for each item, and has no case for equal lists.
fn plainly_paired(first: [Label], new: [Label], second: [Label]) -> List<Row> {
  var rows = List.filled_by(first.size, index => Row { first: index })
  for closeness in 0..4 {
    for index, label in second {
      if rows.any(row => row.second == index) { continue }
      found = rows.find_where(row => {
        row.second is none
          and row.first is some(at)
          and part_of(first[at], closeness) == part_of(label, closeness)
      })

      if found is some(at) {
        rows[at].second = index
      } else if closeness == 3 {
        rows.push(Row { second: index })
      }
    }
  }

  // Every old item, with its row.
  olds = List.filled_by(first.size, at => (first[at], at)) + List.filled_by(second.size, at => {
    (second[at], rows.find_where(row => row.second == at) else panic("it has a row"))
  })

  for closeness in 0..4 {
    for index, label in new {
      if rows.any(row => row.new == index) { continue }
      is_known = olds.any(it => it.0.key == label.key)
      found = olds.first_where(((offered, at)) => {
        rows[at].new is none
          and if closeness < 3 {
            part_of(offered, closeness) == part_of(label, closeness)
          } else {
            not is_known and rows[at].second is some(other) and second[other].key != offered.key
          }
      })

      if found is some((_, at)) {
        rows[at].new = index
      } else if closeness == 3 {
        rows.push(Row { new: index })
      }
    }
  }

  rows
}

test "the most alike items share a row, and then those that were replaced" (
  one: Drawn,
  other: Drawn,
  third: Drawn,
) {
  first = drawn_labels(one)
  (new, second) = (drawn_labels(each(one, other, third)), drawn_labels(each(one, other)))
  expect pair(first, new, second) == plainly_paired(first, new, second)
}
