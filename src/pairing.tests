// Each word is an item, whose key is its first letter. Each row is shown as first/new/second.
fn paired(first: Str, new: Str, second: Str) -> Text {
  (a, n, b) = (labels(first), labels(new), labels(second))
  pair(a, n, b)
    .map(row => "{word(a, row.first)}/{word(n, row.new)}/{word(b, row.second)}")
    .join(" ")
}

fn labels(words: Str) -> List<Label> {
  words.words().map(it => Label { key: it[..1], likeness: it, content: it })
}

fn word(items: [Label], index: Size?) -> Text { items[index else return "-"].content }

test paired {
  "a1 b1", "b2 a2", "b3 a3" => "a1/a2/a3 b1/b2/b3"
  "a b", "c a", "a b"       => "a/a/a b/-/b -/c/-"
  "a a", "a", "a a"         => "a/a/a a/-/a"
  "a", "a a", "a"           => "a/a/a -/a/-"
  "a1 a2", "a2", "a1 a2"    => "a1/-/a1 a2/a2/a2"
  "a x", "a y", "a z"       => "a/a/a x/y/z"
  "a x", "a", "a z"         => "a/a/a x/-/z"
  "a x", "a a", "a z"       => "a/a/a x/-/z -/a/-"
  "a x", "a y", "a"         => "a/a/a x/-/- -/y/-"
  "", "", ""                => ""
}
