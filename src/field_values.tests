import random
import ./samples { Name, Sample, parsed }

fn shown(found: [Mismatch]) -> List<Text> {
  found.map(it => "{path.exact(it.steps)} {it.lost else "-"} > {it.gained else "-"}")
}

fn items(source: Str) -> List<Value> {
  :list(_, all) = parsed(source) else panic("not a list")
  all
}

fn mismatches(first: [Value], new: [Value], second: [Value]) -> List<Mismatch> {
  check(Three { first, new, second }, Rules.of([]), []).mismatches
}

fn changed(first: Str, new: Str, second: Str) -> List<Text> {
  shown(mismatches(items(first), items(new), items(second)))
}

test changed {
  `[{"a":1},{"a":2}]`, `[{"a":2},{"a":1}]`, `[{"a":2},{"a":1}]`             => []
  `[{"a":1},{"a":2}]`, `[{"a":"1"},{"a":2}]`, `[{"a":2},{"a":1}]`           => [`a 1 > "1"`]
  `[{"a":1},{"a":2}]`, `[{"a":8},{"a":9}]`, `[{"a":2},{"a":3}]`             => []
  `[{"a":1},{}]`, `[{},{}]`, `[{},{"a":1}]`                                 => ["a 1 > -"]
  `[{"a":1},{}]`, `[{"a":1},{"a":1}]`, `[{},{"a":1}]`                       => ["a - > 1"]
  `[{"a":[1]},{"a":[2]}]`, `[{"a":[8]},{"a":[2]}]`, `[{"a":[2]},{"a":[1]}]` => []
}

// A slow version, which lists every single value under its path.
fn singles_in(given: Value, at: Str) -> List<(Text, Text)> {
  match given {
    :scalar(_, spelling) if not at.is_empty() => [(at[1..], spelling)]
    :object(members) => members.flat_map(it => singles_in(it.value, "{at}.{it.name}"))
    else => []
  }
}

type Items = List<List<(Name, Sample)>> where it.size <= 4

test "just the fields whose values the old lists share and the new one doesn't are found" (
  one: Items,
  other: Items,
  third: Items,
  seed: u64,
) {
  var shuffled = copy one, rng = random.new(seed)
  rng.shuffle(edit shuffled)
  lists = [one, each(shuffled, third, one + third), each(shuffled, other, other + one)].map(
    list => list.map(members => Sample.object(members).value())
  )
  singles = lists.map(list => list.flat_map(item => singles_in(item, "")).sorted())

  found = mismatches(lists[0], lists[1], lists[2])
  var expected = List<Text>()
  for field in Set.of(singles.flat_map(all => all.map(it => it.0))) {
    [a, n, b] =
      singles.map(all => all.filter(it => it.0 == field).map(it => it.1)) else panic("three lists")
    if a != b or a == n { continue }
    expected.push(field)

    lost = a.filter(one_value => a.count(it => it == one_value) > n.count(it => it == one_value))
    gained = n.filter(one_value => n.count(it => it == one_value) > a.count(it => it == one_value))
    expect found.first_where(it => path.exact(it.steps) == field) is some(mismatch)
      and (if mismatch.lost is some(was) { lost.has(was) } else { lost.is_empty() })
      and if mismatch.gained is some(now) { gained.has(now) } else { gained.is_empty() }
  }

  expect found.map(it => path.exact(it.steps)).sorted() == expected.sorted()
}
