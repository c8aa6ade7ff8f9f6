type Few = Int where 0 <= it <= 2

// A request, with the place and the length of each of its differences.
type Differing { body_sizes: Few, differences: List<(Few, Few)> }

fn example(line: Int, body_sizes: Int, place: Int, length: Int) -> Example {
  cause = Cause { place: "{place}", change: :missing }
  Example {
    request: Request { line, method: :get, target: "/" },
    body_sizes,
    difference: Difference { cause, path: "{place}", was: "x".repeat(length), now: none },
  }
}

test "each group has all its differences, and the smallest one" (
  run: List<Differing>,
  backward: Bool,
) {
  var tally = Tally.new(), seen = List<(Int, Int, Int, Int)>()
  for at in 0..run.size {
    line = if backward { run.size - 1 - at } else { at }
    Differing { body_sizes, differences } = run[line]
    if differences.is_empty() { continue }
    examples = differences.map(((place, length)) => example(line, body_sizes, place, length))
    findings = compare.Findings { differences: examples.map(it => it.difference) }
    tally.add(examples[0].request, :differed(Comparison { status: 200, body_sizes, findings }))
    for (place, length) in differences { seen.push((place, body_sizes, length, line)) }
  }

  expect tally.groups.size == Set.of(seen.map(it => it.0)).size
  for cause, group in tally.groups {
    members = seen.filter(it => "{it.0}" == cause.place).sorted()
    (place, body_sizes, length, line) = members[0]
    expect group.count == members.size
    expect group.lines == Set.of(members.map(it => it.3))
    expect group.smallest == example(line, body_sizes, place, length)
  }
}

test "the exit code is that of the worst outcome" {
  request = Request { line: 1, method: :get, target: "/" }
  comparison = Comparison { status: 200, body_sizes: 0, findings: compare.Findings {} }
  var tally = Tally.new()
  expect tally.exit_code() == 3
  tally.add(request, :matched(comparison))
  expect tally.exit_code() == 0
  tally.add(request, :unanswered([]))
  expect tally.exit_code() == 3
  tally.add(request, :differed(comparison))
  expect tally.exit_code() == 1
}
