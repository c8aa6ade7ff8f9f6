// Writes a tally for people to read.
import printf
import ./judge { Change }
import ./requests { Request }
import ./tally { Group, Tally }

pub fn text(tally: Tally) -> Text {
  var lines = summary(tally)
  if not tally.groups.is_empty() { lines.append(["", "Differences, by cause"]) }
  for index, group in tally.sorted_groups() { lines.append(group_lines(index + 1, group, tally)) }

  if not tally.failures.is_empty() { lines.append(["", "Unanswered"]) }
  for (failure, failed) in tally.sorted_failures() {
    lines.push("  {failure.server.label} server: {failure.reason}")
    lines.push("    {count_of_requests(failed.size)}, first {located(failed[0])}")
  }

  lines.append(place_lines("Noise, where the old server disagreed with itself", tally.noise))
  lines.append(place_lines("Allowed, where a rule let a change through", tally.allowed))

  // Much of this came from the servers, and mustn't be able to steer a terminal.
  lines.map(line => printf.replace_control_chars(line) + "\n").join("")
}

fn summary(tally: Tally) -> List<Text> {
  total = count_of_requests(tally.matched + tally.differed + tally.unanswered)
  var lines: List<Text> = [
    "{total}: {tally.matched} matched, {tally.differed} differed, {tally.unanswered} unanswered",
  ]

  // This gives away a run in which both servers only ever said 401 or 404.
  statuses = tally.matched_by_status.keys()
    .sorted()
    .map(status => "{tally.matched_by_status[status]} with status {status}")
  if not statuses.is_empty() { lines.push("Matched: {statuses.join(", ")}") }
  lines
}

fn group_lines(number: Int, group: Group, tally: Tally) -> List<Text> {
  difference = group.smallest.difference
  cause = difference.cause
  (was, now) = excerpts(
    difference.was else "(nothing)",
    difference.now else "(nothing)",
    difference.agreed_sizes,
  )
  var lines: List<Text> = [
    "",
    "{number}. {cause.place}: {describe(cause.change)}",
    "   {group.count.with_noun("time", "times")} in {count_of_requests(group.lines.size)}",
    "   smallest: {located(group.smallest.request)}",
    "   at:  {difference.path}",
    "   old: {was}",
    "   new: {now}",
  ]

  if cause.change is :other_value | :other_order
      and not difference.did_vary
      and tally.noise.has(cause.place) {
    lines.push("   The old server held steady here, though this field varied elsewhere.")
  }

  lines
}

fn place_lines(heading: Str, counts: Map<Text, Int>) -> List<Text> {
  if counts.is_empty() { return [] }
  var lines: List<Text> = ["", heading]
  for place in counts.keys().sorted() {
    lines.push("  {place}, in {count_of_requests(counts[place])}")
  }

  lines
}

pub table describe(change: Change) -> Text {
  :missing              => "missing from the new answer"
  :added                => "only in the new answer"
  :other_kind(was, now) => "{was.label()} became {now.label()}"
  :other_value          => "another value"
  :fewer_copies         => "the new answer has fewer copies of an item"
  :more_copies          => "the new answer has more copies of an item"
  :longer               => "the new list is longer than both old ones"
  :other_order          => "another order"
}

fn count_of_requests(count: Int) -> Text { count.with_noun("request", "requests") }

fn located(request: Request) -> Text { "{request.show()} (line {request.line})" }

const excerpt_bytes = 120
const context_bytes = 30

// Shortens two long values to the part where they begin to differ by more than noise.
fn excerpts(was: Str, now: Str, agreed_sizes: (Size, Size) = (0, 0)) -> (Text, Text) {
  if was.size <= excerpt_bytes and now.size <= excerpt_bytes { return (was, now) }
  var in_was = agreed_sizes.0, in_now = agreed_sizes.1
  while in_was < was.size and in_now < now.size and was[in_was] == now[in_now] {
    in_was += 1
    in_now += 1
  }

  (excerpt(was, in_was), excerpt(now, in_now))
}

fn excerpt(whole: Str, differs_at: Int) -> Text {
  start = whole.first_bytes(max(differs_at - context_bytes, 0)).size
  part = whole[start..].first_bytes(excerpt_bytes)
  "{if start > 0 { "…" } else { "" }}{part}{if start + part.size < whole.size { "…" } else { "" }}"
}

test "long values are cut to where they differ" {
  (before, after) = ("é".repeat(100), "z".repeat(200))
  (was, now) = excerpts("{before}à{after}", "{before}è")
  expect was == "…{"é".repeat(15)}à{"z".repeat(88)}…"
  expect now == "…{"é".repeat(15)}è"
}

test "excerpts of different values are different" (start: Text, one: Text, other: Text) {
  (was, now) = excerpts(start.repeat(40) + one, start.repeat(40) + other)
  expect (was == now) == (one == other)
}
