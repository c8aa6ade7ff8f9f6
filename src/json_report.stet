// Writes a tally for other programs to read. Unlike the text report, it shortens nothing.
import json { Json }
import ./judge { Change }
import ./report
import ./tally { Group, Tally }

data Report is Json {
  matched: Int,
  differed: Int,
  unanswered: Int,
  matched_by_status: Map<Text, Int>,
  groups: List<GroupEntry>,
  failures: List<FailureEntry>,
  noise: Map<Text, Int>,
  allowed: Map<Text, Int>,
}

data GroupEntry {
  place: Text,
  change: Text,
  description: Text,
  count: Int,
  lines: List<Int>,
  smallest: ExampleEntry,
}

// The values are strings, since not every one is JSON.
data ExampleEntry { line: Int, request: Text, path: Text, was: Text?, now: Text? }

ExampleEntry is Json {
  was as "old"
  now as "new"
  writes_null = true
}

data FailureEntry { server: Text, reason: Text, lines: List<Int> }

pub fn text(tally: Tally) -> Text {
  entries = Report {
    matched: tally.matched,
    differed: tally.differed,
    unanswered: tally.unanswered,
    matched_by_status: Map.of(
      tally.matched_by_status.keys().sorted(),
      status => ("{status}", tally.matched_by_status[status]),
    ),
    groups: tally.sorted_groups().map(group => group_entry(group)),
    failures: tally.sorted_failures().map(((failure, failed)) => FailureEntry {
      server: failure.server.label,
      reason: failure.reason,
      lines: failed.map(request => request.line),
    }),
    noise: by_place(tally.noise),
    allowed: by_place(tally.allowed),
  }

  json.pretty(json.encode(entries)) + "\n"
}

fn by_place(counts: Map<Text, Int>) -> Map<Text, Int> {
  Map.of(counts.keys().sorted(), place => (place, counts[place]))
}

fn group_entry(group: Group) -> GroupEntry {
  (request, difference) = (group.smallest.request, group.smallest.difference)
  GroupEntry {
    place: difference.cause.place,
    change: code(difference.cause.change),
    description: report.describe(difference.cause.change),
    count: group.count,
    lines: group.lines.keys().sorted(),
    smallest: ExampleEntry {
      line: request.line,
      request: request.show(),
      path: difference.path,
      was: difference.was,
      now: difference.now,
    },
  }
}

table code(change: Change) -> Str {
  :missing          => "missing"
  :added            => "added"
  :other_kind(_, _) => "other_kind"
  :other_value      => "other_value"
  :fewer_copies     => "fewer_copies"
  :more_copies      => "more_copies"
  :longer           => "longer"
  :other_order      => "other_order"
}
