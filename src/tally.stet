// Adds up the outcomes of all the requests. The order in which they're added doesn't matter.
import ./compare { Cause, Difference }
import ./outcome { Comparison, Failure, Outcome }
import ./requests { Request }

pub type Tally {
  pub readonly matched: Int = 0,
  pub readonly differed: Int = 0,
  pub readonly unanswered: Int = 0,
  pub readonly matched_by_status: Map<u16, Int> = Map(),
  pub readonly groups: Map<Cause, Group> = Map(),
  pub readonly failures: Map<Failure, List<Request>> = Map(),
  // For each general path, the number of requests in which the old server varied there.
  pub readonly noise: Map<Text, Int> = Map(),
  // And the number in which a new value passed there only because of an `allow`.
  pub readonly allowed: Map<Text, Int> = Map(),
}

// `count` is of differences, and `lines` are those of the requests that had any.
pub data Group { count: Int, lines: Set<Int>, smallest: Example }

pub data Example { request: Request, body_sizes: Int, difference: Difference }

pub fn Tally.new() -> Tally { Tally {} }

pub fn Tally.snapshot(self) -> Tally {
  claim identical(result, self)

  self
}

pub fn Tally.add(edit self, request: Request, outcome: Outcome) {
  claim @matched == old @matched + if outcome is :matched(_) { 1 } else { 0 }
  claim @differed == old @differed + if outcome is :differed(_) { 1 } else { 0 }
  claim @unanswered == old @unanswered + if outcome is :unanswered(_) { 1 } else { 0 }
  claim if outcome is :differed(comparison) {
    are_added(old @groups, @groups, request, comparison.body_sizes, comparison.findings.differences)
  } else {
    identical(@groups, old @groups)
  }

  match outcome {
    :matched(comparison) => {
      @matched += 1
      @matched_by_status.increment(comparison.status)
      count_places(edit @noise, comparison.findings.noisy_places)
      count_places(edit @allowed, comparison.findings.allowed_places)
    }
    :differed(comparison) => {
      @differed += 1
      count_places(edit @noise, comparison.findings.noisy_places)
      count_places(edit @allowed, comparison.findings.allowed_places)
      spec before = @groups
      for at, difference in comparison.findings.differences {
        invariant are_added(
          before,
          @groups,
          request,
          comparison.body_sizes,
          comparison.findings.differences[..at],
        )

        add_example(edit @groups, Example {
          request,
          body_sizes: comparison.body_sizes,
          difference,
        })
      }
    }
    :unanswered(failures) => {
      @unanswered += 1
      for failure in failures { @failures.get_or_insert(failure, []).push(request) }
    }
  }
}

// Says how the groups take in the differences of one request.
spec fn are_added(
  before: Map<Cause, Group>,
  after: Map<Cause, Group>,
  request: Request,
  body_sizes: Int,
  added: [Difference],
) -> Bool {
  // Each is counted once, in the group for its cause.
  are_counted = every cause: Cause {
    (after.get(cause)?.count else 0)
      == (before.get(cause)?.count else 0) + added.count(it => it.cause == cause)
  }

  // That group names the request, and shows an example that's no larger.
  are_shown = every difference in added {
    after.get(difference.cause) is some(group)
      and group.lines.has(request.line)
      and is_no_larger(group.smallest, Example { request, body_sizes, difference })
  }

  // A group keeps the requests that it had, and its example never gets larger.
  are_kept = every cause, was in before {
    after.get(cause) is some(group)
      and is_no_larger(group.smallest, was.smallest)
      and every line in was.lines { group.lines.has(line) }
  }

  // No example is made up.
  are_real = every cause, group in after {
    before.get(cause)?.smallest == group.smallest
      or (group.smallest.request == request
        and group.smallest.body_sizes == body_sizes
        and group.smallest.difference.cause == cause
        and added.has(group.smallest.difference))
  }

  are_counted and are_shown and are_kept and are_real
}

// The bodies' sizes decide, then the values', and then the lines.
spec fn is_no_larger(one: Example, other: Example) -> Bool {
  if one.body_sizes != other.body_sizes { return one.body_sizes < other.body_sizes }
  if value_sizes(one) != value_sizes(other) { return value_sizes(one) < value_sizes(other) }
  one.request.line <= other.request.line
}

spec fn value_sizes(example: Example) -> Int {
  (example.difference.was else "").size + (example.difference.now else "").size
}

fn count_places(edit counts: Map<Text, Int>, places: Set<Text>) {
  for place in places { counts.increment(place) }
}

fn add_example(edit groups: Map<Cause, Group>, take example: Example) {
  spec given = old example
  spec cause = given.difference.cause

  // The first difference with a cause starts a group.
  claim if not (old groups).has(cause) {
    groups.get(cause) is some(group)
      and group.count == 1
      and group.smallest == given
      and group.lines.has(given.request.line)
  }

  // A later one is counted, and the group keeps whichever example is smaller.
  claim if (old groups).get(cause) is some(before) {
    groups.get(cause) is some(group)
      and group.count == before.count + 1
      and (group.smallest == given or group.smallest == before.smallest)
      and group.smallest.body_sizes == min(given.body_sizes, before.smallest.body_sizes)
      and is_no_larger(group.smallest, given)
      and is_no_larger(group.smallest, before.smallest)
      and group.lines.has(given.request.line)
      and every line in before.lines { group.lines.has(line) }
  }

  claim every other: Cause {
    other == cause or identical(groups.get(other), (old groups).get(other))
  }

  line = example.request.line
  if edit groups.get(example.difference.cause) is some(group) {
    group.count += 1
    group.lines.add(line)
    if example.rank() < group.smallest.rank() { group.smallest = example }
  } else {
    key = copy example.difference.cause
    groups[key] = Group { count: 1, lines: Set.of([line]), smallest: example }
  }
}

fn Example.rank(self) -> (Int, Int, Int) {
  shown_sizes = (@difference.was?.size else 0) + (@difference.now?.size else 0)
  (@body_sizes, shown_sizes, @request.line)
}

// The groups that touch the most requests come first.
pub fn Tally.sorted_groups(self) -> List<Group> {
  claim is_permutation(result, @groups.values())

  @groups.values().sorted_by(group => {
    (-group.lines.size, group.smallest.difference.cause.place[..], group.smallest.request.line)
  })
}

// Each failure comes with its requests, and both are in the order of the list.
pub fn Tally.sorted_failures(self) -> List<(Failure, List<Request>)> {
  @failures
    .map((failure, failed) => (failure, failed.sorted_by(it => it.line)))
    .sorted_by(it => (it.1[0].line, Int(it.0.server), it.0.reason[..]))
}

pub fn Tally.exit_code(self) -> u8 {
  claim (result == 0) == (@matched > 0 and @differed == 0 and @unanswered == 0)
  claim (result == 1) == (@differed != 0)
  claim result is 0 | 1 | 3

  if @differed != 0 { 1 } else if @unanswered != 0 or @matched <= 0 { 3 } else { 0 }
}
