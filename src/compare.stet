// Walks the old server's two answers and the new server's side by side, and judges each place.
import ./agreement { agrees, agrees_at, items_agree, members_agree, row_agrees, rows_agree }
import ./judge { Change, judge, seen_once }
import ./leftovers
import ./lineup { Lineup }
import ./list_order
import ./field_values
import ./order
import ./pairing { Row }
import ./path { Step, place_of }
import ./rules { Rules }
import ./three { Three }
import ./value { Member, Members, Value, kind_of, member }
import ./words

// Differences that have the same cause are grouped. `place` is a general path.
pub data Cause { place: Text, change: Change }

pub data Difference {
  cause: Cause,
  path: Text,
  was: Text?,
  now: Text?,
  did_vary: Bool = false,  // whether the old server disagreed with itself here too
  // How many bytes at the start of `was` and of `now` are known to differ only by noise.
  agreed_sizes: (Size, Size) = (0, 0),
}

pub data Findings {
  differences: List<Difference> = [],
  // The general paths at which the old server disagreed with itself.
  noisy_places: Set<Text> = Set(),
  // Those at which a new value passed only because of an `allow`.
  allowed_places: Set<Text> = Set(),
}

// The answers have been through `Rules.prepare`.
pub fn compare(first: Value, new: Value, second: Value, rules: Rules) -> Findings {
  claim if result.differences.is_empty() { agrees(first, new, second, rules, []) }
  claim if new == first or new == second { result.differences.is_empty() }

  var walk = Walk { rules }
  walk.visit(first, new, second)
  take walk.findings
}

type Walk { rules: read Rules, steps: List<Step> = [], findings: Findings = Findings {} }

// The walk is back where it was, and has lost no difference.
spec fn goes_on(before: Walk, after: Walk) -> Bool {
  identical(after.rules, before.rules)
    and after.steps == before.steps
    and after.findings.differences.size >= before.findings.differences.size
}

spec fn found_none(before: Walk, after: Walk) -> Bool {
  after.findings.differences.size == before.findings.differences.size
}

fn Walk.visit(edit self, first: read Value?, new: read Value?, second: read Value?) {
  claim goes_on(old self, self)
  claim if found_none(old self, self) { agrees(first, new, second, @rules, place_of(@steps)) }
  claim if new == first or new == second { found_none(old self, self) }

  verdict = judge(first, new, second)
  if verdict is :same { return }

  // Where all three have parts, each part gets its own verdict, so one that varies can't excuse
  // the others.
  if first is some(:object(a)) and new is some(:object(n)) and second is some(:object(b)) {
    return @visit_members(a, n, b)
  }

  if first is some(:list(kind, a))
      and new is some(:list(new_kind, n))
      and second is some(:list(second_kind, b))
      and new_kind == kind
      and second_kind == kind {
    @visit_items(a, n, b)
    proof if found_none(old self, self) {
      items_agree(first, kind, n, second, a, b, @rules, place_of(@steps))
    }

    return
  }

  held_steady = @held_steady(first, second)
  if held_steady and (new == first or new == second) { return }
  if (held_steady or verdict is :real(_)) and @is_allowed(first, new, second) {
    prove agrees(first, new, second, @rules, place_of(@steps))
    @record_allowed()
    if not held_steady { @record_noise() }
    return
  }

  if verdict is :real(_) and seen_once(first, new, second) is some(seen) {
    if @visit_alone(seen, new) { @record_noise() }
    return
  }

  match verdict {
    :same => {}
    :noise if held_steady => @record(:other_value, first?.show(), new?.show())
    :noise => {
      proof if new is some(given) and new != first and new != second {
        agreement.noise_agrees(first, given, second, @rules, place_of(@steps))
      }

      @record_noise()
    }
    :real(change) => {
      shows_second = first is none or (change is :other_value and kind_of(first) != kind_of(new))
      was = if shows_second { second?.show() } else { first?.show() }
      @record(change, was, new?.show(), not held_steady, agreed_sizes(first, new, second))
    }
  }
}

// Two old values that differ only as allowed aren't noise.
fn Walk.held_steady(self, first: read Value?, second: read Value?) -> Bool {
  claim result == agreement.held_steady(first, second, @rules, place_of(@steps))

  first == second or @rules.lets(@steps, first, second) or @rules.lets(@steps, second, first)
}

fn Walk.is_allowed(self, first: read Value?, new: read Value?, second: read Value?) -> Bool {
  claim result == agreement.is_allowed(first, new, second, @rules, place_of(@steps))

  @rules.lets(@steps, first, new) or @rules.lets(@steps, second, new)
}

// Compares `new` with a value that only one old answer has, as if that had held steady. Returns
// whether they agree.
fn Walk.visit_alone(edit self, seen: read Value?, new: read Value?) -> Bool {
  claim goes_on(old self, self)
  claim result == found_none(old self, self)
  claim if result { agrees(seen, new, seen, @rules, place_of(@steps)) }
  claim if new == seen { result }

  start = @findings.differences.size
  @visit(seen, new, seen)
  for edit difference in @findings.differences[start..] { difference.did_vary = true }
  @findings.differences.size == start
}

// Only a line can have both noise and a real difference in it.
fn agreed_sizes(first: read Value?, new: read Value?, second: read Value?) -> (Size, Size) {
  (some(:line(a)), some(:line(n)), some(:line(b))) = (first, new, second) else return (0, 0)
  (in_first, in_new) = words.agreed_sizes(a, n, b)
  (value.shown_offset(a[..in_first]), value.shown_offset(n[..in_new]))
}

fn Walk.visit_members(edit self, first: Members, new: Members, second: Members) {
  claim goes_on(old self, self)
  claim if found_none(old self, self) {
    agrees(Value.object(first), Value.object(new), Value.object(second), @rules, place_of(@steps))
  }

  claim if new == first or new == second { found_none(old self, self) }

  spec place = place_of(@steps)
  names = names_in(first, new, second)
  for done, name in names {
    invariant goes_on(old self, self)
    invariant if found_none(old self, self) {
      every at in 0..done { agrees_at(first, new, second, names[at], @rules, place) }
    }

    @steps.push(:field(name))
    prove place_of(@steps) == place + [name]
    if name == "body" and alone_in_status(first, new, second) is some(own) {
      _ = @visit_alone(member(own, name), member(new, name))
    } else {
      @visit(member(first, name), member(new, name), member(second, name))
    }

    _ = @steps.pop()
  }

  proof if found_none(old self, self) { members_agree(first, new, second, @rules, place) }
}

// If the old statuses differ, returns the old answer that has the new one's.
fn alone_in_status(first: Members, new: Members, second: Members) -> read Members? {
  (a, n, b) = (status_in(first), status_in(new), status_in(second))
  if a == b { return none }
  if n == a { first } else if n == b { second } else { none }
}

// Only a whole answer has a value of this kind, and only if its status isn't ignored.
fn status_in(parts: Members) -> u16? {
  if kind_of(member(parts, "status")) is :status(code) { code } else { none }
}

fn names_in(first: [Member], new: [Member], second: [Member]) -> List<Str> {
  claim every it in first { result.has(it.name) }
  claim every it in new { result.has(it.name) }
  claim every it in second { result.has(it.name) }

  var names = List<Str>()
  for it in first { names.push(it.name) }
  for it in new { names.push(it.name) }
  for it in second { names.push(it.name) }
  names.sort()
  names.dedup()
  names
}

fn Walk.visit_items(edit self, first: [Value], new: [Value], second: [Value]) {
  claim goes_on(old self, self)
  claim if found_none(old self, self) {
    any rows: List<Row> {
      rows_agree(rows, first, new, second, @rules, place_of(@steps))
    }
  }

  claim if new == first or new == second { found_none(old self, self) }

  found_before = @findings.differences.size
  list = lineup.of(Three { first, new, second }, @rules, @steps)
  @visit_rows(list)
  if not @rules.is_unordered(@steps) { @check_order(list) }

  // Unless each item has a key of its own, the pairing was a guess, and may have hidden a change.
  is_guess = first != second and list.labeling?.has_own_keys != true
  if is_guess and not list.is_old_list and @findings.differences.size == found_before {
    @check_field_values(list.lists)
  }
}

fn Walk.visit_rows(edit self, list: Lineup) {
  spec lists = list.lists
  spec place = place_of(old @steps)
  proved require list.is_fair()
  claim goes_on(old self, self)
  claim if found_none(old self, self) {
    every row in list.rows {
      row_agrees(row, lists.first, lists.new, lists.second, @rules, place)
    }
  }

  claim if list.is_old_list { found_none(old self, self) }

  census = leftovers.census(list)
  for done, row in list.rows {
    invariant goes_on(old self, self)
    invariant if found_none(old self, self) {
      every at in 0..done {
        not leftovers.is_lacking(list.rows[at])
          and (census.lacks_item
            or row_agrees(list.rows[at], lists.first, lists.new, lists.second, @rules, place))
      }
    }

    @steps.push(list.step_to(row))
    prove place_of(@steps) == place + [none]
    (a, n, b) = (list.item(row, :first), list.item(row, :new), list.item(row, :second))
    match census.explain(list, row) {
      some(:difference(change, was)) => @record(change, was?.show(), n?.show())
      some(:takes_spare_room(was)) => _ = @visit_alone(was, n)
      none if list.namesake_in(row) is some(turn) => {
        // The second visit only lists the places where the two old items differ.
        seen = list.item(row, turn)
        if @visit_alone(seen, n) { @visit(a, seen, b) }
      }
      none => @visit(a, n, b)
    }

    _ = @steps.pop()
  }
}

fn Walk.check_order(edit self, list: Lineup) {
  proved require list.is_fair()
  claim goes_on(old self, self)
  claim if found_none(old self, self) {
    order.is_kept(list.rows.filter_map(row => agreement.positions(row)))
  }

  claim if list.is_old_list { found_none(old self, self) }

  match list_order.check(list) {
    :steady => {}
    :shuffled => @record_noise()
    :broken(turn) => {
      (was, now) = list_order.example(list, turn)
      @record(:other_order, was, now)
    }
  }
}

fn Walk.check_field_values(edit self, lists: Three<[Value]>) {
  claim goes_on(old self, self)

  survey = field_values.check(lists, @rules, @steps + [Step.some_item])
  for steps in survey.allowed { @findings.allowed_places.add(path.general(steps)) }

  depth = @steps.size
  for mismatch in survey.mismatches {
    @steps.extend(mismatch.steps[depth..])
    @record(:other_value, mismatch.lost, mismatch.gained, did_vary: true)
    @steps.truncate(depth)
  }
}

fn Walk.record(
  edit self,
  change: Change,
  take was: Text?,
  take now: Text?,
  did_vary: Bool = false,
  agreed: (Size, Size) = (0, 0),
) {
  cause = Cause { place: path.general(@steps), change }
  @findings.differences.push(Difference {
    cause,
    path: path.exact(@steps),
    was,
    now,
    did_vary,
    agreed_sizes: agreed,
  })
}

fn Walk.record_noise(edit self) { @findings.noisy_places.add(path.general(@steps)) }

fn Walk.record_allowed(edit self) { @findings.allowed_places.add(path.general(@steps)) }
