// Looks up what the user has declared about a place in an answer.
import ./addresses { Addresses }
import ./keys { Field }
import ./leeway { Leeway }
import ./nesting { Move, Names, Slot }
import ./number { Number }
import ./path { Step, place_of }
import ./pattern { Pattern }
import ./value { Member, Value }

part proofs/rules

// The rules for one request. `structural` has each `ignore`, `rename`, `key` and `unordered`. The
// `allows` are kept apart from those, since they're looked up wherever two values differ.
pub type Rules { structural: List<Rule>, allows: List<Rule> }

pub data Rule { place: Pattern, action: Action }

pub type Action = ignore | rename(to: Names) | key(List<Field>) | unordered | allow(Allowance)

pub type Allowance = within(Number) | same_time | null_left_out | own_address(Addresses)

pub fn Rules.of(all: [Rule]) -> Rules {
  Rules {
    structural: all.filter(rule => rule.action is not :allow(_)),
    allows: all.filter(rule => rule.action is :allow(_)),
  }
}

pub spec fn Rules.says_ignore(self, place: [Text?]) -> Bool {
  any rule in @structural { rule.action is :ignore and pattern.covers(rule.place, place) }
}

pub spec fn Rules.says_unordered(self, place: [Text?]) -> Bool {
  any rule in @structural {
    rule.action is :unordered and pattern.covers(rule.place, place)
  }
}

pub spec fn Rules.keeps_every_order(self) -> Bool {
  every rule in @structural { rule.action is not :unordered }
}

// What the last rule that renames this place says.
spec fn said_names(list: [Rule], place: [Text?]) -> Names? {
  decreases list.size

  rule = try list.last()
  if rule.action is :rename(names) and pattern.covers(rule.place, place) { return names }
  said_names(list[..list.size - 1], place)
}

// An `allow` for this very place names the change from `was` to `now`.
pub spec fn Rules.says_allow(self, place: [Text?], was: Value?, now: Value?) -> Bool {
  claim if result {
    was is none | some(:scalar(_, _)) and now is none | some(:scalar(_, _))
  }

  was != now and match (was, now) {
    (some(:scalar(:number, a)), some(:scalar(:number, n))) =>
      said_amount(@allows, place) is some(amount) and leeway.is_within(a, n, amount)
    (some(:scalar(:string, a)), some(:scalar(:string, n))) => (says(@allows, place, :same_time)
        and leeway.is_same_time(a, n))
      or (said_addresses(@allows, place) is some(servers) and leeway.is_readdressed(a, n, servers))
    (some(:scalar(:null, _)), none) | (none, some(:scalar(:null, _))) =>
      says(@allows, place, :null_left_out) and is_field_in_body(place)
    else => false
  }
}

pub spec fn Rules.allows_nothing(self) -> Bool { @allows.is_empty() }

pub spec fn Rules.allows_nothing_at(self, place: [Text?]) -> Bool {
  every rule in @allows { not pattern.covers(rule.place, place) }
}

spec fn is_field_in_body(place: [Text?]) -> Bool {
  place.size >= 2 and place[0] == "body" and place[place.size - 1] is not none
}

spec fn says(list: [Rule], place: [Text?], allowance: Allowance) -> Bool {
  any rule in list {
    rule.action == :allow(allowance) and pattern.covers(rule.place, place)
  }
}

spec fn said_amount(list: [Rule], place: [Text?]) -> Number? {
  claim if result is not none {
    any rule in list { pattern.covers(rule.place, place) }
  }

  decreases list.size

  rule = try list.last()
  if rule.action is :allow(:within(amount)) and pattern.covers(rule.place, place) { return amount }
  said_amount(list[..list.size - 1], place)
}

spec fn said_addresses(list: [Rule], place: [Text?]) -> Addresses? {
  claim if result is not none {
    any rule in list { pattern.covers(rule.place, place) }
  }

  decreases list.size

  rule = try list.last()
  if rule.action is :allow(:own_address(servers)) and pattern.covers(rule.place, place) {
    return servers
  }

  said_addresses(list[..list.size - 1], place)
}

fn Rules.ignores(self, steps: [Step]) -> Bool {
  claim result == @says_ignore(place_of(steps))

  @structural.any(rule => rule.action is :ignore and pattern.matches(rule.place, steps))
}

pub fn Rules.is_unordered(self, steps: [Step]) -> Bool {
  claim result == @says_unordered(place_of(steps))

  @structural.any(rule => rule.action is :unordered and pattern.matches(rule.place, steps))
}

// If several rules apply, the last one wins, here and for renames.
pub fn Rules.key(self, steps: [Step]) -> List<Field>? {
  for rule in reverse @structural {
    if rule.action is :key(fields) and pattern.matches(rule.place, steps) { return fields }
  }

  none
}

// Where the items of a list may have their ids. What the new server calls `id` comes before the old
// server's `id` under another name.
pub fn Rules.ids(self, steps: [Step]) -> List<Field> {
  var ids: List<Field> = [["id"]]
  if not @structural.is_empty()
      and @new_names(steps + [Step.index(0), Step.field("id")]) is some(names) {
    ids.push(names)
  }

  ids
}

// Several may apply to one place. Of two amounts, the last one wins.
pub fn Rules.leeway(self, steps: [Step]) -> Leeway {
  spec place = place_of(steps)
  claim identical(result.amount, said_amount(@allows, place))
  claim identical(result.addresses, said_addresses(@allows, place))
  claim result.same_time == says(@allows, place, :same_time)
  claim result.null_left_out == (says(@allows, place, :null_left_out) and is_field_in_body(place))

  var found = Leeway {}
  for at, rule in @allows {
    invariant identical(found.addresses, said_addresses(@allows[..at], place))
    invariant found.null_left_out
      == (says(@allows[..at], place, :null_left_out) and is_field_in_body(place))

    :allow(allowance) = rule.action else continue
    if not pattern.matches(rule.place, steps) { continue }
    match allowance {
      :within(amount) => found.amount = amount
      :same_time => found.same_time = true
      :own_address(servers) => found.addresses = servers
      // Neither an item of a list nor the body itself is a field within the body.
      :null_left_out => found.null_left_out = steps is [:field("body"), .., :field(_)]
    }
  }

  found
}

// Returns whether `now` is another value than `was`, and an `allow` lets it through.
pub inline fn Rules.lets(self, steps: [Step], was: read Value?, now: read Value?) -> Bool {
  claim result == @says_allow(place_of(steps), was, now)

  not @allows.is_empty() and @leeway(steps).lets(was, now)
}

// If this is false, no `allow` applies to anything inside the value that `steps` lead to.
pub fn Rules.may_allow_inside(self, steps: [Step]) -> Bool {
  @allows.any(rule => {
    any size in 1..=rule.place.size { pattern.matches(rule.place[..size], steps) }
  })
}

fn Rules.new_names(self, steps: [Step]) -> read Names? {
  from self
  claim result == said_names(@structural, place_of(steps))

  for rule in reverse @structural {
    if rule.action is :rename(names) and pattern.matches(rule.place, steps) { return names }
  }

  none
}

// `kept` is all of `given` and of the `arrivals` that move into it, apart from what's ignored, with
// each field at its new place.
pub spec fn Rules.is_prepared(
  self,
  given: Value,
  arrivals: [Move],
  kept: Value,
  place: [Text?],
  is_old: Bool,
) -> Bool {
  match kept {
    :scalar(_, _) | :line(_) => kept == given
    :list(kind, kept_items) => given is :list(given_kind, items)
      and given_kind == kind
      and if @says_ignore(place + [none]) {
        kept_items.is_empty()
      } else {
        kept_items.size == items.size
          and every at, it in kept_items { @is_prepared(items[at], [], it, place + [none], is_old) }
      }
    :object(kept_members) => {
      :object(members) = given else return false
      fields = @moves_of(members, place, is_old) + arrivals
      has_all = every was in fields {
        @says_ignore(place + [was.names[0]]) or any it in kept_members { it.name == was.names[0] }
      }

      has_all and every it in kept_members {
        (claimants, there) = (nesting.claimants(fields, it.name), place + [it.name])
        not @says_ignore(there)
          and if claimants.size == 1 {
            @is_prepared(claimants[0].value, claimants[0].arrivals, it.value, there, is_old)
          } else {
            claimants.size > 1
              and it.value is :list(:repeated, items)
              and items.size == claimants.size
              and every was in claimants {
                any one in items { @is_prepared(was.value, was.arrivals, one, there, is_old) }
              }
          }
      }
    }
  }
}

// An object's own members, each with the names that lead to its new place.
pub spec fn Rules.moves_of(self, members: [Member], place: [Text?], is_old: Bool) -> [Move] {
  members.map(it => Move { names: @names_for(it.name, place, is_old), value: it.value })
}

pub spec fn Rules.names_for(self, name: Text, place: [Text?], is_old: Bool) -> Names {
  if is_old and said_names(@structural, place + [name]) is some(names) { names } else { [name] }
}

// The field of an old answer that the new server has to have at `names`. It's none if that's
// ignored, or if a rename has left two fields with one name.
pub spec fn Rules.old_value_for(
  self,
  given: Value,
  arrivals: [Move],
  names: [Text],
  place: [Text?],
) -> Value? {
  decreases names.size

  if names.is_empty() { return given }
  :object(members) = given else return none
  claimants = nesting.claimants(@moves_of(members, place, true) + arrivals, names[0])
  if @says_ignore(place + [names[0]]) or claimants.size != 1 { return none }
  @old_value_for(claimants[0].value, claimants[0].arrivals, names[1..], place + [names[0]])
}

pub spec fn Rules.is_empty(self) -> Bool { @structural.is_empty() and @allows.is_empty() }

// Gives an old answer's fields their new names, and takes out what's ignored. That's done before
// the comparison, so that an ignored field has no say in how items are paired.
pub fn Rules.prepare(self, take answer: Value, is_old: Bool) -> Value {
  claim @is_prepared(old answer, [], result, [], is_old)
  claim if @is_empty() { result == old answer }

  proof if @structural.is_empty() { no_rules_change_nothing(self, answer, [], is_old) }
  if @structural.is_empty() { return answer }
  var steps = List<Step>()
  @prepare_at(edit steps, answer, is_old)
}

fn Rules.prepare_at(self, edit steps: List<Step>, take given: Value, is_old: Bool) -> Value {
  claim steps == old steps
  claim @is_prepared(old given, [], result, place_of(old steps), is_old)

  spec place = place_of(steps)
  match take given {
    :scalar(kind, spelling) => :scalar(kind, spelling)
    :line(bytes) => :line(bytes)
    :list(kind, items) => {
      var kept = List<Value>()
      spec all = items
      for index, item in take items {
        invariant steps == old steps
        invariant kept.size == if @says_ignore(place + [none]) { 0 } else { index }
        invariant every at, it in kept { @is_prepared(all[at], [], it, place + [none], is_old) }

        steps.push(:index(index))
        if not @ignores(steps) { kept.push(@prepare_at(edit steps, item, is_old)) }
        _ = steps.pop()
      }

      :list(kind, kept)
    }
    :object(members) => @prepare_object(edit steps, members, [], is_old)
  }
}

// `arrivals` are the fields that move into this object from those around it.
fn Rules.prepare_object(
  self,
  edit steps: List<Step>,
  take members: value.Members,
  take arrivals: List<Move>,
  is_old: Bool,
) -> Value {
  spec place = place_of(old steps)
  claim steps == old steps
  claim @is_prepared(:object(old members), old arrivals, result, place, is_old)

  if members.is_empty() and arrivals.is_empty() { return :object([]) }
  slots = @arrange(edit steps, members, arrivals, is_old)
  var kept = List<Member>()
  kept.reserve_exact(slots.size)
  spec all = slots
  for at, slot in take slots {
    invariant are_kept(self, all[..at], kept, place, is_old)

    steps.push(:field(take slot.name))
    prove place_of(steps) == place + [all[at].name]
    if @ignores(steps) {
      _ = steps.pop()
      continue
    }

    inner = match take slot.value {
      :object(own) => @prepare_object(edit steps, own, take slot.arrivals, is_old)
      other => @prepare_at(edit steps, other, is_old)
    }

    kept.push(Member { name: pop_name(edit steps), value: inner })
  }

  // If a rename lands on a name that's taken, this keeps both values, and so they're reported.
  spec parts = kept
  whole = value.object(kept)
  proof if whole is :object(gathered) {
    gathered_members_are_prepared(
      self,
      old members,
      old arrivals,
      all,
      parts,
      gathered,
      place,
      is_old,
    )
  }

  whole
}

// Does all of one object's renames at once. `arrivals` have had theirs.
inline fn Rules.arrange(
  self,
  edit steps: List<Step>,
  take members: List<Member>,
  take arrivals: List<Move>,
  is_old: Bool,
) -> List<Slot> {
  spec place = place_of(old steps)
  spec own = @moves_of(old members, place, is_old)
  claim steps == old steps
  claim every name: Text {
    nesting.named(result, name) == nesting.claimants(own + old arrivals, name)
  }

  var slots = List<Slot>(), moves = List<Move>()
  slots.reserve_exact(members.size)
  for at, member in take members {
    invariant steps == old steps
    invariant every name: Text {
      nesting.named(slots, name) == nesting.ending_at(own[..at], name)
    }

    invariant every name: Text {
      nesting.going_into(moves, name) == nesting.going_into(own[..at], name)
    }

    invariant every it in moves { it.names.size > 1 }

    if not is_old {
      slots.push(Slot { name: take member.name, value: take member.value })
      continue
    }

    steps.push(:field(take member.name))
    prove place_of(steps) == place + [(old members)[at].name]
    names = @new_names(steps)
    name = pop_name(edit steps)
    match names {
      none => slots.push(Slot { name, value: take member.value })
      some([only]) => slots.push(Slot { name: only, value: take member.value })
      some(several) => moves.push(Move { names: several, value: take member.value })
    }
  }

  if not moves.is_empty() or not arrivals.is_empty() {
    nesting.settle(edit slots, moves + arrivals)
  }

  slots
}

// Takes back a name that was put in `steps`, which saves copying it.
inline fn pop_name(edit steps: List<Step>) -> Text {
  some(:field(name)) = steps.pop() else panic("the last step is a field")
  name
}
