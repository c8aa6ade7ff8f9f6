// Applies `rename` and `ignore` to an answer.
part of rules

// Gives an old answer's fields their new names, and takes out what's ignored. That's done before
// the comparison, so that an ignored field has no say in how items are paired.
pub fn Rules.prepare(self, take answer: Value, is_old: Bool) -> Value {
  claim @is_prepared(old answer, [], result, [], is_old)
  claim if @is_empty() { result == old answer }

  proof if @structural.is_empty() { no_rules_change_nothing(self, answer, [], is_old) }
  if @structural.is_empty() { return answer }
  var steps = List<Step>()
  @prepare_at(edit steps, answer, is_old)
}

fn Rules.prepare_at(self, edit steps: List<Step>, take given: Value, is_old: Bool) -> Value {
  claim steps == old steps
  claim @is_prepared(old given, [], result, place_of(old steps), is_old)

  spec place = place_of(steps)
  match take given {
    :scalar(kind, spelling) => :scalar(kind, spelling)
    :line(bytes) => :line(bytes)
    :list(kind, items) => {
      var kept = List<Value>()
      spec all = items
      for index, item in take items {
        invariant steps == old steps
        invariant kept.size == if @says_ignore(place + [none]) { 0 } else { index }
        invariant every at, it in kept { @is_prepared(all[at], [], it, place + [none], is_old) }

        steps.push(:index(index))
        if not @ignores(steps) { kept.push(@prepare_at(edit steps, item, is_old)) }
        _ = steps.pop()
      }

      :list(kind, kept)
    }
    :object(members) => @prepare_object(edit steps, members, [], is_old)
  }
}

// `arrivals` are the fields that move into this object from those around it.
fn Rules.prepare_object(
  self,
  edit steps: List<Step>,
  take members: value.Members,
  take arrivals: List<Move>,
  is_old: Bool,
) -> Value {
  spec place = place_of(old steps)
  claim steps == old steps
  claim @is_prepared(:object(old members), old arrivals, result, place, is_old)

  if members.is_empty() and arrivals.is_empty() { return :object([]) }
  slots = @arrange(edit steps, members, arrivals, is_old)
  var kept = List<Member>()
  kept.reserve_exact(slots.size)
  spec all = slots
  for at, slot in take slots {
    invariant are_kept(self, all[..at], kept, place, is_old)

    steps.push(:field(take slot.name))
    prove place_of(steps) == place + [all[at].name]
    if @ignores(steps) {
      _ = steps.pop()
      continue
    }

    inner = match take slot.value {
      :object(own) => @prepare_object(edit steps, own, take slot.arrivals, is_old)
      other => @prepare_at(edit steps, other, is_old)
    }

    kept.push(Member { name: pop_name(edit steps), value: inner })
  }

  // If a rename lands on a name that's taken, this keeps both values, and so they're reported.
  spec parts = kept
  whole = value.object(kept)
  proof if whole is :object(gathered) {
    gathered_members_are_prepared(
      self,
      old members,
      old arrivals,
      all,
      parts,
      gathered,
      place,
      is_old,
    )
  }

  whole
}

// Does all of one object's renames at once. `arrivals` have had theirs.
inline fn Rules.arrange(
  self,
  edit steps: List<Step>,
  take members: List<Member>,
  take arrivals: List<Move>,
  is_old: Bool,
) -> List<Slot> {
  spec place = place_of(old steps)
  spec own = @moves_of(old members, place, is_old)
  claim steps == old steps
  claim every name: Text {
    nesting.named(result, name) == nesting.claimants(own + old arrivals, name)
  }

  var slots = List<Slot>(), moves = List<Move>()
  slots.reserve_exact(members.size)
  for at, member in take members {
    invariant steps == old steps
    invariant every name: Text {
      nesting.named(slots, name) == nesting.ending_at(own[..at], name)
    }

    invariant every name: Text {
      nesting.going_into(moves, name) == nesting.going_into(own[..at], name)
    }

    invariant every it in moves { it.names.size > 1 }

    if not is_old {
      slots.push(Slot { name: take member.name, value: take member.value })
      continue
    }

    steps.push(:field(take member.name))
    prove place_of(steps) == place + [(old members)[at].name]
    names = @new_names(steps)
    name = pop_name(edit steps)
    match names {
      none => slots.push(Slot { name, value: take member.value })
      some([only]) => slots.push(Slot { name: only, value: take member.value })
      some(several) => moves.push(Move { names: several, value: take member.value })
    }
  }

  if not moves.is_empty() or not arrivals.is_empty() {
    nesting.settle(edit slots, moves + arrivals)
  }

  slots
}

// Takes back a name that was put in `steps`, which saves copying it.
inline fn pop_name(edit steps: List<Step>) -> Text {
  some(:field(name)) = steps.pop() else panic("the last step is a field")
  name
}
