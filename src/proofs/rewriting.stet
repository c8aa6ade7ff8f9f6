// Shows that `prepare` takes out only what's ignored, and renames only what's declared.
part of rules

// `kept` has a member for each of `slots` that isn't ignored, though their names may still clash.
spec fn are_kept(
  rules: Rules,
  slots: [Slot],
  kept: [Member],
  place: [Text?],
  is_old: Bool,
) -> Bool {
  are_counted = every name: Text {
    kept.count(it => it.name == name)
      == if rules.says_ignore(place + [name]) { 0 } else { slots.count(it => it.name == name) }
  }

  are_counted and every was in slots {
    rules.says_ignore(place + [was.name]) or any it in kept {
      it.name == was.name
        and rules.is_prepared(was.value, was.arrivals, it.value, place + [was.name], is_old)
    }
  }
}

proof fn gathered_members_are_prepared(
  rules: Rules,
  given: value.Members,
  arrivals: [Move],
  slots: [Slot],
  parts: [Member],
  gathered: value.Members,
  place: [Text?],
  is_old: Bool,
) {
  spec fields = rules.moves_of(given, place, is_old) + arrivals

  require every name: Text {
    nesting.named(slots, name) == nesting.claimants(fields, name)
  }

  require are_kept(rules, slots, parts, place, is_old), value.gathers(gathered, parts)

  claim rules.is_prepared(:object(given), arrivals, :object(gathered), place, is_old)

  prove every was in fields {
    rules.says_ignore(place + [was.names[0]]) or any it in gathered { it.name == was.names[0] }
  } by {
    prove nesting.claimants(fields, was.names[0]).size > 0
  }

  prove every it in gathered {
    not rules.says_ignore(place + [it.name])
      and value.values_named(parts, it.name).size == nesting.claimants(fields, it.name).size
  } by {
    prove value.values_named(parts, it.name).size == parts.count(part => part.name == it.name)
  }

  prove every it in gathered {
    every was in nesting.claimants(fields, it.name) {
      any one in value.values_named(parts, it.name) {
        rules.is_prepared(was.value, was.arrivals, one, place + [it.name], is_old)
      }
    }
  } by {
    prove any slot in slots {
      slot.name == it.name and slot.value == was.value and slot.arrivals == was.arrivals
    }
  }
}

// If nothing is renamed, a name is claimed by just the member that has it.
proof fn members_stay(
  rules: Rules,
  members: value.Members,
  name: Text,
  place: [Text?],
  is_old: Bool,
) {
  require rules.structural.is_empty() or not is_old

  spec claimants = nesting.claimants(rules.moves_of(members, place, is_old) + [], name)
  claim if value.field(members, name) is some(own) {
    claimants.size == 1 and claimants[0].value == own and claimants[0].arrivals.is_empty()
  } else {
    claimants.is_empty()
  }

  value.names_are_distinct(members)
  spec fields = rules.moves_of(members, place, is_old)
  prove every at, it in members { fields[at].names == [it.name] }
  prove nesting.going_into(fields, name).is_empty()
  prove nesting.ending_at(fields, name).size == members.count(it => it.name == name)
}

proof fn no_rules_change_nothing(rules: Rules, given: Value, place: [Text?], is_old: Bool) {
  require rules.structural.is_empty()
  claim rules.is_prepared(given, [], given, place, is_old)

  if given is :list(_, items) {
    prove every item in items { rules.is_prepared(item, [], item, place + [none], is_old) } by {
      no_rules_change_nothing(rules, item, place + [none], is_old)
    }
  }

  if given is :object(members) {
    value.names_are_distinct(members)
    prove every it in members {
      claimants = nesting.claimants(rules.moves_of(members, place, is_old) + [], it.name)
      claimants.size == 1
        and rules.is_prepared(
          claimants[0].value,
          claimants[0].arrivals,
          it.value,
          place + [it.name],
          is_old,
        )
    } by {
      members_stay(rules, members, it.name, place, is_old)
      no_rules_change_nothing(rules, it.value, place + [it.name], is_old)
    }
  }
}

// No field that isn't ignored is lost, whether or not it's renamed.
pub proof fn old_value_is_kept(
  rules: Rules,
  given: Value,
  arrivals: [Move],
  kept: Value,
  names: [Text],
  place: [Text?],
) {
  require rules.is_prepared(given, arrivals, kept, place, true)
  claim if rules.old_value_for(given, arrivals, names, place) is some(:scalar(_, _)) {
    value.value_at(kept, names) == rules.old_value_for(given, arrivals, names, place)
  }

  decreases names.size

  if names.size > 0 and given is :object(members) and kept is :object(kept_members) {
    claimants = nesting.claimants(rules.moves_of(members, place, true) + arrivals, names[0])
    if claimants.size == 1 and value.field(kept_members, names[0]) is some(inner) {
      old_value_is_kept(
        rules,
        claimants[0].value,
        claimants[0].arrivals,
        inner,
        names[1..],
        place + [names[0]],
      )
    }
  }
}

// Nothing is made up or renamed in the new answer.
pub proof fn new_value_was_given(
  rules: Rules,
  given: Value,
  kept: Value,
  names: [Text],
  place: [Text?],
) {
  require rules.is_prepared(given, [], kept, place, false)
  claim if value.value_at(kept, names) is some(:scalar(_, _)) {
    value.value_at(given, names) == value.value_at(kept, names)
  }

  decreases names.size

  if names.size > 0
      and given is :object(members)
      and kept is :object(kept_members)
      and value.field(kept_members, names[0]) is some(inner) {
    members_stay(rules, members, names[0], place, false)
    if value.field(members, names[0]) is some(was) {
      new_value_was_given(rules, was, inner, names[1..], place + [names[0]])
    }
  }
}

// A field that isn't ignored is only missing from the new answer if the server left it out.
pub proof fn missing_value_was_not_given(
  rules: Rules,
  old_answer: Value,
  arrivals: [Move],
  given: Value,
  kept: Value,
  names: [Text],
  place: [Text?],
) {
  require rules.is_prepared(given, [], kept, place, false)
  claim if rules.old_value_for(old_answer, arrivals, names, place) is not none
      and value.value_at(kept, names) is none {
    value.value_at(given, names) is none
  }

  decreases names.size

  if names.size > 0
      and old_answer is :object(olds)
      and nesting.claimants(rules.moves_of(olds, place, true) + arrivals, names[0]).first()
        is some(was)
      and given is :object(members)
      and kept is :object(kept_members)
      and not rules.says_ignore(place + [names[0]])
      and value.field(members, names[0]) is some(now)
      and value.field(kept_members, names[0]) is some(inner) {
    members_stay(rules, members, names[0], place, false)
    missing_value_was_not_given(
      rules,
      was.value,
      was.arrivals,
      now,
      inner,
      names[1..],
      place + [names[0]],
    )
  }
}

// Whatever else is renamed, a single value is at its new place, if only under a repeated name.
pub proof fn moved_value_is_not_lost(
  rules: Rules,
  members: value.Members,
  arrivals: [Move],
  kept: Value,
  move: Move,
  place: [Text?],
) {
  spec fields = rules.moves_of(members, place, true) + arrivals

  require rules.is_prepared(:object(members), arrivals, kept, place, true)
  require fields.has(move), move.value is :scalar(_, _), is_compared(rules, move.names, place)

  claim holds_at(kept, move.names, move.value)

  decreases move.names.size

  (name, there) = (move.names[0], place + [move.names[0]])
  claimants = nesting.claimants(fields, name)
  prove kept is :object(kept_members) and any it in kept_members { it.name == name }
  if move.names.size == 1 {
    prove any was in claimants { was.value == move.value }
    prove every was in claimants {
      every one: Value {
        if was.value == move.value
            and rules.is_prepared(was.value, was.arrivals, one, there, true) {
          holds_at(one, move.names[1..], move.value)
        }
      }
    }
  } else {
    prove nesting.going_into(fields, name).has(nesting.onward(move))
    host = claimants[claimants.size - 1]
    prove host.value is :object(_) and host.arrivals.has(nesting.onward(move))
    if host.value is :object(inner) {
      prove every one: Value {
        if rules.is_prepared(host.value, host.arrivals, one, there, true) {
          holds_at(one, move.names[1..], move.value)
        }
      } by {
        moved_value_is_not_lost(rules, inner, host.arrivals, one, nesting.onward(move), there)
      }
    }
  }
}

// If no other field ends on a field's way or goes into it, it's what the new server has to have
// there.
pub proof fn moved_value_is_required(
  rules: Rules,
  members: value.Members,
  arrivals: [Move],
  move: Move,
  place: [Text?],
) {
  spec fields = rules.moves_of(members, place, true) + arrivals

  require fields.filter(it => overlap(it.names, move.names)) == [move]
  require is_compared(rules, move.names, place)

  claim rules.old_value_for(:object(members), arrivals, move.names, place) == move.value

  decreases move.names.size

  name = move.names[0]
  prove fields.has(move)
  if move.names.size == 1 {
    filter_same(
      fields,
      it => overlap(it.names, move.names),
      it => it.names.size == 1 and it.names[0] == name,
    )
    prove nesting.going_into(fields, name).is_empty()
  } else {
    (going, next) = (nesting.going_into(fields, name), nesting.onward(move))
    prove nesting.ending_at(fields, name).is_empty()
    overlaps_go_on(fields, move)
    moved_value_is_required(rules, [], going, next, place + [name])
  }
}

proof fn overlaps_go_on(fields: [Move], move: Move) {
  require move.names.size > 1, nesting.ending_at(fields, move.names[0]).is_empty()
  claim nesting.going_into(fields, move.names[0])
      .filter(it => overlap(it.names, nesting.onward(move).names))
    == fields.filter(it => overlap(it.names, move.names)).map(it => nesting.onward(it))
  decreases fields.size

  if fields.size > 0 { overlaps_go_on(fields[..fields.size - 1], move) }
}

// One begins with the other.
spec fn overlap(one: [Text], other: [Text]) -> Bool {
  decreases one.size

  one.is_empty() or other.is_empty() or (one[0] == other[0] and overlap(one[1..], other[1..]))
}

// Nothing is ignored on the way from `place` along `names`.
spec fn is_compared(rules: Rules, names: [Text], place: [Text?]) -> Bool {
  decreases names.size

  names.is_empty()
    or (not rules.says_ignore(place + [names[0]])
      and is_compared(rules, names[1..], place + [names[0]]))
}

// Follows `names` through objects, and through any value of a repeated name.
spec fn holds_at(kept: Value, names: [Text], wanted: Value) -> Bool {
  match kept {
    :list(:repeated, items) => any item in items { holds_at(item, names, wanted) }
    :object(members) => names.size > 0 and any it in members {
      it.name == names[0] and holds_at(it.value, names[1..], wanted)
    }
    else => names.is_empty() and kept == wanted
  }
}
