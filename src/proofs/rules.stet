// Shows that `prepare` takes out only what's ignored, and renames only what's declared.
part of rules

// `kept` has a member for each of `slots` that isn't ignored, though their names may still clash.
spec fn are_kept(
  rules: Rules,
  slots: [Slot],
  kept: [Member],
  place: [Text?],
  is_old: Bool,
) -> Bool {
  are_counted = every name: Text {
    kept.count(it => it.name == name)
      == if rules.says_ignore(place + [name]) { 0 } else { slots.count(it => it.name == name) }
  }

  are_counted and every was in slots {
    rules.says_ignore(place + [was.name]) or any it in kept {
      it.name == was.name
        and rules.is_prepared(was.value, was.arrivals, it.value, place + [was.name], is_old)
    }
  }
}

proof fn gathered_members_are_prepared(
  rules: Rules,
  given: value.Members,
  arrivals: [Move],
  slots: [Slot],
  parts: [Member],
  gathered: value.Members,
  place: [Text?],
  is_old: Bool,
) {
  spec fields = rules.moves_of(given, place, is_old) + arrivals

  require every name: Text {
    nesting.named(slots, name) == nesting.claimants(fields, name)
  }

  require are_kept(rules, slots, parts, place, is_old), value.gathers(gathered, parts)

  claim rules.is_prepared(:object(given), arrivals, :object(gathered), place, is_old)

  prove every was in fields {
    rules.says_ignore(place + [was.names[0]]) or any it in gathered { it.name == was.names[0] }
  } by {
    prove nesting.claimants(fields, was.names[0]).size > 0
    prove slots.count(it => it.name == was.names[0]) > 0
  }

  prove every it in gathered {
    not rules.says_ignore(place + [it.name])
      and value.values_named(parts, it.name).size == nesting.claimants(fields, it.name).size
  } by {
    prove value.values_named(parts, it.name).size == parts.count(part => part.name == it.name)
    prove nesting.named(slots, it.name).size == slots.count(slot => slot.name == it.name)
  }

  prove every it in gathered {
    every was in nesting.claimants(fields, it.name) {
      any one in value.values_named(parts, it.name) {
        rules.is_prepared(was.value, was.arrivals, one, place + [it.name], is_old)
      }
    }
  } by {
    prove any slot in slots {
      slot.name == it.name and slot.value == was.value and slot.arrivals == was.arrivals
    }

    prove every part in parts { value.values_named(parts, part.name).has(part.value) }
  }
}

// If nothing is renamed, a name is claimed by just the member that has it.
proof fn members_stay(
  rules: Rules,
  members: value.Members,
  name: Text,
  place: [Text?],
  is_old: Bool,
) {
  require rules.list.is_empty() or not is_old

  spec claimants = nesting.claimants(rules.moves_of(members, place, is_old) + [], name)
  claim if value.field(members, name) is some(own) {
    claimants.size == 1 and claimants[0].value == own and claimants[0].arrivals.is_empty()
  } else {
    claimants.is_empty()
  }

  value.names_are_distinct(members)
  spec fields = rules.moves_of(members, place, is_old)
  prove every at, it in members { fields[at].names == [it.name] }
  prove nesting.going_into(fields, name).is_empty()
  prove nesting.ending_at(fields, name).size == members.count(it => it.name == name)
}

proof fn no_rules_change_nothing(rules: Rules, given: Value, place: [Text?], is_old: Bool) {
  require rules.list.is_empty()
  claim rules.is_prepared(given, [], given, place, is_old)

  if given is :list(_, items) {
    prove every item in items { rules.is_prepared(item, [], item, place + [none], is_old) } by {
      no_rules_change_nothing(rules, item, place + [none], is_old)
    }
  }

  if given is :object(members) {
    value.names_are_distinct(members)
    prove every it in members {
      claimants = nesting.claimants(rules.moves_of(members, place, is_old) + [], it.name)
      claimants.size == 1
        and rules.is_prepared(
          claimants[0].value,
          claimants[0].arrivals,
          it.value,
          place + [it.name],
          is_old,
        )
    } by {
      members_stay(rules, members, it.name, place, is_old)
      no_rules_change_nothing(rules, it.value, place + [it.name], is_old)
    }
  }
}

// No field that isn't ignored is lost, whether or not it's renamed.
pub proof fn old_value_is_kept(
  rules: Rules,
  given: Value,
  arrivals: [Move],
  kept: Value,
  names: [Text],
  place: [Text?],
) {
  require rules.is_prepared(given, arrivals, kept, place, true)
  claim if rules.old_value_for(given, arrivals, names, place) is some(:scalar(_, _)) {
    value.value_at(kept, names) == rules.old_value_for(given, arrivals, names, place)
  }

  decreases names.size

  if names.size > 0 and given is :object(members) and kept is :object(kept_members) {
    claimants = nesting.claimants(rules.moves_of(members, place, true) + arrivals, names[0])
    if claimants.size == 1 and value.field(kept_members, names[0]) is some(inner) {
      old_value_is_kept(
        rules,
        claimants[0].value,
        claimants[0].arrivals,
        inner,
        names[1..],
        place + [names[0]],
      )
    }
  }
}

// Nothing is made up or renamed in the new answer.
pub proof fn new_value_was_given(
  rules: Rules,
  given: Value,
  kept: Value,
  names: [Text],
  place: [Text?],
) {
  require rules.is_prepared(given, [], kept, place, false)
  claim if value.value_at(kept, names) is some(:scalar(_, _)) {
    value.value_at(given, names) == value.value_at(kept, names)
  }

  decreases names.size

  if names.size > 0
      and given is :object(members)
      and kept is :object(kept_members)
      and value.field(kept_members, names[0]) is some(inner) {
    members_stay(rules, members, names[0], place, false)
    if value.field(members, names[0]) is some(was) {
      new_value_was_given(rules, was, inner, names[1..], place + [names[0]])
    }
  }
}

// A field that isn't ignored is only missing from the new answer if the server left it out.
pub proof fn missing_value_was_not_given(
  rules: Rules,
  old_answer: Value,
  arrivals: [Move],
  given: Value,
  kept: Value,
  names: [Text],
  place: [Text?],
) {
  require rules.is_prepared(given, [], kept, place, false)
  claim if rules.old_value_for(old_answer, arrivals, names, place) is not none
      and value.value_at(kept, names) is none {
    value.value_at(given, names) is none
  }

  decreases names.size

  if names.size > 0
      and old_answer is :object(olds)
      and nesting.claimants(rules.moves_of(olds, place, true) + arrivals, names[0]).first()
        is some(was)
      and given is :object(members)
      and kept is :object(kept_members)
      and not rules.says_ignore(place + [names[0]])
      and value.field(members, names[0]) is some(now)
      and value.field(kept_members, names[0]) is some(inner) {
    members_stay(rules, members, names[0], place, false)
    missing_value_was_not_given(
      rules,
      was.value,
      was.arrivals,
      now,
      inner,
      names[1..],
      place + [names[0]],
    )
  }
}
