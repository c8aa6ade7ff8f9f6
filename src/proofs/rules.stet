// Shows that `prepare` takes out only what's ignored, and renames only what's declared.
part of rules

// `kept` has a member for each of `given` that isn't ignored, though their names may still clash.
spec fn are_kept(
  rules: Rules,
  given: [Member],
  kept: [Member],
  place: [Text?],
  is_old: Bool,
) -> Bool {
  are_counted = every name: Text {
    kept.count(it => it.name == name)
      == if rules.says_ignore(place + [name]) {
        0
      } else {
        rules.claimants(given, name, place, is_old)
      }
  }

  are_counted and every was in given {
    name = rules.name_for(was.name, place, is_old)
    rules.says_ignore(place + [name]) or any it in kept {
      it.name == name and rules.is_prepared(was.value, it.value, place + [name], is_old)
    }
  }
}

proof fn gathered_members_are_prepared(
  rules: Rules,
  given: value.Members,
  parts: [Member],
  gathered: value.Members,
  place: [Text?],
  is_old: Bool,
) {
  require are_kept(rules, given, parts, place, is_old), value.gathers(gathered, parts)
  claim rules.is_prepared(:object(given), :object(gathered), place, is_old)

  prove every it in gathered {
    value.values_named(parts, it.name).size == parts.count(part => part.name == it.name)
  }

  prove every part in parts {
    any it in gathered {
      it.name == part.name
        and values_in(it.value, parts.count(other => other.name == part.name)).has(part.value)
    }
  } by {
    prove value.values_named(parts, part.name).has(part.value)
  }
}

proof fn no_rules_change_nothing(rules: Rules, given: Value, place: [Text?], is_old: Bool) {
  require rules.list.is_empty()
  claim rules.is_prepared(given, given, place, is_old)

  if given is :list(_, items) {
    prove every item in items { rules.is_prepared(item, item, place + [none], is_old) } by {
      no_rules_change_nothing(rules, item, place + [none], is_old)
    }
  }

  if given is :object(members) {
    prove every it in members { rules.claimants(members, it.name, place, is_old) == 1 }

    prove every it in members {
      rules.is_prepared(it.value, it.value, place + [it.name], is_old)
    } by {
      no_rules_change_nothing(rules, it.value, place + [it.name], is_old)
    }
  }
}

// No field that isn't ignored is lost, whether or not it's renamed.
pub proof fn old_value_is_kept(
  rules: Rules,
  given: Value,
  kept: Value,
  names: [Text],
  place: [Text?],
) {
  require rules.is_prepared(given, kept, place, true)
  claim if rules.old_value_for(given, names, place) is some(:scalar(_, _)) {
    value.value_at(kept, names) == rules.old_value_for(given, names, place)
  }

  decreases names.size

  if names.size > 0
      and given is :object(members)
      and kept is :object(kept_members)
      and not rules.says_ignore(place + [names[0]])
      and rules.claimants(members, names[0], place, true) == 1
      and members.first_where(it => rules.name_for(it.name, place, true) == names[0]) is some(was) {
    if value.field(kept_members, names[0]) is some(inner) {
      old_value_is_kept(rules, was.value, inner, names[1..], place + [names[0]])
    }
  }
}

// Nothing is made up or renamed in the new answer.
pub proof fn new_value_was_given(
  rules: Rules,
  given: Value,
  kept: Value,
  names: [Text],
  place: [Text?],
) {
  require rules.is_prepared(given, kept, place, false)
  claim if value.value_at(kept, names) is some(:scalar(_, _)) {
    value.value_at(given, names) == value.value_at(kept, names)
  }

  decreases names.size

  if names.size > 0
      and given is :object(members)
      and kept is :object(kept_members)
      and value.field(kept_members, names[0]) is some(inner) {
    count_same(
      members,
      it => rules.name_for(it.name, place, false) == names[0],
      it => it.name == names[0],
    )
    if value.field(members, names[0]) is some(was) {
      new_value_was_given(rules, was, inner, names[1..], place + [names[0]])
    }
  }
}

// A field that isn't ignored is only missing from the new answer if the server left it out.
pub proof fn missing_value_was_not_given(
  rules: Rules,
  old_answer: Value,
  given: Value,
  kept: Value,
  names: [Text],
  place: [Text?],
) {
  require rules.is_prepared(given, kept, place, false)
  claim if rules.old_value_for(old_answer, names, place) is not none
      and value.value_at(kept, names) is none {
    value.value_at(given, names) is none
  }

  decreases names.size

  if names.size > 0
      and old_answer is :object(olds)
      and olds.first_where(it => rules.name_for(it.name, place, true) == names[0]) is some(was)
      and given is :object(members)
      and kept is :object(kept_members)
      and not rules.says_ignore(place + [names[0]])
      and value.field(members, names[0]) is some(now)
      and value.field(kept_members, names[0]) is some(inner) {
    count_same(
      members,
      it => rules.name_for(it.name, place, false) == names[0],
      it => it.name == names[0],
    )
    missing_value_was_not_given(rules, was.value, now, inner, names[1..], place + [names[0]])
  }
}
