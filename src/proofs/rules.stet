// Shows that `prepare` takes out only what's ignored, and renames only what's declared.
part of rules

// `kept` has a member for each of `given` that isn't ignored, though their names may still clash.
spec fn are_kept(
  rules: Rules,
  given: [Member],
  kept: [Member],
  place: [Text?],
  is_old: Bool,
) -> Bool {
  are_counted = every name: Text {
    kept.count(it => it.name == name)
      == if rules.says_ignore(place + [name]) {
        0
      } else {
        rules.claimants(given, name, place, is_old)
      }
  }

  are_counted and every was in given {
    name = rules.name_for(was.name, place, is_old)
    rules.says_ignore(place + [name]) or any it in kept {
      it.name == name and rules.is_prepared(was.value, it.value, place + [name], is_old)
    }
  }
}

proof fn one_more_is_kept(
  rules: Rules,
  given: [Member],
  next: Member,
  before: [Member],
  after: [Member],
  place: [Text?],
  is_old: Bool,
) {
  spec name = rules.name_for(next.name, place, is_old)

  require are_kept(rules, given, before, place, is_old)
  require if rules.says_ignore(place + [name]) {
    after == before
  } else {
    after.last() is some(it)
      and after == before + [it]
      and it.name == name
      and rules.is_prepared(next.value, it.value, place + [name], is_old)
  }

  claim are_kept(rules, given + [next], after, place, is_old)
}

proof fn gathered_members_are_prepared(
  rules: Rules,
  given: value.Members,
  parts: [Member],
  gathered: value.Members,
  place: [Text?],
  is_old: Bool,
) {
  require are_kept(rules, given, parts, place, is_old), value.gathers(gathered, parts)
  claim rules.is_prepared(:object(given), :object(gathered), place, is_old)

  prove every it in gathered {
    value.values_named(parts, it.name).size == parts.count(part => part.name == it.name)
  }

  prove every it in gathered {
    rules.claimants(given, it.name, place, is_old) > 0 and not rules.says_ignore(place + [it.name])
  }

  prove every part in parts {
    any it in gathered {
      it.name == part.name
        and values_in(it.value, parts.count(other => other.name == part.name)).has(part.value)
    }
  } by {
    prove value.values_named(parts, part.name).has(part.value)
  }
}

proof fn no_rules_change_nothing(rules: Rules, given: Value, place: [Text?], is_old: Bool) {
  require rules.list.is_empty()
  claim rules.is_prepared(given, given, place, is_old)

  if given is :list(_, items) {
    prove every item in items { rules.is_prepared(item, item, place + [none], is_old) } by {
      no_rules_change_nothing(rules, item, place + [none], is_old)
    }
  }

  if given is :object(members) {
    value.names_are_distinct(members)
    prove every it in members { rules.claimants(members, it.name, place, is_old) == 1 } by {
      count_same(
        members,
        other => rules.name_for(other.name, place, is_old) == it.name,
        other => other.name == it.name,
      )
    }

    prove every it in members {
      rules.is_prepared(it.value, it.value, place + [it.name], is_old)
    } by {
      no_rules_change_nothing(rules, it.value, place + [it.name], is_old)
    }
  }
}
