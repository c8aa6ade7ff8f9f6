// What the rules say of a place, for claims. This calls none of the lookups that it's there to
// check.
part of rules

pub spec fn Rules.is_empty(self) -> Bool { @structural.is_empty() and @allows.is_empty() }

pub spec fn Rules.says_ignore(self, place: [Text?]) -> Bool {
  any rule in @structural { rule.action is :ignore and pattern.covers(rule.place, place) }
}

pub spec fn Rules.says_unordered(self, place: [Text?]) -> Bool {
  any rule in @structural {
    rule.action is :unordered and pattern.covers(rule.place, place)
  }
}

pub spec fn Rules.keeps_every_order(self) -> Bool {
  every rule in @structural { rule.action is not :unordered }
}

// What the last rule that renames this place says.
spec fn said_names(list: [Rule], place: [Text?]) -> Names? {
  decreases list.size

  rule = try list.last()
  if rule.action is :rename(names) and pattern.covers(rule.place, place) { return names }
  said_names(list[..list.size - 1], place)
}

// An `allow` for this very place names the change from `was` to `now`.
pub spec fn Rules.says_allow(self, place: [Text?], was: Value?, now: Value?) -> Bool {
  claim if result {
    was is none | some(:scalar(_, _)) and now is none | some(:scalar(_, _))
  }

  was != now and match (was, now) {
    (some(:scalar(:number, a)), some(:scalar(:number, n))) =>
      said_amount(@allows, place) is some(amount) and leeway.is_within(a, n, amount)
    (some(:scalar(:string, a)), some(:scalar(:string, n))) => (says(@allows, place, :same_time)
        and leeway.is_same_time(a, n))
      or (said_addresses(@allows, place) is some(servers) and leeway.is_readdressed(a, n, servers))
    (some(:scalar(:null, _)), none) | (none, some(:scalar(:null, _))) =>
      says(@allows, place, :null_left_out) and is_field_in_body(place)
    else => false
  }
}

pub spec fn Rules.allows_nothing(self) -> Bool { @allows.is_empty() }

pub spec fn Rules.allows_nothing_at(self, place: [Text?]) -> Bool {
  every rule in @allows { not pattern.covers(rule.place, place) }
}

spec fn is_field_in_body(place: [Text?]) -> Bool {
  place.size >= 2 and place[0] == "body" and place[place.size - 1] is not none
}

spec fn says(list: [Rule], place: [Text?], allowance: Allowance) -> Bool {
  any rule in list {
    rule.action == :allow(allowance) and pattern.covers(rule.place, place)
  }
}

spec fn said_amount(list: [Rule], place: [Text?]) -> Number? {
  claim if result is not none {
    any rule in list { pattern.covers(rule.place, place) }
  }

  decreases list.size

  rule = try list.last()
  if rule.action is :allow(:within(amount)) and pattern.covers(rule.place, place) { return amount }
  said_amount(list[..list.size - 1], place)
}

spec fn said_addresses(list: [Rule], place: [Text?]) -> Addresses? {
  claim if result is not none {
    any rule in list { pattern.covers(rule.place, place) }
  }

  decreases list.size

  rule = try list.last()
  if rule.action is :allow(:own_address(servers)) and pattern.covers(rule.place, place) {
    return servers
  }

  said_addresses(list[..list.size - 1], place)
}
