// Looks up what the user has declared about a place in an answer.
import ./addresses { Addresses }
import ./leeway { Leeway }
import ./nesting { Move, Slot }
import ./number { Number }
import ./path { Names, Step, place_of }
import ./pattern { Pattern }
import ./value { Member, Value }

part rewriting, specs/rules, specs/rewriting, proofs/rewriting

// The rules for one request. `structural` has each `ignore`, `rename`, `key` and `unordered`. The
// `allows` are kept apart from those, since they're looked up wherever two values differ.
pub type Rules { structural: List<Rule>, allows: List<Rule> }

pub data Rule { place: Pattern, action: Action }

pub type Action = ignore | rename(to: Names) | key(List<Names>) | unordered | allow(Allowance)

pub type Allowance = within(Number) | same_time | null_left_out | own_address(Addresses)

pub fn Rules.of(all: [Rule]) -> Rules {
  Rules {
    structural: all.filter(rule => rule.action is not :allow(_)),
    allows: all.filter(rule => rule.action is :allow(_)),
  }
}

fn Rules.ignores(self, steps: [Step]) -> Bool {
  claim result == @says_ignore(place_of(steps))

  @structural.any(rule => rule.action is :ignore and pattern.matches(rule.place, steps))
}

pub fn Rules.is_unordered(self, steps: [Step]) -> Bool {
  claim result == @says_unordered(place_of(steps))

  @structural.any(rule => rule.action is :unordered and pattern.matches(rule.place, steps))
}

// If several rules apply, the last one wins, here and for renames.
pub fn Rules.key(self, steps: [Step]) -> List<Names>? {
  for rule in reverse @structural {
    if rule.action is :key(fields) and pattern.matches(rule.place, steps) { return fields }
  }

  none
}

// Where the items of a list may have their ids. What the new server calls `id` comes before the old
// server's `id` under another name.
pub fn Rules.ids(self, steps: [Step]) -> List<Names> {
  var ids: List<Names> = [["id"]]
  if not @structural.is_empty()
      and @new_names(steps + [Step.some_item, Step.field("id")]) is some(names) {
    ids.push(names)
  }

  ids
}

// Several may apply to one place. Of two amounts, the last one wins.
pub fn Rules.leeway(self, steps: [Step]) -> Leeway {
  spec place = place_of(steps)
  claim identical(result.amount, said_amount(@allows, place))
  claim identical(result.addresses, said_addresses(@allows, place))
  claim result.same_time == says(@allows, place, :same_time)
  claim result.null_left_out == (says(@allows, place, :null_left_out) and is_field_in_body(place))

  var found = Leeway {}
  for at, rule in @allows {
    invariant identical(found.addresses, said_addresses(@allows[..at], place))
    invariant found.null_left_out
      == (says(@allows[..at], place, :null_left_out) and is_field_in_body(place))

    :allow(allowance) = rule.action else continue
    if not pattern.matches(rule.place, steps) { continue }
    match allowance {
      :within(amount) => found.amount = amount
      :same_time => found.same_time = true
      :own_address(servers) => found.addresses = servers
      // Neither an item of a list nor the body itself is a field within the body.
      :null_left_out => found.null_left_out = steps is [:field("body"), .., :field(_)]
    }
  }

  found
}

// Returns whether `now` is another value than `was`, and an `allow` lets it through.
pub inline fn Rules.lets(self, steps: [Step], was: read Value?, now: read Value?) -> Bool {
  claim result == @says_allow(place_of(steps), was, now)

  not @allows.is_empty() and @leeway(steps).lets(was, now)
}

// If this is false, no `allow` applies to anything inside the value that `steps` lead to.
pub fn Rules.may_allow_inside(self, steps: [Step]) -> Bool {
  @allows.any(rule => {
    any size in 1..=rule.place.size { pattern.matches(rule.place[..size], steps) }
  })
}

fn Rules.new_names(self, steps: [Step]) -> read Names? {
  from self
  claim result == said_names(@structural, place_of(steps))

  for rule in reverse @structural {
    if rule.action is :rename(names) and pattern.matches(rule.place, steps) { return names }
  }

  none
}
