// Puts the fields that a `rename` moves into the objects on their way, one level at a time.
import ./path { Names }
import ./value { Value }

// A field that has left its old place.
pub data Move { names: Names, value: Value }

// A member under its new name. If it's an object, `arrivals` are the fields that go into it.
pub data Slot { name: Text, value: Value, arrivals: List<Move> = [] }

// A value, with the fields that go into it.
pub spec data Claimant { value: Value, arrivals: [Move] }

// What has this name in an object whose fields are `moves`. It's each field that ends there, and an
// object for those that go further, which is made unless the last of the others is one.
pub spec fn claimants(moves: [Move], name: Str) -> [Claimant] {
  with_arrivals(ending_at(moves, name), going_into(moves, name))
}

pub spec fn ending_at(moves: [Move], name: Str) -> [Claimant] {
  moves
    .filter(it => it.names.size == 1 and it.names[0] == name)
    .map(it => Claimant { value: it.value, arrivals: [] })
}

pub spec fn going_into(moves: [Move], name: Str) -> [Move] {
  moves.filter(it => it.names.size > 1 and it.names[0] == name).map(it => onward(it))
}

pub spec fn onward(move: Move) -> Move {
  if move.names.size > 1 { Move { names: move.names[1..], value: move.value } } else { move }
}

pub spec fn with_arrivals(ending: [Claimant], arrivals: [Move]) -> [Claimant] {
  if arrivals.is_empty() { return ending }
  if ending.last() is some(host) and host.value is :object(_) {
    return ending[..ending.size - 1]
      + [Claimant { value: host.value, arrivals: host.arrivals + arrivals }]
  }

  ending + [Claimant { value: :object([]), arrivals }]
}

pub spec fn named(slots: [Slot], name: Str) -> [Claimant] {
  slots.filter(it => it.name == name).map(it => Claimant { value: it.value, arrivals: it.arrivals })
}

// Adds `moves` to the members of one object. Several slots may end up with one name.
pub fn settle(edit slots: List<Slot>, take moves: List<Move>) {
  claim every name: Text {
    named(slots, name) == with_arrivals(
      named(old slots, name) + ending_at(old moves, name),
      going_into(old moves, name),
    )
  }

  spec all = moves

  // Those that end here come first, since one may be the object that others go into.
  var passing = List<Move>()
  for at, move in take moves {
    invariant every name: Text {
      named(slots, name) == named(old slots, name) + ending_at(all[..at], name)
    }

    invariant every name: Text { going_into(passing, name) == going_into(all[..at], name) }
    invariant every it in passing { it.names.size > 1 }

    if move.names.size == 1 {
      slots.push(Slot { name: move.names[0], value: take move.value })
    } else {
      passing.push(move)
    }
  }

  spec (ended, passers) = (slots, passing)
  for at, move in take passing {
    invariant every name: Text {
      named(slots, name) == with_arrivals(named(ended, name), going_into(passers[..at], name))
    }

    pass_on(edit slots, move)
  }
}

// If the first name isn't an object's, this makes one beside whatever has that name.
fn pass_on(edit slots: List<Slot>, take move: Move) {
  require move.names.size > 1
  claim every name: Text {
    named(slots, name) == with_arrivals(named(old slots, name), going_into([old move], name))
  }

  first = move.names[0]
  inner = Move { names: move.names[1..], value: take move.value }
  if slots.find_last_where(it => it.name == first) is some(at) and slots[at].value is :object(_) {
    slots[at].arrivals.push(inner)
  } else {
    slots.push(Slot { name: first, value: :object([]), arrivals: [inner] })
  }
}
