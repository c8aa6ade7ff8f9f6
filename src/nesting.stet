// Puts the fields that a `rename` moves into the objects on their way, one level at a time.
import ./value { Value }

// The names that lead from an object to a field's new place, as in address.city.
pub type Names = List<Text> where it.size > 0

// A field that has left its old place.
pub data Move { names: Names, value: Value }

// A member under its new name. If it's an object, `arrivals` are the fields that go into it.
pub data Slot { name: Text, value: Value, arrivals: List<Move> = [] }

// Adds `moves` to the members of one object. Several slots may end up with one name.
pub fn settle(edit slots: List<Slot>, take moves: List<Move>) {
  // Those that end here come first, since one may be the object that others go into.
  var passing = List<Move>()
  for move in take moves {
    if move.names.size == 1 {
      slots.push(Slot { name: move.names[0], value: take move.value })
    } else {
      passing.push(move)
    }
  }

  for move in take passing { pass_on(edit slots, move) }
}

// If the first name isn't an object's, this makes one beside whatever has that name.
fn pass_on(edit slots: List<Slot>, take move: Move) {
  require move.names.size > 1

  name = move.names[0]
  onward = Move { names: move.names[1..], value: take move.value }
  if slots.find_last_where(it => it.name == name) is some(at) and slots[at].value is :object(_) {
    slots[at].arrivals.push(onward)
  } else {
    slots.push(Slot { name, value: :object([]), arrivals: [onward] })
  }
}
