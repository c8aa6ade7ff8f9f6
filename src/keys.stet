// Chooses what identifies the items of a list.
import ./pairing { Label }
import ./value { Value }

pub type Key = position | fields(List<Field>)

// The names that lead to a field from an item, as in owner.id.
pub type Field = List<Text>

pub fn choose(first: [Value], new: [Value], second: [Value]) -> Key {
  id: Field = ["id"]
  have_ids = [first, new, second].all(items => items.all(item => field_of(item, id) is not none))
  if have_ids { :fields([id]) } else { :position }
}

pub fn Key.labels(self, items: [Value]) -> List<Label> {
  match self {
    :position => items.map(_ => Label { key: "", content: "" })
    :fields(fields) => items.map(item => Label { key: key_of(item, fields), content: item.show() })
  }
}

// Returns a text such as id=7.
fn key_of(item: Value, fields: [Field]) -> Text {
  fields.map(field => "{field.join(".")}={key_part(field_of(item, field))}").join(",")
}

// The quotes are left off, so that if an id has changed from 7 to "7", the items are still paired
// and that's the difference that is reported.
fn key_part(part: read Value?) -> Text {
  match part {
    none => "(none)"
    some(:scalar(:string, quoted)) => quoted[1..quoted.size - 1]
    some(other) => other.show()
  }
}

fn field_of(item: Value, names: [Text]) -> read Value? {
  [name, ..] = names else return item
  :object(members) = item else return none
  field_of(try value.member(members, name), names[1..])
}
