// Checks the fields whose values the old server only moves between the items of a list. If the
// items are paired wrongly, such a field looks like noise, so this doesn't pair them at all.
import ./path { Step }
import ./value { Value }

// `steps` lead from an item to the field. The values are as they're shown.
pub data Mismatch { steps: List<Step>, lost: Text?, gained: Text? }

// Returns each field that has the same single values in both old lists, each as many times, and
// others in the new one.
pub fn mismatches(first: [Value], new: [Value], second: [Value]) -> List<Mismatch> {
  var items = Column(), steps = List<Step>(), found = List<Mismatch>()
  for answer, list in [first, new, second] {
    for item in list { items.values[answer].push(item) }
  }

  items.check_fields(edit steps, edit found)
  found
}

// What all the items have at one place, in the first answer, the new one and the second.
type Column { values: [List<read Value>; 3] }

fn Column.new() -> Column { Column { values: [[], [], []] } }

fn Column.check_fields(self, edit steps: List<Step>, edit found: List<Mismatch>) {
  for name, field in @fields() {
    steps.push(:field(name))
    (first, new, second) = (field.singles(0), field.singles(1), field.singles(2))
    if new != first and first.size == second.size and surplus(first, second) is none {
      (lost, gained) = (surplus(first, new), surplus(new, first))
      if lost is not none or gained is not none { found.push(Mismatch { steps, lost, gained }) }
    }

    field.check_fields(edit steps, edit found)
    _ = steps.pop()
  }
}

fn Column.fields(self) -> Map<Str, Column> {
  var fields = Map<Str, Column>()
  for answer, values in @values {
    for given in values {
      :object(members) = given else continue
      for it in members {
        fields.get_or_insert(it.name, Column()).values[answer].push(it.value)
      }
    }
  }

  fields
}

// In JSON, no two kinds share a spelling.
fn Column.singles(self, answer: Size) -> List<Str> {
  var spellings = List<Str>()
  for given in @values[answer] {
    if given is :scalar(_, spelling) { spellings.push(spelling) }
  }

  spellings
}

// Returns the first of `values` that `others` has fewer times.
fn surplus(values: [Str], others: [Str]) -> Text? {
  var extra = Map<Str, Int>()
  for it in values { extra.increment(it) }
  for it in others {
    if edit extra.get(it) is some(count) { count -= 1 }
  }

  values.first_where(it => extra[it] > 0)
}
