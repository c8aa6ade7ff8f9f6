// Checks the fields whose values only change places among the items of the old lists. If the
// items are paired wrongly, such a field looks like noise, so this doesn't pair them at all.
import ./leeway { Leeway }
import ./partners { Single }
import ./path { Step }
import ./rules { Rules }
import ./three { Three, Turn }
import ./value { Value }

// `steps` lead to the field. The values are as they're shown.
pub data Mismatch { steps: List<Step>, lost: Text?, gained: Text? }

// `allowed` has the fields in which a value passed only because of an `allow`.
pub data Survey { mismatches: List<Mismatch> = [], allowed: List<List<Step>> = [] }

// Finds each field that has the same single values in both old lists, each as many times, and
// others in the new one. `steps` lead to an item.
pub fn check(lists: Three<[Value]>, rules: Rules, take steps: List<Step>) -> Survey {
  var items = Values(), found = Survey {}
  for turn in Turn.all {
    for item in lists.at(turn) { items.values.at(turn).push(item) }
  }

  items.check_fields(rules, edit steps, edit found)
  found
}

// What all the items of each list have at one place.
type Values { values: Three<List<read Value>> }

fn Values.new() -> Values { Values { values: Three { first: [], new: [], second: [] } } }

fn Values.check_fields(self, rules: Rules, edit steps: List<Step>, edit found: Survey) {
  objects = @values.map(values => values.count(it => it is :object(_)))
  for name, field in @fields() {
    steps.push(:field(name))
    leeway = rules.leeway(steps)
    (lost, gained, was_allowed) = if leeway.is_empty() {
      field.count_equals()
    } else {
      field.count_partners(leeway, objects)
    }

    if lost is not none or gained is not none {
      found.mismatches.push(Mismatch { steps, lost, gained })
    }

    if was_allowed { found.allowed.push(steps) }
    field.check_fields(rules, edit steps, edit found)
    _ = steps.pop()
  }
}

// A value that was lost, one that was gained, and whether any passed only because of an `allow`.
type Count = (Text?, Text?, Bool)

fn Values.count_equals(self) -> Count {
  Three { first, new, second } = three.by_turn(turn => @singles(turn))
  if new == first or first.size != second.size or surplus(first, second) is not none {
    return (none, none, false)
  }

  (surplus(first, new), surplus(new, first), false)
}

// `objects` says how many objects in each answer could have had this field.
fn Values.count_partners(self, leeway: Leeway, objects: Three<Int>) -> Count {
  rows = partners.find(three.by_turn(turn => @to_pair(turn, leeway)), leeway)
  if rows.any(row => (row.first is none) != (row.second is none)) { return (none, none, false) }

  var lost: Text? = none, gained: Text? = none, was_allowed = false
  for row in reverse rows {
    (was, now) = (@value_at(:first, row.first), @value_at(:new, row.new))
    if now is none {
      lost = was?.show()
    } else if was is none {
      gained = now?.show()
    } else if now != was and now != @value_at(:second, row.second) {
      was_allowed = true
    }
  }

  // A null may only be lost where the field is left out in its place, and the other way round.
  nulls = three.by_turn(turn => @nulls(turn))
  if leeway.null_left_out and nulls.first == nulls.second and nulls.new != nulls.first {
    blanks = three.by_turn(turn => @blanks(turn, objects))
    if min(blanks.first, blanks.second) <= blanks.new <= max(blanks.first, blanks.second) {
      was_allowed = true
    } else if nulls.new < nulls.first {
      lost = lost else "null"
    } else {
      gained = gained else "null"
    }
  }

  (lost, gained, was_allowed)
}

// They're first tried in order, so that values that pass where they are stay there.
fn Values.to_pair(self, turn: Turn, leeway: Leeway) -> List<Single> {
  var singles = List<Single>()
  for at, given in @values.at(turn) {
    if leeway.null_left_out and given is :scalar(:null, _) { continue }
    singles.push(partners.single(at, given, :all_others) else continue)
  }

  singles
}

fn Values.value_at(self, turn: Turn, at: Size?) -> read Value? { @values.at(turn)[try at] }

fn Values.nulls(self, turn: Turn) -> Int { @values.at(turn).count(it => it is :scalar(:null, _)) }

// Counts the objects in which this field is null or left out.
fn Values.blanks(self, turn: Turn, objects: Three<Int>) -> Int {
  objects.at(turn) - @values.at(turn).size + @nulls(turn)
}

fn Values.fields(self) -> Map<Str, Values> {
  var fields = Map<Str, Values>()
  for turn in Turn.all {
    for given in @values.at(turn) {
      :object(members) = given else continue
      for it in members {
        fields.get_or_insert(it.name, Values()).values.at(turn).push(it.value)
      }
    }
  }

  fields
}

// In JSON, no two kinds share a spelling.
fn Values.singles(self, turn: Turn) -> List<Str> {
  var spellings = List<Str>()
  for given in @values.at(turn) {
    if given is :scalar(_, spelling) { spellings.push(spelling) }
  }

  spellings
}

// Returns the first of `values` that `others` has fewer times.
fn surplus(values: [Str], others: [Str]) -> Text? {
  var extra = Map<Str, Int>()
  for it in values { extra.increment(it) }
  for it in others {
    if edit extra.get(it) is some(count) { count -= 1 }
  }

  values.first_where(it => extra[it] > 0)
}
