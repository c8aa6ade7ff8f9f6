// Says what it means for a new answer to agree with the two old ones. This is only for claims, and
// it calls none of the code that it's there to check.
import ./order { Positions }
import ./pairing { Row }
import ./rules { Rules }
import ./value { Kind, Member, Members, Value, field }
import ./words

part proofs/agreement

// The values have been through `Rules.prepare`. None means that an answer has nothing at `place`.
pub spec fn agrees(
  first: Value?,
  new: Value?,
  second: Value?,
  rules: Rules,
  place: [Text?],
) -> Bool {
  if new is some(given) {
    agrees_with(first, given, second, rules, place)
  } else {
    first is none or second is none
  }
}

pub spec fn agrees_with(
  first: Value?,
  new: Value,
  second: Value?,
  rules: Rules,
  place: [Text?],
) -> Bool {
  if first == new or second == new { return true }

  // Objects agree name by name, and nothing that both old ones have is missing.
  if new is :object(n) and first is some(:object(a)) and second is some(:object(b)) {
    return (every it in a { field(n, it.name) is not none or field(b, it.name) is none })
      and every it in n {
        agrees_with(field(a, it.name), it.value, field(b, it.name), rules, place + [it.name])
      }
  }

  // Lists agree row by row.
  if new is :list(kind, n)
      and (first is not none or second is not none)
      and items_of(first, kind) is some(a)
      and items_of(second, kind) is some(b) {
    return any rows: List<Row> {
      is_fair(rows, a, n, b)
        and (rules.says_unordered(place) or order.is_kept(rows.filter_map(row => positions(row))))
        and (every row in rows {
          row.new is not none or row.first is none or row.second is none
        })
        and every at, item in n {
          every row in rows {
            not (row.new is some(held) and held == at)
              or agrees_with(
                item_in(a, row.first),
                item,
                item_in(b, row.second),
                rules,
                place + [none],
              )
          }
        }
    }
  }

  is_noise(first, new, second)
}

// The old server disagreed with itself here, and the new value is like one of its two.
pub spec fn is_noise(first: Value?, new: Value, second: Value?) -> Bool {
  if first == second { return false }
  if first is some(:line(a)) and new is :line(n) and second is some(:line(b)) {
    return words.only_words_vary(a, n, b)
  }

  not is_plain(first) and not is_plain(second) and (is_like(new, first) or is_like(new, second))
}

spec fn is_plain(given: Value?) -> Bool {
  given is some(:line(_) | :list(:lines, _) | :scalar(:binary, _))
}

spec fn is_like(new: Value, other: Value?) -> Bool {
  match new {
    :scalar(kind, _) => other is some(:scalar(other_kind, _)) and other_kind == kind
    :list(kind, _) => other is some(:list(other_kind, _)) and other_kind == kind
    :object(_) => other is some(:object(_))
    :line(_) => false
  }
}

// An empty body has no lines.
pub spec fn items_of(given: Value?, kind: Kind) -> List<Value>? {
  match given {
    some(:list(own_kind, items)) if own_kind == kind => items
    none if kind is :lines => []
    else => none
  }
}

// Each item has one row, the old lists share as many rows as they can, and if they're equal, each
// item shares its row with itself. Beyond that, this doesn't say which items belong together.
pub spec fn is_fair(rows: [Row], first: [Value], new: [Value], second: [Value]) -> Bool {
  pairing.holds_each_once(rows, :first, first.size)
    and pairing.holds_each_once(rows, :new, new.size)
    and pairing.holds_each_once(rows, :second, second.size)
    and pairing.follows_first(rows, first.size)
    and pairing.pairs_all_it_can(rows)
    and (first != second or every row in rows { row.second == row.first })
}

pub spec fn item_in(items: [Value], index: Size?) -> Value? { items.get(try index) }

pub spec fn positions(row: Row) -> Positions? {
  Positions { first: try row.first, new: try row.new, second: try row.second }
}
