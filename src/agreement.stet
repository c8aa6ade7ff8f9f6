// Says what it means for a new answer to agree with the two old ones. This is only for claims, and
// it calls none of the code that it's there to check.
import ./order { Positions }
import ./pairing { Row }
import ./rules { Rules }
import ./value { Kind, Member, Members, Value, field }
import ./words

part proofs/agreement

// The values have been through `Rules.prepare`. None means that an answer has nothing at `place`.
pub spec fn agrees(
  first: Value?,
  new: Value?,
  second: Value?,
  rules: Rules,
  place: [Text?],
) -> Bool {
  if new is some(given) {
    agrees_with(first, given, second, rules, place)
  } else {
    may_be_absent(first, second, rules, place)
  }
}

spec fn may_be_absent(first: Value?, second: Value?, rules: Rules, place: [Text?]) -> Bool {
  first is none or second is none or is_allowed(first, none, second, rules, place)
}

// An `allow` lets the new value pass against one of the old ones.
pub spec fn is_allowed(
  first: Value?,
  new: Value?,
  second: Value?,
  rules: Rules,
  place: [Text?],
) -> Bool {
  rules.says_allow(place, first, new) or rules.says_allow(place, second, new)
}

pub spec fn held_steady(first: Value?, second: Value?, rules: Rules, place: [Text?]) -> Bool {
  first == second
    or rules.says_allow(place, first, second)
    or rules.says_allow(place, second, first)
}

pub spec fn agrees_with(
  first: Value?,
  new: Value,
  second: Value?,
  rules: Rules,
  place: [Text?],
) -> Bool {
  if first == new or second == new or is_allowed(first, new, second, rules, place) { return true }
  (one, other) = (counterpart(first, new, second), counterpart(second, new, first))

  // Objects agree name by name, and nothing that both old ones have is missing, unless that's
  // allowed.
  if new is :object(n) and one is some(:object(a)) and other is some(:object(b)) {
    has_all = every it in a + b {
      (was, was_later) = (old_field(a, n, b, it.name), old_field(b, n, a, it.name))
      field(n, it.name) is not none or may_be_absent(was, was_later, rules, place + [it.name])
    }

    return has_all and every it in n {
      (was, was_later) = (old_field(a, n, b, it.name), old_field(b, n, a, it.name))
      agrees_with(was, it.value, was_later, rules, place + [it.name])
    }
  }

  // Lists agree row by row. An item may agree with just one of the old ones in its row, as if that
  // had held steady.
  if new is :list(kind, n) and items_of(one, kind) is some(a) and items_of(other, kind) is some(b) {
    return any rows: List<Row> {
      is_fair(rows, a, n, b)
        and (rules.says_unordered(place) or order.is_kept(rows.filter_map(row => positions(row))))
        and (every row in rows {
          row.new is not none or row.first is none or row.second is none
        })
        and every at, item in n {
          every row in rows {
            (was, was_later) = (item_in(a, row.first), item_in(b, row.second))
            not (row.new is some(held) and held == at)
              or agrees_with(was, item, was_later, rules, place + [none])
              or agrees_with(was, item, was, rules, place + [none])
              or agrees_with(was_later, item, was_later, rules, place + [none])
          }
        }
    }
  }

  not held_steady(first, second, rules, place) and is_noise(first, new, second)
}

// If only the other old answer has the new one's status, its body counts for both.
pub spec fn old_field(own: [Member], new: [Member], other: [Member], name: Str) -> Value? {
  is_others = status_of(other) == status_of(new) and status_of(own) != status_of(new)
  if name == "body" and is_others { field(other, name) } else { field(own, name) }
}

// This is none if the status is ignored, and for any object within an answer.
spec fn status_of(parts: [Member]) -> u16? {
  if field(parts, "status") is some(:scalar(:status(code), _)) { code } else { none }
}

// If only the other old value is of the new one's kind, it counts for both, as if it had held
// steady. But bodies of two forms may be the same thing, which only one of them could be read as.
pub spec fn counterpart(own: Value?, new: Value, other: Value?) -> Value? {
  forms_differ = own is not none and (is_plain(own) or is_plain(other))
  if is_like(new, other) and not is_like(new, own) and not forms_differ { other } else { own }
}

// The old server disagreed with itself here, and the new value is like both of its own.
pub spec fn is_noise(first: Value?, new: Value, second: Value?) -> Bool {
  if first == second { return false }
  if first is some(:line(a)) and new is :line(n) and second is some(:line(b)) {
    return words.only_words_vary(a, n, b)
  }

  not is_plain(new) and is_like(new, first) and is_like(new, second)
}

spec fn is_plain(given: Value?) -> Bool {
  given is some(:line(_) | :list(:lines, _) | :scalar(:binary, _))
}

pub spec fn is_like(new: Value, other: Value?) -> Bool {
  match new {
    :scalar(kind, _) => other is some(:scalar(other_kind, _)) and other_kind == kind
    :list(kind, _) => other is some(:list(other_kind, _)) and other_kind == kind
    :object(_) => other is some(:object(_))
    :line(_) => false
  }
}

pub spec fn items_of(given: Value?, kind: Kind) -> List<Value>? {
  if given is some(:list(own_kind, items)) and own_kind == kind { items } else { none }
}

// Each item has one row, the old lists share as many rows as they can, and if they're equal, each
// item shares its row with itself. Beyond that, this doesn't say which items belong together.
pub spec fn is_fair(rows: [Row], first: [Value], new: [Value], second: [Value]) -> Bool {
  pairing.holds_each_once(rows, :first, first.size)
    and pairing.holds_each_once(rows, :new, new.size)
    and pairing.holds_each_once(rows, :second, second.size)
    and pairing.follows_first(rows, first.size)
    and pairing.pairs_all_it_can(rows)
    and (first != second or every row in rows { row.second == row.first })
}

pub spec fn item_in(items: [Value], index: Size?) -> Value? { items.get(try index) }

pub spec fn positions(row: Row) -> Positions? {
  Positions { first: try row.first, new: try row.new, second: try row.second }
}
