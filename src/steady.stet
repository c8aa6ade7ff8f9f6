// What follows from agreement, for someone who's about to switch servers: whatever the old server
// held steady, the new one has too.
import ./agreement {
  agrees, agrees_with, counterpart, held_steady, is_allowed, is_like, item_in, old_field,
}
import ./order
import ./pairing { Row }
import ./path
import ./rules { Rules }
import ./three { Turn }
import ./value { Value, field, value_at }

part proofs/steady

// If the old server gave one answer twice, the new one is that answer, unless order doesn't matter
// or a change is allowed.
pub proof fn whole_is_kept(steady: Value?, new: Value, rules: Rules, place: [Text?]) {
  require agrees(steady, new, steady, rules, place),
    rules.keeps_every_order(),
    rules.allows_nothing()
  claim steady == new

  if new is :object(n) and steady is some(:object(a)) and a != n {
    prove every it in n { field(a, it.name) == it.value } by {
      whole_is_kept(field(a, it.name), it.value, rules, place + [it.name])
    }

    same_fields(a, n)
  }

  if new is :list(kind, n) and steady is some(:list(old_kind, a)) and old_kind == kind and a != n {
    prove every rows: List<Row> {
      if agreement.rows_agree(rows, a, n, a, rules, place) { a == n }
    } by {
      prove every at, item in n {
        every row in rows {
          if row.new is some(held) and held == at { item_in(a, row.first) == item }
        }
      } by {
        whole_is_kept(item_in(a, row.first), item, rules, place + [none])
      }

      same_items(rows, a, n)
    }

    agreement.lists_have_rows(steady, kind, n, steady, a, a, rules, place)
  }
}

// However much varies around it, a field that held steady is still there, with its value or one
// that an `allow` for that field lets through. It held steady too if the old values differ only as
// allowed.
pub proof fn field_is_kept(
  first: Value,
  new: Value,
  second: Value,
  names: [Text],
  rules: Rules,
  place: [Text?],
) {
  require agrees(first, new, second, rules, place)

  spec was = value_at(first, names)
  spec was_later = value_at(second, names)
  spec now = value_at(new, names)
  spec there = path.below(place, names)
  claim if was is some(:scalar(_, _))
      and was_later is not none
      and held_steady(was, was_later, rules, there) {
    now == was or now == was_later or is_allowed(was, now, was_later, rules, there)
  }

  decreases names.size

  if names.is_empty() {
    single_value_agrees(first, new, second, rules, place)
  } else if first is :object(a)
      and second is :object(b)
      and new is :object(n)
      and a != n
      and b != n {
    agreement.member_agrees(a, n, b, names[0], rules, place)
  }

  if names.size > 0
      and first is :object(a)
      and second is :object(b)
      and new is :object(n)
      and a != n
      and b != n
      and old_field(a, n, b, names[0]) is some(in_first)
      and old_field(b, n, a, names[0]) is some(in_second)
      and field(n, names[0]) is some(in_new) {
    field_is_kept(in_first, in_new, in_second, names[1..], rules, place + [names[0]])
  }
}

// A single value that the old server never gave only passes where it gave two others of that kind,
// or where an `allow` lets it through.
pub proof fn field_is_not_made_up(
  first: Value,
  new: Value,
  second: Value,
  names: [Text],
  rules: Rules,
  place: [Text?],
) {
  require agrees(first, new, second, rules, place)

  spec was = value_at(first, names)
  spec was_later = value_at(second, names)
  claim if value_at(new, names) is some(now) and now is :scalar(_, _) {
    now == was
      or now == was_later
      or is_allowed(was, now, was_later, rules, path.below(place, names))
      or (was != was_later and is_like(now, was) and is_like(now, was_later))
  }

  decreases names.size

  if names.is_empty() { single_value_agrees(first, new, second, rules, place) }

  if names.size > 0
      and first != new
      and second != new
      and new is :object(n)
      and counterpart(first, new, second) is some(:object(a))
      and counterpart(second, new, first) is some(:object(b))
      and field(n, names[0]) is some(in_new) {
    (in_first, in_second) = (old_field(a, n, b, names[0]), old_field(b, n, a, names[0]))
    prove agrees_with(in_first, in_new, in_second, rules, place + [names[0]])
    if in_new is :scalar(_, _) {
      single_value_agrees(in_first, in_new, in_second, rules, place + [names[0]])
    } else if counterpart(in_first, in_new, in_second) is some(one)
        and counterpart(in_second, in_new, in_first) is some(other) {
      field_is_not_made_up(one, in_new, other, names[1..], rules, place + [names[0]])
    }
  }
}

// However a list's items vary, it's no shorter than both old ones, and no longer than both.
pub proof fn length_is_kept(
  kind: value.ListKind,
  a: List<Value>,
  n: List<Value>,
  b: List<Value>,
  rules: Rules,
  place: [Text?],
) {
  require agrees(Value.list(kind, a), Value.list(kind, n), Value.list(kind, b), rules, place)
  claim min(a.size, b.size) <= n.size <= max(a.size, b.size)

  if n != a and n != b {
    agreement.lists_have_rows(Value.list(kind, a), kind, n, Value.list(kind, b), a, b, rules, place)
    prove every rows: List<Row> {
      if agreement.rows_agree(rows, a, n, b, rules, place) {
        min(a.size, b.size) <= n.size <= max(a.size, b.size)
      }
    } by {
      sizes_of_rows(rows, a, n, b, rules, place)
    }
  }
}

// Even if its order doesn't matter, a steady list keeps every copy of a single value or a line,
// unless an `allow` is for its items.
pub proof fn copies_are_kept(
  kind: value.ListKind,
  a: List<Value>,
  n: List<Value>,
  one: Value,
  rules: Rules,
  place: [Text?],
) {
  require agrees(Value.list(kind, a), Value.list(kind, n), Value.list(kind, a), rules, place)
  require one is :scalar(_, _) | :line(_), rules.allows_nothing_at(place + [none])
  claim n.count(item => item == one) == a.count(item => item == one)

  if n != a {
    agreement.lists_have_rows(Value.list(kind, a), kind, n, Value.list(kind, a), a, a, rules, place)
    prove every rows: List<Row> {
      if agreement.rows_agree(rows, a, n, a, rules, place) {
        n.count(item => item == one) == a.count(item => item == one)
      }
    } by {
      copies_in_rows(rows, a, n, one, rules, place)
    }
  }
}
