// Goes between agreement of whole values, and of an object's names or a list's rows.
part of agreement

pub spec fn agrees_at(
  first: [Member],
  new: [Member],
  second: [Member],
  name: Str,
  rules: Rules,
  place: [Text?],
) -> Bool {
  (was, was_later) = (old_field(first, new, second, name), old_field(second, new, first, name))
  agrees(was, field(new, name), was_later, rules, place + [name])
}

pub proof fn members_agree(
  first: Members,
  new: Members,
  second: Members,
  rules: Rules,
  place: [Text?],
) {
  require every it in first { agrees_at(first, new, second, it.name, rules, place) }
  require every it in new { agrees_at(first, new, second, it.name, rules, place) }
  require every it in second { agrees_at(first, new, second, it.name, rules, place) }
  claim agrees(Value.object(first), Value.object(new), Value.object(second), rules, place)
}

pub spec fn row_agrees(
  row: Row,
  first: [Value],
  new: [Value],
  second: [Value],
  rules: Rules,
  place: [Text?],
) -> Bool {
  (a, n, b) = (item_in(first, row.first), item_in(new, row.new), item_in(second, row.second))
  agrees(a, n, b, rules, place + [none])
    or agrees(a, n, a, rules, place + [none])
    or agrees(b, n, b, rules, place + [none])
}

pub spec fn rows_agree(
  rows: [Row],
  first: [Value],
  new: [Value],
  second: [Value],
  rules: Rules,
  place: [Text?],
) -> Bool {
  is_fair(rows, first, new, second)
    and (rules.says_unordered(place) or order.is_kept(rows.filter_map(row => positions(row))))
    and every row in rows { row_agrees(row, first, new, second, rules, place) }
}

pub proof fn items_agree(
  first: Value?,
  kind: value.ListKind,
  n: List<Value>,
  second: Value?,
  a: List<Value>,
  b: List<Value>,
  rules: Rules,
  place: [Text?],
) {
  require items_of(first, kind) == a, items_of(second, kind) == b
  require any rows: List<Row> { rows_agree(rows, a, n, b, rules, place) }
  claim agrees(first, Value.list(kind, n), second, rules, place)

  prove every rows: List<Row> {
    if rows_agree(rows, a, n, b, rules, place) {
      agrees_with(first, Value.list(kind, n), second, rules, place)
    }
  } by {
    prove every row in rows {
      row.new is not none or row.first is none or row.second is none
    } by {
      pairing.held_is_in_range(rows, row, :second, b.size)
    }
  }
}

pub proof fn lists_have_rows(
  first: Value?,
  kind: value.ListKind,
  n: List<Value>,
  second: Value?,
  a: List<Value>,
  b: List<Value>,
  rules: Rules,
  place: [Text?],
) {
  require first == Value.list(kind, a), second == Value.list(kind, b), a != n, b != n
  require agrees(first, Value.list(kind, n), second, rules, place)
  claim any rows: List<Row> { rows_agree(rows, a, n, b, rules, place) }

  prove every rows: List<Row> {
    if is_fair(rows, a, n, b)
        and (rules.says_unordered(place) or order.is_kept(rows.filter_map(row => positions(row))))
        and (every row in rows {
          row.new is not none or row.first is none or row.second is none
        })
        and every at, item in n {
          every row in rows {
            (was, was_later) = (item_in(a, row.first), item_in(b, row.second))
            not (row.new is some(held) and held == at)
              or agrees_with(was, item, was_later, rules, place + [none])
              or agrees_with(was, item, was, rules, place + [none])
              or agrees_with(was_later, item, was_later, rules, place + [none])
          }
        } {
      rows_agree(rows, a, n, b, rules, place)
    }
  } by {
    prove every row in rows { row_agrees(row, a, n, b, rules, place) } by {
      pairing.held_is_in_range(rows, row, :new, n.size)
    }
  }
}

pub proof fn noise_agrees(first: Value?, new: Value, second: Value?, rules: Rules, place: [Text?]) {
  require new is :scalar(_, _) | :line(_), is_noise(first, new, second)
  require not held_steady(first, second, rules, place)
  claim agrees(first, new, second, rules, place)
}

pub proof fn member_agrees(
  first: Members,
  new: Members,
  second: Members,
  name: Text,
  rules: Rules,
  place: [Text?],
) {
  require agrees(Value.object(first), Value.object(new), Value.object(second), rules, place)
  require first != new, second != new
  claim agrees_at(first, new, second, name, rules, place)
}
