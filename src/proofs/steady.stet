// The facts about members and rows that steady.stet needs.
part of steady

proof fn same_fields(a: value.Members, n: value.Members) {
  require every it in n { field(a, it.name) == it.value }
  require every it in a { field(n, it.name) is not none }
  claim a == n

  value.names_are_distinct(a)
  same_members_sorted(a, n, (one, other) => one.name < other.name)
}

proof fn same_items(rows: [Row], a: [Value], n: [Value]) {
  require agreement.is_fair(rows, a, n, a),
    order.is_kept(rows.filter_map(row => agreement.positions(row)))
  require every row in rows { row.new is not none or row.first is none }
  require every at, item in n {
    every row in rows {
      not (row.new is some(held) and held == at) or item_in(a, row.first) == item
    }
  }

  claim a == n

  places = range_list(0, a.size).map(at => Int(rows[at].new else 0))
  prove every at in 0..a.size {
    rows[at].new is some(held) and held == places[at] and held < n.size
  } by {
    pairing.held_is_in_range(rows, rows[at], :new, n.size)
  }

  prove every at in 0..n.size { places.has(at) } by {
    prove pairing.times_held(rows, :new, at) == 1
  }

  rising_is_in_place(places, n.size)
}

proof fn rising_is_in_place(places: [Int], size: Int) {
  require size >= 0, every at in 1..places.size { places[at - 1] < places[at] }
  require every at in 0..places.size { 0 <= places[at] < size }
  require every at in 0..size { places.has(at) }
  claim places == range_list(0, size)

  prove every at in places { range_list(0, size).has(at) } by {
    prove range_list(0, size)[at] == at
  }

  same_members_sorted(places, range_list(0, size), (one, other) => one < other)
}

// Whether a row has one of the first `size` items, and it's the wanted one, if any is.
spec fn holds(row: Row, turn: Turn, items: [Value], size: Int, wanted: Value?) -> Bool {
  row.at(turn) is some(at)
    and at < size
    and at < items.size
    and (wanted is none or wanted == items[at])
}

// Counting a list's items by their rows gives the same as counting them in the list.
proof fn count_by_rows(rows: [Row], turn: Turn, items: [Value], size: Size, wanted: Value?) {
  require pairing.holds_each_once(rows, turn, items.size), size <= items.size
  claim rows.count(row => holds(row, turn, items, size, wanted))
    == items[..size].count(item => wanted is none or wanted == item)
  decreases size

  if size > 0 {
    count_by_rows(rows, turn, items, size - 1, wanted)
    count_next(rows, turn, items, size, wanted)
  }
}

proof fn count_next(rows: [Row], turn: Turn, items: [Value], size: Size, wanted: Value?) {
  require 0 < size <= items.size
  claim rows.count(row => holds(row, turn, items, size, wanted))
    == rows.count(row => holds(row, turn, items, size - 1, wanted))
      + if wanted is none or wanted == items[size - 1] {
        pairing.times_held(rows, turn, size - 1)
      } else {
        0
      }
}

proof fn sizes_of_rows(
  rows: [Row],
  a: List<Value>,
  n: List<Value>,
  b: List<Value>,
  rules: Rules,
  place: [Text?],
) {
  require agreement.rows_agree(rows, a, n, b, rules, place)
  claim min(a.size, b.size) <= n.size <= max(a.size, b.size)

  count_by_rows(rows, :first, a, a.size, none)
  count_by_rows(rows, :new, n, n.size, none)
  count_by_rows(rows, :second, b, b.size, none)
  prove every row in rows {
    in_first = holds(row, :first, a, a.size, none)
    in_second = holds(row, :second, b, b.size, none)
    in_first == (row.first is not none)
      and in_second == (row.second is not none)
      and if holds(row, :new, n, n.size, none) {
        in_first or in_second
      } else {
        not (in_first and in_second)
      }
  } by {
    pairing.held_is_in_range(rows, row, :second, b.size)
  }

  if every row in rows { row.first is none or row.second is not none } {
    prove rows.count(row => holds(row, :first, a, a.size, none))
      <= rows.count(row => holds(row, :new, n, n.size, none))
  } else {
    prove rows.count(row => holds(row, :second, b, b.size, none))
      <= rows.count(row => holds(row, :new, n, n.size, none))
  }
}

proof fn copies_in_rows(
  rows: [Row],
  a: List<Value>,
  n: List<Value>,
  one: Value,
  rules: Rules,
  place: [Text?],
) {
  require agreement.rows_agree(rows, a, n, a, rules, place), one is :scalar(_, _) | :line(_)
  require rules.allows_nothing_at(place + [none])
  claim n.count(item => item == one) == a.count(item => item == one)

  count_by_rows(rows, :first, a, a.size, one)
  count_by_rows(rows, :new, n, n.size, one)
  prove every row in rows {
    holds(row, :first, a, a.size, one) == holds(row, :new, n, n.size, one)
  }
}

proof fn single_value_agrees(
  first: Value?,
  new: Value,
  second: Value?,
  rules: Rules,
  place: [Text?],
) {
  require agrees(first, new, second, rules, place)
  claim if new is :scalar(_, _) or first is some(:scalar(_, _)) and second is some(:scalar(_, _)) {
    new == first
      or new == second
      or is_allowed(first, new, second, rules, place)
      or (not held_steady(first, second, rules, place)
        and is_like(new, first)
        and is_like(new, second))
  }
}
