// Gives as many single values as it can a partner of their own, which they equal or pass against.
// Passing isn't transitive, so a value may have to give up its equal to make room for another.
import ./leeway { Leeway }
import ./number { Number }
import ./pairing { Row }
import ./three { Three }
import ./value { Value }

// `at` is its position in its list.
pub type Single { at: Size, value: read Value, spelling: Str, in_order_with: InOrderWith }

// The values among which one is first tried in order, before any partner is sought elsewhere.
pub type InOrderWith =
  | no_other  // Order doesn't count in its list.
  | all_others
  | those_near(spelling: Str)

// Returns none for a list, an object or a line.
pub fn single(at: Size, given: Value, in_order_with: InOrderWith) -> Single? {
  :scalar(_, spelling) = given else return none
  Single { at, value: given, spelling, in_order_with }
}

// Every value is in one row. The old values in a row held steady, and the new one passes against
// one of them.
pub fn find(singles: Three<List<Single>>, leeway: Leeway) -> List<Row> {
  Three { first, new, second } = singles
  of_first = match_up(first.map(it => Seat { one: it, other: it }), [first.size], second, leeway)
  var steady = List<(Row, Seat)>(), seen_once = List<(Row, Seat)>()
  for index, it in first {
    if of_first.item_of[index] is some(partner) {
      other = second[partner]
      steady.push((Row { first: it.at, second: other.at }, Seat { one: it, other }))
    } else {
      seen_once.push((Row { first: it.at }, Seat { one: it, other: it }))
    }
  }

  // A seat that has two values can more easily spare one.
  steady.sort_by(
    ((_, seat)) => seat.one.in_order_with is :no_other and seat.one.spelling != seat.other.spelling
  )

  // What held steady has to be in the new list, so it's given a partner before the rest are.
  tiers = [steady.size, first.size, first.size + second.size - steady.size]
  for index, it in second {
    if of_first.seat_of[index] is none {
      seen_once.push((Row { second: it.at }, Seat { one: it, other: it }))
    }
  }

  olds = steady + seen_once
  of_olds = match_up(olds.map(it => it.1), tiers, new, leeway)
  var rows = olds.map(it => it.0)
  for index, it in new {
    if of_olds.seat_of[index] is some(seat) {
      rows[seat].new = it.at
    } else {
      rows.push(Row { new: it.at })
    }
  }

  rows
}

// It's for an item that passes against either of these, which differ only as allowed, if at all.
type Seat { one: Single, other: Single }

type Matching { item_of: List<Size?>, seat_of: List<Size?> }

fn Matching.new(seats: Size, items: Size) -> Matching {
  Matching { item_of: List.filled(seats, none), seat_of: List.filled(items, none) }
}

fn Matching.join(edit self, seat: Size, item: Size) {
  @item_of[seat] = item
  @seat_of[item] = seat
}

// For each count in `tiers`, fills as many of that many seats as can be filled.
fn match_up(seats: [Seat], tiers: [Int], items: [Single], leeway: Leeway) -> Matching {
  var found = Matching(seats.size, items.size)
  found.add_equals(seats[..tiers[0]], items)
  is_ordered = items.any(it => it.in_order_with is not :no_other)
  if found.item_of[..tiers[0]].has(none) and is_ordered {
    found = Matching(seats.size, items.size)
    found.add_in_order(seats[..tiers[0]], items, leeway)
  }

  for count in tiers {
    found.add_equals(seats[..count], items)

    // Making room could exchange copies that are seated in order, so free items are tried first.
    if count > tiers[0] and is_ordered { found.add_in_order(seats[..count], items, leeway) }
    if found.item_of[..count].has(none) and found.seat_of.has(none) {
      var best = Matching(seats.size, items.size)
      if leeway.amount is some(amount) { best.add_numbers(seats[..count], items, amount) }
      best.add_texts(seats[..count], items, leeway)
      found.grow_toward(best)
    }
  }

  found
}

// The items that have no seat yet, by something that they have in common.
type Queues<K: Key> { by_key: Map<K, List<Size>> }

fn Matching.queues<K: Key + Copy>(self, items: [Single], key_of: fn(Single) -> K) -> Queues<K> {
  var by_key = Map<K, List<Size>>()
  for index, it in reverse items {
    if @seat_of[index] is none { by_key.get_or_insert(key_of(it), []).push(index) }
  }

  Queues { by_key }
}

fn Queues.next(edit self, key: K) -> Size? {
  edit queue = @by_key.get(key) else return none
  queue.pop()
}

fn Matching.add_equals(edit self, seats: [Seat], items: [Single]) {
  var queues = @queues(items, it => it.spelling)
  for index, seat in seats {
    if @item_of[index] is not none { continue }
    item = queues.next(seat.one.spelling) else queues.next(seat.other.spelling) else continue
    @join(index, item)
  }
}

fn Matching.add_in_order(edit self, seats: [Seat], items: [Single], leeway: Leeway) {
  var queues = @queues(items, it => it.in_order_with)
  for index, seat in seats {
    if @item_of[index] is not none { continue }
    item = queues.next(seat.one.in_order_with) else continue
    now = items[item].value
    if [seat.one, seat.other].any(was => was.value == now or leeway.lets(was.value, now)) {
      @join(index, item)
    }
  }
}

type Span { seat: Size, low: Number, high: Number }

// From the least up, each number takes the seat that will be out of reach the soonest.
fn Matching.add_numbers(edit self, seats: [Seat], items: [Single], amount: Number) {
  var spans = List<Span>(), numbers = List<(Size, Number)>()
  for index, seat in seats {
    if seat.one.value is not :scalar(:number, _) { continue }
    var low = number.of(seat.one.spelling), high = number.of(seat.other.spelling)
    if high.is_below(low) { swap(edit low, edit high) }
    spans.push(Span { seat: index, low, high })
  }

  for index, it in items {
    if it.value is :scalar(:number, _) { numbers.push((index, number.of(it.spelling))) }
  }

  spans.sort_with((one, other) => one.low.is_below(other.low))
  numbers.sort_with((one, other) => one.1.is_below(other.1))

  var in_reach = Heap<Size>(), next = 0
  for (item, given) in numbers {
    while next < spans.size and not spans[next].low.exceeds(given, amount) {
      in_reach.push(next, (one, other) => spans[one].high.is_below(spans[other].high))
      next += 1
    }

    while in_reach.pop((one, other) => spans[one].high.is_below(spans[other].high)) is some(at) {
      if given.exceeds(spans[at].high, amount) { continue }
      @join(spans[at].seat, item)
      break
    }
  }
}

// Each seat takes its own text if it can, and else that with its address changed. That may be
// another seat's own, which then has to come later, and a text's size shows how far along it is.
fn Matching.add_texts(edit self, seats: [Seat], items: [Single], leeway: Leeway) {
  var queues = @queues(items, it => leeway.plain_spelling(it.spelling))
  direction = (leeway.addresses?.growth() else 0).sign()
  var waiting = List<(Int, Size)>()
  for index, seat in seats {
    if @item_of[index] is none {
      waiting.push((direction * leeway.readdressed(seat.other.spelling).size, index))
    }
  }

  for (_, index) in waiting.sorted() {
    (one, other) = (seats[index].one.spelling, seats[index].other.spelling)
    item = queues.next(leeway.plain_spelling(one))
      else queues.next(leeway.readdressed(one))
      else queues.next(leeway.readdressed(other))
      else continue
    @join(index, item)
  }
}

// Fills as many seats as `best` does. Items only move to make room, and none loses its seat.
fn Matching.grow_toward(edit self, best: Matching) {
  for start in 0..@item_of.size {
    if @item_of[start] is not none { continue }
    var moves = List<(Size, Size)>(), seat = start
    while best.item_of[seat] is some(item) {
      moves.push((seat, item))
      if @seat_of[item] is some(holder) {
        seat = holder
      } else {
        for (to, moved) in moves { @join(to, moved) }
        break
      }
    }
  }
}
