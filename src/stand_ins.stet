// Makes copies of a list's items in which what differs only as allowed is the same, so that it has
// no say in how they're paired. It's still the items themselves that are compared and shown.
import ./keys { Key }
import ./leeway { Leeway }
import ./number { Number }
import ./pairing { Label, Row }
import ./partners { InOrderWith, Single }
import ./path { Step }
import ./rules { Rules }
import ./steady_parts { SteadyParts }
import ./three { Three, Turn }
import ./value { Member, Value, member }

pub type StandIns {
  pub readonly items: Three<List<Value>>,
  // The rest is only filled in if an `allow` applies to the items themselves. These are the rows of
  // those that are single values.
  singles: List<Row> = [],
  // For each item that's a number, the least of a run of them with no gap wider than is allowed.
  least_near: Map<Text, Text> = Map(),
  pub readonly is_shuffled: Bool = false,
}

// `steps` lead to the list. Numbers are left as they are, so `within` never pairs two keys.
pub fn of(lists: Three<[Value]>, rules: Rules, steps: [Step]) -> StandIns {
  var maker = Maker { rules, steps: copy steps }
  for item in lists.first { maker.add_links(item) }
  for item in lists.second { maker.add_links(item) }
  var made = StandIns { items: lists.map(items => maker.items(items)) }

  leeway = rules.leeway(steps + [Step.some_item])
  if leeway.is_empty() { return made }
  if leeway.amount is some(amount) { made.least_near = runs_in(lists, amount) }
  is_ordered = not rules.is_unordered(steps)
  singles = partners.find(
    three.by_turn(turn => made.singles_in(lists.at(turn), made.items.at(turn), is_ordered)),
    leeway,
  )

  // Some numbers that are only noise will be close by chance, so it takes all of a list to show a
  // shuffle.
  steady = singles.count(row => row.first is not none and row.second is not none)
  made.is_shuffled = steady > steady_in_place(lists.first, lists.second, leeway)
    and (steady == singles.count(row => row.first is not none)
      or steady == singles.count(row => row.second is not none))
  made.singles = singles
  made
}

fn StandIns.singles_in(self, items: [Value], stand_ins: [Value], is_ordered: Bool) -> List<Single> {
  var singles = List<Single>()
  for at, item in items {
    :scalar(_, spelling) = stand_ins[at] else continue
    least: Str = @least_near.get(spelling) else spelling
    in_order_with: InOrderWith = if is_ordered { :those_near(least) } else { :no_other }
    singles.push(partners.single(at, item, in_order_with) else continue)
  }

  singles
}

fn steady_in_place(first: [Value], second: [Value], leeway: Leeway) -> Int {
  var count = 0
  for at, was in first {
    later = second.get(at)
    if was is :scalar(_, _) and (later == was or leeway.lets(was, later)) { count += 1 }
  }

  count
}

fn runs_in(lists: Three<[Value]>, amount: Number) -> Map<Text, Text> {
  var numbers = Map<Str, Number>()
  for turn in Turn.all {
    for item in lists.at(turn) {
      if item is :scalar(:number, spelling) {
        _ = numbers.get_or_insert_by(spelling, () => number.of(spelling))
      }
    }
  }

  var sorted = numbers.entry_list(), least = Map<Text, Text>(), start = 0
  sorted.sort_with((one, other) => one.value.is_below(other.value))
  for at, it in sorted {
    if at > 0 and it.value.exceeds(sorted[at - 1].value, amount) { start = at }
    least[it.key] = sorted[start].key
  }

  least
}

// Labels the items of `lists`, from which these stand-ins were made.
pub fn StandIns.labels(
  self,
  lists: Three<[Value]>,
  key: Key,
  tiebreak: SteadyParts?,
) -> Three<List<Label>> {
  claim result.first.size == lists.first.size,
    result.new.size == lists.new.size,
    result.second.size == lists.second.size
  claim if lists.new == lists.first { result.new == result.first }
  claim if lists.new == lists.second { result.new == result.second }
  claim if lists.second == lists.first { result.second == result.first }

  var labels = three.by_turn(turn => @labels_of(turn, lists.at(turn), key, tiebreak))

  // However the partners were found, equal lists are paired item for item.
  if lists.second == lists.first { labels.second = labels.first }
  if lists.new == lists.second { labels.new = labels.second }
  if lists.new == lists.first { labels.new = labels.first }
  labels
}

fn StandIns.labels_of(
  self,
  turn: Turn,
  items: [Value],
  key: Key,
  tiebreak: SteadyParts?,
) -> List<Label> {
  claim result.size == items.size

  var labels = List.filled_by(items.size, at => {
    stand_in = @items.at(turn)[at]
    if stand_in is :scalar(:number, spelling) and @least_near.get(spelling) is some(least) {
      key.label(items[at], :scalar(:number, least), tiebreak)
    } else {
      key.label(items[at], stand_in, tiebreak)
    }
  })

  for number, row in @singles {
    if row.at(turn) is some(at) { labels[at].partnership = number }
  }

  labels
}

// Returns whether the old lists differ only as allowed, item for item.
pub fn stay_put(first: [Value], second: [Value], rules: Rules, steps: [Step]) -> Bool {
  var maker = Maker { rules, steps: copy steps }
  first == second or maker.items_are_alike(first, second)
}

// `links` are the strings in the old lists that may have an address in them.
type Maker { rules: read Rules, steps: List<Step>, links: Set<Text> = Set() }

fn Maker.items_are_alike(edit self, first: [Value], second: [Value]) -> Bool {
  if first.size != second.size { return false }
  for at, item in first {
    if not @are_alike(:index(at), item, second[at]) { return false }
  }

  true
}

fn Maker.are_alike(edit self, take step: Step, first: read Value?, second: read Value?) -> Bool {
  @steps.push(step)
  verdict = match (first, second) {
    (some(:list(_, a)), some(:list(_, b))) => @items_are_alike(a, b)
    (some(:object(a)), some(:object(b))) => a.all(
      it => @are_alike(:field(it.name), it.value, member(b, it.name))
    )
      and b.all(it => {
        member(a, it.name) is not none or @are_alike(:field(it.name), none, it.value)
      })
    else =>
      first == second or @rules.lets(@steps, first, second) or @rules.lets(@steps, second, first)
  }

  _ = @steps.pop()
  verdict
}

fn Maker.add_links(edit self, given: Value) {
  match given {
    :scalar(:string, quoted) if quoted.contains("://") => _ = @links.add(quoted)
    :scalar(_, _) | :line(_) => {}
    :list(_, items) => for item in items { @add_links(item) }
    :object(members) => for it in members { @add_links(it.value) }
  }
}

fn Maker.items(edit self, items: [Value]) -> List<Value> {
  @steps.push(:some_item)
  var made = List<Value>()
  for item in items { made.push(@stand_in(item)) }
  _ = @steps.pop()
  made
}

fn Maker.stand_in(edit self, given: Value) -> Value {
  match given {
    :scalar(:string, quoted) => :scalar(:string, @string(quoted))
    :scalar(_, _) | :line(_) => given
    :list(kind, items) => :list(kind, @items(items))
    :object(members) => {
      var kept = List<Member>()
      for it in members {
        @steps.push(:field(it.name))
        is_left_out = it.value is :scalar(:null, _) and @rules.leeway(@steps).null_left_out
        if not is_left_out {
          kept.push(Member { name: it.name, value: @stand_in(it.value) })
        }

        _ = @steps.pop()
      }

      value.object(kept)
    }
  }
}

fn Maker.string(self, quoted: Str) -> Text {
  leeway = @rules.leeway(@steps)

  // The new server may give an old string as it was, or changed. And if the new address begins with
  // the old one, the changed string may be another of the old ones.
  var spelling = leeway.plain_spelling(quoted)
  while @links.has(spelling) {
    changed = leeway.readdressed(spelling)
    if changed == spelling { break }
    spelling = changed
  }

  spelling
}
