// Decides what the items of three lists are paired by, and lines them up in rows.
import ./agreement
import ./keys { Key }
import ./pairing { Label, Row }
import ./path { Step }
import ./rules { Rules }
import ./stand_ins { StandIns }
import ./three { OldTurn, Three, Turn }
import ./value { Value }

pub data Lineup {
  lists: Three<[Value]>,
  rows: List<Row>,
  labeling: Labeling?,  // none if the items are paired by position
  is_old_list: Bool,    // whether the new list equals one of the old ones
}

pub data Labeling {
  key: Key,
  labels: Three<List<Label>>,
  has_own_keys: Bool,   // whether the keys are fields, and no two items of an old list share one
  has_stand_ins: Bool,  // whether the labels overlook what an `allow` lets through
}

// The rows are fair, and a new list that equals an old one is paired with it item for item.
pub spec fn Lineup.is_fair(self) -> Bool {
  agreement.is_fair(@rows, @lists.first, @lists.new, @lists.second)
    and (@labeling is not none or pairing.is_by_position(@rows))
    and (not @is_old_list or @repeats(:first) or @repeats(:second))
}

spec fn Lineup.repeats(self, turn: OldTurn) -> Bool {
  @lists.new == @lists.at(turn)
    and (if @labeling is some(it) { it.labels.new == it.labels.at(turn) } else { true })
    and every row in @rows { row.new == row.at(turn) }
}

// `steps` lead to the list.
pub fn of(lists: Three<[Value]>, rules: Rules, steps: [Step]) -> Lineup {
  from lists
  claim identical(result.lists, lists), result.is_fair()
  claim result.is_old_list == (lists.new == lists.first or lists.new == lists.second)

  labeling = labeling_of(lists, rules, steps)
  rows = if labeling is some(Labeling { key, labels, .. }) {
    pairing.pair(labels.first, labels.new, labels.second, has_keys: key is :fields(_))
  } else {
    pairing.by_position(lists.first.size, lists.new.size, lists.second.size)
  }

  is_old_list = lists.new == lists.first or lists.new == lists.second
  Lineup { lists, rows, labeling, is_old_list }
}

fn labeling_of(lists: Three<[Value]>, rules: Rules, steps: [Step]) -> Labeling? {
  claim if result is some(Labeling { labels, .. }) {
    labels.first.size == lists.first.size
      and labels.new.size == lists.new.size
      and labels.second.size == lists.second.size
      and (lists.new != lists.first or labels.new == labels.first)
      and (lists.new != lists.second or labels.new == labels.second)
      and (lists.second != lists.first or labels.second == labels.first)
  }

  declared = rules.key(steps)
  ids = rules.ids(steps).filter(id => declared is none and keys.all_have_ids(lists, id))
  is_unordered = rules.is_unordered(steps)
  may_allow = rules.may_allow_inside(steps)

  // Numbers that are close mustn't look as if they'd changed places.
  if may_allow and declared is none and ids.is_empty() and not is_unordered {
    if stand_ins.stay_put(lists.first, lists.second, rules, steps) { return none }
  }

  alike: StandIns? = if may_allow { stand_ins.of(lists, rules, steps) } else { none }
  (first, second) = if alike is some(made) {
    (made.items.first[..], made.items.second[..])
  } else {
    (lists.first, lists.second)
  }

  key: Key = if declared is some(fields) {
    :fields(fields)
  } else {
    try keys.choose(first, second, ids, is_unordered or alike?.is_shuffled == true)
  }

  tiebreak = key.tiebreak(first, second)
  labels = if alike is some(made) {
    made.labels(lists, key, tiebreak)
  } else {
    lists.map(items => items.map(item => key.label(item, item, tiebreak)))
  }

  has_own_keys = key is :fields(_) and tiebreak is none
  Labeling { key, labels, has_own_keys, has_stand_ins: may_allow }
}

pub fn Lineup.item(self, row: Row, turn: Turn) -> read Value? { @lists.at(turn)[try row.at(turn)] }

pub fn Lineup.label(self, row: Row, turn: Turn) -> read Label? {
  (try @labeling).labels.at(turn)[try row.at(turn)]
}

// Returns the labeling if the keys are ids or were declared, and so say which item is which.
pub fn Lineup.by_fields(self) -> read Labeling? {
  if @labeling is some(labeling) and labeling.key is :fields(_) { labeling } else { none }
}

// Returns the fields that identify an item, as its own server wrote them, as in id=7.
pub fn Lineup.name_of(self, turn: Turn, at: Size) -> Text? {
  labeling = try @by_fields()
  if labeling.has_stand_ins { return labeling.key.text(@lists.at(turn)[at]) }
  labeling.labels.at(turn)[at].key
}

// If the old server replaced a row's item, returns the answer whose item has the new one's key.
pub fn Lineup.namesake_in(self, row: Row) -> OldTurn? {
  labels = (try @by_fields()).labels
  (some(a), some(n), some(b)) = (row.first, row.new, row.second) else return none
  if labels.first[a].key == labels.second[b].key { return none }
  if labels.new[n].key == labels.first[a].key { return :first }
  if labels.new[n].key == labels.second[b].key { :second } else { none }
}

// A row goes by the old item that its new one is compared with, if it has one.
pub fn Lineup.step_to(self, row: Row) -> Step {
  claim result is not :field(_)

  turn: Turn = if row.first is not none and @namesake_in(row) != :second {
    :first
  } else if row.second is not none {
    :second
  } else {
    :new
  }

  at = row.at(turn) else panic("a row has at least one item")
  if @name_of(turn, at) is some(name) { :key(name) } else { :index(at) }
}
