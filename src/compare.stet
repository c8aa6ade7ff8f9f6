// Walks the old server's two answers and the new server's side by side, and judges each place.
import ./judge { Change, judge }
import ./path { Step }
import ./value { Member, Value, member }

// Differences that have the same cause are grouped. `place` is a general path.
pub data Cause { place: Text, change: Change }

pub data Difference { cause: Cause, path: Text, was: Text?, now: Text? }

pub data Findings {
  differences: List<Difference> = [],
  // The general paths at which the old server disagreed with itself.
  noisy_places: Set<Text> = Set(),
}

pub fn compare(first: Value, new: Value, second: Value) -> Findings {
  var walk = Walk {}
  walk.visit(first, new, second)
  take walk.findings
}

type Walk { steps: List<Step> = [], findings: Findings = Findings {} }

fn Walk.visit(edit self, first: read Value?, new: read Value?, second: read Value?) {
  verdict = judge(first, new, second)
  if verdict is :same { return }

  // Where all three have parts, each part gets its own verdict, so one that varies can't excuse
  // the others.
  if first is some(:object(a)) and new is some(:object(n)) and second is some(:object(b)) {
    return @visit_members(a, n, b)
  }

  if first is some(:list(kind, a))
      and new is some(:list(new_kind, n))
      and second is some(:list(second_kind, b))
      and new_kind == kind
      and second_kind == kind {
    return @visit_items(a, n, b)
  }

  match verdict {
    :same => {}
    :noise => @record_noise()
    :real(change) => @record(change, first?.show() else second?.show(), new?.show())
  }
}

fn Walk.visit_members(edit self, first: [Member], new: [Member], second: [Member]) {
  var names = List<Str>()
  for members in [first, new, second] {
    for it in members { names.push(it.name) }
  }

  names.sort()
  names.dedup()
  for name in names {
    @steps.push(:field(name))
    @visit(member(first, name), member(new, name), member(second, name))
    _ = @steps.pop()
  }
}

fn Walk.visit_items(edit self, first: [Value], new: [Value], second: [Value]) {
  for index in 0..max(new.size, max(first.size, second.size)) {
    @steps.push(:index(index))
    @visit(first.get(index), new.get(index), second.get(index))
    _ = @steps.pop()
  }
}

fn Walk.record(edit self, change: Change, take was: Text?, take now: Text?) {
  cause = Cause { place: path.general(@steps), change }
  @findings.differences.push(Difference { cause, path: path.exact(@steps), was, now })
}

fn Walk.record_noise(edit self) { @findings.noisy_places.add(path.general(@steps)) }
