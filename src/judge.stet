// Decides what three values at one place mean. Here and elsewhere, `first` and `second` are from
// the old server's two answers, and none means that an answer has nothing at that place.
import ./value { Kind, Value, kind_of }

pub type Verdict = same | noise | real(Change)

pub type Change =
  | missing
  | added
  | other_kind(was: Kind, now: Kind)
  | other_value
  | fewer_copies
  | more_copies
  | other_order

pub fn judge(first: read Value?, new: read Value?, second: read Value?) -> Verdict {
  claim (result is :same) == (first == second and new == first)

  // Only the old server's disagreement with itself excuses a difference.
  claim if result is :noise { first != second }
  claim if first == second and new != first { result is :real(_) }

  // A value that varies can't hide that it was dropped, or that it's now of another kind.
  claim if first is not none and second is not none and new is none { result == :real(:missing) }
  claim if kind_of(new) != kind_of(first) and kind_of(new) != kind_of(second) { result is :real(_) }

  // Otherwise, variation isn't reported.
  claim if first != second and has_kind_of(new, first) { result is :noise }
  claim if first != second and has_kind_of(new, second) { result is :noise }

  if first == second {
    if new == first { return :same }
  } else if has_kind_of(new, first) or has_kind_of(new, second) {
    return :noise
  }

  was = if first is none { kind_of(second) } else { kind_of(first) }
  if new is none { return :real(:missing) }
  if first is none and second is none { return :real(:added) }
  :real(if was == kind_of(new) { :other_value } else { :other_kind(was, kind_of(new)) })
}

fn has_kind_of(value: read Value?, other: read Value?) -> Bool {
  (value is none) == (other is none) and kind_of(value) == kind_of(other)
}
