// Decides what three values at one place mean. Here and elsewhere, `first` and `second` are from
// the old server's two answers, and none means that an answer has nothing at that place.
import ./value { Kind, Value, kind_of }
import ./words

pub type Verdict = same | noise | real(Change)

pub type Change =
  | missing
  | added
  | other_kind(was: Kind, now: Kind)
  | other_value
  | fewer_copies
  | more_copies
  | longer
  | other_order

pub fn judge(first: read Value?, new: read Value?, second: read Value?) -> Verdict {
  claim (result is :same) == (first == second and new == first)

  // Only the old server's disagreement with itself excuses a difference.
  claim if result is :noise { first != second }
  claim if first == second and new != first { result is :real(_) }

  // A value that varies can't hide that it was dropped, or that it's now of another kind.
  claim if first is not none and second is not none and new is none { result == :real(:missing) }
  claim if kind_of(new) != kind_of(first) and kind_of(new) != kind_of(second) { result is :real(_) }

  // What the old server said is never reported.
  claim if new == first or new == second { result is not :real(_) }

  // A value that was seen only once excuses only itself.
  claim if result is :noise and kind_of(first) != kind_of(second) { new == first or new == second }

  // Nothing else passes for a body that isn't JSON, or for a line, unless all three have the line.
  claim if result is :noise and new != first and new != second {
    kind_of(first) is not (:binary | :lines)
      and kind_of(second) is not (:binary | :lines)
      and (kind_of(first) is :line) == (kind_of(second) is :line)
  }

  // If they all do, a word that varies excuses only itself.
  claim if first is some(:line(a)) and new is some(:line(n)) and second is some(:line(b)) {
    (result is :noise) == (a != b and (n == a or n == b or words.only_words_vary(a, n, b)))
  }

  // In JSON and in headers, variation isn't reported.
  claim if first != second and has_kind_of(new, first) and has_kind_of(new, second) {
    result is :noise or kind_of(new) is :binary | :lines | :line
  }

  if first == second {
    if new == first { return :same }
  } else if has_kind_of(new, first) or has_kind_of(new, second) {
    return if is_excused(first, new, second) { :noise } else { :real(:other_value) }
  }

  was = if first is none { kind_of(second) } else { kind_of(first) }
  if new is none { return :real(:missing) }
  if first is none and second is none { return :real(:added) }
  :real(if was == kind_of(new) { :other_value } else { :other_kind(was, kind_of(new)) })
}

// If just one old value is of the new one's kind, returns that one. Bodies of two forms are left
// out, since one may be the other with a NaN in it, and so the new one has to equal one of them.
pub fn seen_once(first: read Value?, new: read Value?, second: read Value?) -> read Value? {
  forms_differ = first is not none and second is not none and (is_plain(first) or is_plain(second))
  if forms_differ or kind_of(first) == kind_of(second) { return none }
  if has_kind_of(new, first) { first } else if has_kind_of(new, second) { second } else { none }
}

// The old values differ, and the new one has the kind of one of them. Two single values of that
// kind excuse a third, but a plain body or line may hold many, and only some of them varied.
fn is_excused(first: read Value?, new: read Value?, second: read Value?) -> Bool {
  if kind_of(first) == kind_of(second) and not is_plain(first) { return true }
  if new == first or new == second { return true }
  first is some(:line(a))
    and new is some(:line(n))
    and second is some(:line(b))
    and words.fits(a, n, b)
}

// Returns whether this is a body that isn't JSON, or a line of one.
fn is_plain(value: read Value?) -> Bool { kind_of(value) is :binary | :lines | :line }

fn has_kind_of(value: read Value?, other: read Value?) -> Bool {
  (value is none) == (other is none) and kind_of(value) == kind_of(other)
}
