// The changes that `allow` rules let through at one place.
import ./number { Number }
import ./value { Value }

pub data Leeway { amount: read Number? = none }

// Returns whether `now` is another value than `was`, and differs from it only as allowed.
pub fn Leeway.lets(self, was: read Value?, now: read Value?) -> Bool {
  match (was, now) {
    (some(:scalar(:number, a)), some(:scalar(:number, n))) =>
      a != n and @amount is some(amount) and number.of(a).is_within(number.of(n), amount)
    else => false
  }
}

// Returns whether two old values differ, but only as allowed, so that they count as steady.
pub fn Leeway.joins(self, first: read Value?, second: read Value?) -> Bool {
  @lets(first, second) or @lets(second, first)
}
