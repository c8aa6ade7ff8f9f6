// The changes that `allow` rules let through at one place.
import ./addresses { Addresses }
import ./instant { Instant }
import ./number { Number }
import ./value { Value }

pub data Leeway {
  amount: read Number? = none,
  same_time: Bool = false,
  null_left_out: Bool = false,
  addresses: read Addresses? = none,
}

pub fn Leeway.is_empty(self) -> Bool {
  @amount is none and not @same_time and not @null_left_out and @addresses is none
}

// Returns whether `now` is another value than `was`, and differs from it only as allowed.
pub fn Leeway.lets(self, was: read Value?, now: read Value?) -> Bool {
  match (was, now) {
    (some(:scalar(:number, a)), some(:scalar(:number, n))) =>
      a != n and @amount is some(amount) and number.of(a).is_within(number.of(n), amount)
    (some(:scalar(:string, a)), some(:scalar(:string, n))) =>
      a != n and (@is_same_time(a, n) or @readdressed(a) == n)
    (some(:scalar(:null, _)), none) | (none, some(:scalar(:null, _))) => @null_left_out
    else => false
  }
}

// Spells alike all the strings that name one instant, if that's allowed. No string has this escape.
pub fn Leeway.plain_spelling(self, spelling: Str) -> Text {
  moment = @instant_in(spelling) else return spelling
  "\"\\T{moment.seconds}.{moment.fraction}\""
}

fn Leeway.is_same_time(self, was: Str, now: Str) -> Bool {
  @instant_in(was) is some(moment) and @instant_in(now) == moment
}

// Nothing in a time needs an escape in JSON.
fn Leeway.instant_in(self, spelling: Str) -> Instant? {
  if not @same_time { return none }
  instant.parse(try spelling.strip_prefix("\"")?.strip_suffix("\""))
}

pub fn Leeway.readdressed(self, spelling: Str) -> Text {
  if @addresses is some(both) { both.change(spelling) } else { spelling }
}

// Returns whether two old values differ, but only as allowed, so that they count as steady.
pub fn Leeway.joins(self, first: read Value?, second: read Value?) -> Bool {
  @lets(first, second) or @lets(second, first)
}
