// The changes that `allow` rules let through at one place.
import ./addresses { Addresses }
import ./instant
import ./number { Number }
import ./value { Value }

pub data Leeway {
  amount: read Number? = none,
  same_time: Bool = false,
  null_left_out: Bool = false,
  addresses: read Addresses? = none,
}

pub fn Leeway.is_empty(self) -> Bool {
  @amount is none and not @same_time and not @null_left_out and @addresses is none
}

// Returns whether `now` is another value than `was`, and differs from it only as allowed.
pub fn Leeway.lets(self, was: read Value?, now: read Value?) -> Bool {
  claim result
    == (was != now and match (was, now) {
      (some(:scalar(:number, a)), some(:scalar(:number, n))) =>
        @amount is some(amount) and is_within(a, n, amount)
      (some(:scalar(:string, a)), some(:scalar(:string, n))) => (@same_time and is_same_time(a, n))
        or (@addresses is some(both) and is_readdressed(a, n, both))
      (some(:scalar(:null, _)), none) | (none, some(:scalar(:null, _))) => @null_left_out
      else => false
    })

  match (was, now) {
    (some(:scalar(:number, a)), some(:scalar(:number, n))) =>
      a != n and @amount is some(amount) and number.are_within(a, n, amount)
    (some(:scalar(:string, a)), some(:scalar(:string, n))) => a != n
      and ((@same_time and instant.are_same(a, n))
        or (@addresses is some(both) and both.is_changed(a, n)))
    (some(:scalar(:null, _)), none) | (none, some(:scalar(:null, _))) => @null_left_out
    else => false
  }
}

// The proofs take these three as given, and only tests check them. No real string is too long.
pub spec fn is_within(was: Str, now: Str, amount: Number) -> Bool {
  max(was.size, now.size) <= Size.max_items() and number.are_within(was, now, amount)
}

pub spec fn is_same_time(was: Str, now: Str) -> Bool {
  max(was.size, now.size) <= Size.max_items()
    and instant.in_json(was) is some(moment)
    and instant.in_json(now) == moment
}

pub spec fn is_readdressed(was: Str, now: Str, servers: Addresses) -> Bool {
  max(was.size, now.size) <= Size.max_items() and servers.is_changed(was, now)
}

// Spells alike all the strings that name one instant, if that's allowed. No string has this escape.
pub fn Leeway.plain_spelling(self, spelling: Str) -> Text {
  moment = (if @same_time { instant.in_json(spelling) } else { none }) else return spelling
  "\"\\T{moment.seconds}.{moment.fraction}\""
}

pub fn Leeway.readdressed(self, spelling: Str) -> Text {
  if @addresses is some(both) { both.change(spelling) } else { spelling }
}
