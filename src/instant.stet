// Reads a time, to any precision.
import time

// `seconds` are since 1970, and `fraction` is the digits after the point, less any final zeros.
pub data Instant { seconds: Int, fraction: Str }

// Both are values as they're spelled in JSON.
pub fn are_same(one: Str, other: Str) -> Bool {
  in_json(one) is some(moment) and in_json(other) == moment
}

// Nothing in a time needs an escape.
pub fn in_json(spelling: Str) -> Instant? {
  claim never panics
  claim terminates

  parse(try spelling.strip_prefix("\"")?.strip_suffix("\""))
}

// Reads a time such as 2026-03-01T00:30:00Z or 2026-02-28 23:30:00.5-01:00.
fn parse(text: Str) -> Instant? {
  if not has_form(try text.slice(0, 10), "0000-00-00") or text.get(10) is not some('T' | ' ') {
    return none
  }

  clock = try text.slice(11, 19)
  if not has_form(clock, "00:00:00") or clock[6] > '5' { return none }
  date = try time.Date.parse(text[..10])
  local =
    date.start_of_day().seconds() + (try minutes_in(clock[..5])) * 60 + (try clock[6..].to_int())

  var zone = text[19..], fraction: Str = ""
  if zone.strip_prefix(".") is some(rest) {
    fraction = rest[..rest.bytes.skip(0, digits)]
    if fraction.is_empty() { return none }
    zone = rest[fraction.size..]
  }

  Instant {
    seconds: local - (try minutes_ahead(zone)) * 60,
    fraction: fraction.trim_end_chars("0"),
  }
}

const digits = ascii_set("0123456789")

fn minutes_ahead(zone: Str) -> Int? {
  if zone == "Z" { return 0 }
  if zone.strip_prefix("+") is some(ahead) { return minutes_in(ahead) }
  behind = try minutes_in(try zone.strip_prefix("-"))
  0 - behind
}

fn minutes_in(clock: Str) -> Int? {
  if not has_form(clock, "00:00") { return none }
  (hours, minutes) = (try clock[..2].to_int(), try clock[3..].to_int())
  if hours < 24 and minutes < 60 { hours * 60 + minutes } else { none }
}

// A zero in `form` stands for any digit.
fn has_form(text: Str, form: Str) -> Bool {
  text.size == form.size and every at in 0..form.size {
    if form[at] == '0' { text[at].is_digit() } else { text[at] == form[at] }
  }
}
