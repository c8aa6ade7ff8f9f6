// Changes the old server's address to the new one's, in a string as it's spelled in JSON.
import json
import unicode

// Both are spelled as they are inside a JSON string.
pub type Addresses { of_old: Text, of_new: Text } where not of_old.is_empty()

// These are http or https URLs. No escape has an h, so one is never found in the middle of an
// escape.
pub fn of(old_url: Str, new_url: Str) -> Addresses {
  Addresses { of_old: spelled(old_url), of_new: spelled(new_url) }
}

fn spelled(url: Str) -> Text {
  quoted = json.quote(url.trim_end_chars("/"))
  quoted[1..quoted.size - 1]
}

// Returns how many bytes longer each change makes a string.
pub fn Addresses.growth(self) -> Int { @of_new.size - @of_old.size }

pub fn Addresses.change(self, quoted: Str) -> Text {
  var out = "", copied = 0
  while @find_old(quoted, copied) is some(start) {
    out.add(quoted[copied..start])
    out.add(@of_new)
    copied = start + @of_old.size
  }

  out + quoted[copied..]
}

// Returns whether `now` is what `change` makes of `was`, without making it.
pub fn Addresses.is_changed(self, was: [u8], now: [u8]) -> Bool {
  claim never panics
  claim terminates

  var checked = 0, rest = now
  while @find_old(was, checked) is some(start) {
    decreases was.size - checked

    rest = rest.strip_prefix(was[checked..start])?.strip_prefix(@of_new) else return false
    checked = start + @of_old.size
  }

  rest == was[checked..]
}

fn Addresses.find_old(self, quoted: [u8], from: Size) -> Size? {
  claim if result is some(start) { from <= start < start + @of_old.size <= quoted.size }

  for start in from..quoted.size {
    if quoted[start..].strip_prefix(@of_old) is some(rest) and not goes_on(rest) { return start }
  }

  none
}

// Returns whether what follows an address makes it part of a longer one.
fn goes_on(rest: [u8]) -> Bool {
  rest.decode_char(0) is some((next, _))
    and (next is '.' | '-' | '_' | ':' or unicode.is_letter(next) or unicode.is_digit(next))
}

fn changed(text: Str, old_url: Str = "http://a/", new_url: Str = "http://b") -> Text {
  (both, was) = (of(old_url, new_url), json.quote(text))
  json.unquote(both.change(was)) else panic("it's still a string")
}

test "an address is changed wherever it ends" {
  end = each("", "/x", "?x", "#x", ">", " ", ",", "\"", "\n", "»")
  expect changed("xhttp://a{end} http://a{end}") == "xhttp://b{end} http://b{end}"

  longer = "http://a{each("x", "X", "0", ".", "-", "_", ":", "é")}"
  expect changed("{longer} http://a") == "{longer} http://b"
}

test "one address may begin with the other" {
  expect changed("http://a/x http://a/v2", new_url: "http://a/v2") == "http://a/v2/x http://a/v2/v2"
  expect changed("http://a/v1/x http://a/v10", "http://a/v1", "http://a")
    == "http://a/x http://a/v10"
}

type Piece = Int where 0 <= it < 5
type Pieces = List<Piece> where it.size <= 5

test "a string is known as changed just if changing gives it" (one: Pieces, other: Pieces) {
  spellings: [Str] = ["http://a", "http://b", "/", "0", "é"]
  both = of("http://a", "http://b")
  was = one.map(it => spellings[it]).join("")
  now = each(was, both.change(was), other.map(it => spellings[it]).join(""))
  expect both.is_changed(was, now) == (both.change(was) == now)
}
