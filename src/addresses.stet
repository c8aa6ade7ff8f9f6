// Changes the old server's address to the new one's, in a string as it's spelled in JSON.
import json
import unicode

// Both are spelled as they are inside a JSON string.
pub type Addresses { of_old: Text, of_new: Text }

// These are http or https URLs. No escape has an h, so one is never found in the middle of an
// escape.
pub fn of(old_url: Str, new_url: Str) -> Addresses {
  Addresses { of_old: spelled(old_url), of_new: spelled(new_url) }
}

fn spelled(url: Str) -> Text {
  quoted = json.quote(url.trim_end_chars("/"))
  quoted[1..quoted.size - 1]
}

// Returns how many bytes longer each change makes a string.
pub fn Addresses.growth(self) -> Int { @of_new.size - @of_old.size }

pub fn Addresses.change(self, quoted: Str) -> Text {
  var out = "", copied = 0, from = 0
  while quoted.bytes[from..].find_bytes(@of_old) is some(offset) {
    start = from + offset
    end = start + @of_old.size
    if goes_on(quoted[end..]) {
      from = start + 1
    } else {
      out.add(quoted[copied..start])
      out.add(@of_new)
      (copied, from) = (end, end)
    }
  }

  out + quoted[copied..]
}

// Returns whether what follows an address makes it part of a longer one.
fn goes_on(rest: Str) -> Bool {
  rest.bytes.decode_char(0) is some((next, _))
    and (next is '.' | '-' | '_' | ':' or unicode.is_letter(next) or unicode.is_digit(next))
}

fn changed(text: Str, old_url: Str = "http://a/", new_url: Str = "http://b") -> Text {
  json.unquote(of(old_url, new_url).change(json.quote(text))) else panic("it's still a string")
}

test "an address is changed wherever it ends" {
  end = each("", "/x", "?x", "#x", ">", " ", ",", "\"", "\n", "»")
  expect changed("xhttp://a{end} http://a{end}") == "xhttp://b{end} http://b{end}"

  longer = "http://a{each("x", "X", "0", ".", "-", "_", ":", "é")}"
  expect changed("{longer} http://a") == "{longer} http://b"
}

test "one address may begin with the other" {
  expect changed("http://a/x http://a/v2", new_url: "http://a/v2") == "http://a/v2/x http://a/v2/v2"
  expect changed("http://a/v1/x http://a/v10", "http://a/v1", "http://a")
    == "http://a/x http://a/v10"
}
