// Turns the result of a call into an answer to compare, or into the reason why there's none.
import json
import web
import ./value { Member, Value }

// `value` is an object with the members status, headers and, unless it's empty, body.
pub data Answer { status: u16, body_size: Size, value: Value }

pub type Reply = answered(Answer) | failed(reason: Text)

pub fn reply_of(sent: web.SendResult, is_head: Bool) -> Reply {
  // A call that was refused, lost, late or cut off is no answer, and nor is an error of the
  // server's.
  claim if result is :answered(_) {
    sent is :response(response)
      and not response.truncated
      and response.status < 500
      and response.status != 408
      and response.status != 429
  }

  // Any other response is an answer, unless there's no telling whether it was cut off.
  claim if sent is :response(response) and not response.truncated and not response.maybe_truncated {
    result is :answered(_) or response.status >= 500 or response.status is 408 | 429
  }

  // The answer has that response's status, and its body isn't left out.
  claim if result is :answered(answer) and sent is :response(response) {
    answer.status == response.status
      and answer.body_size == response.body.size
      and answer.value is :object(parts)
      and value.field(parts, "status") is some(:scalar(:status(code), _))
      and code == response.status
      and value.field(parts, "headers") is some(:object(_))
      and (value.field(parts, "body") is none) == response.body.is_empty()
  }

  :response(response) = sent else return :failed(sent.describe())
  if response.truncated { return :failed("the body was cut off") }
  if response.status >= 500 or response.status is 408 | 429 {
    return :failed("status {response.status}")
  }

  var parts: List<Member> = [
    Member { name: "status", value: :scalar(:status(response.status), "{response.status}") },
    Member { name: "headers", value: headers_value(response.headers, is_head) },
  ]

  says_json = (response.header("content-type") else "").lower_ascii().contains("json")
  has_body = not is_head and response.status is not (204 | 304)
  parsed = json_value(response.body, says_json)

  if has_body and response.maybe_truncated {
    if reason_to_doubt(response, says_json, was_read: parsed is not none) is some(reason) {
      return :failed(reason)
    }
  }

  if not response.body.is_empty() {
    parts.push(Member { name: "body", value: parsed else plain_value(response) })
  }

  spec given = parts
  whole = value.object(parts)
  prove value.values_named(given, "status") == [given[0].value]
  prove value.values_named(given, "headers") == [given[1].value]
  :answered(Answer { status: response.status, body_size: response.body.size, value: whole })
}

// With no length given, a body that broke off looks whole. Broken JSON gives it away.
fn reason_to_doubt(response: web.Response, says_json: Bool, was_read: Bool) -> Str? {
  if is_compressed(response.headers) { return "a compressed body with no length can't be checked" }
  if was_read or not is_broken_json(response.body, says_json) { return none }
  "the connection closed, and the body isn't whole JSON"
}

const byte_order_mark = "\u{feff}"

fn is_broken_json(body: [u8], says_json: Bool) -> Bool {
  var content = body
  while content.strip_prefix(byte_order_mark) is some(rest) { content = rest }

  (says_json or begins_as_json(content))
    and value.from_json(content) is none
    and not has_only_json_lines(content)
}

fn has_only_json_lines(body: [u8]) -> Bool {
  not body.trim().is_empty()
    and body.split('\n').all(line => line.trim().is_empty() or is_whole_json(line))
}

// JSON can be whole, and still be too deep or too odd for `value.from_json`.
fn is_whole_json(source: [u8]) -> Bool {
  options = json.Options { allow_duplicates: true, keep_deeper_raw: true }
  _ = json.parse_with(source, options) catch _ { return false }
  true
}

// Plain text may begin with a bracket too, as in "[INFO] started", so a list only counts if it's
// JSON as far as it goes, and is still open.
fn begins_as_json(body: [u8]) -> Bool {
  start = body.trim_start()
  if not start.starts_with("[") { return start.starts_with("\{") }
  json.complete_partial(start.utf8_lossy()) is some(closed) and not start.starts_with(closed)
}

fn headers_value(headers: web.Headers, is_head: Bool) -> Value {
  var members = List<Member>()
  for (spelled, content) in headers.raw() {
    name = spelled.lower_ascii()
    if not is_framing(name, is_head) { members.push(Member { name, value: header_value(content) }) }
  }

  value.object(members)
}

fn header_value(content: [u8]) -> Value {
  text = content.utf8() else return :scalar(:bytes, value.fingerprint(content))
  value.string(text)
}

// These say how an answer is carried, and are no part of it. But a HEAD has no body to compare, so
// its length stands for that.
fn is_framing(name: Str, is_head: Bool) -> Bool {
  match name {
    "connection" | "keep-alive" | "transfer-encoding" => true
    "content-length" => not is_head
    else => false
  }
}

// Some servers mislabel their JSON. Even so, plain text such as 1.10 mustn't be read as a number.
fn json_value(body: [u8], says_json: Bool) -> Value? {
  if says_json or body.trim_start().first() is some('{' | '[') {
    value.from_json(body)
  } else {
    none
  }
}

fn plain_value(response: web.Response) -> Value {
  body = response.body
  if body.has(0) or is_compressed(response.headers) {
    return :scalar(:binary, value.fingerprint(body))
  }

  :list(:lines, body.split('\n').map(line => Value.line(copy line)))
}

// A short compressed body may have no zero byte, but what look like words in it aren't.
fn is_compressed(headers: web.Headers) -> Bool {
  codings = headers.all("content-encoding").join(",").lower_ascii()
  codings.split(',')
    .any(it => it.trim().trim_prefix("x-") is "gzip" | "deflate" | "br" | "zstd" | "compress")
}
