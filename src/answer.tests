import ./samples { Sample }

const json_type: [(Str, Str)] = [("Content-Type", "application/json")]

fn shown(sent: web.SendResult, is_head: Bool = false) -> Text {
  match reply_of(sent, is_head) {
    :answered(answer) => answer.value.show()
    :failed(reason) => "failed: {reason}"
  }
}

fn response(body: [u8], headers: [(Str, Str)] = []) -> web.Response {
  web.Response { status: 200, body: copy body, headers: web.Headers.of(headers) }
}

test "an answer has its status, headers and body" {
  expect shown(web.reply(404, `{"a": 1.0}`, json_type))
    == `{"body":{"a":1},"headers":{"content-type":"application/json"},"status":404}`
}

test "repeated headers are kept, and framing isn't" {
  headers: [(Str, Str)] = [
    ("Vary", "a"),
    ("Content-Length", "0"),
    ("vary", "a"),
    ("Connection", "close"),
  ]
  expect shown(web.reply(200, "", headers))
    == `{"headers":{"vary":repeated ["a","a"]},"status":200}`
  expect shown(web.reply(200, "", headers), is_head: true).contains(`"content-length":"0"`)
}

test "a body that isn't JSON is compared exactly" {
  expect shown(web.reply(200, "1.10")).contains(`"body":["1.10"]`)
  expect shown(web.reply(200, "a\r\nb\n")).contains(`"body":["a\r","b",""]`)
  expect shown(web.reply(200, `{"a":`, json_type)).contains(`"body":["{\"a\":"]`)
  expect shown(:response(response([0xfe]))) != shown(:response(response([0xff])))
  expect shown(:response(response([0, 1]))).contains(`"body":<2 bytes, SHA-256 b413f47d`)
}

test "JSON is recognized without its label" {
  expect shown(web.reply(200, ` [1.0]`)).contains(`"body":[1]`)
}

test "an error of the server's is no answer" {
  status: u16 = each(408, 429, 500, 503)
  expect shown(web.reply(status)) == "failed: status {status}"
}

test "a call that broke is no answer" {
  sent: web.SendResult = each(:timed_out, :lost(:no_response), :truncated(200, :ended_early))
  expect reply_of(sent, false) is :failed(_)
}

test "a body that's known to be cut off is no answer, even if what came is whole JSON" {
  cut = web.Response { ..response("[1]", json_type), truncated: true }
  expect shown(:response(cut)) == "failed: the body was cut off"
}

test "text with no length to check is taken as whole" {
  text = web.Response {
    ..response(each("ok", "[INFO] started", "[2027-01-06] started", "[1] started")),
    maybe_truncated: true,
  }

  expect reply_of(:response(text), false) is :answered(_)
}

test "a HEAD, a 204 and a 304 have no body to be cut off" {
  (status, is_head) = each((200, true), (204, false), (304, false))
  headers = json_type + [("Content-Encoding", each("identity", "gzip"))]
  empty = web.Response { ..response("", headers), status: u16(status), maybe_truncated: true }
  expect reply_of(:response(empty), is_head) is :answered(_)
}

test "a body that isn't JSON keeps every byte" (body: List<u8>) {
  match plain_value(response(body)) {
    :list(_, lines) => expect lines
        .map(it => if it is :line(bytes) { bytes } else { panic("no line") })
        .join("\n")
      == body
    other => expect body.has(0) and other == :scalar(:binary, value.fingerprint(body))
  }
}

test "JSON that ends early, with no length to check, is no answer" {
  cut = web.Response { ..response(each(`{"a":`, ""), json_type), maybe_truncated: true }
  expect reply_of(:response(cut), false) is :failed(_)

  unlabeled = web.Response { ..response(`{"a":`), maybe_truncated: true }
  expect reply_of(:response(unlabeled), false) is :failed(_)

  whole = web.Response { ..response(`{"a":1}`, json_type), maybe_truncated: true }
  expect reply_of(:response(whole), false) is :answered(_)
}

test "nor is a list that isn't labeled as JSON, wherever it ends" {
  whole: [u8] = ` [{"a": [true, null]}, -1.5e3, "é\u00e9"]`
  cut = web.Response { ..response(whole[..each(2..whole.size)]), maybe_truncated: true }
  expect reply_of(:response(cut), false) is :failed(_)
}

fn with_no_length(body: [u8], headers: [(Str, Str)] = []) -> web.SendResult {
  :response(web.Response { ..response(body, headers), maybe_truncated: true })
}

const cut_off = "failed: the connection closed, and the body isn't whole JSON"
const unchecked = "failed: a compressed body with no length can't be checked"

test "a byte-order mark doesn't hide that a list was cut off" {
  expect shown(with_no_length("\u{feff}[1,2,")) == cut_off
}

test "NDJSON with no length is an answer if its lines are whole" {
  label: [(Str, Str)] = [("Content-Type", "application/x-ndjson")]
  expect reply_of(with_no_length("\{\"a\":1\}\n\{\"a\":2\}", label), false) is :answered(_)
  expect shown(with_no_length("\{\"a\":1\}\n\{\"a\":", label)) == cut_off
}

test "JSON on several lines is whole after a byte-order mark too" {
  expect is_answer("\u{feff}\{\n\"a\": 1\n\}", each(Label.all))
}

test "a line can be whole JSON though it's too deep to be read" {
  (opening, closing) = ("[".repeat(20_000), "]".repeat(20_000))
  expect is_answer("{opening}{closing}\n1", :ndjson)
  expect not is_answer("{opening}{each(closing[1..], "x{closing}")}\n1", :ndjson)
}

test "half a compressed body is no answer" {
  expect shown(with_no_length([0x1f, 0x8b, 8, 0], [("Content-Encoding", "gzip")])) == unchecked
}

table Label | headers: [(Str, Str)] {
  unlabeled | []
  text      | [("Content-Type", "text/plain")]
  json      | [("Content-Type", "application/json")]
  ndjson    | [("Content-Type", "application/x-ndjson")]
}

type Line = blank | whole(Sample) | cut(Sample) | words
type Lines = List<Line> where it.size <= 4

fn Line.text(self) -> Text {
  match self {
    :blank => " \t"
    :whole(sample) => sample.text()
    :cut(sample) => "[{sample.text()},"
    :words => "not JSON"
  }
}

fn body_of(lines: [Line], line_end: Str) -> Text { lines.map(it => it.text()).join(line_end) }

fn is_answer(body: [u8], label: Label) -> Bool {
  reply_of(with_no_length(body, label.headers), false) is :answered(_)
}

test "with no length, lines of whole JSON are an answer, and other lines can't pass for JSON" (
  lines: Lines,
  label: Label,
) {
  body = each("", "\u{feff}") + body_of(lines, each("\n", "\r\n"))
  filled = lines.filter(it => it is not :blank)
  if not filled.is_empty() and filled.all(it => it is :whole(_)) {
    expect is_answer(body, label)
  } else if label is :json | :ndjson {
    expect not is_answer(body, label)
  }
}

test "wherever a body ends, a byte-order mark has no say in whether it's an answer" (
  lines: Lines,
  label: Label,
) {
  whole = body_of(lines, "\n")
  for size in 0..=whole.size {
    expect is_answer("\u{feff}{whole[..size]}", label) == is_answer(whole[..size], label)
  }
}

test "a compressed body is an answer just if it has a length" (lines: Lines, label: Label) {
  coding: Str = each("gzip", "X-GZIP", "deflate", "br", "zstd", "compress", "identity, gzip")
  (body, headers) = (body_of(lines, "\n"), label.headers + [("Content-Encoding", coding)])
  expect shown(with_no_length(body, headers)) == unchecked
  expect reply_of(:response(response(body, headers)), false) is :answered(_)
}
