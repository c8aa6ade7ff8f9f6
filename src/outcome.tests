import codec
import web
import ./compare { Cause }
import ./samples { Sample, found, only_differences, outcome_for }

test "the same refusal is a match, but the same breakdown isn't" {
  expect outcome_for(web.reply(404), web.reply(404), web.reply(404)) is :matched(_)
  expect outcome_for(web.reply(503), web.reply(503), web.reply(503)) == :unanswered([
    Failure { server: :old_server, reason: "status 503" },
    Failure { server: :new_server, reason: "status 503" },
  ])
}

test "a match needs the old server's second answer too" {
  expect outcome_for(web.reply(200), web.reply(200), :timed_out) is :unanswered(_)
}

test "another status is the one difference" {
  was = web.reply(200, `{"a":1,"b":2}`)
  expect outcome_for(was, web.reply(404, `{"error":1}`), was) is :differed(comparison)
    and comparison.findings.differences.map(it => it.cause.change)
      == [:other_kind(:status(200), :status(404))]
}

test "a status that varies excuses only the two that were seen" {
  expect outcome_for(web.reply(200), web.reply(each(200, 404)), web.reply(404)) is :matched(_)
  expect outcome_for(web.reply(200), web.reply(403), web.reply(404)) is :differed(_)
}

test "in plain text, a line that varies excuses only itself" {
  (first, second) = (web.reply(200, "at 1\nok"), web.reply(200, "at 3\nok"))
  expect outcome_for(first, web.reply(200, "at 2\nok"), second) is :matched(_)
  expect outcome_for(first, web.reply(200, "at 2\nbad"), second) is :differed(_)
}

test "a status can be ignored, but a failure can't" {
  expect outcome_for(web.reply(200), web.reply(203), web.reply(200), "ignore status") is :matched(_)
  expect outcome_for(web.reply(200), web.reply(500), web.reply(200), "ignore status")
    is :unanswered(_)
}

test "a renamed field has to have its new name and its old value" {
  (was, declared) = (web.reply(200, `{"mail":"m"}`), "rename body.mail to email")
  expect outcome_for(was, web.reply(200, `{"email":"m"}`), was, declared) is :matched(_)

  wrong = each(`{"email":"x"}`, `{"mail":"m"}`, `{"mail":"m","email":"m"}`, `{}`)
  expect outcome_for(was, web.reply(200, wrong), was, declared) is :differed(_)
}

test "a header can be renamed" {
  (was, now) = (web.reply(200, "", [("X-Total", "3")]), web.reply(200, "", [("total", "3")]))
  expect outcome_for(was, now, was, "rename headers.X-Total to Total") is :matched(_)
}

fn bodies_match(first: [u8], new: [u8], second: [u8], declared: Str = "") -> Bool {
  outcome_for(with_body(first), with_body(new), with_body(second), declared) is :matched(_)
}

fn with_body(body: [u8]) -> web.SendResult {
  :response(web.Response { status: 200, body: copy body })
}

const marks: [u8] = " \t<>\"',;&|\{\}[]()"

type Mark = Int where 0 <= it < 16

table Word | bytes: [u8] {
  nothing  | ""
  short    | "5"
  long     | "5:a=/\\"
  utf8     | "é"
  latin1   | [0xe9]
}

// A word and the mark after it, as each of the three answers has them.
type Slot { first: Word, new: Variation, second: Variation, mark: Mark }
type Variation = same | word(Word) | next_mark
type Slots = List<Slot> where it.size <= 4

fn Slot.word(self, variation: Variation) -> Word {
  if variation is :word(other) { other } else { @first }
}

fn Slot.bytes(self, variation: Variation) -> List<u8> {
  mark = if variation is :next_mark { (@mark + 1) % marks.size } else { @mark }
  concat([@word(variation).bytes, [marks[mark]]])
}

fn page(line: [List<u8>], end: Word) -> List<u8> {
  concat(["head\n", line.flat_map(it => it), end.bytes, "\nfoot"])
}

// The model knows where the words are, and the comparison has to find that out.
test "in a line, just the words that the old server varied are dismissed" (
  slots: Slots,
  end: Word,
) {
  first = page(slots.map(it => it.bytes(:same)), end)
  new = page(slots.map(it => it.bytes(it.new)), end)
  second = page(slots.map(it => it.bytes(it.second)), end)

  only_words_vary = slots.all(it => {
    it.second is not :next_mark and (it.first is :nothing) == (it.word(it.second) is :nothing)
  })

  keeps_the_rest = slots.all(it => {
    varies = it.word(it.second) != it.first
    it.new is not :next_mark
      and if varies { it.word(it.new) is not :nothing } else { it.word(it.new) == it.first }
  })

  expect bodies_match(first, new, second)
    == (new == first or new == second or (only_words_vary and keeps_the_rest))
}

test "the marks are just those that were asked for" {
  for byte in 1..=255 {
    if byte == '\n' { continue }
    [first, new, second] =
      ["1", "2", "3"].map(at => concat([at, [u8(byte)], "5"])) else panic("three lines")
    changed = concat(["2", [u8(byte)], "6"])
    expect bodies_match(first, new, second)
    expect bodies_match(first, changed, second) == not marks.has(u8(byte))
  }
}

type Format = empty | json | text | latin1 | lines | binary

fn Format.body(self, at: Int, price: Int) -> List<u8> {
  score: [u8] = match self {
    :empty => return []
    :json => "1"
    :text => "NaN"
    :latin1 => [0xe9]
    :lines => "\nNaN\n"
    :binary => [0]
  }

  concat(["\{\"at\":{at},\"score\":", score, ",\"price\":{price}\}"])
}

// A score that's only sometimes NaN is enough to make the old server change formats.
test "whatever form each body takes, a price that held steady can't change unnoticed" {
  (first, new, second) = (each(Format.all), each(Format.all[1..]), each(Format.all))
  expect not bodies_match(first.body(1, 5), new.body(each(1, 2, 3), 6), second.body(3, 5))
}

type Byte = Int where 0 <= it <= 6
type Body = List<Byte> where it.size <= 12

fn bytes_of(body: Body) -> List<u8> {
  alphabet: [u8] = ['a', '\n', 'b', '\n', ' ', 0xe9, 0]
  body.map(it => alphabet[it])
}

test "either of the old server's bodies is accepted" (one: Body, other: Body) {
  (first, second) = (bytes_of(one), bytes_of(other))
  declared = each("", "unordered body", "key body by id", "ignore body[]")
  expect bodies_match(first, each(first, second), second, declared)
}

test "no third body passes for a binary one" (one: Body, new: Body, other: Body) {
  (binary, any_form, given) = (concat([bytes_of(one), [0]]), bytes_of(other), bytes_of(new))
  (first, second) = each((binary, any_form), (any_form, binary))
  expect bodies_match(first, given, second) == (given == first or given == second)
}

test "a line that only one old answer has may be there or not, but can't be another" {
  (first, second) = each(("a", "a\nb"), ("a\nb", "a"))
  expect bodies_match(first, each("a", "a\nb"), second)
  expect only_differences(found("", first, "a\nc", second)) == [`body[1]: another value, "b" > "c"`]
}

test "text that's empty the other time may be left out, but not in part" {
  (first, second) = each(("", "a\nb"), ("a\nb", ""))
  expect bodies_match(first, each("", "a\nb"), second)
  expect only_differences(found("", first, "a", second))
    == [`body[1]: missing from the new answer, "b" > -`]
  expect only_differences(found("", first, "a\nc", second)) == [`body[1]: another value, "b" > "c"`]
}

test "if the old body changes its form, the new one is shown beside the one that's like it" {
  (first, second) = each(("[1]", "[NaN]"), ("[NaN]", "[1]"))
  expect only_differences(found("", first, "[2]", second)) == ["body: another value, [1] > [2]"]
  expect only_differences(found("", first, "[Inf]", second))
    == [`body: another value, ["[NaN]"] > ["[Inf]"]`]
}

test "lines that move are still compared by their words" {
  (first, second) = ("a\nb\nat 1 price 5", "b\nat 3 price 5\na")
  expect bodies_match(first, "a\nb\nat 2 price 5", second)
  expect only_differences(found("", first, "a\nb\nat 2 price 6", second))
    == [`body[2]: another value, "at 1 price 5" > "at 2 price 6"`]
}

test "a header or a JSON string that varies is noise as a whole" {
  expect bodies_match(`["at 1 price 5"]`, `["at 2 price 6 or so"]`, `["at 3 price 5"]`)

  end: [u8] = each([0xe9], ['e'])
  replies = ["1 5", "2 6", "3 5"].map(content => {
    headers = web.Headers { head: concat(["x-at: ", content, end, "\r\n"]) }
    web.SendResult.response(web.Response { status: 200, headers })
  })

  expect outcome_for(replies[0], replies[1], replies[2]) is :matched(comparison)
    and comparison.findings.noisy_places.has("headers.x-at")
}

// These are {"at":55,"price":5,"currency":"EUR"}, then 56 and 6, then 57 and 5. They have no zero
// byte, and as lines they'd only differ in words that vary.
const deflated: [Str] = [
  "789cab564a2c51b23235d5512a28ca4c4e05327594924b8b8a52f3922b95ac945c4383946a01c6d30aed",
  "789cab564a2c51b23235d3512a28ca4c4e55b202b2924b8b8a52f3922b95ac945c4383946a01c7030aef",
  "789cab564a2c51b23235d7512a28ca4c4e05327594924b8b8a52f3922b95ac945c4383946a01c70d0aef",
]

test "a compressed body has no words to dismiss" {
  coding: Str = each("deflate", "GZIP", "x-gzip", "br", "zstd", "compress", "identity, deflate")
  replies = deflated.map(hex => web.SendResult.response(web.Response {
    status: 200,
    headers: web.Headers.of([("Content-Encoding", coding)]),
    body: codec.from_hex(hex) else panic("not hex"),
  }))

  expect outcome_for(replies[0], replies[1], replies[2]) is :differed(_)
  expect outcome_for(replies[0], replies[2], replies[2]) is :matched(_)
}

test "text isn't taken for compressed just because it names an encoding" {
  headers: [(Str, Str)] = [("Content-Encoding", each("identity", "UTF-8"))]
  replies = ["at 1", "at 2", "at 3"].map(body => web.reply(200, body, headers))
  expect outcome_for(replies[0], replies[1], replies[2]) is :matched(_)
}

// Each word is a product, as in "a5". The old server's second answer has them in another order.
fn matches_when_shuffled(template: Str, new: Str, declared: Str = "") -> Bool {
  [first, given, second] = [("a5 b7 c9", 101), (new, 102), ("b7 c9 a5", 103)].map(((words, at)) => {
    items = words.words()
      .map(it => template.replace("SKU", it[..1]).replace("PRICE", it[1..]).replace("AT", "{at}"))
    if template.contains("\"") { "[{items.join(",")}]" } else { items.join("\n") }
  }) else panic("three answers")

  bodies_match(first, given, second, declared)
}

test "a shuffle and a timestamp don't hide a changed price, or a lost item" {
  template = each(
    `{"node":{"id":"SKU","price":PRICE,"at":AT}}`,
    `["SKU",PRICE,AT]`,
    `{"sku":"SKU","price":PRICE,"at":AT},null`,
    "SKU,PRICE,AT",
  )

  declared = each("", "unordered body")
  expect matches_when_shuffled(template, "a5 b7 c9", declared)
  expect not matches_when_shuffled(template, each("a6 b7 c9", "a5 a5 a5"), declared)
}

test "nor do they if the items share an id, or lack the declared key" {
  (template, declared) = each(
    (`{"id":null,"sku":"SKU","price":PRICE,"at":AT}`, ""),
    (`{"shop":1,"sku":"SKU","price":PRICE,"at":AT}`, "key body by shop"),
    (`{"sku":"SKU","price":PRICE,"at":AT}`, "key body by code"),
  )

  expect matches_when_shuffled(template, "a5 b7 c9", declared)
  expect not matches_when_shuffled(template, each("a6 b7 c9", "a5 a5 a5"), declared)
}

test "a lone row is recognized once others have come before it" {
  (first, second) = (`[["a",5,101]]`, `[["b",7,103],["a",5,103]]`)
  expect bodies_match(first, `[["b",7,103],["a",5,102]]`, second)
  expect not bodies_match(first, `[["b",7,103],["a",6,102]]`, second)

  // The other row was seen only once, so its timestamp counts.
  expect only_differences(found("", first, `[["b",7,102],["a",5,102]]`, second))
    == ["body[0][2]: another value, 103 > 102"]
}

test "an object that's null the other time excuses only itself" {
  (first, second) = (`{"at":1,"deal":null}`, `{"at":3,"deal":{"off":10}}`)
  expect only_differences(found("", first, `{"at":2,"deal":{"off":90}}`, second))
    == ["body.deal.off: another value, 10 > 90"]
  expect bodies_match(first, each(`{"at":2,"deal":{"off":10}}`, `{"at":2,"deal":null}`), second)
}

test "a value that was seen only once is compared by the rules, like a steady one" {
  (first, second) = (`{"tags":[1,2]}`, `{}`)
  expect bodies_match(first, `{"tags":[2,1]}`, second, "unordered body.tags")
  expect only_differences(found("", first, `{"tags":[1]}`, second))
    == ["body.tags[1]: missing from the new answer, 2 > -"]
}

fn with_headers(headers: [(Str, Str)]) -> web.SendResult { web.reply(200, "", headers) }

test "a header that was seen only once may be left out, but can't be another" {
  (first, second) = (with_headers([("Age", "5")]), with_headers([]))
  expect outcome_for(first, each(first, second), second) is :matched(_)
  expect outcome_for(first, with_headers([("Age", "9")]), second) is :differed(comparison)
    and comparison.findings.differences.map(it => it.path) == ["headers.age"]
}

test "an item that a feed drops or adds is compared with itself" {
  first = `[{"id":1,"price":5},{"id":2,"price":6}]`
  second = `[{"id":2,"price":6},{"id":3,"price":7}]`
  expect only_differences(found("", first, `[{"id":1,"price":99},{"id":2,"price":6}]`, second))
    == ["body[id=1].price: another value, 5 > 99"]
  expect only_differences(found("", first, `[{"id":2,"price":6},{"id":3,"price":99}]`, second))
    == ["body[id=3].price: another value, 7 > 99"]
  expect bodies_match(first, `[{"id":2,"price":6},{"id":9,"price":8}]`, second)
}

test "an error page excuses nothing in a body that came with another status" {
  (priced, gone) = (web.reply(200, `{"price":5}`), web.reply(404, `{"error":"gone"}`))
  expect outcome_for(priced, web.reply(200, `{}`), gone) is :differed(comparison)
    and comparison.findings.differences.map(it => (it.path, it.cause.change))
      == [("body.price", :missing)]

  expect outcome_for(priced, web.reply(200, `{}`), gone, "ignore status") is :matched(_)
}

type Content = empty | json(Sample) | plain(Body)

fn Content.sent_with(self, status: u16) -> web.SendResult {
  body: List<u8> = match self {
    :empty => []
    :json(sample) => concat(["[", sample.text(), "]"])
    :plain(bytes) => bytes_of(bytes)
  }

  :response(web.Response { status, body })
}

// Returns the cause, the path and the values of each difference.
fn differences_in(outcome: Outcome) -> List<(Cause, Text, Text?, Text?)> {
  :differed(comparison) = outcome else return []
  comparison.findings.differences.map(it => (it.cause, it.path, it.was, it.now))
}

test "a body that came with another status has no say" (
  own: Content,
  other: Content,
  third: Content,
) {
  (status, other_status) = each((200, 404), (404, 200))
  (same, odd) = (own.sent_with(u16(status)), other.sent_with(u16(other_status)))
  new = each(own, other, third).sent_with(u16(status))
  (first, second) = each((same, odd), (odd, same))
  declared = each("", "unordered body.**")
  expect differences_in(outcome_for(first, new, second, declared))
    == differences_in(outcome_for(same, new, same, declared))
}

const ranked = `[{"rank":1,"sku":"a","price":5},{"rank":2,"sku":"b","price":6}]`
const reranked = `[{"rank":1,"sku":"b","price":6},{"rank":2,"sku":"a","price":5}]`

test "a ranking doesn't hide a changed price" {
  new = ranked.replace("5", "99")
  expect only_differences(found("", ranked, new, reranked))
    == ["body[].price: another value, 5 > 99"]
  expect only_differences(found("key body by sku", ranked, new, reranked))
    == ["body[sku=a].price: another value, 5 > 99"]
}

test "each field of a ranking is one difference, unless something else in the list is reported" {
  new = `[{"rank":1,"sku":"c","price":98},{"rank":2,"sku":"b","price":99}]`
  expect only_differences(found("", ranked, new, reranked))
    == ["body[].price: another value, 5 > 98", `body[].sku: another value, "a" > "c"`]
  expect only_differences(found("", ranked, new.replace("99", "null"), reranked)).size == 1

  // A difference outside the list has no say.
  [first, given, second] = [(1, ranked), (2, new), (1, reranked)].map(((page, list)) => {
    "\{\"page\":{page},\"top\":{list}\}"
  }) else panic("three answers")

  expect only_differences(found("", first, given, second)).size == 3
}

test "values that move between items that have their own ids are noise" {
  [first, new, second] = [ranked, ranked.replace("5", "99"), reranked].map(
    it => it.replace("rank", "id")
  ) else panic("three answers")
  expect bodies_match(first, new, second)
}

test "a ranking may have a timestamp in each item" {
  expect bodies_match(
    `[{"rank":1,"sku":"a","price":5,"at":11},{"rank":2,"sku":"b","price":6,"at":12}]`,
    `[{"rank":1,"sku":"a","price":5,"at":21},{"rank":2,"sku":"b","price":6,"at":22}]`,
    `[{"rank":1,"sku":"b","price":6,"at":31},{"rank":2,"sku":"a","price":5,"at":32}]`,
  )
}
