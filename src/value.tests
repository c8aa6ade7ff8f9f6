fn shown(source: Str) -> Text { from_json(source)?.show() else "unreadable" }

test "spelling and the order of members don't matter" {
  expect from_json(`{"b": [1.50, 1e2, -0], "a": "\u00e9"}`)
    == from_json(`{"a":"é","b":[1.5,100,0]}`)
  expect shown(`{"b": [1.50, true, null], "a": "\u00e9"}`) == `{"a":"é","b":[1.5,true,null]}`
}

test "values that a careless reader would merge stay apart" {
  (one, other) = each(
    ("9007199254740993", "9007199254740992"),
    ("0.1", "0.10000000000000000001"),
    ("1e400", "1e401"),
    ("1", `"1"`),
    ("[1,1]", "[1]"),
    (`{"a":null}`, `{}`),
    (`"\ud800"`, `"\ud801"`),
    (`"\ud800"`, `"\ufffd"`),
    (`{"a":1,"a":2}`, `{"a":2}`),
    (`{"a":1,"a":2}`, `{"a":[1,2]}`),
  )
  expect from_json(one) is not none and from_json(other) is not none
  expect from_json(one) != from_json(other)
}

test "a repeated name keeps all its values" {
  expect shown(`{"a":1,"a":[2],"a":3}`) == `{"a":repeated [1,[2],3]}`
}

test "what can't be read exactly isn't read" {
  expect from_json(each("", "[1,", "NaN", `{"\ud800":1}`)) is none
  expect from_json("[".repeat(1000) + "]".repeat(1000)) is not none
  expect from_json("[".repeat(1001) + "]".repeat(1001)) is none
}

test "a value reads back from how it's shown" (sample: json.Sample) {
  value = from_json(sample.tree().json())
  expect value is some(readable) and from_json(readable.show()) == value
}

test "a line that isn't UTF-8 can still be read" {
  expect Value.line(concat(["\"caf", [0xe9], "\" é \\xe9", [0xc3]])).show()
    == `"\"caf\xe9\" é \\xe9\xc3"`
}

test "a line that's UTF-8 is shown as a string is" (text: Text) {
  expect Value.line(copy text.bytes).show() == string(text).show()
}

// Lines that move are paired by how they're shown.
test "different lines are shown differently" (start: List<u8>, one: List<u8>, other: List<u8>) {
  expect (Value.line(start + one).show() == Value.line(start + other).show()) == (one == other)
}
