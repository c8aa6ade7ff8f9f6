import ./samples { parsed }

fn prepared(text: Str, body: Str, target: Str = "/") -> Text {
  answer =
    samples.rulebook(text).rules_for(target).prepare(parsed("\{\"body\":{body}\}"), is_old: true)
  answer.show().trim_prefix(`{"body":`).trim_suffix("}")
}

test "only what's named is ignored" {
  body = `{"at":1,"items":[{"at":2,"n":3}]}`
  expect prepared("ignore body.at", body) == `{"items":[{"at":2,"n":3}]}`
  expect prepared("ignore body.items[].at", body) == `{"at":1,"items":[{"n":3}]}`
  expect prepared("ignore body.**.at", body) == `{"items":[{"n":3}]}`
  expect prepared("ignore body.items[]", body) == `{"at":1,"items":[]}`
  expect prepared("ignore body.n", body) == body
}

test "a renamed field is known to other rules by its new name" {
  text = "rename body.users to people\nrename body.people[].mail to email\nignore body.people[].at"
  expect prepared(text, `{"users":[{"mail":"m","at":1}]}`) == `{"people":[{"email":"m"}]}`
}

test "renames happen all at once, and lose nothing" {
  body = `{"a":1,"b":2}`
  expect prepared("rename body.a to b\nrename body.b to a", body) == `{"a":2,"b":1}`
  expect prepared("rename body.a to b", body) == `{"b":repeated [1,2]}`
  expect prepared("rename body.a to x\nrename body.a to \"y z\"", body) == `{"b":2,"y z":1}`
}

test "a field can move into an object, whatever its value" {
  given = each("1", "null", "[1,1]", `{}`, `{"a":1}`)
  expect prepared("rename body.a to x.\"y.z\".a", "\{\"a\":{given}\}")
    == "\{\"x\":\{\"y.z\":\{\"a\":{given}\}\}\}"
}

test "each item's field goes into its own object, and none is made without one" {
  expect prepared("rename body[].a to x.a", `[{"a":1},{"b":2},{"a":3,"x":{"b":4}},5]`)
    == `[{"x":{"a":1}},{"b":2},{"x":{"a":3,"b":4}},5]`
}

fn renamed(renames: [Str], body: Str) -> Text {
  prepared(renames.map(it => "rename body.{it}").join("\n"), body)
}

test "a field can go into an object that's renamed or moved too" {
  expect renamed(["a to x.a", "b to x"], `{"a":1,"b":{"c":2}}`) == `{"x":{"a":1,"c":2}}`
  expect renamed(["a to x.y.a", "b to x.y"], `{"a":1,"b":{"c":2}}`) == `{"x":{"y":{"a":1,"c":2}}}`
  expect renamed(["a to x.y", "x.b to y.b"], `{"a":{"c":1},"x":{"b":2}}`)
    == `{"x":{"y":{"b":2,"c":1}}}`
  expect renamed(["a to x.a", "x to y"], `{"a":1,"x":{"b":2}}`) == `{"x":{"a":1},"y":{"b":2}}`
}

test "no field is renamed twice" {
  expect renamed(["a to x.a", "x.a to b"], `{"a":1,"x":{"a":2}}`) == `{"x":{"a":1,"b":2}}`
  expect renamed(["a to x.a", "x to y"], `{"a":1}`) == `{"x":{"a":1}}`
  expect renamed(["**.a to a.a"], `{"a":{"a":1}}`) == `{"a":{"a":{"a":{"a":1}}}}`
  expect renamed(["a to x.a", "a to y.a"], `{"a":1}`) == `{"y":{"a":1}}`
}

test "a move loses nothing if its place is taken, or its way isn't an object" {
  expect renamed(["a to x.a"], `{"a":1,"x":{"a":1}}`) == `{"x":{"a":repeated [1,1]}}`
  expect renamed(["a to x.a"], `{"a":1,"a":2}`) == `{"x":{"a":repeated [1,2]}}`
  expect renamed(["a to x.y", "b to x.y"], `{"a":{"c":1},"b":{"d":2}}`)
    == `{"x":{"y":repeated [{"c":1},{"d":2}]}}`

  in_the_way = each("null", `"s"`, `[{}]`)
  expect renamed(["a to x.a", "b to x.b"], "\{\"a\":1,\"b\":2,\"x\":{in_the_way}\}")
    == "\{\"x\":repeated [{in_the_way},\{\"a\":1,\"b\":2\}]\}"
}

test "a moved field is only ignored by its new path" {
  (move, body) = ("rename body.a to x.a", `{"a":1}`)
  expect prepared("{move}\nignore body.a", body) == `{"x":{"a":1}}`
  expect prepared("{move}\nignore body.x.a", body) == `{"x":{}}`
  expect prepared("{move}\nignore body.x", body) == `{}`
}

test "a rule below `on` is only for those requests" {
  text = "ignore body.a\non /books/*\nignore body.b\non /users\nignore body.c"
  body = `{"a":1,"b":2,"c":3}`
  expect prepared(text, body, "/books/1") == `{"c":3}`
  expect prepared(text, body, "/users?page=2") == `{"b":2}`
  expect prepared(text, body, "/books") == `{"b":2,"c":3}`
}
