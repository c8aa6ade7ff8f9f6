import ./samples { parsed }

fn prepared(text: Str, body: Str, target: Str = "/") -> Text {
  answer =
    samples.rulebook(text).rules_for(target).prepare(parsed("\{\"body\":{body}\}"), is_old: true)
  answer.show().trim_prefix(`{"body":`).trim_suffix("}")
}

test "only what's named is ignored" {
  body = `{"at":1,"items":[{"at":2,"n":3}]}`
  expect prepared("ignore body.at", body) == `{"items":[{"at":2,"n":3}]}`
  expect prepared("ignore body.items[].at", body) == `{"at":1,"items":[{"n":3}]}`
  expect prepared("ignore body.**.at", body) == `{"items":[{"n":3}]}`
  expect prepared("ignore body.items[]", body) == `{"at":1,"items":[]}`
  expect prepared("ignore body.n", body) == body
}

test "a renamed field is known to other rules by its new name" {
  text = "rename body.users to people\nrename body.people[].mail to email\nignore body.people[].at"
  expect prepared(text, `{"users":[{"mail":"m","at":1}]}`) == `{"people":[{"email":"m"}]}`
}

test "renames happen all at once, and lose nothing" {
  body = `{"a":1,"b":2}`
  expect prepared("rename body.a to b\nrename body.b to a", body) == `{"a":2,"b":1}`
  expect prepared("rename body.a to b", body) == `{"b":repeated [1,2]}`
  expect prepared("rename body.a to x\nrename body.a to \"y z\"", body) == `{"b":2,"y z":1}`
}

test "a rule below `on` is only for those requests" {
  text = "ignore body.a\non /books/*\nignore body.b\non /users\nignore body.c"
  body = `{"a":1,"b":2,"c":3}`
  expect prepared(text, body, "/books/1") == `{"c":3}`
  expect prepared(text, body, "/users?page=2") == `{"b":2}`
  expect prepared(text, body, "/books") == `{"b":2,"c":3}`
}

test "a mistake is reported with its line" {
  line = each(
    "ignore",
    "ignore at",
    "ignore body.a body.b",
    "skip body.a",
    "on books",
    "on /a?b",
    "rename body to x",
    "rename body.* to x",
    "rename body.a x",
    "rename body.a to",
    "rename body.a to b.c",
    "key body.a",
    "key body.a by x,",
    "unordered body.a by x",
    "allow body.total",
    "allow body.total within",
    "allow body.total within -1",
    "allow body.total within 1%",
    "allow body.total within 1e3",
    "allow body.total within .5",
    "allow body.total within 5.",
    "allow body.total within 1.2.3",
    "allow body.total within 1 2",
    "allow body[]within 1",
    "allow body.at same time 5s",
    "allow body.coupon null",
    "allow body.link own addresses",
    "allow status within 4",
    "allow status.** within 4",
  )
  expect samples.rulebook("# a comment\n{line}") fails lines.Mistake { line: 2, .. }
}
