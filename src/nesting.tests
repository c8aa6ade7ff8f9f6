// Compares answers whose fields have moved into objects.
import ./samples { found, found_when_steady }

fn with_city(was: Str, now: Str) -> List<Text> {
  found_when_steady("rename body.city to address.city", was, now)
}

test "a moved field has to be at its new place, with its old value" {
  was = `{"city":"Oslo"}`
  expect with_city(was, `{"address":{"city":"Oslo"}}`) == []
  expect with_city(was, `{"address":{"city":"Bergen"}}`)
    == [`body.address.city: another value, "Oslo" > "Bergen"`]
  expect with_city(was, was) == [
    `body.address: missing from the new answer, {"city":"Oslo"} > -`,
    `body.city: only in the new answer, - > "Oslo"`,
  ]
  expect with_city(`{}`, `{}`) == []
}

test "the fields that the object already has are still checked" {
  was = `{"city":"Oslo","address":{"zip":"0150"}}`
  expect with_city(was, `{"address":{"city":"Oslo","zip":"0150"}}`) == []
  expect with_city(was, `{"address":{"city":"Oslo","zip":"0151"}}`)
    == [`body.address.zip: another value, "0150" > "0151"`]
}

test "a value that's in a moved field's way isn't lost, and nor is the field" {
  in_the_way = each("null", `"Main St"`, "[]", `{"city":"Rome"}`, `{"city":"Oslo"}`)
  was = "\{\"city\":\"Oslo\",\"address\":{in_the_way}\}"
  now = each(`{"city":"Oslo"}`, in_the_way)
  expect with_city(was, "\{\"address\":{now}\}") is [only]
    and only.starts_with("body.address")
    and only.contains("a repeated name became")
}

test "noise is known by its new path, and excuses nothing beside it" {
  declared = "rename body.at to meta.time.sent\nrename body.by to meta.time.by"
  expect found(declared, `{"at":1}`, `{"meta":{"time":{"sent":2}}}`, `{"at":3}`)
    == ["noise body.meta.time.sent"]
  expect found(
    declared,
    `{"at":1,"by":1}`,
    `{"meta":{"time":{"sent":2,"by":2}}}`,
    `{"at":3,"by":1}`,
  ) == ["body.meta.time.by: another value, 1 > 2", "noise body.meta.time.sent"]
}

test "a field can move into an object of its own name, and be allowed to change there" {
  declared = """
    rename body.price to price.amount
    rename body.currency to price.currency
    allow body.price.amount within 0.01
    """
  (was, now) = (`{"price":5,"currency":"EUR"}`, `{"price":{"amount":5.001,"currency":"EUR"}}`)
  expect found_when_steady(declared, was, now) == ["allowed body.price.amount"]
}

test "a null that may be left out still needs its object" {
  declared = "rename body.a to x.a\nallow body.** null left out"
  expect found_when_steady(declared, `{"a":null}`, `{"x":{}}`) == ["allowed body.x.a"]
  expect found_when_steady(declared, `{"a":null}`, `{}`)
    == [`body.x: missing from the new answer, {"a":null} > -`]
}

test "a moved field can be a key" {
  declared = "rename body[].sku to product.sku\nkey body by product.sku\nunordered body"
  was = `[{"sku":"a","n":1},{"sku":"b","n":2}]`
  now = `[{"product":{"sku":"b"},"n":3},{"product":{"sku":"a"},"n":1}]`
  expect found_when_steady(declared, was, now) == ["body[product.sku=b].n: another value, 2 > 3"]
}

test "a ranking doesn't hide a change to a moved price" {
  (first, second) = (`[{"n":1,"p":5},{"n":2,"p":7}]`, `[{"n":1,"p":7},{"n":2,"p":5}]`)
  now = `[{"n":1,"x":{"p":5}},{"n":2,"x":{"p":9}}]`
  expect found("rename body[].p to x.p", first, now, second).has("body[].x.p: another value, 7 > 9")
}

test "rules reach inside a moved field by its new path" {
  declared = """
    rename body.users to data.users
    rename body.data.users[].mail to email
    ignore body.data.users[].seen
    """
  (was, now) = (`{"users":[{"mail":"a","seen":1}]}`, `{"data":{"users":[{"email":"a","seen":2}]}}`)
  expect found_when_steady(declared, was, now) == []
}

test "a field can move at every depth" {
  was = `{"city":"Oslo","shop":{"city":"Rome"}}`
  now = `{"address":{"city":"Oslo"},"shop":{"address":{"city":"Rome"}}}`
  expect found_when_steady("rename body.**.city to address.city", was, now) == []
}

test "a quoted name is one name" {
  (was, now) = (`{"city":"Oslo"}`, `{"address.city":"Oslo"}`)
  expect found_when_steady(`rename body.city to "address.city"`, was, now) == []
  expect found_when_steady(`rename body.city to ""."*"`, was, `{"":{"*":"Oslo"}}`) == []
}
