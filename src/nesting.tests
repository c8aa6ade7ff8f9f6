// Compares answers whose fields have moved into objects.
import ./samples { Name, Sample, found, found_when_steady }
import ./value { Member }

fn with_city(was: Str, now: Str) -> List<Text> {
  found_when_steady("rename body.city to address.city", was, now)
}

test "a moved field has to be at its new place, with its old value" {
  was = `{"city":"Oslo"}`
  expect with_city(was, `{"address":{"city":"Oslo"}}`) == []
  expect with_city(was, `{"address":{"city":"Bergen"}}`)
    == [`body.address.city: another value, "Oslo" > "Bergen"`]
  expect with_city(was, was) == [
    `body.address: missing from the new answer, {"city":"Oslo"} > -`,
    `body.city: only in the new answer, - > "Oslo"`,
  ]
  expect with_city(`{}`, `{}`) == []
}

test "the fields that the object already has are still checked" {
  was = `{"city":"Oslo","address":{"zip":"0150"}}`
  expect with_city(was, `{"address":{"city":"Oslo","zip":"0150"}}`) == []
  expect with_city(was, `{"address":{"city":"Oslo","zip":"0151"}}`)
    == [`body.address.zip: another value, "0150" > "0151"`]
}

test "a value that's in a moved field's way isn't lost, and nor is the field" {
  in_the_way = each("null", `"Main St"`, "[]", `{"city":"Rome"}`, `{"city":"Oslo"}`)
  was = "\{\"city\":\"Oslo\",\"address\":{in_the_way}\}"
  now = each(`{"city":"Oslo"}`, in_the_way)
  expect with_city(was, "\{\"address\":{now}\}") is [only]
    and only.starts_with("body.address")
    and only.contains("a repeated name became")
}

test "noise is known by its new path, and excuses nothing beside it" {
  declared = "rename body.at to meta.time.sent\nrename body.by to meta.time.by"
  expect found(declared, `{"at":1}`, `{"meta":{"time":{"sent":2}}}`, `{"at":3}`)
    == ["noise body.meta.time.sent"]
  expect found(
    declared,
    `{"at":1,"by":1}`,
    `{"meta":{"time":{"sent":2,"by":2}}}`,
    `{"at":3,"by":1}`,
  ) == ["body.meta.time.by: another value, 1 > 2", "noise body.meta.time.sent"]
}

test "a field can move into an object of its own name, and be allowed to change there" {
  declared = """
    rename body.price to price.amount
    rename body.currency to price.currency
    allow body.price.amount within 0.01
    """
  (was, now) = (`{"price":5,"currency":"EUR"}`, `{"price":{"amount":5.001,"currency":"EUR"}}`)
  expect found_when_steady(declared, was, now) == ["allowed body.price.amount"]
}

test "a null that may be left out still needs its object" {
  declared = "rename body.a to x.a\nallow body.** null left out"
  expect found_when_steady(declared, `{"a":null}`, `{"x":{}}`) == ["allowed body.x.a"]
  expect found_when_steady(declared, `{"a":null}`, `{}`)
    == [`body.x: missing from the new answer, {"a":null} > -`]
}

test "a moved field can be a key" {
  declared = "rename body[].sku to product.sku\nkey body by product.sku\nunordered body"
  was = `[{"sku":"a","n":1},{"sku":"b","n":2}]`
  now = `[{"product":{"sku":"b"},"n":3},{"product":{"sku":"a"},"n":1}]`
  expect found_when_steady(declared, was, now) == ["body[product.sku=b].n: another value, 2 > 3"]
}

test "a ranking doesn't hide a change to a moved price" {
  (first, second) = (`[{"n":1,"p":5},{"n":2,"p":7}]`, `[{"n":1,"p":7},{"n":2,"p":5}]`)
  now = `[{"n":1,"x":{"p":5}},{"n":2,"x":{"p":9}}]`
  expect found("rename body[].p to x.p", first, now, second).has("body[].x.p: another value, 7 > 9")
}

test "rules reach inside a moved field by its new path" {
  declared = """
    rename body.users to data.users
    rename body.data.users[].mail to email
    ignore body.data.users[].seen
    """
  (was, now) = (`{"users":[{"mail":"a","seen":1}]}`, `{"data":{"users":[{"email":"a","seen":2}]}}`)
  expect found_when_steady(declared, was, now) == []
}

test "a field can move at every depth" {
  was = `{"city":"Oslo","shop":{"city":"Rome"}}`
  now = `{"address":{"city":"Oslo"},"shop":{"address":{"city":"Rome"}}}`
  expect found_when_steady("rename body.**.city to address.city", was, now) == []
}

test "a quoted name is one name" {
  (was, now) = (`{"city":"Oslo"}`, `{"address.city":"Oslo"}`)
  expect found_when_steady(`rename body.city to "address.city"`, was, now) == []
  expect found_when_steady(`rename body.city to ""."*"`, was, `{"":{"*":"Oslo"}}`) == []
}

// With only three names, drawn renames often clash, or go into each other's objects.
type Rename { within: Few?, name: Name, first: Name, rest: Few }
type Few = List<Name> where it.size <= 2

fn dotted(names: [Name]) -> Text { names.map(it => ".{it.name}").join("") }

// One that's within no particular object applies at any depth.
fn Rename.line(self) -> Text {
  within = if @within is some(names) { dotted(names) } else { ".**" }
  "rename body{within}.{@name.name} to {@first.name}{dotted(@rest)}"
}

// Lists each single value with the path that it has after `renames`, whatever else has that path.
fn values_by_path(given: Value, path: Str, renames: [Rename]) -> List<Text> {
  match given {
    :scalar(_, _) | :line(_) => ["{path} {given.show()}"]
    :list(_, items) => items.flat_map(item => values_by_path(item, "{path}[]", renames))
    :object(members) => members.flat_map(member => {
      rename = renames.last_where(it => {
        it.name.name == member.name
          and (it.within is none or it.within.map(names => dotted(names)) == path)
      })

      names = if rename is some(it) { dotted([it.first] + it.rest) } else { ".{member.name}" }
      values_by_path(member.value, "{path}{names}", renames)
    })
  }
}

// The same for an answer that's been prepared, where a clash adds no step.
fn values_in(kept: Value, path: Str) -> List<Text> {
  match kept {
    :scalar(_, _) | :line(_) => ["{path} {kept.show()}"]
    :list(_, items) => items.flat_map(item => values_in(item, path))
    :object(members) => members.flat_map(it => values_in(it.value, "{path}.{it.name}"))
  }
}

test "however renames clash, each value is at its new path, just once" (
  members: List<(Name, Sample)>,
  renames: List<Rename>,
) {
  body = Sample.object(members).value()
  rules = samples.rulebook(renames.map(it => it.line()).join("\n")).rules_for("/")
  kept = rules.prepare(value.object([Member { name: "body", value: body }]), is_old: true)
  expect values_in(kept, "").sorted()
    == values_by_path(body, "", renames).map(it => ".body{it.replace("[]", "")}").sorted()
}

// Writes "1=10 2=20" as two items, each with an id and a price.
fn priced(item: Str, words: Str) -> Text {
  items = words.words().map(word => {
    (id, price) = word.cut('=')
    item.replace("ID", id).replace("PRICE", price else "")
  })

  "[{items.join(",")}]"
}

const with_id = `{"id":ID,"price":PRICE}`
const with_ref = `{"ref":{"id":ID},"price":PRICE}`

test "an id that's been renamed or moved doesn't hide a wrong price" {
  (name, item) = each(("ref.id", with_ref), ("uid", `{"uid":ID,"price":PRICE}`))
  declared = "rename body[].id to {name}"
  (first, second) = (priced(with_id, "1=10 2=20"), priced(with_id, "2=20 3=30"))
  expect found(declared, first, priced(item, "2=20 3=99"), second)
    == ["body[{name}=3].price: another value, 30 > 99"]
  expect found(declared, first, priced(item, "2=20 3=30"), second)
    == ["noise body[].price", "noise body[].{name}"]
}

test "nor a lost item, unless the old lists share no id" {
  declared = "rename body[].id to ref.id"
  (was, now) = (with_id.replace("price", "at"), with_ref.replace("price", "at"))
  expect found(
    declared,
    priced(was, "1=10 2=11 3=12"),
    priced(now, "7=20 8=21 9=22"),
    priced(was, "3=30 4=31 5=32"),
  ).has(`body[ref.id=3]: missing from the new answer, {"at":12,"ref":{"id":3}} > -`)
  expect found(
    declared,
    priced(was, "1=10 2=11"),
    priced(now, "3=20 4=21"),
    priced(was, "5=30 6=31"),
  ) == ["noise body[].at", "noise body[].ref.id"]
}

test "a declared key wins over an id that has moved, and so does a field that's renamed to id" {
  (declared, name) = each(
    ("rename body[].uid to id", "id"),
    ("rename body[].uid to id\nkey body by id", "id"),
    ("key body by uid", "uid"),
  )

  was = `[{"id":1,"uid":5,"n":0}]`
  now = `[{"legacy":{"id":2},"NAME":5,"n":0}]`.replace("NAME", name)
  expect found_when_steady("rename body[].id to legacy.id\n{declared}", was, now)
    == ["body[{name}=5].legacy.id: another value, 1 > 2"]
}

// There are few ids, so they may be repeated, or the old lists may share none.
type Id = Int where 0 <= it <= 4
type Stock = List<(Id, samples.Digit)> where it.size <= 4

// Where an id ends up, and how it's written there.
table IdPlace | path: Str      | member: Str {
  renamed     | "uid"          | `"uid":ID`
  moved       | "ref.id"       | `"ref":{"id":ID}`
  wrapped     | "id.value"     | `"id":{"value":ID}`
  far         | "ref.own.code" | `"ref":{"own":{"code":ID}}`
}

fn stock_in(name: Str, member: Str, stock: Stock) -> Text {
  items = stock.map(((id, amount)) => "\{\"amount\":{amount},{member.replace("ID", "{id}")}\}")
  "\{\"{name}\":[{items.join(",")}]\}"
}

test "wherever an id has gone, the same is found as if it had stayed" (
  first: Stock,
  new: Stock,
  second: Stock,
  to: IdPlace,
) {
  stayed = `"id":ID`
  others = "rename body.items to stock\n"
    + each("", "unordered body.stock", "key body.stock by amount", "allow body.** within 0.5")

  (a, b) = (stock_in("items", stayed, first), stock_in("items", stayed, second))
  rename = "rename {each("body.stock[]", "body.**")}.id to {to.path}"
  lines = found("{rename}\n{others}", a, stock_in("stock", to.member, new), b)
  expect lines.map(line => with_old_id(line, to))
    == found(others, a, stock_in("stock", stayed, new), b)
}

fn with_old_id(line: Str, to: IdPlace) -> Text {
  var changed = line.replace(to.path, "id")
  for id in 0..=4 {
    changed = changed.replace(to.member.replace("ID", "{id}"), "\"id\":{id}")
  }

  changed
}
