fn parsed(text: Str) -> Pattern {
  var input = scan.new(text)
  pattern = parse(edit input)
  input.expect_end()
  pattern
}

test "a pattern has to match the whole path" {
  steps: List<Step> = [:field("body"), :field("items"), :index(2), :field("price")]
  fitting =
    each("body.items[].price", "body.*[].*", "body.**.price", "body.**", "body.**.items[].price")
  expect matches(parsed(fitting), steps)

  other =
    each("body", "body.items", "body.price", "body.items.*.price", "body[][].price", "body.**.pri")
  expect not matches(parsed(other), steps)
}

test "a header's name has no case, but a field's does" {
  expect parsed("headers.ETag") == [:name("headers"), :name("etag")]
  expect parsed("body.ETag") == [:name("body"), :name("ETag")]
}

test "a mistyped path is refused" {
  text = each("", "items", "body.", "body[0]", "body..a", `body."a`, "body.a*", "body.*a")
  expect parsed(text) fails scan.ParseError { .. }
}

test "a path from the report can be used in a rule" (names: List<Text?>) {
  var steps: List<Step> = [:field("body")]
  for name in names {
    steps.push(if name is some(text) { :field(text) } else { :index(0) })
  }

  expect matches(parsed(path.general(steps)), steps)
}

test "a route is matched by segments, without its query" {
  expect matches_route(for_route(each("/books/*", "/books/**", "/**")), "/books/7?a=/b")
  expect not matches_route(for_route(each("/books", "/books/*/*", "/book/*")), "/books/7")
}
