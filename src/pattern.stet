// The paths that rules are written with, such as body.items[].price or body.**.updated_at.
import json
import scan
import ./path { Step }

pub type Pattern = List<Part>

pub type Part =
  | name(Text)
  | any_name   // *
  | any_item   // []
  | any_steps  // **, which may be no steps at all

// The pattern accounts for the whole place, a part for each step, apart from `**`.
pub spec fn covers(pattern: [Part], place: [Text?]) -> Bool {
  decreases pattern.size

  last_part = pattern.last() else return place.is_empty()
  earlier = pattern[..pattern.size - 1]
  if last_part is :any_steps {
    return any size in 0..=place.size { covers(earlier, place[..size]) }
  }

  place.size > 0
    and stands_for(last_part, place[place.size - 1])
    and covers(earlier, place[..place.size - 1])
}

spec fn stands_for(part: Part, name: Text?) -> Bool {
  match part {
    :name(wanted) => name == wanted
    :any_name => name is not none
    :any_item => name is none
    :any_steps => true
  }
}

// A path with no wildcard reaches nothing above, below or beside the one place that it spells.
pub proof fn plain_path_names_one_place(pattern: [Part], place: [Text?]) {
  require every part in pattern { part is :name(_) }
  claim covers(pattern, place)
    == (place.size == pattern.size
      and every at, part in pattern { part is :name(wanted) and place[at] == wanted })
  decreases pattern.size

  if pattern.size > 0 and place.size > 0 {
    plain_path_names_one_place(pattern[..pattern.size - 1], place[..place.size - 1])
  }
}

pub fn matches(pattern: [Part], steps: [Step]) -> Bool {
  claim result == covers(pattern, path.place_of(steps))

  last_part = pattern.last() else return steps.is_empty()
  earlier = pattern[..pattern.size - 1]
  if last_part is :any_steps {
    for size in 0..=steps.size {
      if matches(earlier, steps[..size]) { return true }
    }

    return false
  }

  last_step = steps.last() else return false
  fits(last_part, last_step) and matches(earlier, steps[..steps.size - 1])
}

fn fits(part: Part, step: Step) -> Bool {
  match step {
    :field(name) => part is :any_name or (part is :name(wanted) and wanted == name)
    :index(_) | :key(_) | :some_item => part is :any_item
  }
}

// Reads a pattern for a place in an answer.
pub fn parse(edit input: scan.Scanner) -> Pattern {
  root = parse_name(edit input)
  if root is not ("status" | "headers" | "body") {
    fail input.error("a path has to begin with status, headers or body")
  }

  var parts: Pattern = [:name(root)]
  loop {
    if input.eat("[]") {
      parts.push(:any_item)
    } else if input.eat("[") {
      fail input.error("write [] for the items of a list")
    } else if input.eat(".**") {
      parts.push(:any_steps)
    } else if input.eat(".*") {
      parts.push(:any_name)
    } else if input.eat(".") {
      name = parse_name(edit input)
      parts.push(:name(if root == "headers" { name.lower_ascii() } else { name }))
    } else {
      return parts
    }
  }
}

const punctuation = ascii_set(" \t.,[]*\"")

// Reads a name, which is plain or a JSON string.
pub fn parse_name(edit input: scan.Scanner) -> Text {
  start = input.offset()
  if not input.eat("\"") {
    name = input.eat_until_one_of(punctuation)
    if name.is_empty() { fail input.error("expected a name") }
    return name
  }

  while input.next() is some(char) and char != '"' {
    if char == '\\' { _ = input.next() }
  }

  json.unquote(input.text_since(start))
    else fail input.error("a quoted name has to be a JSON string")
}

// Makes a pattern for the paths of requests, as in /books/*/reviews.
pub fn for_route(route: Str) -> Pattern {
  route.split('/').map(segment => match segment {
    "*" => Part.any_name
    "**" => Part.any_steps
    else => Part.name(segment)
  })
}

pub fn matches_route(pattern: [Part], target: Str) -> Bool {
  (route, _) = target.cut('?')
  matches(pattern, route.split('/').map(segment => Step.field(segment)))
}
