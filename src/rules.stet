// What the user has declared about the answers. README.md describes the file.
import scan
import ./keys { Field }
import ./lines
import ./path { Step }
import ./pattern { Pattern }
import ./value { Member, Value }

// All the rules of a file, each with the route of the requests that it's for.
pub type Rulebook { entries: List<(Pattern, Rule)> = [] }

// The rules for one request.
pub type Rules { list: List<Rule> = [] }

data Rule { place: Pattern, action: Action }

type Action = ignore | rename(to: Text) | key(List<Field>) | unordered

pub fn parse(text: Str) -> Rulebook {
  var book = Rulebook {}, route = pattern.for_route("/**")
  for line in lines.entries(text) {
    match line.text.words().list() {
      ["on", given] if given.starts_with("/") and not given.has('?') =>
        route = pattern.for_route(given)
      ["on", ..] => fail line.mistake("expected a path with no query, as in: on /books/*")
      else => {
        rule = parse_rule(line.text) catch e { fail line.mistake(e.message) }
        book.entries.push((route, rule))
      }
    }
  }

  book
}

const letters = ascii_set_where(c => c is 'a'..='z')

fn parse_rule(text: Str) -> Rule {
  var input = scan.new(text)
  verb = input.eat_word(letters)
  if verb is not ("ignore" | "rename" | "key" | "unordered") {
    fail input.error("a rule has to begin with ignore, rename, key, unordered or on")
  }

  _ = input.skip_to_token()
  place = pattern.parse(edit input)
  action = match verb {
    "rename" => parse_rename(edit input, place)
    "key" => parse_key(edit input)
    "unordered" => Action.unordered
    else => Action.ignore
  }

  if input.skip_to_token() is not none { fail input.error("didn't expect {input.rest}") }
  Rule { place, action }
}

fn parse_rename(edit input: scan.Scanner, place: Pattern) -> Action {
  if place.size < 2 or place.last() is not some(:name(_)) or not input.eat_keyword("to", letters) {
    fail input.error("expected a field and its new name, as in: rename body.user.mail to email")
  }

  _ = input.skip_to_token()
  name = pattern.parse_name(edit input)
  :rename(if place[0] == :name("headers") { name.lower_ascii() } else { name })
}

fn parse_key(edit input: scan.Scanner) -> Action {
  if not input.eat_keyword("by", letters) {
    fail input.error("expected a list and its key, as in: key body.items by sku")
  }

  var fields = List<Field>()
  while fields.is_empty() or input.eat_token(",") {
    _ = input.skip_to_token()
    var field: Field = [pattern.parse_name(edit input)]
    while input.eat(".") { field.push(pattern.parse_name(edit input)) }
    fields.push(field)
  }

  :key(fields)
}

pub fn Rulebook.empty() -> Rulebook { Rulebook {} }

pub fn Rulebook.rules_for(self, target: Str) -> Rules {
  Rules { list: @entries.filter(it => pattern.matches_route(it.0, target)).map(it => it.1) }
}

fn Rules.ignores(self, steps: [Step]) -> Bool {
  @list.any(rule => rule.action is :ignore and pattern.matches(rule.place, steps))
}

pub fn Rules.is_unordered(self, steps: [Step]) -> Bool {
  @list.any(rule => rule.action is :unordered and pattern.matches(rule.place, steps))
}

// If several rules apply, the last one wins, here and for renames.
pub fn Rules.key(self, steps: [Step]) -> List<Field>? {
  for rule in reverse @list {
    if rule.action is :key(fields) and pattern.matches(rule.place, steps) { return fields }
  }

  none
}

fn Rules.new_name(self, steps: [Step]) -> Str? {
  for rule in reverse @list {
    if rule.action is :rename(name) and pattern.matches(rule.place, steps) { return name }
  }

  none
}

// Gives an old answer's fields their new names, and takes out what's ignored. That's done before
// the comparison, so that an ignored field has no say in how items are paired.
pub fn Rules.prepare(self, take answer: Value, is_old: Bool) -> Value {
  if @list.is_empty() { return answer }
  var steps = List<Step>()
  @prepare_at(edit steps, answer, is_old)
}

fn Rules.prepare_at(self, edit steps: List<Step>, take given: Value, is_old: Bool) -> Value {
  match take given {
    :scalar(kind, spelling) => :scalar(kind, spelling)
    :line(bytes) => :line(bytes)
    :list(kind, items) => {
      var kept = List<Value>()
      for index, item in take items {
        steps.push(:index(index))
        if not @ignores(steps) { kept.push(@prepare_at(edit steps, item, is_old)) }
        _ = steps.pop()
      }

      :list(kind, kept)
    }
    :object(members) => {
      var kept = List<Member>()
      for member in take members {
        Member { name: given_name, value: inner } = take member
        steps.push(:field(given_name))
        name: Text = (if is_old { @new_name(steps) } else { none }) else given_name
        steps[steps.size - 1] = :field(name)
        if not @ignores(steps) {
          kept.push(Member { name, value: @prepare_at(edit steps, inner, is_old) })
        }

        _ = steps.pop()
      }

      // If a rename lands on a name that's taken, this keeps both values, and so they're reported.
      value.object(kept)
    }
  }
}
