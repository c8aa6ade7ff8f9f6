// What the user has declared about the answers. README.md describes the file.
import scan
import ./lines
import ./path { Step }
import ./pattern { Pattern }
import ./value { Member, Value }

// All the rules of a file, each with the route of the requests that it's for.
pub type Rulebook { entries: List<(Pattern, Rule)> = [] }

// The rules for one request.
pub type Rules { list: List<Rule> = [] }

data Rule { place: Pattern, action: Action }

type Action = ignore

pub fn parse(text: Str) -> Rulebook {
  var book = Rulebook {}, route = pattern.for_route("/**")
  for line in lines.entries(text) {
    match line.text.words().list() {
      ["on", given] if given.starts_with("/") and not given.has('?') =>
        route = pattern.for_route(given)
      ["on", ..] => fail line.mistake("expected a path with no query, as in: on /books/*")
      else => {
        rule = parse_rule(line.text) catch e { fail line.mistake(e.message) }
        book.entries.push((route, rule))
      }
    }
  }

  book
}

const letters = ascii_set_where(c => c is 'a'..='z')

fn parse_rule(text: Str) -> Rule {
  var input = scan.new(text)
  verb = input.eat_word(letters)
  if verb is not "ignore" { fail input.error("a rule has to begin with ignore or on") }

  _ = input.skip_to_token()
  place = pattern.parse(edit input)
  action = Action.ignore

  if input.skip_to_token() is not none { fail input.error("didn't expect {input.rest}") }
  Rule { place, action }
}

pub fn Rulebook.empty() -> Rulebook { Rulebook {} }

pub fn Rulebook.rules_for(self, target: Str) -> Rules {
  Rules { list: @entries.filter(it => pattern.matches_route(it.0, target)).map(it => it.1) }
}

fn Rules.ignores(self, steps: [Step]) -> Bool {
  @list.any(rule => rule.action == :ignore and pattern.matches(rule.place, steps))
}

// Takes out what's ignored. That's done before the comparison, so that an ignored field has no say
// in how items are paired.
pub fn Rules.prepare(self, take answer: Value) -> Value {
  if @list.is_empty() { return answer }
  var steps = List<Step>()
  @prepare_at(edit steps, answer)
}

fn Rules.prepare_at(self, edit steps: List<Step>, take given: Value) -> Value {
  match take given {
    :scalar(kind, spelling) => :scalar(kind, spelling)
    :list(kind, items) => {
      var kept = List<Value>()
      for index, item in take items {
        steps.push(:index(index))
        if not @ignores(steps) { kept.push(@prepare_at(edit steps, item)) }
        _ = steps.pop()
      }

      :list(kind, kept)
    }
    :object(members) => {
      var kept = List<Member>()
      for member in take members {
        Member { name, value: inner } = take member
        steps.push(:field(name))
        if not @ignores(steps) {
          kept.push(Member { name, value: @prepare_at(edit steps, inner) })
        }

        _ = steps.pop()
      }

      value.object(kept)
    }
  }
}
