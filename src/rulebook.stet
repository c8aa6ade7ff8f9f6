// Reads the rules file, which README.md describes, and picks the rules for each request.
import scan
import ./addresses { Addresses }
import ./lines
import ./number
import ./path { Names }
import ./pattern { Pattern }
import ./rules { Action, Allowance, Rule, Rules }

// All the rules of a file, each with the route of the requests that it's for.
pub type Rulebook { entries: List<(Pattern, Rule)> = [] }

pub fn parse(text: Str, servers: Addresses) -> Rulebook {
  var book = Rulebook {}, route = pattern.for_route("/**")
  for line in lines.entries(text) {
    match line.text.words().list() {
      ["on", given] if given.starts_with("/") and not given.has('?') =>
        route = pattern.for_route(given)
      ["on", ..] => fail line.mistake("expected a path with no query, as in: on /books/*")
      else => {
        rule = parse_rule(line.text, servers) catch e { fail line.mistake(e.message) }
        book.entries.push((route, rule))
      }
    }
  }

  book
}

const letters = ascii_set_where(c => c is 'a'..='z')

fn parse_rule(text: Str, servers: Addresses) -> Rule {
  var input = scan.new(text)
  verb = input.eat_word(letters)
  if verb is not ("ignore" | "rename" | "key" | "unordered" | "allow") {
    fail input.error("a rule has to begin with ignore, rename, key, unordered, allow or on")
  }

  _ = input.skip_to_token()
  place = pattern.parse(edit input)
  action = match verb {
    "rename" => parse_rename(edit input, place)
    "key" => parse_key(edit input)
    "unordered" => Action.unordered
    "allow" => Action.allow(parse_allowance(edit input, place, servers))
    else => Action.ignore
  }

  if input.skip_to_token() is not none { fail input.error("didn't expect {input.rest}") }
  Rule { place, action }
}

fn parse_rename(edit input: scan.Scanner, place: Pattern) -> Action {
  if place.size < 2 or place.last() is not some(:name(_)) or not input.eat_keyword("to", letters) {
    fail input.error("expected a field and its new name, as in: rename body.user.mail to email")
  }

  names = parse_names(edit input)
  if place[0] != :name("headers") { return :rename(names) }
  if names.size > 1 { fail input.error("a header can't move into an object") }
  :rename([names[0].lower_ascii()])
}

// Reads names that are joined by dots.
fn parse_names(edit input: scan.Scanner) -> Names {
  _ = input.skip_to_token()
  var names: Names = [pattern.parse_name(edit input)]
  while input.eat(".") { names.push(pattern.parse_name(edit input)) }
  names
}

fn parse_key(edit input: scan.Scanner) -> Action {
  if not input.eat_keyword("by", letters) {
    fail input.error("expected a list and its key, as in: key body.items by sku")
  }

  var fields = List<Names>()
  while fields.is_empty() or input.eat_token(",") { fields.push(parse_names(edit input)) }
  :key(fields)
}

fn parse_allowance(edit input: scan.Scanner, place: Pattern, servers: Addresses) -> Allowance {
  if place[0] == :name("status") { fail input.error("no change to the status can be allowed") }
  is_apart = input.peek_byte() is some(' ' | '\t')
  match input.eat_chars_while(_ => is_apart).words().list() {
    ["within", amount] if is_amount(amount) => :within(number.of(amount))
    ["same", "time"] => :same_time
    ["null", "left", "out"] => :null_left_out
    ["own", "address"] => :own_address(servers)
    else => fail input.error("expected a path and a change, as in: allow body.total within 0.005")
  }
}

fn is_amount(word: Str) -> Bool {
  word.split_n('.', 2).all(part => not part.is_empty() and part.bytes.all(byte => byte.is_digit()))
}

pub fn Rulebook.empty() -> Rulebook { Rulebook {} }

pub fn Rulebook.rules_for(self, target: Str) -> Rules {
  Rules.of(@entries.filter(it => pattern.matches_route(it.0, target)).map(it => it.1))
}
