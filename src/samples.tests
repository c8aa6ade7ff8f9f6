// Values and helpers for the tests of several modules.
import web
import ./addresses
import ./answer
import ./compare { Difference }
import ./outcome { Outcome }
import ./report
import ./rulebook { Rulebook, parse }
import ./servers { Replies }
import ./value { Value }

pub fn parsed(source: Str) -> Value { value.from_json(source) else panic("not JSON: {source}") }

pub fn rulebook(text: Str) -> Rulebook { parse(text, addresses.of("http://old:1", "http://new:2")) }

pub fn json(body: Str) -> web.SendResult {
  web.reply(200, body, [("Content-Type", "application/json")])
}

pub fn outcome_for(
  first: web.SendResult,
  new: web.SendResult,
  second: web.SendResult,
  declared: Str = "",
) -> Outcome {
  replies = Replies {
    first: answer.reply_of(first, false),
    new: answer.reply_of(new, false),
    second: answer.reply_of(second, false),
  }

  outcome.outcome_of(replies, rulebook(declared).rules_for("/"))
}

pub fn line_for(it: Difference) -> Text {
  "{it.path}: {report.describe(it.cause.change)}, {it.was else "-"} > {it.now else "-"}"
}

// Returns a line for each difference, then for each noisy place, and then for each allowed one.
pub fn found_in(declared: Str, sent: [web.SendResult]) -> List<Text> {
  [first, new, second] = sent else panic("three answers")
  :matched(comparison) | :differed(comparison) =
    outcome_for(first, new, second, declared) else return ["unanswered"]

  findings = comparison.findings
  findings.differences.map(it => line_for(it))
    + findings.noisy_places.map(place => "noise {place}").sorted()
    + findings.allowed_places.map(place => "allowed {place}").sorted()
}

pub fn found(declared: Str, first: Str, new: Str, second: Str) -> List<Text> {
  found_in(declared, [json(first), json(new), json(second)])
}

pub fn found_when_steady(declared: Str, steady: Str, new: Str) -> List<Text> {
  found(declared, steady, new, steady)
}

// Leaves out the lines for noisy and allowed places.
pub fn only_differences(lines: [Text]) -> List<Text> {
  lines.filter(it => not it.starts_with("noise ") and not it.starts_with("allowed "))
}

pub fn is_match(lines: [Text]) -> Bool { only_differences(lines).is_empty() }

// Generated JSON. It has few names and numbers, so that two samples often overlap.
pub type Sample = null | number(Digit) | list(List<Sample>) | object(List<(Name, Sample)>)
pub type Digit = Int where 0 <= it <= 2
pub type Name = id | a | b

pub fn Sample.value(self) -> Value {
  match self {
    :null => parsed("null")
    :number(digit) => parsed("{digit}")
    :list(items) => :list(:array, items.map(item => item.value()))
    :object(members) => value.object(members.map(((name, item)) => value.Member {
      name: name.name,
      value: item.value(),
    }))
  }
}

pub fn Sample.text(self) -> Text { @value().show().replace("repeated ", "") }
