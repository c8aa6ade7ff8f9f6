// Decides how one request went, from its three replies.
import ./agreement
import ./compare { Findings, compare }
import ./path
import ./rules { Rules, missing_value_was_not_given, new_value_was_given, old_value_is_kept }
import ./servers { Replies }
import ./steady
import ./value { Value }

pub type Outcome = matched(Comparison) | differed(Comparison) | unanswered(List<Failure>)

// `status` is the new server's, and `body_sizes` adds up the first old body and the new one.
pub data Comparison { status: u16, body_sizes: Int, findings: Findings }

pub data Failure { server: Role, reason: Text }

pub table Role | label: Str {
  old_server   | "old"
  new_server   | "new"
}

pub fn outcome_of(replies: Replies, rules: Rules) -> Outcome {
  // Not even the same failure on both sides is a match.
  claim (result is :unanswered(_))
    == (replies.first is :failed(_) or replies.new is :failed(_) or replies.second is :failed(_))
  claim if result is :matched(comparison) { comparison.findings.differences.is_empty() }
  claim if result is :differed(comparison) { not comparison.findings.differences.is_empty() }

  // In a match, the three answers agree, once the rules have been applied.
  claim if result is :matched(_) and answers_in(replies) is some((first, new, second)) {
    agreement.agrees(
      rules.prepare(first, true),
      rules.prepare(new, false),
      rules.prepare(second, true),
      rules,
      [],
    )
  }

  // So a field that held steady and isn't ignored has the same value, under its new name, or one
  // that an `allow` for that field lets through.
  claim if result is :matched(_) and answers_in(replies) is some((first, new, second)) {
    every names: List<Text> { keeps_field(first, new, second, names, rules) }
  }

  // With no rules and no noise, only the very same answer matches.
  claim if rules.is_empty()
      and answers_in(replies) is some((first, new, second))
      and first == second {
    (result is :matched(_)) == (new == first)
  }

  // Either of the old server's answers matches.
  claim if answers_in(replies) is some((first, new, second)) {
    given = rules.prepare(new, false)
    if given == rules.prepare(first, true) or given == rules.prepare(second, true) {
      result is :matched(_)
    }
  }

  // Every difference is passed on, unless the status is among them.
  claim if result is :differed(comparison) and answers_in(replies) is some((first, new, second)) {
    found = compare(
      rules.prepare(first, true),
      rules.prepare(new, false),
      rules.prepare(second, true),
      rules,
    ).differences
    comparison.findings.differences
      == if found.any(it => it.path == "status") {
        found.filter(it => it.path == "status")
      } else {
        found
      }
  }

  claim if result is :differed(comparison) {
    replies.first is :answered(first)
      and replies.new is :answered(new)
      and comparison.body_sizes == first.body_size + new.body_size
  }

  (:answered(first), :answered(new), :answered(second)) =
    (replies.first, replies.new, replies.second) else return :unanswered(failures(replies))

  a = rules.prepare(first.value, is_old: true)
  n = rules.prepare(new.value, is_old: false)
  b = rules.prepare(second.value, is_old: true)
  var findings = compare(a, n, b, rules)
  is_match = findings.differences.is_empty()

  // The steady fields come through the rules, then through the comparison, and were in `new`.
  proof if is_match {
    if rules.is_empty() and a == b { steady.whole_is_kept(a, n, rules, []) }
    prove every names: List<Text> {
      keeps_field(first.value, new.value, second.value, names, rules)
    } by {
      old_value_is_kept(rules, first.value, [], a, names, [])
      old_value_is_kept(rules, second.value, [], b, names, [])
      steady.field_is_kept(a, n, b, names, rules, [])
      new_value_was_given(rules, new.value, n, names, [])
      missing_value_was_not_given(rules, first.value, [], new.value, n, names, [])
    }
  }

  // An error page differs from a real answer all over, but the status is the one cause.
  if findings.differences.any(it => it.path == "status") {
    findings.differences.retain(it => it.path == "status")
  }

  comparison = Comparison {
    status: new.status,
    body_sizes: first.body_size + new.body_size,
    findings,
  }

  if is_match { :matched(comparison) } else { :differed(comparison) }
}

spec fn answers_in(replies: Replies) -> (Value, Value, Value)? {
  (:answered(first), :answered(new), :answered(second)) =
    (replies.first, replies.new, replies.second) else return none
  (first.value, new.value, second.value)
}

spec fn keeps_field(first: Value, new: Value, second: Value, names: [Text], rules: Rules) -> Bool {
  was = rules.old_value_for(first, [], names, [])
  was_later = rules.old_value_for(second, [], names, [])
  (now, place) = (value.value_at(new, names), path.below([], names))
  is_steady = was is some(:scalar(_, _))
    and was_later is some(:scalar(_, _))
    and agreement.held_steady(was, was_later, rules, place)
  not is_steady
    or now == was
    or now == was_later
    or agreement.is_allowed(was, now, was_later, rules, place)
}

fn failures(replies: Replies) -> List<Failure> {
  var found = List<Failure>()
  if replies.first is :failed(reason) { found.push(Failure { server: :old_server, reason }) }
  if replies.new is :failed(reason) { found.push(Failure { server: :new_server, reason }) }
  if replies.second is :failed(reason) {
    found.push_unique(Failure { server: :old_server, reason })
  }

  found
}
