// Decides how one request went, from its three replies.
import ./compare { Findings, compare }
import ./rules { Rules }
import ./servers { Replies }

pub type Outcome = matched(Comparison) | differed(Comparison) | unanswered(List<Failure>)

// `status` is the new server's, and `body_sizes` adds up the first old body and the new one.
pub data Comparison { status: u16, body_sizes: Int, findings: Findings }

pub data Failure { server: Role, reason: Text }

pub table Role | label: Str {
  old_server   | "old"
  new_server   | "new"
}

pub fn outcome_of(replies: Replies, rules: Rules) -> Outcome {
  // Not even the same failure on both sides is a match.
  claim (result is :unanswered(_))
    == (replies.first is :failed(_) or replies.new is :failed(_) or replies.second is :failed(_))
  claim if result is :matched(comparison) { comparison.findings.differences.is_empty() }
  claim if result is :differed(comparison) { not comparison.findings.differences.is_empty() }

  (:answered(first), :answered(new), :answered(second)) =
    (replies.first, replies.new, replies.second) else return :unanswered(failures(replies))

  var findings = compare(
    rules.prepare(first.value, is_old: true),
    rules.prepare(new.value, is_old: false),
    rules.prepare(second.value, is_old: true),
    rules,
  )
  is_match = findings.differences.is_empty()

  // An error page differs from a real answer all over, but the status is the one cause.
  if findings.differences.any(it => it.path == "status") {
    findings.differences.retain(it => it.path == "status")
  }

  comparison = Comparison {
    status: new.status,
    body_sizes: first.body_size + new.body_size,
    findings,
  }

  if is_match { :matched(comparison) } else { :differed(comparison) }
}

fn failures(replies: Replies) -> List<Failure> {
  var found = List<Failure>()
  if replies.first is :failed(reason) { found.push(Failure { server: :old_server, reason }) }
  if replies.new is :failed(reason) { found.push(Failure { server: :new_server, reason }) }
  if replies.second is :failed(reason) {
    found.push_unique(Failure { server: :old_server, reason })
  }

  found
}
