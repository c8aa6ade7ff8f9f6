import web
import ./answer

fn outcome(
  first: web.SendResult,
  new: web.SendResult,
  second: web.SendResult,
  declared: Str = "",
) -> Outcome {
  replies = Replies {
    first: answer.reply_of(first, false),
    new: answer.reply_of(new, false),
    second: answer.reply_of(second, false),
  }

  outcome_of(replies, rules.parse(declared).rules_for("/"))
}

test "the same refusal is a match, but the same breakdown isn't" {
  expect outcome(web.reply(404), web.reply(404), web.reply(404)) is :matched(_)
  expect outcome(web.reply(503), web.reply(503), web.reply(503)) == :unanswered([
    Failure { server: :old_server, reason: "status 503" },
    Failure { server: :new_server, reason: "status 503" },
  ])
}

test "a match needs the old server's second answer too" {
  expect outcome(web.reply(200), web.reply(200), :timed_out) is :unanswered(_)
}

test "another status is the one difference" {
  found = web.reply(200, `{"a":1,"b":2}`)
  expect outcome(found, web.reply(404, `{"error":1}`), found) is :differed(comparison)
    and comparison.findings.differences.map(it => it.cause.change)
      == [:other_kind(:status(200), :status(404))]
}

test "a status that varies excuses only the two that were seen" {
  expect outcome(web.reply(200), web.reply(each(200, 404)), web.reply(404)) is :matched(_)
  expect outcome(web.reply(200), web.reply(403), web.reply(404)) is :differed(_)
}

test "in plain text, a line that varies excuses only itself" {
  (first, second) = (web.reply(200, "at 1\nok"), web.reply(200, "at 3\nok"))
  expect outcome(first, web.reply(200, "at 2\nok"), second) is :matched(_)
  expect outcome(first, web.reply(200, "at 2\nbad"), second) is :differed(_)
}

test "a status can be ignored, but a failure can't" {
  expect outcome(web.reply(200), web.reply(203), web.reply(200), "ignore status") is :matched(_)
  expect outcome(web.reply(200), web.reply(500), web.reply(200), "ignore status") is :unanswered(_)
}

test "a renamed field has to have its new name and its old value" {
  (was, declared) = (web.reply(200, `{"mail":"m"}`), "rename body.mail to email")
  expect outcome(was, web.reply(200, `{"email":"m"}`), was, declared) is :matched(_)

  wrong = each(`{"email":"x"}`, `{"mail":"m"}`, `{"mail":"m","email":"m"}`, `{}`)
  expect outcome(was, web.reply(200, wrong), was, declared) is :differed(_)
}

test "a header can be renamed" {
  (was, now) = (web.reply(200, "", [("X-Total", "3")]), web.reply(200, "", [("total", "3")]))
  expect outcome(was, now, was, "rename headers.X-Total to Total") is :matched(_)
}
