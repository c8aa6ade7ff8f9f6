import ./samples

test "a mistake is reported with its line" {
  line = each(
    "ignore",
    "ignore at",
    "ignore body.a body.b",
    "skip body.a",
    "on books",
    "on /a?b",
    "rename body to x",
    "rename body.* to x",
    "rename body.a x",
    "rename body.a to",
    "rename body.a to b.",
    "rename body.a to .b",
    "rename body.a to b..c",
    "rename body.a to b. c",
    "rename body.a to b[].c",
    "rename body.a to b.c[]",
    "rename body.a to b.*",
    "rename body.a to b.**.c",
    "rename headers.x-id to x.id",
    "key body.a",
    "key body.a by x,",
    "unordered body.a by x",
    "allow body.total",
    "allow body.total within",
    "allow body.total within -1",
    "allow body.total within 1%",
    "allow body.total within 1e3",
    "allow body.total within .5",
    "allow body.total within 5.",
    "allow body.total within 1.2.3",
    "allow body.total within 1 2",
    "allow body[]within 1",
    "allow body.at same time 5s",
    "allow body.coupon null",
    "allow body.link own addresses",
    "allow status within 4",
    "allow status.** within 4",
  )
  expect samples.rulebook("# a comment\n{line}") fails lines.Mistake { line: 2, .. }
}
