# Reviews

## 2027-01-07, at 2527ca2

I ran the built program against scripted servers. I tried moves that clash, swap and nest, odd paths,
addresses, headers, numbers and times, broken HTTP, late and failing calls among good ones, 1,000 jobs,
30,000 requests, and large, wide and deep answers. I also drew thousands of lists that shuffle, grow or
move on, each with and without a wrong value, and with and without a move.

Below, answers are given in the order old, new, old again. They're JSON with status 200.

### Bugs, worst first

**1. Once `id` has moved, a list that has lost an item matches.** With `rename body[].id to ref.id`:

    old  [{"id":1,"at":10},{"id":2,"at":11},{"id":3,"at":12}]
    new  [{"ref":{"id":7},"at":20},{"ref":{"id":8},"at":21},{"ref":{"id":9},"at":22}]
    old  [{"id":3,"at":30},{"id":4,"at":31},{"id":5,"at":32}]

- Right: exit code 1, since item 3 is in both old lists and not in the new one. That's what is reported
  if `id` stays where it was. The ticket's "Must hold" and rule 13 in NOTES.md say that a moved field is
  checked as closely as one that stayed.
- Seen: exit code 0, with `body[].ref.id` and `body[].at` as noise.
- A wrong value is lost in the same way. Take the (id, price) pairs old (1,10) (2,20), new (2,20) (3,99)
  and old (2,20) (3,30). The 99 is reported if `id` stays, and matches if it moves.
- README.md does say to add `key body by ref.id`, and then both are reported. But it doesn't say that
  differences go unseen without it, and the run gives no warning. `rename body[].id to uid` loses
  item 3 too.

**2. `null left out` takes minutes on a list with no key whose items have nulls under many names.**
With `allow body.** null left out`, and 100,000 items (6.6 MB), where `at` differs in each answer:

    old  [{"n":0,"at":…,"stock":{"0":null}}, {"n":1,"at":…,"stock":{"1":null}}, …]
    new  [{"n":0,"at":…,"stock":{}},         {"n":1,"at":…,"stock":{}},         …]

- Right: a match in a second or two. With `key body by n` added, it takes 1.2 s.
- Seen: a match after 278 s. It's 1 s for 12,500 items, 3 s for 25,000 and 24 s for 50,000.

**3. Some lines that the HTTP client won't send aren't refused as bad.** The list is `/ok` and then
`/a/%252e%252e/b`. It's the same with `/a/%2500` or `/a%25c0`, which a list from an access log may have.

- Right: exit code 2, naming line 2, with nothing sent. NOTES.md says that a line is bad if the client
  won't send it, and that's what `/a/%2e%2e/b` gets.
- Seen: `/ok` is sent, and the exit code is 3. Line 2 is put down to both servers as unanswered, with
  advice that's meant for a programmer: "Pass a name that a user chose through web.path_safe".

### Gaps for the owner to decide

README.md or NOTES.md allows each of these. The first group ends in exit code 0.

- **One odd old answer excuses an empty new one.** Old `{"items":[1],"total":1}`, new `{}`, old
  `{"error":"busy"}` matches, though the new answer is like neither.
- **A value that recurs by chance counts as a move, and excuses any order.** Old `[3,"Oslo","Rome",4]`,
  new `[4,"Rome","Oslo",5]`, old `[4,"Oslo","Rome",5]` matches, though the cities held steady. No rule
  can say that a list is to be paired by position.
- **With no key, an item that both old lists have can be lost.** Items named a, b, c, then x, y, z, then
  c, d, e match if each has a timestamp. With a declared key, c is reported.
- **A key that no item has is taken without a word.** A `key body by id` that's left over from before
  `id` moved leaves bug 1's answers matching.
- **If the old lists share no `id`, the ids aren't used.** Old `[{"id":1,"p":5}]`, new
  `[{"id":2,"p":999}]`, old `[{"id":2,"p":6}]` matches.
- **A header or a word is noise as a whole.** `Set-Cookie: s=1; Secure`, `s=2`, `s=3; Secure` matches,
  though `Secure` is gone. So does a wrong price in `at=10:00:01/price=5`.
- **A dropped call can match.** If the new server closes a kept-open connection without answering, the
  call is sent again, and the report doesn't say so.
- **XML with no length that both servers cut off alike matches,** as with `<a><b>1`.

These report a new server that's right:

- With `rename body.city to address.city`, old `{"city":"Oslo","address":null}` and new
  `{"address":{"city":"Oslo"}}` give "a repeated name became an object", even with
  `allow body.** null left out`. This is the open question in NOTES.md.
- Old `[3,7,100,4]`, new `[3,7,100,5]`, old `[4,7,100,5]` reports a missing 4 and an added 5, though each
  new value is one that the old server gave at that position.
- A feed with no key that moves on by one item at each call was reported in about half of the drawn
  lists of 3 or 4 items, and a sixth of those of 18. With ids, none of those was.

One crash needs input that no real user would have, so I don't count it: a `rename body.**.a` to a name
of 1,000 parts, on an answer 1,000 levels deep, ends with exit code 101 and no report. 100 parts work.

## 2027-01-07, at 283a72e

I looked where the review above didn't: https (certificates, cut-off bodies, 300 jobs), tokens and `-H`,
`on`, files reached by links and pipes, repeated headers, the examples in both reports, and text bodies
of up to 26 MB. I drew XML, CSV, logs and nested JSON in which the old server adds, drops or shuffles a
record, with and without a mistake in the new answer. I also ran 18,000 drawn requests under mixed
rules, which gave no crash, and the same report with 1 job and with 8.

The program hasn't changed since that review, so its bugs stand. Answers are written as they are there.

### Bugs, worst first

**1. If the old server adds a record at the top, prices on the wrong records match.** There are no
rules. The bodies are XML, and each book is five lines:

    <book>
    <name>a</name>
    <stock>yes</stock>
    <price>1</price>
    </book>

    old             a at 1, b at 2
    new             a at 2, b at 1
    old  z at 9,    a at 1, b at 2

- Right: exit code 1. Both old answers have the same ten lines for a and b, in the same order. Rule 1 in
  NOTES.md dismisses a difference only where the old server disagreed with itself, and README.md says
  that order counts except within a stretch that the old server shuffles. It shuffled nothing. The swap
  is reported if z is added at the end, or isn't added.
- Seen: exit code 0, with `body` and `body[]` as noise. It's the same if z is dropped from the top.
- It isn't rare. With 100 books that are in or out of stock at random, and any two prices swapped, 194
  of 200 matched. README.md calls pairing a guess and says to declare a key, but lines can't have one.
- JSON has it too. Old `["a","b","x"]`, new `["b","a","x"]` and old `["x","a","b","x"]` match.

**2. Over https, whole JSON with no length can be no answer.** Both servers are Python's `http.server`
with its socket wrapped by `ssl`, so they close with no close_notify. They send `{"a":1}` with no
Content-Length, and `SSL_CERT_FILE` names their authority.

- Right: exit code 0, as over http. README.md says of a body with no length, "If it's whole JSON, it's
  an answer", and makes no exception for https.
- Seen: exit code 3, with both servers as unanswered, so such a service can't be compared at all. The
  advice is "set Request.allow_close_delimited", which a user can't do.

**3. The example for "another order" may not show the difference.** Both old answers are
`[{"id":7,"v":1},{"id":7,"v":2}]`, and the new one has those two the other way round.

- Right: an example from which one can see what changed, since each group comes with one (SPEC.md).
- Seen: `old: id=7; id=7` and `new: id=7; id=7`, in `--json` too. The exit code is rightly 1.
- With the ids old 1, new 1, 3, 2 and old 1, 2, 3, it shows `old: id=1`, and not the old answer whose
  order was broken.

### Gaps for the owner to decide

README.md or NOTES.md allows each of these, or is silent. The first group ends in exit code 0.

- **One item with no `id` stops ids from pairing the rest.** Take the (id, price) pairs old (1,1) (2,2),
  new (2,2) (3,99) and old (2,2) (3,3). The 99 is reported, but matches if each list ends in
  `{"total":3}`. With `key body by id`, it's reported again.
- **A rule that never applies is taken without a word.** So with `rename body.mial to email`, a new server
  that still says `mail` matches. So it does with the right rule under `on /*.json`, where `*` is no
  wildcard, or if both bodies have a `NaN`.
- **A word that varies hides its line's ending.** Old `a,1\r\n`, new `a,2\n` and old `a,3\r\n` match.
- **Bytes past a Content-Length that's too short are dropped unseen,** and so is a body sent with a 204.

These report a new server that's right:

- Values that vary where they stand are taken for moves once one recurs. An HTML table of 20 hosts, with
  a cell on each line and times drawn from 0 to 99, was reported in 98 of 100 tries. So was a JSON list
  of just the times. As objects with a host and a time, it was 18 of 100.
- `on /café` doesn't apply to a request that's listed as `/caf%C3%A9`, though both are sent alike.
