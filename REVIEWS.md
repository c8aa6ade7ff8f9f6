# Reviews

## 2027-01-07, at 2527ca2

I ran the built program against scripted servers. I tried moves that clash, swap and nest, odd paths,
addresses, headers, numbers and times, broken HTTP, late and failing calls among good ones, 1,000 jobs,
30,000 requests, and large, wide and deep answers. I also drew thousands of lists that shuffle, grow or
move on, each with and without a wrong value, and with and without a move.

Below, answers are given in the order old, new, old again. They're JSON with status 200.

### Bugs, worst first

**1. Once `id` has moved, a list that has lost an item matches.** With `rename body[].id to ref.id`:

    old  [{"id":1,"at":10},{"id":2,"at":11},{"id":3,"at":12}]
    new  [{"ref":{"id":7},"at":20},{"ref":{"id":8},"at":21},{"ref":{"id":9},"at":22}]
    old  [{"id":3,"at":30},{"id":4,"at":31},{"id":5,"at":32}]

- Right: exit code 1, since item 3 is in both old lists and not in the new one. That's what is reported
  if `id` stays where it was. The ticket's "Must hold" and rule 13 in NOTES.md say that a moved field is
  checked as closely as one that stayed.
- Seen: exit code 0, with `body[].ref.id` and `body[].at` as noise.
- A wrong value is lost in the same way. Take the (id, price) pairs old (1,10) (2,20), new (2,20) (3,99)
  and old (2,20) (3,30). The 99 is reported if `id` stays, and matches if it moves.
- README.md does say to add `key body by ref.id`, and then both are reported. But it doesn't say that
  differences go unseen without it, and the run gives no warning. `rename body[].id to uid` loses
  item 3 too.

**2. `null left out` takes minutes on a list with no key whose items have nulls under many names.**
With `allow body.** null left out`, and 100,000 items (6.6 MB), where `at` differs in each answer:

    old  [{"n":0,"at":…,"stock":{"0":null}}, {"n":1,"at":…,"stock":{"1":null}}, …]
    new  [{"n":0,"at":…,"stock":{}},         {"n":1,"at":…,"stock":{}},         …]

- Right: a match in a second or two. With `key body by n` added, it takes 1.2 s.
- Seen: a match after 278 s. It's 1 s for 12,500 items, 3 s for 25,000 and 24 s for 50,000.

**3. Some lines that the HTTP client won't send aren't refused as bad.** The list is `/ok` and then
`/a/%252e%252e/b`. It's the same with `/a/%2500` or `/a%25c0`, which a list from an access log may have.

- Right: exit code 2, naming line 2, with nothing sent. NOTES.md says that a line is bad if the client
  won't send it, and that's what `/a/%2e%2e/b` gets.
- Seen: `/ok` is sent, and the exit code is 3. Line 2 is put down to both servers as unanswered, with
  advice that's meant for a programmer: "Pass a name that a user chose through web.path_safe".

### Gaps for the owner to decide

README.md or NOTES.md allows each of these. The first group ends in exit code 0.

- **One odd old answer excuses an empty new one.** Old `{"items":[1],"total":1}`, new `{}`, old
  `{"error":"busy"}` matches, though the new answer is like neither.
- **A value that recurs by chance counts as a move, and excuses any order.** Old `[3,"Oslo","Rome",4]`,
  new `[4,"Rome","Oslo",5]`, old `[4,"Oslo","Rome",5]` matches, though the cities held steady. No rule
  can say that a list is to be paired by position.
- **With no key, an item that both old lists have can be lost.** Items named a, b, c, then x, y, z, then
  c, d, e match if each has a timestamp. With a declared key, c is reported.
- **A key that no item has is taken without a word.** A `key body by id` that's left over from before
  `id` moved leaves bug 1's answers matching.
- **If the old lists share no `id`, the ids aren't used.** Old `[{"id":1,"p":5}]`, new
  `[{"id":2,"p":999}]`, old `[{"id":2,"p":6}]` matches.
- **A header or a word is noise as a whole.** `Set-Cookie: s=1; Secure`, `s=2`, `s=3; Secure` matches,
  though `Secure` is gone. So does a wrong price in `at=10:00:01/price=5`.
- **A dropped call can match.** If the new server closes a kept-open connection without answering, the
  call is sent again, and the report doesn't say so.
- **XML with no length that both servers cut off alike matches,** as with `<a><b>1`.

These report a new server that's right:

- With `rename body.city to address.city`, old `{"city":"Oslo","address":null}` and new
  `{"address":{"city":"Oslo"}}` give "a repeated name became an object", even with
  `allow body.** null left out`. This is the open question in NOTES.md.
- Old `[3,7,100,4]`, new `[3,7,100,5]`, old `[4,7,100,5]` reports a missing 4 and an added 5, though each
  new value is one that the old server gave at that position.
- A feed with no key that moves on by one item at each call was reported in about half of the drawn
  lists of 3 or 4 items, and a sixth of those of 18. With ids, none of those was.

One crash needs input that no real user would have, so I don't count it: a `rename body.**.a` to a name
of 1,000 parts, on an answer 1,000 levels deep, ends with exit code 101 and no report. 100 parts work.
