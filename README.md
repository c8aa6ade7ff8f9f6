# oldnew

Before you switch to a rewritten service, oldnew shows whether it answers like the old one. It sends
each read to the old server, then the new, then the old again, and compares the status, the headers
and the body. Where the old server disagrees with itself, as with a timestamp, that's noise. Every
other difference is grouped by its cause, with its smallest example.

## Try it

The demo starts a bookshop and its careless rewrite, which stop after ten minutes. The build writes
tmp/main, and a TLS helper that has to stay beside it.

    stet build
    python3 demo/servers.py &
    sleep 1
    tmp/main --old http://127.0.0.1:8001 --new http://127.0.0.1:8002 --rules demo/rules.txt demo/requests.txt

```
4 requests: 1 matched, 2 differed, 1 unanswered
Matched: 1 with status 200

Differences, by cause

1. body.book.price: a number became a string
   2 times in 2 requests
   smallest: GET /books/2 (line 3)
   at:  body.book.price
   old: 8
   new: "8"

2. body.book.tags[]: the new answer has fewer copies of an item
   1 time in 1 request
   smallest: GET /books/1 (line 2)
   at:  body.book.tags[2]
   old: "novel"
   new: (nothing)

Unanswered
  new server: status 500
    1 request, first GET /books/99 (line 4)

Noise, where the old server disagreed with itself
  body.trace, in 3 requests
```

## Run it on your own servers

Give it a file of requests, or `-` for standard input. Each line is `GET /path?query`, `HEAD /path` or
just `/path`. There and in the rules, a line that begins with `#` is a comment.

| Option | Meaning |
|-|-|
| `--old URL`, `--new URL` | These are the two servers. A request's path is added to any path that's here. |
| `--rules FILE` | Read the rules from this file. |
| `-H "Name: value"` | Send this header with every request. It can't be Host, Cookie or Authorization. |
| `--jobs N` | Work on this many requests at once. The default is 1. |
| `--timeout 30s` | Give each call this long. The default is 10s. |
| `--json` | Print the report as JSON, with whole values and the lines of all the requests in each group. |

If `OLD_TOKEN` or `NEW_TOKEN` is set, it's sent to that server as a bearer token. The server has to
use https or be on this machine.

The exit code is 0 if every request matched, 1 if any differed, 3 if none differed but some went
unanswered, and 2 if the options or files are wrong or the report couldn't be written. Read the
[limits](#limits) before you rely on a 0.

## Tell it what you meant to change

The rules file has one rule on each line.

| Rule | Meaning |
|-|-|
| `ignore headers.server` | Leave this out, with all that's inside it. |
| `rename body.users[].mail to email` | The new server has to call this field `email`. |
| `rename body.users[].city to address.city` | It has to turn `{"city":"Oslo"}` into `{"address":{"city":"Oslo"}}`. |
| `key body.items by sku, shop.id` | Pair this list's items by these fields. |
| `unordered body.items` | This list's order doesn't matter, though its duplicates still do. |
| `allow body.total within 0.005` | Two JSON numbers here may differ by this much. |
| `allow body.placed same time` | A time may be written another way, as `2026-03-01 11:00:00+01:00` for `2026-03-01T10:00:00Z`. |
| `allow body.** null left out` | A field may be null on one side and absent on the other. |
| `allow headers.location own address` | A string may have the `--new` address everywhere that it had the `--old` one. |
| `on /books/*` | The rules below, up to the next `on`, are only for these requests. `/**` is all of them. |

A path begins with `status`, `headers` or `body`. In it, `[]` is any item of a list, `.*` is any name
and `.**` is any depth. An odd name goes in quotes, as in `body."a.b"`. Paths use the new server's
names, as the report does, so you can copy a group's heading into a rule. The one exception is the last
name of the field that a `rename` is about.

An `allow` reaches just the places that its path names, so `body.prices` doesn't reach `body.prices[]`.
Any other change there is still reported. Both reports list the places where a change was allowed.

## How answers are compared

The examples from here on give the three answers in the order old, new, old again.

Noise excuses another value of the same kind, at that place alone. So `{"t":1}`, `{"t":2}`, `{"t":3}`
match, but they wouldn't if the new `t` were missing or were a string. A value that only one old answer
has can't show that it varies, so the new one has to equal it or be left out. So `{"t":1}`, `{"t":2}`,
`{}` differ.

### Which items of a list belong together

Items are paired by the `key` that you declare. With none, they're paired by `id` if they all have one,
even if it's been renamed or moved. Otherwise they're paired by position, unless the list is unordered
or the old server moves its items about. Then oldnew guesses from what holds steady in the items.
**Declare a key for such a list if you can.**

With the ids `1 2`, `2 3`, `2 3`, the old server has replaced item 1. The new item 3 is compared with the
old item 3 alone. With `1 2`, `2 9`, `2 3`, item 9 stands for the replaced one, and whatever differs
between items 1 and 3 is noise. A new list can't be shorter than both old ones, or longer than both.

A wrong guess could hide a change, so in a list with no key, each field is also checked across all the
items. If a ranking's prices are `5 6`, `99 6`, `6 5`, the old server only moved them, and so the 99 is
reported at `body[].price`.

### The order of a list

Unless a list is `unordered`, four rules hold, and a list that breaks one is in "another order". Each
letter here is an item with that `id`.

| Rule | These match | These differ |
|-|-|-|
| 1. Items may move only within a stretch that the old server shuffles. | `a b c d`, `c b a d`, `b c a d` | `a b c d`, `a b d c`, `b c a d` |
| 2. A copy that comes or goes is no shuffle. Unless the old lists have just the same items, only an item that each has just once can show a move. | `a b x`, `x a b x`, `x a b x` | `a b x`, `b a x`, `x a b x` |
| 3. An item that only one old list has keeps its place in that list. | `a b`, `a b c`, `a b c d` | `a b`, `c a b`, `a b c d` |
| 4. An item that stands for a replaced one takes that one's place. | `a x`, `a y`, `a z` | `a x`, `y a`, `a z` |

So if one old list is the other with items added, the new one has to keep all of the shorter one's, in
order. The report shows the old answer whose order was broken, or the first if both were.

### Bodies that aren't JSON

XML, HTML, CSV and JSON that can't be read are compared line by line, and the lines are paired like the
items of a list with no key. Words are divided by spaces, tabs and the marks `< > " ' , ; & | { } [ ] ( )`.
If two old lines differ only in some words, just those words are noise. So `at 1 price 5`,
`at 2 price 6`, `at 3 price 5` differ. If they differ in any other way, the new line has to equal one of
them. A binary or compressed body isn't unpacked, and has to equal one of the two old ones.

NOTES.md has the finer rules for all of this.

## Limits

### A wrong server can match

- **A rule that applies to nothing gets no warning.** With the misspelled `rename body.mial to email`, a
  new server that still says `mail` matches.
- **A header, a JSON string or a word is noise as a whole.** The cookies `s=1; Secure`, `s=2`,
  `s=3; Secure` match. `=`, `:`, `/` and a carriage return don't divide words, so in
  `at=10:00:01/price=5` the timestamp hides the price.
- **One odd old answer excuses what it leaves out.** `{"total":1}`, `{}`, `{"error":"busy"}` match.
- **With no key, pairing is a guess,** and a wrong pair can make a steady value look as if it varied,
  above all if the items are numbered by their rank. The check across all the items doesn't notice
  values that went to the wrong items, or look into a row or a list inside an item. One value that
  really varies turns it off for that field.
- **Ids aren't used if one item has none, or if the old lists share none.** So a wrong value can pass in
  a feed that has moved on entirely, until you declare `key … by id`.
- **An item that moves excuses every move that it passes over,** so the old lists `a b x` and `x a b`
  excuse any order. What goes from one place and comes at another is taken for a move if it's the only
  one like it, or if nothing else came or went. That may be a price that a dropped record and an added
  one happen to share.
- **Text with no length can be cut off unseen.** XML that both servers cut off alike can match, and so
  can NDJSON that's cut off at the end of a line. Bytes past a Content-Length that's too short are
  never seen.
- **A dropped call can go unseen.** If it's lost on a connection that had been kept open, the HTTP client
  sends it again, and only that try counts.

### A right server can be reported

- The old server's two answers are only two samples, so a value that varies seldom can be reported. So
  is a timestamp inside something that only one old answer has, until you `ignore` it.
- In text, only a word that differed between the old answers is noise, which in `Jan 6 10:00:01` is the
  time alone. Text that varies in its number of words is reported, and so is a binary body with a
  timestamp inside. `ignore body` quiets that, but for the whole body.
- If the old server adds a record to a text that ends with a timestamp's line, a right server is often
  reported. The same goes for a text with a timestamp in each record.
- Copies that really move while something else comes or goes, even a timestamp's line, excuse no other
  move. They may be reported until you declare the list `unordered`.
- If items have no key or share one, a wrong guess can report an item that's right, or that differs only
  as allowed. Lines can't have a key, so those that move and also vary need a steady word near their
  start that says which line is which.
- Under `within`, a number that the old server adds close to another may be reported as another order.
- A `rename` can't move a field out of an object or into a list, and can't move a header at all. If the
  new place is taken, or a name on the way has a value that isn't an object, even null, both values are
  reported as a repeated name.

### Some requests can't be compared

- Only GET and HEAD are sent, so a search that needs POST is refused.
- A path such as `/a/%2500` passes the check of the list, but the HTTP client won't send it. It's counted
  as unanswered.
- A compressed body with no length can't be checked for being whole, so it's no answer. Nor is a body
  over 1 GiB.
- Each job holds its answers in memory. Answers of 14 MB each need about 900 MB, and those of 24 MB with
  every kind of `allow` need about 1.3 GB.

## What is proved, and what is only tested

The proofs start from the list of requests, the rules for each, and the answers as they've been read.
They end at the tally and the exit code. src/agreement.stet says exactly what it means for answers to
agree. A single value is one that isn't an object or a list.

This is proved of a match:
- A request only matches if its three answers agree, all the way down. Nothing is missing from a place
  where both old answers have it, apart from a null that may be left out.
- A single value that held steady is in the new answer too, however much varies around it. It's at its
  new path if it was renamed or moved, and has changed only as an `allow` for that very place says. A
  single value in the new answer is one that the old server gave there, unless it gave two others of
  that kind or an `allow` lets it through. Neither covers a value that's ignored, is inside a list or is
  under a repeated name.
- If only one old value is of the new one's kind, or only one old body came with its status, the new one
  agrees with that one as if it had held steady.
- A new answer that equals either old one matches, once the rules have been applied to all three. With
  no rules and a steady old server, no other answer does.
- An `allow` is only used where its path says, for the kind of value that it names, and the last `within`
  wins. An `ignore` takes out just what its path covers. A `rename` changes just that field's name or
  place, in the old answers alone, and makes only the objects on its way. It loses no value if the place
  is taken or the way is blocked.

This is proved of lists and lines:
- Pairing drops no item and uses none twice, and equal lists are paired item for item. In a match, each
  new item agrees with the old items that it's paired with, or with one of them taken as steady.
- A new list's length is within the two old lengths. If the old lists are equal, the new one keeps their
  order unless it's `unordered`, and has as many copies of each single value or line unless an `allow` is
  for its items. If they differ, items that are paired across all three move only within a stretch that
  the old server shuffles.
- Of three lines that are paired, a new one that equals neither old one passes only if those differ in
  words alone, and it keeps every mark and every word that held steady. Nothing but an old one passes for
  a binary body, or for a line that only one old answer has.

**If anything in a list differs between the old answers, even one timestamp, which of its items belong
together is only tested.** What's proved of its order and its items holds only if they were paired
rightly, and the same goes for lines.

This is proved of a run:
- Only GET and HEAD are ever sent. Each request goes to the old server, the new one and the old one
  again, and each reply is used as that call's.
- A call that's refused, lost, late or reported as cut off is no answer, and nor is a 5xx, a 408 or a
  429. A request with such a call is counted as unanswered, and never as matched. Any other response
  that's known to be whole is an answer. If the HTTP client sends a call again, this is about that try.
- Each request is added to the tally once. The exit code of a run is 0 only if the tally shows that some
  request matched, and none differed or went unanswered.
- Each difference that's found is counted once, in the group for its cause, unless the status differs and
  stands for them all. The group names the request, and shows the smallest example that it was given.

That an object's members are sorted, with no name twice, is checked whenever one is made.

Everything else is only tested, and that includes:
- reading the options, the requests, the rules and the answers, picking a request's rules by `on`, telling
  JSON, text and binary apart, and noticing that a body with no length was cut off
- pairing by `key`, by `id` or by a guess, comparing an item with the one old item that has its key, the
  check across all the items, and the order of items that come or go
- whether two numbers are close enough, two times are the same or an address was changed, giving values
  their partners under an `allow`, and that an allowed change or a third noisy value does pass
- that every difference is found and not just one, with its cause, its path and its values, the noisy and
  allowed places, that the tally keeps what was added, and both reports
- the addresses that are called, and that one job's work doesn't hold up another's calls

`stet prove` checks the proofs, and `stet test --scripts` runs the tests. They compare the program with slow
models on generated answers, run it against simulated servers that fail, and run it against real ones
over http and https, with lists of up to 200,000 items. They need Python 3 and `openssl`.
