# oldnew

Before you switch to a rewritten service, oldnew shows whether it answers like the old one. It sends
each read to the old server, then the new, then the old again. Where the old server disagrees with
itself, that's noise. Every other difference is grouped by its cause, with its smallest example.

## Try it

Build it with `stet build`, which writes tmp/main, and the TLS helper that has to stay beside it.
The demo starts a bookshop and its careless rewrite.

    python3 demo/servers.py &
    sleep 1
    tmp/main --old http://127.0.0.1:8001 --new http://127.0.0.1:8002 --rules demo/rules.txt demo/requests.txt

```
4 requests: 1 matched, 2 differed, 1 unanswered
Matched: 1 with status 200

Differences, by cause

1. body.book.price: a number became a string
   2 times in 2 requests
   smallest: GET /books/2 (line 3)
   at:  body.book.price
   old: 8
   new: "8"

2. body.book.tags[]: the new answer has fewer copies of an item
   1 time in 1 request
   smallest: GET /books/1 (line 2)
   at:  body.book.tags[2]
   old: "novel"
   new: (nothing)

Unanswered
  new server: status 500
    1 request, first GET /books/99 (line 4)

Noise, where the old server disagreed with itself
  body.trace, in 3 requests
```

## Running it

The list of requests is a file, or `-` for standard input. Each line is `GET /path?query`,
`HEAD /path` or just `/path`. There and in the rules, a line that begins with `#` is a comment.

| Option | Meaning |
|-|-|
| `--old URL`, `--new URL` | The two servers. A request's path is added to any path that's here |
| `--rules FILE` | The rules, as below |
| `-H "Name: value"` | A header for every request, which can't be Host, Cookie or Authorization |
| `--jobs N` | How many requests to work on at once, 1 by default. Each needs memory for its answers |
| `--timeout 30s` | The time limit for each call, 10s by default |
| `--json` | The report as JSON, with whole values and the lines of all the requests in each group |

If `OLD_TOKEN` or `NEW_TOKEN` is set, it's sent to that server as a bearer token. The server has to
use https or be on this machine.

The exit code is 0 if every request matched, 1 if any differed, 3 if none differed but some went
unanswered, and 2 if the options or files are wrong or the report couldn't be written.

## Rules

The status, the headers and the body are all compared. A path begins with `status`, `headers` or
`body`. `[]` is any item of a list, `.*` any name and `.**` any depth, and an odd name goes in
quotes, as in `body."a.b"`. Paths use the new server's names, as the report does, so you can copy a
group's heading into a rule. The one exception is the last name of the field that a `rename` is about.

| Rule | Meaning |
|-|-|
| `ignore headers.server` | Leave this out, with all that's inside it |
| `rename body.users[].mail to email` | The new server has to call this field `email` |
| `rename body.users[].city to address.city` | It has to have moved this field into an object. See below |
| `key body.items by sku, shop.id` | Pair this list's items by these fields |
| `unordered body.items` | This list's order doesn't matter, though its duplicates still do |
| `allow body.total within 0.005` | Let this change through, and still report any other. See below |
| `on /books/*` | The rules below, up to the next `on`, are only for these requests. `/**` is all |

With no `key`, items are paired by `id` if they all have one. An `id` that's been renamed or moved
pairs them just the same, though another field that's been renamed to `id` comes first.

Otherwise they're paired by position. But if the list is unordered, or the old server moves its items
about, they're paired by what holds steady in them: fields at any depth, the cells of a row, or the
words of a line. That's a guess, and a wrong pair can report an item that's right, or make a steady
value look as if it varied. So declare a key for such a list if you can, above all if its items are
numbered by their rank.

One check needs no pairing. It's for a JSON list whose items aren't told apart by `id` or a declared
key, and for each field of those items, at any depth that names alone reach. If both old lists have
the same single values in that field, each as many times, in whichever items, the new list has to
have just those too. If it doesn't, and nothing else in the list is reported, the field is one
difference, at a path such as `body[].price`, which shows a value that was lost and one that was
gained, where there is one. It has limits: the new server can still give those values to the wrong
items, one value that really varies turns the check off for its field, and it doesn't look into a
row or a list inside an item.

A list's order counts, except within a stretch that the old server shuffles. An item that moves
excuses every move that it passes over, so **one item that moves from end to end excuses any order**.

Items or lines that only come or go excuse no move. But where some look alike, two answers can't show
whether a copy moved, or one went and another came. So there's one rule: **unless the old lists have
just the same items, only an item that each has just once can show a move.** Those that didn't move are
landmarks, and nothing may pass one. What both old lists have between two landmarks has to keep its
order, if they both have it in one. So if one old list is the other with items added, the new one has
to keep all of the shorter one's, in order. The rule's limit cuts both ways:

- **What goes from one place and comes at another is taken for a move** if it's the only one like it, or
  if nothing else came or went. So `a b x` and then `x a b` excuse any order, and so may a dropped
  record and an added one that share a price which no other has.
- Copies that really move past a landmark while something else comes or goes, even a timestamp's line,
  excuse no other move. So a right server may be reported until you declare the list `unordered`.

The example for "another order" shows the old answer whose order was broken, or the first if both
were. It lists the items by their keys, and shows them whole if they have none or share one. If an
item is one too many, and an old list has its key, the report shows that old item and says that the new
list is longer than both old ones. In `--json`, that change is `longer`.

## Fields that have moved into an object

A new name may be several names joined by dots. They start from the object that held the field.

    rename body.users[].city to address.city
    rename body.price to price.amount
    allow body.price.amount within 0.01

With these, `{"users":[{"city":"Oslo"}],"price":5}` has to become
`{"users":[{"address":{"city":"Oslo"}}],"price":{"amount":5}}`. The report and the other rules know a
field by its new path. An odd name goes in quotes, so `"address.city"` is one name.

- The objects on the way are made if the old answer has the field, and not otherwise. Several fields
  may go into one object, beside those that it already has.
- An object's renames all happen at once, and no field is renamed twice.
- If the new place is taken, or a name on the way has a value that isn't an object, even null, both
  values are kept and reported as a repeated name.
- **A field can't be moved out of an object.** Nor can it go into a list, and a header can't move at
  all. A new name with an empty part, `[]`, `*` or `**` is a bad line.

## Changes that were meant

`allow PATH CHANGE` lets one kind of change through, in JSON and in headers, at just the places that
its path names. So `body.prices` doesn't reach `body.prices[]`, and a header that's sent twice is at
a path such as `headers.link[]`. No change to the status can be allowed.

| CHANGE | What passes |
|-|-|
| `within 0.005` | Two JSON numbers that differ by at most this much, by exact value. The amount is digits, with an optional fraction |
| `same time` | Two strings that name exactly the same instant. A time is a real date and time as `YYYY-MM-DD`, `T` or a space, `hh:mm:ss`, an optional fraction of any length, and `Z`, `+hh:mm` or `-hh:mm`. Leap seconds aren't times |
| `null left out` | A field within the body that's null on one side and absent on the other. Never an item of a list |
| `own address` | A new string that is the old one with every `--old` address changed to the `--new` one. An address is as given, less any final `/`. It doesn't count where a letter, a digit, `.`, `-`, `_` or `:` follows it |

Several may apply to one place. Of two `within`s, the last wins, and an `ignore` comes first. A
request whose only changes are allowed matches. After the noise, both reports count for each place
the requests in which a new value passed only because of an `allow`. In `--json`, that's `allowed`.

- An `allow` also holds for a value that was seen only once. A difference that remains shows its
  values unconverted.
- If the two old values differ only as allowed, they held steady, and the new one has to pass against
  one of them. If they differ by more, that's noise.
- Keys that pass are paired, except that `within` never pairs two different keys.
- In an unordered or shuffled list of single values, and in a field whose values only move, values
  pass if each can be given a partner of its own. Only those that are left over are reported. But if
  the old server adds a number that's close to another, they may be reported as in another order.
- **In other lists with no key, pairing is still a guess, and may report an item that differs only as
  allowed,** above all by `within`. So may that of items that share a key. Declare a key if you can.

## What was seen only once

A value that only one old answer has can't show whether it varies, so it excuses only itself. A
timestamp inside it is reported until you `ignore` it.

- If one old answer has nothing at a place, or the two have different kinds there, such as an object
  and null, the new value is compared with the old one of its own kind, as if that had held steady.
  It may be left out if an old answer left it out. This goes for headers and whole bodies too.
- Where items are paired by `id` or a declared key, a new item whose key only one old list has is
  compared with that item alone, and reported under its own key. An item whose key neither has may
  stand for one that the old server replaced, and then whatever differs between those two is noise.
  If the old lists share no `id` at all, the ids are taken as made up afresh, and pair nothing until
  you declare `key … by id`.
- If the old statuses differ and aren't ignored, the new body is compared only with the body that
  came with its own status.

## Bodies that aren't JSON

XML, HTML, CSV and JSON that can't be read, say for a `NaN`, are all compared line by line, and the
lines are paired like the items of a list. A line, UTF-8 or not, is made of marks and words. Each
space, tab and `< > " ' , ; & | { } [ ] ( )` is a mark, and a word is a run of any other bytes.

- If the two old lines differ only in some words, those words alone are noise. The new line needs
  some word in each of those places, and has to be the same everywhere else.
- If they differ in any other way, or only one old answer has the line, the new answer has to agree
  with one of the two on that line.
- A body is binary if it has a zero byte, or its Content-Encoding says that it's compressed. It isn't
  unpacked. If it varies, the new one has to equal one of the two old ones.

The rule knows no format, so it has limits:
- A word is noise as a whole. `=`, `:`, `/` and a carriage return aren't marks, so in
  `at=10:00:01/price=5` the timestamp still hides the price.
- Only a word that differed between the two old answers is noise. In `Jan 6 10:00:01`, that's the time
  alone. Text that varies in its number of words, or a binary body with a timestamp inside, is
  reported even if the new server is right. `ignore body` quiets that, but for the whole body.
- Lines have no key, so those that move and also vary are paired by the guess above. It needs a steady
  word near the start of each line that says which line it is.
- A line that has changed is one difference, however many of its words did. If it's long, the text
  report shows just the part around its first difference that isn't noise. `--json` has all of it.

## Bodies with no length

If a body has no Content-Length and doesn't come in chunks, it ends when the connection closes, and
may have been cut off. If the connection was reset, it's no answer. Otherwise the first of these that
applies decides. A UTF-8 byte-order mark makes no difference, and nor does https, with or without
TLS's close_notify:

1. If its Content-Encoding says that it's compressed, it can't be checked, and is no answer.
2. If it's whole JSON, it's an answer. So is one that has lines that aren't blank, each of them whole
   JSON, whatever its Content-Type.
3. If it's labeled as JSON, begins with `{`, or is a JSON list that's still open where it ends, it's
   taken as cut off, and is no answer.
4. Any other is taken as whole.

So XML or text that's cut off alike by both servers can match, and so can NDJSON that's cut off at
the end of a line.

## How sure it is

The proofs start from the list of requests, the rules for each, and the answers as they've been read.
They end at the tally and the exit code. src/agreement.stet says exactly what "agree" means, and
src/steady.stet has what follows from it. A single value is one that isn't an object or a list.

**If anything in a list differs between the two old answers, even one timestamp, which of its items
belong together is only tested.** What's proved of that list's order, and of the values in its items,
holds only if they were paired rightly. The same goes for the lines of a body that isn't JSON.

Proved of a match:
- A request only matches if its three answers agree, all the way down. Wherever the new one equals
  neither old one, either their parts agree, or an `allow` for that place lets it pass against one of
  them, or the old ones differ there by more than is allowed and all three are of one kind. Nothing
  is missing from a place where both old ones have it, but for a null that may be left out.
- A single value that held steady is in the new answer too, however much varies around it. It's at
  its new path if it was renamed or moved, and has changed only as an `allow` for that very place says.
  And a single value in the new answer is one that the old server gave there, unless it gave two others
  of that kind or an `allow` lets it through. Neither covers a value that's ignored, is inside a list
  or is under a repeated name.
- If only one old value is of the new one's kind, or only one old body came with its status, the new
  one agrees with that one as if it had held steady.
- An `allow` is only used where its path says, for the kind of value that it names, and the last
  `within` wins. Whether two numbers are close enough, two times are the same or an address was
  changed is only tested. So is that an allowed change does pass, and the list of allowed places.
- With no rules and a steady old server, the very same answer matches, and no other does.
- A new answer that equals either old one matches, once the rules have been applied to all three.
  That a third value passes where the old server varied is only tested.
- An `ignore` takes out just what its path covers. A `rename` changes just that field's name or
  place, in the old answers alone, and makes only the objects on its way. It loses no value if the
  place is taken or the way is blocked. Reading the rules file, and picking a request's rules by
  `on`, are only tested.

Proved of lists and lines:
- Pairing drops no item and uses none twice, and equal lists are paired item for item. In a match, each
  new item agrees with the old items that it's paired with, or with one of them taken as steady.
- A new list's length is within the two old lengths, whatever is allowed. If the old lists are equal,
  and no `allow` is for their items, it has as many copies of each single value or line, even if it's
  `unordered`.
- If the old lists are equal, the new one keeps their order, unless it's `unordered`. If they differ,
  items that are paired across all three move only within a stretch that the old server shuffles. The
  order of items that come or go is only tested, and so is that they excuse no move among the rest.
- Of three lines that are paired, a new one that equals neither old one passes only if the old ones
  differ in words alone, and it keeps every mark and every word that held steady. Nothing but an old
  one passes for a binary body, or for a line that only one old answer has. Telling JSON, text and
  binary apart is only tested.

Pairing by `key` or `id`, moved or not, is only tested. So are comparing an item with the one old item
that has its key, giving values their partners under an `allow`, and the check of values that only move.

Proved of a run:
- Only GET and HEAD are ever sent. Each request goes, with its own method, to the old server, the new
  one and the old one again, and each reply is used as that call's. The addresses are only tested, and
  so is that one job's work doesn't hold up another's calls.
- A call that's refused, lost, late or reported as cut off is no answer, and nor is a 5xx, a 408 or a
  429. A request with such a call among its three is counted as unanswered, and never as matched.
  But if a call is lost on a connection that had been kept open, the HTTP client sends it again, and
  only that try counts. Any other response that's known to be whole is an answer. Noticing that a body
  with no length was cut off is only tested.
- Each request is added to the tally once, with the outcome of its own replies. The exit code is 0 only
  if the tally shows that some request matched, and none differed or went unanswered. That the tally
  keeps what was added from one request to the next is only tested. So are `--help`, and the exit code
  for a bad option.
- Each difference that's found is counted once, in the group for its cause, unless the status differs
  and stands for them all. The group names the request, and shows the smallest example that it was
  given. That every difference is found, and not just one of them, is only tested, and so are its
  cause, its path and the values that are shown.

That an object's members are sorted, with no name twice, is checked whenever one is made.

Everything else is only tested: reading the list of requests, the headers and JSON, the list of noisy
places, both reports, and whole runs against simulated servers that fail and against real ones, over
http and https. The https test needs `openssl`. Slow models check the pairing, partners, values that
move, items that are added, renames that clash, and renames, moves, ignores, allows, keys and noise
together. The largest tests have lists of 200,000 items, and take several seconds each. One of about
14 MB an answer needs about 900 MB, and one of 24 MB with every kind of `allow` about 1.3 GB.
The old server's two answers are only two samples, so a value that varies seldom can still be
reported as a difference.
