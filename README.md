# oldnew

Before you switch to a rewritten service, oldnew shows whether it answers like the old one. It sends
each read to the old server, then the new, then the old again. Where the old server disagrees with
itself, that's noise. Every other difference is grouped by its cause, with its smallest example.

## Try it

Build it with `stet build`, which writes tmp/main, and the TLS helper that has to stay beside it.
The demo starts a bookshop and its careless rewrite.

    python3 demo/servers.py &
    sleep 1
    tmp/main --old http://127.0.0.1:8001 --new http://127.0.0.1:8002 --rules demo/rules.txt demo/requests.txt

```
4 requests: 1 matched, 2 differed, 1 unanswered
Matched: 1 with status 200

Differences, by cause

1. body.book.price: a number became a string
   2 times in 2 requests
   smallest: GET /books/2 (line 3)
   at:  body.book.price
   old: 8
   new: "8"

2. body.book.tags[]: the new answer has fewer copies of an item
   1 time in 1 request
   smallest: GET /books/1 (line 2)
   at:  body.book.tags[2]
   old: "novel"
   new: (nothing)

Unanswered
  new server: status 500
    1 request, first GET /books/99 (line 4)

Noise, where the old server disagreed with itself
  body.trace, in 3 requests
```

## Running it

The list of requests is a file, or `-` for standard input. Each line is `GET /path?query`,
`HEAD /path` or just `/path`. There and in the rules, a line that begins with `#` is a comment.

| Option | Meaning |
|-|-|
| `--old URL`, `--new URL` | The two servers. A request's path is added to any path that's here |
| `--rules FILE` | The rules, as below |
| `-H "Name: value"` | A header for every request, which can't be Host, Cookie or Authorization |
| `--jobs N` | How many requests to work on at once, 1 by default |
| `--timeout 30s` | The time limit for each call, 10s by default |
| `--json` | The report as JSON, with whole values and the lines of all the requests in each group |

If `OLD_TOKEN` or `NEW_TOKEN` is set, it's sent to that server as a bearer token. The server has to
use https or be on this machine.

The exit code is 0 if every request matched, 1 if any differed, 3 if none differed but some went
unanswered, and 2 if the options or files are wrong or the report couldn't be written.

## Rules

The status, the headers and the body are all compared. A path begins with `status`, `headers` or
`body`. `[]` is any item of a list, `.*` any name and `.**` any depth, and an odd name goes in
quotes, as in `body."a.b"`. Paths use the new server's names, as the report does, so you can copy a
group's heading into a rule. The one exception is the last name of the field that a `rename` is about.

| Rule | Meaning |
|-|-|
| `ignore headers.server` | Leave this out, with all that's inside it |
| `rename body.users[].mail to email` | The new server has to call this field `email` |
| `key body.items by sku, shop.id` | Pair this list's items by these fields |
| `unordered body.items` | This list's order doesn't matter, though its duplicates still do |
| `on /books/*` | The rules below, up to the next `on`, are only for these requests. `/**` is all |

With no `key`, items are paired by `id` if they all have one, and otherwise by position. But if the
list is unordered, or the old server moves its items about, they're paired by what holds steady in
them. That's a guess, so declare a key for such a list if you can.

## Bodies that aren't JSON

XML, HTML, CSV and JSON that can't be read, say for a `NaN`, are all compared line by line, and the
lines are paired like the items of a list. A line, UTF-8 or not, is made of marks and words. Each
space, tab and `< > " ' , ; & | { } [ ] ( )` is a mark, and a word is a run of any other bytes.

- If the two old lines differ only in some words, those words alone are noise. The new line needs
  some word in each of those places, and has to be the same everywhere else.
- If they differ in any other way, or only one old answer has the line, the new answer has to agree
  with one of the two on that line.
- A body is binary if it has a zero byte, or its Content-Encoding says that it's compressed. It isn't
  unpacked. If it varies, the new one has to equal one of the two old ones.

The rule knows no format, so it has limits:
- A word is noise as a whole. `=`, `:`, `/` and a carriage return aren't marks, so in
  `at=10:00:01/price=5` the timestamp still hides the price.
- Only a word that differed between the two old answers is noise. In `Jan 6 10:00:01`, that's the time
  alone. Text that varies in its number of words, or a binary body with a timestamp inside, is
  reported even if the new server is right. `ignore body` quiets that, but for the whole body.
- If the old server moves or adds lines that also vary, they can be paired with the wrong ones. That
  can report a line that's right, or make a steady word look as if it varied.
- A line that has changed is one difference, however many of its words did. If it's long, the text
  report shows just the part around its first difference that isn't noise. `--json` has all of it.

## How sure it is

Proved:
- Of three values at one place, the new one is dismissed as noise only if the two old ones differ,
  and only if it's of the same kind as one of them. Walking the answers to find those places is only
  tested, and so are the rules file and the check of a list's order.
- Of those three values, a new one that equals either old one isn't a difference. Nothing else passes
  for a binary body, or for a line that only one old answer has. Which words of a line are noise is
  only tested, and so is telling JSON, text and binary apart.
- When lists are lined up, every item of each is in exactly one row, so no duplicate is dropped or
  merged. Which items share a row is only tested.
- A call that's refused, lost, late or reported as cut off is no answer, and nor is a 5xx, a 408 or a
  429. A request with such a call among its three is counted as unanswered, and never as matched.
- The exit code for a tally is 0 only if some request matched, and none differed or went unanswered.
  That every request gets into the tally is only tested.
- Adding a difference to its group counts it once, keeps whichever example came from the smaller
  bodies, and leaves the other groups alone. That each one is added, and how ties go, is only tested.
- Only GET and HEAD are ever sent.

Everything else is only tested: the order of the three calls, reading JSON, the reports, and whole
runs against simulated servers that fail and against real ones. The largest test has lists of 200,000
items, about 14 MB an answer, and takes several seconds and about 800 MB. The old server's two
answers are only two samples, so a value that varies seldom can still be reported as a difference.
