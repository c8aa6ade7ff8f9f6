# Notes

## Open questions about the spec
None.

## Rules that must always hold
1. A difference is only dismissed if the old server disagreed with itself at that place, or the user
   said to ignore it or to allow it.
2. No item of a list is dropped or merged. Two copies never pass for one, whatever is allowed.
3. A request that either server failed to answer never counts as a match, whatever the rules say, and
   nor does a body that's known to be cut off.
4. The command only reports success if every request matched.
5. Only reads are sent, each to the old server, then the new, then the old again.
6. Every real difference is counted in one group, and the group shows its smallest example.
7. In a body that isn't JSON, a word that varies never excuses a change to a word that held steady.
8. A new answer that equals either old answer, with its declared renames, matches.
9. Outside a replaced item, a value that was seen only once excuses only itself.
10. If a field's values only change places among items with no key, no other value passes there, apart
    from one that an `allow` lets through.
11. An `allow` lets through only the change that it names, where it says. Any other change to a value
    that held steady is still reported.
12. A field that's been renamed or moved into an object is checked as closely as one that stayed, and
    if it's the `id`, it pairs items just as well.
13. If one old list or text is the other with items or lines added, the new one has to keep all of the
    shorter one's, in order, apart from what the user's rules excuse.

## Other rules
These are the rules that neither SPEC.md nor README.md gives.

### Requests and answers
- An empty list of requests is an error, and so is any bad line. Nothing is sent in either case. A line
  is bad if its path has a `..` segment or `%00`, or if it has a `"` or `<` anywhere.
- Redirects are compared and not followed. oldnew doesn't retry a failed call.
- A body with no Content-Length and no chunks is no answer if the connection was reset. Otherwise, unless
  it's compressed, the first of these that applies decides. A byte-order mark makes no difference, and
  nor does https, with or without close_notify.
  1. It's an answer if it's whole JSON, or has lines that aren't blank and each of those is whole JSON.
  2. It's no answer if it's labeled as JSON, begins with `{`, or is a JSON list that's still open.
  3. Any other is an answer.
- Connection, Keep-Alive and Transfer-Encoding aren't compared, and Content-Length only for a HEAD.
  Nor are trailers, or a byte-order mark before labeled JSON. `Date` is compared like any header.
- A body is JSON if it parses, and is labeled so or begins with `{` or `[`. JSON over 1,000 levels
  deep, or with half a surrogate pair in a name, is compared as plain text. A body is binary if it has a
  zero byte, or its Content-Encoding says that it's compressed. An empty body is one that's left out.
- Numbers are compared by exact value, so 1 is 1.0 and nothing is rounded. The order of an object's
  members doesn't matter. A repeated name or header keeps all its values, in order, at a path such as
  `headers.link[]`.

### Noise
- A field that varied in one request, or in one item of a list, excuses nothing in another.
- If the old values are of two kinds, the new one is compared with that of its own kind, as if it had
  held steady. This goes for headers and whole bodies too. But if the old bodies are two of JSON, text and
  binary, a new one that equals neither is one difference, at `body`, shown beside the old one of its form.
- A status that varies excuses only the two statuses that were seen. Unless it's ignored, the new body is
  then compared only with the body that came with its own status.
- Where a word of a line is noise, the new line needs some word in its place.

### The report
- If the status really differs, that's the only difference reported for the request.
- A cause is a place and a kind of change. The place leaves out list positions, keys, and names that
  are numbers or UUIDs. Groups that touch the most requests come first.
- The smallest example is from the request whose two bodies, old and new, have the fewest bytes. Then
  it's the one with the shortest values, and then the earliest line.
- A line that has changed is one difference, however many of its words did. The text report cuts a long
  value to the part around its first difference, which in a line is the first that isn't noise.
- A line is of one kind, UTF-8 or not. In both reports, bytes that aren't are written as in `\xe9`.
- The example for "another order" lists the items by their keys, and shows them whole if they have none or
  share one. A list whose items only come or go isn't listed as noise for its order.
- A new list is "longer than both old ones", or `longer` in JSON, if an item is one too many and an old
  list has its key. That old item is shown. But the item is "more copies" if all three lists have its key
  and the new one has it most often. If the list would be too long only with an item that it lacks, just
  that lack is reported.
- An allowed place counts the requests in which a new value passed there only because of an `allow`. It
  comes after the noise, and is `allowed` in JSON. A difference that remains shows its values unconverted.

### Lists
- A field that's been renamed to `id` pairs the items before the old server's own `id` does. If it can't,
  the old `id` still may, and whatever the items have at that one's new place is taken for it.
- The keys 7 and "7" are paired, so that the change of type is what's reported.
- Items that share a key, or lack the declared one, are paired by the guess. That looks at fields at any
  depth, the cells of a row and the words of a line.
- If the old server replaces an item, the new list has to have an item for it. It may have both the
  dropped item and the added one, if that makes it no longer than an old list. But in a list with no key,
  one of the two may still be reported, as added or as an extra copy.
- The check across all the items is for each field that names alone reach, in a JSON list with no key or
  with one that two items of an old list share. It applies if both old lists have the same single values
  there, each as many times, and nothing else in the list is reported. The field is then one difference,
  which shows a value that was lost and one that was gained, where there is one.
- Under the second rule of order, an item that each old list has just once, and that didn't move, is a
  landmark, and nothing may pass it. What both old lists have between two landmarks keeps its order, if
  they both have it in one. Old items are copies if they're equal, and one that has no equal in the other
  old list is a copy of those that it could be paired with.

### `ignore`, `rename` and `key`
- An ignored field is taken out first, so it can't serve as a key, and no `allow` applies to it.
- If two renames, two keys or two `within`s apply to one place, the last wins. Other allows add up.
- An object's renames all happen at once, and no field is renamed twice.
- A new name's parts start from the object that held the field. Several fields may go into one object,
  beside those that it has, even if it was itself renamed or moved there.
- The objects on a moved field's way are made just if the old answer has the field, even if it's ignored
  or is a null that may be left out. So the new answer needs them, though they may be empty. Such an
  object never takes the place of a null, even one that may be left out.
- A new name with an empty part, `[]`, `*` or `**` is a bad line. But in quotes, `""`, `"*"` and
  `"address.city"` are each one name.

### `allow`
- It applies in JSON and in headers, and also to a value that was seen only once. A rule that allows a
  change to the status is a bad line.
- If the two old values differ only as allowed, they held steady, and the new one has to pass against one
  of them. That goes for a replaced item's values too, even its key. If they differ by more, that's noise.
- The amount of a `within` is digits, with an optional fraction.
- A time is a real date and time as `YYYY-MM-DD`, `T` or a space, `hh:mm:ss`, an optional fraction of any
  length, and `Z`, `+hh:mm` or `-hh:mm`. The `T` and `Z` are capitals, the offset is under 24 hours, and
  leap seconds aren't times. Two times pass only if they're exactly the same instant.
- `null left out` is for a field within the body, and never for an item of a list.
- An address is as it was given, less any final `/`. It doesn't count where `.`, `-`, `_`, `:`, or a letter
  or digit of any script follows it. Two old strings held steady if either is the other with its address
  changed.
- Keys that pass are paired, as a null one is with one that's left out. But `within` never pairs two
  different keys.
- In an unordered or shuffled list of single values, and in the check across all the items, values pass if
  each can be given a partner of its own. Only those that are left over are reported.
- A value that's left over and is close to an old one is an extra copy, and can't stand for a value
  that the old server replaced. Close means within the amount, or joined by such steps in that list.
- Old numbers that are close but not equal only show that a list is shuffled if every value of one
  old list has a partner in the other. Otherwise they may be close by chance.
