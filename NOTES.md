# Notes

## Open questions about the spec
None.

## Rules that must always hold
1. A difference is only dismissed if the old server disagreed with itself at that place, or the user
   said to ignore it or to allow it.
2. No item of a list is dropped or merged. Two copies never pass for one, whatever is allowed.
3. A request that either server failed to answer never counts as a match, whatever the rules say, and
   nor does a body that's known to be cut off.
4. The command only reports success if every request matched.
5. Only reads are sent, each to the old server, then the new, then the old again.
6. Every real difference is counted in one group, and the group shows its smallest example.
7. In a body that isn't JSON, a word that varies never excuses a change to a word that held steady.
8. A new answer that equals either old answer, with its declared renames, matches.
9. Outside a replaced item, a value that was seen only once excuses only itself.
10. If a field's values only change places among items with no key, no other value passes there, apart
    from one that an `allow` lets through.
11. An `allow` lets through only the change that it names, where it says. Any other change to a value
    that held steady is still reported.
12. A field that's been renamed or moved into an object is checked as closely as one that stayed, and
    if it's the `id`, it pairs items just as well.
13. If one old list or text is the other with items or lines added, the new one has to keep all of the
    shorter one's, in order, apart from what the user's rules excuse.

## Other rules
- Noise reaches only the same place in the same request. A field that varied in one request, or in one
  item of a list, excuses nothing in another.
- Noise excuses another value, but not another kind: a timestamp that's dropped, or is now a number,
  is reported. A status that varies excuses only the two statuses that were seen.
- If the status really differs, that's the only difference reported for the request.
- A cause is a place and a kind of change. The place leaves out list positions, keys, and names that
  are numbers or UUIDs. Groups that touch the most requests come first.
- The smallest example is from the request whose two bodies, old and new, have the fewest bytes. Then
  it's the one with the shortest values, and then the earliest line.
- Numbers are compared by exact value, so 1 is 1.0 and nothing is rounded. The order of an object's
  members doesn't matter. A repeated name or header keeps all its values, in order.
- Connection, Keep-Alive and Transfer-Encoding aren't compared, and Content-Length only for a HEAD.
  Nor are trailers, or a byte-order mark before labeled JSON. `Date` is compared like any header.
- A body over 1 GiB is no answer.
- A body is JSON if it parses, and is labeled so or begins with `{` or `[`. JSON over 1,000 levels
  deep, or with half a surrogate pair in a name, is compared as plain text.
- A line is of one kind, UTF-8 or not. In both reports, bytes that aren't are written as in `\xe9`.
- An empty body is one that's left out. If the old bodies are two of JSON, text and binary, a new one
  that equals neither is one difference, at `body`, and is shown beside the old one of its form.
- Items that are paired by key still have to be in the same order. If the old server shuffles a
  stretch of a list, that excuses moves within that stretch only. An item that only one old answer
  has keeps its place in that one. A list whose items only come or go isn't listed as noise for its order.
- Old items look alike if they're equal. One that has no equal in the other old list is like those that
  it could be paired with.
- If the old server replaces an item between its two answers, the new one has to have an item for it.
  It may have both the dropped item and the added one, if that makes it no longer than an old list.
  But in a list with no key, one of the two may still be reported, as added or as an extra copy.
- A new list can't be longer than both old ones, even if an old list had each of its items. An extra
  item is "more copies" if all three lists have its key and the new one has it most often. If the list
  would be too long only with an item that it lacks, just that lack is reported.
- An `id` only pairs items if the old lists share one. So a feed that has moved on entirely needs a
  declared key, or its items count as replaced and their values as noise.
- If a field that's been renamed to `id` can't pair the items, the old server's own `id` still may.
  Whatever the items have at that one's new place is taken for it.
- The keys 7 and "7" are paired, so that the change of type is what's reported.
- Items that share a key, or lack the declared one, are paired by what holds steady in them. If any two
  in an old list share one, the whole list counts as having no key when values that move are checked.
- An ignored field is taken out first, so it can't serve as a key.
- If two renames or two keys apply to one place, the last wins.
- A field may go into an object that was itself renamed or moved there. But the object that's made for
  it never takes the place of a null, even one that may be left out: both are reported.
- The objects on a moved field's way are made even if the field is ignored, or is a null that may be
  left out. So the new answer needs them, though they may be empty.
- In a new name, `""` is the empty name and not an empty part, as `"*"` is a name and not a wildcard.
- A time's `T` and `Z` are capitals, and its offset is under 24 hours.
- After an address, a letter or a digit of any script makes it part of a longer one. Two old strings
  held steady if either is the other with its address changed.
- With `null left out`, a key that's null pairs with one that's left out.
- A value that's left over and is close to an old one is an extra copy, and can't stand for a value
  that the old server replaced. Close means within the amount, or joined by such steps in that list.
- Old numbers that are close but not equal only show that a list is shuffled if every value of one
  old list has a partner in the other. Otherwise they may be close by chance.
- If the old server replaces an item, what differs between the two only as allowed held steady, even
  if that's the key.
- A read is a GET or a HEAD. A search that's sent by POST is refused.
- Redirects are compared and not followed. A failed call isn't retried, except that the HTTP client
  resends one that was lost on a connection that it had kept open.
- An empty list of requests is an error, and so is any bad line. Nothing is sent in either case. A line
  is bad if its path has `..` or `%00`, or if it has a `"` or `<` anywhere. Not every line that the HTTP
  client won't send is caught this way: `/a/%2500` is counted as unanswered.
