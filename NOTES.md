# Notes

## Open questions about the spec
- **Is an error status an answer?** A 5xx, a 408 and a 429 count as failing to answer, so two
  servers that are both down or both throttled never match. Any other status is an answer.
- **How far does "there" reach?** Only to the same place in the same request. A field that varied in
  one request, or in one item of a list, excuses nothing in another.
- **What is "smallest"?** The example from the request whose two bodies, old and new, have the fewest
  bytes, since that's the easiest to rerun and read. Then the shortest values, then the earliest line.
- **What is a read?** GET and HEAD. A search sent by POST is refused, since nothing shows that it's
  safe to send three times.

## Rules that must always hold
1. A difference is only dismissed if the old server disagreed with itself at that place, or I said
   to ignore it.
2. No item of a list is dropped or merged: two copies never pass for one.
3. A request that either server failed to answer never counts as a match.
4. The command only reports success if every request matched.
5. Only reads are sent, each to the old server, then the new, then the old again.
6. Every real difference is counted in one group, and the group shows its smallest example.
