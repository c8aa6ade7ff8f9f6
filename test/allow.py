#!/usr/bin/env python3
"""Runs $PROGRAM with `allow` rules against two real servers, on large answers and odd numbers."""
from datetime import datetime, timedelta, timezone

from harness import Servers, run, unlabeled

ITEMS = 200_000
RULES = """
allow body.** within 0.01
allow body.** same time
allow body.** null left out
allow body.** own address
on /orders
key body by placed, link
on /counted
unordered body
"""

servers = Servers()
OLD, NEW = servers.old.url, servers.new.url


def compare(path, *bodies):
    servers.serve({path: map(unlabeled, bodies)})
    return run(OLD + "/", NEW, [path], rules=RULES)


def found(done):
    """Returns the groups, and the places that were allowed."""
    assert done.report["unanswered"] == 0, done
    return done.causes(), list(done.report["allowed"])


def order(n, is_new):
    placed = datetime(2026, 3, 1, tzinfo=timezone.utc) + timedelta(minutes=n)
    if is_new:
        local = placed.astimezone(timezone(timedelta(hours=-1)))
        return {"placed": str(local), "link": "%s/%d" % (NEW, n), "total": round(n * 1.1, 2)}
    return {"placed": placed.isoformat(), "link": "%s/%d" % (OLD, n), "total": n * 1.1, "coupon": None}


was, now = ([order(n, is_new) for n in range(ITEMS)] for is_new in [False, True])
for n in range(17):
    now[n * 1000]["total"] += 0.02
assert found(compare("/orders", was, now, was)) == (
    [("body[].total", "other_value", 17)],
    ["body[].coupon", "body[].link", "body[].placed", "body[].total"],
)

# Nearly every value has its equal in the other list, and has to give it up.
for cents in [range(ITEMS), [n % 3 for n in range(ITEMS)]]:
    was, now = [n / 100 for n in cents], [(n + 1) / 100 for n in cents]
    assert found(compare("/counted", was, now[::-1], was)) == ([], ["body[]"])


def ranking(prices):
    return [{"rank": rank, "price": price} for rank, price in enumerate(prices)]


was, now = list(range(ITEMS)), [-1] + [n + 0.001 for n in range(1, ITEMS)]
assert found(compare("/ranking", ranking(was), ranking(now[1:] + now[:1]), ranking(was[2:] + was[:2]))) == (
    [("body[].price", "other_value", 1)],
    ["body[].price"],
)


def stocks(turn, is_new):
    """The items have no key, and each has a null under a name of its own."""
    count = 100_000
    return [{"n": n, "at": turn * count + n, "stock": {} if is_new else {n: None}} for n in range(count)]


done = compare("/stocks", stocks(0, False), stocks(1, True), stocks(2, False))
assert found(done) == ([], ["body[].stock.*"])
assert done.cpu_seconds < 15, "nulls under many names took %.0f s" % done.cpu_seconds

# No number is written out in full, and a long one takes no longer than it does to read.
was = "[1e999999999999999999999,1e-999999999999999999999,0.%s]" % ("3" * 5_000_000)
now = "[2e999999999999999999999,0.01,0.34%s]" % ("3" * 4_999_998)
assert found(compare("/odd", was, now, was)) == ([("body[]", "other_value", 1)], ["body[]"])

was, now, later = ('{"a":[' * 500 + number + "]}" * 500 for number in ["1", "1.011", "1.001"])
assert found(compare("/deep", was, now, later)) == ([], ["body" + ".a[]" * 500])
