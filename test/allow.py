#!/usr/bin/env python3
"""Runs $PROGRAM with `allow` rules against two real servers, on large answers and odd numbers."""
import json
import os
import resource
import subprocess
import threading
from datetime import datetime, timedelta, timezone
from http.server import BaseHTTPRequestHandler, ThreadingHTTPServer

ITEMS = 200_000
RULES = """
allow body.** within 0.01
allow body.** same time
allow body.** null left out
allow body.** own address
on /orders
key body by placed, link
on /counted
unordered body
"""

bodies = []


class Handler(BaseHTTPRequestHandler):
    def do_GET(self):
        body = bodies.pop(0).encode()
        self.wfile.write(b"HTTP/1.0 200 OK\r\nContent-Length: %d\r\n\r\n" % len(body) + body)


def start_server():
    server = ThreadingHTTPServer(("127.0.0.1", 0), Handler)
    threading.Thread(target=server.serve_forever, daemon=True).start()
    return "http://127.0.0.1:%d" % server.server_port


OLD, NEW = start_server(), start_server()
with open("rules", "w") as rules:
    rules.write(RULES)


def run(path, *answers):
    """Returns the groups, and the places that were allowed."""
    bodies.extend(it if isinstance(it, str) else json.dumps(it) for it in answers)
    options = ["--old", OLD + "/", "--new", NEW, "--rules", "rules", "--timeout", "60s", "--json"]
    done = subprocess.run(
        [os.environ["PROGRAM"], *options, "-"], input=path, capture_output=True, text=True, timeout=240
    )
    report = json.loads(done.stdout)
    assert (done.returncode, done.stderr) == (1 if report["groups"] else 0, ""), done
    return [(it["place"], it["change"], it["count"]) for it in report["groups"]], list(report["allowed"])


def order(n, is_new):
    placed = datetime(2026, 3, 1, tzinfo=timezone.utc) + timedelta(minutes=n)
    if is_new:
        local = placed.astimezone(timezone(timedelta(hours=-1)))
        return {"placed": str(local), "link": "%s/%d" % (NEW, n), "total": round(n * 1.1, 2)}
    return {"placed": placed.isoformat(), "link": "%s/%d" % (OLD, n), "total": n * 1.1, "coupon": None}


was, now = ([order(n, is_new) for n in range(ITEMS)] for is_new in [False, True])
for n in range(17):
    now[n * 1000]["total"] += 0.02
assert run("/orders", was, now, was) == (
    [("body[].total", "other_value", 17)],
    ["body[].coupon", "body[].link", "body[].placed", "body[].total"],
)

# Nearly every value has its equal in the other list, and has to give it up.
for cents in [range(ITEMS), [n % 3 for n in range(ITEMS)]]:
    was, now = [n / 100 for n in cents], [(n + 1) / 100 for n in cents]
    assert run("/counted", was, now[::-1], was) == ([], ["body[]"])


def ranking(prices):
    return [{"rank": rank, "price": price} for rank, price in enumerate(prices)]


was, now = list(range(ITEMS)), [-1] + [n + 0.001 for n in range(1, ITEMS)]
assert run("/ranking", ranking(was), ranking(now[1:] + now[:1]), ranking(was[2:] + was[:2])) == (
    [("body[].price", "other_value", 1)],
    ["body[].price"],
)


def stocks(turn, is_new):
    """The items have no key, and each has a null under a name of its own."""
    count = 100_000
    return [{"n": n, "at": turn * count + n, "stock": {} if is_new else {n: None}} for n in range(count)]


before = resource.getrusage(resource.RUSAGE_CHILDREN).ru_utime
assert run("/stocks", stocks(0, False), stocks(1, True), stocks(2, False)) == ([], ["body[].stock.*"])
seconds = resource.getrusage(resource.RUSAGE_CHILDREN).ru_utime - before
assert seconds < 15, "nulls under many names took %.0f s" % seconds

# No number is written out in full, and a long one takes no longer than it does to read.
was = "[1e999999999999999999999,1e-999999999999999999999,0.%s]" % ("3" * 5_000_000)
now = "[2e999999999999999999999,0.01,0.34%s]" % ("3" * 4_999_998)
assert run("/odd", was, now, was) == ([("body[]", "other_value", 1)], ["body[]"])

was, now, later = ('{"a":[' * 500 + number + "]}" * 500 for number in ["1", "1.011", "1.001"])
assert run("/deep", was, now, later) == ([], ["body" + ".a[]" * 500])
