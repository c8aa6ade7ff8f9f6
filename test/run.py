#!/usr/bin/env python3
"""Runs the built program, $PROGRAM, against two real servers: broken responses and large input."""
import gzip
import itertools
import json
import os
import random
import subprocess
import threading
import time
from http.server import BaseHTTPRequestHandler, ThreadingHTTPServer

ITEMS = 200_000
REQUESTS = 3_000
JSON_HEAD = b"HTTP/1.1 200 OK\r\nContent-Type: application/json\r\n"
NDJSON_HEAD = b"HTTP/1.1 200 OK\r\nContent-Type: application/x-ndjson\r\n"
GZIP_HEAD = b"HTTP/1.1 200 OK\r\nContent-Type: application/xml\r\nContent-Encoding: gzip\r\n"
GZIPPED = gzip.compress(b"<order><price>5</price></order>")
TURNS = itertools.cycle(range(3))  # which of a request's three calls this is


def whole(body):
    return JSON_HEAD + b"Content-Length: %d\r\n\r\n" % len(body) + body


def large_list(is_new, key):
    items = [{key: n, "at": random.random(), "price": n % 50, "tags": ["a", "a"]} for n in range(ITEMS)]
    if is_new:
        items[7]["tags"] = ["a"]
    random.shuffle(items)
    return json.dumps(items).encode()


def large_xml(is_new, separator):
    """Every item has noise in it, and the new server has changed the last price."""
    prices = [5] * (ITEMS - 1) + [5 + is_new]
    at = time.time_ns()
    item = b"<item><name>caf\xe9</name><at>%d</at><price>%d</price></item>"
    return separator.join(item % (at, price) for price in prices)


def large_ranking(is_new):
    """The items move in each answer, and the new server has changed one price."""
    prices = [-1 if is_new else 0, *range(1, ITEMS)]
    turn = next(TURNS)
    prices = prices[turn:] + prices[:turn]
    return json.dumps([{"rank": n, "offer": {"price": price}} for n, price in enumerate(prices)]).encode()


def large_feed(is_new):
    """Half of the items are replaced between the old answers, and the new server has changed a price."""
    start = next(TURNS) * ITEMS // 4
    ids = range(start, start + ITEMS)
    return json.dumps([{"id": n, "price": -1 if is_new and n == start else n} for n in ids]).encode()


def large_catalog(is_new):
    """The old server adds a book at the top, and the new server has swapped the last two prices."""
    books = [(n, n % 50) for n in range(ITEMS // 5)]
    if is_new:
        books[-2:] = [(books[-2][0], books[-1][1]), (books[-1][0], books[-2][1])]
    if next(TURNS) > 0:
        books.insert(0, (-1, 0))
    book = b"<book>\n<name>%d</name>\n<stock>yes</stock>\n<price>%d</price>\n</book>\n"
    return b"<at>%d</at>\n" % time.time_ns() + b"".join(book % it for it in books)


def respond(path, is_new):
    """Returns the raw response, and whether to hang up after it."""
    if path == "/cut":
        return JSON_HEAD + b"Content-Length: 99\r\n\r\n{}", True
    if path == "/cut-chunks":
        return JSON_HEAD + b"Transfer-Encoding: chunked\r\n\r\n2\r\n{}\r\n", True
    if path == "/cut-unmarked":
        return JSON_HEAD + b'\r\n{"a":', True
    if path == "/cut-unlabeled":
        return b"HTTP/1.1 200 OK\r\n\r\n[1,2,", True
    if path == "/cut-after-mark":
        return b"HTTP/1.1 200 OK\r\n\r\n\xef\xbb\xbf[1,2,", True
    if path == "/ndjson":
        return NDJSON_HEAD + b'\r\n{"a":1}\n{"a":2}\n', True
    if path == "/cut-ndjson":
        return NDJSON_HEAD + b'\r\n{"a":1}\n{"a":', True
    if path == "/gzip":
        return GZIP_HEAD + b"Content-Length: %d\r\n\r\n" % len(GZIPPED) + GZIPPED, False
    if path == "/gzip-no-length":
        return GZIP_HEAD + b"\r\n" + GZIPPED, True
    if path == "/cut-gzip":
        return GZIP_HEAD + b"\r\n" + GZIPPED[: len(GZIPPED) // 2], True
    if path == "/huge":
        return JSON_HEAD + b"Content-Length: %d\r\n\r\n{" % 10**15, True
    if path.startswith("/promised/"):
        status, framing, bits = path.split("/")[2:]
        length = b"Content-Length: %d\r\n\r\n" if framing == "length" else b"Transfer-Encoding: chunked\r\n\r\n%x\r\n"
        return b"HTTP/1.1 %s X\r\n" % status.encode() + length % (2 ** int(bits) - 1) + b"x", True
    if path == "/garbage":
        return b"hello\r\n\r\n", True
    if path == "/chunks" and is_new:
        return JSON_HEAD + b"Transfer-Encoding: chunked\r\n\r\n2\r\n{}\r\n0\r\n\r\n", False
    if path == "/deep":
        return whole(b'{"a":[' * 500 + b"%d" % is_new + b"]}" * 500), False
    if path == "/too-deep":
        return whole(b"[" * 100_000 + b"%d" % is_new + b"]" * 100_000), False
    if path == "/equal-items":
        return whole(json.dumps([{"id": 1}] * (ITEMS - is_new)).encode()), False
    if path == "/one-line":
        return whole(large_xml(is_new, b"")), False
    if path == "/many-lines":
        return whole(large_xml(is_new, b"\n")), False
    if path == "/packed":
        return whole(gzip.compress(b'{"at":%d,"price":%d}' % (time.time_ns(), 5 + is_new))), False
    if path == "/garbled-names":
        return whole(json.dumps({"caf\ufffd %d" % n: {"n": n} for n in range(20_000)}).encode()), False
    if path == "/ranking":
        return whole(large_ranking(is_new)), False
    if path == "/feed":
        return whole(large_feed(is_new)), False
    if path == "/catalog":
        return whole(large_catalog(is_new)), False
    if path == "/large-ndjson":
        return NDJSON_HEAD + b"\r\n" + b"".join(b'{"n":%d}\n' % n for n in range(ITEMS)), True
    if path == "/deep-ranking":
        prices = [(5, 6), (99, 6), (6, 5)][next(TURNS)]
        items = (b'{"rank":%d,"a":' % n + b'{"a":' * 990 + b"%d" % prices[n] + b"}" * 991 for n in [0, 1])
        return whole(b"[%s]" % b",".join(items)), False
    if path.startswith("/large/"):
        return whole(large_list(is_new, path.split("/")[2])), False
    if path.startswith("/books/"):
        n = int(path.split("/")[2])
        return whole(json.dumps({"n": str(n) if is_new else n, "at": time.time_ns()}).encode()), False
    return whole(b"{}"), False


def start_server(is_new):
    class Handler(BaseHTTPRequestHandler):
        protocol_version = "HTTP/1.1"

        def do_GET(self):
            response, self.close_connection = respond(self.path, is_new)
            self.wfile.write(response)

    server = ThreadingHTTPServer(("127.0.0.1", 0), Handler)
    threading.Thread(target=server.serve_forever, daemon=True).start()
    return "http://127.0.0.1:%d" % server.server_port


OLD, NEW = start_server(False), start_server(True)


def run(paths, exit_code, *options):
    command = [os.environ["PROGRAM"], "--old", OLD, "--new", NEW, "--timeout", "60s", "--json"]
    done = subprocess.run(
        [*command, *options, "-"], input="\n".join(paths), capture_output=True, text=True, timeout=240
    )
    assert (done.returncode, done.stderr) == (exit_code, ""), (paths[0], done)
    return json.loads(done.stdout)


def causes(report):
    return [(group["place"], group["change"], group["count"]) for group in report["groups"]]


assert run(["/chunks", "/é?q=é&ids=[1|2]&odd=%zz"], 0)["matched"] == 2

report = run(["/cut", "/cut-chunks", "/cut-unmarked", "/cut-unlabeled", "/garbage"], 3)
assert (report["matched"], report["unanswered"]) == (0, 5), report

assert run(["/ndjson", "/gzip"], 0)["matched"] == 2
assert run(["/cut-after-mark", "/cut-ndjson", "/gzip-no-length", "/cut-gzip"], 3)["unanswered"] == 4

report = run(["/fine", "/huge"], 3)
assert (report["matched"], report["unanswered"]) == (1, 1), report

# Whatever size a server promises and doesn't send, only that request is lost.
promises = itertools.product([200, 404, 500], ["length", "chunk"], range(2, 70))
paths = ["/promised/%d/%s/%d" % promise for promise in promises]
report = run(["/fine", *paths], 3)
assert (report["matched"], report["unanswered"]) == (1, len(paths)), report

with open("rules", "w") as rules:
    rules.write("unordered body.**\nignore body.**.unused\n")

for path in ["/deep", "/too-deep"]:
    assert run([path], 1, "--rules", "rules")["differed"] == 1
    assert [cause[1:] for cause in causes(run([path], 1))] == [("other_value", 1)]

assert causes(run(["/equal-items"], 1)) == [("body[]", "fewer_copies", 1)]

report = run(["/large/id"], 1, "--rules", "rules")
assert causes(report) == [("body[].tags[]", "fewer_copies", 1)], causes(report)
assert report["groups"][0]["smallest"]["path"] == "body[id=7].tags[1]"
assert report["noise"] == {"body[].at": 1}

# With no id and no key, the changed item isn't recognized, but every other one is.
report = run(["/large/sku"], 1, "--rules", "rules")
assert sorted(causes(report)) == [("body[]", "added", 1), ("body[]", "missing", 1)], causes(report)

for path, place, was, now in [
    ("/ranking", "body[].offer.price", "0", "-1"),
    ("/deep-ranking", "body[]" + ".a" * 991, "5", "99"),
    ("/feed", "body[].price", str(ITEMS // 4), "-1"),
]:
    report = run([path], 1)
    assert causes(report) == [(place, "other_value", 1)], causes(report)
    assert [report["groups"][0]["smallest"][side] for side in ["old", "new"]] == [was, now]

assert causes(run(["/catalog"], 1)) == [("body", "other_order", 1)]

assert run(["/large-ndjson"], 0)["matched"] == 1

for path, line in [("/one-line", 0), ("/many-lines", ITEMS - 1)]:
    report = run([path], 1)
    assert causes(report) == [("body[]", "other_value", 1)], causes(report)
    assert report["groups"][0]["smallest"]["path"] == "body[%d]" % line
    assert report["groups"][0]["smallest"]["new"].endswith('<price>6</price></item>"')

assert causes(run(["/packed"], 1)) == [("body", "other_value", 1)]

start = time.monotonic()
assert run(["/garbled-names"], 0)["matched"] == 1
assert time.monotonic() - start < 20, "garbled names are slow"

report = run(["/books/%d" % n for n in range(REQUESTS)], 1, "--jobs", "4")
assert causes(report) == [("body.n", "other_kind", REQUESTS)]
