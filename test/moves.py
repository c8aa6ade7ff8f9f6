#!/usr/bin/env python3
"""Runs $PROGRAM with fields that move into objects, on large answers and deep ones."""
import json
import os
import subprocess
import threading
from http.server import BaseHTTPRequestHandler, ThreadingHTTPServer

ITEMS = 200_000

bodies = []


class Handler(BaseHTTPRequestHandler):
    def do_GET(self):
        body = bodies.pop(0).encode()
        self.wfile.write(b"HTTP/1.0 200 OK\r\nContent-Length: %d\r\n\r\n" % len(body) + body)


server = ThreadingHTTPServer(("127.0.0.1", 0), Handler)
threading.Thread(target=server.serve_forever, daemon=True).start()
URL = "http://127.0.0.1:%d" % server.server_port


def groups(rules, was, now):
    with open("rules", "w") as file:
        file.write(rules)

    bodies.extend(it if isinstance(it, str) else json.dumps(it) for it in [was, now, was])
    options = ["--old", URL, "--new", URL, "--rules", "rules", "--timeout", "60s", "--json"]
    done = subprocess.run(
        [os.environ["PROGRAM"], *options, "-"], input="/", capture_output=True, text=True, timeout=240
    )
    assert done.stderr == "", done.stderr
    found = json.loads(done.stdout)["groups"]
    assert done.returncode == (1 if found else 0), done.returncode
    return [(it["place"], it["change"], it["count"]) for it in found]


USERS = """
rename body.users to data.users
rename body.data.users[].login to account.login
rename body.data.users[].city to address.city
key body.data.users by account.login
unordered body.data.users
"""

was = [{"login": n, "city": "Oslo", "address": {"zip": n}} for n in range(ITEMS)]
now = [{"account": {"login": n}, "address": {"city": "Oslo", "zip": n}} for n in range(ITEMS)]
for n in range(17):
    now[n * 1000]["address"]["city"] = "Bergen"
assert groups(USERS, {"users": was}, {"data": {"users": now[::-1]}}) == [
    ("body.data.users[].address.city", "other_value", 17)
]

wide = {"n%d" % n: n for n in range(ITEMS)}
was, now = {**wide, "a": 1, "x": wide}, {**wide, "x": {**wide, "a": 2}}
assert groups("rename body.a to x.a", was, now) == [("body.x.a", "other_value", 1)]

# The new answer is as deep as JSON may be.
was, now = '{"a":' * 500 + "1" + "}" * 500, '{"x":{"a":' * 500 + "2" + "}}" * 500
assert groups("rename body.**.a to x.a", was, now) == [("body" + ".x.a" * 500, "other_value", 1)]

# The old one is, and its moves make it deeper still.
was = '{"a":' * 1000 + "1" + "}" * 1000
assert groups("rename body.**.a to " + "x." * 4 + "a", was, {"x": 1}) == [("body.x", "other_kind", 1)]
