#!/usr/bin/env python3
"""Whatever an answer is full of, the work of $PROGRAM grows in step with its size."""
import itertools
import json
import os
import resource
import subprocess
import threading
from http.server import BaseHTTPRequestHandler, ThreadingHTTPServer

SMALL, LARGE = 1_000, 16_000

# Each is written as it would be inside a JSON string.
ODD_TEXTS = [b"plain", "\ufffd".encode(), rb"\ufffd", rb"\ud800", b"\xe9", rb"\"\\ <&>"]

# A shape is an opening, a part that's repeated, and a closing. NOW is noise.
SHAPES = {
    "names": (b"{", b'"TEXT N":{"at":NOW},', b'"end":0}'),
    "one name": (b"{", b'"TEXT":[N,NOW],', b'"end":0}'),
    "strings": (b"[", b'"TEXT N",', b"NOW]"),
    "one id": (b"[", b'{"id":"TEXT","n":N,"at":NOW},', b'{"id":0}]'),
    "unlike items": (b"[", b'{"TEXT N":1,"at":NOW},', b"null]"),
    "wide item": (b"[{", b'"TEXT N":NOW,', b'"end":0},{}]'),
    "lines": (b"", b"TEXT,N,NOW\n", b""),
    "one line": (b"", b"TEXT N NOW ", b"\n"),
}

bodies = []


class Handler(BaseHTTPRequestHandler):
    def do_GET(self):
        body = bodies.pop(0)
        self.wfile.write(b"HTTP/1.0 200 OK\r\nContent-Length: %d\r\n\r\n" % len(body) + body)


server = ThreadingHTTPServer(("127.0.0.1", 0), Handler)
threading.Thread(target=server.serve_forever, daemon=True).start()
URL = "http://127.0.0.1:%d" % server.server_port


def cpu_seconds(shape, text, count):
    """The old server's second answer has its parts in another order."""
    opening, part, closing = shape
    for now, numbers in [(b"-1", range(count)), (b"-2", range(count)), (b"-3", range(count)[::-1])]:
        template = part.replace(b"NOW", now)
        parts = (template.replace(b"N", b"%d" % n).replace(b"TEXT", text) for n in numbers)
        bodies.append(opening + b"".join(parts) + closing.replace(b"NOW", now))

    before = resource.getrusage(resource.RUSAGE_CHILDREN).ru_utime
    command = [os.environ["PROGRAM"], "--old", URL, "--new", URL, "--timeout", "60s", "--json", "-"]
    done = subprocess.run(command, input=b"/", capture_output=True, timeout=240)
    assert done.stderr == b"" and json.loads(done.stdout)["unanswered"] == 0, done
    return resource.getrusage(resource.RUSAGE_CHILDREN).ru_utime - before


for (name, shape), text in itertools.product(SHAPES.items(), ODD_TEXTS):
    small, large = cpu_seconds(shape, text, SMALL), cpu_seconds(shape, text, LARGE)

    # Work that grew with the square of the size would take 256 times as long. The second allows
    # for times that are too short to measure.
    assert large < 64 * small + 1, "%s of %s: %.2f s, then %.2f s" % (name, text, small, large)
