#!/usr/bin/env python3
"""With several jobs, $PROGRAM's work on one request mustn't use up the time of another's calls."""
import json
import os
import subprocess
import threading
import time
from http.server import BaseHTTPRequestHandler, ThreadingHTTPServer


def items(count):
    return json.dumps([{"sku": n, "tags": ["a", "b"]} for n in range(count)]).encode()


BODIES = {"/costly": items(20_000), "/quick": json.dumps(["x" * 20_000_000]).encode()}

# These make a small answer take some seconds to compare.
with open("rules", "w") as rules:
    rules.write("on /quick\nignore body\non /costly\n")
    rules.writelines("ignore body.**.unused%d\n" % n for n in range(3_000))


class Handler(BaseHTTPRequestHandler):
    def do_GET(self):
        body = BODIES[self.path]
        self.wfile.write(b"HTTP/1.0 200 OK\r\nContent-Length: %d\r\n\r\n" % len(body))
        time.sleep(0.1 if self.path == "/quick" else 0)
        self.wfile.write(body)


server = ThreadingHTTPServer(("127.0.0.1", 0), Handler)
threading.Thread(target=server.serve_forever, daemon=True).start()
URL = "http://127.0.0.1:%d" % server.server_port


def run(paths, timeout):
    options = ["--rules", "rules", "--jobs", "2", "--timeout", timeout, "--json"]
    command = [os.environ["PROGRAM"], "--old", URL, "--new", URL, *options, "-"]
    done = subprocess.run(command, input="\n".join(paths), capture_output=True, text=True, timeout=240)
    report = json.loads(done.stdout)
    assert report["matched"] == len(paths), report["failures"]


run(["/costly", "/quick", "/quick"], "3s")
