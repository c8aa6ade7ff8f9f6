"""What the scripts here share: two real servers, and a way to run the built program, $PROGRAM."""
import itertools
import json
import os
import resource
import subprocess
import threading
from dataclasses import dataclass
from http.server import BaseHTTPRequestHandler, ThreadingHTTPServer
from urllib.parse import unquote

JSON_HEAD = b"HTTP/1.1 200 OK\r\nContent-Type: application/json\r\n"


def raw(data, hang_up=True):
    """A response is a function that writes to a call's handler. This one sends just these bytes."""

    def respond(handler):
        handler.close_connection = hang_up
        handler.wfile.write(data)

    return respond


def as_bytes(body):
    """Anything but bytes or a string is written as JSON."""
    if isinstance(body, bytes):
        return body
    return (body if isinstance(body, str) else json.dumps(body)).encode()


def whole(body, head=JSON_HEAD):
    """The body has a length, and the connection is kept open."""
    data = as_bytes(body)
    return raw(head + b"Content-Length: %d\r\n\r\n" % len(data) + data, hang_up=False)


def unlabeled(body):
    """The body has a length but no Content-Type, and the connection is closed."""
    data = as_bytes(body)
    return raw(b"HTTP/1.0 200 OK\r\nContent-Length: %d\r\n\r\n" % len(data) + data)


def always(response):
    return response, response, response


@dataclass
class Run:
    exit_code: int
    report: dict
    cpu_seconds: float

    def causes(self):
        return [(group["place"], group["change"], group["count"]) for group in self.report["groups"]]

    def example(self):
        """Returns the first group's smallest example."""
        return self.report["groups"][0]["smallest"]


def run(old_url, new_url, lines, *options, rules=None, timeout="60s"):
    """Checks that nothing is logged, and that the exit code is the one for the report."""
    command = [os.environ["PROGRAM"], "--old", old_url, "--new", new_url, "--timeout", timeout, "--json"]
    if rules is not None:
        with open("rules", "w") as file:
            file.write(rules)
        command += ["--rules", "rules"]

    before = resource.getrusage(resource.RUSAGE_CHILDREN).ru_utime
    done = subprocess.run(
        [*command, *options, "-"], input="\n".join(lines), capture_output=True, text=True, timeout=240
    )
    cpu_seconds = resource.getrusage(resource.RUSAGE_CHILDREN).ru_utime - before
    assert done.stderr == "", (lines[0], done.stderr)

    report = json.loads(done.stdout)
    expected = 1 if report["groups"] else 3 if report["failures"] else 0
    assert done.returncode == expected, (lines[0], done.returncode)
    return Run(done.returncode, report, cpu_seconds)


class Server:
    """`responses` has an iterator for each path. With an SSL context as `tls`, it uses https."""

    def __init__(self, tls=None):
        self.responses = responses = {}

        class Handler(BaseHTTPRequestHandler):
            protocol_version = "HTTP/1.1"

            def do_GET(self):
                next(responses[unquote(self.path)])(self)

        server = ThreadingHTTPServer(("127.0.0.1", 0), Handler)
        if tls:
            server.socket = tls.wrap_socket(server.socket, server_side=True)
        threading.Thread(target=server.serve_forever, daemon=True).start()
        self.url = "%s://127.0.0.1:%d" % ("https" if tls else "http", server.server_port)


class Servers:
    def __init__(self, tls=None):
        self.old, self.new = Server(tls), Server(tls)

    def serve(self, responses):
        """Each path has three responses, in the order old, new, old."""
        for path, (first, new, second) in responses.items():
            self.old.responses[path] = itertools.cycle([first, second])
            self.new.responses[path] = itertools.repeat(new)

    def compare(self, responses, *options, **settings):
        """Serves these paths, and runs the program on them."""
        self.serve(responses)
        return run(self.old.url, self.new.url, list(responses), *options, **settings)

    def compare_bodies(self, first, new, second, sent=whole, **settings):
        return self.compare({"/": [sent(body) for body in [first, new, second]]}, **settings)
