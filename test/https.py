#!/usr/bin/env python3
"""However a response ends, $PROGRAM judges it over https just as it does over http."""
import gzip
import json
import os
import socket
import ssl
import struct
import subprocess
import threading
import time
from http.server import BaseHTTPRequestHandler, ThreadingHTTPServer

JSON = b"HTTP/1.1 200 OK\r\nContent-Type: application/json\r\n"
TEXT = b"HTTP/1.1 200 OK\r\nContent-Type: text/plain\r\n"
NOT_WHOLE = "the connection closed, and the body isn't whole JSON"

# Each response, with whether it's an answer if the connection is then closed.
RESPONSES = {
    "json": (JSON + b'\r\n{"a":1}', True),
    "text": (TEXT + b"\r\nhello", True),
    "empty": (TEXT + b"\r\n", True),
    "ndjson": (JSON + b'\r\n{"a":1}\n{"a":2}\n', True),
    "not-found": (b'HTTP/1.1 404 Not Found\r\n\r\n{"a":1}', True),
    "large": (JSON + b"\r\n" + json.dumps(list(range(200_000))).encode(), True),
    "cut-json": (JSON + b'\r\n{"a":1', False),
    "gzip": (TEXT + b"Content-Encoding: gzip\r\n\r\n" + gzip.compress(b"hello"), False),
    "cut-length": (JSON + b'Content-Length: 99\r\n\r\n{"a":1}', False),
    "cut-chunks": (JSON + b"Transfer-Encoding: chunked\r\n\r\n2\r\n{}\r\n", False),
}


class Handler(BaseHTTPRequestHandler):
    """Unless it's told to, Python closes a connection without TLS's close_notify."""

    def do_GET(self):
        _, name, ending = self.path.split("/")
        self.wfile.write(RESPONSES[name][0])
        if ending == "notify" and isinstance(self.connection, ssl.SSLSocket):
            try:
                self.connection.unwrap()
            except OSError:
                pass  # The client needn't send its own.
        if ending == "reset":
            time.sleep(0.05)  # So that the response arrives first.
            self.connection.setsockopt(socket.SOL_SOCKET, socket.SO_LINGER, struct.pack("ii", 1, 0))
            os.close(self.connection.detach())


def make_certificates():
    request = "openssl req -x509 -days 2 -nodes -newkey ec -pkeyopt ec_paramgen_curve:P-256 "
    for options in [
        "-subj /CN=authority -keyout authority.key -out authority.pem",
        "-subj /CN=server -keyout server.key -out server.pem -CA authority.pem -CAkey authority.key"
        " -addext subjectAltName=IP:127.0.0.1 -addext basicConstraints=CA:FALSE",
    ]:
        subprocess.run((request + options).split(), check=True, capture_output=True)


def start_server(scheme):
    server = ThreadingHTTPServer(("127.0.0.1", 0), Handler)
    if scheme == "https":
        context = ssl.SSLContext(ssl.PROTOCOL_TLS_SERVER)
        context.load_cert_chain("server.pem", "server.key")
        server.socket = context.wrap_socket(server.socket, server_side=True)
    threading.Thread(target=server.serve_forever, daemon=True).start()
    return "%s://127.0.0.1:%d" % (scheme, server.server_port)


make_certificates()
HTTP, HTTPS = start_server("http"), start_server("https")


def run(url, path):
    """Returns the exit code, and each server's reason for giving no answer."""
    done = subprocess.run(
        [os.environ["PROGRAM"], "--old", url, "--new", url, "--timeout", "60s", "--json", "-"],
        input=path,
        env={**os.environ, "SSL_CERT_FILE": os.path.abspath("authority.pem")},
        capture_output=True,
        text=True,
        timeout=240,
    )
    assert done.stderr == "", done
    return done.returncode, [it["reason"] for it in json.loads(done.stdout)["failures"]]


for name, (_, is_answer) in RESPONSES.items():
    for ending in ["close", "notify"]:
        path = "/%s/%s" % (name, ending)
        plain, secure = run(HTTP, path), run(HTTPS, path)
        assert secure == plain and plain[0] == (0 if is_answer else 3), (path, plain, secure)

    for url in [HTTP, HTTPS]:
        assert run(url, "/%s/reset" % name)[0] == 3, (url, name)

assert run(HTTPS, "/cut-json/close") == (3, [NOT_WHOLE] * 2)

refused = "not sent, because the connection failed: connection refused"
assert run("https://127.0.0.1:1", "# the catalog\nHEAD /catalog.xml\n") == (3, [refused] * 2)
