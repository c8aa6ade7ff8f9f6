#!/usr/bin/env python3
"""However a response ends, $PROGRAM judges it over https just as it does over http."""
import gzip
import json
import os
import socket
import ssl
import struct
import subprocess
import time

from harness import Servers, always, raw, run

JSON = b"HTTP/1.1 200 OK\r\nContent-Type: application/json\r\n"
TEXT = b"HTTP/1.1 200 OK\r\nContent-Type: text/plain\r\n"
NOT_WHOLE = "the connection closed, and the body isn't whole JSON"

# Each response, with whether it's an answer if the connection is then closed.
RESPONSES = {
    "json": (JSON + b'\r\n{"a":1}', True),
    "text": (TEXT + b"\r\nhello", True),
    "empty": (TEXT + b"\r\n", True),
    "ndjson": (JSON + b'\r\n{"a":1}\n{"a":2}\n', True),
    "not-found": (b'HTTP/1.1 404 Not Found\r\n\r\n{"a":1}', True),
    "large": (JSON + b"\r\n" + json.dumps(list(range(200_000))).encode(), True),
    "cut-json": (JSON + b'\r\n{"a":1', False),
    "gzip": (TEXT + b"Content-Encoding: gzip\r\n\r\n" + gzip.compress(b"hello"), False),
    "cut-length": (JSON + b'Content-Length: 99\r\n\r\n{"a":1}', False),
    "cut-chunks": (JSON + b"Transfer-Encoding: chunked\r\n\r\n2\r\n{}\r\n", False),
}


def close(connection):
    """Unless it's told to, Python closes a connection without TLS's close_notify."""


def notify(connection):
    if isinstance(connection, ssl.SSLSocket):
        try:
            connection.unwrap()
        except OSError:
            pass  # The client needn't send its own.


def reset(connection):
    time.sleep(0.05)  # So that the response arrives first.
    connection.setsockopt(socket.SOL_SOCKET, socket.SO_LINGER, struct.pack("ii", 1, 0))
    os.close(connection.detach())


def make_certificates():
    request = "openssl req -x509 -days 2 -nodes -newkey ec -pkeyopt ec_paramgen_curve:P-256 "
    for options in [
        "-subj /CN=authority -keyout authority.key -out authority.pem",
        "-subj /CN=server -keyout server.key -out server.pem -CA authority.pem -CAkey authority.key"
        " -addext subjectAltName=IP:127.0.0.1 -addext basicConstraints=CA:FALSE",
    ]:
        subprocess.run((request + options).split(), check=True, capture_output=True)


make_certificates()
os.environ["SSL_CERT_FILE"] = os.path.abspath("authority.pem")
context = ssl.SSLContext(ssl.PROTOCOL_TLS_SERVER)
context.load_cert_chain("server.pem", "server.key")
HTTP, HTTPS = Servers(), Servers(tls=context)


def verdict(done):
    """Returns the exit code, and each server's reason for giving no answer."""
    return done.exit_code, [it["reason"] for it in done.report["failures"]]


def judged(servers, name, ending):
    def respond(handler):
        raw(RESPONSES[name][0])(handler)
        ending(handler.connection)

    return verdict(servers.compare({"/": always(respond)}))


for name, (_, is_answer) in RESPONSES.items():
    for ending in [close, notify]:
        plain, secure = judged(HTTP, name, ending), judged(HTTPS, name, ending)
        assert secure == plain and plain[0] == (0 if is_answer else 3), (name, ending, plain, secure)

    for servers in [HTTP, HTTPS]:
        assert judged(servers, name, reset)[0] == 3, (servers.old.url, name)

assert judged(HTTPS, "cut-json", close) == (3, [NOT_WHOLE] * 2)

refused = "not sent, because the connection failed: connection refused"
down = "https://127.0.0.1:1"
assert verdict(run(down, down, ["# the catalog", "HEAD /catalog.xml"])) == (3, [refused] * 2)
