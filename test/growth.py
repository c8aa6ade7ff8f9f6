#!/usr/bin/env python3
"""Whatever an answer is full of, the work of $PROGRAM grows in step with its size."""
import itertools

from harness import Servers, unlabeled

# Each is written as it would be inside a JSON string.
ODD_TEXTS = [b"plain", "\ufffd".encode(), rb"\ufffd", rb"\ud800", b"\xe9", rb"\"\\ <&>"]

# A shape is an opening, a part that's repeated, and a closing. NOW is noise.
SHAPES = {
    "names": (b"{", b'"TEXT N":{"at":NOW},', b'"end":0}'),
    "one name": (b"{", b'"TEXT":[N,NOW],', b'"end":0}'),
    "strings": (b"[", b'"TEXT N",', b"NOW]"),
    "one id": (b"[", b'{"id":"TEXT","n":N,"at":NOW},', b'{"id":0}]'),
    "unlike items": (b"[", b'{"TEXT N":1,"at":NOW},', b"null]"),
    "wide item": (b"[{", b'"TEXT N":NOW,', b'"end":0},{}]'),
    "lines": (b"", b"TEXT,N,NOW\n", b""),
    "records": (b"NOW\n", b"<a>\nTEXT N\n</a>\n", b""),
    "one line": (b"", b"TEXT N NOW ", b"\n"),
}

# Under `allow` rules, the new server writes each GONE, TIME and PRICE in another way that passes.
RULES = "".join("allow body.** %s\n" % it for it in ["null left out", "same time", "within 0.1"])
OLD_WAYS = {b"GONE": b'"N":null,', b"TIME": b'"2026-03-01T10:00:00Z"', b"PRICE": b"N"}
NEW_WAYS = {b"GONE": b"", b"TIME": b'"2026-03-01 10:00:00Z"', b"PRICE": b"N.01"}
ALLOWED_SHAPES = {
    "nulls in items": (b"[", b'{GONE"n":N,"at":NOW},', b"null]"),
    "nulls further in": (b"[", b'{"n":N,"at":NOW,"stock":{GONE"end":0}},', b"null]"),
    "nulls in one item": (b"[{", b"GONE", b'"at":NOW},{}]'),
    "nulls under one id": (b"[", b'{GONE"id":7,"n":N,"at":NOW},', b'{"id":0}]'),
    "times under many names": (b"[", b'{"N":TIME,"n":N,"at":NOW},', b"null]"),
    "prices under many names": (b"[", b'{"N":PRICE,"n":N,"at":NOW},', b"null]"),
    "times": (b"[", b"TIME,", b"NOW]"),
    "prices": (b"[", b"PRICE,", b"NOW]"),
}

servers = Servers()


def cpu_seconds(shape, text, count, rules):
    """The old server's second answer has its parts in another order."""
    opening, part, closing = shape
    bodies = []
    for now, numbers in [(b"-1", range(count)), (b"-2", range(count)), (b"-3", range(count)[::-1])]:
        template = part.replace(b"NOW", now)
        for word, written in (NEW_WAYS if now == b"-2" else OLD_WAYS).items():
            template = template.replace(word, written)
        parts = (template.replace(b"N", b"%d" % n).replace(b"TEXT", text) for n in numbers)
        bodies.append(opening + b"".join(parts) + closing.replace(b"NOW", now))

    run = servers.compare_bodies(*bodies, sent=unlabeled, rules=rules)
    assert run.report["unanswered"] == 0, run
    return run.cpu_seconds


def check_growth(name, shape, text, size, rules=None):
    small, large = (cpu_seconds(shape, text, count, rules) for count in [size, 16 * size])

    # Work that grew with the square of the size would take 256 times as long. The second allows
    # for times that are too short to measure.
    assert large < 64 * small + 1, "%s of %s: %.2f s, then %.2f s" % (name, text, small, large)


for (name, shape), text in itertools.product(SHAPES.items(), ODD_TEXTS):
    check_growth(name, shape, text, 1_000)

for name, shape in {**ALLOWED_SHAPES, **SHAPES}.items():
    check_growth(name, shape, b"plain", 3_000, RULES)
