#!/usr/bin/env python3
"""Runs $PROGRAM with fields that move into objects, on large answers and deep ones."""
from harness import Servers, unlabeled

ITEMS = 200_000

servers = Servers()


def groups(rules, was, now):
    return servers.compare_bodies(was, now, was, sent=unlabeled, rules=rules).causes()


USERS = """
rename body.users to data.users
rename body.data.users[].login to account.login
rename body.data.users[].city to address.city
key body.data.users by account.login
unordered body.data.users
"""

was = [{"login": n, "city": "Oslo", "address": {"zip": n}} for n in range(ITEMS)]
now = [{"account": {"login": n}, "address": {"city": "Oslo", "zip": n}} for n in range(ITEMS)]
for n in range(17):
    now[n * 1000]["address"]["city"] = "Bergen"
assert groups(USERS, {"users": was}, {"data": {"users": now[::-1]}}) == [
    ("body.data.users[].address.city", "other_value", 17)
]

wide = {"n%d" % n: n for n in range(ITEMS)}
was, now = {**wide, "a": 1, "x": wide}, {**wide, "x": {**wide, "a": 2}}
assert groups("rename body.a to x.a", was, now) == [("body.x.a", "other_value", 1)]

# The new answer is as deep as JSON may be.
was, now = '{"a":' * 500 + "1" + "}" * 500, '{"x":{"a":' * 500 + "2" + "}}" * 500
assert groups("rename body.**.a to x.a", was, now) == [("body" + ".x.a" * 500, "other_value", 1)]

# The old one is, and its moves make it deeper still.
was = '{"a":' * 1000 + "1" + "}" * 1000
assert groups("rename body.**.a to " + "x." * 4 + "a", was, {"x": 1}) == [("body.x", "other_kind", 1)]
