#!/usr/bin/env python3
"""Runs the built program against two real servers: broken responses and large input."""
import gzip
import itertools
import random
import time

from harness import JSON_HEAD, Servers, always, raw, whole

ITEMS = 200_000
REQUESTS = 3_000
FIRST, NEW, SECOND = TURNS = range(3)
BARE_HEAD = b"HTTP/1.1 200 OK\r\n"
NDJSON_HEAD = BARE_HEAD + b"Content-Type: application/x-ndjson\r\n"
GZIP_HEAD = BARE_HEAD + b"Content-Type: application/xml\r\nContent-Encoding: gzip\r\n"
CHUNKED_HEAD = JSON_HEAD + b"Transfer-Encoding: chunked\r\n\r\n"
GZIPPED = gzip.compress(b"<order><price>5</price></order>")
FINE = whole(b"{}")
ANY_ORDER = "unordered body.**\nignore body.**.unused\n"

servers = Servers()


def counts(run):
    return run.report["matched"], run.report["differed"], run.report["unanswered"]


def from_both(*responses):
    """Makes a request for each response, which both servers give. Returns the counts."""
    return counts(servers.compare({"/%d" % n: always(it) for n, it in enumerate(responses)}))


def compare(body_for, **settings):
    """Makes one request, whose three bodies are given by their turns."""
    return servers.compare_bodies(*map(body_for, TURNS), **settings)


def test_whole_answers_match():
    chunks = raw(CHUNKED_HEAD + b"2\r\n{}\r\n0\r\n\r\n", hang_up=False)
    run = servers.compare({"/chunks": (FINE, chunks, FINE), "/é?q=é&ids=[1|2]&odd=%zz": always(FINE)})
    assert counts(run) == (2, 0, 0), run

    assert from_both(raw(NDJSON_HEAD + b'\r\n{"a":1}\n{"a":2}\n'), whole(GZIPPED, GZIP_HEAD)) == (2, 0, 0)
    assert from_both(raw(NDJSON_HEAD + b"\r\n" + b"".join(b'{"n":%d}\n' % n for n in range(ITEMS)))) == (1, 0, 0)


def test_broken_answers_are_unanswered():
    broken = [
        JSON_HEAD + b"Content-Length: 99\r\n\r\n{}",
        CHUNKED_HEAD + b"2\r\n{}\r\n",
        JSON_HEAD + b'\r\n{"a":',
        BARE_HEAD + b"\r\n[1,2,",
        BARE_HEAD + b"\r\n\xef\xbb\xbf[1,2,",
        NDJSON_HEAD + b'\r\n{"a":1}\n{"a":',
        GZIP_HEAD + b"\r\n" + GZIPPED,
        GZIP_HEAD + b"\r\n" + GZIPPED[: len(GZIPPED) // 2],
        b"hello\r\n\r\n",
    ]
    assert from_both(*map(raw, broken)) == (0, 0, len(broken))


def test_a_size_that_is_promised_and_not_sent_loses_only_that_request():
    assert from_both(FINE, raw(JSON_HEAD + b"Content-Length: %d\r\n\r\n{" % 10**15)) == (1, 0, 1)

    framings = [b"Content-Length: %d\r\n\r\n", b"Transfer-Encoding: chunked\r\n\r\n%x\r\n"]
    promises = [
        raw(b"HTTP/1.1 %d X\r\n" % status + framing % (2**bits - 1) + b"x")
        for status, framing, bits in itertools.product([200, 404, 500], framings, range(2, 70))
    ]
    assert from_both(FINE, *promises) == (1, 0, len(promises))


def test_deep_answers():
    for opening, closing in [(b'{"a":[' * 500, b"]}" * 500), (b"[" * 100_000, b"]" * 100_000)]:
        bodies = [opening + number + closing for number in [b"0", b"1", b"0"]]
        assert counts(servers.compare_bodies(*bodies, rules=ANY_ORDER)) == (0, 1, 0)
        assert [cause[1:] for cause in servers.compare_bodies(*bodies).causes()] == [("other_value", 1)]


def test_many_equal_items():
    run = compare(lambda turn: [{"id": 1}] * (ITEMS - (turn == NEW)))
    assert run.causes() == [("body[]", "fewer_copies", 1)]


def shuffled_list(turn, key):
    """Every item has noise in it, and the new server has dropped a tag."""
    items = [{key: n, "at": random.random(), "price": n % 50, "tags": ["a", "a"]} for n in range(ITEMS)]
    if turn == NEW:
        items[7]["tags"] = ["a"]
    random.shuffle(items)
    return items


def test_a_shuffled_list():
    run = compare(lambda turn: shuffled_list(turn, "id"), rules=ANY_ORDER)
    assert run.causes() == [("body[].tags[]", "fewer_copies", 1)], run.causes()
    assert run.example()["path"] == "body[id=7].tags[1]"
    assert run.report["noise"] == {"body[].at": 1}

    # With no id and no key, the changed item isn't recognized, but every other one is.
    run = compare(lambda turn: shuffled_list(turn, "sku"), rules=ANY_ORDER)
    assert sorted(run.causes()) == [("body[]", "added", 1), ("body[]", "missing", 1)], run.causes()


def ranking(turn):
    """The items move in each answer, and the new server has changed one price."""
    prices = [-1 if turn == NEW else 0, *range(1, ITEMS)]
    return [{"rank": n, "offer": {"price": price}} for n, price in enumerate(prices[turn:] + prices[:turn])]


def deep_ranking(turn):
    prices = [(5, 6), (99, 6), (6, 5)][turn]
    items = (b'{"rank":%d,"a":' % n + b'{"a":' * 990 + b"%d" % prices[n] + b"}" * 991 for n in [0, 1])
    return b"[%s]" % b",".join(items)


def feed(turn):
    """Half of the items are replaced between the old answers, and the new server has changed a price."""
    start = turn * ITEMS // 4
    return [{"id": n, "price": -1 if turn == NEW and n == start else n} for n in range(start, start + ITEMS)]


def test_a_wrong_price_among_items_that_move():
    for body_for, place, was, now in [
        (ranking, "body[].offer.price", "0", "-1"),
        (deep_ranking, "body[]" + ".a" * 991, "5", "99"),
        (feed, "body[].price", str(ITEMS // 4), "-1"),
    ]:
        run = compare(body_for)
        assert run.causes() == [(place, "other_value", 1)], run.causes()
        assert (run.example()["old"], run.example()["new"]) == (was, now)


def catalog(turn):
    """The old server adds a book at the top, and the new server has swapped the last two prices."""
    books = [(n, n % 50) for n in range(ITEMS // 5)]
    if turn == NEW:
        books[-2:] = [(books[-2][0], books[-1][1]), (books[-1][0], books[-2][1])]
    if turn != FIRST:
        books.insert(0, (-1, 0))
    book = b"<book>\n<name>%d</name>\n<stock>yes</stock>\n<price>%d</price>\n</book>\n"
    return b"<at>%d</at>\n" % time.time_ns() + b"".join(book % it for it in books)


def test_swapped_prices_in_a_catalog_that_grows():
    assert compare(catalog).causes() == [("body", "other_order", 1)]


def stamped_xml(turn, separator):
    """Every item has noise in it, and the new server has changed the last price."""
    prices = [5] * (ITEMS - 1) + [5 + (turn == NEW)]
    at = time.time_ns()
    item = b"<item><name>caf\xe9</name><at>%d</at><price>%d</price></item>"
    return separator.join(item % (at, price) for price in prices)


def test_a_wrong_price_in_xml():
    for separator, line in [(b"", 0), (b"\n", ITEMS - 1)]:
        run = compare(lambda turn: stamped_xml(turn, separator))
        assert run.causes() == [("body[]", "other_value", 1)], run.causes()
        assert run.example()["path"] == "body[%d]" % line
        assert run.example()["new"].endswith('<price>6</price></item>"')


def test_a_wrong_price_in_a_packed_body():
    run = compare(lambda turn: gzip.compress(b'{"at":%d,"price":%d}' % (time.time_ns(), 5 + (turn == NEW))))
    assert run.causes() == [("body", "other_value", 1)]


def test_garbled_names_are_quick():
    response = whole({"caf\ufffd %d" % n: {"n": n} for n in range(20_000)})
    start = time.monotonic()
    assert from_both(response) == (1, 0, 0)
    assert time.monotonic() - start < 20, "garbled names are slow"


def test_many_requests():
    responses = {
        "/books/%d" % n: [whole({"n": str(n) if turn == NEW else n, "at": time.time_ns()}) for turn in TURNS]
        for n in range(REQUESTS)
    }
    assert servers.compare(responses, "--jobs", "4").causes() == [("body.n", "other_kind", REQUESTS)]


for name, test in list(globals().items()):
    if name.startswith("test_"):
        test()
