#!/usr/bin/env python3
"""With several jobs, $PROGRAM's work on one request mustn't use up the time of another's calls."""
import time

from harness import Servers, always, as_bytes, raw, run, unlabeled

# These make a small answer take some seconds to compare.
RULES = "on /quick\nignore body\non /costly\n" + "".join("ignore body.**.unused%d\n" % n for n in range(3_000))
COSTLY_BODY = [{"sku": n, "tags": ["a", "b"]} for n in range(20_000)]
QUICK_BODY = as_bytes(["x" * 20_000_000])


def quick(handler):
    raw(b"HTTP/1.0 200 OK\r\nContent-Length: %d\r\n\r\n" % len(QUICK_BODY))(handler)
    time.sleep(0.1)
    handler.wfile.write(QUICK_BODY)


servers = Servers()
servers.serve({"/costly": always(unlabeled(COSTLY_BODY)), "/quick": always(quick)})
paths = ["/costly", "/quick", "/quick"]
report = run(servers.old.url, servers.new.url, paths, "--jobs", "2", rules=RULES, timeout="3s").report
assert report["matched"] == len(paths), report["failures"]
