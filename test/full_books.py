#!/usr/bin/env python3
"""Fills the built server's memory with small bundles and files them all. Others have to carry on.

PROGRAM and PORT have to be set. The argument is the memory limit in MB, which is 24 without it.
"""
import itertools
import sys
import time
from concurrent.futures import ThreadPoolExecutor

from harness import MAX_PIECE_SIZE, Bundle, Client, SmallBundle, running_server, timed

MEMORY = int(sys.argv[1]) if sys.argv[1:] else 24
CALLERS = 40


def send_until_full(caller):
    client, names = Client(), []
    for number in itertools.count():
        bundle = SmallBundle(f"{caller}-{number}", [b"a"])
        reply = client.ask(bundle.begin_line())
        if reply == "MISSING 1 0":
            reply = client.ask(*bundle.put_request(0))
        if reply != "SAFE 0":
            assert reply == "ERR full"
            return names
        names.append(bundle.name)


def finish_all(names):
    client = Client()
    return [int(client.ask(f"FINISH {name}").removeprefix("RECEIPT ")) for name in names]


def promptly(work):
    began = time.monotonic()
    result = work()
    assert time.monotonic() - began < 10, "it waited for memory, which takes 30 s to give up"
    return result


old, ready, begun = (Bundle(name, 4, MAX_PIECE_SIZE, who="bo") for name in ["old", "ready", "begun"])
with running_server("--flush-after", "0s", STET_MEMORY=f"{MEMORY}M"):
    for bundle in [old, ready]:
        bundle.send(bundle.begin(), callers=1)
    begun.begin()
    assert Client("bo").ask("FINISH old") == "RECEIPT 1"

    with ThreadPoolExecutor(CALLERS) as pool:
        shares = timed("sending", lambda: list(pool.map(send_until_full, range(CALLERS))))
        receipts = timed("finishing", lambda: sum(pool.map(finish_all, shares), []))
    count = len(receipts)
    print(f"{count} bundles fit")
    assert sorted(receipts) == list(range(2, count + 2))
    assert count >= 60_000 * MEMORY // 64

    promptly(lambda: timed("fetch", lambda: old.expect_fetched("RECEIPT 1")))
    assert promptly(lambda: timed("finish", lambda: Client("bo").ask("FINISH ready"))) == f"RECEIPT {count + 2}"
    assert promptly(lambda: timed("put", lambda: Client("bo").ask(*begun.put_request(0)))) in ["SAFE 0", "ERR full"]
