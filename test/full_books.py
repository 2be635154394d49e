#!/usr/bin/env python3
"""Fills the built server's memory with small bundles and files them all. Others have to carry on.

PROGRAM and PORT have to be set. The argument is the memory limit in MB, which is 24 without it.
"""
import hashlib
import itertools
import sys
import time
from concurrent.futures import ThreadPoolExecutor

from filing_day import MAX_PIECE_SIZE, Bundle, Client, start_server, timed

MEMORY = int(sys.argv[1]) if sys.argv[1:] else 24
CALLERS = 40
DIGEST = hashlib.sha256(b"a").hexdigest()


def send_until_full(caller):
    client, names = Client(), []
    for number in itertools.count():
        name = f"{caller}-{number}"
        reply = client.ask(f"BEGIN {name} 1 1 {DIGEST}")
        if reply == "MISSING 1 0":
            reply = client.ask(f"PUT {name} 0 1 {DIGEST}", b"a")
        if reply != "SAFE 0":
            assert reply == "ERR full"
            return names
        names.append(name)


def finish_all(names):
    client = Client()
    return [int(client.ask(f"FINISH {name}").removeprefix("RECEIPT ")) for name in names]


def promptly(work):
    began = time.monotonic()
    result = work()
    assert time.monotonic() - began < 10, "it waited for memory, which takes 30 s to give up"
    return result


old, ready, begun = (Bundle(name, 4, MAX_PIECE_SIZE, who="bo") for name in ["old", "ready", "begun"])
server = start_server("--flush-after", "0s", STET_MEMORY=f"{MEMORY}M")
try:
    for bundle in [old, ready]:
        bundle.send(bundle.begin(), callers=1)
    begun.begin()
    assert Client("bo").ask("FINISH old") == "RECEIPT 1"

    with ThreadPoolExecutor(CALLERS) as pool:
        shares = timed("sending", lambda: list(pool.map(send_until_full, range(CALLERS))))
        receipts = timed("finishing", lambda: sum(pool.map(finish_all, shares), []))
    count = len(receipts)
    print(f"{count} bundles fit")
    assert sorted(receipts) == list(range(2, count + 2))
    assert count >= 60_000 * MEMORY // 64

    promptly(lambda: timed("fetch", lambda: old.expect_fetched("RECEIPT 1")))
    assert promptly(lambda: timed("finish", lambda: Client("bo").ask("FINISH ready"))) == f"RECEIPT {count + 2}"
    put = f"PUT begun 0 {MAX_PIECE_SIZE} {begun.piece_digest(0)}"
    assert promptly(lambda: timed("put", lambda: Client("bo").ask(put, begun.piece(0)))) in ["SAFE 0", "ERR full"]
finally:
    server.kill()
