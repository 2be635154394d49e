#!/usr/bin/env python3
"""Runs the built server on real sockets and a real disk, and kills it in the middle of an upload.

PROGRAM and PORT have to be set. With the argument "largest", it sends a bundle of 16 GiB instead.
"""
import os
import subprocess
import sys
from concurrent.futures import ThreadPoolExecutor

from harness import COMMAND, ENV, MAX_PIECE_SIZE, MAX_PIECES, Bundle, Client, running_server, timed


def expect_refusal_without_pack():
    os.rename("data/pieces", "away")
    server = subprocess.run(COMMAND, env=ENV, capture_output=True, timeout=60)
    assert (server.returncode, server.stdout) == (4, b"")
    assert b"the pieces file is missing" in server.stderr
    assert not os.path.exists("data/pieces")
    os.rename("away", "data/pieces")


def file_through_two_kills(bundle, receipt):
    with running_server() as server:
        safe = timed("first half", lambda: bundle.send(bundle.begin(), kill_midway=server))
    timed("refusal", expect_refusal_without_pack)

    with running_server():
        missing = bundle.begin()
        assert missing and safe.isdisjoint(missing)
        timed("second half", lambda: bundle.send(missing))
        assert timed("finish", lambda: Client().ask(f"FINISH {bundle.name}")) == receipt

    with running_server():
        assert Client().ask(f"FINISH {bundle.name}") == receipt
        timed("fetch", lambda: bundle.expect_fetched(receipt))


def many_small_filings_keep_their_receipts(first_receipt):
    def file_small(index):
        bundle, client = Bundle(f"small-{index}", 1, 1000), Client()
        assert bundle.begin() == [0]
        bundle.put(client, 0)
        return int(client.ask(f"FINISH {bundle.name}").removeprefix("RECEIPT "))

    def expect_same_receipts():
        client = Client()
        for index, number in enumerate(receipts):
            assert client.ask(f"FINISH small-{index}") == f"RECEIPT {number}"

    with running_server(), ThreadPoolExecutor(200) as pool:
        receipts = timed("2,000 filings", lambda: list(pool.map(file_small, range(2000))))
    assert sorted(receipts) == [first_receipt + index for index in range(2000)]

    # Receipts are counted again at each start: first from the records, and then from a summary.
    with running_server():
        expect_same_receipts()
    with running_server() as server:
        expect_same_receipts()
        server.terminate()
        assert server.wait(15) == 0, "the server didn't stop cleanly"


if sys.argv[1:] == ["largest"]:
    bundles = [Bundle("largest", MAX_PIECES, MAX_PIECE_SIZE)]
else:
    bundles = [Bundle("most-pieces", MAX_PIECES, 100), Bundle("large-pieces", 256, MAX_PIECE_SIZE)]

for index, bundle in enumerate(bundles):
    file_through_two_kills(bundle, f"RECEIPT {index + 1}")
many_small_filings_keep_their_receipts(first_receipt=len(bundles) + 1)
