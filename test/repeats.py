#!/usr/bin/env python3
"""Checks that the built server reads a bundle once, however often and however it's finished or filled.

PROGRAM and PORT have to be set.
"""
import os
import sys
from concurrent.futures import ThreadPoolExecutor

from harness import MAX_PIECE_SIZE, Bundle, Client, running_server

PIECES, CALLERS = 32, 16


def bytes_read(server):
    with open(f"/proc/{server.pid}/io") as counts:
        return int(counts.readline().removeprefix("rchar:"))


def spoil_last_piece():
    with open("data/pieces", "r+b") as pack:
        pack.seek(-16, os.SEEK_END)
        pack.write(bytes(16))


def expect_one_reading(server, request, answer):
    clients = [Client() for _ in range(CALLERS)]
    before = bytes_read(server)
    with ThreadPoolExecutor(CALLERS) as pool:
        for _ in range(3):
            assert set(pool.map(lambda client: client.ask(request), clients)) == {answer}

    readings = (bytes_read(server) - before) / (PIECES * MAX_PIECE_SIZE)
    assert round(readings) == 1, f"{request} read the bundle {readings:.0f} times"


if not os.path.exists("/proc/self/io"):
    with open(os.environ["SKIP_FILE"], "w") as reason:
        reason.write("this system doesn't count the bytes that a process reads")
    sys.exit(0)

with running_server() as server:
    answers = {"whole": "RECEIPT 1", "spoiled": f"MISSING 1 {PIECES - 1}", "wrong": "ERR mismatch"}
    for name, answer in answers.items():
        bundle = Bundle(name, PIECES, MAX_PIECE_SIZE)
        if name == "wrong":
            bundle.digest = "00" * 32
        bundle.send(bundle.begin(), callers=1)
        if name == "spoiled":
            spoil_last_piece()
        expect_one_reading(server, f"FINISH {name}", answer)

    Bundle("again", PIECES, MAX_PIECE_SIZE).begin()
    expect_one_reading(server, "FILL again whole", "MISSING 0")
