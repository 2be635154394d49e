#!/usr/bin/env python3
"""Runs the built server with little memory, and many callers who all want some of it at once.

PROGRAM and PORT have to be set.
"""
import time
from concurrent.futures import ThreadPoolExecutor

from filing_day import MAX_PIECE_SIZE, Bundle, Client, start_server


def at_once(work, clients):
    with ThreadPoolExecutor(len(clients)) as pool:
        return list(pool.map(work, clients))


def upload(bundle):
    client = Client()
    for number in bundle.begin():
        bundle.put(client, number)


def fetch(bundle, client):
    """Returns the last line of the reply. It's slow to start reading, so the server has to wait."""
    line = client.ask(f"FETCH {bundle.name}")
    time.sleep(0.2)
    for number in range(bundle.count):
        if not line.startswith("PIECE"):
            assert line.startswith("ERR"), line
            break
        assert client.input.read(bundle.piece_size) == bundle.piece(number), "a piece was cut off"
        line = client.read_line()
    return line


def everyone_fetches():
    bundle = Bundle("shared", 8, MAX_PIECE_SIZE)
    upload(bundle)
    assert Client().ask("FINISH shared") == "RECEIPT 1"
    clients = [Client() for _ in range(50)]
    assert at_once(lambda client: fetch(bundle, client), clients) == ["RECEIPT 1"] * 50


server = start_server(STET_MEMORY="32M")
try:
    everyone_fetches()
finally:
    server.kill()
