#!/usr/bin/env python3
"""Checks that the built server keeps its data from the machine's other users, whatever the umask.

PROGRAM and PORT have to be set.
"""
import os
import stat

from filing_day import Bundle, Client, start_server

os.umask(0)
server = start_server("--compact-bytes", "1")
try:
    bundle = Bundle("acme", 2, 6)
    bundle.send(bundle.begin(), callers=1)
    assert Client().ask("FINISH acme") == "RECEIPT 1"

    # This write waits for the compaction, which makes a new journal.
    Bundle("next", 1, 1).begin()
    for path, mode in [("data", 0o700), ("data/journal", 0o600), ("data/pieces", 0o600)]:
        assert stat.S_IMODE(os.stat(path).st_mode) == mode, path
finally:
    server.kill()
