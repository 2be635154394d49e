#!/usr/bin/env python3
"""Checks that the built server keeps its data from the machine's other users, whatever the umask.

PROGRAM and PORT have to be set.
"""
import os
import stat

from harness import Client, SmallBundle, running_server

os.umask(0)
with running_server("--compact-bytes", "1"):
    bundle = SmallBundle("acme", [b"income", b"-12"])
    bundle.send(bundle.begin(), callers=1)
    assert Client().ask("FINISH acme") == "RECEIPT 1"

    # This write waits for the compaction, which makes a new journal.
    SmallBundle("next", [b"a"]).begin()
    for path, mode in [("data", 0o700), ("data/journal", 0o600), ("data/pieces", 0o600)]:
        assert stat.S_IMODE(os.stat(path).st_mode) == mode, path
