#!/usr/bin/env python3
"""Revises one large scale until its history is larger than the server's memory, and reads it back.

It takes a minute or two. Usage: PROGRAM=path/to/server PORT=8099 slow/long_history.py
"""
import pathlib
import sys
import tempfile

sys.path.append(str(pathlib.Path(__file__).parent.parent / "test"))
from running import enroll, server

REVISIONS = 600
BOUNDARIES = {f"{i:095}": {"ma": i} for i in range(8_500)}

with tempfile.TemporaryDirectory() as folder:
    with server(folder, STET_MEMORY="512M"):
        curator = enroll("cy", "curator")
        curator.call(201, "POST", "/scales", {"name": "S", "boundaries": BOUNDARIES, "note": "0"})
        for n in range(1, REVISIONS + 1):
            curator.call(201, "POST", "/scales/S/revisions", {"boundaries": BOUNDARIES, "note": str(n)})

    with server(folder, STET_MEMORY="512M"):
        notes = []
        for revision in curator.history("S"):
            assert revision["changes"]["boundaries"] == BOUNDARIES and revision["by"] == "cy"
            notes.append(revision["note"])
        assert notes == [str(n) for n in range(REVISIONS + 1)], notes
        curator.call(201, "POST", "/scales/S/revisions", {"boundaries": BOUNDARIES})
