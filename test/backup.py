#!/usr/bin/env python3
"""Takes a backup as README.md says to, and starts a server on it."""
import subprocess
import tempfile
from running import ADMIN, Client, server

PATHS = ["/specimens/x", "/specimens/x/statements", "/scales/S", "/scales/S/revisions"]

with tempfile.TemporaryDirectory() as top:
    data, backup = f"{top}/data", f"{top}/backup"
    with server(data):
        admin = Client(ADMIN)
        admin.call(201, "POST", "/scales", {
            "name": "S",
            "boundaries": {"a": {"ma": 30}, "b": {"ma": 20}, "c": {"ma": 10}},
            "periods": {"P": {"start": "a", "end": "b"}},
        })
        admin.call(201, "POST", "/specimens", {"number": "x"})
        admin.call(201, "POST", "/specimens/x/statements", {"age": {"named": {"scale": "S", "period": "P"}}})
        replies = [admin.call(200, "GET", path) for path in PATHS]

    subprocess.run(["cp", "-RLp", data, backup], check=True)
    with server(data):
        admin.call(201, "POST", "/specimens", {"number": "z"})

    with server(backup):
        assert [admin.call(200, "GET", path) for path in PATHS] == replies
        admin.call(404, "GET", "/specimens/z")
