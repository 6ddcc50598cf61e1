#!/usr/bin/env python3
"""Opens a data folder from when histories were kept in memory, and checks that nothing has changed.

old_data/ has the folder as that build left it when it was killed, and the replies that it gave.
"""
import json
import pathlib
import shutil
import tempfile
from running import Client, server

OLD = pathlib.Path(__file__).parent / "old_data"
ROLES = {"head": "admin", "cy": "curator", "rae": "researcher", "sam": "student"}


def log_in(name):
    return Client({"name": name, "password": f"{name} password"})


with tempfile.TemporaryDirectory() as folder:
    shutil.unpack_archive(OLD / "folder.tar.gz", folder)

    # The first start moves the history to the disk, and the second finds it there.
    for _ in range(2):
        with server(folder):
            for name, role in ROLES.items():
                assert log_in(name).call(200, "GET", "/me") == {"name": name, "role": role}
            student = log_in("sam")
            for path, reply in json.loads((OLD / "replies.json").read_text()).items():
                assert student.call(200, "GET", path) == reply, path

    with server(folder):
        log_in("cy").call(201, "POST", "/scales/ICS/revisions", {"note": "new"})
        assert [it["note"] for it in student.history("ICS")] == ["first", "Renne 2013", "GTS 2020", "new"]
