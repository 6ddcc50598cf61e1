#!/usr/bin/env python3
"""Opens data folders that older builds wrote, and checks that nothing has changed.

old_data/ is from when histories were kept in memory, exact_data/ from before error bars, and
unreachable_data/ from before mentions, with a scale and a specimen named U+FFFD. Each has the folder
as that build left it when it was killed, and the replies that it gave.
"""
import json
import pathlib
import shutil
import tempfile
from running import Client, server

ROLES = {"head": "admin", "cy": "curator", "rae": "researcher", "sam": "student"}
NOTES = {"old_data": ["first", "Renne 2013", "GTS 2020"], "exact_data": ["first", "Renne 2013"]}
ERROR_BAR = {"K/Pg": {"ma": 66.043, "plus_minus": 0.05}}
NAMED = {"old_data": ("ICS", "Cretaceous"), "exact_data": ("NALMA", "Puercan")}  # what the jaw is


def log_in(name):
    return Client({"name": name, "password": f"{name} password"})


def with_ranges(reply):
    """Adds the one field that's new. An exact boundary's range is its date at both ends."""
    for boundary in reply.get("boundaries", []):
        boundary["range"] = {"min_ma": boundary["ma"], "max_ma": boundary["ma"]}
    return reply


def check(old, folder):
    shutil.unpack_archive(old / "folder.tar.gz", folder)

    # The first start may move the history to the disk, and the second finds it there.
    for _ in range(2):
        with server(folder):
            for name, role in ROLES.items():
                assert log_in(name).call(200, "GET", "/me") == {"name": name, "role": role}
            student = log_in("sam")
            for path, reply in json.loads((old / "replies.json").read_text()).items():
                assert student.call(200, "GET", path) == with_ranges(reply), path

    with server(folder):
        log_in("cy").call(201, "POST", "/scales/ICS/revisions", {"note": "new", "boundaries": ERROR_BAR})

    with server(folder):
        history = list(student.history("ICS"))
        assert [it["note"] for it in history] == NOTES[old.name] + ["new"]
        assert history[-1]["changes"]["boundaries"] == ERROR_BAR

        # A statement that the older build saved stays with its period through a rename.
        scale, period = NAMED[old.name]
        found = student.call(200, "GET", f"/search?scale={scale}&period={period}")
        statements = student.call(200, "GET", "/specimens/jaw/statements")
        assert "jaw" in [it["number"] for it in found["certain"]]
        log_in("cy").call(201, "POST", f"/scales/{scale}/revisions", {"rename": {"period": period, "to": "New"}})
        for it in statements["statements"]:
            if it["age"] == {"named": {"scale": scale, "period": period}} and "withdrawn" not in it:
                it["period_now"] = "New"

    with server(folder):
        assert student.call(200, "GET", f"/search?scale={scale}&period=New") == found
        assert student.call(200, "GET", "/specimens/jaw/statements") == statements


def check_unreachable(old, folder):
    shutil.unpack_archive(old / "folder.tar.gz", folder)
    replies = json.loads((old / "replies.json").read_text())
    with server(folder):
        student, admin = log_in("sam"), log_in("head")
        for path, reply in replies.items():
            assert student.call(200, "GET", path) == reply, path

        mentions = [replies[f"/specimens/{number}/statements"]["statements"][-1] | {"specimen": number}
                    for number in ["b", "d"]]
        assert student.call(200, "GET", "/specimens/e/mentions") == {"mentions": mentions}
        assert student.call(200, "GET", "/specimens/%EF%BF%BD") == replies["/specimens"]["specimens"][-1]

        # That scale's period P holds K in place, until an admin removes it.
        move = {"boundaries": {"K": {"ma": 65.5}}}
        admin.call(409, "POST", "/scales/ICS/revisions", move)
        admin.call(201, "POST", "/scales/%EF%BF%BD/revisions", {"periods": {"P": None}})
        admin.call(201, "POST", "/scales/ICS/revisions", move)


for name, run in [("old_data", check), ("exact_data", check), ("unreachable_data", check_unreachable)]:
    with tempfile.TemporaryDirectory() as folder:
        run(pathlib.Path(__file__).parent / name, folder)
