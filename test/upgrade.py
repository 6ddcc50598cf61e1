#!/usr/bin/env python3
"""Opens data folders that older builds wrote, and checks that nothing has changed.

Each of old_folders/ has the data as that build left it when it was killed, and the replies that it
gave. The function of the same name here has all else that's known of it.
"""
import json
import pathlib
import shutil
import tempfile
from running import Client, server

ROLES = {"head": "admin", "cy": "curator", "rae": "researcher", "sam": "student"}  # in every folder


def log_in(name):
    return Client({"name": name, "password": f"{name} password"})


def with_ranges(replies):
    """Adds the field that came with error bars. An exact boundary's range is its date at both ends."""
    for reply in replies.values():
        for boundary in reply.get("boundaries", []):
            boundary["range"] = {"min_ma": boundary["ma"], "max_ma": boundary["ma"]}
    return replies


def check_replies(folder, replies):
    """The first start may convert the folder, and the second finds it converted."""
    for _ in range(2):
        with server(folder):
            for name, role in ROLES.items():
                assert log_in(name).call(200, "GET", "/me") == {"name": name, "role": role}
            student = log_in("sam")
            for path, reply in replies.items():
                assert student.call(200, "GET", path) == reply, path


def check_new_error_bar(folder, notes):
    """A revision of ICS joins the end of its history, which has these notes."""
    error_bar = {"K/Pg": {"ma": 66.043, "plus_minus": 0.05}}
    with server(folder):
        student = log_in("sam")
        log_in("cy").call(201, "POST", "/scales/ICS/revisions", {"note": "new", "boundaries": error_bar})

    with server(folder):
        history = list(student.history("ICS"))
        assert [it["note"] for it in history] == notes + ["new"]
        assert history[-1]["changes"]["boundaries"] == error_bar


def check_rename(folder, number, scale, period, by="cy"):
    """A specimen that the older build saved as of this period stays with it through a rename."""
    with server(folder):
        student = log_in("sam")
        found = student.call(200, "GET", f"/search?scale={scale}&period={period}")
        statements = student.call(200, "GET", f"/specimens/{number}/statements")
        assert number in [it["number"] for it in found["certain"]]
        log_in(by).call(201, "POST", f"/scales/{scale}/revisions", {"rename": {"period": period, "to": "New"}})

    for it in statements["statements"]:
        if it["age"] == {"named": {"scale": scale, "period": period}} and "withdrawn" not in it:
            it["period_now"] = "New"
    with server(folder):
        assert student.call(200, "GET", f"/search?scale={scale}&period=New") == found
        assert student.call(200, "GET", f"/specimens/{number}/statements") == statements


def histories_in_memory(folder, replies):
    """From before the scales' histories were moved to the disk, and before error bars."""
    check_replies(folder, with_ranges(replies))
    check_new_error_bar(folder, notes=["first", "Renne 2013", "GTS 2020"])
    check_rename(folder, "jaw", "ICS", "Cretaceous")


def before_error_bars(folder, replies):
    """Its histories are on the disk, and all its dates are exact."""
    check_replies(folder, with_ranges(replies))
    check_new_error_bar(folder, notes=["first", "Renne 2013"])
    check_rename(folder, "jaw", "NALMA", "Puercan")


def before_mentions(folder, replies):
    """It also has a scale and a specimen named U+FFFD, which no path reached in that build."""
    check_replies(folder, replies)
    with server(folder):
        student, admin = log_in("sam"), log_in("head")
        mentions = [replies[f"/specimens/{number}/statements"]["statements"][-1] | {"specimen": number}
                    for number in ["b", "d"]]
        assert student.call(200, "GET", "/specimens/e/mentions") == {"mentions": mentions}
        assert student.call(200, "GET", "/specimens/%EF%BF%BD") == replies["/specimens"]["specimens"][-1]

        # That scale's period P holds K in place, until an admin removes it.
        move = {"boundaries": {"K": {"ma": 65.5}}}
        admin.call(409, "POST", "/scales/ICS/revisions", move)
        admin.call(201, "POST", "/scales/%EF%BF%BD/revisions", {"periods": {"P": None}})
        admin.call(201, "POST", "/scales/ICS/revisions", move)


def with_reused_name(folder, replies):
    """x was named P, one revision renamed P to Q and added a new P, and then y was named P."""
    check_replies(folder, replies)
    with server(folder):
        student = log_in("sam")
        for number, period, period_now, age in [("x", "Q", "Q", {"min_ma": 20, "max_ma": 30}),
                                                ("y", "P", None, {"min_ma": 10, "max_ma": 20})]:
            assert student.call(200, "GET", f"/specimens/{number}")["age"] == age
            [statement] = student.call(200, "GET", f"/specimens/{number}/statements")["statements"]
            assert statement.get("period_now") == period_now
            found = student.call(200, "GET", f"/search?scale=S&period={period}")
            assert [it["number"] for it in found["certain"]] == [number] and not found["possible"]
    check_rename(folder, "y", "S", "P", by="head")


for check in [histories_in_memory, before_error_bars, before_mentions, with_reused_name]:
    old = pathlib.Path(__file__).parent / "old_folders" / check.__name__
    with tempfile.TemporaryDirectory() as folder:
        shutil.unpack_archive(old / "folder.tar.gz", folder)
        check(folder, json.loads((old / "replies.json").read_text()))
