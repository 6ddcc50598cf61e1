#!/usr/bin/env python3
"""Reads the most deeply nested scale that the quota allows, and a specimen with pages of mentions."""
import tempfile
from urllib.parse import quote
from running import ADMIN, LONGEST_REMARK, Client, number, server

PERIODS = 20_000 - 3  # The rest of the quota is the scale and its two boundaries.
MENTIONS = 1_200


def check_nesting():
    """Every period fills its parent, and each revision puts new ones around those that are there."""
    admin.call(201, "POST", "/scales", {"name": "S", "boundaries": {"a": {"ma": 2}, "b": {"ma": 1}}})
    for first in range(0, PERIODS, 400):  # That many fit in one body.
        last = min(first + 400, PERIODS) - 1
        periods = {number(i): {"start": "a", "end": "b", "parent": number(i + 1) if i < last else None}
                   for i in range(max(first - 1, 0), last + 1)}
        admin.call(201, "POST", "/scales/S/revisions", {"periods": periods})

    for reply in [admin.timed("revise", 201, "POST", "/scales/S/revisions", {"note": LONGEST_REMARK}),
                  admin.timed("show the scale", 200, "GET", "/scales/S")]:
        assert [it["name"] for it in reply["periods"]] == [number(i) for i in reversed(range(PERIODS))]


def check_mentions():
    admin.call(201, "POST", "/specimens", {"number": number(0)})
    for i in range(MENTIONS, 0, -1):
        admin.call(201, "POST", "/specimens", {"number": number(i)})
        admin.call(201, "POST", f"/specimens/{quote(number(i))}/statements",
                   {"age": {"older_than": number(0)}, "source": LONGEST_REMARK})

    mentions = admin.follow(f"/specimens/{quote(number(0))}/mentions?limit=1000", "mentions", "list mentions")
    assert [it["specimen"] for it in mentions] == [number(i) for i in range(1, MENTIONS + 1)]


with tempfile.TemporaryDirectory() as folder, server(folder):
    admin = Client(ADMIN)
    check_mentions()
    check_nesting()
