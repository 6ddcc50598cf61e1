#!/usr/bin/env python3
"""Reads the most deeply nested scale that the quota allows, and a specimen with pages of mentions."""
import tempfile
import time
from urllib.parse import quote
from running import ADMIN, Client, server

PERIODS = 20_000 - 3  # The rest of the quota is the scale and its two boundaries.
MENTIONS = 1_200
REMARK = "é" * 1_000


def name(i):
    return f"{i:06}".rjust(100, "🪨")


def timed(what, *request):
    start = time.monotonic()
    reply = admin.call(*request)
    print(f"{time.monotonic() - start:6.3f} s  {what}", flush=True)
    return reply


def check_nesting():
    """Every period fills its parent, and each revision puts new ones around those that are there."""
    admin.call(201, "POST", "/scales", {"name": "S", "boundaries": {"a": {"ma": 2}, "b": {"ma": 1}}})
    for first in range(0, PERIODS, 400):  # That many fit in one body.
        last = min(first + 400, PERIODS) - 1
        periods = {name(i): {"start": "a", "end": "b", "parent": name(i + 1) if i < last else None}
                   for i in range(max(first - 1, 0), last + 1)}
        admin.call(201, "POST", "/scales/S/revisions", {"periods": periods})

    for reply in [timed("revise", 201, "POST", "/scales/S/revisions", {"note": REMARK}),
                  timed("show the scale", 200, "GET", "/scales/S")]:
        assert [it["name"] for it in reply["periods"]] == [name(i) for i in reversed(range(PERIODS))]


def check_mentions():
    admin.call(201, "POST", "/specimens", {"number": name(0)})
    for i in range(MENTIONS, 0, -1):
        admin.call(201, "POST", "/specimens", {"number": name(i)})
        admin.call(201, "POST", f"/specimens/{quote(name(i))}/statements",
                   {"age": {"older_than": name(0)}, "source": REMARK})

    numbers, cursor = [], ""
    while cursor is not None:
        page = timed("list mentions", 200, "GET", f"/specimens/{quote(name(0))}/mentions?limit=1000&from={cursor}")
        numbers += [it["specimen"] for it in page["mentions"]]
        cursor = page.get("next")
    assert numbers == [name(i) for i in range(1, MENTIONS + 1)]


with tempfile.TemporaryDirectory() as folder, server(folder):
    admin = Client(ADMIN)
    check_mentions()
    check_nesting()
