#!/usr/bin/env python3
"""Fills the built server in the costliest shape, times each route, and then kills and restarts it.

Every specimen is in one succession, and the youngest one's name leads through one long chain of ties.
Every text is as long as it may be. The scales reach their quota, and slow/full_catalog.sh raises
SPECIMENS until the other quotas are reached too. Each request still has to get its answer, or its
whole chain. Then every dated boundary gets an error bar, and the routes are timed again, and once more
after the specimens' periods are renamed. Last, in slow/full_catalog.sh, the ties give way to as many
periods as the quota allows, whose error bars all overlap.
"""
import os
import tempfile
from concurrent.futures import ThreadPoolExecutor
from urllib.parse import quote
from running import LONGEST_REMARK, Client, longest_name, number, server

SPECIMENS = int(os.environ.get("SPECIMENS", 4_000))  # Each gets two statements.
DEFINITIONS = 20_000
TIES = DEFINITIONS - 8  # The rest are two scales, and Long's three boundaries and three periods.
ADMIN = {"name": '"' * 64, "password": "a long password"}  # JSON doubles this name's length.
LONG, TIED, ALL, EARLY, LATE, BASE, MIDDLE, TOP = map(
    longest_name, "Long Tied All Early Late base middle top".split())
SEARCH = f"/search?scale={quote(LONG)}&period={quote(ALL)}"


def path_of(i):
    return "/specimens/" + quote(number(i))


def statement(i, age):
    return "POST", path_of(i) + "/statements", {"age": age, "source": LONGEST_REMARK}


def withdrawal(i, recorded):
    return "POST", f"{path_of(i)}/statements/{recorded['statement']['id']}/withdrawal", {"reason": LONGEST_REMARK}


def older_than(i):
    return {"older_than": number(i)}


def named(period):
    return {"named": {"scale": LONG, "period": period}}


def measured(min_ma, max_ma):
    return {"measured": {"min_ma": min_ma, "max_ma": max_ma}}


def part(start, end):
    return {"start": start, "end": end, "parent": ALL}


def tie_to(i):
    return {"same_as": {"scale": TIED, "boundary": number(i)}}


def revision(scale, **changes):
    return "POST", f"/scales/{quote(scale)}/revisions", changes | {"note": LONGEST_REMARK}


def refused(what, error, steps, *request):
    reply = admin.timed(f"refuse {what}", 409, *request)
    assert (reply["error"], len(reply["chain"])) == (error, steps), (what, reply["error"], len(reply["chain"]))


def fill(pool):
    def post_all(requests):
        list(pool.map(lambda request: admin.call(201, *request), requests))

    admin.call(201, "POST", "/scales", {
        "name": LONG,
        "boundaries": {BASE: {"ma": 145}, MIDDLE: {"ma": 95}, TOP: {"ma": 66}},
        "periods": {ALL: {"start": BASE, "end": TOP}, EARLY: part(BASE, MIDDLE), LATE: part(MIDDLE, TOP)},
    })
    post_all(("POST", "/specimens", {"number": number(i), "description": LONGEST_REMARK}) for i in range(SPECIMENS))

    # Specimen 1 needs no name, which leaves room in the quota for the two statements that are timed.
    post_all(statement(i, named(ALL if i else EARLY)) for i in range(SPECIMENS) if i != 1)

    # Each write checks its whole group, so short runs are linked first and then joined in pairs.
    post_all(statement(i, older_than(i - 1)) for i in sorted(range(1, SPECIMENS), key=lambda i: i & -i))


def add_ties():
    admin.call(201, "POST", "/scales", {"name": TIED, "boundaries": {number(0): {"ma": 90}}})
    for first in range(1, TIES, 800):  # That many fit in one body.
        batch = range(first, min(first + 800, TIES))
        admin.call(201, *revision(TIED, boundaries={number(i): tie_to(i - 1) for i in batch}))
    assert "20,000" in admin.call(409, *revision(LONG, boundaries={"one too many": {"ma": 1}}))["message"]


def time_reads():
    """Returns the oldest specimen's age."""
    found = admin.timed("search", 200, "GET", f"{SEARCH}&limit=1000")
    assert found["certain"] and not found["possible"]
    found = admin.timed("search in vain", 200, "GET", f"{SEARCH}&only=possible")
    assert not found["certain"] and not found["possible"]
    found = admin.timed("search part of it", 200, "GET", f"/search?scale={quote(LONG)}&period={quote(LATE)}")
    assert not found["certain"] and not found["possible"]
    admin.timed("list specimens", 200, "GET", "/specimens?limit=1000")
    admin.timed("show a scale", 200, "GET", f"/scales/{quote(TIED)}")
    return admin.timed("show a specimen", 200, "GET", path_of(SPECIMENS - 1))["age"]


def measure():
    oldest = SPECIMENS - 1
    edge = TIES + 2  # A period, its boundary MIDDLE, and every tie from there to a date.
    admin.timed("revise every specimen's period", 201,
                *revision(LONG, boundaries={MIDDLE: tie_to(TIES - 1), TOP: {"ma": 65}}))
    refused("a ring of ties", "circular_definition", TIES, *revision(TIED, boundaries={number(0): tie_to(TIES - 1)}))
    refused("an overlap", "contradiction", 2 * (edge + 1), *revision(LONG, periods={LATE: part(BASE, MIDDLE)}))
    refused("a ring of specimens", "contradiction", SPECIMENS, *statement(0, older_than(oldest)))
    refused("a measurement", "contradiction", edge + 2, *statement(0, measured(1, 2)))

    # No chain is longer: it has every specimen, and every tie at each end.
    refused("a name", "contradiction", 2 * (edge + 1) + oldest, *statement(oldest, named(LATE)))
    refused("what its own name rules out", "contradiction", 4, *statement(oldest, measured(1, 2)))

    last = admin.timed("record", 201, *statement(0, measured(100, 101)))
    refused("a revision", "contradiction", 4, *revision(LONG, boundaries={BASE: {"ma": 99}}))

    assert time_reads()["min_ma"] == 100
    found = admin.follow(f"{SEARCH}&limit=1000", "certain")
    assert [it["number"] for it in found] == [number(i) for i in range(SPECIMENS)]
    [mention] = admin.timed("list mentions", 200, "GET", f"{path_of(oldest - 1)}/mentions")["mentions"]
    assert mention["specimen"] == number(oldest)
    admin.timed("list scales", 200, "GET", "/scales")
    admin.timed("show a history", 200, "GET", f"/scales/{quote(TIED)}/revisions")
    admin.timed("withdraw", 201, *withdrawal(0, last))


def about(ma, plus_minus):
    return {"ma": ma, "plus_minus": plus_minus}


def measure_with_error_bars():
    oldest = SPECIMENS - 1
    admin.timed("add error bars", 201, *revision(LONG, boundaries={BASE: about(145, 1), TOP: about(65, 1)}))
    admin.timed("add one at the end of the ties", 201, *revision(TIED, boundaries={number(0): about(90, 5)}))
    assert time_reads() == {"min_ma": 85, "max_ma": 146}

    # Each boundary is listed once, though this ring passes MIDDLE on its way in and out.
    refused("a name, by order alone", "contradiction", TIES + 5 + oldest, *statement(oldest, named(LATE)))
    refused("a ring of specimens", "contradiction", SPECIMENS, *statement(0, older_than(oldest)))
    refused("what its own name rules out", "contradiction", 4, *statement(oldest, measured(1, 2)))

    last = admin.timed("record", 201, *statement(oldest, measured(86, 87)))
    assert admin.call(200, "GET", f"/scales/{quote(TIED)}")["boundaries"][0]["range"] == {"min_ma": 85, "max_ma": 87}
    refused("a revision", "contradiction", TIES + 4 + oldest, *revision(TIED, boundaries={number(0): about(90, 3)}))
    admin.timed("withdraw", 201, *withdrawal(oldest, last))


def rename(period, to):
    return {"period": period, "to": to}


def measure_renames():
    """All and Early swap their names, so that no statement has its period's name, and then swap back."""
    oldest, spare = SPECIMENS - 1, longest_name("Spare")
    found = admin.call(200, "GET", f"{SEARCH}&limit=1000")
    admin.timed("rename every specimen's period", 201, *revision(LONG, rename=rename(ALL, spare)))
    admin.timed("rename and revise", 201, *revision(LONG, rename=rename(EARLY, ALL), boundaries={TOP: about(65, 2)}))
    admin.timed("rename it again, and revise", 201,
                *revision(LONG, rename=rename(spare, EARLY), boundaries={TOP: about(65, 1)}))
    assert admin.timed("search", 200, "GET", f"/search?scale={quote(LONG)}&period={quote(EARLY)}&limit=1000") == found
    listed = admin.timed("list statements", 200, "GET", f"{path_of(oldest)}/statements")
    assert listed["statements"][0]["period_now"] == EARLY
    refused("a name, by order alone", "contradiction", TIES + 5 + oldest, *statement(oldest, named(LATE)))

    for period, to in [(EARLY, spare), (ALL, EARLY), (spare, ALL)]:
        admin.call(201, *revision(LONG, rename=rename(period, to)))
    assert admin.call(200, "GET", f"{SEARCH}&limit=1000") == found


def measure_with_many_periods():
    """Boundary i becomes a year younger than i - 1, with a period between them."""
    count = TIES // 2
    admin.call(201, *revision(LONG, boundaries={MIDDLE: tie_to(count - 1)}))
    for last in range(TIES, count, -2_000):
        admin.call(201, *revision(TIED, boundaries={number(i): None for i in range(max(last - 2_000, count), last)}))
    for first in range(0, count, 600):
        batch = range(first, min(first + 600, count))
        admin.call(201, *revision(TIED, boundaries={number(i): about(round(90 - i / 1e6, 6), 5) for i in batch},
                                  periods={number(i): {"start": number(i - 1), "end": number(i)} for i in batch if i}))

    oldest = SPECIMENS - 1
    assert time_reads()["max_ma"] == 146
    admin.timed("revise", 201, *revision(LONG, boundaries={MIDDLE: tie_to(0)}))
    admin.timed("rename one of many", 201, *revision(TIED, rename=rename(number(1), number(0))))

    # This ring passes every specimen, and every period and boundary of Tied.
    youngest_period = {"named": {"scale": TIED, "period": number(count - 1)}}
    refused("a name, by order alone", "contradiction", 2 * count + 2 + oldest, *statement(oldest, youngest_period))


with tempfile.TemporaryDirectory() as folder:
    with server(folder, ADMIN):
        admin = Client(ADMIN)
        with ThreadPoolExecutor(8) as pool:
            fill(pool)
        add_ties()
        measure()

    with server(folder, ADMIN):
        assert admin.call(200, "GET", path_of(SPECIMENS - 1))["age"] == {"min_ma": 90, "max_ma": 145}
        measure_with_error_bars()
        measure_renames()
        if os.environ.get("MANY_PERIODS"):
            measure_with_many_periods()
