#!/usr/bin/env python3
"""Fills the built server in the costliest shape, times each route, and then kills and restarts it.

Every specimen is in one succession, and every name leads through one long chain of ties. The scales
reach their quota. slow/full_catalog.sh raises SPECIMENS until the other quotas are reached too.
"""
import http.client
import json
import os
import subprocess
import sys
import tempfile
import threading
import time
from concurrent.futures import ThreadPoolExecutor
from urllib.parse import quote

SPECIMENS = int(os.environ.get("SPECIMENS", 4_000))  # Each gets two statements.
DEFINITIONS = 20_000
ADMIN = {"name": "head", "password": "a long password"}

connections = threading.local()
headers = {"content-type": "application/json"}


def call(status, method, path, body=None):
    if not hasattr(connections, "own"):
        connections.own = http.client.HTTPConnection("127.0.0.1", int(os.environ["PORT"]))
    connections.own.request(method, path, body and json.dumps(body), headers)
    response = connections.own.getresponse()
    text = response.read()
    assert response.status == status, (method, path, response.status, text[:300])
    return json.loads(text)


def timed(what, *request):
    start = time.monotonic()
    reply = call(*request)
    print(f"{time.monotonic() - start:6.3f} s  {what}", flush=True)
    return reply


def number(i):
    return f"{'🪨' * 94}{i:06}"  # A name may have 100 characters, of up to four bytes each.


def path_of(i):
    return "/specimens/" + quote(number(i))


def statement(i, age):
    return "POST", path_of(i) + "/statements", {"age": age}


def older_than(i):
    return {"older_than": number(i)}


def revision(changes):
    return "POST", "/scales/Long/revisions", changes


def follow_pages(search):
    numbers, cursor = [], ""
    while cursor is not None:
        page = call(200, "GET", f"{search}&from={cursor}")
        numbers += [specimen["number"] for specimen in page["certain"]]
        cursor = page.get("next")
    return numbers


def fill(pool):
    def post_all(requests):
        list(pool.map(lambda request: call(201, *request), requests))

    call(201, "POST", "/scales", {
        "name": "Long",
        "boundaries": {"base": {"ma": 145}, "top": {"ma": 66}},
        "periods": {"All": {"start": "base", "end": "top"}},
    })
    post_all(("POST", "/specimens", {"number": number(i), "description": "x" * 2000})
             for i in range(SPECIMENS))
    post_all(statement(i, {"named": {"scale": "Long", "period": "All"}}) for i in range(SPECIMENS))

    # Each write checks its whole group, so short runs are linked first and then joined in pairs.
    post_all(statement(i, older_than(i - 1)) for i in sorted(range(1, SPECIMENS), key=lambda i: i & -i))


def measure():
    ties = DEFINITIONS - 5
    chain = {f"t{i}": {"same_as": {"scale": "Ties", "boundary": f"t{i + 1}"}} for i in range(ties)}
    chain[f"t{ties - 1}"] = {"ma": 65}
    names = list(reversed(chain))
    timed("define a scale", 201, "POST", "/scales",
          {"name": "Ties", "boundaries": {name: chain[name] for name in names[:ties // 2]}})
    timed("add to it", 201, "POST", "/scales/Ties/revisions",
          {"boundaries": {name: chain[name] for name in names[ties // 2:]}})
    call(409, *revision({"boundaries": {"one too many": {"ma": 1}}}))

    timed("revise every specimen's period", 201,
          *revision({"boundaries": {"top": {"same_as": {"scale": "Ties", "boundary": "t0"}}}}))
    ring = timed("refuse a ring", 409, *statement(0, older_than(SPECIMENS - 1)))
    assert len(ring["chain"]) == SPECIMENS
    timed("refuse a measurement", 409, *statement(0, {"measured": {"min_ma": 1, "max_ma": 2}}))
    last = timed("record", 201, *statement(0, {"measured": {"min_ma": 100, "max_ma": 101}}))
    timed("refuse a revision", 409, *revision({"boundaries": {"base": {"ma": 99}}}))

    assert timed("show a specimen", 200, "GET", path_of(SPECIMENS - 1))["age"]["min_ma"] == 100
    found = timed("search", 200, "GET", "/search?scale=Long&period=All&limit=1000")
    assert found["certain"] and not found["possible"]
    assert follow_pages("/search?scale=Long&period=All&limit=1000") == [number(i) for i in range(SPECIMENS)]
    found = timed("search in vain", 200, "GET", "/search?scale=Long&period=All&only=possible")
    assert not found["certain"] and not found["possible"]
    timed("list specimens", 200, "GET", "/specimens?limit=1000")
    timed("list scales", 200, "GET", "/scales")
    timed("show a scale", 200, "GET", "/scales/Ties")
    timed("show its history", 200, "GET", "/scales/Ties/revisions")
    timed("withdraw", 201, "POST", f"{path_of(0)}/statements/{last['statement']['id']}/withdrawal",
          {"reason": "a test"})


def start(folder):
    settings = {"DATA": folder, "ADMIN_NAME": ADMIN["name"], "ADMIN_PASSWORD": ADMIN["password"]}
    server = subprocess.Popen([os.environ["PROGRAM"]], env=os.environ | settings,
                              stdout=subprocess.PIPE, stderr=subprocess.DEVNULL)
    if not server.stdout.readline():
        sys.exit("the server didn't start")
    return server


def main():
    with tempfile.TemporaryDirectory() as folder:
        server = start(folder)
        try:
            headers["authorization"] = "Bearer " + call(200, "POST", "/login", ADMIN)["token"]
            with ThreadPoolExecutor(8) as pool:
                fill(pool)
            connections.own.close()  # It has been idle, so the server may have closed it.
            measure()

            server.kill()
            server.wait()
            server = start(folder)
            connections.own.close()
            assert call(200, "GET", path_of(SPECIMENS - 1))["age"] == {"min_ma": 65, "max_ma": 145}
        finally:
            server.kill()
            server.wait()


main()
