#!/usr/bin/env python3
"""Checks that what no quota limits can't fill the server's memory.

A small server gets more than its memory in writes that leave the catalog no larger, drawn at
random: revisions of every kind, refusals and changes of role, with and without idempotency keys.
Each has to get its usual answer. After a crash, each history has just what was accepted, in order.
"""
import random
import tempfile
from running import ADMIN, Client, enroll, server

MEMORY = "64M"
WRITES = 1_500
SCALES = ["S", "S2", "T"]
NAMES = [f"{i:095}" for i in range(400)]
EDGES = {"base": {"ma": 2}, "top": {"ma": 1}}

rng = random.Random(1)


def draw_revision(periods):
    """Returns a revision that fits a scale which has these periods, and updates them."""
    names = rng.sample(NAMES, rng.choice([0, 1, len(NAMES), len(NAMES)]))
    tie = rng.choice([{"ma": rng.randrange(100)}, {"same_as": {"scale": "S", "boundary": "top"}}])
    boundaries = {name: tie for name in names}
    if periods:
        changed = {name: None for name in periods}
        periods.clear()
    else:
        periods += names
        changed = {name: {"start": "base", "end": "top"} | ({"parent": names[i - 1]} if i else {})
                   for i, name in enumerate(names)}
    return {"boundaries": boundaries, "periods": changed}


with tempfile.TemporaryDirectory() as folder:
    with server(folder, STET_MEMORY=MEMORY):
        admin, curator = Client(ADMIN), enroll("cy", "curator")
        enroll("sam", "student")
        periods = {scale: [] for scale in SCALES}
        accepted = {scale: [({"boundaries": EDGES, "periods": {}}, "")] for scale in SCALES}
        for scale in SCALES:
            curator.call(201, "POST", "/scales", {"name": scale, "boundaries": EDGES})

        for n in range(WRITES):
            key = rng.choice([{}, {"idempotency-key": f"key-{n}"}])
            scale, note = rng.choice(SCALES), str(n).ljust(rng.choice([0, 2_000]), ".")
            path = f"/scales/{scale}/revisions"
            kind = rng.randrange(10)
            if kind == 0:
                admin.call(200, "PUT", "/members/sam/role", {"role": rng.choice(["student", "curator"])}, key)
            elif kind == 1:
                backward = {name: {"start": "top", "end": "base"} for name in NAMES}
                curator.call(409, "POST", path, {"periods": backward, "note": note}, key)
            else:
                changes = draw_revision(periods[scale])
                rng.choice([curator, admin]).call(201, "POST", path, changes | {"note": note}, key)
                accepted[scale].append((changes, note))

    with server(folder, STET_MEMORY=MEMORY):
        for scale in SCALES:
            assert [(it["changes"], it["note"]) for it in curator.history(scale)] == accepted[scale], scale
            curator.call(201, "POST", f"/scales/{scale}/revisions", {"note": "one more"})
