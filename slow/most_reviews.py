#!/usr/bin/env python3
"""Removes doors in the built server, from a full map on which half of them wait for a supervisor.

This takes up to a minute, and starves the scripts in test/ if it's run beside them. Run it in an
empty folder, with PROGRAM, PORT and URL set as they are for those."""
import os, sys

sys.path.insert(0, os.path.join(os.path.dirname(__file__), "..", "test"))
from client import *

HALF = (MAX_ON_LANE - 2) // 2
LANES = (MAX_THINGS - 2) // (2 * HALF + 1)


def first_review(sofia):
    return call("duplicates", sofia.token, "/duplicates", limit=1)["duplicates"][0]


with Server():
    sofia = Carrier(log_in("sofia"))
    ana = add_ana(sofia)
    spokes = [lane(f"spoke {n}", "hub", "top") for n in range(LANES)]
    ana.sync("mapping", [junction("hub"), junction("top")] + spokes)

    # Each of Sofia's doors has all of Ana's on its lane as candidates.
    rows = []
    for n in range(LANES):
        sofia.version = ana.version = 1
        rows.append([it.sync("mapping", doors(HALF, f"spoke {n}"))["ids"] for it in (ana, sofia)])

    older, newer = rows[0]
    full_map = sofia.version
    for door in older[:-1]:
        sofia.remove("a removal", door)
    assert first_review(sofia)["candidates"] == older[-1:]
    sofia.remove("a removal that closes the most reviews", older[-1])
    assert first_review(sofia)["door"]["id"] == rows[1][1][0]

    description = f"{ordinal(2 * HALF)} door on the left above hub, spoke 0"
    found = call("look up", ana.token, "/lookup", description=description, map_version=full_map)
    assert found["id"] == older[-1] and found["is_removed"]
    call("a removed door", ana.token, f"/doors/{older[-1]}", status=410)
    way = call("directions", ana.token, f"/doors/{newer[-1]}/directions", **{"from": "top"})
    assert way["steps"][0]["text"].endswith("the first door on the right below top.")
    assert not way["is_count_in_doubt"]
