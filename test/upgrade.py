#!/usr/bin/env python3
"""Merges a stairway with 200 doors on each copy, in data from the last build that had no twins.

In stairway_before_twins.tar.gz, Ana mapped the well 5, the chapel 6, the stairway 7 and its doors
in version 2. Bia mapped them all again, from 208 on, in version 3. One door is then removed."""
from client import *

unpack("stairway_before_twins.tar.gz")

with Server() as server:
    sofia = Carrier(log_in("sofia"))
    twins = call("twins", sofia.token, "/twins")["twins"]
    assert [(twin["id"], twin["candidates"]) for twin in twins] == [(208, [5]), (209, [6]), (210, [7])]
    for twin in twins:
        sofia.merge_twin("a twin", twin["id"], twin["candidates"][0])

    server.crash_and_restart()

    anas = list(range(8, 208))
    for door in anas:
        assert not sofia.merge_door("a door", door + 203, door)

    assert sofia.walk(210) == [5] + anas + [6]
    description = "200th door on the left above the well, Escada Azul"
    found = call("look up", sofia.token, "/lookup", description=description, map_version=1, earlier_syncs=3)
    assert found["id"] == anas[-1]

    sofia.remove("a removal", anas[0])
    address = call("an address", sofia.token, f"/doors/{anas[-1]}")["address"]
    assert address == description.replace("200th", "199th")
