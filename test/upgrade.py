#!/usr/bin/env python3
"""Merges a stairway with 200 doors on each copy, in data from the last build that had no twins.

In stairway_before_twins.tar.gz, Ana mapped the well 5, the chapel 6, the stairway 7 and its doors
in version 2. Bia mapped them all again, from 208 on, in version 3. One door is then removed."""
import os, tarfile
from client import *

with tarfile.open(os.path.join(os.path.dirname(__file__), "stairway_before_twins.tar.gz")) as saved:
    saved.extractall()

server = start()
try:
    sofia = Carrier(log_in("sofia"))
    twins = call("twins", sofia.token, "/twins")["twins"]
    assert [(twin["id"], twin["candidates"]) for twin in twins] == [(208, [5]), (209, [6]), (210, [7])]
    for twin in twins:
        sofia.merge_twin("a twin", twin["id"], twin["candidates"][0])

    server.kill()
    server.wait()
    server = start()

    anas = list(range(8, 208))
    for door in anas:
        reply = call("a door", sofia.token, f"/duplicates/{door + 203}", {"verdict": "same", "door": door})
        assert not reply["is_order_in_doubt"]

    walk = call("the stairway", sofia.token, "/lanes/210")["lane"]["walk"]
    assert [thing["id"] for thing in walk] == [5] + anas + [6]
    description = "200th door on the left above the well, Escada Azul"
    found = call("look up", sofia.token, "/lookup", description=description, map_version=1, earlier_syncs=3)
    assert found["id"] == anas[-1]

    sofia.remove("a removal", anas[0])
    address = call("an address", sofia.token, f"/doors/{anas[-1]}")["address"]
    assert address == description.replace("200th", "199th")
finally:
    server.kill()
    print_times()
