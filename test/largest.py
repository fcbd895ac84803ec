#!/usr/bin/env python3
"""Fills the built server's map to its limits, kills the server, and uses each route at that size.

Then fills a second map, on which all lanes have one name and all junctions another, and
merges and removes the longest rows of doors on a third."""
import itertools
from client import *


def row_of_bars(ana):
    """Fills a lane with landmarks of one name, of the greatest length. Returns the door above them."""
    bar = {"type": "add_landmark", "side": "left", "name": LONG_BAR, "at": "just above gate"}
    door = {"type": "add_door", "side": "left", "at": "just below dead end"}
    ana.sync("one lane", [junction("gate"), junction("dead end"), lane("row", "gate", "dead end")])
    return ana.sync("a lane of bars", [bar] * (MAX_ON_LANE - 3) + [door])["ids"][-1]


def fill(sofia, ana):
    """Returns the first full lane's last door, and a door at the end of a long chain of lanes."""
    spokes = [lane(f"spoke {n}", "hub", "corner 0") for n in range(MAX_AT_JUNCTION - 1)]
    ana.sync("a hub", [junction("hub"), junction("corner 0")] + spokes)

    # Two carriers each fill half of one gap, so each of Sofia's doors has 499 candidates.
    sofia.version = ana.version
    half = (MAX_ON_LANE - 2) // 2
    ana.sync("half a lane", doors(half, "spoke 0"))
    assert len(sofia.sync("duplicates", doors(half, "spoke 0"))["possible_duplicates"]) == half
    ana.version = sofia.version

    for n in range(1, 100):
        near_door = ana.sync("a full lane", doors(MAX_ON_LANE - 2, f"spoke {n}"))["ids"][-1]
    ana.sync("over a limit", doors(1, "spoke 1"), status=409)

    ends = {"lane": "spoke 1", "from": "hub", "to": "corner 0"}
    pair = [{"type": kind, **ends} for kind in ("reopen_passage", "close_passage")]
    ana.sync("closures", pair * (MAX_CHANGES // 2))
    every_lane = [{**pair[0], "lane": f"spoke {n}"} for n in range(100)]
    ana.sync("every full lane at once", every_lane * (MAX_CHANGES // 100))

    # The rest is a chain of short lanes, with names of the greatest length.
    corners = 0
    while (links := min(MAX_CHANGES, MAX_THINGS - 1 - ana.last_id) // 2) > 0:
        changes = []
        for n in range(corners, corners + links):
            name = f"link {n} ".ljust(120, "ã")
            changes += [junction(f"corner {n + 1}"), lane(name, f"corner {n}", f"corner {n + 1}")]
        ana.sync("short lanes", changes)
        corners += links

    last = {"type": "add_door", "side": "left", "at": f"just below corner {corners}"}
    far_door = ana.sync("one door", [last] * (MAX_THINGS - ana.last_id))["ids"][-1]
    ana.sync("over a limit", [last], status=409)
    return near_door, far_door, corners


def among_namesakes(sofia):
    """Maps a chain of lanes called "beco" between junctions called "corner", and asks about it."""
    corners, lanes = [], []
    while len(corners) < MAX_THINGS // 2 - MAX_CHANGES:
        corners += sofia.sync("namesakes", [junction("corner")] * MAX_CHANGES)["ids"]
    links = [lane("beco", f"#{low}", f"#{high}") for low, high in zip(corners, corners[1:])]
    for at in range(0, len(links), MAX_CHANGES):
        lanes += sofia.sync("namesakes", links[at:at + MAX_CHANGES])["ids"]

    low, high = corners[-2:]
    new_door = {"type": "add_door", "side": "left", "at": f"just above #{low}"}
    [door] = sofia.sync("namesakes", [new_door])["ids"]
    address = call("a namesake's address", sofia.token, f"/doors/{door}")["address"]
    assert address == f"first door on the left above corner #{low}, beco #{lanes[-1]}"

    def send(change, is_clear):
        reply = sofia.sync("a change among namesakes", [change], 201 if is_clear else 409)
        assert is_clear or reply["error"] == "ambiguous"

    # Wherever labels are read together, each is given by name and by id.
    for mark, way in itertools.product(["corner", f"#{low}"], ["beco", f"#{lanes[-1]}"]):
        is_clear = (mark, way) != ("corner", "beco")
        found = call(
            "look up among namesakes", sofia.token, "/lookup", status=200 if is_clear else 409,
            description=f"first door on the left above {mark}, {way}", map_version=sofia.version)
        assert found["id"] == door if is_clear else found["error"] == "ambiguous"

        send({"type": "add_door", "side": "right", "at": f"just above {mark}, {way}"}, is_clear)
        renaming = {"type": "rename_landmark", "landmark": mark, "lane": way, "name": "corner"}
        send(renaming, mark != "corner")
        for end in ["corner", f"#{high}"]:
            closing = {"type": "close_passage", "lane": way, "from": mark, "to": end}
            send(closing, end != "corner" or (mark != "corner" and way != "beco"))


def merge_long_rows(sofia, ana):
    """Merges rows that two carriers mapped, and adds to them from the map that one of them had."""
    sofia.sync("rows", [junction("hub"), junction("top")])
    lanes = sofia.new_lanes("abc")
    start = sofia.version

    def map_twice(name, count):
        sofia.version = ana.version = start
        return [carrier.sync("rows", doors(count, name))["ids"] for carrier in (sofia, ana)]

    def merge(door, other):
        return sofia.merge_door("a merge in a row", door, other)

    # A third of the lane shifts at once, which nearly fills it.
    older, newer = map_twice("a", (MAX_ON_LANE - 2) // 3)
    assert not merge(newer[0], older[-1])
    assert ana.walk(lanes[0])[1:-1] == older + newer[1:]

    # Each of these shifts one door.
    older, newer = map_twice("b", (MAX_ON_LANE - 2) // 3)
    assert not any(merge(door, other) for door, other in zip(newer, older))
    assert ana.walk(lanes[1])[1:-1] == older

    # Each new door is placed among hundreds that have been merged since Ana's map.
    older, newer = map_twice("c", 200)
    assert not any(merge(door, other) for door, other in zip(reversed(newer), reversed(older)))
    more = doors(MAX_ON_LANE - 202, "c")[200:]
    upload = {"id": "more", "map_version": start, "earlier_syncs": [ana.version], "changes": more}
    added = call("a row from an old map", ana.token, "/syncs", upload, 201)["ids"]
    assert ana.walk(lanes[2])[1:-1] == older + added


def remove_a_long_row(sofia, ana):
    """Removes half a lane, and then fills the rest from a map that still has those doors."""
    [lane_id] = sofia.new_lanes("d")
    row = doors(MAX_ON_LANE - 2, "d")
    older = sofia.sync("rows", row[:len(row) // 2])["ids"]
    ana.version = sofia.version
    for door in older:
        sofia.remove("a removal in a row", door)

    added = ana.sync("a row past removed doors", row[len(row) // 2:])["ids"]
    assert ana.walk(lane_id)[1:-1] == added


with Server() as server:
    sofia = Carrier(log_in("sofia"))
    ana = add_ana(sofia)
    door_above_bars = row_of_bars(ana)
    near_door, far_door, corners = fill(sofia, ana)

    server.crash_and_restart()

    whole = call("the map", ana.token, "/map")
    assert whole["map_version"] == ana.version and len(whole["lanes"]) == 200 + corners
    assert len(call("a lane", ana.token, "/lanes/3", heading="down")["lane"]["walk"]) == MAX_ON_LANE

    description = "998th door on the left above hub, spoke 99"
    found = call("look up", ana.token, "/lookup", description=description, map_version=ana.version)
    assert found["id"] == near_door and found["address"] == description

    way = call("directions", ana.token, f"/doors/{far_door}/directions", **{"from": "hub"})
    assert len(way["steps"]) == corners + 1

    # A search that ends just as it reaches the CPU limit is the likeliest to be stopped, so this
    # tries many lengths.
    for corner in range(0, corners // 2, corners // 60):
        start_at = {"from": f"corner {corner}"}
        way = call("directions", ana.token, f"/doors/{far_door}/directions", **start_at)
        assert len(way["steps"]) == corners - corner

    assert call("no twins", sofia.token, "/twins") == {"twins": [], "next": None}

    way = call("past the bars", ana.token, f"/doors/{door_above_bars}/directions", **{"from": "gate"})
    assert way["steps"][0]["text"].endswith(f"above {LONG_BAR} (the 997th one you come to).")

    review = call("list duplicates", sofia.token, "/duplicates", limit=200)["duplicates"][0]
    door, other = review["door"]["id"], review["candidates"][-1]
    is_in_doubt = sofia.merge_door("merge", door, other)
    assert is_in_doubt  # The lane is full.

    move = {"map_version": ana.version, "at": "just above hub, spoke 100", "side": "left"}
    moved = call("move", sofia.token, f"/doors/{near_door}/move", move)
    assert moved["address"] == "first door on the left above hub, spoke 100"

    sofia.remove("remove", other)
    call("a removed door", ana.token, f"/doors/{door}", status=410)
    review = call("list duplicates", sofia.token, "/duplicates", limit=200)["duplicates"][0]
    assert other not in review["candidates"]

    server.start_afresh("namesakes")
    among_namesakes(Carrier(log_in("sofia")))

    server.start_afresh("rows")
    sofia = Carrier(log_in("sofia"))
    ana = add_ana(sofia)
    merge_long_rows(sofia, ana)
    remove_a_long_row(sofia, ana)
