#!/usr/bin/env python3
"""Merges the largest twins that the limits allow in the built server, and then lists the most."""
from client import *


def merge_two_halves(sofia):
    """Each door of one half gets all of the other half as its candidates."""
    a, b = sofia.new_lanes("ab")
    older, newer = [sofia.sync("mapping", doors(MAX_ON_LANE // 2 - 1, name))["ids"] for name in "ab"]
    sofia.merge_twin("two halves of a lane", b, a)
    assert sofia.walk(b)[1:-1] == newer + older
    assert call("duplicates", sofia.token, "/duplicates")["duplicates"][0]["candidates"] == older
    sofia.merge_door("two doors on a merged lane", newer[-1], older[0])


def fill_from_an_old_map(sofia, ana):
    """Ana fills a lane that has since joined a second, and that one a third."""
    c, d, e = sofia.new_lanes("cde")
    ana.version = sofia.version
    older = sofia.sync("mapping", doors(100, "c"))["ids"]
    sofia.merge_twin("an empty lane", e, d)
    sofia.merge_twin("an empty lane", d, c)
    receipt = ana.sync("a row on a twice-merged lane", doors(MAX_ON_LANE - 102, "e"))
    assert ana.walk(c)[1:-1] == receipt["ids"] + older
    assert receipt["possible_duplicates"] == receipt["ids"]


def merge_closed_lanes(sofia, hub, top):
    """Each copy has 500 passages. 25 syncs close all of it, and 25 every other passage."""
    f, g = sofia.new_lanes("fg")
    bends = {}
    for name in "fg":
        split = {"type": "split_lane", "name": "bend", "at": f"just below top, {name}"}
        bends[name] = sofia.sync("mapping", [split] * (MAX_ON_LANE // 2 - 2))["ids"]

    first_map = sofia.version
    for name in "fg":
        ends = [hub] + bends[name] + [top]
        for spans in [[(hub, top)], list(zip(ends, ends[1:]))[::2]] * 25:
            sofia.version = first_map
            sofia.sync("mapping", [
                {"type": "close_passage", "lane": name, "from": f"#{low}", "to": f"#{high}"}
                for low, high in spans])

    sofia.merge_twin("closed lanes", g, f)
    sofia.merge_twin("junctions on a full lane", bends["g"][1], bends["f"][0])


def merge_a_hub(sofia):
    """The newer junction has all the lanes that it may, and they hold the rest of the map."""
    older, hub, far = sofia.sync("mapping", [junction(n) for n in ("older", "hub", "far")])["ids"]
    spokes = [lane(f"spoke {n}", f"#{hub}", "far") for n in range(MAX_AT_JUNCTION)]
    spokes = sofia.sync("mapping", spokes)["ids"]
    for n in range((MAX_THINGS - sofia.last_id) // (MAX_ON_LANE - 2)):
        door = {"type": "add_door", "side": "left", "at": f"just above #{hub}, spoke {n}"}
        sofia.sync("mapping", [door] * (MAX_ON_LANE - 2))

    sofia.merge_twin("a hub", hub, older)
    assert sofia.walk(spokes[0])[0] == older and sofia.walk(spokes[-1]) == [older, far]


def among_twins(sofia):
    """Fills the map with junctions of one name, each thousand of them unaware of the rest."""
    for _ in range(MAX_THINGS // MAX_CHANGES):
        sofia.version = 0
        sofia.sync("mapping", [junction("corner")] * MAX_CHANGES)

    first = call("the first twins", sofia.token, "/twins", limit=200)["twins"]
    assert [twin["id"] for twin in first] == list(range(1001, 1201))

    # This page ends early, and the next goes on from there.
    last = call("the last twins", sofia.token, "/twins", limit=200, **{"from": MAX_THINGS - 200})
    assert len(last["twins"][0]["candidates"]) == MAX_THINGS - MAX_CHANGES
    more = call("the last twins", sofia.token, "/twins", limit=1, **{"from": last["next"]})
    assert more["twins"][0]["id"] == last["twins"][-1]["id"] + 1

    call("a dismissal", sofia.token, f"/twins/{MAX_THINGS}", {"verdict": "different"})
    sofia.merge_twin("a merge among twins", MAX_THINGS - 1, 1)
    assert call("no more twins", sofia.token, "/twins", **{"from": MAX_THINGS - 1})["twins"] == []


with Server() as server:
    sofia = Carrier(log_in("sofia"))
    hub, top = sofia.sync("mapping", [junction("hub"), junction("top")])["ids"]
    merge_two_halves(sofia)
    fill_from_an_old_map(sofia, add_ana(sofia))
    merge_closed_lanes(sofia, hub, top)
    merge_a_hub(sofia)

    server.start_afresh("twins")
    among_twins(Carrier(log_in("sofia")))
