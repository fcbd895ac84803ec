#!/usr/bin/env python3
"""Closes, reopens and adds doors from old maps on full lanes, in the built server."""
from client import *


def split(name, at):
    return {"type": "split_lane", "name": name, "at": at}


def passages(kind, name, ends):
    return [{"type": kind, "lane": name, "from": f"#{low}", "to": f"#{high}"} for low, high in ends]


def bends(name, count):
    """Returns the junctions of a lane, once it has this many between its ends."""
    added = sofia.sync("mapping", [split("bend", f"just below top, {name}")] * count)
    return [hub] + added["ids"] + [top]


def closed(lane_id):
    return call("a lane", sofia.token, f"/lanes/{lane_id}")["lane"]["closed"]


def reopen_past_new_junctions():
    """Each of the passages that Ana reopens has been split since her map."""
    [a] = sofia.new_lanes("a")
    ends = bends("a", MAX_ON_LANE // 2 - 2)
    ana.version = sofia.sync("mapping", passages("close_passage", "a", [(hub, top)]))["version"]
    sofia.sync("mapping", [split("new", f"just above #{end}, a") for end in ends[:-1]])

    reopening = {"type": "reopen_passage", "lane": "a", "from": "mine", "to": "top"}
    guess = [split("mine", "just above hub, a"), reopening]
    assert ana.sync("a reopening on a guess", guess, status=409)["error"] == "order_changed"
    ana.sync("reopenings past new junctions", passages("reopen_passage", "a", zip(ends, ends[1:])))
    assert closed(a) == []


def reopen_among_closures():
    """A hundred closures of a full lane are each cut into 250 parts."""
    [b] = sofia.new_lanes("b")
    ends = bends("b", MAX_ON_LANE - 2)
    first_map = sofia.version
    for _ in range(100):
        sofia.version = first_map
        sofia.sync("mapping", passages("close_passage", "b", [(hub, top)]))

    every = list(zip(ends, ends[1:]))
    sofia.sync("reopenings among closures", passages("reopen_passage", "b", every[::4]))
    sofia.sync("closings among closures", passages("close_passage", "b", every[::8]))
    assert len(closed(b)) == len(every) - len(every[4::8])


def add_past_the_other_copy():
    """Each of Ana's doors is past a third of a lane that only her copy had, from each of Sofia's."""
    c, d = sofia.new_lanes("cd")
    third = (MAX_ON_LANE - 2) // 3
    ana.version = sofia.sync("mapping", doors(third, "c"))["version"]
    sofia.sync("mapping", doors(third, "d"))
    sofia.merge_twin("a lane", d, c)
    added = ana.sync("doors past the other copy", doors(2 * third, "c")[third:])
    assert added["possible_duplicates"] == added["ids"]


def add_past_newer_doors():
    """The same on a lane that was never merged, where Sofia's map lacked that third."""
    sofia.new_lanes("e")
    third, first_map = (MAX_ON_LANE - 2) // 3, sofia.version
    ana.version = first_map
    ana.sync("mapping", doors(third, "e"))
    sofia.sync("mapping", doors(third, "e"))
    added = ana.sync("doors past newer ones", doors(2 * third, "e")[third:])
    assert added["possible_duplicates"] == added["ids"]


def merge_across_new_junctions():
    """Two lanes share a hundred junctions, which came after their doors."""
    f, g = sofia.new_lanes("fg")
    ana.version = sofia.version
    sofia.sync("mapping", doors(398, "f"))
    door = {"type": "add_door", "side": "right", "at": "just below top, g"}
    newer = ana.sync("mapping", [door] * 398)["ids"]
    sofia.version = ana.version
    older = bends("f", 100)[1:-1]
    twins = sofia.sync("mapping", [split("bend", "just above hub, g")] * 100)["ids"]
    for twin, junction_id in zip(reversed(twins), older):
        sofia.merge_twin("a junction", twin, junction_id)

    sofia.merge_twin("lanes with shared junctions", g, f)
    assert call("a door", sofia.token, f"/doors/{newer[0]}")["is_possible_duplicate"]


with Server():
    sofia = Carrier(log_in("sofia"))
    ana = add_ana(sofia)
    hub, top = sofia.sync("mapping", [junction("hub"), junction("top")])["ids"]
    reopen_past_new_junctions()
    reopen_among_closures()
    add_past_the_other_copy()
    add_past_newer_doors()
    merge_across_new_junctions()
