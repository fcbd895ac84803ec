#!/usr/bin/env python3
"""Opens data from the last build that kept closures by stretch, and closes, reopens and merges there.

In closures_by_stretch.tar.gz, two copies of a stairway have been merged into lane 3, but not their
wells 7 and 4. It reads 1 7 9 8 4 5 2, is closed from 7 to the school 8, and door 9 may be door 5.
Lane 10 reads 1 11 12 13 2. Version 5 closed all of it, and version 6 its first passage. Version 7,
which hadn't seen that, reopened the second passage and closed the first again."""
from client import *

unpack("closures_by_stretch.tar.gz")


def closed():
    return {lane["id"]: lane["closed"] for lane in call("the map", sofia.token, "/map")["lanes"]}


def send(kind, version, lane_id, low, high):
    sofia.version = version
    sofia.sync(kind, [{"type": kind, "lane": f"#{lane_id}", "from": f"#{low}", "to": f"#{high}"}])


with Server() as server:
    sofia = Carrier(log_in("sofia"))
    sofia.syncs = 100  # Her first ids have been used.
    assert closed() == {3: [[7, 8]], 10: [[1, 11], [12, 13], [13, 2]]}
    [review] = call("duplicates", sofia.token, "/duplicates")["duplicates"]
    assert (review["door"]["id"], review["candidates"]) == (9, [5])

    send("close_passage", 7, 3, 1, 4)
    sofia.merge_twin("the wells", 7, 4)
    send("reopen_passage", 5, 10, 1, 13)

    server.crash_and_restart()
    assert closed() == {3: [[1, 4], [4, 8]], 10: [[1, 11], [13, 2]]}
