// Tests of what a sync's ids and versions mean, and that it's saved once.
import tasks
import server/scenarios { anonymous, day, kill, start, wait }
import ./model/world { merge_upload, new_world }
import ./scenes {
  close, door, entrance, junction, landmark, lane, map_beco_do_sol, new_carrier, refusal, rename,
  reopen, split, sync, try_sync, upload, walk, with_server,
}
import ./state { State }

test "each sync makes a new version, even after a crash" with scenarios {
  with_server(() => {
    ana = new_carrier("ana")
    expect try_sync(anonymous(), 0, [junction("the well")]).status() == 401
    expect sync(ana, 0, [entrance("the bus stop")]).body
      == `{"version":1,"ids":[1],"possible_duplicates":[]}`

    kill()
    start([])
    receipt = sync(ana, 1, [junction("the well"), lane("Beco do Sol", "bus stop", "well")])
    expect receipt.body == `{"version":2,"ids":[2,3],"possible_duplicates":[]}`
    expect walk(ana, 3) == "1 2" and walk(ana, 3, "down") == "2 1"

    map = ana.get("/map")
    expect map.int_at("map_version") == 2 and map.text_at("lanes.0.name") == "Beco do Sol"
    expect map.json_at("junctions.0") == `{"id":1,"name":"the bus stop","is_entrance":true}`
    expect anonymous().get("/map").status() == 401 and ana.get("/lanes/1").status() == 404
  })
}

test "a name means what it did on the carrier's map" with scenarios {
  with_server(() => {
    (ana, bia) = (new_carrier("ana"), new_carrier("bia"))
    _ = sync(ana, 0, [junction("the well"), junction("the school")])
    _ = sync(bia, 0, [junction("the well")])

    new_lane = [lane("Beco do Sol", "the well", "the school")]
    expect refusal(try_sync(bia, 0, new_lane)) == "404 unknown_landmark"
    expect refusal(try_sync(bia, 2, new_lane)) == "409 ambiguous"
    expect refusal(try_sync(bia, each(-1, 3), new_lane)) == "409 unknown_version"
    expect walk(ana, sync(ana, 1, new_lane).int_at("ids.0")) == "1 2"
    expect walk(ana, sync(bia, 2, [lane("Beco da Lua", "#3", "#2")]).int_at("ids.0")) == "3 2"
  })
}

test "a sync with a bad change names it, and saves nothing" with scenarios {
  with_server(() => {
    ana = new_carrier("ana")
    reply = try_sync(ana, 0, [junction("the well"), lane("Beco do Sol", "the well", "the well")])
    expect refusal(reply) == "409 same_junction" and reply.text_at("field") == "changes[1]"
    expect try_sync(ana, 0, [junction("the well"), junction("a, b")]).status() == 400
    expect ana.get("/map").body == `{"map_version":0,"junctions":[],"lanes":[]}`
  })
}

test "a sync that's sent again a week later adds nothing" with scenarios {
  with_server(() => {
    (ana, bia) = (new_carrier("ana"), new_carrier("bia"))
    map_beco_do_sol(ana)
    monday = upload("monday", 1, [door("left", "just above the bakery")])
    first = ana.post("/syncs", monday)
    wait(day * 7)
    expect ana.post("/syncs", monday).body == first.body
    expect walk(ana, 3) == "1 4r 9l 5l 6r 7l 8l 2"

    other = upload("monday", 1, [door("right", "just below the bakery")])
    expect refusal(ana.post("/syncs", other)) == "409 id_reused"
    expect bia.post("/syncs", other).int_at("version") == 3
  })
}

test "a carrier who syncs but can't download goes on from their own map" with scenarios {
  with_server(() => {
    (ana, bia) = (new_carrier("ana"), new_carrier("bia"))
    map_beco_do_sol(ana)
    _ = sync(bia, 1, [door("left", "just above the bus stop")])
    _ = sync(ana, 1, [door("left", "just above the bakery")])

    description = "first door on the left above the bus stop"
    more = [door("right", "just past the {description}")]
    expect ana.post("/syncs", upload("more", 1, more, [3])).int_at("version") == 4
    expect walk(ana, 3) == "1 9l 4r 10l 11r 5l 6r 7l 8l 2"

    path = "/lookup?description={description.percent_encode()}&map_version=1"
    expect ana.get("{path}&earlier_syncs=3&earlier_syncs=4").int_at("id") == 10
    expect refusal(ana.get("{path}&earlier_syncs=4")) == "409 incomplete_map"
    expect refusal(ana.get("{path}&earlier_syncs=5")) == "409 unknown_version"
  })
}

test "a guessed id is refused once someone else has taken ids, and the receipt's id works"
    with scenarios {
  with_server(() => {
    (ana, bia) = (new_carrier("ana"), new_carrier("bia"))
    map_beco_do_sol(ana)
    _ = sync(bia, 1, [door("right", "just above the bakery")])

    // Ana expects her landmarks to be 9 and 10, but Bia's door is 9, so 10 would be the chapel.
    landmarks = [
      landmark("the chapel", "left", "just above the bus stop"),
      landmark("the bakery", "left", "just below the water tank"),
    ]

    reply =
      try_sync(ana, 1, [landmarks[0], landmarks[1], door("left", "just above the bakery #10")])
    expect walk(ana, 3) == "1 4r 9r 5l 6r 7l 8l 2"
    expect refusal(reply) == "409 guessed_id" and reply.text_at("field") == "changes[2]"

    bakery = sync(ana, 1, landmarks).int_at("ids.1")
    rest = upload("the rest", 1, [door("left", "just above the bakery #{bakery}")], [3])
    expect ana.post("/syncs", rest).status() == 201
    expect walk(ana, 3) == "1 10l 4r 9r 5l 6r 7l 8l 11r 12l 2"
  })
}

test "whatever fails, carriers who sync at once and retry each get all their doors once"
    with scenarios {
  with_server(() => {
    carriers = [new_carrier("ana"), new_carrier("bia")]
    map_beco_do_sol(carriers[0])
    two_doors = upload("today", 1, [
      door("left", "just above the bus stop"),
      door("right", "just past the first door on the left above the bus stop"),
    ])

    replies = simulate(() => tasks.map_index(2, i => carriers[i].post("/syncs", two_doors)))
    version = carriers[0].get("/map").int_at("map_version")
    expect walk(carriers[0], 3).words().count() == 7 + 2 * (version - 1)
    for reply in replies {
      if reply.end is :status(201) { expect reply.int_at("version") <= version }
    }

    for i, carrier in carriers {
      retry = carrier.post("/syncs", two_doors)
      expect retry.status() == 201
      if replies[i].end is :status(201) { expect retry.body == replies[i].body }
    }

    expect walk(carriers[0], 3) == "1 11l 12r 9l 10r 4r 5l 6r 7l 8l 2"
  })
}

// The lanes and entrances, with names in place of ids.
fn without_ids(state: State) -> List<Text> {
  state.lanes.all().values().flat_map(lane => List.filled_by(lane.spots.size, at => {
    mark = state.landmarks.get(lane.spots[at].thing.id)
    name = mark?.name_on(state.current()) else "a door"
    "{lane.name} {name} {mark?.is_entrance else false} {lane.closed_stretches()[at]}"
  }))
}

// Merges changes that Ana made on the first map, after Bia has synced the others.
fn merged_after(others: [Text], changes: [Text]) -> List<Text> {
  var state = new_world().state
  for n, other in others {
    _ = merge_upload(edit state, "bia", upload("{n}", 1, [other]))
  }

  _ = merge_upload(edit state, "ana", upload("mine", 1, changes))
  without_ids(state)
}

test "an id in any label means the same whoever synced first, or else the sync is refused" {
  changes = [
    junction("a"),  // 7
    junction("b"),
    junction("c"),
    lane("x", "b", "c"),  // 10
    lane("y", "b", "c"),
    split("d", "just above b, y"),
    split("e", "just above d"),  // 13
    close("y", "b", "d"),
    each(
      lane("z", "#8", "c"),
      lane("z", "c", "#8"),
      door("left", "just above #13"),
      door("left", "just above b, #11"),
      landmark("f", "left", "just above #13"),
      split("f", "just above #13"),
      rename("#13", "f"),
      `{"type":"rename_landmark","landmark":"d","lane":"#11","name":"f"}`,
      `{"type":"set_entrance","junction":"#13","is_entrance":true}`,
      close("#11", "b", "c"),
      close("y", "#13", "c"),
      close("y", "c", "#13"),
      reopen("#11", "b", "c"),
    ),
  ]

  (meant, ids_taken) = (merged_after([], changes), each(0..4))
  others = List.filled(ids_taken, junction("elsewhere")) + [rename("foot", "foot")]
  merged = merged_after(others, changes) catch error.Error { status: 404 | 409, .. } {
    expect ids_taken > 0
    return
  }

  expect merged == meant
}
