// Scenes in which supervisors remove doors.
import tasks
import server/scenarios { Reply, TestClient, kill, start }
import ./scenes {
  add_member, ask_the_way, close, door, escada_azul, landmark, lane, log_in, look_up,
  map_the_bakery, map_the_hill, map_twice, merge_door, merge_twin, new_carrier, past_doors, refusal,
  row_of_doors, split, step_texts, sync, try_merge_door, try_merge_twin, try_move, try_sync, upload,
  waiting, walk, with_server,
}

// Makes version 1, in which lane 3 reads "1 4r 5l 6l 7l 2" on the way up. Returns the supervisor.
fn map_three_doors() -> TestClient {
  sofia = log_in("sofia")
  map_the_bakery(sofia, row_of_doors(3))
  sofia
}

fn try_remove(member: TestClient, id: Int) -> Reply { member.post("/doors/{id}/remove", "") }

fn remove(supervisor: TestClient, id: Int) { expect try_remove(supervisor, id).status() == 200 }

test "a removed door is no longer shown or counted, even after a restart" with scenarios {
  with_server(() => {
    sofia = map_three_doors()
    expect try_remove(sofia, 6).body == `{"id":6,"map_version":2}`
    if each(false, true) {
      kill()
      start([])
    }

    expect walk(sofia, 3) == "1 4r 5l 7l 2"
    expect sofia.get("/map").json_at("lanes.0") == sofia.get("/lanes/3").json_at("lane")
    address = sofia.get("/doors/7").text_at("address")
    expect address == "second door on the left above the bakery, Beco do Sol"
    expect step_texts(ask_the_way(sofia, "the bus stop", 7))
      == ["From the bus stop, walk up Beco do Sol to the second door on the left above the bakery."]

    expect look_up(sofia, 2, address).int_at("id") == 7
    expect refusal(look_up(sofia, 2, "third door on the left above the bakery"))
      == "404 unknown_door"
  })
}

test "a removed door has no address or directions, and can't be moved or removed" with scenarios {
  with_server(() => {
    sofia = map_three_doors()
    remove(sofia, 6)
    map = sofia.get("/map")
    for reply in [
      sofia.get("/doors/6"),
      ask_the_way(sofia, "the bus stop", 6),
      try_move(sofia, 6, each(1, 2), "left", "just above the bakery"),
      try_remove(sofia, 6),
    ] {
      expect refusal(reply) == "410 door_removed"
    }

    expect map.int_at("map_version") == 2 and sofia.get("/map").body == map.body
  })
}

test "only a supervisor removes, and only a door" with scenarios {
  with_server(() => {
    sofia = map_three_doors()
    expect try_remove(new_carrier("ana"), 6).status() == 403
    expect refusal(try_remove(sofia, each(4, 99, 3, 1, 0, -1))) == "404 not_found"
    expect sofia.get("/map").int_at("map_version") == 1
  })
}

test "a doorway that's opened again is a new door" with scenarios {
  with_server(() => {
    (sofia, ana) = (map_three_doors(), new_carrier("ana"))
    remove(sofia, 6)
    expect sync(ana, 2, [door("left", past_doors(1))]).body
      == `{"version":3,"ids":[8],"possible_duplicates":[]}`
    expect walk(ana, 3) == "1 4r 5l 8l 7l 2" and ana.get("/doors/6").status() == 410
  })
}

test "an old description still finds a removed door, and the doors past it" with scenarios {
  with_server(() => {
    sofia = map_three_doors()
    remove(sofia, 6)
    found = look_up(sofia, 1, "second door on the left above the bakery")
    expect found.status() == 200
    expect found.body == `{"id":6,"address":null,"map_version":2,"is_removed":true}`
    expect look_up(sofia, 1, "third door on the left above the bakery").body
      == sofia.get("/doors/7").body
  })
}

test "a change or a move from an old map still counts a removed door" with scenarios {
  with_server(() => {
    (sofia, ana) = (map_three_doors(), new_carrier("ana"))
    remove(sofia, 6)
    _ = sync(ana, 1, [door("right", past_doors(2)), door("right", past_doors(3))])
    expect walk(ana, 3) == "1 4r 5l 8r 7l 9r 2"
    expect try_move(sofia, 9, 1, "left", past_doors(2)).status() == 200
    expect walk(ana, 3) == "1 4r 5l 9l 8r 7l 2"
  })
}

test "once the door with the last id is removed, a map can't tell the next one" with scenarios {
  with_server(() => {
    sofia = map_three_doors()
    remove(sofia, 7)
    changes = [landmark("the bar", "left", past_doors(0)), door("left", "just above #8")]
    expect refusal(try_sync(sofia, 2, changes)) == "409 guessed_id"
    expect sync(sofia, 1, changes).json_at("ids") == "[8,9]"
  })
}

test "a passage stays closed when its doors are removed" with scenarios {
  with_server(() => {
    sofia = map_three_doors()
    _ = sync(sofia, 1, [close("Beco do Sol", "the bus stop", "the water tank")])
    for id in [5, 6] { remove(sofia, id) }
    expect sofia.get("/lanes/3").json_at("lane.closed") == "[[1,2]]"
    expect refusal(ask_the_way(sofia, "the bus stop", 7)) == "409 no_open_route"
  })
}

// Has each carrier add a door just above the bakery, from version 1. The first gets the id 8.
fn add_one_door_each(names: [Str]) {
  for name in names {
    _ = sync(new_carrier(name), 1, [door("left", past_doors(0))])
  }
}

test "a removed door doesn't wait, and is nobody's candidate" with scenarios {
  with_server(() => {
    sofia = map_three_doors()
    add_one_door_each(["ana", "bia", "caio"])
    expect waiting(sofia) == "9[8] 10[8,9]"

    remove(sofia, 8)
    expect waiting(sofia) == "10[9]"
    expect sofia.get("/doors/9").json_at("is_possible_duplicate") == "false"
    expect refusal(try_merge_door(sofia, 10, 8)) == "409 not_a_candidate"
    expect refusal(try_merge_door(sofia, 9, 8)) == "404 unknown_review"

    remove(sofia, 10)
    expect waiting(sofia) == "" and walk(sofia, 3) == "1 4r 9l 5l 6l 7l 2"
    expect ask_the_way(sofia, "the bus stop", 7).json_at("is_count_in_doubt") == "false"
    expect refusal(try_merge_door(sofia, 10, 9)) == "404 unknown_review"
  })
}

test "a merged door's id removes the door that stays" with scenarios {
  with_server(() => {
    sofia = map_three_doors()
    add_one_door_each(["ana", "bia"])
    expect not merge_door(sofia, 9, 8)
    expect try_remove(sofia, 9).body == `{"id":8,"map_version":5}`
    expect walk(sofia, 3) == "1 4r 5l 6l 7l 2"

    id = each(8, 9)
    for reply in [
      sofia.get("/doors/{id}"),
      ask_the_way(sofia, "the bus stop", id),
      try_move(sofia, id, 5, "left", past_doors(0)),
      try_remove(sofia, id),
    ] {
      expect refusal(reply) == "410 door_removed"
    }

    found = look_up(sofia, 3, "{each("first", "second")} door on the left above the bakery")
    expect found.body == `{"id":8,"address":null,"map_version":5,"is_removed":true}`
  })
}

test "a candidate goes with the door that it was merged into, wherever that has been moved"
    with scenarios {
  with_server(() => {
    sofia = map_three_doors()
    add_one_door_each(["ana", "bia", "caio", "davi"])
    expect not merge_door(sofia, 9, 8)
    _ = sync(sofia, 6, [lane("Rua Alta", "the bus stop", "the water tank")])
    expect try_move(sofia, 8, 7, "left", "just above the bus stop, Rua Alta").status() == 200

    remove(sofia, 8)
    expect waiting(sofia) == "11[10]" and walk(sofia, 12) == "1 2"
    expect refusal(try_merge_door(sofia, 11, 9)) == "409 not_a_candidate"
  })
}

test "a door that's synced later doesn't wait for a removed one, which bounds no gap"
    with scenarios {
  with_server(() => {
    sofia = map_three_doors()
    add_one_door_each(["ana"])
    for id in [8, 5] { remove(sofia, id) }
    add_one_door_each(["bia"])
    expect waiting(sofia) == ""

    _ = sync(log_in("ana"), 1, [door("left", past_doors(1))])
    expect waiting(sofia) == "10[9]"
  })
}

test "two doors keep the order that was known through a removed one" with scenarios {
  with_server(() => {
    // Only door 6, which Bia mapped as 7, says that Ana's 5 is below Bia's 8.
    sofia = map_twice(row_of_doors(2), row_of_doors(2))
    expect not merge_door(sofia, 7, 6)
    remove(sofia, 6)

    _ = sync(sofia, 1, row_of_doors(3))
    expect not merge_door(sofia, 9, 8)
    expect walk(sofia, 3) == "1 4r 5l 8l 10l 11l 2"
  })
}

// Makes version 2, in which lanes 5 and 6 are empty copies of Rua Alta. Returns the supervisor.
fn map_rua_alta_twice() -> TestClient {
  sofia = log_in("sofia")
  map_the_bakery(sofia)
  _ = sync(sofia, 1, List.filled(2, lane("Rua Alta", "the bus stop", "the water tank")))
  sofia
}

// A row of doors up the newer copy.
fn row_on_rua_alta(count: Int) -> List<Text> {
  List.filled(count, door("right", "just below the water tank, #6"))
}

test "that order is still known once its lane has joined another" with scenarios {
  with_server(() => {
    sofia = map_rua_alta_twice()

    // Only door 7, which Bia mapped as 10, says that her 9 is below Ana's 8.
    for name in ["ana", "bia"] { _ = sync(new_carrier(name), 2, row_on_rua_alta(2)) }
    expect not merge_door(sofia, 10, 7)
    is_removed_first = each(false, true)
    if is_removed_first { remove(sofia, 7) }
    _ = merge_twin(sofia, 6, 5)
    if not is_removed_first { remove(sofia, 7) }
    expect walk(sofia, 5) == "1 9l 8l 2"

    _ = sync(sofia, 2, row_on_rua_alta(3))
    expect not merge_door(sofia, 13, 9)
    expect walk(sofia, 5) == "1 11l 12l 9l 8l 2"
  })
}

test "two bars can be merged once the door between them is removed" with scenarios {
  with_server(() => {
    sofia = map_three_doors()
    _ = sync(sofia, 1, [1, 2].map(count => landmark("the bar", "right", past_doors(count))))
    expect refusal(try_merge_twin(sofia, 9, 8)) == "409 cannot_merge"
    remove(sofia, 6)
    _ = merge_twin(sofia, 9, 8)
    expect walk(sofia, 3) == "1 4r 5l 8r 7l 2"
  })
}

test "what an old map puts past a removed door goes where that door last stood" with scenarios {
  with_server(() => {
    sofia = map_twice(row_of_doors(2), row_of_doors(1))
    expect not merge_door(sofia, 7, 6)
    remove(sofia, 6)
    more = upload("more", 1, [door("right", past_doors(1))], [3])
    expect log_in("bia").post("/syncs", more).status() == 201
    expect walk(sofia, 3) == "1 4r 5l 8r 2"
  })
}

test "a removed door's last place gives way to the doors that are still there" with scenarios {
  with_server(() => {
    sofia = map_twice(row_of_doors(1), row_of_doors(1))
    expect not merge_door(sofia, 6, 5)
    between = [door("right", past_doors(1))]
    expect refusal(try_sync(sofia, 3, between)) == "409 order_changed"
    remove(sofia, 5)
    _ = sync(sofia, 3, between)
    expect walk(sofia, 3) == "1 4r 7r 2"
  })
}

test "on a merged lane too, what's put past a removed door stays between that door's neighbors"
    with scenarios {
  with_server(() => {
    // On version 3, the newer copy has just door 7. Then it gets 8 below that, and 9 above.
    sofia = map_rua_alta_twice()
    _ = sync(sofia, 2, row_on_rua_alta(1))
    _ = sync(sofia, 3, [door("left", "just above the bus stop, #6")] + row_on_rua_alta(1))
    is_removed_first = each(false, true)
    if is_removed_first { remove(sofia, 7) }
    _ = merge_twin(sofia, 6, 5)
    if not is_removed_first { remove(sofia, 7) }

    count = each("left above the bus stop", "right below the water tank")
    _ = sync(sofia, 3, [split("the well", "just past the first door on the {count}, #6")])
    expect walk(sofia, 5) == "1 8l 10 9l 2"
  })
}

test "what's put past a removed door keeps its place through two merges of reversed lanes"
    with scenarios {
  with_server(() => {
    sofia = log_in("sofia")
    map_the_bakery(sofia)
    _ = sync(
      sofia,
      1,
      [
        lane("Rua Alta", "the water tank", "the bus stop"),
        lane("Rua Alta", "the bus stop", "the water tank"),
      ] + row_on_rua_alta(1),
    )
    _ = sync(sofia, 2, [door("left", "just above the bus stop, #6")] + row_on_rua_alta(1))
    remove(sofia, 7)
    for (id, older) in [(6, 5), (5, 3)] { _ = merge_twin(sofia, id, older) }

    count = each("left above the bus stop", "right below the water tank")
    _ = sync(sofia, 2, [split("the well", "just past the first door on the {count}, #6")])
    expect walk(sofia, 3) == "1 8l 10 9l 4r 2"
  })
}

test "when a door is removed twice, merged into and counted from at once, no other is lost"
    with scenarios {
  with_server(() => {
    sofia = map_three_doors()
    add_one_door_each(["ana", "bia"])
    expect add_member(sofia, "rui", "supervisor").status() == 201
    (rui, ana) = (log_in("rui"), log_in("ana"))
    statuses = simulate(only: [], () => tasks.map_index(4, i => match i {
      0 => try_remove(sofia, 8).status()
      1 => try_remove(rui, 8).status()
      2 => try_merge_door(rui, 9, 8).status()
      else => try_sync(ana, 2, [door("right", past_doors(1))]).status()
    }))

    expect statuses[..2].sorted() == [200, 410] and statuses[3] == 201 and waiting(sofia) == ""
    expect (statuses[2], walk(sofia, 3)) is (200, "1 4r 10r 5l 6l 7l 2")
      | (404, "1 4r 9l 10r 5l 6l 7l 2")
  })
}

test "whatever fails, a removal is saved whole or not at all" with scenarios {
  with_server(() => {
    sofia = map_three_doors()
    add_one_door_each(["ana", "bia"])
    reply = simulate(() => try_remove(sofia, 8))
    if sofia.get("/map").int_at("map_version") == 3 {
      expect reply.end is not :status(200) and waiting(sofia) == "9[8]"
      remove(sofia, 8)
    }

    expect walk(sofia, 3) == "1 4r 9l 5l 6l 7l 2" and waiting(sofia) == ""
    expect sofia.get("/doors/8").status() == 410
  })
}

test "two doors with only a removed door between them are merged with no doubt" with scenarios {
  with_server(() => {
    sofia = map_the_hill([escada_azul()] + List.filled(3, door("right", "just below the chapel")))
    for (name, nth) in [("ana", "first"), ("bia", "second")] {
      place = "just past the {nth} door on the left above the bus stop"
      _ = sync(new_carrier(name), 1, [door("left", place)])
      if name == "ana" { remove(sofia, 5) }
    }

    expect walk(sofia, 3) == "1 4l 7l 8l 6l 2" and waiting(sofia) == "8[7]"
    expect not merge_door(sofia, 8, 7)
    expect walk(sofia, 3) == "1 4l 7l 6l 2"
  })
}
