// Scenes in which supervisors find twins, and decide.
import tasks
import server/scenarios { Reply, TestClient, kill, start }
import ./scenes {
  add_member, ask_the_way, close, closed_on, door, escada_azul, junction, landmark, lane, log_in,
  look_up, map_the_hill, map_twice, merge_door, merge_twin, new_carrier, past_doors, refusal,
  rename, reopen, split, step_texts, sync, try_merge_twin, try_move, try_sync, upload, waiting,
  walk, with_server,
}

fn stairs_past(count: Int) -> Text {
  if count == 0 { return "just above the well, Escada Azul" }
  "just past the {wording.ordinal_text(count)} door on the left above the well, Escada Azul"
}

fn stairway(door_count: Int) -> List<Text> {
  [
    split("the well", "just above the bakery"),
    junction("the chapel"),
    lane("Escada Azul", "the well", "the chapel", "stairway"),
  ] + List.filled_by(door_count, passed => door("left", stairs_past(passed)))
}

// Ana maps the well 5, the chapel 6, the stairway 7 and doors 8 and 9. Bia's are 10 to 15.
fn map_the_stairway() -> TestClient { map_twice(stairway(2), stairway(3)) }

// Returns each twin with its candidates, as in "10[5] 11[6]".
fn listed(supervisor: TestClient, query: Str = "") -> Text {
  reply = supervisor.get("/twins{query}")
  List
    .filled_by(reply.int_at("twins.size"), i => {
      "{reply.int_at("twins.{i}.id")}{reply.json_at("twins.{i}.candidates")}"
    })
    .join(" ")
}

fn tell_apart(supervisor: TestClient, id: Int) -> Reply {
  supervisor.post("/twins/{id}", `{"verdict":"different"}`)
}

// Expects the merge to be refused for that reason, and to change nothing.
fn expect_obstacle(supervisor: TestClient, id: Int, older: Int, obstacle: Obstacle) {
  map = supervisor.get("/map").body
  reply = try_merge_twin(supervisor, id, older)
  expect refusal(reply) == "409 cannot_merge" and reply.text_at("message") == "{obstacle.message}"
  expect supervisor.get("/map").body == map
}

// Syncs from version 1, with the carrier's own earlier syncs on top of it.
fn sync_offline(name: Str, earlier_syncs: [Int], changes: [Text]) -> Reply {
  log_in(name).post("/syncs", upload("{earlier_syncs} {changes.size}", 1, changes, earlier_syncs))
}

fn look_up_offline(carrier: TestClient, earlier_syncs: [Int], description: Str) -> Reply {
  query = earlier_syncs.map(version => "&earlier_syncs={version}").join("")
  carrier.get("/lookup?map_version=1{query}&description={description.percent_encode()}")
}

// A door, a bar and another door, walking up from the bakery.
fn bar_between_doors(name: Str) -> List<Text> {
  [
    door("left", past_doors(0)),
    landmark(name, "right", past_doors(1)),
    door("left", "just above {name}"),
  ]
}

test "twins are listed in order of id, a page at a time" with scenarios {
  with_server(() => {
    sofia = map_the_stairway()
    expect listed(sofia) == "10[5] 11[6] 12[7]"

    first = sofia.get("/twins?limit=2")
    expect first.int_at("twins.size") == 2
    expect first.json_at("twins.0")
      == `{"id":10,"type":"junction","name":"the well","candidates":[5]}`

    expect sofia.get("/twins?limit=1&from={first.text_at("next")}").body
      == `{"twins":[{"id":12,"type":"lane","name":"Escada Azul","candidates":[7]}],"next":null}`

    expect listed(sofia, "?limit=1&from={each("nonsense", "-4", "99999999999999999999")}")
      == "10[5]"
    expect sofia.get("/twins?limit={each(0, 201)}").status() == 400
  })
}

test "a candidate has the same type and today's name, and wasn't on the carrier's map"
    with scenarios {
  with_server(() => {
    bar = landmark("the bar", "right", "just above the bakery")
    sofia = map_twice(
      [bar, junction("the pier"), lane("Rua Alta", "the bus stop", "the pier")],
      [junction("the bar"), junction("Rua Alta"), junction("the dock"), junction("the dock")],
    )

    // This bar is on another lane, and Ana had her first one when she added her second.
    _ = sync(sofia, 2, [rename("the bar", "x"), landmark("x", "left", "just below the pier")])
    _ = sync(sofia, 1, [
      lane("Rua Baixa", "the bus stop", "the water tank"),
      landmark("x", "left", "just above the bus stop, Rua Baixa"),
    ])
    _ = log_in("ana").post("/syncs", upload("more", 1, [bar], [2]))
    _ = sync(sofia, 6, [rename("#15", "x")])
    expect listed(sofia) == ""

    _ = sync(sofia, 7, [rename("the pier", "THE  dock")])
    expect listed(sofia) == "10[6] 11[6]"
  })
}

test "a dismissal makes no version, and outlasts a restart" with scenarios {
  with_server(() => {
    sofia = map_twice(bar_between_doors("the bar"), bar_between_doors("Bar"))
    expect sofia.get("/twins").json_at("twins.0")
      == `{"id":9,"type":"landmark","name":"Bar","candidates":[6]}`

    expect tell_apart(sofia, 9).body == `{"map_version":3,"id":9}` and listed(sofia) == ""
    kill()
    start([])
    _ = sync(sofia, 3, [landmark("the bar", "right", "just above the bakery")])
    expect listed(sofia) == ""
  })
}

test "a dismissal is of the present candidates alone" with scenarios {
  with_server(() => {
    sofia = map_twice([junction("the pier"), junction("the dock")], [junction("the pier")])
    expect tell_apart(sofia, 7).status() == 200
    _ = sync(sofia, 3, [rename("the dock", "the pier")])
    expect listed(sofia) == "7[6]"
    expect tell_apart(sofia, 7).status() == 200 and listed(sofia) == ""
  })
}

test "only a supervisor decides, and only of a junction, lane or landmark" with scenarios {
  with_server(() => {
    (sofia, ana) = (map_the_stairway(), log_in("ana"))
    expect refusal(tell_apart(sofia, each(13, 16, 0))) == "404 not_found"
    expect ana.get("/twins").status() == 403 and tell_apart(ana, 10).status() == 403
  })
}

test "two bars become one, between the doors on either side of each" with scenarios {
  with_server(() => {
    sofia = map_twice(bar_between_doors("the bar"), bar_between_doors("Bar"))
    expect merge_twin(sofia, 9, 6) == 4 and listed(sofia) == ""
    expect walk(sofia, 3) == "1 4r 8l 5l 6r 10l 7l 2"
    expect step_texts(ask_the_way(sofia, "the bus stop", 7))
      == ["From the bus stop, walk up Beco do Sol to the second door on the left above the bar."]

    expect look_up(sofia, 3, "first door on the left above #9").int_at("id") == 10
    expect look_up(sofia, 4, "first door on the left above the bar").int_at("id") == 10
    expect refusal(look_up(sofia, 4, "first door on the left above #9")) == "404 unknown_landmark"
    expect try_merge_twin(sofia, 9, 6).status() == 404 and tell_apart(sofia, 9).status() == 404
  })
}

test "two bars with a known door between them aren't listed, and can't be merged" with scenarios {
  with_server(() => {
    sofia = map_the_stairway()
    _ = sync(sofia, 3, [
      landmark("the bar", "right", "just above the bakery"),
      door("left", "just above the bar"),
      landmark("the bar", "right", "just past the first door on the left above the bar"),
    ])

    expect listed(sofia) == "10[5] 11[6] 12[7]"
    expect_obstacle(sofia, 18, 16, :contradiction)
    expect_obstacle(sofia, 16, each(18, 16, 8, 5, 3, 99, -1), :not_an_older_twin)
  })
}

test "landmarks are only merged on one lane, and if no junction would have to move" with scenarios {
  with_server(() => {
    sofia = map_twice(
      [
        split("the well", "just above the bakery"),
        landmark("the bar", "left", "just above the well"),
      ],
      [
        landmark("the bar", "right", "just above the bakery"),
        split("the fork", "just above the bar"),
      ],
    )

    _ = sync(sofia, 1, [
      lane("Rua Alta", "the bus stop", "the water tank"),
      landmark("the bar", "left", "just above the bus stop, Rua Alta"),
    ])

    expect_obstacle(sofia, 7, 6, :junction_in_the_way)
    expect_obstacle(sofia, 10, 6, :on_different_lanes)
  })
}

test "a merge that needs a shift needs room on the lane" with scenarios {
  with_server(() => {
    room = each(0, 1)
    sofia = map_twice(bar_between_doors("the bar"), bar_between_doors("Bar"))
    _ = sync(sofia, 3, List.filled(991 - room, door("right", "just below the water tank")))
    if room == 0 {
      expect_obstacle(sofia, 9, 6, :lane_is_full)
    } else {
      _ = merge_twin(sofia, 9, 6)
    }
  })
}

test "a rename from an old map is of one copy there, and of the one that stays today"
    with scenarios {
  with_server(() => {
    sofia = map_twice(bar_between_doors("the bar"), bar_between_doors("the pub"))
    _ = merge_twin(sofia, 9, 6)
    expect sync(sofia, 3, [rename("the pub", "the inn")]).json_at("ids") == "[6]"
    expect look_up(sofia, 5, "first door on the right below the inn").int_at("id") == 5

    // Version 3 with that sync on top still has two landmarks, of which one was renamed.
    for (name, id) in [("the inn", 10), ("the bar", 7)] {
      description = "first door on the left above {name}".percent_encode()
      expect sofia.get("/lookup?map_version=3&earlier_syncs=5&description={description}")
          .int_at("id")
        == id
    }

    expect refusal(look_up_offline(sofia, [3], "first door on the left above the inn"))
      == "404 unknown_landmark"
  })
}

test "a dismissed candidate stays dismissed as the thing that it's merged into" with scenarios {
  with_server(() => {
    (inn, bar) =
      (landmark("the pub", "left", past_doors(0)), landmark("the bar", "left", past_doors(0)))
    sofia = map_twice([inn], [bar])
    _ = sync(sofia, 1, [bar])
    expect tell_apart(sofia, 7).status() == 200
    _ = sync(sofia, merge_twin(sofia, 6, 5), [rename("the pub", "the bar")])
    expect listed(sofia) == ""
  })
}

test "the lanes of two junctions meet at the one that stays" with scenarios {
  with_server(() => {
    sofia = map_the_stairway()
    expect merge_twin(sofia, 10, 5) == 4 and merge_twin(sofia, 11, 6) == 5
    expect listed(sofia) == "12[7]" and sofia.get("/map").int_at("junctions.size") == 4
    expect walk(sofia, 3) == "1 4r 5 2" and walk(sofia, 12) == "5 13l 14l 15l 6"
    expect ask_the_way(sofia, "the bus stop", 13).int_at("steps.1.from") == 5
    expect look_up(sofia, 5, "third door on the left above the well, #12").int_at("id") == 15
    expect look_up(sofia, 3, "third door on the left above #10, Escada Azul").int_at("id") == 15
    expect refusal(look_up(sofia, 3, "third door on the left above #5, #12")) == "404 unknown_lane"
  })
}

test "a merged junction takes its closure along, and is an entrance if either was" with scenarios {
  with_server(() => {
    sofia = map_twice(
      [
        door("left", past_doors(0)),
        split("the well", past_doors(1)),
        door("left", "just above the well"),
      ],
      [
        door("left", past_doors(0)),
        json.object()
          .put("type", "split_lane")
          .put("name", "the well")
          .put("at", past_doors(1))
          .put("is_entrance", true)
          .finish(),
        landmark("the bar", "right", "just above the well"),
        door("left", "just above the bar"),
        close("Beco do Sol", "the well", "the water tank"),
      ],
    )

    expect refusal(ask_the_way(sofia, "the bus stop", 5)) == "409 no_open_route"
    _ = merge_twin(sofia, 9, 6)
    expect walk(sofia, 3) == "1 4r 8l 5l 6 10r 11l 7l 2" and closed_on(sofia, 3) == "[[6,2]]"
    expect refusal(ask_the_way(sofia, "the bus stop", each(7, 11))) == "409 no_open_route"
    for from in ["#6", "#9"] {
      expect step_texts(ask_the_way(sofia, from, 5))
        == ["From the well, walk down Beco do Sol to the first door on the right below the well."]
    }
  })
}

test "junctions aren't merged backward, with a landmark, or with their lane's end" with scenarios {
  with_server(() => {
    sofia = map_the_stairway()
    expect_obstacle(sofia, 5, 10, :not_an_older_twin)
    expect_obstacle(sofia, 10, 4, :not_an_older_twin)
    expect_obstacle(sofia, 10, 2, :end_of_shared_lane)
    expect_obstacle(sofia, 11, 10, :end_of_shared_lane)
  })
}

// Three carriers each split the lane, which leaves "1 4r 7 6 5 2". Both 7 and 5 are the well.
fn map_a_fork_between_wells() -> TestClient {
  sofia = map_twice([split("the well", past_doors(0))], [split("the fork", past_doors(0))])
  _ = sync(sofia, 1, [split("the well", past_doors(0))])
  sofia
}

test "a closure keeps its junctions when they change order, made before the merge or after"
    with scenarios {
  with_server(() => {
    sofia = map_a_fork_between_wells()
    (from, to, expected) = each(
      ("#1", "#7", "[[1,6],[6,5]]"),
      ("#7", "#6", "[[6,5]]"),
      ("#7", "#2", "[[5,2]]"),
      ("#6", "#2", "[[6,5],[5,2]]"),
    )

    is_closed_first = each(false, true)
    if not is_closed_first { _ = merge_twin(sofia, 7, 5) }
    _ = sync(sofia, 4, [close("Beco do Sol", from, to)])
    if is_closed_first { _ = merge_twin(sofia, 7, 5) }
    expect walk(sofia, 3) == "1 4r 6 5 2" and closed_on(sofia, 3) == expected
  })
}

test "two junctions with a closure just between them are merged once it's reopened" with scenarios {
  with_server(() => {
    sofia = map_a_fork_between_wells()
    _ = sync(sofia, 4, [close("Beco do Sol", "#7", "#5")])
    expect_obstacle(sofia, 7, 5, :closed_between)
    _ = sync(sofia, 5, [reopen("Beco do Sol", "#7", "#5")])
    expect merge_twin(sofia, 7, 5) == 7 and closed_on(sofia, 3) == "[]"
  })
}

test "an old map can't have a passage or a new lane between two junctions that are now one"
    with scenarios {
  with_server(() => {
    sofia = map_a_fork_between_wells()
    _ = merge_twin(sofia, 7, 5)
    for change in [
      close("#3", "#7", "#5"),
      reopen("#3", "#5", "#7"),
      lane("Rua Alta", "#5", "#7"),
    ] {
      expect refusal(try_sync(sofia, 4, [change])) == "409 same_junction"
    }
  })
}

test "an old map's new lane and entrance are at the junction that stays, however often it's merged"
    with scenarios {
  with_server(() => {
    sofia = map_a_fork_between_wells()
    _ = merge_twin(sofia, 7, 6)
    _ = merge_twin(sofia, 6, 5)
    receipt = sync_offline(
      "sofia",
      [4],
      [
        junction("the peak"),
        lane("Rua Alta", "the well", "the peak"),
        door("left", "just above the well, Rua Alta"),
        `{"type":"set_entrance","junction":"the well","is_entrance":true}`,
      ],
    )

    expect receipt.json_at("ids") == "[8,9,10,5]" and walk(sofia, 9) == "5 10l 8"
    expect ask_the_way(sofia, "#7", 10).int_at("steps.0.from") == 5
    description = "first door on the left above the well, Rua Alta"
    expect look_up_offline(sofia, [4, 7], description).int_at("id") == 10
    expect look_up(sofia, 7, description).int_at("id") == 10
  })
}

test "a merge leaves at most 200 lanes at a junction" with scenarios {
  with_server(() => {
    extra = each(0, 1)
    sofia = map_twice(
      [junction("the hub"), junction("a")] + List.filled(100, lane("x", "the hub", "a")),
      [junction("the hub"), junction("b")] + List.filled(100 + extra, lane("y", "the hub", "b")),
    )

    if extra == 0 {
      _ = merge_twin(sofia, 107, 5)
    } else {
      expect_obstacle(sofia, 107, 5, :too_many_lanes)
    }
  })
}

// Makes versions 4, 5 and 6, in which Bia's stairway joins Ana's.
fn merge_the_stairway(supervisor: TestClient) {
  for id in [5, 6, 7] { expect merge_twin(supervisor, id + 5, id) == id - 1 }
}

test "a doubled stairway becomes one, and then so do its doors" with scenarios {
  with_server(() => {
    sofia = map_the_stairway()
    expect_obstacle(sofia, 12, 7, :different_ends)
    merge_the_stairway(sofia)
    expect listed(sofia) == "" and sofia.get("/map").int_at("lanes.size") == 2
    expect walk(sofia, 3) == "1 4r 5 2" and walk(sofia, 7) == "5 13l 14l 15l 8l 9l 6"
    expect sofia.get("/lanes/12").body == sofia.get("/lanes/7").body
    expect waiting(sofia) == "13[8,9] 14[8,9] 15[8,9]"

    expect not merge_door(sofia, 13, 8) and not merge_door(sofia, 14, 9)
    expect walk(sofia, 7) == "5 8l 9l 15l 6"
    description = "third door on the left above the well, Escada Azul"
    expect look_up(sofia, 8, description).int_at("id") == 15
    expect look_up_offline(sofia, [3], description).int_at("id") == 15
    expect refusal(look_up(sofia, 3, description)) == "409 ambiguous"
  })
}

test "closing either copy closes the stairway, until someone who saw that reopens it"
    with scenarios {
  with_server(() => {
    closing = close("Escada Azul", "the well", "the chapel")
    reopening = reopen("Escada Azul", "the well", "the chapel")
    sofia = map_twice(stairway(2), stairway(3) + [closing])
    expect ask_the_way(sofia, "the bus stop", 8).status() == 200
    merge_the_stairway(sofia)
    expect refusal(ask_the_way(sofia, "the bus stop", each(8, 13))) == "409 no_open_route"

    expect sync_offline("ana", [2], [reopening]).status() == 201
    expect refusal(ask_the_way(sofia, "the bus stop", 8)) == "409 no_open_route"
    expect sync_offline("bia", [3], [reopening]).json_at("ids") == "[7]"
    expect ask_the_way(sofia, "the bus stop", 8).status() == 200
    expect sync_offline("bia", [3, 8], [closing]).status() == 201
    expect refusal(ask_the_way(sofia, "the bus stop", 8)) == "409 no_open_route"
  })
}

// Ana maps lane 5 with door 6. Bia maps it the other way round, as lane 7 with doors 8, 9 and 10.
fn map_rua_nova() -> TestClient {
  from_the_top = "above the water tank, Travessa Nova"
  map_twice(
    [
      lane("Rua Nova", "the bus stop", "the water tank"),
      door("left", "just above the bus stop, Rua Nova"),
    ],
    [
      lane("Travessa Nova", "the water tank", "the bus stop"),
      door("right", "just {from_the_top}"),
      door("right", "just past the first door on the right {from_the_top}"),
      door("left", "just past the second door on the right {from_the_top}"),
    ],
  )
}

test "a lane that runs the other way joins in reverse, with its sides swapped" with scenarios {
  with_server(() => {
    sofia = map_rua_nova()
    expect listed(sofia) == "" and merge_twin(sofia, 7, 5) == 4
    expect walk(sofia, 5) == "1 10r 9l 8l 6l 2" and waiting(sofia) == "8[6] 9[6]"

    found = look_up(sofia, 3, "first door on the right above the water tank, Travessa Nova")
    expect found.int_at("id") == 8 and found.int_at("lane") == 5
    expect found.text_at("address") == "second door on the left above the bus stop, Rua Nova"

    // Door 8 is known to be above 9, on the lane that stays.
    expect not merge_door(sofia, 9, 6) and walk(sofia, 5) == "1 10r 6l 8l 2"
  })
}

// Maps a lane from the bus stop to the water tank, with a door before and after each junction.
fn lane_by(name: Str, junctions: [Str]) -> List<Text> {
  place = "just below the water tank, {name}"
  [lane(name, "the bus stop", "the water tank"), door("right", place)]
    + junctions.flat_map(it => [split(it, place), door("right", place)])
}

test "lanes are joined between their shared junctions, and each closure keeps its own two"
    with scenarios {
  with_server(() => {
    // Lane 5 is "1 6l 7 8l 9 10l 2", and lane 11 is "1 12l 13 14l 15 16l 2".
    sofia = map_twice(
      lane_by("Rua Alta", ["the fork", "the well"]) + [close("Rua Alta", "the fork", "the well")],
      lane_by("Rua Alta", ["the well", "the bend"]) + [close("Rua Alta", "the well", "the bend")],
    )

    _ = merge_twin(sofia, 13, 9)
    _ = merge_twin(sofia, 11, 5)
    expect walk(sofia, 5) == "1 12l 6l 7 8l 9 14l 15 16l 10l 2"
    expect waiting(sofia) == "12[6,8] 14[10] 16[10]"
    expect closed_on(sofia, 5) == "[[7,9],[9,15]]"
  })
}

test "lanes with their shared junctions in conflicting orders can't be merged" with scenarios {
  with_server(() => {
    sofia = map_twice(lane_by("Rua Alta", ["a", "b"]), lane_by("Rua Alta", ["b", "a"]))
    for (id, older) in [(13, 9), (15, 7)] { _ = merge_twin(sofia, id, older) }
    expect_obstacle(sofia, 11, 5, :conflicting_orders)
  })
}

test "the newer door waits, whichever lane it was on, and keeps its review and its carrier"
    with scenarios {
  with_server(() => {
    sofia = map_twice(lane_by("Rua Alta", []), lane_by("Rua Alta", []))
    extra = [door("left", "just above the bus stop, #5")]
    _ = sync(log_in("ana"), 3, extra)
    _ = sync(log_in("bia"), 3, extra)
    expect try_move(sofia, 8, 5, "left", "just above the bus stop, #7").status() == 200

    _ = merge_twin(sofia, 7, 5)
    expect waiting(sofia) == "8[6] 9[8] 10[8,9]"
    expect sofia.get("/duplicates").json_at("duplicates.0.added_by")
      == sofia.get("/duplicates").json_at("duplicates.2.added_by")
  })
}

test "landmarks become twins once their lanes are one" with scenarios {
  with_server(() => {
    changes =
      lane_by("Rua Alta", []) + [landmark("the bar", "left", "just below the water tank, Rua Alta")]
    sofia = map_twice(changes, changes)
    expect listed(sofia) == "8[5]"
    _ = merge_twin(sofia, 8, 5)
    expect listed(sofia) == "10[7]" and merge_twin(sofia, 10, 7) == 5
    expect walk(sofia, 5) == "1 9l 6l 7r 2"
  })
}

test "a merged lane has at most 1,000 places" with scenarios {
  with_server(() => {
    extra = each(0, 1)
    new_lane = [lane("Rua Alta", "the bus stop", "the water tank")]
    sofia = map_twice(
      new_lane + List.filled(499, door("left", "just above the bus stop, Rua Alta")),
      new_lane + List.filled(499 + extra, door("right", "just above the bus stop, Rua Alta")),
    )

    if extra == 0 {
      _ = merge_twin(sofia, 505, 5)
    } else {
      expect_obstacle(sofia, 505, 5, :lane_is_full)
    }
  })
}

test "a merged passage has at most 100 closures" with scenarios {
  with_server(() => {
    extra = each(0, 1)
    sofia = map_twice(lane_by("Rua Alta", []), lane_by("Rua Alta", []))
    for n in 0..100 + extra {
      closing = close(if n < 50 { "#5" } else { "#7" }, "#1", "#2")
      expect sofia.post("/syncs", upload("{n}", 3, [closing])).status() == 201
    }

    if extra == 0 {
      _ = merge_twin(sofia, 7, 5)
    } else {
      expect_obstacle(sofia, 7, 5, :too_many_closures)
    }
  })
}

test "a change from an old map is read there, and acts on the things that stay" with scenarios {
  with_server(() => {
    sofia = map_the_stairway()
    merge_the_stairway(sofia)
    receipt =
      sync_offline("bia", [3], [door("left", stairs_past(1)), rename("the chapel", "the church")])
    expect receipt.body == `{"version":7,"ids":[16,6],"possible_duplicates":[16]}`
    expect walk(sofia, 7) == "5 13l 16l 14l 15l 8l 9l 6" and waiting(sofia).ends_with("16[8,9]")
    expect sofia.get("/lanes/7").text_at("lane.walk.7.name") == "the church"

    for (description, id) in [
      ("third door on the left above the well, Escada Azul", 14),
      ("first door on the right below the church", 15),
    ] {
      expect look_up_offline(sofia, [3, 7], description).int_at("id") == id
    }
  })
}

test "what an old map adds to a reversed lane is turned too, and keeps its known orders"
    with scenarios {
  with_server(() => {
    sofia = map_rua_nova()
    _ = merge_twin(sofia, 7, 5)
    expect sync_offline(
      "bia",
      [3],
      [
        split(
          "the bend",
          "just past the first door on the right above the water tank, Travessa Nova",
        ),
        landmark("the bar", "left", "just above the bend"),
        door("left", "just above the water tank, Travessa Nova"),
        close("Travessa Nova", "the bend", "the bus stop"),
      ],
    ).json_at("ids") == "[11,12,13,5]"

    expect walk(sofia, 5) == "1 10r 9l 12r 11 8l 6l 13r 2" and closed_on(sofia, 5) == "[[1,11]]"
    expect look_up(sofia, 5, "first door on the right below the bar").int_at("id") == 9
    expect not merge_door(sofia, 9, 6) and walk(sofia, 5) == "1 10r 6l 12r 11 8l 13r 2"
  })
}

test "an old map's door goes between the doors that its own became, or is refused" with scenarios {
  with_server(() => {
    sofia = map_the_stairway()
    merge_the_stairway(sofia)
    second = each(8, 9)
    for (id, older) in [(13, 8), (14, second)] { _ = merge_door(sofia, id, older) }
    reply = sync_offline("bia", [3], [door("right", stairs_past(1))])
    if second == 8 {
      expect refusal(reply) == "409 order_changed"
    } else {
      expect walk(sofia, 7) == "5 8l 16r 9l 15l 6"
    }
  })
}

test "a move from an old map puts the door on the lane that stays" with scenarios {
  with_server(() => {
    sofia = map_rua_nova()
    _ = merge_twin(sofia, 7, 5)
    expect try_move(sofia, 6, 3, "right", "just below the bus stop, Travessa Nova").int_at("lane")
      == 5
    expect walk(sofia, 5) == "1 6r 10r 9l 8l 2"
  })
}

test "the other copy's doors don't divide a gap, and the same copy's still do" with scenarios {
  with_server(() => {
    sofia = map_the_stairway()
    (lane_label, well) = each(("#7", "#5"), ("#12", "#10"))
    place = "above {well}, {lane_label}"
    _ = sync(log_in("ana"), 3, [door("left", "just past the first door on the left {place}")])
    _ = sync(log_in("ana"), 3, [door("left", "just {place}")])
    for id in [5, 6, 7] { _ = merge_twin(sofia, id + 5, id) }

    expect sync(log_in("bia"), 3, [door("left", "just {place}")]).json_at("possible_duplicates")
      == "[18]"
    expect waiting(sofia).ends_with("18[17]")
  })
}

test "a map that showed the last id on a merged lane can still tell the next one" with scenarios {
  with_server(() => {
    sofia = map_the_stairway()
    merge_the_stairway(sofia)
    changes = [landmark("the bar", "left", stairs_past(0)), door("left", "just above #16")]
    expect refusal(sync_offline("ana", [2], changes)) == "409 guessed_id"
    expect sync_offline("bia", [3], changes).json_at("ids") == "[16,17]"
  })
}

test "when two supervisors merge a lane as a carrier adds to it and closes it, nothing is lost"
    with scenarios {
  with_server(() => {
    (sofia, bia) = (map_the_stairway(), log_in("bia"))
    expect add_member(sofia, "rui", "supervisor").status() == 201
    for id in [5, 6] { _ = merge_twin(sofia, id + 5, id) }

    supervisors = [sofia, log_in("rui")]
    changes = [door("left", stairs_past(1)), close("Escada Azul", "the well", "the chapel")]
    statuses = simulate(only: [], () => tasks.map_index(3, i => {
      if i < 2 { return try_merge_twin(supervisors[i], 12, 7).status() }
      bia.post("/syncs", upload("more", 1, changes, [3])).status()
    }))

    expect statuses.sorted() == [200, 201, 404]
    expect walk(sofia, 7) == "5 13l 16l 14l 15l 8l 9l 6" and closed_on(sofia, 7) == "[[5,6]]"
    expect waiting(sofia).ends_with("16[8,9]")
  })
}

test "whatever fails, a merge of lanes is saved whole or not at all" with scenarios {
  with_server(() => {
    sofia = map_rua_nova()
    reply = simulate(() => try_merge_twin(sofia, 7, 5))
    if sofia.get("/map").int_at("map_version") == 3 {
      expect reply.end is not :status(200) and waiting(sofia) == ""
      _ = merge_twin(sofia, 7, 5)
    }

    expect walk(sofia, 7) == "1 10r 9l 8l 6l 2" and waiting(sofia) == "8[6] 9[6]"
  })
}

test "a guessed order of junctions blocks a merge of lanes, unless the copy with both goes first"
    with scenarios {
  with_server(() => {
    sofia = map_the_hill([])
    (well, school) =
      (split("the well", "just above the bus stop"), split("the school", "just above the bus stop"))
    _ = sync(new_carrier("ana"), 1, [escada_azul(), well])
    _ = sync(new_carrier("caio"), 1, [escada_azul(), school])
    _ = sync(new_carrier("bia"), 1, [
      escada_azul(),
      well,
      split("the school", "just above the well"),
    ])
    for (id, older) in [(8, 4), (9, 6)] { _ = merge_twin(sofia, id, older) }

    if each(false, true) {
      for id in [7, 5] { _ = merge_twin(sofia, id, 3) }
      expect walk(sofia, 3) == "1 4 6 2"
    } else {
      _ = merge_twin(sofia, 5, 3)
      expect walk(sofia, 3) == "1 6 4 2"
      expect_obstacle(sofia, 7, 3, :conflicting_orders)
    }
  })
}
