// These tests run the real server on a simulated network, disk and clock.
import json
import tasks
import server/access_test { Customer }
import server/request_search
import server/scenarios { Reply, TestClient, anonymous, checkpoint, day, kill, start, wait }
import ./changes { Change }
import ./scenes {
  add_member, ask_the_way, step_texts, close, reopen, upload, rename, look_up, door, landmark,
  map_beco_do_sol, split, entrance, junction, lane, log_in, new_carrier, refusal, sync, try_sync,
  walk, map_twice, merge_door, try_merge_door, try_merge_twin, try_keep_both_doors, try_move,
  past_doors, row_of_doors, with_server,
}

test "only a supervisor adds members and lists them" with scenarios {
  with_server(() => {
    (sofia, ana) = (log_in("sofia"), new_carrier("ana"))
    expect add_member(anonymous(), "bia", "carrier").status() == 401
    expect add_member(ana, "bia", "carrier").status() == 403
    expect ana.get("/members").status() == 403
    expect add_member(sofia, "ana", "carrier").status() == 409

    expect add_member(sofia, "bia", "supervisor").status() == 201
    listed = log_in("bia").get("/members")
    expect listed.int_at("members.size") == 3
    expect listed.text_at("members.1.role") == "carrier"
    expect listed.text_at("members.2.role") == "supervisor"
  })
}

test "a disabled carrier is shut out" with scenarios {
  with_server(() => {
    (sofia, ana) = (log_in("sofia"), new_carrier("ana"))
    id = sofia.get("/members").text_at("members.1.id")
    expect ana.post("/members/{id}/disable", "").status() == 403
    expect sofia.post("/members/{id}/disable", "").status() == 204
    expect ana.post("/logout", "").status() == 401
    expect anonymous().post("/login", "name=ana&password=ana+password", :form).status() == 403
  })
}

fn disable(supervisor: TestClient, name: Str) -> Int {
  listed = json.parse(supervisor.get("/members").body)
  for member in listed.at("members").items() {
    if member.at("name").text() == name {
      return supervisor.post("/members/{member.at("id").text()}/disable", "").status()
    }
  }

  panic("there's no such member")
}

fn login_status(name: Str) -> Int {
  anonymous().post("/login", "name={name}&password={name}+password", :form).status()
}

fn restart_naming(name: Str) {
  start(["SUPERVISOR_NAME={name}", "SUPERVISOR_PASSWORD={name} password"])
}

test "only a supervisor from the settings shuts out another, and never themselves" with scenarios {
  with_server(() => {
    sofia = log_in("sofia")
    for name in ["rui", "lia"] { expect add_member(sofia, name, "supervisor").status() == 201 }
    rui = log_in("rui")
    expect disable(rui, each("lia", "sofia", "rui")) == 403 and disable(sofia, "sofia") == 403

    expect disable(sofia, "rui") == 204
    expect rui.get("/map").status() == 401 and add_member(rui, "bia", "carrier").status() == 401
    expect login_status("rui") == 403
  })
}

test "a new name in the settings can shut out all who came before, and any made later"
    with scenarios {
  with_server(() => {
    sofia = log_in("sofia")
    expect add_member(sofia, "rui", "supervisor").status() == 201
    restart_naming("marta")
    marta = log_in("marta")
    expect add_member(sofia, "lia", "supervisor").status() == 201
    for i in 0..4 {
      expect marta.get("/members").text_at("members.{i}.role") == "supervisor"
    }

    expect disable(sofia, "marta") == 403 and disable(marta, "marta") == 403
    for name in ["sofia", "rui", "lia"] { expect disable(marta, name) == 204 }
    expect sofia.get("/map").status() == 401 and login_status("sofia") == 403

    restart_naming("nina")
    expect disable(marta, "nina") == 403 and disable(log_in("nina"), "marta") == 204
  })
}

test "a name that's in use gains nothing from the settings" with scenarios {
  with_server(() => {
    sofia = log_in("sofia")
    for name in ["rui", "lia"] { expect add_member(sofia, name, "supervisor").status() == 201 }
    restart_naming("rui")
    expect disable(log_in("rui"), "lia") == 403

    restart_naming("marta")
    restart_naming("sofia")
    expect disable(sofia, "marta") == 403 and disable(log_in("marta"), "sofia") == 204
    restart_naming("sofia")
    expect login_status("sofia") == 403
  })
}

test "restarting with the same settings doesn't warn that the supervisor is missing"
    with scenarios {
  with_server(() => {
    since = checkpoint()
    start([])
    expect not since.was_logged("no working admin")

    restart_naming("marta")
    expect disable(log_in("marta"), "sofia") == 204
    restart_naming("sofia")
    expect since.was_logged("no working admin")
  })
}

test "a supervisor who's making an account while being shut out makes none afterwards"
    with scenarios {
  with_server(() => {
    sofia = log_in("sofia")
    expect add_member(sofia, "rui", "supervisor").status() == 201
    rui = log_in("rui")
    results = simulate(only: [], () => tasks.map_index(2, i => {
      if i == 0 { return Int(add_member(rui, "spare", "supervisor").status()) }
      expect disable(sofia, "rui") == 204
      sofia.get("/members").int_at("members.size")
    }))

    // The list that Sofia saw once he was out has every account that he made.
    expect sofia.get("/members").int_at("members.size") == results[1]
    expect (results[0] == 201) == (results[1] == 3)
  })
}

test "a carrier replaces the password that they were given" with scenarios {
  with_server(() => {
    change = `{"password":"ana password","new_password":"known only to her"}`
    expect new_carrier("ana").post("/password", change).status() == 200
    expect anonymous().post("/login", "name=ana&password=ana+password", :form).status() == 401
    expect anonymous().post("/login", "name=ana&password=known+only+to+her", :form).status() == 200
  })
}

test "each sync makes a new version, even after a crash" with scenarios {
  with_server(() => {
    ana = new_carrier("ana")
    expect try_sync(anonymous(), 0, [junction("the well")]).status() == 401
    expect sync(ana, 0, [entrance("the bus stop")]).body
      == `{"version":1,"ids":[1],"possible_duplicates":[]}`

    kill()
    start([])
    receipt = sync(ana, 1, [junction("the well"), lane("Beco do Sol", "bus stop", "well")])
    expect receipt.body == `{"version":2,"ids":[2,3],"possible_duplicates":[]}`
    expect walk(ana, 3) == "1 2" and walk(ana, 3, "down") == "2 1"

    map = ana.get("/map")
    expect map.int_at("map_version") == 2 and map.text_at("lanes.0.name") == "Beco do Sol"
    expect map.json_at("junctions.0") == `{"id":1,"name":"the bus stop","is_entrance":true}`
    expect anonymous().get("/map").status() == 401 and ana.get("/lanes/1").status() == 404
  })
}

test "a name means what it did on the carrier's map" with scenarios {
  with_server(() => {
    (ana, bia) = (new_carrier("ana"), new_carrier("bia"))
    _ = sync(ana, 0, [junction("the well"), junction("the school")])
    _ = sync(bia, 0, [junction("the well")])

    new_lane = [lane("Beco do Sol", "the well", "the school")]
    expect refusal(try_sync(bia, 0, new_lane)) == "404 unknown_landmark"
    expect refusal(try_sync(bia, 2, new_lane)) == "409 ambiguous"
    expect refusal(try_sync(bia, each(-1, 3), new_lane)) == "409 unknown_version"
    expect walk(ana, sync(ana, 1, new_lane).int_at("ids.0")) == "1 2"
    expect walk(ana, sync(bia, 2, [lane("Beco da Lua", "#3", "#2")]).int_at("ids.0")) == "3 2"
  })
}

test "a sync with a bad change names it, and saves nothing" with scenarios {
  with_server(() => {
    ana = new_carrier("ana")
    reply = try_sync(ana, 0, [junction("the well"), lane("Beco do Sol", "the well", "the well")])
    expect refusal(reply) == "409 same_junction" and reply.text_at("field") == "changes[1]"
    expect try_sync(ana, 0, [junction("the well"), junction("a, b")]).status() == 400
    expect ana.get("/map").body == `{"map_version":0,"junctions":[],"lanes":[]}`
  })
}

test "doors are placed by description, from either direction" with scenarios {
  with_server(() => {
    ana = new_carrier("ana")
    map_beco_do_sol(ana)
    expect walk(ana, 3) == "1 4r 5l 6r 7l 8l 2"
    expect walk(ana, 3, "down") == "2 8r 7r 6l 5r 4l 1"

    _ = sync(ana, 1, [door("left", "just past the first door on the right below the water tank")])
    expect walk(ana, 3) == "1 4r 5l 6r 7l 9r 8l 2"
  })
}

test "offline changes land where their carrier meant, whoever synced first" with scenarios {
  with_server(() => {
    (ana, bia) = (new_carrier("ana"), new_carrier("bia"))
    map_beco_do_sol(ana)
    _ = sync(ana, 1, [
      door("left", "just above the bakery"),
      split("the fork", "just above the bakery"),
    ])

    // Bia's count leaves out Ana's door, and takes in her own.
    _ = sync(bia, 1, [
      door("left", "just past the first door on the left above the bakery"),
      landmark("the chapel", "left", "just past the third door on the left above the bakery"),
    ])

    expect walk(ana, 3) == "1 4r 10 9l 5l 11l 6r 7l 12l 8l 2"
  })
}

test "a place that isn't on the carrier's map, or is there twice, is refused" with scenarios {
  with_server(() => {
    ana = new_carrier("ana")
    map_beco_do_sol(ana)
    _ = sync(ana, 1, [
      split("the fork", "just above the bakery"),
      lane("Escada Azul", "the fork", "the water tank", "stairway"),
    ])

    for (map_version, at, expected) in [
      (1, "just above the fork", "404 unknown_landmark"),
      (1, "just below the water tank, Escada Azul", "404 unknown_lane"),
      (2, "just above the water tank", "404 unknown_lane"),
      (2, "just past the fourth door on the left above the bakery", "404 unknown_door"),
      (2, "just above the fork", "409 ambiguous"),
    ] {
      expect refusal(try_sync(ana, map_version, [door("left", at)])) == expected
    }

    _ = sync(ana, 2, [door("left", "just above the fork, Escada Azul")])
    _ = sync(ana, 1, [door("left", "just below the water tank")])
    expect walk(ana, 10) == "9 11l 2" and walk(ana, 3) == "1 4r 9 5l 6r 7l 8l 12r 2"
  })
}

test "an old description finds its door after doors are inserted and the lane is split"
    with scenarios {
  with_server(() => {
    ana = new_carrier("ana")
    map_beco_do_sol(ana)
    description = "the third door on the left above the bakery"
    expect look_up(ana, 1, description).int_at("id") == 8

    _ = sync(ana, 1, [
      split("the fork", "just past the first door on the left above the bakery"),
      door("left", "just above the fork"),
    ])

    found = look_up(ana, 1, description)
    expect found.int_at("id") == 8 and found.int_at("map_version") == 2
    expect found.text_at("address") == "third door on the left above the fork, Beco do Sol"
    expect ana.get("/doors/8").body == found.body and ana.get("/doors/4").status() == 404
    expect look_up(ana, 2, found.text_at("address")).int_at("id") == 8
    expect look_up(ana, 2, description).int_at("id") == 7
    expect ana.get("/lookup?description={description.percent_encode()}").status() == 400
    expect look_up(ana, 2, "next to the bakery").status() == 400
  })
}

test "an address has ids in it once its names fit two places" with scenarios {
  with_server(() => {
    (ana, bia) = (new_carrier("ana"), new_carrier("bia"))
    map_beco_do_sol(ana)
    _ = sync(bia, 1, [landmark("Bakery", "left", "just below the water tank")])

    description = "first door on the left above the bakery, Beco do Sol"
    expect refusal(look_up(ana, 2, description)) == "409 ambiguous"
    address = look_up(ana, 1, description).text_at("address")
    expect address == "first door on the left above the bakery #4, Beco do Sol #3"
    expect look_up(ana, 2, address).int_at("id") == 5
  })
}

test "an old name keeps its meaning on old maps, even once another landmark has it" with scenarios {
  with_server(() => {
    (ana, bia) = (new_carrier("ana"), new_carrier("bia"))
    map_beco_do_sol(ana)
    _ = sync(ana, 1, [
      rename("the bakery", "the pharmacy"),
      landmark("the bakery", "left", "just past the second door on the left above the pharmacy"),
    ])

    description = "first door on the left above the bakery"
    expect look_up(bia, 1, description).text_at("address")
      == "first door on the left above the pharmacy, Beco do Sol"

    expect look_up(bia, 2, description).int_at("id") == 8

    // Bia hasn't heard of the pharmacy. Her name for it is synced last, so it's the one that stays.
    _ = sync(bia, 1, [door("right", "just above the bakery"), rename("the bakery", "Bar do Zé")])
    expect walk(ana, 3) == "1 4r 10r 5l 6r 7l 9l 8l 2"
    expect ana.get("/lanes/3").text_at("lane.walk.1.name") == "Bar do Zé"
    expect look_up(ana, 2, "first door on the right above the pharmacy").int_at("id") == 6
    expect refusal(look_up(ana, 3, "first door on the right above the pharmacy"))
      == "404 unknown_landmark"
  })
}

test "a landmark can get its old name back" with scenarios {
  with_server(() => {
    ana = new_carrier("ana")
    map_beco_do_sol(ana)
    _ = sync(ana, 1, [rename("the bakery", "the bar"), rename("the bar", "the bakery")])
    expect look_up(ana, each(1, 2), "first door on the left above the bakery").int_at("id") == 5
  })
}

test "a lane tells apart two landmarks of one name, and a junction can become an entrance"
    with scenarios {
  with_server(() => {
    ana = new_carrier("ana")
    map_beco_do_sol(ana)
    _ = sync(ana, 1, [
      lane("Escada Azul", "the bus stop", "the water tank", "stairway"),
      landmark("the bakery", "left", "just above the bus stop, Escada Azul"),
    ])

    expect refusal(try_sync(ana, 2, [rename("the bakery", "the bar")])) == "409 ambiguous"
    receipt = sync(ana, 2, [
      `{"type":"rename_landmark","landmark":"the bakery","lane":"Escada Azul","name":"the bar"}`,
      `{"type":"set_entrance","junction":"the water tank","is_entrance":true}`,
    ])

    expect receipt.json_at("ids") == "[10,2]"
    expect ana.get("/map").json_at("junctions.1.is_entrance") == "true"
  })
}

test "a sync that's sent again a week later adds nothing" with scenarios {
  with_server(() => {
    (ana, bia) = (new_carrier("ana"), new_carrier("bia"))
    map_beco_do_sol(ana)
    monday = upload("monday", 1, [door("left", "just above the bakery")])
    first = ana.post("/syncs", monday)
    wait(day * 7)
    expect ana.post("/syncs", monday).body == first.body
    expect walk(ana, 3) == "1 4r 9l 5l 6r 7l 8l 2"

    other = upload("monday", 1, [door("right", "just below the bakery")])
    expect refusal(ana.post("/syncs", other)) == "409 id_reused"
    expect bia.post("/syncs", other).int_at("version") == 3
  })
}

test "a carrier who syncs but can't download goes on from their own map" with scenarios {
  with_server(() => {
    (ana, bia) = (new_carrier("ana"), new_carrier("bia"))
    map_beco_do_sol(ana)
    _ = sync(bia, 1, [door("left", "just above the bus stop")])
    _ = sync(ana, 1, [door("left", "just above the bakery")])

    description = "first door on the left above the bus stop"
    more = [door("right", "just past the {description}")]
    expect ana.post("/syncs", upload("more", 1, more, [3])).int_at("version") == 4
    expect walk(ana, 3) == "1 9l 4r 10l 11r 5l 6r 7l 8l 2"

    path = "/lookup?description={description.percent_encode()}&map_version=1"
    expect ana.get("{path}&earlier_syncs=3&earlier_syncs=4").int_at("id") == 10
    expect refusal(ana.get("{path}&earlier_syncs=4")) == "409 incomplete_map"
    expect refusal(ana.get("{path}&earlier_syncs=5")) == "409 unknown_version"
  })
}

test "a guessed id is refused once someone else has taken ids, and the receipt's id works"
    with scenarios {
  with_server(() => {
    (ana, bia) = (new_carrier("ana"), new_carrier("bia"))
    map_beco_do_sol(ana)
    _ = sync(bia, 1, [door("right", "just above the bakery")])

    // Ana expects her landmarks to be 9 and 10, but Bia's door is 9, so 10 would be the chapel.
    landmarks = [
      landmark("the chapel", "left", "just above the bus stop"),
      landmark("the bakery", "left", "just below the water tank"),
    ]

    reply =
      try_sync(ana, 1, [landmarks[0], landmarks[1], door("left", "just above the bakery #10")])
    expect walk(ana, 3) == "1 4r 9r 5l 6r 7l 8l 2"
    expect refusal(reply) == "409 guessed_id" and reply.text_at("field") == "changes[2]"

    bakery = sync(ana, 1, landmarks).int_at("ids.1")
    rest = upload("the rest", 1, [door("left", "just above the bakery #{bakery}")], [3])
    expect ana.post("/syncs", rest).status() == 201
    expect walk(ana, 3) == "1 10l 4r 9r 5l 6r 7l 8l 11r 12l 2"
  })
}

test "whatever fails, carriers who sync at once and retry each get all their doors once"
    with scenarios {
  with_server(() => {
    carriers = [new_carrier("ana"), new_carrier("bia")]
    map_beco_do_sol(carriers[0])
    two_doors = upload("today", 1, [
      door("left", "just above the bus stop"),
      door("right", "just past the first door on the left above the bus stop"),
    ])

    replies = simulate(() => tasks.map_index(2, i => carriers[i].post("/syncs", two_doors)))
    version = carriers[0].get("/map").int_at("map_version")
    expect walk(carriers[0], 3).words().count() == 7 + 2 * (version - 1)
    for reply in replies {
      if reply.end is :status(201) { expect reply.int_at("version") <= version }
    }

    for i, carrier in carriers {
      retry = carrier.post("/syncs", two_doors)
      expect retry.status() == 201
      if replies[i].end is :status(201) { expect retry.body == replies[i].body }
    }

    expect walk(carriers[0], 3) == "1 11l 12r 9l 10r 4r 5l 6r 7l 8l 2"
  })
}

test "a closure and a split close both halves, whichever is synced first" with scenarios {
  with_server(() => {
    (ana, bia) = (new_carrier("ana"), new_carrier("bia"))
    map_beco_do_sol(ana)
    var changes = [
      split("the fork", "just above the bakery"),
      close("Beco do Sol", "the water tank", "the bus stop"),
    ]

    if each(false, true) { changes.reverse() }
    _ = sync(ana, 1, [changes[0]])
    _ = sync(bia, 1, [changes[1]])
    expect ana.get("/lanes/3").json_at("lane.closed") == "[[1,9],[9,2]]"

    _ = sync(ana, 3, [reopen("Beco do Sol", "the bus stop", "the fork")])
    expect ana.get("/lanes/3").json_at("lane.closed") == "[[9,2]]"
    expect refusal(try_sync(ana, 4, [
      close("Beco do Sol", each("the bakery", "the fork"), "the fork"),
    ])) == "404 unknown_passage"
  })
}

test "reopening doesn't lift a closure that the carrier hadn't seen" with scenarios {
  with_server(() => {
    (ana, bia) = (new_carrier("ana"), new_carrier("bia"))
    map_beco_do_sol(ana)
    closing = [close("Beco do Sol", "the bus stop", "the water tank")]
    reopening = [reopen("Beco do Sol", "the bus stop", "the water tank")]
    _ = sync(ana, 1, closing)
    _ = sync(bia, 2, closing)
    _ = sync(ana, 2, reopening)
    expect ana.get("/lanes/3").json_at("lane.closed") == "[[1,2]]"

    _ = sync(ana, 4, reopening)
    expect ana.get("/lanes/3").json_at("lane.closed") == "[]"
  })
}

test "directions go around a closed passage, and count doors as the walker meets them"
    with scenarios {
  with_server(() => {
    ana = new_carrier("ana")
    map_beco_do_sol(ana)
    _ = sync(ana, 1, [
      split("the fork", "just below the bakery"),
      lane("Escada Azul", "the bus stop", "the water tank", "stairway"),
      split("the landing", "just above the bus stop, Escada Azul"),
    ])

    expect step_texts(ask_the_way(ana, "the bus stop", 5))
      == ["From the bus stop, walk up Beco do Sol to the first door on the left above the bakery."]

    _ = sync(ana, 2, [close("Beco do Sol", "the bus stop", "the fork")])
    expect step_texts(ask_the_way(ana, "the bus stop", 5)) == [
      "From the bus stop, climb the stairs of Escada Azul to the water tank.",
      "From the water tank, walk down Beco do Sol to the third door on the right below the water tank.",
    ]

    _ = sync(ana, 3, [close("Escada Azul", "the landing", "the water tank")])
    expect refusal(ask_the_way(ana, "the bus stop", 5)) == "409 no_open_route"
  })
}

test "directions start at any entrance, and never lead into a closed passage" with scenarios {
  with_server(() => {
    ana = new_carrier("ana")
    map_beco_do_sol(ana)
    _ = sync(ana, 1, [
      entrance("the cable car"),
      lane("Escada Azul", "the water tank", "the cable car", "stairway"),
    ])

    expect step_texts(ask_the_way(ana, "cable car", 6)) == [
      "From the cable car, go down the stairs of Escada Azul to the water tank.",
      "From the water tank, walk down Beco do Sol to the first door on the left below the water tank.",
    ]

    expect refusal(ask_the_way(ana, "the water tank", 6)) == "404 unknown_entrance"
    expect refusal(ask_the_way(ana, "the cable car", 4)) == "404 not_found"
    _ = sync(ana, 2, [close("Beco do Sol", "the bus stop", "the water tank")])
    expect refusal(ask_the_way(ana, each("#1", "#9"), 6)) == "409 no_open_route"
  })
}

// Makes version 1, in which lane 3 reads "1 8l 4r 5l 6r 7l 2" on the way up. Both 4 and 6 are
// called "the bar", and both ends are entrances.
fn map_two_bars(carrier: TestClient) {
  _ = sync(carrier, 0, [
    entrance("the bus stop"),
    entrance("the water tank"),
    lane("Beco do Sol", "the bus stop", "the water tank"),
    landmark("the bar", "right", "just above the bus stop"),
    door("left", "just above the bar"),
    landmark("the bar", "right", "just past the first door on the left above the bar"),
    door("left", "just above the bar #6"),
    door("left", "just above the bus stop"),
  ])
}

test "directions say which of two landmarks of one name to count from" with scenarios {
  with_server(() => {
    ana = new_carrier("ana")
    map_two_bars(ana)
    up = "From the bus stop, walk up Beco do Sol to the first door on the left above the bar"
    expect step_texts(ask_the_way(ana, "the bus stop", 7)) == ["{up} (the second one you come to)."]
    expect step_texts(ask_the_way(ana, "the bus stop", 5)) == ["{up}."]
    expect ana.get("/doors/7").text_at("address")
      == "first door on the left above the bar #6, Beco do Sol #3"

    down = "From the water tank, walk down Beco do Sol to the first door on the right below the bar"
    expect step_texts(ask_the_way(ana, "the water tank", 5)) == ["{down}."]
    expect step_texts(ask_the_way(ana, "the water tank", 8))
      == ["{down} (the second one you come to)."]

    _ = sync(ana, 1, [rename("#4", "the pharmacy")])
    expect step_texts(ask_the_way(ana, "the bus stop", 7)) == ["{up}."]
    _ = sync(ana, 2, [rename("#4", "Bar")])
    expect step_texts(ask_the_way(ana, "the bus stop", 7)) == ["{up} (the second one you come to)."]
  })
}

test "a no-break space in a name is like any other space" with scenarios {
  with_server(() => {
    ana = new_carrier("ana")
    map_two_bars(ana)
    _ = sync(ana, 1, [rename("#6", each("the\u{a0}bar", "the \u{202f}bar"))])
    expect step_texts(ask_the_way(ana, "the bus stop", 7))[0]
      .ends_with("(the second one you come to).")
    expect refusal(look_up(ana, 2, "first door on the left above the bar")) == "409 ambiguous"

    _ = sync(ana, 2, [rename("#4", "the pharmacy")])
    expect look_up(ana, 3, "first door on the left above the bar").int_at("id") == 7
  })
}

test "directions say which junction of a name to turn at, and don't count the one just left"
    with scenarios {
  with_server(() => {
    ana = new_carrier("ana")
    map_two_bars(ana)
    _ = sync(ana, 1, [
      split("the corner", "just above the bus stop"),
      split("the corner", "just below the water tank"),
      junction("the chapel"),
      lane("Escada Azul", "#10", "the chapel", "stairway"),
      door("left", "just above #10, Escada Azul"),
    ])

    climb = "From the corner, climb the stairs of Escada Azul to the first door on the left above the corner"

    expect step_texts(ask_the_way(ana, "the bus stop", 13)) == [
      "From the bus stop, walk up Beco do Sol to the corner (the second one you come to).",
      "{climb}.",
    ]

    _ = sync(ana, 2, [
      landmark(
        "the corner",
        "right",
        "just past the first door on the left above #10, Escada Azul",
      ),
      door("left", "just above #14"),
    ])

    expect step_texts(ask_the_way(ana, "the water tank", 15)) == [
      "From the water tank, walk down Beco do Sol to the corner.",
      "{climb} (the first one you come to).",
    ]
  })
}

// Has the carrier add a door to version 1, and returns the receipt's possible duplicates.
fn add_to_first_map(carrier: TestClient, side: Str, at: Str) -> Text {
  sync(carrier, 1, [door(side, at)]).json_at("possible_duplicates")
}

test "doors in one gap go to a supervisor, however their carriers described it" with scenarios {
  with_server(() => {
    (sofia, ana, bia) = (log_in("sofia"), new_carrier("ana"), new_carrier("bia"))
    map_beco_do_sol(ana)
    past_the_first = "just past the first door on the left above the bakery"
    expect add_to_first_map(ana, "left", past_the_first) == "[]"

    // The door across the lane doesn't divide the gap.
    expect add_to_first_map(
      bia,
      "right",
      "just past the second door on the right below the water tank",
    ) == "[10]"

    // These are in another gap, on the other side, and on a map that showed the other doors.
    expect add_to_first_map(bia, "left", "just above the bakery") == "[]"
    expect add_to_first_map(bia, "right", past_the_first) == "[]"
    expect sync(ana, 5, [door("left", past_the_first)]).json_at("possible_duplicates") == "[]"

    listed = sofia.get("/duplicates")
    expect listed.int_at("duplicates.size") == 1 and listed.int_at("duplicates.0.door.id") == 10
    expect listed.json_at("duplicates.0.candidates") == "[9]"
    expect ana.get("/doors/10").json_at("is_possible_duplicate") == "true"
    expect ana.get("/duplicates").status() == 403
    expect try_keep_both_doors(ana, 10).status() == 403

    verdict = try_keep_both_doors(sofia, 10)
    expect verdict.int_at("id") == 10 and verdict.json_at("is_order_in_doubt") == "false"
    expect sofia.get("/duplicates").int_at("duplicates.size") == 0
    expect walk(ana, 3) == "1 4r 11l 13l 5l 12r 9l 6r 10l 7l 8l 2"
  })
}

test "a merged door's id and descriptions lead to the door that stays" with scenarios {
  with_server(() => {
    (sofia, ana) = (log_in("sofia"), new_carrier("ana"))
    map_beco_do_sol(ana)
    for carrier in [ana, new_carrier("bia"), new_carrier("caio")] {
      _ = add_to_first_map(carrier, "left", "just above the bakery")
    }

    expect walk(ana, 3) == "1 4r 11l 10l 9l 5l 6r 7l 8l 2"
    expect refusal(try_merge_door(sofia, 11, 5)) == "409 not_a_candidate"
    expect try_merge_door(sofia, 11, 10).int_at("id") == 10
    expect try_merge_door(sofia, 10, 9).int_at("id") == 9
    expect walk(ana, 3) == "1 4r 9l 5l 6r 7l 8l 2"

    expect look_up(ana, 4, "first door on the left above the bakery").int_at("id") == 9
    expect look_up(ana, 4, "fourth door on the left above the bakery").int_at("id") == 5
    expect ana.get("/doors/11").int_at("id") == 9
    expect ask_the_way(ana, "the bus stop", 11).int_at("steps.0.to") == 9

    // A carrier whose map still has the duplicates can count them, but not put a door between them.
    expect refusal(try_sync(ana, 4, [door("right", past_doors(2))])) == "409 order_changed"
    _ = sync(ana, 4, [door("right", past_doors(3))])
    expect walk(ana, 3) == "1 4r 9l 12r 5l 6r 7l 8l 2"
  })
}

test "when two supervisors decide at once, only one verdict counts" with scenarios {
  with_server(() => {
    (sofia, ana) = (log_in("sofia"), new_carrier("ana"))
    expect add_member(sofia, "rui", "supervisor").status() == 201
    map_beco_do_sol(ana)
    for carrier in [ana, sofia] {
      _ = add_to_first_map(carrier, "left", "just above the bakery")
    }

    supervisors = [sofia, log_in("rui")]
    verdicts = [`{"verdict":"same","door":9}`, `{"verdict":"different"}`]
    statuses = simulate(only: [], () => {
      tasks.map_index(2, i => supervisors[i].post("/duplicates/10", verdicts[i]).status())
    })

    expect statuses.has(200) and statuses.has(404)
    expect ana.get("/doors/10").int_at("id") == if statuses[0] == 200 { 9 } else { 10 }
  })
}

test "a supervisor puts two doors in order, and old descriptions still find each" with scenarios {
  with_server(() => {
    (sofia, ana) = (log_in("sofia"), new_carrier("ana"))
    map_beco_do_sol(ana)
    for carrier in [ana, new_carrier("bia")] {
      _ = add_to_first_map(carrier, "left", "just above the bakery")
    }

    expect walk(ana, 3) == "1 4r 10l 9l 5l 6r 7l 8l 2"

    expect try_move(ana, 10, 3, "left", past_doors(2)).status() == 403
    expect try_move(sofia, 4, 3, "left", past_doors(2)).status() == 404
    expect try_move(sofia, 10, 3, "left", past_doors(2)).text_at("address")
      == "second door on the left above the bakery, Beco do Sol"

    expect walk(ana, 3) == "1 4r 9l 10l 5l 6r 7l 8l 2"
    expect look_up(ana, 3, "first door on the left above the bakery").int_at("id") == 10
    expect look_up(ana, 4, "first door on the left above the bakery").int_at("id") == 9
  })
}

test "a moved door is still a candidate for a door that its mover added offline" with scenarios {
  with_server(() => {
    (sofia, ana) = (log_in("sofia"), new_carrier("ana"))
    map_beco_do_sol(ana)
    _ = add_to_first_map(ana, "right", "just above the bakery")
    expect try_move(sofia, 9, 2, "left", "just above the bakery").status() == 200

    expect add_to_first_map(sofia, "left", "just above the bakery") == "[10]"
    expect try_merge_door(sofia, 10, 9).int_at("id") == 9
  })
}

test "directions warn while they count a door that may be a duplicate" with scenarios {
  with_server(() => {
    (sofia, ana) = (log_in("sofia"), new_carrier("ana"))
    map_beco_do_sol(ana)
    for carrier in [ana, sofia] {
      _ = add_to_first_map(carrier, "left", "just above the bakery")
    }

    expect ask_the_way(ana, "the bus stop", each(5, 10)).json_at("is_count_in_doubt") == "true"
    expect ask_the_way(ana, "the bus stop", 6).json_at("is_count_in_doubt") == "false"

    expect try_keep_both_doors(sofia, 10).status() == 200
    expect ask_the_way(ana, "the bus stop", 5).json_at("is_count_in_doubt") == "false"
  })
}

test "merging both pairs leaves a third door third, and old descriptions still find each"
    with scenarios {
  with_server(() => {
    sofia = map_twice(row_of_doors(2), row_of_doors(3))
    doubts = each([7, 8], [8, 7]).map(id => merge_door(sofia, id, id - 2))
    expect walk(sofia, 3) == "1 4r 5l 6l 9l 2" and not doubts.has(true)
    expect sofia.get("/map").int_at("map_version") == 5
    expect sofia.get("/doors/9").text_at("address")
      == "third door on the left above the bakery, Beco do Sol"

    for (nth, id) in [("first", 5), ("fourth", 5), ("third", 9)] {
      expect look_up(sofia, 3, "{nth} door on the left above the bakery").int_at("id") == id
    }
  })
}

test "a shifted door keeps its review, and a verdict against the known orders is in doubt"
    with scenarios {
  with_server(() => {
    sofia = map_twice(row_of_doors(2), row_of_doors(2))
    expect not merge_door(sofia, 7, 6)
    expect walk(sofia, 3) == "1 4r 5l 6l 8l 2"
    expect sofia.get("/duplicates").int_at("duplicates.0.door.id") == 8

    expect merge_door(sofia, 8, 5) and walk(sofia, 3) == "1 4r 5l 6l 2"
  })
}

test "a merged door shifts out of a closed passage, which stays closed" with scenarios {
  with_server(() => {
    sofia = map_twice(
      row_of_doors(1),
      row_of_doors(1)
        + [split("the well", past_doors(1)), close("Beco do Sol", "the well", "the water tank")],
    )

    expect not merge_door(sofia, 6, 5)
    expect walk(sofia, 3) == "1 4r 5l 7 2"
    expect step_texts(ask_the_way(sofia, "the bus stop", 5))
      == ["From the bus stop, walk up Beco do Sol to the first door on the left above the bakery."]

    expect sofia.get("/lanes/3").json_at("lane.closed") == "[[7,2]]"
  })
}

test "the order is in doubt if a landmark would have to move" with scenarios {
  with_server(() => {
    sofia = map_twice(
      [landmark("the chapel", "right", past_doors(0)), door("left", "just above the chapel")],
      row_of_doors(1) + [landmark("the bar", "right", past_doors(1))],
    )

    expect merge_door(sofia, 7, 6) and walk(sofia, 3) == "1 4r 8r 5r 6l 2"
  })
}

test "a hundred pairs are merged in order, and leave room on the lane" with scenarios {
  with_server(() => {
    sofia = map_twice(row_of_doors(100), row_of_doors(101))
    anas = List.filled_by(100, i => 5 + i)
    doubts = each(anas, anas.reversed()).map(id => merge_door(sofia, id + 100, id))
    expect walk(sofia, 3) == "1 4r {anas.map(id => "{id}l").join(" ")} 205l 2"
    expect not doubts.has(true)
    _ = sync(sofia, 103, [door("left", past_doors(101))])
  })
}

test "the fewest doors shift, and in a tie the one that stays keeps its place" with scenarios {
  with_server(() => {
    // Nobody knows the chapel's order with the doors, so it shows which of them shifted.
    (count, expected) = each((2, "1 4r 6r 5l 8l 2"), (3, "1 4r 5l 8l 9l 6r 2"))
    sofia = map_twice(row_of_doors(1), [landmark("the chapel", "right", "just above the bakery")])
    _ = sync(sofia, 1, row_of_doors(count))
    expect not merge_door(sofia, 7, 5) and walk(sofia, 3) == expected
  })
}

test "of equally good places, the door that stays takes the nearest to its duplicate's"
    with scenarios {
  with_server(() => {
    sofia = map_twice(row_of_doors(1), row_of_doors(3))
    _ = sync(sofia, 1, [landmark("the chapel", "right", "just above the bakery")])
    expect not merge_door(sofia, 6, 5) and walk(sofia, 3) == "1 4r 9r 5l 7l 8l 2"
  })
}

test "a merge that needs a shift is in doubt on a full lane, and one that needs none isn't"
    with scenarios {
  with_server(() => {
    (id, room, is_doubtful, expected) =
      each((7, 0, true, "8l 5l 6l"), (7, 1, false, "5l 8l 6l"), (8, 0, false, "7l 5l 6l"))
    sofia = map_twice(row_of_doors(2), row_of_doors(2))
    _ = sync(sofia, 3, List.filled(993 - room, door("right", "just below the water tank")))
    expect merge_door(sofia, id, id - 2) == is_doubtful
    expect walk(sofia, 3).starts_with("1 4r {expected} ")
  })
}

test "a move drops what was known of a door's place, and a pair on two lanes is in doubt"
    with scenarios {
  with_server(() => {
    sofia = map_twice(row_of_doors(2), row_of_doors(3))
    _ = sync(sofia, 3, [lane("Escada Azul", "the bus stop", "the water tank", "stairway")])
    for (id, at) in [(9, "just above the bakery"), (8, "just above the bus stop, Escada Azul")] {
      expect try_move(sofia, id, 4, "left", at).status() == 200
    }

    expect not merge_door(sofia, 7, 5) and walk(sofia, 3) == "1 4r 9l 5l 6l 2"
    expect merge_door(sofia, 8, 6) and walk(sofia, 3) == "1 4r 9l 5l 6l 2"
  })
}

// Merges both pairs of two doors that Ana and Bia each mapped, which leaves "1 4r 5l 6l 2".
fn merge_two_pairs() -> TestClient {
  sofia = map_twice(row_of_doors(2), row_of_doors(2))
  for id in [7, 8] { _ = merge_door(sofia, id, id - 2) }
  sofia
}

test "what's added from an old map stands past the doors that its own were merged into"
    with scenarios {
  with_server(() => {
    (sofia, bia) = (merge_two_pairs(), log_in("bia"))
    (change, expected) = each(
      (door("left", past_doors(2)), "9l"),
      (landmark("the bar", "right", past_doors(2)), "9r"),
      (split("the well", past_doors(2)), "9"),
    )

    expect bia.post("/syncs", upload("more", 1, [change], [3])).int_at("version") == 6
    expect walk(sofia, 3) == "1 4r 5l 6l {expected} 2"

    description = "third door on the left above the bakery".percent_encode()
    found =
      bia.get("/lookup?description={description}&map_version=1&earlier_syncs=3&earlier_syncs=6")
    if expected == "9l" { expect found.int_at("id") == 9 }
  })
}

test "a sync is refused if its map has a thing between two doors that are now one" with scenarios {
  with_server(() => {
    sofia = map_twice(row_of_doors(1), row_of_doors(1))
    _ = merge_door(sofia, 6, 5)
    map = sofia.get("/map").body
    reply = try_sync(log_in("ana"), 3, [junction("the well"), door("right", past_doors(1))])
    expect refusal(reply) == "409 order_changed" and reply.text_at("field") == "changes[1]"
    expect sofia.get("/map").body == map
  })
}

test "a door that's moved by an old map is put in order too, or the move is refused"
    with scenarios {
  with_server(() => {
    sofia = map_twice(row_of_doors(2), row_of_doors(3))
    _ = sync(sofia, 3, [door("right", "just above the bus stop")])
    for id in [7, 8] { _ = merge_door(sofia, id, id - 2) }
    expect walk(sofia, 3) == "1 10r 4r 5l 6l 9l 2"

    // On version 3 the doors were 7, 8, 9, 5 and 6.
    expect refusal(try_move(sofia, 10, 3, "right", past_doors(3))) == "409 order_changed"
    expect try_move(sofia, 10, 3, "right", past_doors(5)).status() == 200
    expect walk(sofia, 3) == "1 4r 5l 6l 9l 10r 2"
  })
}

// One change of each kind, with each optional field. They build only on each other.
fn every_kind_of_change() -> List<Text> {
  [
    entrance("the pier"),
    junction("the peak"),
    lane("Rua Alta", "the pier", "the peak"),
    door("left", "just above the pier"),
    landmark("the shop", "left", "just above the pier"),
    `{"type":"split_lane","at":"just above the shop","name":"the turn","is_entrance":true}`,
    `{"type":"rename_landmark","landmark":"the shop","lane":"Rua Alta","name":"the clinic"}`,
    `{"type":"set_entrance","junction":"the peak","is_entrance":true}`,
    close("Rua Alta", "the pier", "the turn"),
    reopen("Rua Alta", "the pier", "the turn"),
  ]
}

// The access test below says "Not tested" of the cases of `changes`, and this does that part of its
// job. It makes up its own sync for each case, whatever the set-up sent, and the server is right to
// refuse those: they repeat a sync's id, their labels name nothing, and their `at` isn't a place.
test "any member can send each kind of change, and nobody else can" with scenarios {
  with_server(() => {
    (sofia, ana, gone) = (log_in("sofia"), new_carrier("ana"), new_carrier("gone"))
    id = sofia.get("/members").text_at("members.2.id")
    expect sofia.post("/members/{id}/disable", "").status() == 204

    member = if each(false, true) { sofia } else { ana }
    var kinds = Set<Int>()
    for version, change in every_kind_of_change() {
      map = member.get("/map").body
      for outsider in [anonymous(), gone] {
        expect try_sync(outsider, version, [change]).status() == 401
      }

      expect member.get("/map").body == map
      expect sync(member, version, [change]).int_at("version") == version + 1
      kinds.add(kind_number(json.decode<Change>(change)))
    }

    expect kinds.size == 9
  })
}

// A new kind won't compile until it's listed here. Add it to `every_kind_of_change` too.
table kind_number(change: Change) -> Int {
  :add_junction(_)    => 1
  :add_lane(_)        => 2
  :add_door(_)        => 3
  :add_landmark(_)    => 4
  :split_lane(_)      => 5
  :rename_landmark(_) => 6
  :set_entrance(_)    => 7
  :close_passage(_)   => 8
  :reopen_passage(_)  => 9
}

// Everyone shares one map, so the next two tests' "customer" is just a carrier with some work done.
// Both find each route by themselves.
fn set_up_carrier(name: Str) -> Customer {
  (sofia, carrier, spare) = (log_in("sofia"), new_carrier(name), new_carrier("{name}-spare"))
  expect add_member(sofia, "{name}-gone", "supervisor").status() == 201
  gone = log_in("{name}-gone")

  // The access test copies this sync, and rewrites each text that has `name` in it. So the copy
  // gets a new id, and its changes still agree on their names.
  expect carrier.post("/syncs", upload("{name} first", 0, every_kind_of_change())).status() == 201
  version = sync(carrier, 0, [
    entrance("{name} gate"),
    junction("{name} well"),
    lane("{name} lane", "{name} gate", "{name} well"),
  ]).int_at("version")

  place = "just above {name} gate"
  first = sync(carrier, version, [door("left", place), rename("{name} well", "{name} tank")])
    .int_at("ids.0")
  second = sync(sofia, version, [door("left", place)]).int_at("ids.0")
  _ = sync(spare, version, [door("left", place), split("{name} fork", "just below {name} well")])
  other_kinds = [
    entrance("{name} stop"),
    lane("{name} steps", "{name} stop", "{name} tank", "stairway"),
    door("right", place),
    rename("{name} stop", "{name} station"),
    landmark("{name} bar", "left", place),
    json.object()
      .put("type", "split_lane")
      .put("name", "{name} bend")
      .put("at", "just above {name} bar")
      .put("is_entrance", true)
      .finish(),
    close("{name} lane", "{name} bend", "{name} tank"),
    reopen("{name} lane", "{name} gate", "{name} tank"),
    json.object()
      .put("type", "set_entrance")
      .put("junction", "{name} bend")
      .put("is_entrance", true)
      .finish(),
  ]

  earlier_syncs = [version + 1, version + 2]
  expect carrier.post("/syncs", upload("later", version, other_kinds, earlier_syncs)).status()
    == 201
  _ = look_up(carrier, version + 1, "first door on the left above {name} gate")
  _ = ask_the_way(carrier, "{name} gate", first)
  _ = try_merge_door(sofia, second, first)
  _ = try_move(sofia, first, version, "right", place)
  mistake = sync(carrier, version, [door("right", "just below {name} well")]).int_at("ids.0")
  expect sofia.post("/doors/{mistake}/remove", "").status() == 200

  inns = [carrier, sofia].map(
    it => sync(it, version, [landmark("{name} inn", "left", place)]).int_at("ids.0")
  )
  expect try_merge_twin(sofia, inns[1], inns[0]).status() == 200
  _ = sync(spare, version, [landmark("{name} inn", "left", place)])

  for leaver in ["{name}-spare", "{name}-gone"] { expect disable(sofia, leaver) == 204 }
  Customer {
    people: [carrier],
    staff: [sofia],
    staff_only: ["/members/*", "/duplicates/*", "/twins/*", "/doors/:id/move", "/doors/:id/remove"],
    refused: [(spare, "/* except /login /healthz"), (gone, "/* except /login /healthz")],
  }
}

test "strangers see nothing, and carriers can't do a supervisor's work" with scenarios {
  set_time_limit(5m)
  access_test.run(with_server, set_up_carrier, [:shared("/*")])
}

test "no sequence of requests breaks a rule or causes a panic" (seed: request_search.Seed)
    with scenarios {
  request_search.run(with_server, seed, set_up_carrier)
}
