// Scenes in which supervisors find twins, and decide. The numbered ones are the cases of the ticket
// that brought twins.
import server/scenarios { Reply, TestClient, kill, start }
import ./scenes {
  door, junction, landmark, lane, log_in, map_twice, past_doors, refusal, rename, split, sync,
  with_server,
}

fn stairs_past(count: Int) -> Text {
  if count == 0 { return "just above the well, Escada Azul" }
  "just past the {wording.ordinal_text(count)} door on the left above the well, Escada Azul"
}

fn stairway(door_count: Int) -> List<Text> {
  [
    split("the well", "just above the bakery"),
    junction("the chapel"),
    lane("Escada Azul", "the well", "the chapel", "stairway"),
  ] + List.filled_by(door_count, passed => door("left", stairs_past(passed)))
}

// Ana maps the well 5, the chapel 6, the stairway 7 and doors 8 and 9. Bia's are 10 to 15.
fn map_the_stairway() -> TestClient { map_twice(stairway(2), stairway(3)) }

// Returns each twin with its candidates, as in "10[5] 11[6]".
fn listed(supervisor: TestClient, query: Str = "") -> Text {
  reply = supervisor.get("/twins{query}")
  List
    .filled_by(reply.int_at("twins.size"), i => {
      "{reply.int_at("twins.{i}.id")}{reply.json_at("twins.{i}.candidates")}"
    })
    .join(" ")
}

fn tell_apart(supervisor: TestClient, id: Int) -> Reply {
  supervisor.post("/twins/{id}", `{"verdict":"different"}`)
}

// A door, a bar and another door, walking up from the bakery.
fn bar_between_doors(name: Str) -> List<Text> {
  [
    door("left", past_doors(0)),
    landmark(name, "right", past_doors(1)),
    door("left", "just above {name}"),
  ]
}

test "twins are listed in order of id, a page at a time" with scenarios {
  with_server(() => {
    sofia = map_the_stairway()
    expect listed(sofia) == "10[5] 11[6] 12[7]"

    first = sofia.get("/twins?limit=2")
    expect first.int_at("twins.size") == 2
    expect first.json_at("twins.0")
      == `{"id":10,"type":"junction","name":"the well","candidates":[5]}`

    expect sofia.get("/twins?limit=1&from={first.text_at("next")}").body
      == `{"twins":[{"id":12,"type":"lane","name":"Escada Azul","candidates":[7]}],"next":null}`

    expect listed(sofia, "?limit=1&from={each("nonsense", "-4", "99999999999999999999")}")
      == "10[5]"
    expect sofia.get("/twins?limit={each(0, 201)}").status() == 400
  })
}

test "a candidate has the same type and today's name, and wasn't on the carrier's map"
    with scenarios {
  with_server(() => {
    bar = landmark("the bar", "right", "just above the bakery")
    sofia = map_twice(
      [bar, junction("the pier"), lane("Rua Alta", "the bus stop", "the pier")],
      [junction("the bar"), junction("Rua Alta"), junction("the dock"), junction("the dock")],
    )

    // This bar is on another lane, and Ana had her first one when she added her second.
    _ = sync(sofia, 2, [rename("the bar", "x"), landmark("x", "left", "just below the pier")])
    _ = sync(sofia, 1, [
      lane("Rua Baixa", "the bus stop", "the water tank"),
      landmark("x", "left", "just above the bus stop, Rua Baixa"),
    ])
    _ = log_in("ana").post("/syncs", scenes.upload("more", 1, [bar], [2]))
    _ = sync(sofia, 6, [rename("#15", "x")])
    expect listed(sofia) == ""

    _ = sync(sofia, 7, [rename("the pier", "THE  dock")])
    expect listed(sofia) == "10[6] 11[6]"
  })
}

test "case 6: a dismissal makes no version, and outlasts a restart" with scenarios {
  with_server(() => {
    sofia = map_twice(bar_between_doors("the bar"), bar_between_doors("Bar"))
    expect sofia.get("/twins").json_at("twins.0")
      == `{"id":9,"type":"landmark","name":"Bar","candidates":[6]}`

    expect tell_apart(sofia, 9).body == `{"map_version":3,"id":9}` and listed(sofia) == ""
    kill()
    start([])
    _ = sync(sofia, 3, [landmark("the bar", "right", "just above the bakery")])
    expect listed(sofia) == ""
  })
}

test "a dismissal is of the present candidates alone" with scenarios {
  with_server(() => {
    sofia = map_twice([junction("the pier"), junction("the dock")], [junction("the pier")])
    expect tell_apart(sofia, 7).status() == 200
    _ = sync(sofia, 3, [rename("the dock", "the pier")])
    expect listed(sofia) == "7[6]"
    expect tell_apart(sofia, 7).status() == 200 and listed(sofia) == ""
  })
}

test "case 7: only a supervisor decides, and only of a junction, lane or landmark" with scenarios {
  with_server(() => {
    (sofia, ana) = (map_the_stairway(), log_in("ana"))
    expect refusal(tell_apart(sofia, each(13, 16, 0))) == "404 not_found"
    expect ana.get("/twins").status() == 403 and tell_apart(ana, 10).status() == 403
  })
}
