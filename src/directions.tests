// Scenes in which someone asks the way. walker.tests follows the answers on random maps.
import server/scenarios { TestClient }
import ./scenes {
  add_to_first_map, ask_the_way, close, door, entrance, junction, landmark, lane, log_in, look_up,
  map_beco_do_sol, new_carrier, refusal, rename, split, step_texts, sync, try_keep_both_doors,
  with_server,
}

test "directions go around a closed passage, and count doors as the walker meets them"
    with scenarios {
  with_server(() => {
    ana = new_carrier("ana")
    map_beco_do_sol(ana)
    _ = sync(ana, 1, [
      split("the fork", "just below the bakery"),
      lane("Escada Azul", "the bus stop", "the water tank", "stairway"),
      split("the landing", "just above the bus stop, Escada Azul"),
    ])

    expect step_texts(ask_the_way(ana, "the bus stop", 5))
      == ["From the bus stop, walk up Beco do Sol to the first door on the left above the bakery."]

    _ = sync(ana, 2, [close("Beco do Sol", "the bus stop", "the fork")])
    expect step_texts(ask_the_way(ana, "the bus stop", 5)) == [
      "From the bus stop, climb the stairs of Escada Azul to the water tank.",
      "From the water tank, walk down Beco do Sol to the third door on the right below the water tank.",
    ]

    _ = sync(ana, 3, [close("Escada Azul", "the landing", "the water tank")])
    expect refusal(ask_the_way(ana, "the bus stop", 5)) == "409 no_open_route"
  })
}

test "directions start at any entrance, and never lead into a closed passage" with scenarios {
  with_server(() => {
    ana = new_carrier("ana")
    map_beco_do_sol(ana)
    _ = sync(ana, 1, [
      entrance("the cable car"),
      lane("Escada Azul", "the water tank", "the cable car", "stairway"),
    ])

    expect step_texts(ask_the_way(ana, "cable car", 6)) == [
      "From the cable car, go down the stairs of Escada Azul to the water tank.",
      "From the water tank, walk down Beco do Sol to the first door on the left below the water tank.",
    ]

    expect refusal(ask_the_way(ana, "the water tank", 6)) == "404 unknown_entrance"
    expect refusal(ask_the_way(ana, "the cable car", 4)) == "404 not_found"
    _ = sync(ana, 2, [close("Beco do Sol", "the bus stop", "the water tank")])
    expect refusal(ask_the_way(ana, each("#1", "#9"), 6)) == "409 no_open_route"
  })
}

// Makes version 1, in which lane 3 reads "1 8l 4r 5l 6r 7l 2" on the way up. Both 4 and 6 are
// called "the bar", and both ends are entrances.
fn map_two_bars(carrier: TestClient) {
  _ = sync(carrier, 0, [
    entrance("the bus stop"),
    entrance("the water tank"),
    lane("Beco do Sol", "the bus stop", "the water tank"),
    landmark("the bar", "right", "just above the bus stop"),
    door("left", "just above the bar"),
    landmark("the bar", "right", "just past the first door on the left above the bar"),
    door("left", "just above the bar #6"),
    door("left", "just above the bus stop"),
  ])
}

test "directions say which of two landmarks of one name to count from" with scenarios {
  with_server(() => {
    ana = new_carrier("ana")
    map_two_bars(ana)
    up = "From the bus stop, walk up Beco do Sol to the first door on the left above the bar"
    expect step_texts(ask_the_way(ana, "the bus stop", 7)) == ["{up} (the second one you come to)."]
    expect step_texts(ask_the_way(ana, "the bus stop", 5)) == ["{up}."]
    expect ana.get("/doors/7").text_at("address")
      == "first door on the left above the bar #6, Beco do Sol #3"

    down = "From the water tank, walk down Beco do Sol to the first door on the right below the bar"
    expect step_texts(ask_the_way(ana, "the water tank", 5)) == ["{down}."]
    expect step_texts(ask_the_way(ana, "the water tank", 8))
      == ["{down} (the second one you come to)."]

    _ = sync(ana, 1, [rename("#4", "the pharmacy")])
    expect step_texts(ask_the_way(ana, "the bus stop", 7)) == ["{up}."]
    _ = sync(ana, 2, [rename("#4", "Bar")])
    expect step_texts(ask_the_way(ana, "the bus stop", 7)) == ["{up} (the second one you come to)."]
  })
}

test "a no-break space in a name is like any other space" with scenarios {
  with_server(() => {
    ana = new_carrier("ana")
    map_two_bars(ana)
    _ = sync(ana, 1, [rename("#6", each("the\u{a0}bar", "the \u{202f}bar"))])
    expect step_texts(ask_the_way(ana, "the bus stop", 7))[0]
      .ends_with("(the second one you come to).")
    expect refusal(look_up(ana, 2, "first door on the left above the bar")) == "409 ambiguous"

    _ = sync(ana, 2, [rename("#4", "the pharmacy")])
    expect look_up(ana, 3, "first door on the left above the bar").int_at("id") == 7
  })
}

test "directions say which junction of a name to turn at, and don't count the one just left"
    with scenarios {
  with_server(() => {
    ana = new_carrier("ana")
    map_two_bars(ana)
    _ = sync(ana, 1, [
      split("the corner", "just above the bus stop"),
      split("the corner", "just below the water tank"),
      junction("the chapel"),
      lane("Escada Azul", "#10", "the chapel", "stairway"),
      door("left", "just above #10, Escada Azul"),
    ])

    climb = "From the corner, climb the stairs of Escada Azul to the first door on the left above the corner"

    expect step_texts(ask_the_way(ana, "the bus stop", 13)) == [
      "From the bus stop, walk up Beco do Sol to the corner (the second one you come to).",
      "{climb}.",
    ]

    _ = sync(ana, 2, [
      landmark(
        "the corner",
        "right",
        "just past the first door on the left above #10, Escada Azul",
      ),
      door("left", "just above #14"),
    ])

    expect step_texts(ask_the_way(ana, "the water tank", 15)) == [
      "From the water tank, walk down Beco do Sol to the corner.",
      "{climb} (the first one you come to).",
    ]
  })
}

test "directions warn while they count a door that may be a duplicate" with scenarios {
  with_server(() => {
    (sofia, ana) = (log_in("sofia"), new_carrier("ana"))
    map_beco_do_sol(ana)
    for carrier in [ana, sofia] {
      _ = add_to_first_map(carrier, "left", "just above the bakery")
    }

    expect ask_the_way(ana, "the bus stop", each(5, 10)).json_at("is_count_in_doubt") == "true"
    expect ask_the_way(ana, "the bus stop", 6).json_at("is_count_in_doubt") == "false"

    expect try_keep_both_doors(sofia, 10).status() == 200
    expect ask_the_way(ana, "the bus stop", 5).json_at("is_count_in_doubt") == "false"
  })
}
