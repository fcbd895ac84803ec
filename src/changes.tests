// Scenes in which a change is read on its carrier's map, and made on today's.
import server/scenarios
import ./scenes {
  door, landmark, lane, map_beco_do_sol, new_carrier, refusal, split, sync, try_sync, walk,
  with_server,
}

test "doors are placed by description, from either direction" with scenarios {
  with_server(() => {
    ana = new_carrier("ana")
    map_beco_do_sol(ana)
    expect walk(ana, 3) == "1 4r 5l 6r 7l 8l 2"
    expect walk(ana, 3, "down") == "2 8r 7r 6l 5r 4l 1"

    _ = sync(ana, 1, [door("left", "just past the first door on the right below the water tank")])
    expect walk(ana, 3) == "1 4r 5l 6r 7l 9r 8l 2"
  })
}

test "offline changes land where their carrier meant, whoever synced first" with scenarios {
  with_server(() => {
    (ana, bia) = (new_carrier("ana"), new_carrier("bia"))
    map_beco_do_sol(ana)
    _ = sync(ana, 1, [
      door("left", "just above the bakery"),
      split("the fork", "just above the bakery"),
    ])

    // Bia's count leaves out Ana's door, and takes in her own.
    _ = sync(bia, 1, [
      door("left", "just past the first door on the left above the bakery"),
      landmark("the chapel", "left", "just past the third door on the left above the bakery"),
    ])

    expect walk(ana, 3) == "1 4r 10 9l 5l 11l 6r 7l 12l 8l 2"
  })
}

test "a place that isn't on the carrier's map, or is there twice, is refused" with scenarios {
  with_server(() => {
    ana = new_carrier("ana")
    map_beco_do_sol(ana)
    _ = sync(ana, 1, [
      split("the fork", "just above the bakery"),
      lane("Escada Azul", "the fork", "the water tank", "stairway"),
    ])

    for (map_version, at, expected) in [
      (1, "just above the fork", "404 unknown_landmark"),
      (1, "just below the water tank, Escada Azul", "404 unknown_lane"),
      (2, "just above the water tank", "404 unknown_lane"),
      (2, "just past the fourth door on the left above the bakery", "404 unknown_door"),
      (2, "just above the fork", "409 ambiguous"),
    ] {
      expect refusal(try_sync(ana, map_version, [door("left", at)])) == expected
    }

    _ = sync(ana, 2, [door("left", "just above the fork, Escada Azul")])
    _ = sync(ana, 1, [door("left", "just below the water tank")])
    expect walk(ana, 10) == "9 11l 2" and walk(ana, 3) == "1 4r 9 5l 6r 7l 8l 12r 2"
  })
}

test "a lane tells apart two landmarks of one name, and a junction can become an entrance"
    with scenarios {
  with_server(() => {
    ana = new_carrier("ana")
    map_beco_do_sol(ana)
    _ = sync(ana, 1, [
      lane("Escada Azul", "the bus stop", "the water tank", "stairway"),
      landmark("the bakery", "left", "just above the bus stop, Escada Azul"),
    ])

    expect refusal(try_sync(ana, 2, [scenes.rename("the bakery", "the bar")])) == "409 ambiguous"
    receipt = sync(ana, 2, [
      `{"type":"rename_landmark","landmark":"the bakery","lane":"Escada Azul","name":"the bar"}`,
      `{"type":"set_entrance","junction":"the water tank","is_entrance":true}`,
    ])

    expect receipt.json_at("ids") == "[10,2]"
    expect ana.get("/map").json_at("junctions.1.is_entrance") == "true"
  })
}
