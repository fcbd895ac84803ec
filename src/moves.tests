// Scenes in which a supervisor moves a door.
import server/scenarios
import ./scenes {
  add_to_first_map, door, log_in, look_up, map_beco_do_sol, map_twice, merge_door, new_carrier,
  past_doors, refusal, row_of_doors, sync, try_merge_door, try_move, walk, with_server,
}

test "a supervisor puts two doors in order, and old descriptions still find each" with scenarios {
  with_server(() => {
    (sofia, ana) = (log_in("sofia"), new_carrier("ana"))
    map_beco_do_sol(ana)
    for carrier in [ana, new_carrier("bia")] {
      _ = add_to_first_map(carrier, "left", "just above the bakery")
    }

    expect walk(ana, 3) == "1 4r 10l 9l 5l 6r 7l 8l 2"

    expect try_move(ana, 10, 3, "left", past_doors(2)).status() == 403
    expect try_move(sofia, 4, 3, "left", past_doors(2)).status() == 404
    expect try_move(sofia, 10, 3, "left", past_doors(2)).text_at("address")
      == "second door on the left above the bakery, Beco do Sol"

    expect walk(ana, 3) == "1 4r 9l 10l 5l 6r 7l 8l 2"
    expect look_up(ana, 3, "first door on the left above the bakery").int_at("id") == 10
    expect look_up(ana, 4, "first door on the left above the bakery").int_at("id") == 9
  })
}

test "a moved door is still a candidate for a door that its mover added offline" with scenarios {
  with_server(() => {
    (sofia, ana) = (log_in("sofia"), new_carrier("ana"))
    map_beco_do_sol(ana)
    _ = add_to_first_map(ana, "right", "just above the bakery")
    expect try_move(sofia, 9, 2, "left", "just above the bakery").status() == 200

    expect add_to_first_map(sofia, "left", "just above the bakery") == "[10]"
    expect try_merge_door(sofia, 10, 9).int_at("id") == 9
  })
}

test "a door that's moved by an old map is put in order too, or the move is refused"
    with scenarios {
  with_server(() => {
    sofia = map_twice(row_of_doors(2), row_of_doors(3))
    _ = sync(sofia, 3, [door("right", "just above the bus stop")])
    for id in [7, 8] { _ = merge_door(sofia, id, id - 2) }
    expect walk(sofia, 3) == "1 10r 4r 5l 6l 9l 2"

    // On version 3 the doors were 7, 8, 9, 5 and 6.
    expect refusal(try_move(sofia, 10, 3, "right", past_doors(3))) == "409 order_changed"
    expect try_move(sofia, 10, 3, "right", past_doors(5)).status() == 200
    expect walk(sofia, 3) == "1 4r 5l 6l 9l 10r 2"
  })
}
