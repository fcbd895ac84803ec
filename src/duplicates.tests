// Scenes in which doors wait for a supervisor, who decides.
import tasks
import server/scenarios
import ./scenes {
  add_member, add_to_first_map, ask_the_way, door, log_in, look_up, map_beco_do_sol, new_carrier,
  past_doors, refusal, sync, try_keep_both_doors, try_merge_door, try_sync, walk, with_server,
}

test "doors in one gap go to a supervisor, however their carriers described it" with scenarios {
  with_server(() => {
    (sofia, ana, bia) = (log_in("sofia"), new_carrier("ana"), new_carrier("bia"))
    map_beco_do_sol(ana)
    past_the_first = "just past the first door on the left above the bakery"
    expect add_to_first_map(ana, "left", past_the_first) == "[]"

    // The door across the lane doesn't divide the gap.
    expect add_to_first_map(
      bia,
      "right",
      "just past the second door on the right below the water tank",
    ) == "[10]"

    // These are in another gap, on the other side, and on a map that showed the other doors.
    expect add_to_first_map(bia, "left", "just above the bakery") == "[]"
    expect add_to_first_map(bia, "right", past_the_first) == "[]"
    expect sync(ana, 5, [door("left", past_the_first)]).json_at("possible_duplicates") == "[]"

    listed = sofia.get("/duplicates")
    expect listed.int_at("duplicates.size") == 1 and listed.int_at("duplicates.0.door.id") == 10
    expect listed.json_at("duplicates.0.candidates") == "[9]"
    expect ana.get("/doors/10").json_at("is_possible_duplicate") == "true"
    expect ana.get("/duplicates").status() == 403
    expect try_keep_both_doors(ana, 10).status() == 403

    verdict = try_keep_both_doors(sofia, 10)
    expect verdict.int_at("id") == 10 and verdict.json_at("is_order_in_doubt") == "false"
    expect sofia.get("/duplicates").int_at("duplicates.size") == 0
    expect walk(ana, 3) == "1 4r 11l 13l 5l 12r 9l 6r 10l 7l 8l 2"
  })
}

test "a merged door's id and descriptions lead to the door that stays" with scenarios {
  with_server(() => {
    (sofia, ana) = (log_in("sofia"), new_carrier("ana"))
    map_beco_do_sol(ana)
    for carrier in [ana, new_carrier("bia"), new_carrier("caio")] {
      _ = add_to_first_map(carrier, "left", "just above the bakery")
    }

    expect walk(ana, 3) == "1 4r 11l 10l 9l 5l 6r 7l 8l 2"
    expect refusal(try_merge_door(sofia, 11, 5)) == "409 not_a_candidate"
    expect try_merge_door(sofia, 11, 10).int_at("id") == 10
    expect try_merge_door(sofia, 10, 9).int_at("id") == 9
    expect walk(ana, 3) == "1 4r 9l 5l 6r 7l 8l 2"

    expect look_up(ana, 4, "first door on the left above the bakery").int_at("id") == 9
    expect look_up(ana, 4, "fourth door on the left above the bakery").int_at("id") == 5
    expect ana.get("/doors/11").int_at("id") == 9
    expect ask_the_way(ana, "the bus stop", 11).int_at("steps.0.to") == 9

    // A carrier whose map still has the duplicates can count them, but not put a door between them.
    expect refusal(try_sync(ana, 4, [door("right", past_doors(2))])) == "409 order_changed"
    _ = sync(ana, 4, [door("right", past_doors(3))])
    expect walk(ana, 3) == "1 4r 9l 12r 5l 6r 7l 8l 2"
  })
}

test "when two supervisors decide at once, only one verdict counts" with scenarios {
  with_server(() => {
    (sofia, ana) = (log_in("sofia"), new_carrier("ana"))
    expect add_member(sofia, "rui", "supervisor").status() == 201
    map_beco_do_sol(ana)
    for carrier in [ana, sofia] {
      _ = add_to_first_map(carrier, "left", "just above the bakery")
    }

    supervisors = [sofia, log_in("rui")]
    verdicts = [`{"verdict":"same","door":9}`, `{"verdict":"different"}`]
    statuses = simulate(only: [], () => {
      tasks.map_index(2, i => supervisors[i].post("/duplicates/10", verdicts[i]).status())
    })

    expect statuses.has(200) and statuses.has(404)
    expect ana.get("/doors/10").int_at("id") == if statuses[0] == 200 { 9 } else { 10 }
  })
}
