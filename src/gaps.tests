// Scenes in which two carriers add the same door, each to her own copy of a doubled stairway.
import server/scenarios { TestClient }
import ./scenes {
  ask_the_way, door, escada_azul, log_in, map_the_hill, merge_door, merge_twin, new_carrier, split,
  step_texts, sync, try_keep_both_doors, waiting, walk, with_server,
}

const past_the_first = "just past the first door on the left above the bus stop"

// Ana maps the stairway 3 with doors 4 and 5, and then Bia the stairway 6 with doors 7 and 8.
fn map_two_stairways() -> TestClient {
  sofia = map_the_hill([])
  changes = [escada_azul(), door("left", "just above the bus stop"), door("left", past_the_first)]
  for name in ["ana", "bia"] { _ = sync(new_carrier(name), 1, changes) }
  sofia
}

test "a door that's synced after a merge of lanes waits for the other copy's" with scenarios {
  with_server(() => {
    sofia = map_two_stairways()
    _ = sync(log_in("bia"), 3, [door("left", "{past_the_first}, #6")])
    _ = merge_twin(sofia, 6, 3)
    (version, lane, candidates) = each((2, "", "[7,8,9]"), (3, ", #3", "[9]"))
    receipt = sync(log_in("ana"), version, [door("left", "{past_the_first}{lane}")])
    expect receipt.json_at("possible_duplicates") == "[10]"
    expect waiting(sofia).ends_with("10{candidates}")

    for (id, older) in [(7, 4), (8, 5), (10, 9)] { expect not merge_door(sofia, id, older) }
    expect try_keep_both_doors(sofia, 9).status() == 200
    expect walk(sofia, 3) == "1 4l 9l 5l 2"
    expect step_texts(ask_the_way(sofia, "the bus stop", 5))[0].contains("the third door")
  })
}

test "a door from the merged map waits for one that an older map put on one of its copies"
    with scenarios {
  with_server(() => {
    sofia = map_two_stairways()
    merged = merge_twin(sofia, 6, 3)
    _ = sync(log_in("bia"), 3, [
      door("left", "just past the second door on the left above the bus stop, #6"),
    ])
    _ = sync(log_in("ana"), merged, [door("right", "just below the chapel")])
    expect walk(sofia, 3) == "1 7l 8l 9l 4l 5l 10l 2" and waiting(sofia).ends_with("10[9]")
  })
}

test "a merge of lanes compares doors across a shared junction that one of their carriers lacked"
    with scenarios {
  with_server(() => {
    // Ana has the well 4 and door 5 on lane 3. Bia has door 7 on lane 6, and Caio gives it the
    // well 8.
    sofia = map_the_hill([])
    the_door = door("right", "just below the chapel")
    _ = sync(new_carrier("ana"), 1, [
      escada_azul(),
      split("the well", "just above the bus stop"),
      the_door,
    ])
    _ = sync(new_carrier("bia"), 1, [escada_azul()])
    expect log_in("bia").post("/syncs", scenes.upload("more", 1, [the_door], [3])).status() == 201
    _ = sync(new_carrier("caio"), 3, [split("the well", "just below the chapel, #6")])
    _ = merge_twin(sofia, 8, 4)
    _ = merge_twin(sofia, 6, 3)
    expect walk(sofia, 3) == "1 7l 4 5l 2" and waiting(sofia) == "7[5]"
  })
}

test "a door and a landmark in one gap get a guessed order, and nobody is told" with scenarios {
  with_server(() => {
    sofia = map_the_hill([escada_azul()])
    _ = sync(new_carrier("ana"), 1, [door("left", "just above the bus stop")])
    _ = sync(new_carrier("bia"), 1, [scenes.landmark("the bar", "left", "just above the bus stop")])
    expect walk(sofia, 3) == "1 5l 4l 2" and waiting(sofia) == ""

    way = ask_the_way(sofia, "the bus stop", 4)
    expect way.json_at("is_count_in_doubt") == "false"
    expect step_texts(way) == [
      "From the bus stop, climb the stairs of Escada Azul to the first door on the left above the bar.",
    ]
  })
}
