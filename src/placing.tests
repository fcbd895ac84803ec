// Scenes in which an old map adds to a lane whose doors have since been merged.
import server/scenarios { TestClient }
import ./scenes {
  door, junction, landmark, log_in, map_twice, merge_door, past_doors, refusal, row_of_doors, split,
  try_sync, upload, walk, with_server,
}

// Merges both pairs of two doors that Ana and Bia each mapped, which leaves "1 4r 5l 6l 2".
fn merge_two_pairs() -> TestClient {
  sofia = map_twice(row_of_doors(2), row_of_doors(2))
  for id in [7, 8] { _ = merge_door(sofia, id, id - 2) }
  sofia
}

test "what's added from an old map stands past the doors that its own were merged into"
    with scenarios {
  with_server(() => {
    (sofia, bia) = (merge_two_pairs(), log_in("bia"))
    (change, expected) = each(
      (door("left", past_doors(2)), "9l"),
      (landmark("the bar", "right", past_doors(2)), "9r"),
      (split("the well", past_doors(2)), "9"),
    )

    expect bia.post("/syncs", upload("more", 1, [change], [3])).int_at("version") == 6
    expect walk(sofia, 3) == "1 4r 5l 6l {expected} 2"

    description = "third door on the left above the bakery".percent_encode()
    found =
      bia.get("/lookup?description={description}&map_version=1&earlier_syncs=3&earlier_syncs=6")
    if expected == "9l" { expect found.int_at("id") == 9 }
  })
}

test "a sync is refused if its map has a thing between two doors that are now one" with scenarios {
  with_server(() => {
    sofia = map_twice(row_of_doors(1), row_of_doors(1))
    _ = merge_door(sofia, 6, 5)
    map = sofia.get("/map").body
    reply = try_sync(log_in("ana"), 3, [junction("the well"), door("right", past_doors(1))])
    expect refusal(reply) == "409 order_changed" and reply.text_at("field") == "changes[1]"
    expect sofia.get("/map").body == map
  })
}
