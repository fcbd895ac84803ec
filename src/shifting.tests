// Tests of the order in which doors stand once duplicates are merged.
import random
import server/scenarios
import ./lanes { Heading, Side }
import ./model/devices { Carrier }
import ./model/doors { judge_same }
import ./model/sheets { Pick, download, index_of }
import ./model/syncing { sync_without_download }
import ./model/walking { check_descriptions }
import ./model/world { new_world }
import ./scenes {
  ask_the_way, close, door, landmark, lane, look_up, map_twice, merge_door, past_doors,
  row_of_doors, split, step_texts, sync, try_move, walk, with_server,
}

test "merging both pairs leaves a third door third, and old descriptions still find each"
    with scenarios {
  with_server(() => {
    sofia = map_twice(row_of_doors(2), row_of_doors(3))
    doubts = each([7, 8], [8, 7]).map(id => merge_door(sofia, id, id - 2))
    expect walk(sofia, 3) == "1 4r 5l 6l 9l 2" and not doubts.has(true)
    expect sofia.get("/map").int_at("map_version") == 5
    expect sofia.get("/doors/9").text_at("address")
      == "third door on the left above the bakery, Beco do Sol"

    for (nth, id) in [("first", 5), ("fourth", 5), ("third", 9)] {
      expect look_up(sofia, 3, "{nth} door on the left above the bakery").int_at("id") == id
    }
  })
}

test "a shifted door keeps its review, and a verdict against the known orders is in doubt"
    with scenarios {
  with_server(() => {
    sofia = map_twice(row_of_doors(2), row_of_doors(2))
    expect not merge_door(sofia, 7, 6)
    expect walk(sofia, 3) == "1 4r 5l 6l 8l 2"
    expect sofia.get("/duplicates").int_at("duplicates.0.door.id") == 8

    expect merge_door(sofia, 8, 5) and walk(sofia, 3) == "1 4r 5l 6l 2"
  })
}

test "a merged door shifts out of a closed passage, which stays closed" with scenarios {
  with_server(() => {
    sofia = map_twice(
      row_of_doors(1),
      row_of_doors(1)
        + [split("the well", past_doors(1)), close("Beco do Sol", "the well", "the water tank")],
    )

    expect not merge_door(sofia, 6, 5)
    expect walk(sofia, 3) == "1 4r 5l 7 2"
    expect step_texts(ask_the_way(sofia, "the bus stop", 5))
      == ["From the bus stop, walk up Beco do Sol to the first door on the left above the bakery."]

    expect sofia.get("/lanes/3").json_at("lane.closed") == "[[7,2]]"
  })
}

test "the order is in doubt if a landmark would have to move" with scenarios {
  with_server(() => {
    sofia = map_twice(
      [landmark("the chapel", "right", past_doors(0)), door("left", "just above the chapel")],
      row_of_doors(1) + [landmark("the bar", "right", past_doors(1))],
    )

    expect merge_door(sofia, 7, 6) and walk(sofia, 3) == "1 4r 8r 5r 6l 2"
  })
}

test "a hundred pairs are merged in order, and leave room on the lane" with scenarios {
  with_server(() => {
    sofia = map_twice(row_of_doors(100), row_of_doors(101))
    anas = List.filled_by(100, i => 5 + i)
    doubts = each(anas, anas.reversed()).map(id => merge_door(sofia, id + 100, id))
    expect walk(sofia, 3) == "1 4r {anas.map(id => "{id}l").join(" ")} 205l 2"
    expect not doubts.has(true)
    _ = sync(sofia, 103, [door("left", past_doors(101))])
  })
}

test "the fewest doors shift, and in a tie the one that stays keeps its place" with scenarios {
  with_server(() => {
    // Nobody knows the chapel's order with the doors, so it shows which of them shifted.
    (count, expected) = each((2, "1 4r 6r 5l 8l 2"), (3, "1 4r 5l 8l 9l 6r 2"))
    sofia = map_twice(row_of_doors(1), [landmark("the chapel", "right", "just above the bakery")])
    _ = sync(sofia, 1, row_of_doors(count))
    expect not merge_door(sofia, 7, 5) and walk(sofia, 3) == expected
  })
}

test "of equally good places, the door that stays takes the nearest to its duplicate's"
    with scenarios {
  with_server(() => {
    sofia = map_twice(row_of_doors(1), row_of_doors(3))
    _ = sync(sofia, 1, [landmark("the chapel", "right", "just above the bakery")])
    expect not merge_door(sofia, 6, 5) and walk(sofia, 3) == "1 4r 9r 5l 7l 8l 2"
  })
}

test "a merge that needs a shift is in doubt on a full lane, and one that needs none isn't"
    with scenarios {
  with_server(() => {
    (id, room, is_doubtful, expected) =
      each((7, 0, true, "8l 5l 6l"), (7, 1, false, "5l 8l 6l"), (8, 0, false, "7l 5l 6l"))
    sofia = map_twice(row_of_doors(2), row_of_doors(2))
    _ = sync(sofia, 3, List.filled(993 - room, door("right", "just below the water tank")))
    expect merge_door(sofia, id, id - 2) == is_doubtful
    expect walk(sofia, 3).starts_with("1 4r {expected} ")
  })
}

test "a move drops what was known of a door's place, and a pair on two lanes is in doubt"
    with scenarios {
  with_server(() => {
    sofia = map_twice(row_of_doors(2), row_of_doors(3))
    _ = sync(sofia, 3, [lane("Escada Azul", "the bus stop", "the water tank", "stairway")])
    for (id, at) in [(9, "just above the bakery"), (8, "just above the bus stop, Escada Azul")] {
      expect try_move(sofia, id, 4, "left", at).status() == 200
    }

    expect not merge_door(sofia, 7, 5) and walk(sofia, 3) == "1 4r 9l 5l 6l 2"
    expect merge_door(sofia, 8, 6) and walk(sofia, 3) == "1 4r 9l 5l 6l 2"
  })
}

// A real door, and the carriers who notice it.
data Home { side: Side, seen_by: List<Carrier> }
type Street = List<Home> where it.size <= 12

test "once a real street's duplicates are merged, each carrier's doors are in their order" (
  street: Street,
  headings: [Heading; 3],
  seed: u8,
) {
  var world = new_world(), copies = List.filled(street.size, List<Int>()), rows = List<List<Int>>()
  for carrier in Carrier.all {
    heading = headings[Int(carrier)]
    var homes = List.filled_by(street.size, i => i).filter(i => street[i].seen_by.has(carrier))
    if heading is :down { homes.reverse() }
    for passed, home in homes {
      side: Side = if (street[home].side is :left) == (heading is :up) { :left } else { :right }
      pick = Pick { lane: 0, heading, near: u8(passed), far: 0 }
      world.devices[Int(carrier)].add(pick, :door, side, "")
      copies[home].push(world.state.last_id + 1 + passed)
    }

    sync_without_download(edit world, carrier)
    rows.push(world.devices[Int(carrier)].sheet.lanes[0].map(item => item.id))
  }

  var rng = random.new(seed)
  var pairs = copies.flat_map(ids => ids.filter(id => id != ids[0]).map(id => (id, ids[0])))
  rng.shuffle(edit pairs)
  for (id, other) in pairs { judge_same(edit world, id, other) }

  now = download(world.state).lanes[0]
  for row in rows {
    expect row.map(id => index_of(now, world.survivor(id))).is_sorted()
  }

  expect world.doubts == 0
  check_descriptions(world)
}
