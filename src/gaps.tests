// Scenes in which two carriers add the same door, each to her own copy of a doubled stairway.
import random { Rng }
import server/scenarios { TestClient }
import ./model/devices { Carrier, Device }
import ./model/sheets { Pick, Sheet, Sort, download }
import ./model/world { merge_upload, try_same, world_of_one_stairway }
import ./scenes {
  ask_the_way, door, escada_azul, junction, landmark, log_in, map_the_hill, merge_door, merge_twin,
  new_carrier, split, step_texts, sync, try_keep_both_doors, upload, waiting, walk, with_server,
}
import ./state { State }
import ./syncs { Receipt }

const past_the_first = "just past the first door on the left above the bus stop"

// Ana maps the stairway 3 with doors 4 and 5, and then Bia the stairway 6 with doors 7 and 8.
fn map_two_stairways() -> TestClient {
  sofia = map_the_hill([])
  changes = [escada_azul(), door("left", "just above the bus stop"), door("left", past_the_first)]
  for name in ["ana", "bia"] { _ = sync(new_carrier(name), 1, changes) }
  sofia
}

test "a door that's synced after a merge of lanes waits for the other copy's" with scenarios {
  with_server(() => {
    sofia = map_two_stairways()
    _ = sync(log_in("bia"), 3, [door("left", "{past_the_first}, #6")])
    _ = merge_twin(sofia, 6, 3)
    (version, lane, candidates) = each((2, "", "[7,8,9]"), (3, ", #3", "[9]"))
    receipt = sync(log_in("ana"), version, [door("left", "{past_the_first}{lane}")])
    expect receipt.json_at("possible_duplicates") == "[10]"
    expect waiting(sofia).ends_with("10{candidates}")

    for (id, older) in [(7, 4), (8, 5), (10, 9)] { expect not merge_door(sofia, id, older) }
    expect try_keep_both_doors(sofia, 9).status() == 200
    expect walk(sofia, 3) == "1 4l 9l 5l 2"
    expect step_texts(ask_the_way(sofia, "the bus stop", 5))[0].contains("the third door")
  })
}

test "a door from the merged map waits for one that an older map put on one of its copies"
    with scenarios {
  with_server(() => {
    sofia = map_two_stairways()
    merged = merge_twin(sofia, 6, 3)
    _ = sync(log_in("bia"), 3, [
      door("left", "just past the second door on the left above the bus stop, #6"),
    ])
    _ = sync(log_in("ana"), merged, [door("right", "just below the chapel")])
    expect walk(sofia, 3) == "1 7l 8l 9l 4l 5l 10l 2" and waiting(sofia).ends_with("10[9]")
  })
}

test "a merge of lanes compares doors across a shared junction that one of their carriers lacked"
    with scenarios {
  with_server(() => {
    // Ana has the well 4 and door 5 on lane 3. Bia has door 7 on lane 6, and Caio gives it the
    // well 8.
    sofia = map_the_hill([])
    the_door = door("right", "just below the chapel")
    _ = sync(new_carrier("ana"), 1, [
      escada_azul(),
      split("the well", "just above the bus stop"),
      the_door,
    ])
    _ = sync(new_carrier("bia"), 1, [escada_azul()])
    expect log_in("bia").post("/syncs", upload("more", 1, [the_door], [3])).status() == 201
    _ = sync(new_carrier("caio"), 3, [split("the well", "just below the chapel, #6")])
    _ = merge_twin(sofia, 8, 4)
    _ = merge_twin(sofia, 6, 3)
    expect walk(sofia, 3) == "1 7l 4 5l 2" and waiting(sofia) == "7[5]"
  })
}

test "a door and a landmark in one gap get a guessed order, and nobody is told" with scenarios {
  with_server(() => {
    sofia = map_the_hill([escada_azul()])
    _ = sync(new_carrier("ana"), 1, [door("left", "just above the bus stop")])
    _ = sync(new_carrier("bia"), 1, [landmark("the bar", "left", "just above the bus stop")])
    expect walk(sofia, 3) == "1 5l 4l 2" and waiting(sofia) == ""

    way = ask_the_way(sofia, "the bus stop", 4)
    expect way.json_at("is_count_in_doubt") == "false"
    expect step_texts(way) == [
      "From the bus stop, climb the stairs of Escada Azul to the first door on the left above the bar.",
    ]
  })
}

fn Device.send_to(self, edit state: State, carrier: Carrier) -> Receipt {
  text = upload("{state.version}", @download.version, @changes)
  merge_upload(edit state, carrier.name, text)
}

// Each carrier maps most of a real stairway, on their own copy of it. Returns, for each, where the
// gap below the real thing at `gap` is on that copy, and the map that they download next.
fn map_own_copies(edit state: State, edit rng: Rng, real: [Sort], gap: Int) -> List<(Pick, Sheet)> {
  first = download(state)
  var found = List<(Pick, Sheet)>()
  for carrier in Carrier.all {
    from_the_foot = Pick {
      lane: Int(carrier),
      heading: if carrier is :caio { :down } else { :up },
      near: 0,
      far: 0,
    }

    noticed = List.filled_by(real.size, i => i).filter(_ => rng.below(3) > 0)
    var device = Device { download: first, sheet: first }
    device.changes.push(junction("so that there's a change"))
    for passed, i in noticed {
      device.add(Pick { ..from_the_foot, near: u8(passed) }, real[i], :left, "{carrier} {i}")
    }

    _ = device.send_to(edit state, carrier)
    found.push((Pick { ..from_the_foot, near: u8(noticed.count(i => i < gap)) }, download(state)))
  }

  found
}

test "a real door that's added to each copy of a stairway is compared, whenever the copies are merged" {
  var compared = 0
  for seed in 0..500 {
    var rng = random.new(seed), state = world_of_one_stairway().state
    real = List.filled_by(5, _ => Sort.all[rng.below(3)])
    gap = rng.below(real.size + 1)
    copies = map_own_copies(edit state, edit rng, real, gap)
    all_copies = download(state)
    junctions =
      all_copies.lanes.flat_map(items => items.filter(it => it.sort is :junction and it.id > 2))
    for newer in junctions {
      older = junctions.first_where(it => it.name.cut(' ').1 == newer.name.cut(' ').1)
      try_same(edit state, newer.id, older?.id else newer.id)
    }

    // The three syncs and the two merges of lanes come in any order.
    var steps: List<Int> = [0, 1, 2, 3, 4], doors = List<Int>()
    var merges: List<(Int, Int)> =
      [[(4, 3), (5, 3)], [(5, 3), (4, 3)], [(5, 4), (4, 3)]][rng.below(3)].reversed()
    rng.shuffle(edit steps)
    for step in steps {
      (pick, own_map) = copies.get(step) else {
        (newer, older) = merges.pop() else panic("there are two")
        try_same(edit state, newer, older)
        continue
      }

      sheet = if rng.below(2) == 0 { own_map } else { all_copies }
      var device = Device { download: sheet, sheet }
      device.add(pick, :door, :left, "")
      doors += device.send_to(edit state, Carrier.all[step]).ids
    }

    for at, later in doors {
      for earlier in doors[..at].filter(id => state.door(id).lane == state.door(later).lane) {
        expect state.reviews.get(later) is some(review) and review.others.has(earlier)
        compared += 1
      }
    }
  }

  expect compared > 1_000
}
