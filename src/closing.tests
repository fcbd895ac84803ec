// Tests of closing and reopening passages, mostly while the order of their junctions is a guess.
// Going up, Escada Azul really passes the bus stop, the well, the school and the chapel.
import json
import random
import tasks
import server/scenarios { Reply, TestClient, kill, start }
import ./model/devices { Carrier }
import ./model/sheets { download }
import ./model/world { merge_upload, new_world, try_same, try_write, world_of_one_stairway }
import ./scenes {
  ask_the_way, close, closed_on, door, escada_azul, log_in, map_beco_do_sol, map_the_hill,
  merge_twin, new_carrier, refusal, reopen, split, sync, try_merge_twin, try_sync, upload,
  with_server,
}
import ./syncs

test "a closure and a split close both halves, whichever is synced first" with scenarios {
  with_server(() => {
    (ana, bia) = (new_carrier("ana"), new_carrier("bia"))
    map_beco_do_sol(ana)
    var changes = [
      split("the fork", "just above the bakery"),
      close("Beco do Sol", "the water tank", "the bus stop"),
    ]

    if each(false, true) { changes.reverse() }
    _ = sync(ana, 1, [changes[0]])
    _ = sync(bia, 1, [changes[1]])
    expect ana.get("/lanes/3").json_at("lane.closed") == "[[1,9],[9,2]]"

    _ = sync(ana, 3, [reopen("Beco do Sol", "the bus stop", "the fork")])
    expect ana.get("/lanes/3").json_at("lane.closed") == "[[9,2]]"
    expect refusal(try_sync(ana, 4, [
      close("Beco do Sol", each("the bakery", "the fork"), "the fork"),
    ])) == "404 unknown_passage"
  })
}

test "reopening doesn't lift a closure that the carrier hadn't seen" with scenarios {
  with_server(() => {
    (ana, bia) = (new_carrier("ana"), new_carrier("bia"))
    map_beco_do_sol(ana)
    closing = [close("Beco do Sol", "the bus stop", "the water tank")]
    reopening = [reopen("Beco do Sol", "the bus stop", "the water tank")]
    _ = sync(ana, 1, closing)
    _ = sync(bia, 2, closing)
    _ = sync(ana, 2, reopening)
    expect ana.get("/lanes/3").json_at("lane.closed") == "[[1,2]]"

    _ = sync(ana, 4, reopening)
    expect ana.get("/lanes/3").json_at("lane.closed") == "[]"
  })
}

fn the_well() -> List<Text> { [split("the well", "just above the bus stop")] }

fn the_school_and_its_door() -> List<Text> {
  [split("the school", "just above the well"), door("left", "just above the well")]
}

fn closed_below_the_school() -> List<Text> {
  the_well() + the_school_and_its_door() + [close("Escada Azul", "the well", "the school")]
}

// Ana maps the stairway 3 and the well 4, and makes these changes. Bia maps the stairway 5, the
// well 6, the school 7 and its door 8, and closes that passage. Version 4 merges the stairways.
fn merge_two_stairways(anas: [Text]) -> TestClient {
  sofia = map_the_hill([])
  _ = sync(new_carrier("ana"), 1, [escada_azul()] + the_well() + anas)
  _ = sync(new_carrier("bia"), 1, [escada_azul()] + closed_below_the_school())
  _ = merge_twin(sofia, 5, 3)
  sofia
}

// Ana adds the well 4. Bia makes these changes from the same map, and her well 5 lands below it.
fn map_two_wells(bias: [Text]) -> TestClient {
  sofia = map_the_hill([escada_azul()])
  _ = sync(new_carrier("ana"), 1, the_well())
  _ = sync(new_carrier("bia"), 1, bias)
  sofia
}

test "closing a passage of one copy keeps the other copy's closure" with scenarios {
  with_server(() => {
    sofia = merge_two_stairways([])
    _ = sync(new_carrier("caio"), 3, [close("#3", "the bus stop", "the well")])
    _ = merge_twin(sofia, 6, 4)
    expect closed_on(sofia, 3) == "[[1,4],[4,7]]"
    expect refusal(ask_the_way(sofia, "the chapel", 8)) == "409 no_open_route"
  })
}

test "closing over a guessed order keeps the closure there, and can be done every day"
    with scenarios {
  with_server(() => {
    (sofia, ana) = (map_two_wells(closed_below_the_school()), log_in("ana"))
    _ = sync(ana, 3, [close("Escada Azul", "the bus stop", "#4")])
    merged = merge_twin(sofia, 5, 4)
    expect closed_on(sofia, 3) == "[[1,4],[4,6]]"
    kill()
    start([])
    expect closed_on(sofia, 3) == "[[1,4],[4,6]]"

    for day in 0..150 {
      _ = sync(ana, merged + day, [close("Escada Azul", "the bus stop", "the well")])
    }
  })
}

test "two passages that one sync closed both stay closed, if they overlap or meet" with scenarios {
  with_server(() => {
    sofia = map_two_wells(the_well() + the_school_and_its_door())

    // The lane reads "1 5 7l 6 4 2", until the wells 5 and 4 are merged below the school.
    (one, other, expected) = each(
      (close("#3", "#5", "#6"), close("#3", "#1", "#4"), "[[1,4],[4,6]]"),
      (close("#3", "#6", "#4"), close("#3", "#4", "#2"), "[[4,6],[6,2]]"),
    )

    _ = sync(sofia, 3, [one, other])
    _ = merge_twin(sofia, 5, 4)
    expect closed_on(sofia, 3) == expected
  })
}

test "whoever has today's map can close a passage, however many others have been closed across it"
    with scenarios {
  with_server(() => {
    sofia =
      map_the_hill([escada_azul()] + List.filled(120, split("a bend", "just below the chapel")))
    is_widening = each(false, true)
    for day in 0..120 {
      end = if is_widening { 4 + day } else { 123 - day }
      _ = sync(sofia, 1 + day, [close("#3", "#1", "#{end}")])
    }

    // Each of those had seen the one before, so they count as one of the passage's 100.
    for n in 0..100 {
      reply = sofia.post("/syncs", upload("{n}", 1, [close("#3", "#1", "#4")]))
      expect reply.status() == if n < 99 { 201 } else { 409 }
    }
  })
}

test "a closure between two twins doesn't stop their merge if its sync closed further"
    with scenarios {
  with_server(() => {
    sofia = map_two_wells(the_well())
    _ = sync(sofia, 3, [close("#3", "#5", "#4"), close("#3", "#4", "#2")])
    _ = merge_twin(sofia, 5, 4)
    expect closed_on(sofia, 3) == "[[4,2]]"
  })
}

// Returns the supervisor, once version 1 has the stairway 3, closed from end to end.
fn close_the_stairway() -> TestClient {
  map_the_hill([escada_azul(), close("Escada Azul", "the bus stop", "the chapel")])
}

fn reopen_the_bottom() -> List<Text> { [reopen("#3", "the bus stop", "the well")] }
fn reopen_the_top() -> List<Text> { [reopen("#3", "the school", "the chapel")] }

fn expect_order_changed(reply: Reply, index: Int) {
  expect refusal(reply) == "409 order_changed" and reply.text_at("field") == "changes[{index}]"
  expect reply.text_at("message").ends_with("Download the map, and reopen it there.")
}

test "a reopening is refused if a guess has put another's junction in its passage" with scenarios {
  with_server(() => {
    (sofia, bia) = (close_the_stairway(), new_carrier("bia"))
    _ = sync(new_carrier("ana"), 1, the_well() + reopen_the_bottom())
    for splits in [
      the_well() + the_school_and_its_door(),
      [split("the school", "just above the bus stop")],
    ] {
      expect_order_changed(try_sync(bia, 1, splits + reopen_the_top()), splits.size)
      expect sofia.get("/map").int_at("map_version") == 2 and closed_on(sofia, 3) == "[[4,2]]"
    }

    expect sync(bia, 2, the_school_and_its_door() + reopen_the_top()).json_at("ids") == "[5,6,3]"
    expect closed_on(sofia, 3) == "[[4,5]]"
    expect refusal(ask_the_way(sofia, "the chapel", 6)) == "409 no_open_route"
  })
}

test "a reopening may take in new junctions that are known to be between its ends" with scenarios {
  with_server(() => {
    sofia = close_the_stairway()
    _ = sync(new_carrier("bia"), 1, the_well() + the_school_and_its_door() + reopen_the_top())
    expect sync(new_carrier("ana"), 1, the_well() + reopen_the_bottom()).int_at("ids.0") == 7
    _ = merge_twin(sofia, 7, 4)
    expect closed_on(sofia, 3) == "[[4,5]]"

    _ = sync(new_carrier("caio"), 1, [reopen("Escada Azul", "the bus stop", "the chapel")])
    expect closed_on(sofia, 3) == "[]"
  })
}

test "reopening a passage of one copy doesn't lift the other copy's closure" with scenarios {
  with_server(() => {
    sofia = merge_two_stairways([close("Escada Azul", "the bus stop", "the well")])
    caio = new_carrier("caio")
    expect_order_changed(try_sync(caio, 3, reopen_the_bottom()), 0)
    _ = merge_twin(sofia, 6, 4)
    expect closed_on(sofia, 3) == "[[1,4],[4,7]]"

    _ = sync(caio, 3, reopen_the_bottom())
    expect closed_on(sofia, 3) == "[[4,7]]"
  })
}

test "a junction's order may be known through a door from the carrier's earlier sync"
    with scenarios {
  with_server(() => {
    (sofia, bia, ana_had) = (close_the_stairway(), new_carrier("bia"), each(1, 2))
    _ = sync(bia, 1, [door("left", "just above the bus stop")])
    _ = sync(new_carrier("ana"), ana_had, the_well())
    changes = [
      split("the school", "just past the first door on the left above the bus stop"),
      reopen("#3", "the bus stop", "the school"),
    ]

    reply = bia.post("/syncs", upload("more", 1, changes, [2]))
    if ana_had == 1 { return expect_order_changed(reply, 1) }
    expect reply.status() == 201 and closed_on(sofia, 3) == "[[6,2]]"
  })
}

test "when two carriers reopen a stairway's ends at once, its middle stays closed" with scenarios {
  with_server(() => {
    (sofia, carriers) = (close_the_stairway(), [new_carrier("ana"), new_carrier("bia")])
    changes = [
      the_well() + reopen_the_bottom(),
      the_well() + the_school_and_its_door() + reopen_the_top(),
    ]
    statuses = simulate(
      only: [],
      () => tasks.map_index(2, i => try_sync(carriers[i], 1, changes[i]).status()),
    )
    if statuses == [201, 201] { _ = merge_twin(sofia, 7, 4) } else { expect statuses == [201, 409] }
    expect closed_on(sofia, 3) == if statuses[1] == 201 { "[[4,5]]" } else { "[[4,2]]" }
  })
}

test "reopening one copy lifts the other's closure too, if it's synced after their merge"
    with scenarios {
  with_server(() => {
    sofia = map_the_hill([])
    for name in ["ana", "bia"] {
      _ = sync(new_carrier(name), 1, [escada_azul(), close("Escada Azul", "#1", "#2")])
    }

    is_merged_first = each(false, true)
    if is_merged_first { _ = merge_twin(sofia, 4, 3) }
    _ = sync(new_carrier("caio"), 3, [reopen("#3", "the bus stop", "the chapel")])
    if not is_merged_first { _ = merge_twin(sofia, 4, 3) }
    expect closed_on(sofia, 3) == if is_merged_first { "[]" } else { "[[1,2]]" }
  })
}

test "a closure just between two twins stops their merge, even under a later, longer one"
    with scenarios {
  with_server(() => {
    (sofia, caio) = (map_two_wells(the_well()), new_carrier("caio"))
    _ = sync(caio, 3, [close("Escada Azul", "#5", "#4")])
    _ = sync(caio, 4, [close("Escada Azul", "the bus stop", "the chapel")])
    expect refusal(try_merge_twin(sofia, 5, 4)) == "409 cannot_merge"

    _ = sync(caio, 5, [reopen("Escada Azul", "#5", "#4")])
    _ = merge_twin(sofia, 5, 4)
    expect closed_on(sofia, 3) == "[[1,4],[4,2]]"
  })
}

test "a reopening can be refused for a closure that its own sync made" with scenarios {
  with_server(() => {
    (sofia, bia) = (map_the_hill([escada_azul()]), new_carrier("bia"))
    _ = sync(new_carrier("ana"), 1, the_well())
    school = split("the school", "just above the bus stop")
    closing = close("#3", "the school", "the chapel")
    expect_order_changed(try_sync(bia, 1, [school, closing] + reopen_the_top()), 2)
    expect sofia.get("/map").int_at("map_version") == 2
    _ = sync(bia, 1, [school] + reopen_the_top())
  })
}

test "a passage that's reported closed every day for a year takes no more room" {
  var world = new_world()
  for day in 1..=365 {
    text = upload("{day}", day, [close("lane 0", "foot", "bend")])
    world.write(:carrier, state => _ = merge_upload(edit state, "ana", text))
  }

  expect world.state.lane(4).closures.size == 1
}

// The real order of a stairway's junctions, which the service isn't told.
const stairway: List<Text> = ["foot", "well", "school", "bend", "peak"]

test "what nobody reopened of a real stairway is closed, once its junctions' twins are merged" {
  var checked = 0
  for seed in 0..500 {
    var rng = random.new(seed), state = world_of_one_stairway().state
    closing_all = upload("all", 1, [close("lane 0", "foot", "peak")])
    _ = merge_upload(edit state, "sofia", closing_all)

    // Offline, each carrier maps the lowest few junctions from either end, and reopens a passage.
    var reopened = Set<Text>()  // the junctions at the bottoms of the real passages
    for carrier in Carrier.all {
      count = 1 + rng.below(3)
      (names, ends) = (stairway[1..count + 1], stairway[..count + 1] + ["peak"])
      splits = if rng.below(2) == 0 {
        names.reversed().map(name => split(name, "just above foot, lane 0"))
      } else {
        names.map(name => split(name, "just below peak, lane 0"))
      }

      at = rng.below(count + 1)
      text = upload("mine", 2, splits + [reopen("lane 0", ends[at], ends[at + 1])])
      upload = json.decode<syncs.Upload>(text)
      if try_write(edit state, it => _ = syncs.merge(edit it, carrier.name, upload)) {
        reopened.extend(stairway[at..if at == count { 4 } else { at + 1 }])
      }
    }

    junctions = download(state).lanes[0].sorted_by(item => item.id)
    for newer in junctions {
      older = junctions.first_where(item => item.name == newer.name) else panic("it's lost")
      try_same(edit state, newer.id, older.id)
    }

    // Until all the twins are merged, the order is still a guess.
    names = download(state).lanes[0].map(item => item.name)
    if names != stairway.filter(name => names.has(name)) { continue }
    checked += 1
    (lane, is_closed) = (state.lane(3), state.lane(3).closed_stretches())
    for i, span in lane.passages() { expect is_closed[span.low] or reopened.has(names[i]) }
  }

  expect checked > 250
}
