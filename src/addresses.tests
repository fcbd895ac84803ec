// Scenes in which doors are looked up by descriptions of any age.
import server/scenarios { Reply, TestClient }
import ./scenes {
  door, escada_azul, landmark, look_up, map_beco_do_sol, map_the_hill, new_carrier, refusal, rename,
  split, sync, walk, with_server,
}

test "an old description finds its door after doors are inserted and the lane is split"
    with scenarios {
  with_server(() => {
    ana = new_carrier("ana")
    map_beco_do_sol(ana)
    description = "the third door on the left above the bakery"
    expect look_up(ana, 1, description).int_at("id") == 8

    _ = sync(ana, 1, [
      split("the fork", "just past the first door on the left above the bakery"),
      door("left", "just above the fork"),
    ])

    found = look_up(ana, 1, description)
    expect found.int_at("id") == 8 and found.int_at("map_version") == 2
    expect found.text_at("address") == "third door on the left above the fork, Beco do Sol"
    expect ana.get("/doors/8").body == found.body and ana.get("/doors/4").status() == 404
    expect look_up(ana, 2, found.text_at("address")).int_at("id") == 8
    expect look_up(ana, 2, description).int_at("id") == 7
    expect ana.get("/lookup?description={description.percent_encode()}").status() == 400
    expect look_up(ana, 2, "next to the bakery").status() == 400
  })
}

test "an address has ids in it once its names fit two places" with scenarios {
  with_server(() => {
    (ana, bia) = (new_carrier("ana"), new_carrier("bia"))
    map_beco_do_sol(ana)
    _ = sync(bia, 1, [landmark("Bakery", "left", "just below the water tank")])

    description = "first door on the left above the bakery, Beco do Sol"
    expect refusal(look_up(ana, 2, description)) == "409 ambiguous"
    address = look_up(ana, 1, description).text_at("address")
    expect address == "first door on the left above the bakery #4, Beco do Sol #3"
    expect look_up(ana, 2, address).int_at("id") == 5
  })
}

test "an old name keeps its meaning on old maps, even once another landmark has it" with scenarios {
  with_server(() => {
    (ana, bia) = (new_carrier("ana"), new_carrier("bia"))
    map_beco_do_sol(ana)
    _ = sync(ana, 1, [
      rename("the bakery", "the pharmacy"),
      landmark("the bakery", "left", "just past the second door on the left above the pharmacy"),
    ])

    description = "first door on the left above the bakery"
    expect look_up(bia, 1, description).text_at("address")
      == "first door on the left above the pharmacy, Beco do Sol"

    expect look_up(bia, 2, description).int_at("id") == 8

    // Bia hasn't heard of the pharmacy. Her name for it is synced last, so it's the one that stays.
    _ = sync(bia, 1, [door("right", "just above the bakery"), rename("the bakery", "Bar do Zé")])
    expect walk(ana, 3) == "1 4r 10r 5l 6r 7l 9l 8l 2"
    expect ana.get("/lanes/3").text_at("lane.walk.1.name") == "Bar do Zé"
    expect look_up(ana, 2, "first door on the right above the pharmacy").int_at("id") == 6
    expect refusal(look_up(ana, 3, "first door on the right above the pharmacy"))
      == "404 unknown_landmark"
  })
}

test "a landmark can get its old name back" with scenarios {
  with_server(() => {
    ana = new_carrier("ana")
    map_beco_do_sol(ana)
    _ = sync(ana, 1, [rename("the bakery", "the bar"), rename("the bar", "the bakery")])
    expect look_up(ana, each(1, 2), "first door on the left above the bakery").int_at("id") == 5
  })
}

// Version 1 has door 4. From there Bia adds door 5 at the same place, in version 2.
fn map_two_doors() -> TestClient {
  the_door = door("left", "just above the bus stop")
  _ = map_the_hill([escada_azul(), the_door])
  bia = new_carrier("bia")
  _ = sync(bia, 1, [the_door])
  bia
}

fn look_up_with(carrier: TestClient, more: Str) -> Reply {
  carrier.get("/lookup?description=first+door+on+the+left+above+the+bus+stop&{more}")
}

fn expect_named(reply: Reply, name: Str) {
  expect refusal(reply) == "400 bad_request" and reply.text_at("message").contains(name)
}

test "a lookup refuses a misspelled list of earlier syncs" with scenarios {
  with_server(() => {
    bia = map_two_doors()
    expect look_up_with(bia, "map_version=1").int_at("id") == 4
    expect look_up_with(bia, "map_version=1&earlier_syncs=2").int_at("id") == 5
    for name in ["earlier_syncs[]", "earlier_sync"] {
      expect_named(look_up_with(bia, "map_version=1&{name}=2"), name)
    }
  })
}

const known: List<Text> = ["description", "map_version", "earlier_syncs"]

test "a lookup never answers without having used each of its parameters" (
  stem: u8,
  extra: Text,
  value: Text?,
  has_version: Bool,
) with scenarios {
  name = (known.get(stem % 4) else "") + extra
  if known.has(name) or name.is_empty() { return }
  with_server(() => {
    given = name.percent_encode()
      + if value is some(text) { "={text.percent_encode()}" } else { "" }
    query = if has_version { "{given}&map_version=1" } else { given }
    expect_named(look_up_with(map_two_doors(), query), name)
  })
}

test "a lookup's own parameters may be escaped, and other routes still skip unknown ones"
    with scenarios {
  with_server(() => {
    bia = map_two_doors()
    expect look_up_with(bia, "&map%5Fversion=1&earlier%5fsyncs=2&").int_at("id") == 5
    for path in ["/map?", "/lanes/3?", "/doors/4?", "/doors/4/directions?from=the+chapel&"] {
      expect bia.get("{path}colour=blue").status() == 200
    }
  })
}
