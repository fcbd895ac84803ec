// Scenes in which a lookup has a parameter that the route doesn't know.
import server/scenarios { Reply, TestClient }
import ./scenes { door, escada_azul, map_the_hill, new_carrier, refusal, sync, with_server }

// Version 1 has door 4. From there Bia adds door 5 at the same place, in version 2.
fn map_two_doors() -> TestClient {
  the_door = door("left", "just above the bus stop")
  _ = map_the_hill([escada_azul(), the_door])
  bia = new_carrier("bia")
  _ = sync(bia, 1, [the_door])
  bia
}

fn look_up_with(carrier: TestClient, more: Str) -> Reply {
  carrier.get("/lookup?description=first+door+on+the+left+above+the+bus+stop&{more}")
}

fn expect_named(reply: Reply, name: Str) {
  expect refusal(reply) == "400 bad_request" and reply.text_at("message").contains(name)
}

test "a lookup refuses a misspelled list of earlier syncs" with scenarios {
  with_server(() => {
    bia = map_two_doors()
    expect look_up_with(bia, "map_version=1").int_at("id") == 4
    expect look_up_with(bia, "map_version=1&earlier_syncs=2").int_at("id") == 5
    for name in ["earlier_syncs[]", "earlier_sync"] {
      expect_named(look_up_with(bia, "map_version=1&{name}=2"), name)
    }
  })
}

const known: List<Text> = ["description", "map_version", "earlier_syncs"]

test "a lookup never answers without having used each of its parameters" (
  stem: u8,
  extra: Text,
  value: Text?,
  has_version: Bool,
) with scenarios {
  name = (known.get(stem % 4) else "") + extra
  if known.has(name) or name.is_empty() { return }
  with_server(() => {
    given = name.percent_encode()
      + if value is some(text) { "={text.percent_encode()}" } else { "" }
    query = if has_version { "{given}&map_version=1" } else { given }
    expect_named(look_up_with(map_two_doors(), query), name)
  })
}

test "a lookup's own parameters may be escaped, and other routes still skip unknown ones"
    with scenarios {
  with_server(() => {
    bia = map_two_doors()
    expect look_up_with(bia, "&map%5Fversion=1&earlier%5fsyncs=2&").int_at("id") == 5
    for path in ["/map?", "/lanes/3?", "/doors/4?", "/doors/4/directions?from=the+chapel&"] {
      expect bia.get("{path}colour=blue").status() == 200
    }
  })
}
