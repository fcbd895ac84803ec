// Helpers for the tests that run the real server, on a simulated network, disk and clock.
import codec
import json
import sha256
import server/scenarios { Reply, TestClient, anonymous, as_user }
import ./main
import ./wording

pub fn with_server(scene: fn()) {
  settings = ["SUPERVISOR_NAME=sofia", "SUPERVISOR_PASSWORD=sofia password"]
  scenarios.run(main.main, settings: settings, scene)
}

pub fn log_in(name: Str) -> TestClient {
  as_user(name)
    .with_login(anonymous().post("/login", "name={name}&password={name}+password", :form))
}

pub fn add_member(supervisor: TestClient, name: Str, role: Str) -> Reply {
  member = json.object().put("name", name).put("password", "{name} password").put("role", role)
  supervisor.post("/members", member.finish())
}

pub fn new_carrier(name: Str) -> TestClient {
  expect add_member(log_in("sofia"), name, "carrier").status() == 201
  log_in(name)
}

// Returns the status.
pub fn disable(supervisor: TestClient, name: Str) -> Int {
  listed = json.parse(supervisor.get("/members").body)
  for member in listed.at("members").items() {
    if member.at("name").text() == name {
      return supervisor.post("/members/{member.at("id").text()}/disable", "").status()
    }
  }

  panic("there's no such member")
}

// Builds a change's JSON, all of whose fields are text.
fn change(kind: Str, fields: [(Str, Str)]) -> Text {
  members = fields.map(((name, value)) => ",\"{name}\":{json.quote(value)}")
  "\{\"type\":\"{kind}\"{members.join("")}}"
}

pub fn junction(name: Str) -> Text { change("add_junction", [("name", name)]) }

pub fn entrance(name: Str) -> Text {
  json.object().put("type", "add_junction").put("name", name).put("is_entrance", true).finish()
}

pub fn lane(name: Str, bottom: Str, top: Str, kind: Str = "lane") -> Text {
  change("add_lane", [("name", name), ("kind", kind), ("bottom", bottom), ("top", top)])
}

pub fn door(side: Str, at: Str) -> Text { change("add_door", [("side", side), ("at", at)]) }

pub fn landmark(name: Str, side: Str, at: Str) -> Text {
  change("add_landmark", [("name", name), ("side", side), ("at", at)])
}

pub fn split(name: Str, at: Str) -> Text { change("split_lane", [("name", name), ("at", at)]) }

pub fn rename(old_name: Str, name: Str) -> Text {
  change("rename_landmark", [("landmark", old_name), ("name", name)])
}

pub fn close(lane_name: Str, from: Str, to: Str) -> Text {
  change("close_passage", [("lane", lane_name), ("from", from), ("to", to)])
}

pub fn reopen(lane_name: Str, from: Str, to: Str) -> Text {
  change("reopen_passage", [("lane", lane_name), ("from", from), ("to", to)])
}

// Makes version 1, in which lane 3 reads "1 4r 2" on the way up, before any more changes. That's
// the bus stop, the bakery and the water tank.
pub fn map_the_bakery(carrier: TestClient, more: [Text] = []) {
  _ = sync(
    carrier,
    0,
    [
      entrance("the bus stop"),
      junction("the water tank"),
      lane("Beco do Sol", "the bus stop", "the water tank"),
      landmark("the bakery", "right", "just above the bus stop"),
    ] + more,
  )
}

// As that, with four doors, so that lane 3 reads "1 4r 5l 6r 7l 8l 2".
pub fn map_beco_do_sol(carrier: TestClient) {
  map_the_bakery(carrier, [
    door("left", "just above the bakery"),
    door("right", "just past the first door on the left above the bakery"),
    door("left", "just past the first door on the right above the bakery"),
    door("left", "just past the second door on the left above the bakery"),
  ])
}

// Has Ana sync version 2 and Bia version 3, both from version 1. Returns the supervisor.
pub fn map_twice(anas: [Text], bias: [Text]) -> TestClient {
  sofia = log_in("sofia")
  map_the_bakery(sofia)
  _ = sync(new_carrier("ana"), 1, anas)
  _ = sync(new_carrier("bia"), 1, bias)
  sofia
}

// The place that's past this many doors on the left, walking up from the bakery.
pub fn past_doors(count: Int) -> Text {
  if count == 0 { return "just above the bakery" }
  "just past the {wording.ordinal_text(count)} door on the left above the bakery"
}

pub fn row_of_doors(count: Int) -> List<Text> {
  List.filled_by(count, passed => door("left", past_doors(passed)))
}

pub fn upload(id: Str, map_version: Int, changes: [Text], earlier_syncs: [Int] = []) -> Text {
  head = "\"id\":\"{id}\",\"map_version\":{map_version},\"earlier_syncs\":{earlier_syncs}"
  "\{{head},\"changes\":[{changes.join(",")}]}"
}

pub fn try_sync(carrier: TestClient, map_version: Int, changes: [Text]) -> Reply {
  id = codec.hex(sha256.sha256("{map_version} {changes}"))
  carrier.post("/syncs", upload(id, map_version, changes))
}

pub fn sync(carrier: TestClient, map_version: Int, changes: [Text]) -> Reply {
  reply = try_sync(carrier, map_version, changes)
  expect reply.status() == 201
  reply
}

// Has the carrier add a door to version 1, and returns the receipt's possible duplicates.
pub fn add_to_first_map(carrier: TestClient, side: Str, at: Str) -> Text {
  sync(carrier, 1, [door(side, at)]).json_at("possible_duplicates")
}

pub fn refusal(reply: Reply) -> Text { "{reply.status()} {reply.text_at("error")}" }

// Returns a lane's ids in walking order, each with the first letter of its side, as in "1 5l 6r 2".
pub fn walk(carrier: TestClient, lane_id: Int, heading: Str = "up") -> Text {
  reply = json.parse(carrier.get("/lanes/{lane_id}?heading={heading}").body)
  var words = List<Text>()
  for thing in reply.at("lane").at("walk").items() {
    words.push("{thing.at("id").int()}{(thing.at("side").opt_text() else "").first_bytes(1)}")
  }

  words.join(" ")
}

pub fn look_up(carrier: TestClient, map_version: Int, description: Str) -> Reply {
  carrier.get("/lookup?map_version={map_version}&description={description.percent_encode()}")
}

pub fn ask_the_way(carrier: TestClient, from: Str, door_id: Int) -> Reply {
  carrier.get("/doors/{door_id}/directions?from={from.percent_encode()}")
}

pub fn step_texts(reply: Reply) -> List<Text> {
  List.filled_by(reply.int_at("steps.size"), i => reply.text_at("steps.{i}.text"))
}

// Returns each door that waits with its candidates, as in "13[8,9] 14[8,9]".
pub fn waiting(supervisor: TestClient) -> Text {
  reply = supervisor.get("/duplicates")
  List
    .filled_by(reply.int_at("duplicates.size"), i => {
      "{reply.int_at("duplicates.{i}.door.id")}{reply.json_at("duplicates.{i}.candidates")}"
    })
    .join(" ")
}

pub fn try_merge_twin(supervisor: TestClient, id: Int, older: Int) -> Reply {
  supervisor.post("/twins/{id}", json.object().put("verdict", "same").put("as", older).finish())
}

// Returns the version that the merge made.
pub fn merge_twin(supervisor: TestClient, id: Int, older: Int) -> Int {
  reply = try_merge_twin(supervisor, id, older)
  expect reply.status() == 200 and reply.int_at("id") == older
  reply.int_at("map_version")
}

pub fn try_merge_door(supervisor: TestClient, id: Int, older: Int) -> Reply {
  verdict = json.object().put("verdict", "same").put("door", older).finish()
  supervisor.post("/duplicates/{id}", verdict)
}

// Returns whether the order is in doubt.
pub fn merge_door(supervisor: TestClient, id: Int, older: Int) -> Bool {
  reply = try_merge_door(supervisor, id, older)
  expect reply.status() == 200 and reply.int_at("id") == older
  json.decode<Bool>(reply.json_at("is_order_in_doubt"))
}

pub fn try_keep_both_doors(supervisor: TestClient, id: Int) -> Reply {
  supervisor.post("/duplicates/{id}", `{"verdict":"different"}`)
}

pub fn try_move(supervisor: TestClient, id: Int, map_version: Int, side: Str, at: Str) -> Reply {
  move = json.object().put("map_version", map_version).put("at", at).put("side", side)
  supervisor.post("/doors/{id}/move", move.finish())
}

pub fn closed_on(carrier: TestClient, lane_id: Int) -> Text {
  carrier.get("/lanes/{lane_id}").json_at("lane.closed")
}

pub fn escada_azul() -> Text {
  lane("Escada Azul", "the bus stop", "the chapel", "stairway")
}

// Makes version 1, with the entrances "the bus stop" 1 and "the chapel" 2, and then these changes.
// Returns the supervisor.
pub fn map_the_hill(changes: [Text]) -> TestClient {
  sofia = log_in("sofia")
  _ = sync(sofia, 0, [entrance("the bus stop"), entrance("the chapel")] + changes)
  sofia
}
