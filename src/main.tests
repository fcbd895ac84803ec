// Tests of who may use each route, and that no request breaks a rule. Like all the scenes, they run
// the real server on a simulated network, disk and clock.
import json
import server/access_test { Customer }
import server/request_search
import server/scenarios { anonymous }
import ./changes { Change }
import ./scenes {
  add_member, ask_the_way, close, disable, door, entrance, junction, landmark, lane, log_in,
  look_up, new_carrier, rename, reopen, split, sync, try_merge_door, try_merge_twin, try_move,
  try_sync, upload, with_server,
}

// One change of each kind, with each optional field. They build only on each other.
fn every_kind_of_change() -> List<Text> {
  [
    entrance("the pier"),
    junction("the peak"),
    lane("Rua Alta", "the pier", "the peak"),
    door("left", "just above the pier"),
    landmark("the shop", "left", "just above the pier"),
    `{"type":"split_lane","at":"just above the shop","name":"the turn","is_entrance":true}`,
    `{"type":"rename_landmark","landmark":"the shop","lane":"Rua Alta","name":"the clinic"}`,
    `{"type":"set_entrance","junction":"the peak","is_entrance":true}`,
    close("Rua Alta", "the pier", "the turn"),
    reopen("Rua Alta", "the pier", "the turn"),
  ]
}

// The access test below says "Not tested" of the cases of `changes`, and this does that part of its
// job. It makes up its own sync for each case, whatever the set-up sent, and the server is right to
// refuse those: they repeat a sync's id, their labels name nothing, and their `at` isn't a place.
test "any member can send each kind of change, and nobody else can" with scenarios {
  with_server(() => {
    (sofia, ana, gone) = (log_in("sofia"), new_carrier("ana"), new_carrier("gone"))
    id = sofia.get("/members").text_at("members.2.id")
    expect sofia.post("/members/{id}/disable", "").status() == 204

    member = if each(false, true) { sofia } else { ana }
    var kinds = Set<Int>()
    for version, change in every_kind_of_change() {
      map = member.get("/map").body
      for outsider in [anonymous(), gone] {
        expect try_sync(outsider, version, [change]).status() == 401
      }

      expect member.get("/map").body == map
      expect sync(member, version, [change]).int_at("version") == version + 1
      kinds.add(kind_number(json.decode<Change>(change)))
    }

    expect kinds.size == 9
  })
}

// A new kind won't compile until it's listed here. Add it to `every_kind_of_change` too.
table kind_number(change: Change) -> Int {
  :add_junction(_)    => 1
  :add_lane(_)        => 2
  :add_door(_)        => 3
  :add_landmark(_)    => 4
  :split_lane(_)      => 5
  :rename_landmark(_) => 6
  :set_entrance(_)    => 7
  :close_passage(_)   => 8
  :reopen_passage(_)  => 9
}

// Everyone shares one map, so the next two tests' "customer" is just a carrier with some work done.
// Both find each route by themselves.
fn set_up_carrier(name: Str) -> Customer {
  (sofia, carrier, spare) = (log_in("sofia"), new_carrier(name), new_carrier("{name}-spare"))
  expect add_member(sofia, "{name}-gone", "supervisor").status() == 201
  gone = log_in("{name}-gone")

  // The access test copies this sync, and rewrites each text that has `name` in it. So the copy
  // gets a new id, and its changes still agree on their names.
  expect carrier.post("/syncs", upload("{name} first", 0, every_kind_of_change())).status() == 201
  version = sync(carrier, 0, [
    entrance("{name} gate"),
    junction("{name} well"),
    lane("{name} lane", "{name} gate", "{name} well"),
  ]).int_at("version")

  place = "just above {name} gate"
  first = sync(carrier, version, [door("left", place), rename("{name} well", "{name} tank")])
    .int_at("ids.0")
  second = sync(sofia, version, [door("left", place)]).int_at("ids.0")
  _ = sync(spare, version, [door("left", place), split("{name} fork", "just below {name} well")])
  other_kinds = [
    entrance("{name} stop"),
    lane("{name} steps", "{name} stop", "{name} tank", "stairway"),
    door("right", place),
    rename("{name} stop", "{name} station"),
    landmark("{name} bar", "left", place),
    json.object()
      .put("type", "split_lane")
      .put("name", "{name} bend")
      .put("at", "just above {name} bar")
      .put("is_entrance", true)
      .finish(),
    close("{name} lane", "{name} bend", "{name} tank"),
    reopen("{name} lane", "{name} gate", "{name} tank"),
    json.object()
      .put("type", "set_entrance")
      .put("junction", "{name} bend")
      .put("is_entrance", true)
      .finish(),
  ]

  earlier_syncs = [version + 1, version + 2]
  expect carrier.post("/syncs", upload("later", version, other_kinds, earlier_syncs)).status()
    == 201
  _ = look_up(carrier, version + 1, "first door on the left above {name} gate")
  _ = ask_the_way(carrier, "{name} gate", first)
  _ = try_merge_door(sofia, second, first)
  _ = try_move(sofia, first, version, "right", place)
  mistake = sync(carrier, version, [door("right", "just below {name} well")]).int_at("ids.0")
  expect sofia.post("/doors/{mistake}/remove", "").status() == 200

  inns = [carrier, sofia].map(
    it => sync(it, version, [landmark("{name} inn", "left", place)]).int_at("ids.0")
  )
  expect try_merge_twin(sofia, inns[1], inns[0]).status() == 200
  _ = sync(spare, version, [landmark("{name} inn", "left", place)])

  for leaver in ["{name}-spare", "{name}-gone"] { expect disable(sofia, leaver) == 204 }
  Customer {
    people: [carrier],
    staff: [sofia],
    staff_only: ["/members/*", "/duplicates/*", "/twins/*", "/doors/:id/move", "/doors/:id/remove"],
    refused: [(spare, "/* except /login /healthz"), (gone, "/* except /login /healthz")],
  }
}

test "strangers see nothing, and carriers can't do a supervisor's work" with scenarios {
  set_time_limit(5m)
  access_test.run(with_server, set_up_carrier, [:shared("/*")])
}

test "no sequence of requests breaks a rule or causes a panic" (seed: request_search.Seed)
    with scenarios {
  request_search.run(with_server, seed, set_up_carrier)
}
