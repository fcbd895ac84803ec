// The routes that find a door from a description of any age, and give its address today.
import error
import json { Json }
import url
import server/http { Request, Response, SignedIn }
import server/verbs { Verbs }
import ./counting
import ./finding
import ./refusals { Refusal }
import ./state { database, State }
import ./versions { EarlierSyncs, View }
import ./wording { Description, Label, Start }

pub fn add_routes(edit router: http.Router<Text>) {
  router.read("GET /lookup", show_lookup)
  router.read("GET /doors/:id", show_door)
}

// Returns the door that an id in a request leads to, and refuses one that has been removed.
pub fn door_on_map(state: State, given_id: Int) -> Int {
  claim if succeeds and state.has_every_door() {
    result == state.survivor(given_id) and state.stands(result)
  }

  if not state.doors.has(given_id) { fail error.not_found() }
  id = state.surviving_door(given_id)
  if state.door(id).is_removed { fail Refusal.door_removed.to_error() }
  id
}

// Describes a door from the nearest landmark or junction below it, on the current map. The
// description has ids in it only if the names alone would fit another place too.
pub fn address_of(state: State, door: Int) -> Description {
  lane_id = state.door(door).lane
  lane = state.lane(lane_id)
  walk = lane.walk(state.current(), :up)
  approach = counting.approach(walk, finding.index_of(walk, door))
  landmark_id = walk[approach.start].id

  (landmark, lane_label) = (Label { name: state.name_of(landmark_id) }, Label { name: lane.name })
  var start = Start { heading: :up, landmark, lane: lane_label }
  if not finding.is_clear(state, state.current(), start) {
    start.landmark.id = landmark_id
    start.lane = Label { ..lane_label, id: lane_id }
  }

  Description { count: approach.count, start }
}

// An address only means something together with its `map_version`.
pub data AddressReply is Json {
  id: Int,
  lane: Int,
  address: Description,
  map_version: Int,
  is_possible_duplicate: Bool,
}

// Gives the address of the door with this id, or of the one that it was merged into.
pub fn address_reply(state: State, given_id: Int) -> AddressReply {
  claim if state.has_every_door() {
    result.id == state.survivor(given_id) and state.is_on_lane(result.id, result.lane)
  }

  id = state.surviving_door(given_id)
  if state.door(id).is_removed { panic("a removed door has no address") }
  AddressReply {
    id,
    lane: state.door(id).lane,
    address: address_of(state, id),
    map_version: state.version,
    is_possible_duplicate: state.reviews.has(id),
  }
}

// The version has no default, since an old description that's read against today's map would find
// the wrong door without any warning.
pub data Lookup is http.Query {
  description: Description,
  map_version: Int,
  earlier_syncs: EarlierSyncs = [],
}

pub spec fn asks_for(state: State, query: Lookup, door: Int) -> Bool {
  view = View { version: query.map_version, own: query.earlier_syncs }
  finding.could_have_had(state, view) and finding.means(state, view, query.description, door)
}

// Returns the door that the description was written for, even if it has since been merged or
// removed.
pub fn original_door(state: State, query: Lookup) -> Int {
  claim if succeeds { asks_for(state, query, result) }
  claim every id: Int {
    if asks_for(state, query, id) { succeeds and result == id }
  }

  view = finding.view_of(state, query.map_version, query.earlier_syncs)
  finding.door(state, view, query.description)
}

// An old description still finds a removed door, though there's no address to give.
data RemovedReply {
  id: Int,
  address: Description? = none,
  map_version: Int,
  is_removed: Bool = true,
}

RemovedReply is Json { writes_null = true }

// A query's unknown names are usually skipped. Here that could read the description on the wrong
// map.
fn refuse_unknown_parameters(request: Request) {
  for parameter in url.parse_query(request.target().cut('?').1 else "") {
    if parameter.name is not ("description" | "map_version" | "earlier_syncs") {
      problem = error.bad_request("isn't one of description, map_version and earlier_syncs")
      fail error.with_field(problem, parameter.name)
    }
  }
}

fn show_lookup(_: SignedIn<Text>, request: Request, given: http.Later<Lookup>) -> Response {
  refuse_unknown_parameters(request)
  query = given.read()
  database.read(request, state => {
    id = state.surviving_door(original_door(state, query)) catch refusal { fail refusal.to_error() }
    if state.door(id).is_removed {
      http.json_of(200, RemovedReply { id, map_version: state.version })
    } else {
      http.json_of(200, address_reply(state, id))
    }
  })
}

fn show_door(_: SignedIn<Text>, request: Request, id: Int) -> AddressReply {
  database.read(request, state => address_reply(state, door_on_map(state, id)))
}
