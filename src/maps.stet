// The routes that show the current map.
import error
import json { Json }
import server/http { Request, Response, SignedIn }
import server/verbs { Verbs }
import ./lanes { Heading, LaneKind, Side, Thing }
import ./state { database, State }

pub fn add_routes(edit router: http.Router<Text>) {
  // A large map can take longer than the usual CPU limit. With a time limit, that only applies to
  // each stretch of work, and the read shares its core.
  router.with(http.Options { time_limit: 30s }, group => group.read("GET /map", show_map))
  router.read("GET /lanes/:id", show_lane)
}

type ThingReply = junction(JunctionReply) | landmark(LandmarkReply) | door(DoorReply)
ThingReply is Json { tag = :member("type") }

data JunctionReply is Json { id: Int, name: Text, is_entrance: Bool }
data LandmarkReply { id: Int, name: Text, side: Side }
data DoorReply { id: Int, side: Side }

data LaneReply is Json {
  id: Int,
  name: Text,
  kind: LaneKind,
  heading: Heading,
  walk: List<ThingReply>,
  closed: List<(Int, Int)>,  // the junctions at the bottom and top of each closed passage
}

fn junction_reply(state: State, id: Int) -> JunctionReply {
  JunctionReply { id, name: state.name_of(id), is_entrance: state.landmark(id).is_entrance }
}

fn thing_reply(state: State, thing: Thing) -> ThingReply {
  id = thing.id
  match thing.kind {
    :junction => :junction(junction_reply(state, id))
    :landmark(side) => :landmark(LandmarkReply { id, name: state.name_of(id), side })
    :door(side) => :door(DoorReply { id, side })
  }
}

fn lane_reply(state: State, id: Int, heading: Heading) -> LaneReply {
  lane = state.lane(id)
  walk = lane.walk(state.current(), heading).map(thing => thing_reply(state, thing))
  is_closed = lane.closed_stretches()
  closed = lane.passages().filter(span => is_closed[span.low]).map(span => lane.ends_of(span))

  LaneReply { id, name: lane.name, kind: lane.kind, heading, walk, closed }
}

data MapReply is Json { map_version: Int, junctions: List<JunctionReply>, lanes: List<LaneReply> }

// The map comes in one reply, so that all of it is from the version that it names. It's encoded
// inside the read, which is the only work that shares its core.
fn show_map(_: SignedIn<Text>, request: Request) -> Response {
  database.read(request, state => {
    junctions = state.landmarks.all().keys().filter(id => {
      mark = state.landmark(id)
      mark.is_junction and mark.merged is none
    })

    map = MapReply {
      map_version: state.version,
      junctions: junctions.map(id => junction_reply(state, id)),
      lanes: state.lanes.all()
        .keys()
        .filter(id => state.lane(id).merged is none)
        .map(id => lane_reply(state, id, :up)),
    }

    http.json_of(200, map)
  })
}

data WalkQuery is http.Query { heading: Heading = :up }
data WalkReply is Json { map_version: Int, lane: LaneReply }

fn show_lane(_: SignedIn<Text>, request: Request, id: Int, query: WalkQuery) -> WalkReply {
  database.read(request, state => {
    if not state.lanes.has(id) { fail error.not_found() }
    WalkReply {
      map_version: state.version,
      lane: lane_reply(state, state.surviving_lane(id), query.heading),
    }
  })
}
