// The route that gives walking directions from an entrance to a door, on the current map.
import error
import json { Json }
import server/http { Request, SignedIn }
import server/verbs { Verbs }
import ./counting
import ./finding
import ./lanes { Heading, Lane, LaneKind }
import ./refusals { Refusal }
import ./routing { Goal }
import ./state { database, State }
import ./wording { Description, Label, Start }

pub fn add_routes(edit router: http.Router<Text>) {
  router.read("GET /doors/:id/directions", show_directions)
}

// `from` is a junction, and so is `to`, except in the last step, where it's the door.
pub data Step { lane: Int, heading: Heading, from: Int, to: Int, text: Text }
pub data Directions is Json { door: Int, map_version: Int, steps: List<Step> }

table verb(kind: LaneKind, heading: Heading) -> Str {
  :lane     | :up   => "walk up"
  :lane     | :down => "walk down"
  :stairway | :up   => "climb the stairs of"
  :stairway | :down => "go down the stairs of"
}

// Counts to the door from the last landmark or junction that the walker passes.
fn last_stretch(state: State, lane: Lane, heading: Heading, door: Int) -> Description {
  walk = lane.walk(state.current(), heading)
  approach = counting.approach(walk, finding.index_of(walk, door))
  landmark = Label { name: state.name_of(walk[approach.start].id) }
  Description { count: approach.count, start: Start { heading, landmark } }
}

pub fn directions(state: State, entrance: Int, door: Int) -> Directions {
  (lane_ids, lanes) = (state.lanes.all().keys(), state.lanes.all().values())
  index = lane_ids.find(state.door(door).lane) else panic("a lane is missing")
  position =
    lanes[index].position(state.current(), door) else panic("a door is missing from its lane")
  route = routing.plan(lanes, state.last_id, entrance, Goal { lane: index, position })
    else fail Refusal.no_open_route

  steps = route.map(leg => {
    (lane, heading, from, to) = (lanes[leg.lane], leg.heading, leg.from(lanes), leg.to(lanes))
    end: Text = if to == door {
      "the {last_stretch(state, lane, heading, door)}"
    } else {
      state.name_of(to)
    }

    text = "From {state.name_of(from)}, {verb(lane.kind, heading)} {lane.name} to {end}."
    Step { lane: lane_ids[leg.lane], heading, from, to, text }
  })

  Directions { door, map_version: state.version, steps }
}

data Origin is http.Query { from: Label }

fn show_directions(_: SignedIn<Text>, request: Request, id: Int, origin: Origin) -> Directions {
  database.read(request, state => {
    if not state.doors.has(id) { fail error.not_found() }
    directions(
      state,
      finding.entrance(state, origin.from),
      state.surviving_door(id),
    ) catch refusal {
      fail refusal.to_error()
    }
  })
}
