// The route that gives walking directions from an entrance to a door, on the current map.
import json { Json }
import server/http { Request, Response, SignedIn }
import server/verbs { Verbs }
import ./addresses
import ./counting { Approach }
import ./finding
import ./lanes { Heading, Lane, LaneKind, Spot }
import ./refusals { Refusal }
import ./routing { Goal, Leg }
import ./state { database, State }
import ./wording { Description, Label, Start, name_key, ordinal_text }

pub fn add_routes(edit router: http.Router<Text>) {
  // A search reads every lane, which on a large map takes about as long as the usual CPU limit.
  // With a time limit, that only applies to each stretch of work, and the read shares its core.
  router.with(http.Options { time_limit: 30s }, group => {
    group.read("GET /doors/:id/directions", show_directions)
  })
}

// `from` is a junction, and so is `to`, except in the last step, where it's the door.
pub data Step { lane: Int, heading: Heading, from: Int, to: Int, text: Text }

// The count is in doubt if one of the doors that's counted may be a duplicate.
pub data Directions is Json {
  door: Int,
  map_version: Int,
  steps: List<Step>,
  is_count_in_doubt: Bool,
}

table verb(kind: LaneKind, heading: Heading) -> Str {
  :lane     | :up   => "walk up"
  :lane     | :down => "walk down"
  :stairway | :up   => "climb the stairs of"
  :stairway | :down => "go down the stairs of"
}

data LastStretch { description: Description, is_in_doubt: Bool }

// Counts to the door from the last landmark or junction that the walker passes.
fn last_stretch(state: State, lane: Lane, heading: Heading, door: Int) -> LastStretch {
  walk = lane.walk(state.current(), heading)
  at = finding.index_of(walk, door)
  Approach { start, count } = counting.approach(walk, at)
  landmark = Label { name: state.name_of(walk[start].id) }
  LastStretch {
    description: Description { count, start: Start { heading, landmark } },
    is_in_doubt: walk[start..at + 1].any(
      thing => thing.kind == walk[at].kind and state.reviews.has(thing.id)
    ),
  }
}

// Returns the words that tell the leg's last landmark or junction from others of its name, if it
// needs any. That's the one that the step names, whether to walk to or to count doors from.
fn which_one(state: State, lane: Lane, leg: Leg) -> Text {
  var names = lane.spots[leg.span.low..leg.span.high + 1].filter_map(spot => {
    if spot.thing.kind is :door(_) or spot.ended is not none { return none }
    name_key(state.name_of(spot.id_today()))
  })

  if leg.heading is :down { names.reverse() }
  nth = counting.which_of_its_name(names) else return ""
  " (the {ordinal_text(nth)} one you come to)"
}

// Whether someone who walks from one position to the other sets out from the step's junction, goes
// its way, crosses nothing that's closed, and comes to its end.
spec fn follows_step(lane: Lane, start: Int, end: Int, step: Step) -> Bool {
  spots = lane.spots
  0 <= start < spots.size
    and 0 <= end < spots.size
    and spots[start].id_today() == step.from
    and spots[start].thing.kind is :junction
    and spots[end].id_today() == step.to
    and (if step.heading is :up { start < end } else { end < start })
    and every i in min(start, end)..max(start, end) { not lane.is_closed(i) }
}

spec fn can_be_walked(state: State, step: Step) -> Bool {
  state.lanes.row(step.lane) is some(lane) and any start in 0..lane.spots.size {
    any end in 0..lane.spots.size { follows_step(lane, start, end, step) }
  }
}

spec fn joins_up(steps: [Step], entrance: Int, door: Int) -> Bool {
  steps.size > 0
    and steps[0].from == entrance
    and steps[steps.size - 1].to == door
    and every i in 1..steps.size { steps[i].from == steps[i - 1].to }
}

pub fn directions(state: State, entrance: Int, door: Int) -> Directions {
  claim if succeeds {
    result.door == door and joins_up(result.steps, entrance, door)
  }

  claim if succeeds {
    every step in result.steps { can_be_walked(state, step) }
  }

  rows = state.lanes.all().to_list()
  (lane_ids, lanes) = (rows.map(row => row.0), rows.map(row => row.1))

  index = lane_ids.find(state.door(door).lane) else panic("a lane is missing")
  position =
    lanes[index].position(state.current(), door) else panic("a door is missing from its lane")
  if lanes[index].spots[position].thing.kind is not :door(_) { panic("that id isn't a door's") }
  route = routing.plan(lanes, state.last_id, entrance, Goal { lane: index, position })
    else fail Refusal.no_open_route

  last_leg = route.last() else panic("a door is never at a junction")
  stretch = last_stretch(state, lanes[index], last_leg.heading, door)
  steps = route.map(leg => {
    (lane, heading, from, to) = (lanes[leg.lane], leg.heading, leg.from(lanes), leg.to(lanes))
    end: Text = if to == door { "the {stretch.description}" } else { state.name_of(to) }
    which = which_one(state, lane, leg)
    text = "From {state.name_of(from)}, {verb(lane.kind, heading)} {lane.name} to {end}{which}."
    Step { lane: lane_ids[leg.lane], heading, from, to, text }
  })

  prove every i in 0..steps.size { can_be_walked(state, steps[i]) } by {
    spec leg = route[i]
    spec start = if leg.heading is :up { leg.span.low } else { leg.span.high }
    spec end = if leg.heading is :up { leg.span.high } else { leg.span.low }
    prove follows_step(lanes[leg.lane], start, end, steps[i])
  }

  Directions { door, map_version: state.version, steps, is_count_in_doubt: stretch.is_in_doubt }
}

data Origin is http.Query { from: Label }

fn show_directions(_: SignedIn<Text>, request: Request, id: Int, origin: Origin) -> Response {
  database.read(request, state => {
    door = addresses.door_on_map(state, id)
    {
      entrance = finding.entrance(state, origin.from)
      http.json_of(200, directions(state, entrance, door))
    } catch refusal {
      fail refusal.to_error()
    }
  })
}
