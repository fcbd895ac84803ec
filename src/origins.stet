// Which of a merged lane's copies had each of its things, and since when. Doors are compared by
// what their carriers had on the copies that they added to.
import ./copies { Identity, LaneCopy }
import ./lanes { Spot }
import ./state { State }
import ./versions { View }

// Positions are those on the lane that stays.
pub data Origins {
  copies: List<LaneCopy>,
  added_to: List<Size>,  // for each door's position, the index of the copy that it was put on

  // For each copy, the version from which it had the thing at each position, or a twin of it.
  arrivals: List<List<Int?>>,
}

// Returns none only if no lane has joined this one, so that all its things were put on it.
pub fn of_lane(state: State, lane_id: Int) -> Origins? {
  its_copies = copies.of_lane(state, lane_id)
  if its_copies.size == 1 { return none }

  spots = state.lane(lane_id).spots
  var positions = Map<Identity, Size>()
  for at, spot in spots {
    if spot.ended is none { positions[identity_today(state, spot)] = at }
  }

  var origins = Origins { copies: its_copies, added_to: List.filled(spots.size, 0), arrivals: [] }
  for index, LaneCopy { id, .. } in its_copies {
    var arrivals: List<Int?> = List.filled(spots.size, none)
    for spot in state.lane(id).spots {
      at = positions.get(identity_today(state, spot)) else continue
      arrivals[at] = min(spot.arrival(), arrivals[at] else spot.arrival())
      if spot.joined is none { origins.added_to[at] = index }
    }

    origins.arrivals.push(arrivals)
  }

  origins
}

// A copy's spots aren't told of the merges that come after it has joined another lane.
fn identity_today(state: State, spot: Spot) -> Identity {
  copies.identity(spot, mark => state.surviving_landmark(mark.id_today()))
}

// Returns the ids that the junctions of a door's own copy have today, as that map shows the copy.
pub fn Origins.junctions_beside(self, state: State, door: Size, view: View) -> Set<Int> {
  walk = state.lane(@copies[@added_to[door]].id).walk(view, :up)
  Set.of(walk.filter(thing => thing.kind is :junction).map(it => state.surviving_landmark(it.id)))
}
