// What a merged lane's things were on the copies that it was made from. Positions are those on the
// lane that stays.
import ./finding
import ./lanes { Spot }
import ./state { State }
import ./versions { View }

pub data Copies {
  ids: List<Int>,
  added_to: List<Size>,  // for each door's position, the index of the copy that it was put on

  // For each copy, the version from which it had the thing at each position, or a twin of it.
  arrivals: List<List<Int?>>,
}

// What a thing's spots have in common on all copies. A door that's moved starts afresh.
fn identity(state: State, spot: Spot) -> (Int, Int) {
  if spot.thing.kind is :door(_) { return (spot.thing.id, spot.added.version) }
  (state.surviving_landmark(spot.id_today()), 0)
}

// Returns none if no lane has joined this one.
pub fn of_lane(state: State, lane_id: Int) -> Copies? {
  ids = finding.copies_on(state, View { version: 0 }, lane_id)
  if ids.size == 1 { return none }

  spots = state.lane(lane_id).spots
  var positions = Map<(Int, Int), Size>()
  for at, spot in spots {
    if spot.ended is none { positions[identity(state, spot)] = at }
  }

  var copies = Copies { ids, added_to: List.filled(spots.size, 0), arrivals: [] }
  for index, id in ids {
    var arrivals: List<Int?> = List.filled(spots.size, none)
    for spot in state.lane(id).spots {
      at = positions.get(identity(state, spot)) else continue
      arrivals[at] = min(spot.arrival(), arrivals[at] else spot.arrival())
      if spot.joined is none { copies.added_to[at] = index }
    }

    copies.arrivals.push(arrivals)
  }

  copies
}

// As `of_lane`, for a new door's review. If the view has all of the lane, no door is a candidate,
// so nothing needs working out.
pub fn for_review(state: State, lane_id: Int, view: View) -> Copies? {
  if state.lane(lane_id).spots.all(spot => view.includes(spot.added.version)) { return none }
  of_lane(state, lane_id)
}

// Returns the ids that the junctions of a door's own copy have today, as that map shows the copy.
pub fn Copies.junctions_beside(self, state: State, door: Size, view: View) -> Set<Int> {
  walk = state.lane(@ids[@added_to[door]]).walk(view, :up)
  Set.of(walk.filter(thing => thing.kind is :junction).map(it => state.surviving_landmark(it.id)))
}
