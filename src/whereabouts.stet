// A lane keeps every spot that a thing has left. This works out where each spot's thing is now.
import ./copies { Identity }
import ./lanes { Joining, Lane, Spot }
import ./state { State }
import ./versions { View }

// For each of a lane's spots, returns the position at which its thing stands today, after any
// shifts and merges. That's none once a supervisor has moved the door, or merged it into another
// lane. On a lane that has joined another, it's where the thing stood at that time. A removed door
// keeps the position at which it last stood.
pub fn last_positions(state: State, lane_id: Int) -> List<Size?> {
  lane = state.lane(lane_id)
  (spots, end) = (lane.spots, lane.merged?.version)

  // On most lanes, no thing has left a spot. This runs for each change that an old map makes.
  if spots.all(spot => spot.ended == end and not spot.added.is_move) {
    return List.filled_by(spots.size, at => some(Size(at)))
  }

  var latest = Map<Int, Size>()
  for at, spot in spots {
    other = latest.get(spot.id_today())
    if other is not some(i) or recency(spots[i], end) < recency(spot, end) {
      latest[spot.id_today()] = at
    }
  }

  // A door is only merged into an older one, so that one is settled first.
  var standing: List<Size?> = List.filled(spots.size, none)
  for at in latest.values().sorted_by(i => spots[i].thing.id) {
    if spots[at].ended == end {
      standing[at] = at
      continue
    }

    ended = spots[at].ended else panic("a merged lane's spots have all ended")
    door = state.door(spots[at].thing.id)
    if door.is_removed and door.lane == lane_id { standing[at] = at }
    older = latest.get(door.same_as else continue) else continue
    if door.lane == lane_id and spots[older].arrival() < ended { standing[at] = standing[older] }
  }

  // A shift keeps a door's stamp, and a move doesn't. Nothing else is ever moved.
  spots.map(spot => {
    at = latest.get(spot.id_today()) else panic("every thing has a latest spot")
    was_moved = spot.thing.kind is :door(_) and spots[at].added.version != spot.added.version
    if was_moved { none } else { standing[at] }
  })
}

// Returns one of those positions, unless it's a removed door's.
pub fn if_standing(lane: Lane, at: Size?) -> Size? {
  if lane.spots[try at].ended == lane.merged?.version { at } else { none }
}

// A merged twin's spot has the id of the one that stays, and may be newer than that one's.
fn recency(spot: Spot, end: Int?) -> (Bool, Int) { (spot.ended == end, spot.since()) }

// For each spot of a merged lane, returns the position at which its thing stands on the lane that
// it joined, or last stood.
pub fn positions_after(state: State, lane_id: Int, joining: Joining) -> List<Size?> {
  (spots, then) = (state.lane(lane_id).spots, View { version: joining.version })
  standing = last_positions(state, joining.into)
  var places = Map<Identity, Size>()
  for at, spot in state.lane(joining.into).spots {
    if standing[at] is some(today) {
      places[copies.identity(spot, mark => mark.id_on(then))] = today
    }
  }

  last_positions(state, lane_id).map(at => {
    places.get(copies.identity(spots[try at], mark => mark.id_on(then)))
  })
}
