// A lane keeps every spot that a thing has left. This works out where each spot's thing is now.
import ./copies { Identity }
import ./lanes { Joining, Spot }
import ./state { State }
import ./versions { View }

// Where a spot's thing is on one lane, after any shifts and merges. A merged thing is wherever the
// one that stays is. On a lane that has joined another, this is how things were as it did so.
pub type Whereabouts =
  | stands(Size)
  | last_stood(Size)  // a door that has been removed
  | nowhere           // a door that has been moved since, or merged into another lane's

pub fn Whereabouts.standing(self) -> Size? {
  match self {
    :stands(at) => at
    :last_stood(_) | :nowhere => none
  }
}

pub fn Whereabouts.standing_or_last(self) -> Size? {
  match self {
    :stands(at) | :last_stood(at) => at
    :nowhere => none
  }
}

// For each of a lane's spots, returns where its thing is on that lane.
pub fn on_lane(state: State, lane_id: Int) -> List<Whereabouts> {
  lane = state.lane(lane_id)
  (spots, end) = (lane.spots, lane.merged?.version)

  // On most lanes, no thing has left a spot. This runs for each change that an old map makes.
  if spots.all(spot => spot.ended == end and not spot.added.is_move) {
    return List.filled_by(spots.size, at => Whereabouts.stands(at))
  }

  var latest = Map<Int, Size>()
  for at, spot in spots {
    other = latest.get(spot.id_today())
    if other is not some(i) or recency(spots[i], end) < recency(spot, end) {
      latest[spot.id_today()] = at
    }
  }

  // A door is only merged into an older one, so that one is settled first.
  var found = List.filled(spots.size, Whereabouts.nowhere)
  for at in latest.values().sorted_by(i => spots[i].thing.id) {
    if spots[at].ended == end {
      found[at] = :stands(at)
      continue
    }

    ended = spots[at].ended else panic("a merged lane's spots have all ended")
    door = state.door(spots[at].thing.id)
    if door.is_removed and door.lane == lane_id { found[at] = :last_stood(at) }
    older = latest.get(door.same_as else continue) else continue
    if door.lane == lane_id and spots[older].arrival() < ended { found[at] = found[older] }
  }

  // A shift keeps a door's stamp, and a move doesn't. Nothing else is ever moved.
  spots.map(spot => {
    at = latest.get(spot.id_today()) else panic("every thing has a latest spot")
    was_moved = spot.thing.kind is :door(_) and spots[at].added.version != spot.added.version
    if was_moved { Whereabouts.nowhere } else { found[at] }
  })
}

// A merged twin's spot has the id of the one that stays, and may be newer than that one's.
fn recency(spot: Spot, end: Int?) -> (Bool, Int) { (spot.ended == end, spot.since()) }

// For each spot of a merged lane, returns where its thing is on the lane that it joined. A door
// that was removed before then was never on that lane, so it's nowhere.
pub fn after_joining(state: State, lane_id: Int, joining: Joining) -> List<Whereabouts> {
  (spots, then) = (state.lane(lane_id).spots, View { version: joining.version })
  on_older = on_lane(state, joining.into)
  var found = Map<Identity, Whereabouts>()
  for at, spot in state.lane(joining.into).spots {
    if on_older[at] is not :nowhere { found[identity_on(then, spot)] = on_older[at] }
  }

  on_lane(state, lane_id).map(before => {
    at = before.standing() else return Whereabouts.nowhere
    found.get(identity_on(then, spots[at])) else Whereabouts.nowhere
  })
}

fn identity_on(view: View, spot: Spot) -> Identity {
  copies.identity(spot, mark => mark.id_on(view))
}
