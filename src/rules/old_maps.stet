// The rule that a write leaves every earlier version of the map as it was.
import ../landmarks { Landmark, Naming }
import ../lanes { Lane, Spot }
import ../state { State }

pub fn are_kept(before: State, after: State) -> Bool {
  after.lanes.all_changes(before.lanes, (_, was, now) => keeps_lane(was, now, before.version))
    and after.landmarks.all_changes(before.landmarks, (_, was, now) => {
      keeps_landmark(was, now, before)
    })
}

fn keeps_lane(old_row: Frozen<Lane>?, new_row: Frozen<Lane>?, version: Int) -> Bool {
  now = new_row else return false
  was = old_row else return lane_history(now, version).is_empty()
  now.name == was.name and lane_history(now, version) == lane_history(was, version)
}

// Returns all that the versions up to this one know of a lane. No description depends on closures,
// which have a rule of their own.
fn lane_history(lane: Lane, version: Int) -> List<Spot> {
  lane.spots.filter(spot => spot.since() <= version).map(spot => {
    ended: Int? = if spot.ended is some(end) and end <= version { end } else { none }
    became = spot.became.filter(merged => merged.version <= version)
    Spot { ..spot, ended, became }
  })
}

// Only a landmark's gains have versions, so any other new lane must be one that no earlier map had.
fn keeps_landmark(old_row: Landmark?, new_row: Landmark?, before: State) -> Bool {
  now = new_row else return false
  was = old_row else return name_history(now, before.version).is_empty()
  name_history(now, before.version) == name_history(was, before.version)
    and (now.merged == was.merged
      or (was.merged is none and not now.is_merged_on(before.current())))
    and now.is_junction == was.is_junction
    and now.lanes.filter(id => before.lanes.has(id)) == was.lanes
    and now.gained.filter(gain => gain.version <= before.version) == was.gained
}

fn name_history(landmark: Landmark, version: Int) -> List<Naming> {
  landmark.names.filter(naming => naming.version <= version)
}
