// The rule that each door's record agrees with the lanes. A door stands once on the lane that its
// record names, unless it's merged or removed. Then it stands nowhere, for good. A merged one leads
// to an older door, which the merge leaves on the map.
import ../lanes { Lane }
import ../state { Door, State }

pub fn are_in_place(before: State, after: State) -> Bool {
  records_agree = after.doors.all_changes(before.doors, (id, old_row, new_row) => {
    door = new_row else return false
    if old_row is some(was) {
      if not was.is_on_map() { return false }
      if was.lane != door.lane and times_on_lane(after, was.lane, id) > 0 { return false }
    }

    is_in_place(after, id, door)
  })

  records_agree and after.lanes.all_changes(before.lanes, (lane_id, _, new_row) => {
    new_row is some(lane) and has_its_doors(after, lane_id, lane, since: before.version)
  })
}

fn is_in_place(state: State, id: Int, door: Door) -> Bool {
  times = times_on_lane(state, door.lane, id)
  older = door.same_as else return times == if door.is_removed { 0 } else { 1 }
  times == 0 and older < id and state.doors.get(older)?.is_removed == false
}

fn times_on_lane(state: State, lane_id: Int, id: Int) -> Int {
  lane = state.lanes.get(lane_id) else return 0
  lane.spots.count(
    spot => spot.thing.id == id and spot.thing.kind is :door(_) and spot.ended is none
  )
}

// Looks only at the doors that came or went after that version, since earlier ones can't change.
fn has_its_doors(state: State, lane_id: Int, lane: Lane, since: Int) -> Bool {
  lane.spots.all(spot => {
    if spot.thing.kind is not :door(_) or max(spot.since(), spot.ended else 0) <= since {
      return true
    }

    door = state.doors.get(spot.thing.id) else return false
    spot.since() <= state.version
      and (spot.ended is not none or door.lane == lane_id)
      and is_in_place(state, spot.thing.id, door)
  })
}

// Whether nothing has been taken from its place, as it is by a merge, a shift, a move or a removal.
pub fn are_left_standing(before: State, after: State) -> Bool {
  after.lanes.all_changes(before.lanes, (_, _, new_row) => {
    new_row is some(lane)
      and not lane.spots.any(spot => spot.ended is some(end) and end > before.version)
  })
}
