// The rules about junctions, landmarks and lanes that were mapped twice.
import ../landmarks { Landmark }
import ../lanes { Joining, Lane }
import ../state { State }

pub fn are_left_undecided(before: State, after: State) -> Bool {
  after.dismissals.all_changes(before.dismissals, (_, _, _) => false)
    and after.landmarks.all_changes(before.landmarks, (_, was, now) => was?.merged == now?.merged)
    and after.lanes.all_changes(before.lanes, (_, was, now) => was?.merged == now?.merged)
}

pub fn leave_the_map(before: State, after: State) -> Bool {
  after.landmarks.all_changes(before.landmarks, (id, was, now) => {
    was?.merged == now?.merged or (now is some(mark) and has_mark_left(after, id, mark))
  })
    and after.lanes.all_changes(before.lanes, (id, was, now) => {
      now is some(lane) and has_lane_left(after, id, was?.merged, lane)
    })
}

// A lane's merge is for good, and nothing stands on the lane afterwards.
fn has_lane_left(state: State, id: Int, merged_before: Joining?, lane: Lane) -> Bool {
  joining = lane.merged else return merged_before is none
  if lane.spots.any(spot => spot.is_on(state.current())) { return false }
  if merged_before is not none { return merged_before == joining }
  joining.into < id
    and joining.version == state.version
    and state.lanes.get(joining.into) is some(stays)
    and stays.merged is none
}

fn has_mark_left(state: State, id: Int, mark: Landmark) -> Bool {
  merged = mark.merged else return false
  stays = state.landmarks.get(merged.into) else return false
  merged.into < id
    and merged.version == state.version
    and stays.merged is none
    and stays.is_junction == mark.is_junction
    and state.lanes_today(mark)
      .all(lane_id => state.lane(lane_id).position(state.current(), id) is none)
}
