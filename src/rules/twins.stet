// The rules about junctions and landmarks that were mapped twice.
import ../landmarks { Landmark }
import ../state { State }

pub fn are_left_undecided(before: State, after: State) -> Bool {
  after.dismissals.all_changes(before.dismissals, (_, _, _) => false)
    and after.landmarks.all_changes(before.landmarks, (_, was, now) => was?.merged == now?.merged)
}

pub fn leave_the_map(before: State, after: State) -> Bool {
  after.landmarks.all_changes(before.landmarks, (id, was, now) => {
    was?.merged == now?.merged or (now is some(mark) and has_mark_left(after, id, mark))
  })
}

fn has_mark_left(state: State, id: Int, mark: Landmark) -> Bool {
  merged = mark.merged else return false
  stays = state.landmarks.get(merged.into) else return false
  merged.into < id
    and merged.version == state.version
    and stays.merged is none
    and stays.is_junction == mark.is_junction
    and state.lanes_today(mark)
      .all(lane_id => state.lane(lane_id).position(state.current(), id) is none)
}
