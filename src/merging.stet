// Makes one of two landmarks that a supervisor has found to be the same.
import error
import ./history
import ./ordering
import ./state { State }
import ./versions { Merged }

// The reasons why two things can't be merged.
pub table Obstacle    | message: error.Sentence {
  not_an_older_twin   | "It can only be merged into an older thing of the same type on today's map."
  on_different_lanes  | "The two landmarks are on different lanes."
  contradiction       | "The known orders contradict each other about the pair."
  junction_in_the_way | "Another junction would have to move."
  lane_is_full        | "A lane can have at most 1,000 places for junctions, landmarks and doors."
}

pub fn Obstacle.to_error(self) -> error.Error { error.new(409, @message, code: "cannot_merge") }

// Merges the newer into the older, as a new version. If this fails, the caller has to discard
// `state`.
pub fn merge_marks(edit state: State, newer: Int, older: Int) {
  claim if succeeds { history.extends(old state, state) }
  claim if succeeds and (old state).has_every_door() { state.has_every_door() }

  (mark, stays) = (state.landmark(newer), state.landmark(older))
  if mark.lanes != stays.lanes { fail Obstacle.on_different_lanes }

  merged = Merged { into: older, version: state.new_version() }
  for lane_id in mark.lanes { join_on_lane(edit state, lane_id, newer, merged) }
  state.edit_landmark(newer, it => it.merge(merged))
}

// Leaves just the older of two things on a lane, in its known orders.
fn join_on_lane(edit state: State, lane_id: Int, newer: Int, merged: Merged) {
  at = state.lane(lane_id).position(state.current(), newer)
    else panic("a thing is missing from its lane")
  state.edit_lane(lane_id, lane => {
    lane.end_spot(at, merged.version)
    lane.relabel(newer, merged)
  })

  match ordering.put_in_order(edit state, lane_id, newer, merged.into) {
    :done => {}
    :contradiction => fail Obstacle.contradiction
    :blocked => fail Obstacle.junction_in_the_way
    :no_room => fail Obstacle.lane_is_full
  }
}
