// The rule that a new door with candidates waits for a supervisor.
import ../gaps
import ../known_orders
import ../lanes { Lane }
import ../origins { Origins }
import ../state { State }

pub fn are_opened(before: State, after: State) -> Bool {
  after.lanes.all_changes(before.lanes, (lane_id, _, new_row) => {
    lane = new_row else return false
    if lane.merged is not none { return true }  // Its new doors are on the lane that it joined too.
    new = List.filled_by(lane.spots.size, at => at).filter(at => {
      spot = lane.spots[at]
      spot.added.version > before.version and not before.doors.has(spot.thing.id)
    })

    if not has_unseen_things(lane, before.version) {
      return new.all(at => has_review_of(after, lane.spots[at].thing.id, []))
    }

    its_origins = origins.of_lane(after, lane_id)
    new.all(at => {
      has_review_of(after, lane.spots[at].thing.id, candidates(after, lane, at, its_origins))
    })
  })
}

// Whether the lane had anything in that version that the write's carrier hadn't downloaded. Most
// have nothing, and needn't be searched once for each new door.
fn has_unseen_things(lane: Lane, version: Int) -> Bool {
  downloaded = lane.spots
      .filter_map(spot => if spot.added.version > version { spot.added.based_on } else { none })
      .min()
    else return false
  lane.spots.any(spot => downloaded < spot.added.version <= version)
}

// They're the same as when the door was added, since a sync's later changes never bound a gap.
fn candidates(state: State, lane: Lane, at: Size, its_origins: Origins?) -> List<Int> {
  spot = lane.spots[at]
  :door(side) = spot.thing.kind else return []
  view = known_orders.map_behind(state, spot.added)
  gaps.possible_duplicates(lane.spots, at, side, view, its_origins).map(i => lane.spots[i].thing.id)
}

fn has_review_of(state: State, id: Int, others: [Int]) -> Bool {
  review = state.reviews.get(id) else return others.is_empty()
  not others.is_empty() and review.others == others
}

// A review of any other door could be neither listed nor decided.
pub fn are_of_standing_doors(before: State, after: State) -> Bool {
  after.reviews.all_changes(before.reviews, (id, _, _) => is_unreviewed_or_stands(after, id))
    and after.doors.all_changes(before.doors, (id, _, _) => is_unreviewed_or_stands(after, id))
}

fn is_unreviewed_or_stands(state: State, id: Int) -> Bool {
  not state.reviews.has(id) or (state.doors.get(id) is some(door) and door.is_on_map())
}
