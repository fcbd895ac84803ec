// A review is a door that waits for a supervisor, with the older doors that it may duplicate. This
// opens one for a door that's synced, and keeps each one's candidates up to date.
import ./gaps
import ./history
import ./origins { Origins }
import ./state { Review, State }
import ./versions { View }

spec fn is_candidate(state: State, id: Int, other: Int, view: View, origins: Origins?) -> Bool {
  state.doors.row(id) is some(door)
    and state.lanes.row(door.lane) is some(lane)
    and lane.position(state.current(), id) is some(at)
    and lane.spots[at].thing.kind is :door(side)
    and any i in 0..lane.spots.size {
      lane.spots[i].thing.id == other and gaps.may_duplicate(lane.spots, at, i, side, view, origins)
    }
}

// Opens a review if others have added doors in this new door's gap, and returns whether it did.
pub fn open_for_new_door(edit state: State, id: Int, view: View) -> Bool {
  // A lane's origins are slow to work out, and most carriers have had all of their lane.
  lane_id = state.door(id).lane
  not gaps.has_seen_all(state.lane(lane_id).spots, view)
    and open_review(edit state, id, view, origins.of_lane(state, lane_id))
}

fn open_review(edit state: State, id: Int, view: View, origins: Origins?) -> Bool {
  claim result == (state.reviews.row(id) is not none and (old state).reviews.row(id) is none)
  claim every other: Int {
    is_candidate(old state, id, other, view, origins)
      == (result and state.reviews.row(id) is some(review) and review.others.has(other))
  }

  lane = state.lane(state.door(id).lane)
  at = lane.position(state.current(), id) else panic("a door is missing from its lane")
  spot = lane.spots[at]
  :door(side) = spot.thing.kind else panic("only doors are reviewed")
  others =
    gaps.possible_duplicates(lane.spots, at, side, view, origins).map(i => lane.spots[i].thing.id)
  if others.is_empty() { return false }
  state.reviews.insert(id, Review { added_by: spot.added.member, others })
  true
}

// The doors that a review's door may be, as they're known after any merges and removals since it
// was opened.
pub fn candidates(state: State, review: Review) -> List<Int> {
  var ids = review.others.map(id => state.surviving_door(id)).sorted()
  ids.dedup()
  ids.filter(id => not state.door(id).is_removed)
}

// Closes the reviews that have no candidate left. Doors move, so those may be on any lane.
pub fn close_empty(edit state: State) {
  claim state.keeps_doors(old state, except: none)
  claim history.extends(old state, state)

  removed = ids_of_removed_doors(state)
  var empty = List<Int>()
  for row in state.reviews.all() {
    if row.read(review => review.others.all(id => removed.has(id))) { empty.push(row.key()) }
  }

  for id in empty { state.reviews.remove(id) }
}

// Returns every id for which `State.leads_to_removed_door` is true. Following one id's merges suits
// `candidates`, which has a single review. But a removal reads all of them, and 100,000 reviews can
// have hundreds of ids each, which would be slow to follow one by one. One pass over the doors is
// enough here, since a merged door comes after the one that it leads to.
fn ids_of_removed_doors(state: State) -> Set<Int> {
  var ids = Set<Int>()
  for row in state.doors.all() {
    door = row.value()
    if door.is_removed or (door.same_as is some(older) and ids.has(older)) { ids.add(row.key()) }
  }

  ids
}
