// The copies that a lane was made from, by merges of lanes.
import ./lanes { Spot }
import ./state { State }

// A copy is reversed if its bottom is the top of the lane that it's now part of.
pub data LaneCopy { id: Int, is_reversed: Bool }

// Returns the lane itself, and all that have joined it. Each comes after the one that it joined.
pub fn of_lane(state: State, lane_id: Int) -> List<LaneCopy> {
  var found: List<LaneCopy> = [LaneCopy { id: lane_id, is_reversed: false }], done = 0
  while found.get(done) is some(older) {
    done += 1
    found += state.joined_by(older.id).map(((id, joining)) => {
      LaneCopy { id, is_reversed: older.is_reversed != joining.is_reversed }
    })
  }

  found
}

// What a thing's spots have in common on all copies, and through shifts. A door that's moved starts
// afresh, since it has a new stamp.
pub type Identity = door(id: Int, placed_in: Int) | mark(Int)

// Merges change the id of a junction or landmark, so the caller says which id to go by.
pub fn identity(spot: Spot, id_of_mark: fn(Spot) -> Int) -> Identity {
  if spot.thing.kind is not :door(_) { return :mark(id_of_mark(spot)) }
  :door(spot.thing.id, spot.added.version)
}
