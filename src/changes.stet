// The changes that a carrier can make offline, and how each is merged into the map.
import json { Json }
import ./finding
import ./landmarks { Landmark, Naming }
import ./lanes { Lane, LaneKind }
import ./refusals { Refusal }
import ./state { State }
import ./versions { Stamp, View }
import ./wording { Label, Name }

pub type Change = add_junction(AddJunction) | add_lane(AddLane)
pub Change is Json { tag = :member("type") }

pub data AddJunction { name: Name, is_entrance: Bool = false }
pub data AddLane { name: Name, kind: LaneKind, bottom: Label, top: Label }

// Reads the change against `view`, which includes the carrier's changes so far, and makes it.
// Returns the id of what it added or changed.
pub fn apply(edit state: State, view: View, stamp: Stamp, change: Change) -> Int {
  match change {
    :add_junction(new) => {
      id = state.new_id()
      names: List<Naming> = [Naming { version: stamp.version, name: new.name }]
      state.landmarks.insert(id, Landmark {
        names,
        is_junction: true,
        is_entrance: new.is_entrance,
      })

      id
    }
    :add_lane(new) => add_lane(edit state, view, stamp, new)
  }
}

fn add_lane(edit state: State, view: View, stamp: Stamp, new: AddLane) -> Int {
  bottom = finding.junction(state, view, new.bottom)
  top = finding.junction(state, view, new.top)
  if bottom == top { fail Refusal.same_junction }

  id = state.new_id()
  state.lanes.insert(id, Frozen.of(Lane(new.name, new.kind, bottom, top, stamp)))
  for end in [bottom, top] {
    state.edit_landmark(end, junction => junction.lanes.push(id))
  }

  id
}
