// Opens reviews for the doors of two lanes that have just been merged.
import ./history
import ./known_orders
import ./lanes { Spot }
import ./origins
import ./state { Review, State }
import ./versions { View }

// A door on a lane that has just been merged, with the map that it was added from.
data Joined {
  spot: Spot,
  view: View,
  section: Size,        // how many of the shared junctions stand below it
  junctions: Set<Int>,  // those that the map had on the door's own copy
}

// Whether a shared junction keeps two doors apart. One that either carrier lacked may only be
// between them by a guess, so it doesn't if neither had seen the other's door.
fn are_apart(one: Joined, other: Joined, shared: [Int]) -> Bool {
  between = shared[min(one.section, other.section)..max(one.section, other.section)]
  was_seen =
    one.view.includes(other.spot.added.version) or other.view.includes(one.spot.added.version)
  between.any(id => was_seen or (one.junctions.has(id) and other.junctions.has(id)))
}

// Returns the doors of a merged lane, whose copies share these junctions from the bottom up.
fn doors_on(state: State, lane_id: Int, shared: [Int]) -> List<Joined> {
  its_origins = origins.of_lane(state, lane_id) else panic("a lane has just joined this one")
  var doors = List<Joined>(), section: Size = 0
  for at, spot in state.lane(lane_id).spots {
    if spot.ended is not none { continue }
    if shared.get(section) == spot.id_today() { section += 1 }
    if spot.thing.kind is not :door(_) { continue }
    view = known_orders.map_behind(state, spot.added)
    doors.push(Joined {
      spot,
      view,
      section,
      junctions: its_origins.junctions_beside(state, at, view),
    })
  }

  doors
}

// Once another lane has joined this one in the current version, sends the doors of the two to the
// supervisors. Those on one side may be duplicates, unless a shared junction keeps them apart.
pub fn open_reviews(edit state: State, lane_id: Int, shared: [Int]) {
  claim state.keeps_doors(old state, except: none)
  claim history.extends(old state, state)

  doors = doors_on(state, lane_id, shared)
  carriers = carriers_of_moved_doors(state, doors.map(door => door.spot))
  for door in doors {
    Spot { thing, added, joined, .. } = door.spot
    others = doors.filter_map(other => {
      is_across = (other.spot.joined == state.version) != (joined == state.version)
      is_alike = other.spot.thing.id < thing.id and other.spot.thing.kind == thing.kind
      if is_across and is_alike and not are_apart(door, other, shared) {
        other.spot.thing.id
      } else {
        none
      }
    })

    if others.is_empty() { continue }
    added_by = carriers.get(thing.id) else added.member
    review = state.reviews.get(thing.id) else Review { added_by, others: [] }
    state.reviews.put(thing.id, Review { ..review, others: review.others + others })
  }
}

// A moved door's spot names the supervisor, so this finds who added it from the syncs.
fn carriers_of_moved_doors(state: State, spots: [Spot]) -> Map<Int, Text> {
  moved = Set.of(spots.filter(spot => spot.added.is_move).map(spot => spot.thing.id))
  var carriers = Map<Int, Text>()
  for row in state.syncs.all() {
    if carriers.size == moved.size { break }
    sync = row.value()
    for id in sync.ids.filter(id => moved.has(id)) { carriers[id] = sync.member }
  }

  carriers
}
