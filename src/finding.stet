// Works out what a carrier's words refer to, on the map that they had. It never guesses: words that
// fit two things are refused.
import ./counting { Count }
import ./lanes { Heading, Span, Thing }
import ./refusals { Refusal }
import ./state { State }
import ./versions { EarlierSyncs, View }
import ./wording { Description, Label, Place, Start, name_key }

// Returns the view of someone who downloaded this version, and has since made those syncs. Each has
// to come with the map that it began from, or the view could have a door without its lane.
pub fn view_of(state: State, version: Int, earlier_syncs: EarlierSyncs) -> View {
  if not 0 <= version <= state.version { fail Refusal.unknown_version }
  view = View { version, own: earlier_syncs }
  for earlier in earlier_syncs {
    sync = state.syncs.get(earlier) else fail Refusal.unknown_version
    if not view.covers(sync.view) { fail Refusal.incomplete_map }
  }

  view
}

fn only<T: Copy>(candidates: [T], if_none: Refusal) -> T {
  if candidates.size > 1 { fail Refusal.ambiguous }
  candidates.first() else fail if_none
}

// Returns the ids of the landmarks and junctions that the label fits.
fn landmarks_called(state: State, view: View, label: Label) -> List<Int> {
  if label.id is some(id) {
    return if state.landmarks.get(id)?.name_on(view) is none { [] } else { [id] }
  }

  key = name_key(label.name)
  ids = state.landmarks.all_with_key(it => it.name, key).keys()
  ids.filter(id => state.landmark(id).name_on(view) is some(name) and name_key(name) == key)
}

// Returns the ids of a landmark's lanes on any version of the map, or of those that a label fits.
fn lanes_at(state: State, landmark_id: Int, label: Label?) -> List<Int> {
  ids = state.landmark(landmark_id).lanes
  wanted = label else return ids
  if wanted.id is some(id) { return ids.filter(lane_id => lane_id == id) }
  state.lanes.all_with_key(it => it.name, name_key(wanted.name)).keys().filter(id => ids.has(id))
}

// Returns the landmark or junction that the label fits, on the given lane if there is one.
pub fn landmark(state: State, view: View, label: Label, lane: Label?) -> Int {
  var ids = landmarks_called(state, view, label)
  if lane is not none {
    ids.retain(id => {
      lanes_at(state, id, lane).any(lane_id => state.lane(lane_id).position(view, id) is not none)
    })
  }

  only(ids, if_none: :unknown_landmark)
}

fn junctions_called(state: State, view: View, label: Label) -> List<Int> {
  landmarks_called(state, view, label).filter(id => state.landmark(id).is_junction)
}

pub fn junction(state: State, view: View, label: Label) -> Int {
  only(junctions_called(state, view, label), if_none: :unknown_landmark)
}

// Returns the entrance that the label fits on the current map.
pub fn entrance(state: State, label: Label) -> Int {
  ids = junctions_called(state, state.current(), label).filter(id => state.landmark(id).is_entrance)
  only(ids, if_none: :unknown_entrance)
}

// Returns the id of the lane that joins two junctions, and its span between them.
pub fn passage(state: State, view: View, lane_label: Label, from: Label, to: Label) -> (Int, Span) {
  (starts, ends) = (junctions_called(state, view, from), junctions_called(state, view, to))
  var candidates = List<(Int, Span)>()
  for start in starts {
    for lane_id in lanes_at(state, start, lane_label) {
      lane = state.lane(lane_id)
      one = lane.position(view, start) else continue
      for end in ends {
        if end != start and lane.position(view, end) is some(other) {
          candidates.push((lane_id, Span { low: min(one, other), high: max(one, other) }))
        }
      }
    }
  }

  only(candidates, if_none: :unknown_passage)
}

// A thing on a lane, and the way that the carrier was walking when they came to it.
pub data Found { lane: Int, id: Int, heading: Heading }

// Returns each way to set out that `start` fits. A junction is on several lanes, and only those
// that go on from it with that heading count.
fn ways_to_start(state: State, view: View, start: Start) -> List<Found> {
  var ways = List<Found>()
  for id in landmarks_called(state, view, start.landmark) {
    for lane_id in lanes_at(state, id, start.lane) {
      lane = state.lane(lane_id)
      if lane.position(view, id) is some(position) and lane.goes_on(position, start.heading) {
        ways.push(Found { lane: lane_id, id, heading: start.heading })
      }
    }
  }

  ways
}

pub fn is_clear(state: State, view: View, start: Start) -> Bool {
  ways_to_start(state, view, start).size == 1
}

fn start_of_count(state: State, view: View, start: Start) -> Found {
  if landmarks_called(state, view, start.landmark).is_empty() { fail Refusal.unknown_landmark }
  only(ways_to_start(state, view, start), if_none: :unknown_lane)
}

// Returns where a thing is in a walk that's known to pass it.
pub fn index_of(walk: [Thing], id: Int) -> Size {
  walk.find_where(thing => thing.id == id) else panic("a thing is missing from its lane")
}

fn counted_door(state: State, view: View, from: Found, count: Count) -> Found {
  walk = state.lane(from.lane).walk(view, from.heading)
  at = counting.find_door(walk, index_of(walk, from.id), count) else fail Refusal.unknown_door
  Found { ..from, id: walk[at].id }
}

pub fn door(state: State, view: View, description: Description) -> Int {
  counted_door(state, view, start_of_count(state, view, description.start), description.count).id
}

// Returns the door, landmark or junction that the place is just past.
pub fn anchor(state: State, view: View, place: Place) -> Found {
  from = start_of_count(state, view, place.start)
  if place.past is some(count) { counted_door(state, view, from, count) } else { from }
}
