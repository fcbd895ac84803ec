// Works out what a carrier's words refer to, on the map that they had. It never guesses: words that
// fit two things are refused.
import ./copies
import ./counting { Count }
import ./lanes { Heading, Span, Thing }
import ./refusals { Refusal }
import ./state { State }
import ./versions { EarlierSyncs, View }
import ./wording { Description, Label, Place, Start, name_key }

// Whether the view has only versions that exist, and each of its syncs has the map that it began
// from.
pub spec fn could_have_had(state: State, view: View) -> Bool {
  0 <= view.version <= state.version and every earlier in view.own {
    earlier <= state.version and state.syncs.row(earlier) is some(sync) and view.covers(sync.view)
  }
}

// This is why a closure can stand for those that its carrier had seen.
pub proof fn a_sync_comes_with_its_map(state: State, view: View, version: Int, earlier: Int) {
  require could_have_had(state, view), view.includes(version), earlier <= version
  require state.syncs.row(version) is some(sync) and sync.view.includes(earlier)
  claim view.includes(earlier)
}

// Returns the view of someone who downloaded this version, and has since made those syncs. Each has
// to come with the map that it began from, or the view could have a door without its lane.
pub fn view_of(state: State, version: Int, earlier_syncs: EarlierSyncs) -> View {
  claim succeeds == could_have_had(state, View { version, own: earlier_syncs })
  claim if succeeds { result == View { version, own: earlier_syncs } }

  if not 0 <= version <= state.version { fail Refusal.unknown_version }
  view = View { version, own: earlier_syncs }
  for earlier in earlier_syncs {
    if earlier > state.version { fail Refusal.unknown_version }
    sync = state.syncs.get(earlier) else fail Refusal.unknown_version
    if not view.covers(sync.view) { fail Refusal.incomplete_map }
  }

  view
}

// Whether the view shows the thing with the last id, so that its carrier can tell which come next.
pub fn shows_last_id(state: State, view: View) -> Bool {
  id = state.last_id
  if id == 0 { return true }
  if state.landmarks.get(id) is some(mark) { return mark.name_on(view) is not none }
  if state.lanes.get(id) is some(lane) {
    return view.includes(lane.added)
      and not (lane.merged is some(joining) and view.includes(joining.version))
  }

  // On a map from before a merge of lanes, the door is on one of the copies.
  copies.of_lane(state, state.door(id).lane)
    .any(it => state.lane(it.id).position(view, id) is not none)
}

fn only<T: Copy>(candidates: [T], if_none: Refusal) -> T {
  if candidates.size > 1 { fail Refusal.ambiguous }
  candidates.first() else fail if_none
}

spec fn fits(label: Label, id: Int, name: Text) -> Bool {
  if label.id is some(wanted) { wanted == id } else { name_key(name) == name_key(label.name) }
}

pub spec fn is_called(state: State, view: View, label: Label, id: Int) -> Bool {
  state.landmarks.row(id) is some(mark)
    and mark.name_on(view) is some(name)
    and fits(label, id, name)
}

pub spec fn is_lane_at(
  state: State,
  view: View,
  landmark_id: Int,
  label: Label?,
  lane_id: Int,
) -> Bool {
  state.landmarks.row(landmark_id) is some(mark)
    and mark.may_be_on(lane_id, view)
    and state.lanes.row(lane_id) is some(lane)
    and if label is some(wanted) { fits(wanted, lane_id, lane.name) }
}

// Returns the ids of the landmarks and junctions that the label fits.
fn landmarks_called(state: State, view: View, label: Label) -> List<Int> {
  claim every id: Int { result.has(id) == is_called(state, view, label, id) }

  if label.id is some(id) {
    return if state.landmarks.get(id)?.name_on(view) is none { [] } else { [id] }
  }

  key = name_key(label.name)
  ids = state.landmarks.all_with_key(it => it.name, key).keys()
  ids.filter(id => state.landmark(id).name_on(view) is some(name) and name_key(name) == key)
}

// Returns the ids of the lanes that the label fits, on any version of the map.
fn lanes_called(state: State, label: Label) -> Set<Int> {
  claim every id: Int {
    if state.lanes.row(id) is some(lane) { result.has(id) == fits(label, id, lane.name) }
  }

  if label.id is some(id) { return Set.of([id]) }
  Set.of(state.lanes.all_with_key(it => it.name, name_key(label.name)).keys())
}

// Returns the ids of the lanes that a landmark may be on, or of those that are wanted.
fn lanes_at(state: State, view: View, landmark_id: Int, wanted: Set<Int>?) -> List<Int> {
  claim every id: Int {
    result.has(id)
      == (state.landmarks.row(landmark_id) is some(mark)
        and mark.may_be_on(id, view)
        and if wanted is some(those) { those.has(id) })
  }

  var ids = state.landmark(landmark_id).lanes_on(view)
  ids.retain(id => wanted?.has(id) else true)
  ids
}

// Returns the landmark or junction that the label fits, on the given lane if there is one.
pub fn landmark(state: State, view: View, label: Label, lane: Label?) -> Int {
  var ids = landmarks_called(state, view, label)
  wanted = lane.map(it => lanes_called(state, it))
  if wanted is not none {
    ids.retain(id => {
      lanes_at(state, view, id, wanted)
        .any(lane_id => state.lane(lane_id).position(view, id) is not none)
    })
  }

  only(ids, if_none: :unknown_landmark)
}

fn junctions_called(state: State, view: View, label: Label) -> List<Int> {
  landmarks_called(state, view, label).filter(id => state.landmark(id).is_junction)
}

pub fn junction(state: State, view: View, label: Label) -> Int {
  only(junctions_called(state, view, label), if_none: :unknown_landmark)
}

// Returns the entrance that the label fits on the current map, where a merged one's id still works.
pub fn entrance(state: State, given: Label) -> Int {
  var label = copy given
  if given.id is some(id) and state.landmarks.has(id) { label.id = state.surviving_landmark(id) }
  ids = junctions_called(state, state.current(), label).filter(id => state.landmark(id).is_entrance)
  only(ids, if_none: :unknown_entrance)
}

// The part of a lane between two of its junctions, by their ids.
pub data Passage { lane: Int, from: Int, to: Int }

// Finds the lane that joins two junctions on that map. The ids are those that it has there.
pub fn passage(state: State, view: View, lane_label: Label, from: Label, to: Label) -> Passage {
  wanted = some(lanes_called(state, lane_label))
  ends = Set.of(junctions_called(state, view, to))
  var found: Passage? = none
  for start in junctions_called(state, view, from) {
    for lane_id in lanes_at(state, view, start, wanted) {
      lane = state.lane(lane_id)
      one = lane.position(view, start) else continue
      for other, spot in lane.spots {
        is_end = spot.thing.kind is :junction and ends.has(spot.id_on(view)) and spot.is_on(view)
        if is_end and other != one {
          if found is not none { fail Refusal.ambiguous }
          found = Passage { lane: lane_id, from: start, to: spot.id_on(view) }
        }
      }
    }
  }

  found else fail Refusal.unknown_passage
}

// Returns the passage with the ids that its lane and its ends have today.
pub fn Passage.today(self, state: State) -> Passage {
  (from, to) = (state.surviving_landmark(@from), state.surviving_landmark(@to))
  if from == to { fail Refusal.same_junction }
  Passage { lane: state.surviving_lane(@lane), from, to }
}

// A thing on a lane, and the way that the carrier was walking when they came to it.
pub data Found { lane: Int, id: Int, heading: Heading }

pub spec fn things_on(state: State, view: View, lane_id: Int) -> [Thing] {
  if state.lanes.row(lane_id) is some(lane) { lanes.shown(lane.spots, view) } else { [] }
}

// Whether, on that map, `start` fits setting out this way.
pub spec fn sets_out(state: State, view: View, start: Start, way: Found) -> Bool {
  opaque

  way.heading == start.heading
    and is_called(state, view, start.landmark, way.id)
    and is_lane_at(state, view, way.id, start.lane, way.lane)
    and lanes.has_more_beyond(things_on(state, view, way.lane), way.id, way.heading)
}

pub spec fn is_only_way(state: State, view: View, start: Start, way: Found) -> Bool {
  sets_out(state, view, start, way) and every other: Found {
    if sets_out(state, view, start, other) { other == way }
  }
}

// Whether counting along the walk, from the thing with the id `from`, ends at this door.
pub spec fn counts_to(walk: [Thing], from: Int, count: Count, door_id: Int) -> Bool {
  walk.find_where(thing => thing.id == from) is some(start) and any at in 0..walk.size {
    counting.stops_at(walk, start, count, at) and walk[at].id == door_id
  }
}

pub spec fn leads_to(state: State, view: View, way: Found, count: Count, door_id: Int) -> Bool {
  counts_to(lanes.as_walked(things_on(state, view, way.lane), way.heading), way.id, count, door_id)
}

// What a description means: there's just one way to set out, and counting leads to this door.
pub spec fn means(state: State, view: View, description: Description, door_id: Int) -> Bool {
  any way: Found {
    is_only_way(state, view, description.start, way)
      and leads_to(state, view, way, description.count, door_id)
  }
}

// Returns each way to set out that `start` fits. A junction is on several lanes, and only those
// that go on from it with that heading count.
fn ways_to_start(state: State, view: View, start: Start) -> List<Found> {
  claim every way: Found { result.has(way) == sets_out(state, view, start, way) }

  var ways = List<Found>()
  ids = landmarks_called(state, view, start.landmark)
  wanted = start.lane.map(label => lanes_called(state, label))
  for done, id in ids {
    invariant every way: Found {
      ways.has(way) == (ids[..done].has(way.id) and sets_out(state, view, start, way))
    }

    lane_ids = lanes_at(state, view, id, wanted)
    for lanes_done, lane_id in lane_ids {
      invariant every way: Found {
        ways.has(way)
          == ((ids[..done].has(way.id) or (way.id == id and lane_ids[..lanes_done].has(way.lane)))
            and sets_out(state, view, start, way))
      }

      if state.lane(lane_id).leads_on_from(view, id, start.heading) {
        ways.push(Found { lane: lane_id, id, heading: start.heading })
      }
    }
  }

  ways
}

pub fn is_clear(state: State, view: View, start: Start) -> Bool {
  ways_to_start(state, view, start).size == 1
}

fn start_of_count(state: State, view: View, start: Start) -> Found {
  claim every way: Found {
    (succeeds and result == way) == is_only_way(state, view, start, way)
  }

  ways = ways_to_start(state, view, start)
  first = ways.first() else {
    if landmarks_called(state, view, start.landmark).is_empty() { fail Refusal.unknown_landmark }
    fail Refusal.unknown_lane
  }

  if ways.any(way => way != first) { fail Refusal.ambiguous }
  first
}

// Returns where a thing is in a walk that's known to pass it.
pub fn index_of(walk: [Thing], id: Int) -> Size {
  walk.find_where(thing => thing.id == id) else panic("a thing is missing from its lane")
}

fn counted_door(state: State, view: View, from: Found, count: Count) -> Found {
  claim if succeeds { result.lane == from.lane and result.heading == from.heading }
  claim every id: Int {
    (succeeds and result.id == id) == leads_to(state, view, from, count, id)
  }

  walk = state.lane(from.lane).walk(view, from.heading)
  at = counting.find_door(walk, index_of(walk, from.id), count) else fail Refusal.unknown_door
  Found { ..from, id: walk[at].id }
}

pub fn door(state: State, view: View, description: Description) -> Int {
  claim every id: Int {
    (succeeds and result == id) == means(state, view, description, id)
  }

  counted_door(state, view, start_of_count(state, view, description.start), description.count).id
}

// Returns the door, landmark or junction that the place is just past.
pub fn anchor(state: State, view: View, place: Place) -> Found {
  claim every way: Found, id: Int {
    if is_only_way(state, view, place.start, way)
        and (if place.past is some(count) { leads_to(state, view, way, count, id) }) {
      succeeds
    }
  }

  claim if succeeds {
    any way: Found {
      is_only_way(state, view, place.start, way)
        and result.lane == way.lane
        and result.heading == way.heading
        and if place.past is some(count) {
          leads_to(state, view, way, count, result.id)
        } else {
          result.id == way.id
        }
    }
  }

  from = start_of_count(state, view, place.start)
  if place.past is some(count) { counted_door(state, view, from, count) } else { from }
}
