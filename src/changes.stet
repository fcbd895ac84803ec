// The changes that a carrier can make offline, and how each is merged into the map.
import json { Json }
import ./closing
import ./finding { Found }
import ./history
import ./landmarks { Landmark }
import ./lanes { Kind, Lane, LaneKind, Side, Thing }
import ./placing
import ./refusals { Refusal }
import ./state { Door, State }
import ./versions { Stamp, View }
import ./wording { Label, Name, Place }

pub type Change =
  | add_junction(AddJunction)
  | add_lane(AddLane)
  | add_door(AddDoor)
  | add_landmark(AddLandmark)
  | split_lane(SplitLane)
  | rename_landmark(RenameLandmark)
  | set_entrance(SetEntrance)
  | close_passage(PassageLabels)
  | reopen_passage(PassageLabels)

pub Change is Json { tag = :member("type") }

pub data AddJunction { name: Name, is_entrance: Bool = false }
pub data AddLane { name: Name, kind: LaneKind, bottom: Label, top: Label }

// A side is as the carrier saw it, walking the way that `at` says.
pub data AddDoor { at: Place, side: Side }
pub data AddLandmark { at: Place, side: Side, name: Name }

// Puts a new junction on a lane, which makes two passages of one.
pub data SplitLane { at: Place, name: Name, is_entrance: Bool = false }

pub data RenameLandmark { landmark: Label, lane: Label? = none, name: Name }
pub data SetEntrance { junction: Label, is_entrance: Bool }

// A carrier's words for a passage: its lane, and its two junctions in either order.
pub data PassageLabels { lane: Label, from: Label, to: Label }

// Whether any of the change's labels has an id that passes the test.
pub fn Change.names_id(self, passes: fn(Int) -> Bool) -> Bool {
  ids: List<Int?> = match self {
    :add_junction(_) => []
    :add_lane(new) => [new.bottom.id, new.top.id]
    :add_door(AddDoor { at, .. })
      | :add_landmark(AddLandmark { at, .. })
      | :split_lane(SplitLane { at, .. }) => [at.start.landmark.id, at.start.lane?.id]
    :rename_landmark(renaming) => [renaming.landmark.id, renaming.lane?.id]
    :set_entrance(setting) => [setting.junction.id]
    :close_passage(labels) | :reopen_passage(labels) => [
      labels.lane.id,
      labels.from.id,
      labels.to.id,
    ]
  }

  ids.any(given => given is some(id) and passes(id))
}

// Reads the change against `view`, which includes the carrier's changes so far, and makes it.
// Returns the id of what it added or changed.
pub fn apply(edit state: State, view: View, stamp: Stamp, change: Change) -> Int {
  // No other kind of change reopens anything.
  claim before Lane.reopen(_, _, _, seen) { change is :reopen_passage(_) and seen == view }

  // A reopening is only made once it's been found not to rest on a guessed order.
  claim before Lane.reopen(_, _, _, _) { last closing.lifts_on_a_guess returned false }

  // A closing is never skipped, and only replaces closures that its carrier had seen.
  claim if succeeds and change is :close_passage(_) { Lane.close returned _ }
  claim before Lane.close(_, _, _, version, seen) { version == stamp.version and seen == view }

  // No change loses a door, or alters an earlier version.
  claim if succeeds and stamp.version <= old state.version and (old state).has_every_door() {
    state.has_every_door()
  }

  claim if succeeds { state.removes_no_door(old state) }
  claim if succeeds { history.keeps_rows(old state, state, stamp.version - 1) }

  match change {
    :add_junction(new) => {
      id = state.new_id()
      junction = Landmark(new.name, stamp.version, is_junction: true, is_entrance: new.is_entrance)
      state.landmarks.insert(id, junction)
      id
    }
    :add_lane(new) => add_lane(edit state, view, stamp, new)
    :add_door(new) => {
      Added { id, lane_today, .. } = add_thing(edit state, view, stamp, new.at, :door(new.side))
      state.doors.insert(id, Door { lane: lane_today })
      id
    }
    :add_landmark(new) => add_mark(edit state, view, stamp, new.at, :landmark(new.side), new.name)
    :split_lane(new) =>
      add_mark(edit state, view, stamp, new.at, :junction, new.name, new.is_entrance)
    :rename_landmark(renaming) => {
      id = finding.landmark(state, view, renaming.landmark, renaming.lane)
      rename(edit state, id, renaming.name, stamp.version)
    }
    :set_entrance(setting) => {
      id = state.surviving_landmark(finding.junction(state, view, setting.junction))
      state.edit_landmark(id, junction => junction.is_entrance = setting.is_entrance)
      id
    }
    :close_passage(labels) => {
      today = finding.passage(state, view, labels.lane, labels.from, labels.to).today(state)
      state.edit_lane(today.lane, lane => lane.close(today.from, today.to, stamp.version, view))
      today.lane
    }
    :reopen_passage(labels) => {
      meant = finding.passage(state, view, labels.lane, labels.from, labels.to)
      today = meant.today(state)
      if closing.lifts_on_a_guess(state, view, meant, today) { fail Refusal.guessed_order }
      state.edit_lane(today.lane, lane => lane.reopen(today.from, today.to, view))
      today.lane
    }
  }
}

// Renames a landmark for the maps that still have it, and each that it has been merged into for the
// maps after that. Returns the id of the one that stays.
fn rename(edit state: State, id: Int, name: Name, version: Int) -> Int {
  claim state.keeps_doors(old state, except: none)
  claim history.keeps_rows(old state, state, version - 1)

  state.edit_landmark(id, landmark => landmark.rename(name, version))
  for merged in state.merges_of(id) {
    state.edit_landmark(merged.into, it => it.rename(name, version, through_merge: merged.version))
  }

  state.surviving_landmark(id)
}

// Adds a landmark or a junction at a place on a lane, and returns its id.
fn add_mark(
  edit state: State,
  view: View,
  stamp: Stamp,
  place: Place,
  kind: Kind,
  name: Name,
  is_entrance: Bool = false,
) -> Int {
  claim if succeeds { state.keeps_doors(old state, except: none) }
  claim if succeeds { history.keeps_rows(old state, state, stamp.version - 1) }

  Added { id, lane, .. } = add_thing(edit state, view, stamp, place, kind)
  mark = Landmark(name, stamp.version, kind is :junction, is_entrance, state.with_later_lanes(lane))
  state.landmarks.insert(id, mark)
  id
}

// A new thing's id, its lane on the carrier's map, and the lane that that one is today.
data Added { id: Int, lane: Int, lane_today: Int }

fn add_thing(edit state: State, view: View, stamp: Stamp, place: Place, kind: Kind) -> Added {
  claim if succeeds { state.keeps_doors(old state, except: none) }
  claim if succeeds and kind is :door(_) and stamp.version <= state.version {
    state.is_on_lane(result.id, result.lane_today)
  }

  claim if succeeds { history.keeps_rows(old state, state, stamp.version - 1) }

  anchor = finding.anchor(state, view, place)
  thing = Thing { id: state.new_id(), kind }
  Added {
    id: thing.id,
    lane: anchor.lane,
    lane_today: put_past(edit state, view, anchor, thing, stamp),
  }
}

// Puts a thing on the anchor's lane, for the maps that have that lane, and on each that it has
// since joined, for the later ones. Returns the id of the lane on which it stands today.
pub fn put_past(edit state: State, view: View, anchor: Found, thing: Thing, stamp: Stamp) -> Int {
  // The thing goes next to where the carrier's map had the anchor, the way that they were walking.
  claim before Lane.add_past(edited, at, heading, added, _) {
    edited.position(view, anchor.id) is some(start)
      and placing.is_next_to(edited.spots, view, start, at, heading)
      and heading == anchor.heading
      and added == thing
  }

  claim state.keeps_doors(old state, except: none)
  claim if succeeds and thing.kind is :door(_) and stamp.version <= state.version {
    state.is_on_lane(thing.id, result)
  }

  claim history.keeps_rows(old state, state, stamp.version - 1)

  start = state.lane(anchor.lane).position(view, anchor.id)
    else panic("an anchor is missing from its lane")
  position = placing.spot_to_pass(state, anchor.lane, view, start, anchor.heading)
    else fail Refusal.order_changed
  places = placing.later_places(state, view, anchor, position) else fail Refusal.order_changed
  state.edit_lane(anchor.lane, lane => lane.add_past(position, anchor.heading, thing, stamp))

  var lane_id = anchor.lane, upward = thing.facing(anchor.heading)
  while state.lane(lane_id).merged is some(joining) {
    invariant state.keeps_doors(old state, except: none)
    invariant history.keeps_rows(old state, state, stamp.version - 1)
    invariant (upward.id, upward.kind is :door(_)) == (thing.id, thing.kind is :door(_))
    invariant if thing.kind is :door(_)
        and stamp.version <= state.version
        and state.lanes.row(lane_id)?.merged is none {
      state.is_on_lane(thing.id, lane_id)
    }

    (lane_id, upward) = (joining.into, joining.turned(upward))
    to = places.get(lane_id) else panic("each later lane has a place")
    state.take_in(joining, to, upward, stamp)
  }

  lane_id
}

fn add_lane(edit state: State, view: View, stamp: Stamp, new: AddLane) -> Int {
  claim if succeeds { state.keeps_doors(old state, except: none) }
  claim if succeeds { history.keeps_rows(old state, state, stamp.version - 1) }

  bottom = finding.junction(state, view, new.bottom)
  top = finding.junction(state, view, new.top)
  if state.surviving_landmark(bottom) == state.surviving_landmark(top) {
    fail Refusal.same_junction
  }

  id = state.new_id()
  (below, above) = (state.merges_of(bottom), state.merges_of(top))
  state.lanes.insert(id, Frozen.of(Lane(new.name, new.kind, bottom, top, stamp, below, above)))
  for end in [bottom, top] + (below + above).map(merged => merged.into) {
    state.edit_landmark(end, junction => junction.lanes.push(id))
  }

  id
}
