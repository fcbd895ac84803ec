// The service's state, beside all that the model remembers of what was done to it.
import error
import json
import server/saved_state
import ../accounts { Role }
import ../lanes { Heading }
import ../scenes
import ../state { State }
import ../syncs { Receipt, Upload }
import ../twins
import ../versions { View }
import ./devices { Carrier, Device, Sign }
import ./sheets { Sheet, download }

// A door, and what its carrier had when they added it.
pub data Added {
  id: Int,
  by: Carrier?,  // none for a door that a supervisor has moved
  download: Sheet,
  lane: Int,             // on the download
  junctions: List<Int>,  // on that lane, including the carrier's own
  versions: List<Int>,   // the carrier's own since the download, of which the last brought the door
}

pub fn Added.has_seen(self, other: Added) -> Bool {
  version = other.versions[other.versions.size - 1]
  version <= @download.version or @versions.has(version)
}

pub data Merge { into: Int, version: Int, is_across_lanes: Bool }

pub data World {
  state: State,
  devices: List<Device>,
  names_used: Int = 0,
  signs: List<Sign> = [],      // the closures that are in force
  untouched: List<Sign> = [],  // the closings of which nobody who saw them has reopened any part
  doors: List<Added> = [],
  descriptions: List<(View, Text, Int)> = [],  // each with its map and its door
  merged_into: Map<Int, Merge> = Map(),
  moved_in: Map<Int, Int> = Map(),  // the version of each door's last move
  removed: Set<Int> = Set(),

  // For each lane, the ids that someone put in order, the lower one first.
  seen_orders: List<List<(Int, Int)>> = List.filled(7, List<(Int, Int)>()),
  shifted_in: List<Int> = List.filled(7, 0),  // the version of the last verdict that reordered each
  joined: Map<Int, (Int, Bool)> = Map(),  // the lane that each has joined, and whether in reverse
  judged: Set<Int> = Set(),  // the lanes on which two things have been made one
  doubled: Set<Int> = Set(),  // the junctions that have stood on a lane in place of another
  obstacles: Set<Text> = Set(),
  doubts: Int = 0,
  refusals: Int = 0,
  guesses: Int = 0,  // the refusals that were of reopenings
}

// Makes a write as the server would, and expects the rules about stored data to allow it.
pub fn World.write<E>(edit self, role: Role, make_edit: fn(edit State) fails E) {
  var after = copy @state, tx = saved_state.fake_tx("someone", Moment.epoch(), role.rank)
  make_edit(edit after)
  saved_state.run_rules(@state, after, edit tx)
  expect tx.broken_rule is none
  @state = after
}

pub fn merge_upload(edit state: State, member: Str, text: Str) -> Receipt {
  syncs.merge(edit state, member, json.decode<Upload>(text))
}

pub fn try_write(edit state: State, make_edit: fn(edit State) fails error.Error) -> Bool {
  var after = copy state
  make_edit(edit after) catch error.Error { status: 409, .. } { return false }
  state = after
  true
}

pub fn try_same(edit state: State, newer: Int, older: Int) {
  _ = try_write(edit state, it => _ = twins.decide(edit it, newer, :same(twins.SameAs { older })))
}

// Returns a world in which each of these has been synced in turn, and every carrier has the result.
fn world_after(first_syncs: [List<Text>]) -> World {
  var state = State()
  for version, changes in first_syncs {
    _ = merge_upload(edit state, "sofia", scenes.upload("start {version}", version, changes))
  }

  sheet = download(state)
  World { state, devices: List.filled(3, Device { download: sheet, sheet }) }
}

// Three lanes make a triangle. Their ids are 4, 5 and 6, and the entrance's is 1.
fn triangle() -> List<Text> {
  [
    scenes.entrance("foot"),
    scenes.junction("bend"),
    scenes.junction("peak"),
    scenes.lane("lane 0", "foot", "bend"),
    scenes.lane("lane 1", "bend", "peak"),
    scenes.lane("lane 2", "foot", "peak"),
  ]
}

pub fn new_world() -> World { world_after([triangle()]) }

// Adds copies of the triangle's peak and of two of its lanes, some of which run the other way.
pub fn world_with_twins() -> World {
  world_after([
    triangle(),
    [
      scenes.junction("summit"),
      scenes.lane("lane 3", "peak", "foot"),
      scenes.lane("lane 4", "foot", "summit"),
      scenes.lane("lane 5", "summit", "bend"),
      scenes.lane("lane 6", "summit", "foot"),
    ],
  ])
}

// Three copies of one stairway, of which the last runs the other way.
pub fn world_of_one_stairway() -> World {
  world_after([
    [
      scenes.entrance("foot"),
      scenes.junction("peak"),
      scenes.lane("lane 0", "foot", "peak"),
      scenes.lane("lane 1", "foot", "peak"),
      scenes.lane("lane 2", "peak", "foot"),
    ],
  ])
}

pub fn World.new_name(edit self) -> Text {
  @names_used += 1
  "mark {@names_used}"
}

// Returns the lane that this one is today, and the heading on it that's up on this one.
pub fn World.lane_today(self, lane: Int) -> (Int, Heading) {
  (into, is_reversed) = @joined.get(lane) else return (lane, :up)
  (today, heading) = @lane_today(into)
  (today, if (heading is :up) != is_reversed { :up } else { :down })
}

// Returns the lane, and each that it has joined since.
pub fn World.lanes_since(self, lane: Int) -> List<Int> {
  if @joined.get(lane) is some((into, _)) { [lane] + @lanes_since(into) } else { [lane] }
}

pub fn World.last_shift(self, lane: Int) -> Int {
  @lanes_since(lane).map(it => @shifted_in[it]).max() else panic("there's the lane itself")
}

pub fn World.survivor(self, id: Int) -> Int {
  if @merged_into.get(id) is some(merge) { @survivor(merge.into) } else { id }
}

pub fn World.is_on_map(self, id: Int) -> Bool { not @merged_into.has(id) and not @removed.has(id) }

// Whether no supervisor has merged, removed or moved this item since the sheet was downloaded.
pub fn World.is_still_as_on(self, sheet: Sheet, id: Int) -> Bool {
  @is_on_map(id) and (@moved_in.get(id) else 0) <= sheet.version
}

// The thing that an item on the sheet counts as today, if it still counts. That may be a removed
// door, through which orders chain.
pub fn World.counts_as(self, sheet: Sheet, item_id: Int) -> Int? {
  var id = item_id, since = sheet.version
  while (@moved_in.get(id) else 0) <= since {
    merge = @merged_into.get(id) else return id
    if merge.is_across_lanes { break }
    (id, since) = (merge.into, merge.version)
  }

  none
}
