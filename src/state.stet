// The stored map, and the rules that every change to it has to follow.
import server/saved_state { Tx }
import server/store
import ./accounts { Role }
import ./closing
import ./history
import ./landmarks { Landmark, max_lanes }
import ./lanes { Joining, Lane, Thing, max_spots }
import ./rules/closures
import ./rules/doors as door_rules
import ./rules/old_maps
import ./rules/reviews as review_rules
import ./rules/twins as twin_rules
import ./versions { Merged, Stamp, View }
import ./wording { Name, name_key }

// A landmark is found by every name that it has had, since old maps still use them.
pub data LandmarkIndexes { name: store.Index<Text> }

pub LandmarkIndexes is store.Indexes<Int, Landmark> {
  fn add_keys(edit self, _id: Int, landmark: Landmark) {
    claim every key: Text {
      @name.has(key)
        == ((old @name).has(key) or any naming in landmark.names { name_key(naming.name) == key })
    }

    for naming in landmark.names { @name.add(name_key(naming.name)) }
  }
}

pub data LaneIndexes { name: store.Index<Text>, merged_into: store.Index<Int> }

pub LaneIndexes is store.Indexes<Int, Frozen<Lane>> {
  fn add_keys(edit self, _id: Int, lane: Frozen<Lane>) {
    @name.add(name_key(lane.name))
    if lane.merged is some(joining) { @merged_into.add(joining.into) }
  }
}

// `same_as` is set once a supervisor has found the door to be a duplicate of an older one. A merged
// or removed door keeps the lane on which it last stood.
pub data Door { lane: Int, same_as: Int? = none, is_removed: Bool = false }

pub fn Door.is_on_map(self) -> Bool { @same_as is none and not @is_removed }

// A door that waits for a supervisor, with the older doors that it may duplicate.
pub data Review { added_by: Text, others: List<Int> }

// The older things that a supervisor has found a junction, lane or landmark to be different from.
pub data Dismissal { others: List<Int> }

// The record of a sync, which is stored under the version that it made.
pub data Sync {
  member: Text,
  id: Text,               // chosen by the carrier's device
  fingerprint: [u8; 32],  // of the whole upload
  view: View,             // the map that the carrier began from
  ids: List<Int>,         // what each change added or changed
  possible_duplicates: List<Int>,
}

pub data SyncIndexes { sender: store.Index<(Text, Text)> }

pub SyncIndexes is store.Indexes<Int, Sync> {
  fn add_keys(edit self, _version: Int, sync: Sync) { @sender.add_unique((sync.member, sync.id)) }
}

pub type State {
  pub readonly version: Int = 0,
  pub readonly last_id: Int = 0,
  pub landmarks: store.Table<Int, Landmark, store.InMemory, LandmarkIndexes> = store.Table(),
  pub lanes: store.Table<Int, Frozen<Lane>, store.InMemory, LaneIndexes> = store.Table(),
  pub doors: store.Table<Int, Door> = store.Table(),
  pub reviews: store.Table<Int, Review> = store.Table(),
  pub syncs: store.Table<Int, Sync, store.InMemory, SyncIndexes> = store.Table(),
  pub dismissals: store.Table<Int, Dismissal> = store.Table(),
}

pub State is store.Tables

pub const database = saved_state.Database<State>.new()

pub fn State.new() -> State { State {} }

// Starts the next version of the map, and returns its number.
pub fn State.new_version(edit self) -> Int {
  @version += 1
  @version
}

// Ids are short because people read and type them. They aren't secrets.
pub fn State.new_id(edit self) -> Int {
  @last_id += 1
  @last_id
}

pub fn State.current(self) -> View { View { version: @version } }

// The rest take ids that came from the map itself, from which no row is ever removed.

pub fn State.lane(self, id: Int) -> Frozen<Lane> { @lanes.get(id) else panic("a lane is missing") }

pub fn State.edit_lane(edit self, id: Int, change: fn(edit Lane)) {
  if not @lanes.update(id, row => row.edit_value(change)) { panic("a lane is missing") }
}

// Returns the ids of a lane, of the one that it has joined, and so on to the one on today's map.
pub fn State.with_later_lanes(self, id: Int) -> List<Int> {
  var ids: List<Int> = [id]
  while @lane(ids[ids.size - 1]).merged is some(joining) { ids.push(joining.into) }
  ids
}

pub fn State.surviving_lane(self, id: Int) -> Int {
  @with_later_lanes(id).last() else panic("the list begins with the lane")
}

// Returns the lanes that were merged straight into this one.
pub fn State.joined_by(self, lane_id: Int) -> List<(Int, Joining)> {
  @lanes.all_with_key(it => it.merged_into, lane_id).keys().map(id => {
    (id, @lane(id).merged else panic("the index has just merged lanes"))
  })
}

pub fn State.door(self, id: Int) -> Door { @doors.get(id) else panic("a door is missing") }

pub spec fn State.is_on_lane(self, door: Int, lane_id: Int) -> Bool {
  @lanes.row(lane_id) is some(lane) and lanes.has_door(lane.spots, door, @version)
}

// Whether the door is on today's map, on the lane that its record names.
pub spec fn State.stands(self, id: Int) -> Bool {
  @doors.row(id) is some(door) and door.is_on_map() and @is_on_lane(id, door.lane)
}

// Whether every door stands, was removed, or was merged into an older one.
pub spec fn State.has_every_door(self) -> Bool {
  every id: Int {
    if @doors.row(id) is some(door) {
      if door.same_as is some(older) {
        0 <= older < id and @doors.row(older) is not none
      } else {
        door.is_removed or @stands(id)
      }
    }
  }
}

pub proof fn a_new_map_has_every_door() { claim State {}.has_every_door() }

// Whether every door but that one is still on each lane that it was on, with the same record.
pub spec fn State.keeps_doors(self, before: State, except: Int?) -> Bool {
  identical(@doors, before.doors) and @version == before.version and every id: Int, lane: Int {
    if id != except and before.is_on_lane(id, lane) { @is_on_lane(id, lane) }
  }
}

// Whether no door has been removed since `before`, which `has_every_door` alone would allow.
pub spec fn State.removes_no_door(self, before: State) -> Bool {
  every id: Int {
    if @doors.row(id)?.is_removed == true { before.doors.row(id)?.is_removed == true }
  }
}

// The door itself, or the last of those that it has been merged into.
pub spec fn State.survivor(self, id: Int) -> Int {
  decreases id

  if @doors.row(id)?.same_as is some(older) and 0 <= older < id { @survivor(older) } else { id }
}

// Follows merges to the door that stayed, which may since have been removed. Each leads to an older
// door, so this ends.
pub fn State.surviving_door(self, id: Int) -> Int {
  claim @doors.row(result) is some(door) and door.same_as is none
  claim if @has_every_door() {
    result == @survivor(id) and (@stands(result) or @doors.row(result)?.is_removed == true)
  }

  var survivor = id
  while @door(survivor).same_as is some(older) {
    invariant if @has_every_door() { @survivor(survivor) == @survivor(id) }

    survivor = older
  }

  survivor
}

// Whether this is the id of a removed door, or of one that was merged into it.
pub fn State.leads_to_removed_door(self, id: Int) -> Bool {
  @doors.has(id) and @door(@surviving_door(id)).is_removed
}

// Ends a door's spot in the version that the caller has just started.
pub fn State.take_off_map(edit self, door: Int) {
  claim history.keeps_rows(old self, self, @version - 1)
  claim @keeps_doors(old self, except: door)

  (previous, version) = (View { version: @version - 1 }, @version)
  @edit_lane(@door(door).lane, lane => {
    position = lane.position(previous, door) else panic("a door is missing from its lane")
    lane.end_spot(position, version)
  })
}

// Shifts a thing along a lane, in the version that the caller has just started.
pub fn State.shift(edit self, lane_id: Int, from: Size, to: Size) {
  claim history.keeps_rows(old self, self, @version - 1)
  claim @keeps_doors(old self, except: none)

  version = @version
  @edit_lane(lane_id, lane => lane.shift(from, to, version))
}

// Has a lane take in a thing from one that joined it, just below the spot at `to`.
pub fn State.take_in(edit self, joining: Joining, to: Size, thing: Thing, added: Stamp) {
  require joining.version <= @version

  claim every past: Int {
    if past < max(added.version, joining.version) { history.keeps_rows(old self, self, past) }
  }

  claim @keeps_doors(old self, except: none)
  claim if thing.kind is :door(_)
      and added.version <= @version
      and @lanes.row(joining.into)?.merged is none {
    @is_on_lane(thing.id, joining.into)
  }

  @edit_lane(joining.into, lane => lane.take_in(to, thing, added, joining.version))
}

// Ends the spot of a junction or landmark, in the version that the caller has just started.
pub fn State.take_mark_off(edit self, lane_id: Int, at: Size) {
  claim history.keeps_rows(old self, self, @version - 1)
  claim @keeps_doors(old self, except: none)

  version = @version
  @edit_lane(lane_id, lane => {
    if lane.spots[at].thing.kind is :door(_) { panic("a door leaves with its record") }
    lane.end_spot(at, version)
  })
}

pub fn State.landmark(self, id: Int) -> Landmark {
  @landmarks.get(id) else panic("a landmark is missing")
}

// Returns the merges that lead from a landmark or junction to the one that's on today's map.
pub fn State.merges_of(self, landmark_id: Int) -> List<Merged> {
  var merges = List<Merged>(), id = landmark_id
  while @landmark(id).merged is some(merged) {
    merges.push(merged)
    id = merged.into
  }

  merges
}

pub fn State.surviving_landmark(self, id: Int) -> Int { @merges_of(id).last()?.into else id }

pub fn State.lanes_today(self, mark: Landmark) -> List<Int> {
  mark.lanes_on(@current()).filter(id => @lanes.get(id)?.merged is none)
}

pub fn State.name_of(self, landmark_id: Int) -> Name {
  @landmark(landmark_id).name_on(@current()) else panic("a landmark has no name")
}

pub fn State.edit_landmark(edit self, id: Int, change: fn(edit Landmark)) {
  if not @landmarks.update(id, change) { panic("a landmark is missing") }
}

pub State is saved_state.Stored {
  keeps_members = true

  fn rules(before: State, after: State, edit tx: Tx) {
    // A new table won't compile until it's listed here.
    State { version, last_id, landmarks, lanes, doors, reviews, syncs, dismissals: _ } = after

    counts_up = version >= before.version and last_id >= before.last_id
    kept_counts_up = tx.keeps_rule("no version or id is used twice", counts_up)
    proved require kept_counts_up

    tx.guard_rule("old versions of the map never change", old_maps.are_kept(before, after))

    // history.stet proves that this keeps every old description true.
    if not tx.skips_proof {
      proved require history.extends(before, after)
    }

    syncs_are_fixed = syncs.all_old_rows(before.syncs, _ => false)
    kept_syncs_are_fixed = tx.keeps_rule("a sync's record never changes", syncs_are_fixed)
    proved require kept_syncs_are_fixed

    tx.guard_rule("each door is where its record says", door_rules.are_in_place(before, after))
    if not tx.skips_proof {
      proved require if before.has_every_door() { after.has_every_door() }
    }

    tx.guard_rule("nobody lifts a closure that they hadn't seen", closures.are_kept(before, after))

    tx.guard_rule(
      "a new door with candidates gets a review",
      review_rules.are_opened(before, after),
    )
    tx.guard_rule(
      "a review's door is on the map",
      review_rules.are_of_standing_doors(before, after),
    )

    only_adds = doors.all_old_rows(before.doors, _ => false)
      and reviews.all_old_rows(before.reviews, _ => false)

    is_allowed = only_adds or tx.role >= Role.supervisor.rank
    kept_is_allowed =
      tx.keeps_rule("only a supervisor merges or removes a door, or closes a review", is_allowed)
    proved require kept_is_allowed

    // A move along one lane leaves the door's record as it was, so that rule doesn't see it.
    tx.guard_rule(
      "only a supervisor moves a door",
      tx.role >= Role.supervisor.rank or door_rules.are_left_standing(before, after),
    )

    tx.guard_rule(
      "only a supervisor decides on twins",
      tx.role >= Role.supervisor.rank or twin_rules.are_left_undecided(before, after),
    )

    tx.guard_rule(
      "a merged twin leaves the map, and leads to an older one",
      twin_rules.leave_the_map(before, after),
    )

    // These keep the whole map small enough to download, and each row small enough to edit.
    tx.guard_rule(
      "the map's size",
      last_id <= 200_000,
      message: "The map can have at most 200,000 lanes, junctions, landmarks and doors.",
    )

    tx.guard_rule(
      "a lane's size",
      lanes.all_new_values(before.lanes, lane => lane.spots.size, size => size <= max_spots),
      message: "A lane can have at most 1,000 junctions, landmarks and doors.",
    )

    tx.guard_rule(
      "a landmark's size",
      landmarks.all_changes(before.landmarks, (_, _, now) => {
        now is not some(mark)
          or (mark.names.size <= 200 and after.lanes_today(mark).size <= max_lanes)
      }),
      message: "A landmark or junction can have at most 200 names, and be on at most 200 lanes.",
    )

    tx.guard_rule(
      "a passage's closures",
      lanes.all_changes(before.lanes, (_, was, now) => closing.is_within_limit(after, was, now)),
      message: "That passage has 100 closures that this map lacks. Download the map, or leave that change out.",
    )
  }
}
