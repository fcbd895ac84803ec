// These tests break each rule in `State.rules` on purpose. The routes don't, so nothing else would
// notice if one were weakened.
import ./lanes { Thing }
import ./versions { Stamp }

fn stamp(version: Int) -> Stamp { Stamp { version, member: "ana", based_on: 0 } }

fn add_door(edit state: State, version: Int) {
  door = Thing { id: state.new_id(), kind: :door(:left) }
  state.edit_lane(3, lane => lane.add_past(0, :up, door, stamp(version)))
  state.doors.insert(door.id, Door { lane: 3 })
}

fn add_lane(edit state: State, version: Int) {
  id = state.new_id()
  state.lanes.insert(id, Frozen.of(Lane("Escada Azul", :stairway, 1, 2, stamp(version))))
  for end in [1, 2] {
    state.edit_landmark(end, junction => junction.lanes.push(id))
  }
}

fn record_sync(edit state: State, view: View, ids: [Int]) {
  sync = Sync {
    member: "ana",
    id: "{state.version}",
    fingerprint: [0; 32],
    view,
    ids,
    possible_duplicates: [],
  }

  state.syncs.insert(state.version, sync)
}

// Version 1, in which lane 3 joins junctions 1 and 2, and has door 5 and then door 4.
// Door 5 is in review.
fn first_map() -> State {
  var state = State { version: 1, last_id: 3 }
  for id in [1, 2] {
    state.landmarks.insert(id, Landmark {
      ..Landmark("corner {id}", 1, is_junction: true),
      lanes: [3],
    })
  }

  state.lanes.insert(3, Frozen.of(Lane("Beco do Sol", :lane, 1, 2, stamp(1))))
  for _ in 0..2 { add_door(edit state, 1) }
  state.reviews.insert(5, Review { added_by: "ana", others: [4] })
  record_sync(edit state, View { version: 0 }, ids: [])
  state
}

// Returns the first rule that someone in this role breaks by making the edit as the next version.
fn rule_broken_by(before: State, role: Role, make_edit: fn(edit State)) -> Text? {
  var after = copy before, tx = saved_state.fake_tx("ana", Moment.epoch(), role.rank)
  _ = after.new_version()
  make_edit(edit after)
  saved_state.run_rules(before, after, edit tx)
  tx.broken_rule.map(rule => "{rule}")
}

// Whether the rules let someone in this role make the edit as version 2.
fn is_allowed(role: Role, make_edit: fn(edit State)) -> Bool {
  rule_broken_by(first_map(), role, make_edit) is none
}

// Takes door 5 off the map in that version, as a duplicate of the other.
fn mark_as_duplicate(edit state: State, version: Int, other: Int = 4) {
  state.edit_lane(3, lane => lane.end_spot(1, version))
  state.doors.put(5, Door { lane: 3, same_as: other })
  state.reviews.remove(5)
}

test "no version or id is used twice" {
  expect not is_allowed(:supervisor, state => state.version = 0)
  expect not is_allowed(:supervisor, state => state.last_id = 3)
}

test "not even a supervisor changes the past" {
  for version in [1, 2] {
    is_new = version == 2
    expect is_allowed(:supervisor, state => add_door(edit state, version)) == is_new
    expect is_allowed(:supervisor, state => mark_as_duplicate(edit state, version)) == is_new
    expect is_allowed(:supervisor, state => state.edit_landmark(1, it => it.rename("x", version)))
      == is_new
  }

  expect not is_allowed(:supervisor, state => state.lanes.remove(3))
  expect not is_allowed(:supervisor, state => state.landmarks.remove(1))
  expect not is_allowed(:supervisor, state => state.syncs.remove(1))
}

test "a landmark keeps its kind and its lanes, and only gains lanes that are new" {
  expect not is_allowed(:supervisor, state => state.edit_landmark(1, it => it.is_junction = false))
  expect not is_allowed(:supervisor, state => state.edit_landmark(1, it => it.lanes.clear()))
  expect not is_allowed(:supervisor, state => state.edit_landmark(1, it => it.lanes.push(3)))
  expect is_allowed(:carrier, state => add_lane(edit state, 2))
  expect not is_allowed(
    :supervisor,
    state => state.edit_landmark(1, it => it.gain([9], version: 1)),
  )
}

test "nothing new is dated back to an old map" {
  version = each(1, 2)
  well = Landmark("the well", version, is_junction: true)
  expect is_allowed(:carrier, state => state.landmarks.insert(state.new_id(), well))
    == (version == 2)
  expect is_allowed(:carrier, state => add_lane(edit state, version)) == (version == 2)
}

test "a lane keeps its name, and each thing keeps who added it" {
  (name, member) = (each("Beco do Sol", "Rua Alta"), each("ana", "bia"))
  var lane = Lane(name, :lane, 1, 2, stamp(1))
  for id in [4, 5] {
    lane.add_past(0, :up, Thing { id, kind: :door(:left) }, Stamp { ..stamp(1), member })
  }

  expect is_allowed(:supervisor, state => state.lanes.put(3, Frozen.of(lane)))
    == (name == "Beco do Sol" and member == "ana")
}

test "only a supervisor merges a door or closes a review" {
  role = each(Role.all)
  expect is_allowed(role, state => state.reviews.remove(5)) == (role is :supervisor)
  expect is_allowed(role, state => mark_as_duplicate(edit state, 2)) == (role is :supervisor)
}

test "only a supervisor dismisses a twin" {
  role = each(Role.all)
  expect is_allowed(role, state => state.dismissals.insert(2, Dismissal { others: [1] }))
    == (role is :supervisor)
}

const door_rule = "each door is where its record says"

fn misplaces_a_door(make_edit: fn(edit State)) -> Bool {
  rule_broken_by(first_map(), :supervisor, make_edit) == door_rule
}

fn put_door_on(edit state: State, lane_id: Int, id: Int, version: Int = 2) {
  door = Thing { id, kind: :door(:left) }
  state.edit_lane(lane_id, lane => lane.add_past(0, :up, door, stamp(version)))
}

test "a door has a record and a place, or neither" {
  expect misplaces_a_door(state => state.doors.insert(state.new_id(), Door { lane: 3 }))
  expect misplaces_a_door(state => put_door_on(edit state, 3, state.new_id()))
  expect misplaces_a_door(state => put_door_on(edit state, 3, 5))
  expect misplaces_a_door(state => add_door(edit state, 3))
  expect misplaces_a_door(state => state.doors.remove(4))
  expect misplaces_a_door(state => state.edit_lane(3, lane => lane.end_spot(1, each(2, 3))))
}

test "a door that moves leaves its old lane, reaches its new one, and has its record changed" {
  (leaves, arrives, is_recorded) = (each(false, true), each(false, true), each(false, true))
  broken = rule_broken_by(first_map(), :supervisor, state => {
    add_lane(edit state, 2)
    if leaves { state.take_off_map(5) }
    if arrives { put_door_on(edit state, 6, 5) }
    if is_recorded { state.doors.put(5, Door { lane: 6 }) }
  })

  expect broken == if leaves == arrives and arrives == is_recorded { none } else { some(door_rule) }
}

test "only a supervisor moves a door, even along its own lane" {
  role = each(Role.all)
  is_moved = is_allowed(role, state => {
    state.take_off_map(4)
    put_door_on(edit state, 3, 4)
  })

  expect is_moved == (role is :supervisor)
}

test "only a supervisor shifts a door, and only in the new version" {
  (role, version) = (each(Role.all), each(1, 2, 3))
  expect is_allowed(role, state => state.edit_lane(3, lane => lane.shift(1, 3, version)))
    == (role is :supervisor and version == 2)
}

test "a merged door leaves the map, and leads to an older door" {
  expect misplaces_a_door(state => state.doors.put(5, Door { lane: 3, same_as: 4 }))
  expect misplaces_a_door(state => mark_as_duplicate(edit state, 2, other: each(1, 5, 9)))
  expect misplaces_a_door(state => {
    add_door(edit state, 2)
    state.take_off_map(5)
    state.doors.put(5, Door { lane: 3, same_as: 6 })
  })
}

test "a merge is never undone" {
  var merged = first_map()
  mark_as_duplicate(edit merged, merged.new_version())
  broken = rule_broken_by(merged, :supervisor, state => {
    put_door_on(edit state, 3, 5, version: 3)
    state.doors.put(5, Door { lane: 3 })
  })

  expect broken == door_rule
}

fn remove_door(edit state: State, id: Int) {
  state.take_off_map(id)
  state.doors.put(id, Door { lane: 3, is_removed: true })
}

test "only a supervisor removes a door" {
  role = each(Role.all)
  expect is_allowed(role, state => remove_door(edit state, 4)) == (role is :supervisor)
}

test "a removed door leaves the map and its review, and takes no other door with it" {
  expect misplaces_a_door(state => state.doors.put(4, Door { lane: 3, is_removed: true }))
  expect misplaces_a_door(state => {
    remove_door(edit state, 4)
    state.take_off_map(5)
  })

  expect rule_broken_by(first_map(), :supervisor, state => remove_door(edit state, 5))
    == "a review's door is on the map"
}

test "a removal is never undone, and no door is merged into a removed one" {
  var removed = first_map()
  _ = removed.new_version()
  remove_door(edit removed, 4)
  expect rule_broken_by(removed, :supervisor, state => mark_as_duplicate(edit state, 3))
    == door_rule

  broken = rule_broken_by(removed, :supervisor, state => {
    put_door_on(edit state, 3, 4, version: 3)
    if each(false, true) { state.doors.put(4, Door { lane: 3 }) }
  })

  expect broken == door_rule
}

const closure_rule = "nobody lifts a closure that they hadn't seen"

// Version 2, which closed lane 3.
fn closed_map() -> State {
  var state = first_map()
  _ = state.new_version()
  state.edit_lane(3, lane => lane.close(1, 2, 2, View { version: 1 }))
  record_sync(edit state, View { version: 1 }, ids: [3])
  state
}

test "a closure is only lifted by a sync that names its lane, and whose carrier had seen it" {
  (is_sync, names_lane) = (each(false, true), each(false, true))
  view = each(View { version: 1 }, View { version: 2 }, View { version: 1, own: [2] })
  broken = rule_broken_by(closed_map(), :supervisor, state => {
    state.edit_lane(3, lane => lane.reopen(1, 2, View { version: 2 }))
    if is_sync {
      record_sync(edit state, view, ids: [if names_lane { 3 } else { 4 }])
    }
  })

  is_fair = is_sync and names_lane and view != View { version: 1 }
  expect broken == if is_fair { none } else { some(closure_rule) }
}

test "a split leaves both halves closed" {
  open_end: Int? = each(none, some(1), some(2))
  broken = rule_broken_by(closed_map(), :carrier, state => {
    fork = Thing { id: state.new_id(), kind: :junction }
    state.edit_lane(3, lane => {
      lane.add_past(0, :up, fork, stamp(3))
      if open_end is some(end) { lane.reopen(end, fork.id, View { version: 2 }) }
    })
  })

  expect broken == if open_end is none { none } else { some(closure_rule) }
}

test "a closure covers whole passages, and isn't dated back" {
  (from, version) = (each(1, 5), each(1, 3))  // 5 is a door
  broken = rule_broken_by(
    closed_map(),
    :carrier,
    state => state.edit_lane(3, lane => lane.close(from, 2, version, View { version: 1 })),
  )
  expect broken == if from == 1 and version == 3 { none } else { some(closure_rule) }
}

test "a new door has a review of just its candidates, or none if it has none" {
  // Doors 5 and 4 came in version 1, so only a carrier who started from version 0 hadn't seen them.
  (member, based_on) = (each("ana", "bia"), each(0, 1))
  others: List<Int>? = each(none, some([]), some([5]), some([5, 4]))
  broken = rule_broken_by(first_map(), :carrier, state => {
    door = Thing { id: state.new_id(), kind: :door(:left) }
    state.edit_lane(3, lane => lane.add_past(0, :up, door, Stamp { version: 2, member, based_on }))
    state.doors.insert(door.id, Door { lane: 3 })
    if each(false, true) {
      record_sync(edit state, View { version: based_on }, ids: [door.id])
    }

    if others is some(ids) {
      state.reviews.insert(door.id, Review { added_by: member, others: ids })
    }
  })

  is_right = if member == "bia" and based_on == 0 { others == some([5, 4]) } else { others is none }
  expect broken == if is_right { none } else { some("a new door with candidates gets a review") }
}

test "a review is of a door that's on the map" {
  id = each(5, 9)
  broken = rule_broken_by(first_map(), :supervisor, state => {
    mark_as_duplicate(edit state, 2)
    state.reviews.insert(id, Review { added_by: "ana", others: [4] })
  })

  expect broken == "a review's door is on the map"
}

test "each limit allows its own size and no more" {
  extra = each(0, 1)
  fits = extra == 0
  expect is_allowed(:carrier, state => state.last_id = 200_000 + extra) == fits
  expect is_allowed(:carrier, state => for _ in 4..1_000 + extra { add_door(edit state, 2) })
    == fits
  expect is_allowed(:carrier, state => for _ in 1..200 + extra { add_lane(edit state, 2) }) == fits
  expect is_allowed(
    :carrier,
    state => state.edit_landmark(1, it => for _ in 1..200 + extra { it.rename("x", 2) }),
  ) == fits
  expect is_allowed(:carrier, state => state.edit_lane(3, lane => {
    for n in 0..100 + extra { lane.close(1, 2, 2 + n, View { version: 1 }) }
  })) == fits
}

const twin_rule = "a merged twin leaves the map, and leads to an older one"

// Version 2, in which lane 3 has landmarks 7 and 6 below its doors.
fn map_with_two_bars() -> State {
  var state = first_map()
  version = state.new_version()
  for _ in 0..2 {
    bar = Thing { id: state.new_id(), kind: :landmark(:left) }
    state.edit_lane(3, lane => lane.add_past(0, :up, bar, stamp(version)))
    state.landmarks.insert(bar.id, Landmark {
      ..Landmark("the bar", version, is_junction: false),
      lanes: [3],
    })
  }

  state
}

test "only a supervisor merges a twin, in the new version and into an older one of its type" {
  (role, version, into, leaves) =
    (each(Role.all), each(2, 3, 4), each(6, 7, 1, 4), each(false, true))
  broken = rule_broken_by(map_with_two_bars(), role, state => {
    if leaves { state.edit_lane(3, lane => lane.end_spot(1, 3)) }
    state.edit_landmark(7, it => it.merge(Merged { into, version }))
  })

  expect (broken is none) == (role is :supervisor and version == 3 and into == 6 and leaves)
  if role is :supervisor and version > 2 { expect broken is none or broken == twin_rule }
}

test "a twin's merge is never undone, and gives no id to an old map" {
  var merged = map_with_two_bars()
  merged.edit_landmark(7, it => it.merge(Merged { into: 6, version: 2 }))
  old_rule = "old versions of the map never change"
  expect rule_broken_by(
    merged,
    :supervisor,
    state => state.edit_landmark(7, it => it.merged = none),
  ) == old_rule
  expect rule_broken_by(merged, :supervisor, state => {
    state.edit_lane(3, lane => lane.relabel(7, Merged { into: 6, version: 2 }))
  }) == old_rule
}

// Version 3, which split the closed lane at 6 and then 7. It reads 1 7 6 5 4 2.
fn closed_map_with_two_wells() -> State {
  var state = closed_map()
  version = state.new_version()
  for _ in 0..2 {
    well = Thing { id: state.new_id(), kind: :junction }
    state.edit_lane(3, lane => lane.add_past(0, :up, well, stamp(version)))
    state.landmarks.insert(well.id, Landmark {
      ..Landmark("the well", version, is_junction: true),
      lanes: [3],
    })
  }

  state
}

fn merge_wells(edit state: State) {
  merged = Merged { into: 6, version: 4 }
  state.edit_landmark(7, it => it.merge(merged))
  state.edit_lane(3, lane => {
    lane.end_spot(1, 4)
    lane.relabel(7, merged)
  })
}

test "what's left of a closure is no longer than it was" {
  var before = closed_map_with_two_wells()
  before.edit_lane(3, lane => lane.reopen(1, 7, View { version: 3 }))
  from = each(1, 6)
  broken = rule_broken_by(before, :carrier, state => {
    state.edit_lane(3, lane => {
      lane.reopen(1, 2, View { version: 3 })
      lane.close(from, 2, 2, View { version: 3 })
    })

    record_sync(edit state, View { version: 3 }, ids: [3])
  })

  expect broken == if from == 6 { none } else { some(closure_rule) }
}

test "a merge of junctions only drops a closure between them if that's part of a longer one" {
  var before = closed_map_with_two_wells()
  goes_further = each(false, true)
  before.edit_lane(3, lane => {
    lane.close(7, 6, 3, View { version: 2 })
    if goes_further { lane.close(6, 2, 3, View { version: 2 }) }
  })

  expect rule_broken_by(before, :supervisor, merge_wells)
    == if goes_further { none } else { some(closure_rule) }
}

test "a merge of junctions leaves a closure between the same two, and closes nothing else" {
  var before = closed_map_with_two_wells()
  version = before.version
  before.edit_lane(3, lane => lane.reopen(1, 7, View { version }))
  (opens_above, closes_below) = (each(false, true), each(false, true))
  broken = rule_broken_by(before, :supervisor, state => {
    merge_wells(edit state)
    state.edit_lane(3, lane => {
      if opens_above { lane.reopen(6, 2, View { version }) }
      if closes_below { lane.close(1, 6, each(2, 4), View { version: 0 }) }
    })
  })

  expect broken == if opens_above or closes_below { some(closure_rule) } else { none }
}

test "a merged lane is left empty, and its closures go to the one that stays" {
  var before = first_map()
  add_lane(edit before, before.new_version())
  before.edit_lane(6, lane => lane.close(1, 2, 2, View { version: 1 }))
  (role, is_emptied, is_carried) = (each(Role.all), each(false, true), each(false, true))
  broken = rule_broken_by(before, role, state => {
    state.edit_lane(6, lane => {
      if is_emptied {
        for at in 0..2 { lane.end_spot(at, 3) }
      }

      lane.merge(Joining { into: 3, version: 3, is_reversed: false })
    })

    if is_carried {
      state.edit_lane(3, lane => lane.close(1, 2, 2, View { version: 1 }))
    }
  })

  expect (broken is none) == (role is :supervisor and is_emptied and is_carried)
}
