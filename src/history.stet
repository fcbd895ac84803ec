// Why an old description still finds its door: a write only extends the map's history, and a lookup
// reads nothing but the history up to its own version. None of this runs.
import ./addresses { Lookup, original_door }
import ./finding { Found }
import ./landmarks { Gain, Landmark, Naming }
import ./lanes { Spot }
import ./state { State }
import ./versions { Merged, View }
import ./wording { Description, Start }

// A description that found a door on one map finds that door on any map that extends it.
pub fn an_old_description_finds_its_door(before: State, after: State, query: Lookup) -> Bool {
  claim if extends(before, after) { result }

  door = original_door(before, query) catch _ { return true }
  prove if extends(before, after) { addresses.asks_for(after, query, door) } by {
    same_answer(before, after, query, door)
  }

  (original_door(after, query) catch _ { return false }) == door
}

// Whether `after` has all that `before` had, and all that's new in it is dated later.
pub spec fn extends(before: State, after: State) -> Bool {
  after.version >= before.version
    and keeps_syncs(before, after)
    and keeps_rows(before, after, before.version)
}

// Whether the lanes and landmarks are as they were, as far as the versions up to this one know.
pub spec fn keeps_rows(before: State, after: State, version: Int) -> Bool {
  keeps_lanes(before, after, version) and keeps_landmarks(before, after, version)
}

spec fn keeps_syncs(before: State, after: State) -> Bool {
  every version: Int {
    if before.syncs.row(version) is some(was) {
      after.syncs.row(version) is some(now) and identical(now.view, was.view)
    }
  }
}

spec fn keeps_lanes(before: State, after: State, version: Int) -> Bool {
  every id: Int {
    identical(lane_as_of(after, id, version), lane_as_of(before, id, version))
      and if before.lanes.row(id) is some(was) {
        after.lanes.row(id) is some(now) and now.name == was.name
      }
  }
}

spec fn keeps_landmarks(before: State, after: State, version: Int) -> Bool {
  every id: Int {
    identical(names_as_of(after, id, version), names_as_of(before, id, version))
      and identical(gains_as_of(after, id, version), gains_as_of(before, id, version))
      and merged_as_of(after, id, version) == merged_as_of(before, id, version)
      and if before.landmarks.row(id) is some(was) {
        after.landmarks.row(id) is some(now) and has_same_old_lanes(was, now, before)
      }
  }
}

spec fn lane_as_of(state: State, id: Int, version: Int) -> [Spot] {
  if state.lanes.row(id) is some(lane) { lanes.as_of(lane.spots, version) } else { [] }
}

spec fn names_as_of(state: State, id: Int, version: Int) -> [Naming] {
  if state.landmarks.row(id) is some(mark) {
    mark.names.filter(naming => naming.version <= version)
  } else {
    []
  }
}

spec fn gains_as_of(state: State, id: Int, version: Int) -> [Gain] {
  if state.landmarks.row(id) is some(mark) {
    mark.gained.filter(gain => gain.version <= version)
  } else {
    []
  }
}

spec fn merged_as_of(state: State, id: Int, version: Int) -> Merged? {
  if state.landmarks.row(id)?.merged is some(merged) and merged.version <= version {
    merged
  } else {
    none
  }
}

spec fn has_same_old_lanes(was: Landmark, now: Landmark, before: State) -> Bool {
  every lane: Int {
    if before.lanes.row(lane) is not none { now.lanes.has(lane) == was.lanes.has(lane) }
  }
}

spec fn is_within(view: View, version: Int) -> Bool {
  view.version <= version and every own in view.own { own <= version }
}

proof fn same_answer(before: State, after: State, query: Lookup, door: Int) {
  require extends(before, after), addresses.asks_for(before, query, door)
  claim addresses.asks_for(after, query, door)

  spec view = View { version: query.map_version, own: query.earlier_syncs }
  same_meaning(before, after, view, query.description, door)
}

proof fn same_meaning(
  before: State,
  after: State,
  view: View,
  description: Description,
  door: Int,
) {
  require extends(before, after), is_within(view, before.version)
  require finding.means(before, view, description, door)
  claim finding.means(after, view, description, door)

  spec (start, count) = (description.start, description.count)
  prove every way: Found {
    finding.sets_out(after, view, start, way) == finding.sets_out(before, view, start, way)
  } by {
    same_ways(before, after, view, start, way)
  }

  prove every way: Found {
    if finding.is_only_way(before, view, start, way)
        and finding.leads_to(before, view, way, count, door) {
      finding.is_only_way(after, view, start, way)
        and finding.leads_to(after, view, way, count, door)
    }
  } by {
    same_things(before, after, view, way.lane)
  }
}

proof fn same_ways(before: State, after: State, view: View, start: Start, way: Found) {
  require extends(before, after), is_within(view, before.version)
  claim finding.sets_out(after, view, start, way) == finding.sets_out(before, view, start, way)

  same_things(before, after, view, way.lane)
  same_name(before, after, view, way.id)
  same_gains(before, after, view, way.id, way.lane)
}

proof fn same_gains(before: State, after: State, view: View, id: Int, lane: Int) {
  require extends(before, after), is_within(view, before.version)
  claim if before.landmarks.row(id) is some(was)
      and after.landmarks.row(id) is some(now)
      and before.lanes.row(lane) is not none {
    now.may_be_on(lane, view) == was.may_be_on(lane, view)
  }

  prove identical(gains_as_of(after, id, before.version), gains_as_of(before, id, before.version))

  // Both landmarks' gains can be read from the history, which the two maps share.
  if after.landmarks.row(id) is some(now) {
    gain_is_in_history(now.gained, lane, view, before.version)
  }

  if before.landmarks.row(id) is some(was) {
    gain_is_in_history(was.gained, lane, view, before.version)
  }
}

proof fn gain_is_in_history(gains: [Gain], lane: Int, view: View, version: Int) {
  require is_within(view, version)
  claim landmarks.gained_on(gains, view).has(lane)
    == landmarks.gained_on(gains.filter(gain => gain.version <= version), view).has(lane)
}

proof fn same_name(before: State, after: State, view: View, id: Int) {
  require extends(before, after), is_within(view, before.version)
  claim after.landmarks.row(id)?.name_on(view) == before.landmarks.row(id)?.name_on(view)

  prove identical(names_as_of(after, id, before.version), names_as_of(before, id, before.version))
  prove merged_as_of(after, id, before.version) == merged_as_of(before, id, before.version)

  if after.landmarks.row(id) is some(now) { name_is_in_history(now.names, view, before.version) }
  if before.landmarks.row(id) is some(was) { name_is_in_history(was.names, view, before.version) }
}

proof fn name_is_in_history(names: [Naming], view: View, version: Int) {
  require is_within(view, version)
  claim names.last_where(naming => naming.is_on(view))
    == names.filter(naming => naming.version <= version).last_where(naming => naming.is_on(view))
}

proof fn same_things(before: State, after: State, view: View, id: Int) {
  require extends(before, after), is_within(view, before.version)
  claim finding.things_on(after, view, id) == finding.things_on(before, view, id)

  // Both walks can be read from the history, which the two maps share.
  if after.lanes.row(id) is some(now) { walk_is_in_history(now.spots, view, before.version) }
  if before.lanes.row(id) is some(was) { walk_is_in_history(was.spots, view, before.version) }
}

proof fn walk_is_in_history(spots: [Spot], view: View, version: Int) {
  require is_within(view, version)
  claim lanes.shown(spots, view) == lanes.shown(lanes.as_of(spots, version), view)

  if spots.last() is some(last) {
    spec rest = spots[..spots.size - 1]
    walk_is_in_history(rest, view, version)
    spot_is_in_history(last, view, version)
  }
}

proof fn spot_is_in_history(spot: Spot, view: View, version: Int) {
  require is_within(view, version)
  claim lanes.shown([spot], view) == lanes.shown(lanes.as_of([spot], version), view)

  id_is_in_history(spot.became, view, version)
}

proof fn id_is_in_history(became: [Merged], view: View, version: Int) {
  require is_within(view, version)
  claim became.last_where(merged => view.includes(merged.version))
    == became
      .filter(merged => merged.version <= version)
      .last_where(merged => view.includes(merged.version))
}
