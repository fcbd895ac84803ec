// The rule that only a sync lifts a closure, on a lane that it names, and only if its carrier's map
// had that closure. A merge of twins leaves each closure between the same two junctions.
import ../closing { Closure }
import ../lanes { Lane }
import ../state { State }
import ../versions { View }

pub fn are_kept(before: State, after: State) -> Bool {
  sync = if before.syncs.has(after.version) { none } else { after.syncs.get(after.version) }
  after.lanes.all_changes(before.lanes, (id, old_row, new_row) => {
    now = new_row else return false
    if not closes_whole_passages(now) { return false }
    if now.merged is some(joining) {
      is_bare = now.spots.all(spot => spot.closures.is_empty())
      return is_bare
        and (joining.version <= before.version or keeps_ends(before, after, joining.into))
    }

    if has_lost_a_junction(now, before.version) or not newly_joined(before, after, id).is_empty() {
      return keeps_ends(before, after, id)
    }

    seen: View? = if sync is some(record) and record.ids.has(id) { record.view } else { none }
    keeps_closures(old_row, now, before.version, seen)
  })
}

fn newly_joined(before: State, after: State, lane_id: Int) -> List<Int> {
  after.joined_by(lane_id)
    .filter(((_, joining)) => joining.version > before.version)
    .map(it => it.0)
}

fn has_lost_a_junction(lane: Lane, since: Int) -> Bool {
  lane.spots.any(spot => spot.thing.kind is :junction and spot.ended is some(end) and end > since)
}

// Directions stop at doors, so they could enter a passage that was only closed in part.
fn closes_whole_passages(lane: Lane) -> Bool {
  every i in 1..lane.spots.size {
    lane.spots[i].divides_passages() or lane.spots[i].closures == lane.spots[i - 1].closures
  }
}

// Compares each stretch with the one that it was part of in that version.
fn keeps_closures(old_row: Frozen<Lane>?, now: Lane, version: Int, seen: View?) -> Bool {
  was = old_row else return now.spots.all(spot => follows([], spot.closures, version, seen))
  var old_at = -1
  for spot in now.spots {
    if spot.since() <= version { old_at += 1 }
    old_spot = was.spots.get(old_at) else return false
    if not follows(old_spot.closures, spot.closures, version, seen) { return false }
  }

  true
}

// A new closure has to have a new version, or someone who hadn't seen it could lift it.
fn follows(was: [Int], now: [Int], version: Int, seen: View?) -> Bool {
  if now.first_items(was.size) == was { return now[was.size..].all(closure => closure > version) }
  now.all(closure => closure > version or was.has(closure))
    and was.all(closure => (seen is some(view) and view.includes(closure)) or now.has(closure))
}

// Whether the lane's closures, and those of any that has just joined it, run between the junctions
// that they did, and it has no others.
fn keeps_ends(before: State, after: State, id: Int) -> Bool {
  if not after.lanes.has(id) { return false }
  copies = ([id] + newly_joined(before, after, id)).filter_map(it => before.lanes.get(it))
  closures = copies.flat_map(was => closing.closures_of(was)).map(closure => Closure {
    ..closure,
    from: after.surviving_landmark(closure.from),
    to: after.surviving_landmark(closure.to),
  })

  now = after.lane(id)
  var expected = List.filled(now.spots.size, List<Int>())
  for (version, span) in closing.spans_of(now, closures) {
    if span.low == span.high { return false }
    for i in span.low..span.high { expected[i].push_unique(version) }
  }

  every i, spot in now.spots { spot.closures.sorted() == expected[i].sorted() }
}
