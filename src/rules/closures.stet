// The rule that only a sync lifts a closure, on a lane that it names, and only if its carrier's map
// had that closure. A merge of twins leaves each closure between the same two junctions.
import ../closing
import ../lanes { Closure, Lane }
import ../state { State }
import ../versions { View }

pub fn are_kept(before: State, after: State) -> Bool {
  sync = if before.syncs.has(after.version) { none } else { after.syncs.get(after.version) }
  after.lanes.all_changes(before.lanes, (id, old_row, new_row) => {
    now = new_row else return false
    if not closes_whole_passages(now) { return false }
    if now.merged is some(joining) {
      return now.closures.is_empty()
        and (joining.version <= before.version or keeps_ends(before, after, joining.into))
    }

    if has_merged_junction(now, before.version) or not newly_joined(before, after, id).is_empty() {
      return keeps_ends(before, after, id)
    }

    seen: View? = if sync is some(record) and record.ids.has(id) { record.view } else { none }
    keeps_closures(old_row?.closures else [], now, before.version, seen)
  })
}

fn newly_joined(before: State, after: State, lane_id: Int) -> List<Int> {
  after.joined_by(lane_id)
    .filter(((_, joining)) => joining.version > before.version)
    .map(it => it.0)
}

fn has_merged_junction(lane: Lane, since: Int) -> Bool {
  lane.spots.any(spot => spot.thing.kind is :junction and spot.became.any(it => it.version > since))
}

// Directions stop at doors, so they could enter a passage that was only closed in part.
fn closes_whole_passages(lane: Lane) -> Bool {
  if lane.closures.is_empty() { return true }
  junctions = lane.junctions()
  lane.closures.all(it => it.from != it.to and junctions.has(it.from) and junctions.has(it.to))
}

// A new closure has to have a new version, or someone who hadn't seen it could lift it.
fn keeps_closures(was: [Closure], now: Lane, version: Int, seen: View?) -> Bool {
  if now.closures.first_items(was.size) == was {
    return now.closures[was.size..].all(closure => closure.version > version)
  }

  (view, kept) = (seen else return false, Set.of(now.closures))
  if not was.all(closure => kept.has(closure) or view.includes(closure.version)) { return false }

  // What's left of an old closure is no longer than it was.
  left = now.closures.filter(closure => closure.version <= version)
  (had, has) = (closing.versions_along(now, was), closing.versions_along(now, left))
  every at, versions in has { Set.of(had[at]).has_all(Set.of(versions)) }
}

// Whether the lane's closures, and those of any that has just joined it, run between the junctions
// that they did, and it has no others. One between a merged pair has to be part of a longer one.
fn keeps_ends(before: State, after: State, id: Int) -> Bool {
  now = after.lanes.get(id) else return false
  var expected = Set<Closure>()
  for was in ([id] + newly_joined(before, after, id)).filter_map(it => before.lanes.get(it)) {
    for closure in was.closures {
      (from, to) = (after.surviving_landmark(closure.from), after.surviving_landmark(closure.to))
      if from != to {
        expected.add(Closure { ..closure, from, to })
      } else if closing.runs_just_between(was, closure.from, closure.to) {
        return false
      }
    }
  }

  Set.of(now.closures) == expected
}
