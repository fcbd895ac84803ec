// What's asked of a lane's closures before a reopening or a merge, and the limit on them.
import ./finding { Passage }
import ./known_orders
import ./lanes { Closure, Lane }
import ./state { State }
import ./versions { View }

const max_closures = 100

// Returns the ids that the junctions of a passage on that map have today, including its ends.
fn junctions_in(state: State, view: View, passage: Passage) -> Set<Int> {
  walk = state.lane(passage.lane).walk(view, :up).filter(thing => thing.kind is :junction)
  (one, other) = (finding.index_of(walk, passage.from), finding.index_of(walk, passage.to))
  Set.of(walk[min(one, other)..max(one, other) + 1].map(it => state.surviving_landmark(it.id)))
}

// Whether a reopening would lift a closure, while its passage takes in a junction that's only there
// by a guess. That one may really be outside it, with a part that the carrier left closed.
pub fn lifts_on_a_guess(state: State, view: View, meant: Passage, today: Passage) -> Bool {
  lane = state.lane(today.lane)
  if lane.closures.is_empty() { return false }
  junctions = lane.junctions()
  span = lanes.span_between(junctions, today.from, today.to)
  lifts_one = lane.closures.any(it => {
    view.includes(it.version) and lanes.span_between(junctions, it.from, it.to).overlaps(span)
  })

  if not lifts_one { return false }
  had = junctions_in(state, view, meant)
  new = junctions.filter_map((id, at) => if span.low < at < span.high and not had.has(id) {
    at
  } else {
    none
  })

  not new.is_empty() and not known_orders.are_ordered_with_ends(state, today.lane, span, new, view)
}

// For each spot, returns the versions that these closures have on the stretch above it, each once
// and from the oldest on.
pub fn versions_along(lane: Lane, closures: [Closure]) -> List<List<Int>> {
  junctions = lane.junctions()
  spans = closures.map(it => (it.version, lanes.span_between(junctions, it.from, it.to)))
  var along = List.filled(lane.spots.size, List<Int>()), reached = Map<Int, Size>()
  for (version, span) in spans.sorted_by(it => (it.0, it.1.low)) {
    edit end = reached.get_or_insert(version, 0)
    for at in max(end, span.low)..span.high { along[at].push(version) }
    end = max(end, span.high)
  }

  along
}

// Whether a closure runs just from one of these junctions to the other, so that merging them would
// leave nothing of it. Those that one sync made end to end count as one.
pub fn runs_just_between(lane: Lane, one: Int, other: Int) -> Bool {
  (span, along) =
    (lanes.span_between(lane.junctions(), one, other), versions_along(lane, lane.closures))
  outside = (along.get(span.low - 1) else []) + along[span.high]
  along[span.low].any(version => {
    not outside.has(version) and along[span.low..span.high].all(versions => versions.has(version))
  })
}

// Counts a stretch's closures, apart from those that a later one's carrier had seen. So whoever has
// today's map can always close it.
fn count_unseen(state: State, versions: [Int]) -> Int {
  var count = 0, downloaded = 0, synced = Set<Int>()
  for _, version in reverse versions {
    if version <= downloaded or synced.has(version) { continue }
    count += 1
    if state.syncs.read(version, sync => sync.view) is some(had) {
      downloaded = max(downloaded, had.version)
      synced.extend(had.own)
    }
  }

  count
}

// Returns the most closures that count on any one passage of the lane.
fn most_on(state: State, row: Frozen<Lane>?) -> Int {
  lane = row else return 0
  along = versions_along(lane, lane.closures)
  lane.passages().map(span => count_unseen(state, along[span.low])).max() else 0
}

// Older data may have more than the limit, and can keep them.
pub fn is_within_limit(state: State, was: Frozen<Lane>?, now: Frozen<Lane>?) -> Bool {
  lane = now else return true
  Set.of(lane.closures.map(closure => closure.version)).size <= max_closures
    or most_on(state, now) <= max(max_closures, most_on(state, was))
}
