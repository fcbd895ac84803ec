// Keeps a lane's things in their known orders. Two things have one if whoever added or moved the
// later had the other on their map. None is stored, since the lane's spots show what each map had.
import graph
import ./copies { Identity, LaneCopy }
import ./history
import ./lanes { Heading, Joining, Kind, Lane, Span, Spot }
import ./state { State }
import ./versions { Stamp, View }

// For each of a lane's spots, returns the position at which its thing stands today, after any
// shifts and merges. That's none once a supervisor has moved the door, or merged it into another
// lane. On a lane that has joined another, it's where the thing stood at that time. A removed door
// keeps the position at which it last stood.
fn last_positions(state: State, lane_id: Int) -> List<Size?> {
  lane = state.lane(lane_id)
  (spots, end) = (lane.spots, lane.merged?.version)

  // On most lanes, no thing has left a spot. This runs for each change that an old map makes.
  if spots.all(spot => spot.ended == end and not spot.added.is_move) {
    return List.filled_by(spots.size, at => some(Size(at)))
  }

  var latest = Map<Int, Size>()
  for at, spot in spots {
    other = latest.get(spot.id_today())
    if other is not some(i) or recency(spots[i], end) < recency(spot, end) {
      latest[spot.id_today()] = at
    }
  }

  // A door is only merged into an older one, so that one is settled first.
  var standing: List<Size?> = List.filled(spots.size, none)
  for at in latest.values().sorted_by(i => spots[i].thing.id) {
    if spots[at].ended == end {
      standing[at] = at
      continue
    }

    ended = spots[at].ended else panic("a merged lane's spots have all ended")
    door = state.door(spots[at].thing.id)
    if door.is_removed and door.lane == lane_id { standing[at] = at }
    older = latest.get(door.same_as else continue) else continue
    if door.lane == lane_id and spots[older].arrival() < ended { standing[at] = standing[older] }
  }

  // A shift keeps a door's stamp, and a move doesn't. Nothing else is ever moved.
  spots.map(spot => {
    at = latest.get(spot.id_today()) else panic("every thing has a latest spot")
    was_moved = spot.thing.kind is :door(_) and spots[at].added.version != spot.added.version
    if was_moved { none } else { standing[at] }
  })
}

// Returns one of those positions, unless it's a removed door's.
fn if_standing(lane: Lane, at: Size?) -> Size? {
  if lane.spots[try at].ended == lane.merged?.version { at } else { none }
}

// A merged twin's spot has the id of the one that stays, and may be newer than that one's.
fn recency(spot: Spot, end: Int?) -> (Bool, Int) { (spot.ended == end, spot.since()) }

// For each spot of a merged lane, returns the position at which its thing stands on the lane that
// it joined, or last stood.
fn positions_after(state: State, lane_id: Int, joining: Joining) -> List<Size?> {
  (spots, then) = (state.lane(lane_id).spots, View { version: joining.version })
  standing = last_positions(state, joining.into)
  var places = Map<Identity, Size>()
  for at, spot in state.lane(joining.into).spots {
    if standing[at] is some(today) {
      places[copies.identity(spot, mark => mark.id_on(then))] = today
    }
  }

  last_positions(state, lane_id).map(at => {
    places.get(copies.identity(spots[try at], mark => mark.id_on(then)))
  })
}

// Whether a new spot at `at` is above and below the same things as one at `meant` is on the view,
// both there and where those things stand today.
spec fn is_in_order(spots: [Spot], standing: [Size?], view: View, meant: Int, at: Int) -> Bool {
  every i in 0..spots.size {
    if spots[i].is_on(view) {
      (i < at) == (i < meant) and if standing[i] is some(today) { (today < at) == (i < meant) }
    }
  }
}

// Returns the position nearest to `meant` that's in order, if there's one.
fn nearest_in_order(spots: [Spot], standing: [Size?], view: View, meant: Size) -> Size? {
  require standing.size == spots.size, 0 < meant < spots.size
  claim if result is some(at) { is_in_order(spots, standing, view, meant, at) }
  claim every at in 1..spots.size {
    if is_in_order(spots, standing, view, meant, at) {
      result is some(found) and (found - meant).abs() <= (at - meant).abs()
    }
  }

  var lowest = 1, highest = spots.size - 1
  for i, spot in spots {
    invariant 1 <= lowest and highest < spots.size
    invariant every at in 1..spots.size {
      (lowest <= at <= highest) == is_in_order(spots[..i], standing, view, meant, at)
    }

    if not spot.is_on(view) { continue }
    today = standing[i] else i
    if i < meant {
      lowest = max(lowest, max(i, today) + 1)
    } else {
      highest = min(highest, min(i, today))
    }
  }

  if lowest <= highest { meant.clamp(lowest, highest) } else { none }
}

// Whether the view shows nothing past `anchor` as far as `at`, for someone with this heading.
pub spec fn is_next_to(spots: [Spot], view: View, anchor: Int, at: Int, heading: Heading) -> Bool {
  (if heading is :up { anchor <= at } else { at <= anchor }) and every i in 0..spots.size {
    if anchor < i <= at or at <= i < anchor { not spots[i].is_on(view) }
  }
}

// Returns the position of the spot to put a new thing past, for someone with this view who put it
// just past the one at `anchor`. Returns none if merges have left no place for it.
pub fn spot_to_pass(
  state: State,
  lane_id: Int,
  view: View,
  anchor: Size,
  heading: Heading,
) -> Size? {
  lane = state.lane(lane_id)
  if not lane.spots.any(spot => spot.ended is not none and spot.is_on(view)) { return anchor }

  step = if heading is :up { 1 } else { 0 }
  (last, meant) = (last_positions(state, lane_id), anchor + step)
  if nearest_in_order(lane.spots, last, view, meant) is some(at) { return at - step }

  // A removed door's last place is no reason to refuse.
  at = try nearest_in_order(lane.spots, last.map(it => if_standing(lane, it)), view, meant)
  at - step
}

// For a new thing like that, returns its position on each lane that its own has since joined. It's
// the nearest to the anchor that keeps the view's order. Returns none if one of them has no such.
// `anchor` is the spot that `spot_to_pass` gave, and `is_past_removed` says that the door that the
// carrier counted to has since been removed.
pub fn later_places(
  state: State,
  lane_id: Int,
  view: View,
  anchor: Size,
  heading: Heading,
  is_past_removed: Bool,
) -> Map<Int, Size>? {
  var places = Map<Int, Size>(), id = lane_id, is_upward = heading is :up
  lane = state.lane(lane_id)
  if lane.merged is none { return places }

  shown = List.filled_by(lane.spots.size, i => Size(i)).filter(i => lane.spots[i].is_on(view))
  meant = if is_upward { anchor + 1 } else { anchor }
  var (below, above) = (shown.filter(at => at < meant), shown.filter(at => at >= meant))
  while state.lane(id).merged is some(joining) {
    (joined, last) = (state.lane(joining.into), positions_after(state, id, joining))
    after = last.map(at => if_standing(joined, at))
    (below, above) = (below.filter_map(at => after[at]), above.filter_map(at => after[at]))
    here = places.get(id) else meant
    passed = if is_past_removed { nearest_behind(last, here, is_upward) } else { none }
    if joining.is_reversed {
      swap(edit below, edit above)
      is_upward = not is_upward
    }

    (some(floor), some(ceiling)) =
      (below.max(), above.min()) else panic("a lane's ends always stand")
    if floor >= ceiling { return none }
    id = joining.into
    nearest = if is_upward { (passed else floor) + 1 } else { passed else ceiling }
    places[id] = nearest.clamp(floor + 1, ceiling)
  }

  places
}

// A door that was removed before its lane joined another has no position there. So this returns
// that of the last thing that has one, for someone who walks to just below the spot at `here`.
fn nearest_behind(positions: [Size?], here: Size, is_upward: Bool) -> Size? {
  if is_upward {
    positions[..here].filter_map(at => at).last()
  } else {
    positions[here..].filter_map(at => at).first()
  }
}

// The map that someone had when they added or moved a thing, with that thing on it.
pub fn map_behind(state: State, stamp: Stamp) -> View {
  had = state.syncs.get(stamp.version)?.view else View { version: stamp.based_on }
  View { ..had, own: had.own + [stamp.version] }
}

// The positions of the things that are known to be below one and above it, from the bottom up.
data Known { below: List<Size>, above: List<Size> }

// For each copy of a lane, by its id, returns the position that each of its spots' things has on
// that lane. A door that was removed before its copy joined gets a number past those positions.
fn positions_today(state: State, its_copies: [LaneCopy]) -> Map<Int, List<Size?>> {
  var found = Map<Int, List<Size?>>(), spot_count = 0
  for LaneCopy { id, .. } in its_copies {
    lane = state.lane(id)
    var standing = last_positions(state, id)
    if lane.merged is some(joining) {
      older = found.get(joining.into) else panic("a copy comes after the one that it joined")
      for i, after in positions_after(state, id, joining) {
        standing[i] = if standing[i] is some(at) and if_standing(lane, at) is none {
          spot_count + at
        } else if after is some(at) {
          older[at]
        } else {
          none
        }
      }
    }

    spot_count += lane.spots.size
    found[id] = standing
  }

  found
}

// For each position on a lane, those that someone saw below it and above it.
data Seen { lowers: List<List<Size>>, uppers: List<List<Size>> }

// Returns what was seen by whoever put the things at the wanted positions. An order is only known
// from the copy of the lane on which the later thing was put. A sync that's still being merged
// isn't on record, so `syncing` is its map.
fn orders_seen(
  state: State,
  its_copies: [LaneCopy],
  positions: Map<Int, List<Size?>>,
  syncing: View?,
  is_wanted: fn(Size) -> Bool,
) -> Seen {
  size = its_copies.sum(it => state.lane(it.id).spots.size)
  var (lowers, uppers) = (List.filled(size, List<Size>()), List.filled(size, List<Size>()))
  for LaneCopy { id, is_reversed } in its_copies {
    standing = positions.get(id) else panic("each copy has its positions")
    spots = state.lane(id).spots
    counted = List.filled_by(spots.size, i => i).filter(i => standing[i] is not none)
    for placed in counted.filter(i => spots[i].shifted is none and spots[i].joined is none) {
      if not (standing[placed] is some(at) and is_wanted(at)) { continue }
      stamp = spots[placed].added
      view = if syncing is some(own) and stamp.version == state.version {
        own
      } else {
        map_behind(state, stamp)
      }

      for seen in counted.filter(i => spots[i].is_on(view)) {
        (lower, upper) = if (placed < seen) != is_reversed {
          (placed, seen)
        } else {
          (seen, placed)
        }

        (some(low), some(high)) =
          (standing[lower], standing[upper]) else panic("only standing things are counted")
        lowers[high].push(low)
        uppers[low].push(high)
      }
    }
  }

  Seen { lowers, uppers }
}

// Orders chain through a removed door, which is then left out.
fn Seen.known(self, lane: Lane, at: Size) -> Known {
  Known { below: chained(lane, @lowers, at), above: chained(lane, @uppers, at) }
}

fn Seen.orders_with_ends(self, lane: Lane, span: Span, others: Set<Size>) -> Bool {
  [span.low, span.high].all(end => {
    known = @known(lane, end)
    Set.of(known.below + known.above).has_all(others)
  })
}

// Whether the things at these positions each have a known order with both ends of the span, partway
// through a sync that has this view.
pub fn are_ordered_with_ends(
  state: State,
  lane_id: Int,
  span: Span,
  others: Set<Size>,
  view: View,
) -> Bool {
  (lane, its_copies) = (state.lane(lane_id), copies.of_lane(state, lane_id))
  positions = positions_today(state, its_copies)

  // Whoever added one mostly had both ends, and a sync may ask this a thousand times. So the orders
  // that chain through the rest of the lane are only worked out if they're needed.
  direct = orders_seen(
    state,
    its_copies,
    positions,
    view,
    at => at == span.low or at == span.high or others.has(at),
  )
  direct.orders_with_ends(lane, span, others)
    or orders_seen(state, its_copies, positions, view, _ => true)
      .orders_with_ends(lane, span, others)
}

fn chained(lane: Lane, links: [List<Size>], start: Size) -> List<Size> {
  reached = graph.reachable([start], at => links[at]).keys().sorted()
  reached.filter(at => at != start and at < lane.spots.size and lane.spots[at].ended is none)
}

// Returns what's on the wrong side of a thing that stands just below the position `cut`, and the
// thing itself, in the order that they should have.
fn row_at(known: Known, stays: Size, cut: Size) -> List<Size> {
  known.below.filter(at => at >= cut) + [stays] + known.above.filter(at => at < cut)
}

fn count_shifts(known: Known, stays: Size, cut: Size) -> Int {
  row_at(known, stays, cut).size - if cut == stays { 1 } else { 0 }
}

// Whether a merge of one kind of thing may shift another kind.
table may_shift(merged: Kind, other: Kind) -> Bool {
  _        | :junction    => false
  :door(_) | :landmark(_) => false
  _        | _            => true
}

// Returns where the thing should stand, or none if something would have to shift that may not.
fn best_cut(spots: [Spot], known: Known, stays: Size, duplicate: Size) -> Size? {
  kind = spots[stays].thing.kind
  floor = known.below.last_where(at => not may_shift(kind, spots[at].thing.kind))
    else panic("whoever adds a thing has its lane's ends")
  ceiling = known.above.first_where(at => not may_shift(kind, spots[at].thing.kind))
    else panic("whoever adds a thing has its lane's ends")
  if floor > ceiling { return none }

  cuts: List<Size> = List.filled_by(ceiling - floor, i => floor + 1 + i)
  cuts.min_by(cut => (count_shifts(known, stays, cut), cut != stays, (cut - duplicate).abs()))
}

pub type Outcome = done | contradiction | blocked | no_room

// Once a duplicate on this lane has been merged in the current version, shifts things so that the
// one that stays is in its known orders. If that can't be done, it shifts nothing and says why.
//
// No order that held is broken. What's known to be beyond a thing that shifts is known to be beyond
// the one that stays, so it's either there already, or shifts too and keeps its turn.
pub fn put_in_order(edit state: State, lane_id: Int, duplicate: Int, survivor: Int) -> Outcome {
  claim if result is not :done { identical(state, old state) }
  claim state.keeps_doors(old state, except: none)
  claim history.keeps_rows(old state, state, state.version - 1)

  (lane, previous) = (state.lane(lane_id), View { version: state.version - 1 })
  stays = position_of(lane, previous, survivor)
  its_copies = copies.of_lane(state, lane_id)
  seen = orders_seen(state, its_copies, positions_today(state, its_copies), none, _ => true)
  known = seen.known(lane, stays)
  if Set.of(known.below).has_any(Set.of(known.above)) { return :contradiction }
  cut = best_cut(lane.spots, known, stays, position_of(lane, previous, duplicate))
    else return :blocked
  if lane.spots.size + count_shifts(known, stays, cut) > lanes.max_spots { return :no_room }

  for placed, id in row_at(known, stays, cut).map(at => lane.spots[at].id_today()) {
    from = position_of(state.lane(lane_id), previous, id)
    if from != cut + placed { state.shift(lane_id, from, cut + placed) }
  }

  :done
}

// Puts a door that stays in its known orders. Returns false, and shifts nothing, if that can't be
// done.
pub fn settle(edit state: State, duplicate: Int, survivor: Int) -> Bool {
  claim if not result { identical(state, old state) }
  claim state.keeps_doors(old state, except: none)
  claim history.keeps_rows(old state, state, state.version - 1)

  lane_id = state.door(survivor).lane
  state.door(duplicate).lane == lane_id
    and put_in_order(edit state, lane_id, duplicate, survivor) is :done
}

fn position_of(lane: Lane, view: View, id: Int) -> Size {
  lane.position(view, id) else panic("a thing is missing from its lane")
}
