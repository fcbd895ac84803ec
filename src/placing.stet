// Finds the place for what's added or moved from an old map. It has to be above and below the same
// things as on that map, both there and today.
import ./lanes { Heading, Spot }
import ./state { State }
import ./versions { View }
import ./whereabouts

// Whether a new spot at `at` is above and below the same things as one at `meant` is on the view,
// both there and where those things stand today.
spec fn is_in_order(spots: [Spot], standing: [Size?], view: View, meant: Int, at: Int) -> Bool {
  every i in 0..spots.size {
    if spots[i].is_on(view) {
      (i < at) == (i < meant) and if standing[i] is some(today) { (today < at) == (i < meant) }
    }
  }
}

// Returns the position nearest to `meant` that's in order, if there's one.
fn nearest_in_order(spots: [Spot], standing: [Size?], view: View, meant: Size) -> Size? {
  require standing.size == spots.size, 0 < meant < spots.size
  claim if result is some(at) { is_in_order(spots, standing, view, meant, at) }
  claim every at in 1..spots.size {
    if is_in_order(spots, standing, view, meant, at) {
      result is some(found) and (found - meant).abs() <= (at - meant).abs()
    }
  }

  var lowest = 1, highest = spots.size - 1
  for i, spot in spots {
    invariant 1 <= lowest and highest < spots.size
    invariant every at in 1..spots.size {
      (lowest <= at <= highest) == is_in_order(spots[..i], standing, view, meant, at)
    }

    if not spot.is_on(view) { continue }
    today = standing[i] else i
    if i < meant {
      lowest = max(lowest, max(i, today) + 1)
    } else {
      highest = min(highest, min(i, today))
    }
  }

  if lowest <= highest { meant.clamp(lowest, highest) } else { none }
}

// Whether the view shows nothing past `anchor` as far as `at`, for someone with this heading.
pub spec fn is_next_to(spots: [Spot], view: View, anchor: Int, at: Int, heading: Heading) -> Bool {
  (if heading is :up { anchor <= at } else { at <= anchor }) and every i in 0..spots.size {
    if anchor < i <= at or at <= i < anchor { not spots[i].is_on(view) }
  }
}

// Returns the position of the spot to put a new thing past, for someone with this view who put it
// just past the one at `anchor`. Returns none if merges have left no place for it.
pub fn spot_to_pass(
  state: State,
  lane_id: Int,
  view: View,
  anchor: Size,
  heading: Heading,
) -> Size? {
  lane = state.lane(lane_id)
  if not lane.spots.any(spot => spot.ended is not none and spot.is_on(view)) { return anchor }

  step = if heading is :up { 1 } else { 0 }
  (last, meant) = (whereabouts.last_positions(state, lane_id), anchor + step)
  if nearest_in_order(lane.spots, last, view, meant) is some(at) { return at - step }

  // A removed door's last place is no reason to refuse.
  at = try nearest_in_order(
    lane.spots,
    last.map(it => whereabouts.if_standing(lane, it)),
    view,
    meant,
  )
  at - step
}

// For a new thing like that, returns its position on each lane that its own has since joined. It's
// the nearest to the anchor that keeps the view's order. Returns none if one of them has no such.
// `anchor` is the spot that `spot_to_pass` gave, and `is_past_removed` says that the door that the
// carrier counted to has since been removed.
pub fn later_places(
  state: State,
  lane_id: Int,
  view: View,
  anchor: Size,
  heading: Heading,
  is_past_removed: Bool,
) -> Map<Int, Size>? {
  var places = Map<Int, Size>(), id = lane_id, is_upward = heading is :up
  lane = state.lane(lane_id)
  if lane.merged is none { return places }

  shown = List.filled_by(lane.spots.size, i => Size(i)).filter(i => lane.spots[i].is_on(view))
  meant = if is_upward { anchor + 1 } else { anchor }
  var (below, above) = (shown.filter(at => at < meant), shown.filter(at => at >= meant))
  while state.lane(id).merged is some(joining) {
    (joined, last) = (state.lane(joining.into), whereabouts.positions_after(state, id, joining))
    after = last.map(at => whereabouts.if_standing(joined, at))
    (below, above) = (below.filter_map(at => after[at]), above.filter_map(at => after[at]))
    here = places.get(id) else meant
    passed = if is_past_removed { nearest_behind(last, here, is_upward) } else { none }
    if joining.is_reversed {
      swap(edit below, edit above)
      is_upward = not is_upward
    }

    (some(floor), some(ceiling)) =
      (below.max(), above.min()) else panic("a lane's ends always stand")
    if floor >= ceiling { return none }
    id = joining.into
    nearest = if is_upward { (passed else floor) + 1 } else { passed else ceiling }
    places[id] = nearest.clamp(floor + 1, ceiling)
  }

  places
}

// A door that was removed before its lane joined another has no position there. So this returns
// that of the last thing that has one, for someone who walks to just below the spot at `here`.
fn nearest_behind(positions: [Size?], here: Size, is_upward: Bool) -> Size? {
  if is_upward {
    positions[..here].filter_map(at => at).last()
  } else {
    positions[here..].filter_map(at => at).first()
  }
}
