// Finds the place for what's added or moved from an old map. It has to be above and below the same
// things as on that map, both there and today.
import ./finding { Found }
import ./lanes { Heading, Spot }
import ./state { State }
import ./versions { View }
import ./whereabouts { Whereabouts }

// Whether a new spot at `at` is above and below the same things as one at `meant` is on the view,
// both there and at the positions that `standing` gives those things today.
spec fn is_in_order(spots: [Spot], standing: [Size?], view: View, meant: Int, at: Int) -> Bool {
  every i in 0..spots.size {
    if spots[i].is_on(view) {
      (i < at) == (i < meant) and if standing[i] is some(today) { (today < at) == (i < meant) }
    }
  }
}

// Returns the position nearest to `meant` that's in order, if there's one.
fn nearest_in_order(spots: [Spot], standing: [Size?], view: View, meant: Size) -> Size? {
  require standing.size == spots.size, 0 < meant < spots.size
  claim if result is some(at) { is_in_order(spots, standing, view, meant, at) }
  claim every at in 1..spots.size {
    if is_in_order(spots, standing, view, meant, at) {
      result is some(found) and (found - meant).abs() <= (at - meant).abs()
    }
  }

  var lowest = 1, highest = spots.size - 1
  for i, spot in spots {
    invariant 1 <= lowest and highest < spots.size
    invariant every at in 1..spots.size {
      (lowest <= at <= highest) == is_in_order(spots[..i], standing, view, meant, at)
    }

    if not spot.is_on(view) { continue }
    today = standing[i] else i
    if i < meant {
      lowest = max(lowest, max(i, today) + 1)
    } else {
      highest = min(highest, min(i, today))
    }
  }

  if lowest <= highest { meant.clamp(lowest, highest) } else { none }
}

// Whether the view shows nothing past `anchor` as far as `at`, for someone with this heading.
pub spec fn is_next_to(spots: [Spot], view: View, anchor: Int, at: Int, heading: Heading) -> Bool {
  (if heading is :up { anchor <= at } else { at <= anchor }) and every i in 0..spots.size {
    if anchor < i <= at or at <= i < anchor { not spots[i].is_on(view) }
  }
}

// Returns the position of the spot to put a new thing past, for someone with this view who put it
// just past the one at `anchor`. Returns none if merges have left no place for it.
pub fn spot_to_pass(
  state: State,
  lane_id: Int,
  view: View,
  anchor: Size,
  heading: Heading,
) -> Size? {
  lane = state.lane(lane_id)
  if not lane.spots.any(spot => spot.ended is not none and spot.is_on(view)) { return anchor }

  step = if heading is :up { 1 } else { 0 }
  (things, meant) = (whereabouts.on_lane(state, lane_id), anchor + step)
  with_removed = things.map(it => it.standing_or_last())
  if nearest_in_order(lane.spots, with_removed, view, meant) is some(at) { return at - step }

  // A removed door's last place is no reason to refuse.
  at = try nearest_in_order(lane.spots, things.map(it => it.standing()), view, meant)
  at - step
}

// For a new thing like that, returns its position on each lane that its own has since joined. It's
// the nearest to the anchor that keeps the view's order. Returns none if one of them has no such.
// `passed` is the position that `spot_to_pass` gave.
pub fn later_places(state: State, view: View, anchor: Found, passed: Size) -> Map<Int, Size>? {
  var places = Map<Int, Size>(), id = anchor.lane, is_upward = anchor.heading is :up
  lane = state.lane(id)
  if lane.merged is none { return places }

  shown = List.filled_by(lane.spots.size, i => Size(i)).filter(i => lane.spots[i].is_on(view))
  var here = if is_upward { passed + 1 } else { passed }
  var (below, above) = (shown.filter(at => at < here), shown.filter(at => at >= here))
  while state.lane(id).merged is some(joining) {
    after = whereabouts.after_joining(state, id, joining)
    below = below.filter_map(at => after[at].standing())
    above = above.filter_map(at => after[at].standing())
    stand_in = removed_anchor_after(state, anchor, after, here, is_upward)
    if joining.is_reversed {
      swap(edit below, edit above)
      is_upward = not is_upward
    }

    (some(floor), some(ceiling)) =
      (below.max(), above.min()) else panic("a lane's ends always stand")
    if floor >= ceiling { return none }
    nearest = if is_upward { (stand_in else floor) + 1 } else { stand_in else ceiling }
    (id, here) = (joining.into, nearest.clamp(floor + 1, ceiling))
    places[id] = here
  }

  places
}

// If the anchor is a door that has been removed, returns the position that stands in for it after a
// merge of lanes. It may have none of its own there, so that's the position of the last thing that
// has one, for someone who walks to just below the spot at `here` before the merge.
fn removed_anchor_after(
  state: State,
  anchor: Found,
  after: [Whereabouts],
  here: Size,
  is_upward: Bool,
) -> Size? {
  if not state.leads_to_removed_door(anchor.id) { return none }
  if is_upward {
    after[..here].filter_map(it => it.standing_or_last()).last()
  } else {
    after[here..].filter_map(it => it.standing_or_last()).first()
  }
}
