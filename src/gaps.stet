// Decides which doors were added in the same gap. A gap is on one side of a lane, and is bounded by
// junctions and by the doors and landmarks on that side. Only those that both carriers had
// downloaded count, so it doesn't matter who syncs first.
//
// A merge of lanes puts one copy's things in a gap of the other, which mustn't divide that gap. So
// where there has been one since the new door's map, only the `neighbors` on its own copy count.
import ./lanes { Heading, Side, Spot }
import ./versions { View }

// Whether `other` is a door on the same side, which `view` lacks, and which was moved there or
// added by someone else.
fn is_unseen_twin(door: Spot, other: Spot, view: View) -> Bool {
  other.thing.kind == door.thing.kind
    and (other.added.is_move or other.added.member != door.added.member)
    and not view.includes(other.added.version)
    and other.ended is none
}

fn bounds_gaps(spot: Spot, side: Side, neighbors: Set<Int>?) -> Bool {
  if spot.ended is not none or neighbors?.has(spot.id_today()) == false { return false }
  match spot.thing.kind {
    :junction => true
    :landmark(its_side) | :door(its_side) => its_side == side
  }
}

// The claims spell these two out again, so that a slip in the functions above can't hide in both.
spec fn bounds_gaps_on(spot: Spot, side: Side, version: Int, neighbors: Set<Int>?) -> Bool {
  spot.added.version <= version
    and (neighbors is not some(ids) or ids.has(spot.id_today()))
    and spot.ended is none
    and (spot.thing.kind == :junction
      or spot.thing.kind == :landmark(side)
      or spot.thing.kind == :door(side))
}

spec fn is_rival(other: Spot, member: Text, side: Side, view: View) -> Bool {
  other.thing.kind == :door(side)
    and other.ended is none
    and (other.added.is_move or other.added.member != member)
    and other.added.version > view.version
    and not view.own.has(other.added.version)
}

// Whether nothing on that version of the map bounds a gap between the two positions.
spec fn is_one_gap(
  spots: [Spot],
  one: Int,
  other: Int,
  side: Side,
  version: Int,
  neighbors: Set<Int>?,
) -> Bool {
  every i in 0..spots.size {
    if one < i < other or other < i < one { not bounds_gaps_on(spots[i], side, version, neighbors) }
  }
}

pub spec fn may_duplicate(
  spots: [Spot],
  at: Int,
  other: Int,
  side: Side,
  view: View,
  neighbors: Set<Int>?,
) -> Bool {
  0 <= other < spots.size
    and other != at
    and is_rival(spots[other], spots[at].added.member, side, view)
    and is_one_gap(
      spots,
      at,
      other,
      side,
      min(spots[at].added.based_on, spots[other].added.based_on),
      neighbors,
    )
}

// Returns the positions of the doors that the one at `at` may duplicate. Its carrier had `view`.
pub fn possible_duplicates(
  spots: [Spot],
  at: Size,
  side: Side,
  view: View,
  neighbors: Set<Int>?,
) -> List<Int> {
  require at < spots.size, spots[at].thing.kind == :door(side)
  claim every other: Int {
    result.has(other) == may_duplicate(spots, at, other, side, view, neighbors)
  }

  look_along(spots, at, side, view, neighbors, :down)
    + look_along(spots, at, side, view, neighbors, :up)
}

fn look_along(
  spots: [Spot],
  at: Size,
  side: Side,
  view: View,
  neighbors: Set<Int>?,
  heading: Heading,
) -> List<Int> {
  require at < spots.size, spots[at].thing.kind == :door(side)
  claim every other: Int {
    result.has(other)
      == ((if heading is :up { other > at } else { other < at })
        and may_duplicate(spots, at, other, side, view, neighbors))
  }

  door = spots[at]
  step = if heading is :up { 1 } else { -1 }
  var found = List<Int>(), next = at + step
  var oldest_bound: Size? = none  // of those between the door and `next`
  while 0 <= next < spots.size {
    invariant if heading is :up { next > at } else { next < at }
    invariant every other: Int {
      found.has(other)
        == ((at < other < next or next < other < at)
          and may_duplicate(spots, at, other, side, view, neighbors))
    }

    invariant if oldest_bound is some(i) {
      i < spots.size and (at < i < next or next < i < at) and bounds_gaps(spots[i], side, neighbors)
    }

    invariant every i in 0..spots.size {
      if (at < i < next or next < i < at) and bounds_gaps(spots[i], side, neighbors) {
        oldest_bound is some(oldest) and spots[oldest].added.version <= spots[i].added.version
      }
    }

    spot = spots[next]
    oldest_version = oldest_bound.map(i => spots[i].added.version)
    older_map = min(door.added.based_on, spot.added.based_on)
    is_apart = oldest_version is some(version) and version <= older_map
    if is_unseen_twin(door, spot, view) and not is_apart { found.push(next) }
    if bounds_gaps(spot, side, neighbors)
        and not (oldest_version is some(version) and version <= spot.added.version) {
      oldest_bound = next
    }

    next += step
  }

  found
}
