// Decides which doors were added in the same gap. A gap is on one side of a lane, and is bounded by
// junctions and by the doors and landmarks on that side. Only those that both carriers had
// downloaded count, so it doesn't matter who syncs first.
//
// A merge of lanes puts one copy's things in a gap of the other, which mustn't divide that gap. So
// on a merged lane, each carrier must have had the thing on the copy that they added to.
import ./copies { Copies }
import ./lanes { Heading, Side, Spot }
import ./versions { View }

// Whether `other` is a door on the same side, which `view` lacks, and which was moved there or
// added by someone else.
fn is_unseen_twin(door: Spot, other: Spot, view: View) -> Bool {
  other.thing.kind == door.thing.kind
    and (other.added.is_move or other.added.member != door.added.member)
    and not view.includes(other.added.version)
    and other.ended is none
}

fn bounds_gaps(spot: Spot, side: Side) -> Bool {
  if spot.ended is not none { return false }
  match spot.thing.kind {
    :junction => true
    :landmark(its_side) | :door(its_side) => its_side == side
  }
}

// Whether the carrier of the door at `door` had downloaded the thing at `at`, on the door's own
// copy.
fn had(spots: [Spot], door: Size, at: Size, copies: Copies?) -> Bool {
  version = spots[door].added.based_on
  if spots[at].added.version > version { return false }
  merged = copies else return true
  merged.arrivals[merged.added_to[door]][at] is some(since) and since <= version
}

// The claims spell these three out again, so that a slip in the functions above can't hide in both.
spec fn bounds_gaps_for(spots: [Spot], door: Int, at: Int, side: Side, copies: Copies?) -> Bool {
  spots.get(at) is some(spot)
    and spots.get(door)?.added.based_on is some(version)
    and spot.added.version <= version
    and (copies is not some(merged) or was_on_copy(merged, door, at, version))
    and spot.ended is none
    and (spot.thing.kind == :junction
      or spot.thing.kind == :landmark(side)
      or spot.thing.kind == :door(side))
}

spec fn was_on_copy(copies: Copies, door: Int, at: Int, version: Int) -> Bool {
  copies.added_to.get(door) is some(index)
    and copies.arrivals.get(index) is some(arrivals)
    and arrivals.get(at) is some(some(since))
    and since <= version
}

spec fn is_rival(other: Spot, member: Text, side: Side, view: View) -> Bool {
  other.thing.kind == :door(side)
    and other.ended is none
    and (other.added.is_move or other.added.member != member)
    and other.added.version > view.version
    and not view.own.has(other.added.version)
}

// Whether nothing between the doors at the two positions bounds a gap for both of their carriers.
spec fn is_one_gap(spots: [Spot], one: Int, other: Int, side: Side, copies: Copies?) -> Bool {
  every i in 0..spots.size {
    if one < i < other or other < i < one {
      not (bounds_gaps_for(spots, one, i, side, copies)
        and bounds_gaps_for(spots, other, i, side, copies))
    }
  }
}

pub spec fn may_duplicate(
  spots: [Spot],
  at: Int,
  other: Int,
  side: Side,
  view: View,
  copies: Copies?,
) -> Bool {
  0 <= other < spots.size
    and other != at
    and is_rival(spots[other], spots[at].added.member, side, view)
    and is_one_gap(spots, at, other, side, copies)
}

// Returns the positions of the doors that the one at `at` may duplicate. Its carrier had `view`.
pub fn possible_duplicates(
  spots: [Spot],
  at: Size,
  side: Side,
  view: View,
  copies: Copies?,
) -> List<Int> {
  require at < spots.size, spots[at].thing.kind == :door(side)
  claim every other: Int {
    result.has(other) == may_duplicate(spots, at, other, side, view, copies)
  }

  look_along(spots, at, side, view, copies, :down) + look_along(spots, at, side, view, copies, :up)
}

fn look_along(
  spots: [Spot],
  at: Size,
  side: Side,
  view: View,
  copies: Copies?,
  heading: Heading,
) -> List<Int> {
  require at < spots.size, spots[at].thing.kind == :door(side)
  claim every other: Int {
    result.has(other)
      == ((if heading is :up { other > at } else { other < at })
        and may_duplicate(spots, at, other, side, view, copies))
  }

  door = spots[at]
  step = if heading is :up { 1 } else { -1 }
  var found = List<Int>(), next = at + step
  var bounds = List<Size>()  // those between the door and `next` that its carrier had
  while 0 <= next < spots.size {
    invariant if heading is :up { next > at } else { next < at }
    invariant every other: Int {
      found.has(other)
        == ((at < other < next or next < other < at)
          and may_duplicate(spots, at, other, side, view, copies))
    }

    invariant every i: Int {
      bounds.has(i)
        == ((at < i < next or next < i < at) and bounds_gaps_for(spots, at, i, side, copies))
    }

    spot = spots[next]
    if is_unseen_twin(door, spot, view) and not bounds.any(i => had(spots, next, i, copies)) {
      found.push(next)
    }

    if bounds_gaps(spot, side) and had(spots, at, next, copies) { bounds.push(next) }
    next += step
  }

  found
}
