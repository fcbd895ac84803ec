// Decides which doors were added in the same gap. A gap is on one side of a lane, and is bounded by
// junctions and by the doors and landmarks on that side. Only those that both carriers had
// downloaded count, so it doesn't matter who syncs first.
//
// A merge of lanes puts one copy's things in a gap of the other, which mustn't divide that gap. So
// on a merged lane, each carrier must have had the thing on the copy that they added to.
import ./lanes { Heading, Side, Spot }
import ./origins { Origins }
import ./versions { View }

// Whether `other` is a door on the same side, which `view` lacks, and which was moved there or
// added by someone else.
fn is_unseen_twin(door: Spot, other: Spot, view: View) -> Bool {
  other.thing.kind == door.thing.kind
    and (other.added.is_move or other.added.member != door.added.member)
    and not view.includes(other.added.version)
    and other.ended is none
}

fn bounds_gaps(spot: Spot, side: Side) -> Bool {
  if spot.ended is not none { return false }
  match spot.thing.kind {
    :junction => true
    :landmark(its_side) | :door(its_side) => its_side == side
  }
}

// A lane that was never merged is its own only copy.
fn count_copies(origins: Origins?) -> Size { origins?.arrivals.size else 1 }

fn copy_of(door: Size, origins: Origins?) -> Size {
  if origins is some(merged) { merged.added_to[door] } else { 0 }
}

// Returns the first version that a carrier could download with the thing at `at` on that copy.
fn first_had(spots: [Spot], at: Size, origins: Origins?, index: Size) -> Int? {
  merged = origins else return spots[at].added.version
  max(spots[at].added.version, try merged.arrivals[index][at])
}

fn earlier(one: Int?, other: Int?) -> Int? { min(one else return other, other else return one) }

fn was_downloaded(version: Int?, door: Spot) -> Bool {
  version is some(since) and since <= door.added.based_on
}

// The claims spell these out again, so that a slip in the functions above can't hide in both.
spec fn is_had_by(spots: [Spot], at: Int, origins: Origins?, index: Int, version: Int) -> Bool {
  spots.get(at) is some(spot)
    and spot.added.version <= version
    and if origins is some(merged) {
      merged.arrivals.get(index) is some(arrivals)
        and arrivals.get(at) is some(some(since))
        and since <= version
    }
}

spec fn bounds_gaps_for(spots: [Spot], door: Int, at: Int, side: Side, origins: Origins?) -> Bool {
  spots.get(at) is some(spot)
    and spots.get(door)?.added.based_on is some(version)
    and is_had_by(spots, at, origins, origins?.added_to.get(door) else 0, version)
    and spot.ended is none
    and (spot.thing.kind == :junction
      or spot.thing.kind == :landmark(side)
      or spot.thing.kind == :door(side))
}

spec fn is_rival(other: Spot, member: Text, side: Side, view: View) -> Bool {
  other.thing.kind == :door(side)
    and other.ended is none
    and (other.added.is_move or other.added.member != member)
    and other.added.version > view.version
    and not view.own.has(other.added.version)
}

// Whether nothing between the doors at the two positions bounds a gap for both of their carriers.
spec fn is_one_gap(spots: [Spot], one: Int, other: Int, side: Side, origins: Origins?) -> Bool {
  every i in 0..spots.size {
    if one < i < other or other < i < one {
      not (bounds_gaps_for(spots, one, i, side, origins)
        and bounds_gaps_for(spots, other, i, side, origins))
    }
  }
}

pub spec fn may_duplicate(
  spots: [Spot],
  at: Int,
  other: Int,
  side: Side,
  view: View,
  origins: Origins?,
) -> Bool {
  0 <= other < spots.size
    and other != at
    and is_rival(spots[other], spots[at].added.member, side, view)
    and is_one_gap(spots, at, other, side, origins)
}

// Whether the view has every spot on the lane, so that no door there is news to its carrier.
pub fn has_seen_all(spots: [Spot], view: View) -> Bool {
  claim every at in 0..spots.size, other: Int, side: Side, origins: Origins? {
    if result { not may_duplicate(spots, at, other, side, view, origins) }
  }

  spots.all(spot => view.includes(spot.added.version))
}

// Returns the positions of the doors that the one at `at` may duplicate. Its carrier had `view`.
pub fn possible_duplicates(
  spots: [Spot],
  at: Size,
  side: Side,
  view: View,
  origins: Origins?,
) -> List<Int> {
  require at < spots.size, spots[at].thing.kind == :door(side)
  claim every other: Int {
    result.has(other) == may_duplicate(spots, at, other, side, view, origins)
  }

  look_along(spots, at, side, view, origins, :down)
    + look_along(spots, at, side, view, origins, :up)
}

fn look_along(
  spots: [Spot],
  at: Size,
  side: Side,
  view: View,
  origins: Origins?,
  heading: Heading,
) -> List<Int> {
  require at < spots.size, spots[at].thing.kind == :door(side)
  claim every other: Int {
    result.has(other)
      == ((if heading is :up { other > at } else { other < at })
        and may_duplicate(spots, at, other, side, view, origins))
  }

  door = spots[at]
  step = if heading is :up { 1 } else { -1 }
  var found = List<Int>(), next = at + step

  // For each copy, the first version to have one of the door's bounds between it and `next`.
  var oldest: List<Int?> = List.filled(count_copies(origins), none)
  while 0 <= next < spots.size {
    invariant if heading is :up { next > at } else { next < at }
    invariant every other: Int {
      found.has(other)
        == ((at < other < next or next < other < at)
          and may_duplicate(spots, at, other, side, view, origins))
    }

    invariant every index in 0..oldest.size, version: Int {
      (oldest[index] is some(since) and since <= version) == any i in 0..spots.size {
        (at < i < next or next < i < at)
          and bounds_gaps_for(spots, at, i, side, origins)
          and is_had_by(spots, i, origins, index, version)
      }
    }

    spot = spots[next]
    if is_unseen_twin(door, spot, view)
        and not was_downloaded(oldest[copy_of(next, origins)], spot) {
      found.push(next)
    }

    if bounds_gaps(spot, side)
        and was_downloaded(first_had(spots, next, origins, copy_of(at, origins)), door) {
      for index in 0..oldest.size {
        oldest[index] = earlier(oldest[index], first_had(spots, next, origins, index))
      }
    }

    next += step
  }

  found
}
