// Works out the known orders of a lane's things. Two things have one if whoever added or moved the
// later had the other on their map. None is stored, since the lane's spots show what each map had.
import graph
import ./copies { LaneCopy }
import ./lanes { Lane, Span }
import ./state { State }
import ./versions { Stamp, View }
import ./whereabouts

// The map that someone had when they added or moved a thing, with that thing on it.
pub fn map_behind(state: State, stamp: Stamp) -> View {
  had = state.syncs.get(stamp.version)?.view else View { version: stamp.based_on }
  View { ..had, own: had.own + [stamp.version] }
}

// The positions of the things that are known to be below one and above it, from the bottom up.
pub data Known { below: List<Size>, above: List<Size> }

// For each copy of a lane, by its id, returns the position that each of its spots' things has on
// that lane. A door that was removed before its copy joined gets a number past those positions.
fn positions_today(state: State, its_copies: [LaneCopy]) -> Map<Int, List<Size?>> {
  var found = Map<Int, List<Size?>>(), spot_count = 0
  for LaneCopy { id, .. } in its_copies {
    lane = state.lane(id)
    var standing = whereabouts.last_positions(state, id)
    if lane.merged is some(joining) {
      older = found.get(joining.into) else panic("a copy comes after the one that it joined")
      for i, after in whereabouts.positions_after(state, id, joining) {
        standing[i] = if standing[i] is some(at) and whereabouts.if_standing(lane, at) is none {
          spot_count + at
        } else if after is some(at) {
          older[at]
        } else {
          none
        }
      }
    }

    spot_count += lane.spots.size
    found[id] = standing
  }

  found
}

// For each position on a lane, those that someone saw below it and above it.
data Seen { lowers: List<List<Size>>, uppers: List<List<Size>> }

// Returns what was seen by whoever put the things at the wanted positions. An order is only known
// from the copy of the lane on which the later thing was put. A sync that's still being merged
// isn't on record, so `syncing` is its map.
fn orders_seen(
  state: State,
  its_copies: [LaneCopy],
  positions: Map<Int, List<Size?>>,
  syncing: View?,
  is_wanted: fn(Size) -> Bool,
) -> Seen {
  size = its_copies.sum(it => state.lane(it.id).spots.size)
  var (lowers, uppers) = (List.filled(size, List<Size>()), List.filled(size, List<Size>()))
  for LaneCopy { id, is_reversed } in its_copies {
    standing = positions.get(id) else panic("each copy has its positions")
    spots = state.lane(id).spots
    counted = List.filled_by(spots.size, i => i).filter(i => standing[i] is not none)
    for placed in counted.filter(i => spots[i].shifted is none and spots[i].joined is none) {
      if not (standing[placed] is some(at) and is_wanted(at)) { continue }
      stamp = spots[placed].added
      view = if syncing is some(own) and stamp.version == state.version {
        own
      } else {
        map_behind(state, stamp)
      }

      for seen in counted.filter(i => spots[i].is_on(view)) {
        (lower, upper) = if (placed < seen) != is_reversed {
          (placed, seen)
        } else {
          (seen, placed)
        }

        (some(low), some(high)) =
          (standing[lower], standing[upper]) else panic("only standing things are counted")
        lowers[high].push(low)
        uppers[low].push(high)
      }
    }
  }

  Seen { lowers, uppers }
}

// Orders chain through a removed door, which is then left out.
fn Seen.known(self, lane: Lane, at: Size) -> Known {
  Known { below: chained(lane, @lowers, at), above: chained(lane, @uppers, at) }
}

fn Seen.orders_with_ends(self, lane: Lane, span: Span, others: Set<Size>) -> Bool {
  [span.low, span.high].all(end => {
    known = @known(lane, end)
    Set.of(known.below + known.above).has_all(others)
  })
}

// Returns what's known of the thing that stands at this position.
pub fn of_thing(state: State, lane_id: Int, at: Size) -> Known {
  its_copies = copies.of_lane(state, lane_id)
  seen = orders_seen(state, its_copies, positions_today(state, its_copies), none, _ => true)
  seen.known(state.lane(lane_id), at)
}

// Whether the things at these positions each have a known order with both ends of the span, partway
// through a sync that has this view.
pub fn are_ordered_with_ends(
  state: State,
  lane_id: Int,
  span: Span,
  others: Set<Size>,
  view: View,
) -> Bool {
  (lane, its_copies) = (state.lane(lane_id), copies.of_lane(state, lane_id))
  positions = positions_today(state, its_copies)

  // Whoever added one mostly had both ends, and a sync may ask this a thousand times. So the orders
  // that chain through the rest of the lane are only worked out if they're needed.
  direct = orders_seen(
    state,
    its_copies,
    positions,
    view,
    at => at == span.low or at == span.high or others.has(at),
  )
  direct.orders_with_ends(lane, span, others)
    or orders_seen(state, its_copies, positions, view, _ => true)
      .orders_with_ends(lane, span, others)
}

fn chained(lane: Lane, links: [List<Size>], start: Size) -> List<Size> {
  reached = graph.reachable([start], at => links[at]).keys().sorted()
  reached.filter(at => at != start and at < lane.spots.size and lane.spots[at].ended is none)
}
