// After two things on a lane are merged, shifts things so that the one that stays is in its known
// orders.
import ./history
import ./known_orders { Known }
import ./lanes { Kind, Lane, Spot }
import ./state { State }
import ./versions { View }

// Returns what's on the wrong side of a thing that stands just below the position `cut`, and the
// thing itself, in the order that they should have.
fn row_at(known: Known, stays: Size, cut: Size) -> List<Size> {
  known.below.filter(at => at >= cut) + [stays] + known.above.filter(at => at < cut)
}

fn count_shifts(known: Known, stays: Size, cut: Size) -> Int {
  row_at(known, stays, cut).size - if cut == stays { 1 } else { 0 }
}

// Whether a merge of one kind of thing may shift another kind.
table may_shift(merged: Kind, other: Kind) -> Bool {
  _        | :junction    => false
  :door(_) | :landmark(_) => false
  _        | _            => true
}

// Returns where the thing should stand, or none if something would have to shift that may not.
fn best_cut(spots: [Spot], known: Known, stays: Size, duplicate: Size) -> Size? {
  kind = spots[stays].thing.kind
  floor = known.below.last_where(at => not may_shift(kind, spots[at].thing.kind))
    else panic("whoever adds a thing has its lane's ends")
  ceiling = known.above.first_where(at => not may_shift(kind, spots[at].thing.kind))
    else panic("whoever adds a thing has its lane's ends")
  if floor > ceiling { return none }

  cuts: List<Size> = List.filled_by(ceiling - floor, i => floor + 1 + i)
  cuts.min_by(cut => (count_shifts(known, stays, cut), cut != stays, (cut - duplicate).abs()))
}

pub type Outcome = done | contradiction | blocked | no_room

// Once a duplicate on this lane has been merged in the current version, shifts things so that the
// one that stays is in its known orders. If that can't be done, it shifts nothing and says why.
//
// No order that held is broken. What's known to be beyond a thing that shifts is known to be beyond
// the one that stays, so it's either there already, or shifts too and keeps its turn.
pub fn put_in_order(edit state: State, lane_id: Int, duplicate: Int, survivor: Int) -> Outcome {
  claim if result is not :done { identical(state, old state) }
  claim state.keeps_doors(old state, except: none)
  claim history.keeps_rows(old state, state, state.version - 1)

  (lane, previous) = (state.lane(lane_id), View { version: state.version - 1 })
  stays = position_of(lane, previous, survivor)
  known = known_orders.of_thing(state, lane_id, stays)
  if Set.of(known.below).has_any(Set.of(known.above)) { return :contradiction }
  cut = best_cut(lane.spots, known, stays, position_of(lane, previous, duplicate))
    else return :blocked
  if lane.spots.size + count_shifts(known, stays, cut) > lanes.max_spots { return :no_room }

  for placed, id in row_at(known, stays, cut).map(at => lane.spots[at].id_today()) {
    from = position_of(state.lane(lane_id), previous, id)
    if from != cut + placed { state.shift(lane_id, from, cut + placed) }
  }

  :done
}

// Puts a door that stays in its known orders. Returns false, and shifts nothing, if that can't be
// done.
pub fn settle(edit state: State, duplicate: Int, survivor: Int) -> Bool {
  claim if not result { identical(state, old state) }
  claim state.keeps_doors(old state, except: none)
  claim history.keeps_rows(old state, state, state.version - 1)

  lane_id = state.door(survivor).lane
  state.door(duplicate).lane == lane_id
    and put_in_order(edit state, lane_id, duplicate, survivor) is :done
}

fn position_of(lane: Lane, view: View, id: Int) -> Size {
  lane.position(view, id) else panic("a thing is missing from its lane")
}
