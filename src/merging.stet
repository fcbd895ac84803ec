// Makes one of two junctions, landmarks or lanes that a supervisor has found to be the same.
import error
import ./closing
import ./history
import ./joined_doors
import ./landmarks { max_lanes }
import ./lanes { Joining, Lane, Thing, max_spots }
import ./shifting
import ./state { Door, State }
import ./versions { Merged, View }

// The reasons why two things can't be merged.
pub table Obstacle    | message: error.Sentence {
  not_an_older_twin   | "It can only be merged into an older thing of the same type on today's map."
  on_different_lanes  | "The two landmarks are on different lanes."
  different_ends      | "The two lanes don't share both ends. Merge their junctions first."
  conflicting_orders  | "The two lanes have their shared junctions in conflicting orders."
  end_of_shared_lane  | "The two junctions share a lane, and one of them is its end."
  closed_between      | "A closure runs just from one of the junctions to the other."
  contradiction       | "The known orders contradict each other about the pair."
  junction_in_the_way | "Another junction would have to move."
  lane_is_full        | "A lane can have at most 1,000 places for junctions, landmarks and doors."
  too_many_lanes      | "A junction can be on at most 200 lanes."
  too_many_closures   | "A passage can have at most 100 closures."
}

pub fn Obstacle.to_error(self) -> error.Error { error.new(409, @message, code: "cannot_merge") }

// Each step of a merge stays within its version, and loses no door.
spec fn is_safe_step(before: State, after: State) -> Bool {
  after.version == before.version
    and history.keeps_rows(before, after, before.version - 1)
    and after.removes_no_door(before)
    and if before.has_every_door() { after.has_every_door() }
}

// Merges the newer into the older, as a new version. If this fails, the caller has to discard
// `state`.
pub fn merge_marks(edit state: State, newer: Int, older: Int) {
  claim if succeeds { history.extends(old state, state) }
  claim if succeeds and (old state).has_every_door() { state.has_every_door() }
  claim if succeeds { state.removes_no_door(old state) }

  mark = state.landmark(newer)
  (its_lanes, older_lanes) = (state.lanes_today(mark), state.lanes_today(state.landmark(older)))
  gains = its_lanes.filter(id => not older_lanes.has(id))
  if not mark.is_junction and not gains.is_empty() { fail Obstacle.on_different_lanes }
  if older_lanes.size + gains.size > max_lanes { fail Obstacle.too_many_lanes }

  merged = Merged { into: older, version: state.new_version() }
  for lane_id in its_lanes {
    invariant if (old state).has_every_door() { state.has_every_door() }

    if gains.has(lane_id) {
      relabel(edit state, lane_id, newer, merged)
    } else if mark.is_junction {
      join_junctions_on_lane(edit state, lane_id, newer, merged)
    } else {
      join_on_lane(edit state, lane_id, newer, merged)
    }
  }

  hand_over(edit state, newer, merged, gains)
}

// Takes the newer one's record off the map, and gives the older what it had.
fn hand_over(edit state: State, newer: Int, merged: Merged, gains: [Int]) {
  require merged.version == state.version
  claim is_safe_step(old state, state)

  is_entrance = state.landmark(newer).is_entrance
  state.edit_landmark(newer, it => it.merge(merged))
  state.edit_landmark(merged.into, it => {
    it.is_entrance = it.is_entrance or is_entrance
    it.gain(gains, merged.version)
  })
}

fn relabel(edit state: State, lane_id: Int, newer: Int, merged: Merged) {
  require merged.version == state.version
  claim is_safe_step(old state, state)

  state.edit_lane(lane_id, lane => lane.relabel(newer, merged))
}

fn join_junctions_on_lane(edit state: State, lane_id: Int, newer: Int, merged: Merged) {
  require merged.version == state.version
  claim is_safe_step(old state, state)

  was = state.lane(lane_id)
  (bottom, top) = was.ends_of(was.whole())
  if [bottom, top].any(end => end == newer or end == merged.into) {
    fail Obstacle.end_of_shared_lane
  }

  if closing.runs_just_between(was, newer, merged.into) { fail Obstacle.closed_between }
  join_on_lane(edit state, lane_id, newer, merged)
  check_closure_limit(state, lane_id, was)
}

fn check_closure_limit(state: State, lane_id: Int, was: Frozen<Lane>) {
  if not closing.is_within_limit(state, was, state.lane(lane_id)) {
    fail Obstacle.too_many_closures
  }
}

// Leaves just the older of two things on a lane, in its known orders.
fn join_on_lane(edit state: State, lane_id: Int, newer: Int, merged: Merged) {
  require merged.version == state.version
  claim is_safe_step(old state, state)

  at = state.lane(lane_id).position(View { version: merged.version - 1 }, newer)
    else panic("a thing is missing from its lane")
  state.take_mark_off(lane_id, at)
  relabel(edit state, lane_id, newer, merged)
  match shifting.put_in_order(edit state, lane_id, newer, merged.into) {
    :done => {}
    :contradiction => fail Obstacle.contradiction
    :blocked => fail Obstacle.junction_in_the_way
    :no_room => fail Obstacle.lane_is_full
  }
}

// Merges the newer lane into the older, as a new version. If this fails, the caller has to discard
// `state`.
pub fn merge_lanes(edit state: State, newer: Int, older: Int) {
  claim if succeeds { history.extends(old state, state) }
  claim if succeeds and (old state).has_every_door() { state.has_every_door() }
  claim if succeeds { state.removes_no_door(old state) }

  (leaves, stays, before) = (state.lane(newer), state.lane(older), state.current())
  is_reversed = runs_the_other_way(leaves, stays)
  var positions =
    List.filled_by(leaves.spots.size, at => at).filter(at => leaves.spots[at].ended is none)
  if is_reversed { positions.reverse() }

  shared = shared_junctions(positions.map(at => leaves.spots[at].id_today()), stays)
  if stays.spots.size + positions.size - shared.size > max_spots { fail Obstacle.lane_is_full }

  joining = Joining { into: older, version: state.new_version(), is_reversed }
  var to: Size = 0
  for at in positions {
    invariant state.version == joining.version
    invariant history.keeps_rows(old state, state, joining.version - 1)
    invariant if (old state).has_every_door() { state.has_every_door() }

    id = leaves.spots[at].id_today()
    if shared.has(id) {
      state.take_mark_off(newer, at)
      to = state.lane(older).position(before, id) else panic("a junction is missing from its lane")
    } else {
      carry_over(edit state, newer, at, joining, to)
    }

    to += 1
  }

  close_down(edit state, newer, joining)
  check_closure_limit(state, older, stays)
  joined_doors.open_reviews(edit state, older, shared)
}

// Leaves an emptied lane to older maps. Its closures are put on the lane that it joined.
fn close_down(edit state: State, lane_id: Int, joining: Joining) {
  claim is_safe_step(old state, state)

  closures = copy state.lane(lane_id).closures
  state.edit_lane(joining.into, lane => lane.take_in_closures(closures))
  state.edit_lane(lane_id, lane => lane.merge(joining))
}

fn runs_the_other_way(leaves: Lane, stays: Lane) -> Bool {
  (ends, (bottom, top)) = (leaves.ends_of(leaves.whole()), stays.ends_of(stays.whole()))
  if ends != (bottom, top) and ends != (top, bottom) { fail Obstacle.different_ends }
  ends == (top, bottom)
}

// Returns those of the newer lane's ids that the older has too. It has to have them in that order.
fn shared_junctions(ids: [Int], stays: Lane) -> List<Int> {
  junctions = stays.spots.filter(spot => spot.divides_passages()).map(spot => spot.id_today())
  both = Set.of(ids).intersection(Set.of(junctions))
  shared = ids.filter(id => both.has(id))
  if shared != junctions.filter(id => both.has(id)) { fail Obstacle.conflicting_orders }
  shared
}

// Has the thing at `from` on the newer lane stand just below the spot at `to` on the older.
fn carry_over(edit state: State, newer: Int, from: Size, joining: Joining, to: Size) {
  require joining.version == state.version
  claim is_safe_step(old state, state)

  spot = copy state.lane(newer).spots[from]
  if spot.added.version > joining.version or state.lane(joining.into).merged is not none {
    panic("only what's on the map joins a lane, and only a lane that's on it")
  }

  thing = joining.turned(Thing { ..spot.thing, id: spot.id_today() })
  state.edit_lane(newer, lane => lane.end_spot(from, joining.version))
  state.take_in(joining, to, thing, spot.added)
  if thing.kind is :door(_) {
    state.doors.put(thing.id, Door { ..state.door(thing.id), lane: joining.into })
  } else {
    state.edit_landmark(thing.id, mark => mark.gain([joining.into], joining.version))
  }
}
