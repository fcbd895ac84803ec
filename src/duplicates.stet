// Possible duplicates: sending them to the supervisors, and the routes by which those decide.
import format { Flat }
import json { Json }
import server/http { Request, Response, Staff }
import server/verbs { Verbs }
import ./addresses { DoorReply }
import ./copies { Copies }
import ./gaps
import ./history
import ./lanes { Spot }
import ./ordering
import ./refusals { Refusal }
import ./state { database, Door, Review, State }
import ./versions { View }

pub fn add_routes(edit router: http.Router<Text>) {
  router.read("GET /duplicates", list_reviews)
  router.write("POST /duplicates/:id", decide_review)
}

spec fn is_candidate(state: State, id: Int, other: Int, view: View, copies: Copies?) -> Bool {
  state.doors.row(id) is some(door)
    and state.lanes.row(door.lane) is some(lane)
    and lane.position(state.current(), id) is some(at)
    and lane.spots[at].thing.kind is :door(side)
    and any i in 0..lane.spots.size {
      lane.spots[i].thing.id == other and gaps.may_duplicate(lane.spots, at, i, side, view, copies)
    }
}

// Opens a review if others have added doors in this new door's gap, and returns whether it did.
pub fn open_review(edit state: State, id: Int, view: View, copies: Copies?) -> Bool {
  claim result == (state.reviews.row(id) is not none and (old state).reviews.row(id) is none)
  claim every other: Int {
    is_candidate(old state, id, other, view, copies)
      == (result and state.reviews.row(id) is some(review) and review.others.has(other))
  }

  lane = state.lane(state.door(id).lane)
  at = lane.position(state.current(), id) else panic("a door is missing from its lane")
  spot = lane.spots[at]
  :door(side) = spot.thing.kind else panic("only doors are reviewed")
  others =
    gaps.possible_duplicates(lane.spots, at, side, view, copies).map(i => lane.spots[i].thing.id)
  if others.is_empty() { return false }
  state.reviews.insert(id, Review { added_by: spot.added.member, others })
  true
}

// Once another lane has joined this one in the current version, sends the doors of the two to the
// supervisors. Those between neighboring shared junctions, and on one side, may be duplicates.
pub fn open_reviews_across(edit state: State, lane_id: Int, shared: Set<Int>) {
  claim state.keeps_doors(old state, except: none)
  claim history.extends(old state, state)

  standing = state.lane(lane_id).spots.filter(spot => spot.ended is none)
  carriers = carriers_of_moved_doors(state, standing)
  for section in standing.split_where(spot => shared.has(spot.id_today())) {
    for door in section.filter(spot => spot.thing.kind is :door(_)) {
      others = section.filter_map(other => {
        is_across = (other.joined == state.version) != (door.joined == state.version)
        is_older = other.thing.id < door.thing.id
        if is_across and is_older and other.thing.kind == door.thing.kind {
          other.thing.id
        } else {
          none
        }
      })

      if others.is_empty() { continue }
      added_by = carriers.get(door.thing.id) else door.added.member
      review = state.reviews.get(door.thing.id) else Review { added_by, others: [] }
      state.reviews.put(door.thing.id, Review { ..review, others: review.others + others })
    }
  }
}

// A moved door's spot names the supervisor, so this finds who added it from the syncs.
fn carriers_of_moved_doors(state: State, spots: [Spot]) -> Map<Int, Text> {
  moved = Set.of(spots.filter(spot => spot.added.is_move).map(spot => spot.thing.id))
  var carriers = Map<Int, Text>()
  for row in state.syncs.all() {
    if carriers.size == moved.size { break }
    sync = row.value()
    for id in sync.ids.filter(id => moved.has(id)) { carriers[id] = sync.member }
  }

  carriers
}

// The doors that a review's door may be, as they're known after any merges and removals since it
// was opened.
fn candidates(state: State, review: Review) -> List<Int> {
  var ids = review.others.map(id => state.surviving_door(id)).sorted()
  ids.dedup()
  ids.filter(id => not state.door(id).is_removed)
}

// Closes the reviews that have no candidate left. Doors move, so those may be on any lane.
pub fn close_empty_reviews(edit state: State) {
  claim state.keeps_doors(old state, except: none)
  claim history.extends(old state, state)

  removed = removed_ids(state)
  var empty = List<Int>()
  for row in state.reviews.all() {
    if row.read(review => review.others.all(id => removed.has(id))) { empty.push(row.key()) }
  }

  for id in empty { state.reviews.remove(id) }
}

// Returns the ids that lead to a removed door. A merged door comes after the one that it leads to.
fn removed_ids(state: State) -> Set<Int> {
  var ids = Set<Int>()
  for row in state.doors.all() {
    door = row.value()
    if door.is_removed or (door.same_as is some(older) and ids.has(older)) { ids.add(row.key()) }
  }

  ids
}

pub type Verdict = same(SameAs) | different
pub Verdict is Json { tag = :member("verdict") }
pub data SameAs { door: Int }

// Closes a door's review. A duplicate leaves the map in a new version, and its id and its old
// descriptions then lead to the door that stays. Returns whether that door's order is in doubt.
pub fn decide(edit state: State, id: Int, verdict: Verdict) -> Bool {
  claim if succeeds and (old state).has_every_door() { state.has_every_door() }
  claim if succeeds { state.removes_no_door(old state) }

  review = state.reviews.get(id) else fail Refusal.unknown_review
  :same(other) = verdict else {
    state.reviews.remove(id)
    return false
  }

  if not (review.others.has(other.door) or candidates(state, review).has(other.door)) {
    fail Refusal.not_a_candidate
  }

  survivor = state.surviving_door(other.door)
  if state.door(survivor).is_removed { fail Refusal.not_a_candidate }
  if not 0 <= survivor < id { panic("a candidate isn't older than its review's door") }
  _ = state.new_version()
  state.take_off_map(id)
  state.doors.put(id, Door { ..state.door(id), same_as: survivor })
  state.reviews.remove(id)
  not ordering.settle(edit state, id, survivor)
}

data ReviewReply { door: DoorReply, added_by: Text, candidates: List<Int> }
data ReviewsReply { duplicates: List<ReviewReply>, next: Text? }
ReviewsReply is Json { writes_null = true }

pub type PageSize = Int where 1 <= it <= 200
pub data Wanted is http.Query { from: Text = "", limit: PageSize = 50 }

fn list_reviews(_: Staff<Text>, request: Request, wanted: Wanted) -> ReviewsReply {
  database.read(request, state => {
    page = state.reviews.all().page(wanted.from, wanted.limit, (id, review) => {
      door = addresses.door_reply(state, id)
      ReviewReply { door, added_by: review.added_by, candidates: candidates(state, review) }
    })

    ReviewsReply { duplicates: page.items, next: page.next }
  })
}

data VerdictReply is Json { door: Flat<DoorReply>, is_order_in_doubt: Bool }

fn decide_review(caller: Staff<Text>, request: Request, id: Int, verdict: Verdict) -> Response {
  database.write(request, caller, (state, _) => {
    is_order_in_doubt = decide(edit state, id, verdict) catch refusal { fail refusal.to_error() }
    http.json_of(200, VerdictReply {
      door: Flat(addresses.door_reply(state, id)),
      is_order_in_doubt,
    })
  })
}
