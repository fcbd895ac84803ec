// Possible duplicates: sending them to the supervisors, and the routes by which those decide.
import format { Flat }
import json { Json }
import server/http { Request, Response, Staff }
import server/verbs { Verbs }
import ./addresses { DoorReply }
import ./gaps
import ./history
import ./known_orders
import ./lanes { Spot }
import ./origins { Origins }
import ./refusals { Refusal }
import ./shifting
import ./state { database, Door, Review, State }
import ./versions { View }

pub fn add_routes(edit router: http.Router<Text>) {
  router.read("GET /duplicates", list_reviews)
  router.write("POST /duplicates/:id", decide_review)
}

spec fn is_candidate(state: State, id: Int, other: Int, view: View, origins: Origins?) -> Bool {
  state.doors.row(id) is some(door)
    and state.lanes.row(door.lane) is some(lane)
    and lane.position(state.current(), id) is some(at)
    and lane.spots[at].thing.kind is :door(side)
    and any i in 0..lane.spots.size {
      lane.spots[i].thing.id == other and gaps.may_duplicate(lane.spots, at, i, side, view, origins)
    }
}

// Opens a review if others have added doors in this new door's gap, and returns whether it did.
pub fn review_new_door(edit state: State, id: Int, view: View) -> Bool {
  // A lane's origins are slow to work out, and most carriers have had all of their lane.
  lane_id = state.door(id).lane
  not gaps.has_seen_all(state.lane(lane_id).spots, view)
    and open_review(edit state, id, view, origins.of_lane(state, lane_id))
}

fn open_review(edit state: State, id: Int, view: View, origins: Origins?) -> Bool {
  claim result == (state.reviews.row(id) is not none and (old state).reviews.row(id) is none)
  claim every other: Int {
    is_candidate(old state, id, other, view, origins)
      == (result and state.reviews.row(id) is some(review) and review.others.has(other))
  }

  lane = state.lane(state.door(id).lane)
  at = lane.position(state.current(), id) else panic("a door is missing from its lane")
  spot = lane.spots[at]
  :door(side) = spot.thing.kind else panic("only doors are reviewed")
  others =
    gaps.possible_duplicates(lane.spots, at, side, view, origins).map(i => lane.spots[i].thing.id)
  if others.is_empty() { return false }
  state.reviews.insert(id, Review { added_by: spot.added.member, others })
  true
}

// A door on a lane that has just been merged, with the map that it was added from.
data Joined {
  spot: Spot,
  view: View,
  section: Size,        // how many of the shared junctions stand below it
  junctions: Set<Int>,  // those that the map had on the door's own copy
}

// Whether a shared junction keeps two doors apart. One that either carrier lacked may only be
// between them by a guess, so it doesn't if neither had seen the other's door.
fn are_apart(one: Joined, other: Joined, shared: [Int]) -> Bool {
  between = shared[min(one.section, other.section)..max(one.section, other.section)]
  was_seen =
    one.view.includes(other.spot.added.version) or other.view.includes(one.spot.added.version)
  between.any(id => was_seen or (one.junctions.has(id) and other.junctions.has(id)))
}

// Returns the doors of a merged lane, whose copies share these junctions from the bottom up.
fn joined_doors(state: State, lane_id: Int, shared: [Int]) -> List<Joined> {
  its_origins = origins.of_lane(state, lane_id) else panic("a lane has just joined this one")
  var doors = List<Joined>(), section: Size = 0
  for at, spot in state.lane(lane_id).spots {
    if spot.ended is not none { continue }
    if shared.get(section) == spot.id_today() { section += 1 }
    if spot.thing.kind is not :door(_) { continue }
    view = known_orders.map_behind(state, spot.added)
    doors.push(Joined {
      spot,
      view,
      section,
      junctions: its_origins.junctions_beside(state, at, view),
    })
  }

  doors
}

// Once another lane has joined this one in the current version, sends the doors of the two to the
// supervisors. Those on one side may be duplicates, unless a shared junction keeps them apart.
pub fn open_reviews_across(edit state: State, lane_id: Int, shared: [Int]) {
  claim state.keeps_doors(old state, except: none)
  claim history.extends(old state, state)

  doors = joined_doors(state, lane_id, shared)
  carriers = carriers_of_moved_doors(state, doors.map(door => door.spot))
  for door in doors {
    Spot { thing, added, joined, .. } = door.spot
    others = doors.filter_map(other => {
      is_across = (other.spot.joined == state.version) != (joined == state.version)
      is_alike = other.spot.thing.id < thing.id and other.spot.thing.kind == thing.kind
      if is_across and is_alike and not are_apart(door, other, shared) {
        other.spot.thing.id
      } else {
        none
      }
    })

    if others.is_empty() { continue }
    added_by = carriers.get(thing.id) else added.member
    review = state.reviews.get(thing.id) else Review { added_by, others: [] }
    state.reviews.put(thing.id, Review { ..review, others: review.others + others })
  }
}

// A moved door's spot names the supervisor, so this finds who added it from the syncs.
fn carriers_of_moved_doors(state: State, spots: [Spot]) -> Map<Int, Text> {
  moved = Set.of(spots.filter(spot => spot.added.is_move).map(spot => spot.thing.id))
  var carriers = Map<Int, Text>()
  for row in state.syncs.all() {
    if carriers.size == moved.size { break }
    sync = row.value()
    for id in sync.ids.filter(id => moved.has(id)) { carriers[id] = sync.member }
  }

  carriers
}

// The doors that a review's door may be, as they're known after any merges and removals since it
// was opened.
fn candidates(state: State, review: Review) -> List<Int> {
  var ids = review.others.map(id => state.surviving_door(id)).sorted()
  ids.dedup()
  ids.filter(id => not state.door(id).is_removed)
}

// Closes the reviews that have no candidate left. Doors move, so those may be on any lane.
pub fn close_empty_reviews(edit state: State) {
  claim state.keeps_doors(old state, except: none)
  claim history.extends(old state, state)

  removed = removed_ids(state)
  var empty = List<Int>()
  for row in state.reviews.all() {
    if row.read(review => review.others.all(id => removed.has(id))) { empty.push(row.key()) }
  }

  for id in empty { state.reviews.remove(id) }
}

// Returns the ids that lead to a removed door. A merged door comes after the one that it leads to.
fn removed_ids(state: State) -> Set<Int> {
  var ids = Set<Int>()
  for row in state.doors.all() {
    door = row.value()
    if door.is_removed or (door.same_as is some(older) and ids.has(older)) { ids.add(row.key()) }
  }

  ids
}

pub type Verdict = same(SameAs) | different
pub Verdict is Json { tag = :member("verdict") }
pub data SameAs { door: Int }

// Closes a door's review. A duplicate leaves the map in a new version, and its id and its old
// descriptions then lead to the door that stays. Returns whether that door's order is in doubt.
pub fn decide(edit state: State, id: Int, verdict: Verdict) -> Bool {
  claim if succeeds and (old state).has_every_door() { state.has_every_door() }
  claim if succeeds { state.removes_no_door(old state) }

  review = state.reviews.get(id) else fail Refusal.unknown_review
  :same(other) = verdict else {
    state.reviews.remove(id)
    return false
  }

  if not (review.others.has(other.door) or candidates(state, review).has(other.door)) {
    fail Refusal.not_a_candidate
  }

  survivor = state.surviving_door(other.door)
  if state.door(survivor).is_removed { fail Refusal.not_a_candidate }
  if not 0 <= survivor < id { panic("a candidate isn't older than its review's door") }
  _ = state.new_version()
  state.take_off_map(id)
  state.doors.put(id, Door { ..state.door(id), same_as: survivor })
  state.reviews.remove(id)
  not shifting.settle(edit state, id, survivor)
}

data ReviewReply { door: DoorReply, added_by: Text, candidates: List<Int> }
data ReviewsReply { duplicates: List<ReviewReply>, next: Text? }
ReviewsReply is Json { writes_null = true }

pub type PageSize = Int where 1 <= it <= 200
pub data Wanted is http.Query { from: Text = "", limit: PageSize = 50 }

fn list_reviews(_: Staff<Text>, request: Request, wanted: Wanted) -> ReviewsReply {
  database.read(request, state => {
    page = state.reviews.all().page(wanted.from, wanted.limit, (id, review) => {
      door = addresses.door_reply(state, id)
      ReviewReply { door, added_by: review.added_by, candidates: candidates(state, review) }
    })

    ReviewsReply { duplicates: page.items, next: page.next }
  })
}

data VerdictReply is Json { door: Flat<DoorReply>, is_order_in_doubt: Bool }

fn decide_review(caller: Staff<Text>, request: Request, id: Int, verdict: Verdict) -> Response {
  database.write(request, caller, (state, _) => {
    is_order_in_doubt = decide(edit state, id, verdict) catch refusal { fail refusal.to_error() }
    http.json_of(200, VerdictReply {
      door: Flat(addresses.door_reply(state, id)),
      is_order_in_doubt,
    })
  })
}
