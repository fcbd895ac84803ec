// The routes by which supervisors list the doors that may be duplicates, and decide.
import format { Flat }
import json { Json }
import server/http { Request, Response, Staff }
import server/verbs { Verbs }
import ./addresses { AddressReply }
import ./paging { PageQuery }
import ./refusals { Refusal }
import ./reviews { candidates }
import ./shifting
import ./state { database, Door, State }

pub fn add_routes(edit router: http.Router<Text>) {
  router.read("GET /duplicates", list_reviews)
  router.write("POST /duplicates/:id", decide_review)
}

pub type Verdict = same(SameAs) | different
pub Verdict is Json { tag = :member("verdict") }
pub data SameAs { door: Int }

// Closes a door's review. A duplicate leaves the map in a new version, and its id and its old
// descriptions then lead to the door that stays. Returns whether that door's order is in doubt.
pub fn decide(edit state: State, id: Int, verdict: Verdict) -> Bool {
  claim if succeeds and (old state).has_every_door() { state.has_every_door() }
  claim if succeeds { state.removes_no_door(old state) }

  review = state.reviews.get(id) else fail Refusal.unknown_review
  :same(other) = verdict else {
    state.reviews.remove(id)
    return false
  }

  if not (review.others.has(other.door) or candidates(state, review).has(other.door)) {
    fail Refusal.not_a_candidate
  }

  survivor = state.surviving_door(other.door)
  if state.door(survivor).is_removed { fail Refusal.not_a_candidate }
  if not 0 <= survivor < id { panic("a candidate isn't older than its review's door") }
  _ = state.new_version()
  state.take_off_map(id)
  state.doors.put(id, Door { ..state.door(id), same_as: survivor })
  state.reviews.remove(id)
  not shifting.settle(edit state, id, survivor)
}

data ReviewReply { door: AddressReply, added_by: Text, candidates: List<Int> }
data ReviewsReply { duplicates: List<ReviewReply>, next: Text? }
ReviewsReply is Json { writes_null = true }

fn list_reviews(_: Staff<Text>, request: Request, query: PageQuery) -> ReviewsReply {
  database.read(request, state => {
    page = state.reviews.all().page(query.from, query.limit, (id, review) => {
      door = addresses.address_reply(state, id)
      ReviewReply { door, added_by: review.added_by, candidates: candidates(state, review) }
    })

    ReviewsReply { duplicates: page.items, next: page.next }
  })
}

data VerdictReply is Json { door: Flat<AddressReply>, is_order_in_doubt: Bool }

fn decide_review(caller: Staff<Text>, request: Request, id: Int, verdict: Verdict) -> Response {
  database.write(request, caller, (state, _) => {
    is_order_in_doubt = decide(edit state, id, verdict) catch refusal { fail refusal.to_error() }
    http.json_of(200, VerdictReply {
      door: Flat(addresses.address_reply(state, id)),
      is_order_in_doubt,
    })
  })
}
