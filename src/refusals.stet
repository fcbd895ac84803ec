// The reasons why the map can't do what a request asks. A case's name is its code in the reply,
// except that `guessed_order` shares `order_changed`, since a device deals with both in one way.
import error

pub table Refusal  | status: u16 | message: error.Sentence {
  unknown_version  | 409         | "The server has no such version of the map."
  incomplete_map   | 409         | "One of the earlier syncs began from a version that this map lacks."
  id_reused        | 409         | "You've already used that id for a different sync."
  guessed_id       | 409         | "That map can't tell which id a new thing gets. Sync the thing first, and use the id in the receipt."
  order_changed    | 409         | "Things around that place have been merged since that map. Download the map, and give the place again."
  guessed_order    | 409         | "That passage may now take in more than it did on that map. Download the map, and reopen it there."
  unknown_landmark | 404         | "That map has no such landmark or junction."
  unknown_lane     | 404         | "On that map, no such lane goes that way from that landmark."
  unknown_door     | 404         | "On that map, the lane ends before that door."
  door_removed     | 410         | "That door has been taken off the map."
  unknown_passage  | 404         | "On that map, no such lane joins those junctions."
  unknown_entrance | 404         | "The map has no such entrance."
  no_open_route    | 409         | "No open passages lead from that entrance to that door."
  unknown_review   | 404         | "That door isn't waiting for a supervisor."
  not_a_candidate  | 409         | "That door isn't one of this review's candidates."
  ambiguous        | 409         | "That fits more than one place on that map. Name the lane, or give an id."
  same_junction    | 409         | "The two ends have to be different junctions."
}

pub fn Refusal.to_error(self) -> error.Error {
  named = if self is :guessed_order { Refusal.order_changed } else { self }
  error.new(@status, @message, code: "{named}")
}
