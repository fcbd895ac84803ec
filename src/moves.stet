// Moving a door. When carriers add different things in one gap, nothing says which comes first, so
// a supervisor needs a way to put that right.
import json { Json }
import server/http { Request, Response, Staff }
import server/verbs { Verbs }
import ./addresses
import ./changes
import ./finding
import ./history
import ./lanes { Side, Thing }
import ./state { database, Door, State }
import ./versions { Stamp }
import ./wording { Place }

pub fn add_routes(edit router: http.Router<Text>) {
  router.write("POST /doors/:id/move", move_door)
}

// `at` is read against that version of the map, where the door is still in its old place.
pub data Move is Json { map_version: Int, at: Place, side: Side }

// The door's old spot stays in its lane, so descriptions from before the move still find it.
pub fn apply(edit state: State, member: Str, id: Int, move: Move) {
  claim if succeeds { history.extends(old state, state) }
  claim if succeeds and (old state).has_every_door() { state.has_every_door() }
  claim if succeeds { state.removes_no_door(old state) }

  view = finding.view_of(state, move.map_version, [])
  anchor = finding.anchor(state, view, move.at)
  stamp = Stamp { version: state.new_version(), member, based_on: view.version, is_move: true }
  state.take_off_map(id)
  lane = changes.put_past(edit state, view, anchor, Thing { id, kind: :door(move.side) }, stamp)
  state.doors.put(id, Door { lane })
}

fn move_door(caller: Staff<Text>, request: Request, id: Int, move: Move) -> Response {
  database.write(request, caller, (state, tx) => {
    door = addresses.door_on_map(state, id)
    apply(edit state, tx.user_id, door, move) catch refusal { fail refusal.to_error() }
    http.json_of(200, addresses.address_reply(state, door))
  })
}
