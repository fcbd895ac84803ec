// Removing a door that's been bricked up, or was added by mistake.
import json { Json }
import server/http { Request, Response, Staff }
import server/verbs { Verbs }
import ./addresses
import ./history
import ./reviews
import ./state { database, Door, State }

pub fn add_routes(edit router: http.Router<Text>) {
  router.write("POST /doors/:id/remove", remove_door)
}

// Takes a door off the map in a new version. Its spot stays in its lane, so older maps still have
// it.
pub fn apply(edit state: State, id: Int) {
  claim history.extends(old state, state)
  claim if (old state).has_every_door() { state.has_every_door() }
  claim state.version == old state.version + 1 and state.doors.row(id)?.is_removed == true

  // No other door leaves the map with it.
  claim every other: Int {
    if other != id and (old state).stands(other) { state.stands(other) }
  }

  _ = state.new_version()
  state.take_off_map(id)
  state.doors.put(id, Door { ..state.door(id), is_removed: true })
  state.reviews.remove(id)
  reviews.close_empty(edit state)
}

data RemovalReply is Json { id: Int, map_version: Int }

fn remove_door(caller: Staff<Text>, request: Request, id: Int) -> Response {
  database.write(request, caller, (state, _) => {
    door = addresses.door_on_map(state, id)
    apply(edit state, door)
    http.json_of(200, RemovalReply { id: door, map_version: state.version })
  })
}
