// The route by which a carrier sends the changes that they made offline.
import json { Json }
import server/http { Created, Reply, Request, Response, SignedIn }
import server/verbs { Verbs }
import ./state { database, Landmark }

pub fn add_routes(edit router: http.Router<Text>) { router.write("POST /syncs", sync) }

data AddJunction { name: Text }

type Change = add_junction(AddJunction)
Change is Json { tag = :member("type") }

data Upload is Json { changes: List<Change> }
data Receipt is Json { map_version: Int, ids: List<Int> }

fn sync(caller: SignedIn<Text>, request: Request, upload: Upload) -> Response {
  database.write(request, caller, (state, _) => {
    var receipt = Receipt { map_version: state.new_version(), ids: [] }
    for change in upload.changes {
      match change {
        :add_junction(junction) => {
          id = state.new_id()
          state.landmarks.insert(id, Landmark { name: junction.name })
          receipt.ids.push(id)
        }
      }
    }

    Created(receipt).respond()
  })
}
