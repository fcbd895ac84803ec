// The route by which a carrier sends the changes that they made offline.
import error
import json { Json }
import sha256
import server/http { Created, Reply, Request, Response, SignedIn }
import server/verbs { Verbs }
import ./changes { Change }
import ./finding
import ./history
import ./refusals { Refusal }
import ./reviews
import ./state { database, State, Sync }
import ./versions { EarlierSyncs, Stamp, View }

pub fn add_routes(edit router: http.Router<Text>) {
  router.with(http.Options { max_body: 2_000_000 }, group => group.write("POST /syncs", receive))
}

pub type Changes = List<Change> where 1 <= it.size <= 1_000, "must have 1 to 1,000 changes"

pub type SyncId = Text where 1 <= it.size <= 100

pub data Upload is Json {
  id: SyncId,
  map_version: Int,
  earlier_syncs: EarlierSyncs = [],
  changes: Changes,
}

// `ids` says what each change added or changed. The possible duplicates are the new doors that
// went to the supervisors.
pub data Receipt is Json { version: Int, ids: List<Int>, possible_duplicates: List<Int> }

spec fn is_recorded(state: State, version: Int, member: Str, id: Str) -> Bool {
  state.syncs.row(version) is some(record) and record.member == member and record.id == id
}

// Merges an upload into the map as one new version. If this fails, the caller has to discard
// `state`.
pub fn merge(edit state: State, member: Str, upload: Upload) -> Receipt {
  // Each change is read against the map that the carrier had, with this sync's earlier changes.
  claim before changes.apply(_, view, stamp, _) {
    view.version == upload.map_version and view.own == upload.earlier_syncs + [stamp.version]
  }

  // A sync that's been merged is on record, and sending its id again changes nothing.
  claim if succeeds { is_recorded(state, result.version, member, upload.id) }
  claim every version: Int {
    if is_recorded(old state, version, member, upload.id) { identical(state, old state) }
  }

  claim if succeeds { history.extends(old state, state) }
  claim if succeeds and (old state).has_every_door() { state.has_every_door() }
  claim if succeeds { state.removes_no_door(old state) }

  // A carrier may be offline for longer than an idempotency key lasts, so syncs have their own ids.
  fingerprint = sha256.sha256(json.encode(upload))
  if state.syncs.find(it => it.sender, (member, upload.id)) is some((version, first)) {
    if first.fingerprint != fingerprint { fail Refusal.id_reused.to_error() }
    return Receipt { version, ids: first.ids, possible_duplicates: first.possible_duplicates }
  }

  had = finding.view_of(state, upload.map_version, upload.earlier_syncs) catch refusal {
    fail refusal.to_error()
  }

  (last_id, knows_next_ids) = (state.last_id, finding.shows_last_id(state, had))
  stamp = Stamp { version: state.new_version(), member, based_on: had.version }
  view = View { ..had, own: had.own + [stamp.version] }
  var ids = List<Int>(), possible_duplicates = List<Int>()
  for index, change in upload.changes {
    invariant history.keeps_rows(old state, state, stamp.version - 1)

    // A wrong guess at the id of one of this sync's new things could name another of them.
    if not knows_next_ids and change.names_id(named => last_id < named <= state.last_id) {
      fail error.with_field(Refusal.guessed_id.to_error(), "changes[{index}]")
    }

    id = changes.apply(edit state, view, stamp, change) catch refusal {
      fail error.with_field(refusal.to_error(), "changes[{index}]")
    }

    ids.push(id)
    if change is :add_door(_) and reviews.open_for_new_door(edit state, id, view) {
      possible_duplicates.push(id)
    }
  }

  record = Sync { member, id: upload.id, fingerprint, view: had, ids, possible_duplicates }
  state.syncs.insert(stamp.version, record)
  Receipt { version: stamp.version, ids, possible_duplicates }
}

fn receive(caller: SignedIn<Text>, request: Request, upload: Upload) -> Response {
  database.write(request, caller, (state, tx) => {
    Created(merge(edit state, tx.user_id, upload)).respond()
  })
}
