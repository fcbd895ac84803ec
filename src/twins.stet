// Twins are junctions, lanes or landmarks that may have been mapped twice. These are the routes by
// which supervisors find them, and decide.
import error
import json { Json }
import server/http { Request, Response, Staff }
import server/verbs { Verbs }
import ./merging { Obstacle }
import ./paging { PageQuery }
import ./state { database, Dismissal, State }
import ./wording { name_key }

pub fn add_routes(edit router: http.Router<Text>) {
  // One page may read the whole map. With a time limit, the read shares its core.
  router.with(http.Options { time_limit: 30s }, group => group.read("GET /twins", list_twins))
  router.write("POST /twins/:id", decide_twin)
}

type Sort = junction | lane | landmark

// What two things must have in common to be twins, besides their name. Only a landmark has a lane.
data Family { sort: Sort, lane: Int? = none }

// A junction, lane or landmark on today's map, and the version that brought it.
data Mapped { id: Int, family: Family, name: Text, version: Int, was_renamed: Bool = false }

fn mapped(state: State, id: Int) -> Mapped? {
  if state.lanes.get(id) is some(lane) {
    if lane.merged is not none { return none }
    return Mapped { id, family: Family { sort: :lane }, name: lane.name, version: lane.added }
  }

  mark = try state.landmarks.get(id)
  name = try mark.name_on(state.current())
  family = if mark.is_junction {
    Family { sort: :junction }
  } else {
    Family { sort: :landmark, lane: state.lanes_today(mark).first() }
  }

  Mapped { id, family, name, version: mark.names[0].version, was_renamed: mark.names.size > 1 }
}

// The ids of a family's things of one name that came in one version.
data Batch { version: Int, ids: List<Int> }

// Returns the things that have this name today, with each family's batches from the oldest on.
fn namesakes(state: State, key: Str) -> Map<Family, List<Batch>> {
  ids = state.landmarks.all_with_key(it => it.name, key).keys()
    + state.lanes.all_with_key(it => it.name, key).keys()

  var families = Map<Family, List<Batch>>()
  for id in ids {
    thing = mapped(state, id) else continue
    if thing.was_renamed and name_key(thing.name) != key { continue }
    edit batches = families.get_or_insert(thing.family, [])
    if batches.last()?.version != thing.version {
      batches.push(Batch { version: thing.version, ids: [] })
    }

    batches[batches.size - 1].ids.push(id)
  }

  families
}

// Returns what a supervisor has told this thing apart from, as it's known after any merges since.
fn dismissed_for(state: State, thing: Mapped) -> List<Int> {
  dismissal = state.dismissals.get(thing.id) else return []
  dismissal.others.map(id => if thing.family.sort is :lane {
    state.surviving_lane(id)
  } else {
    state.surviving_landmark(id)
  })
}

// Finds candidates on one version of the map, and reads each name's things just once.
type Search { by_name: Map<Text, Map<Family, List<Batch>>> = Map() }

fn Search.candidates(edit self, state: State, thing: Mapped) -> List<Int> {
  had = state.syncs.read(thing.version, sync => sync.view) else panic("only a sync adds a thing")
  if had.version == thing.version - 1 { return [] }

  key = name_key(thing.name)
  edit families = @by_name.get_or_insert_by(key, () => namesakes(state, key))
  batches = families.get(thing.family) else panic("a thing has its own name")
  first = batches.partition_point(batch => batch.version <= had.version)
  end = batches.partition_point(batch => batch.version < thing.version)
  dismissed = Set.of(dismissed_for(state, thing))
  var found = List<Int>()
  for batch in batches[first..end] {
    if not had.includes(batch.version) { found += batch.ids.filter(id => not dismissed.has(id)) }
  }

  found
}

data TwinReply { id: Int, sort: Sort, name: Text, candidates: List<Int> }
TwinReply is Json { sort as "type" }

data TwinsReply { twins: List<TwinReply>, next: Text? }
TwinsReply is Json { writes_null = true }

// Each of 200 twins may have nearly the whole map as candidates, which is too much for one reply.
// So a page ends early once it has this many.
const candidates_on_a_page = 1_000_000

// Twins are in two tables, so the cursor is the id to go on from. As with the store's own cursors,
// any other text gets the first page.
fn page(state: State, query: PageQuery) -> TwinsReply {
  var twins = List<TwinReply>(), search = Search {}, total = 0
  for id in (query.from.parse_digits(10) else 0)..=state.last_id {
    thing = mapped(state, id) else continue
    candidates = search.candidates(state, thing)
    if candidates.is_empty() { continue }
    if twins.size == query.limit or total >= candidates_on_a_page {
      return TwinsReply { twins, next: "{id}" }
    }

    total += candidates.size
    twins.push(TwinReply { id, sort: thing.family.sort, name: thing.name, candidates })
  }

  TwinsReply { twins, next: none }
}

fn list_twins(_: Staff<Text>, request: Request, query: PageQuery) -> TwinsReply {
  database.read(request, state => page(state, query))
}

pub type Verdict = same(SameAs) | different
pub Verdict is Json { tag = :member("verdict") }
pub data SameAs { older: Int }
pub SameAs is Json { older as "as" }

// Returns the id of the thing that stays. If this fails, the caller has to discard `state`.
pub fn decide(edit state: State, id: Int, verdict: Verdict) -> Int {
  thing = mapped(state, id) else fail error.not_found()
  :same(other) = verdict else {
    dismiss(edit state, thing)
    return id
  }

  merge(edit state, thing, other.older) catch obstacle { fail obstacle.to_error() }
  other.older
}

fn merge(edit state: State, thing: Mapped, older: Int) {
  sort = thing.family.sort
  if older >= thing.id or mapped(state, older)?.family.sort != sort {
    fail Obstacle.not_an_older_twin
  }

  match sort {
    :lane => merging.merge_lanes(edit state, thing.id, older)
    :junction | :landmark => merging.merge_marks(edit state, thing.id, older)
  }
}

fn dismiss(edit state: State, thing: Mapped) {
  var search = Search {}
  present = search.candidates(state, thing)
  if present.is_empty() { return }
  state.dismissals.put(thing.id, Dismissal { others: dismissed_for(state, thing) + present })
}

data VerdictReply is Json { map_version: Int, id: Int }

fn decide_twin(caller: Staff<Text>, request: Request, id: Int, verdict: Verdict) -> Response {
  database.write(request, caller, (state, _) => {
    stays = decide(edit state, id, verdict)
    http.json_of(200, VerdictReply { map_version: state.version, id: stays })
  })
}
