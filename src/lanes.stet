// A lane is one list of all that's ever been put along it, from its bottom to its top. Entries are
// never removed or reordered, which is what keeps old descriptions true. A door that changes places
// gets a new entry.
import server/store
import ./old_lanes { LaneV1 }
import ./versions { Merged, Stamp, View }

pub type Side = left | right
pub type Heading = up | down
pub type LaneKind = lane | stairway

pub type Kind = junction | landmark(Side) | door(Side)

// Something that a walker passes.
pub data Thing { id: Int, kind: Kind }

// Turns a thing as it's seen on the way up into how it's seen with this heading, or the reverse.
pub fn Thing.facing(self, heading: Heading) -> Thing {
  if heading is :up { return self }
  kind: Kind = match @kind {
    :junction => :junction
    :landmark(side) => :landmark(opposite(side))
    :door(side) => :door(opposite(side))
  }

  Thing { id: @id, kind }
}

table opposite(side: Side) -> Side {
  :left  => :right
  :right => :left
}

// A thing's place on a lane. Its side is the one that it's on for someone walking up.
pub data Spot {
  thing: Thing,
  added: Stamp,
  ended: Int? = none,  // the version in which a supervisor took it off the map

  // The version in which a merge shifted it here. `added` is then as it was in its last spot.
  shifted: Int? = none,

  // The version that merged its last lane into this one. `added` is then as it was on that lane.
  joined: Int? = none,

  // The merges that have since given this junction or landmark an older one's id, in their order.
  became: List<Merged> = [],
}

// The id that its thing has on that map.
pub fn Spot.id_on(self, view: View) -> Int {
  if @thing.kind is :door(_) { return @thing.id }
  @became.last_where(merged => view.includes(merged.version))?.into else @thing.id
}

pub fn Spot.thing_on(self, view: View) -> Thing { Thing { ..@thing, id: @id_on(view) } }

pub fn Spot.id_today(self) -> Int {
  if @thing.kind is :door(_) { @thing.id } else { @became.last()?.into else @thing.id }
}

// The first version that has this spot.
pub fn Spot.since(self) -> Int { max(@arrival(), @shifted else @added.version) }

// The version in which its thing was added to this lane, was moved, or joined it.
pub fn Spot.arrival(self) -> Int { max(@added.version, @joined else @added.version) }

pub fn Spot.is_on(self, view: View) -> Bool {
  view.includes(@since())
    and not (@joined is some(merge) and not view.includes(merge))
    and not (@ended is some(version) and view.includes(version))
}

// Whether it's a junction on today's map.
pub fn Spot.divides_passages(self) -> Bool { @thing.kind is :junction and @ended is none }

pub const max_spots = 1_000

// Says that a lane joined an older one, and whether its bottom is that one's top.
pub data Joining { into: Int, version: Int, is_reversed: Bool }

// Turns a thing as it stands on the newer lane into how it stands on the older.
pub fn Joining.turned(self, thing: Thing) -> Thing {
  thing.facing(if @is_reversed { :down } else { :up })
}

// What a version closed on a lane: all that stands between two of its junctions, whatever order
// they come to have. It has the ids that they have today, either way round.
pub data Closure { version: Int, from: Int, to: Int }

pub fn Closure.joins(self, one: Int, other: Int) -> Bool {
  (@from == one and @to == other) or (@from == other and @to == one)
}

// Returns the closure as it runs once the newer junction is the older.
pub fn Closure.with_one_junction(self, newer: Int, older: Int) -> Closure {
  Closure {
    ..self,
    from: if @from == newer { older } else { @from },
    to: if @to == newer { older } else { @to },
  }
}

pub type Lane {
  pub readonly name: Text,
  pub readonly kind: LaneKind,
  pub readonly added: Int,
  pub readonly spots: List<Spot>,
  pub readonly closures: List<Closure> = [],  // those that are in force

  // Once this is set, the lane is only there for older maps. All its spots have ended, and any that
  // those maps add to it end with the merge too.
  pub readonly merged: Joining? = none,
}
  // A lane runs from one junction to another.
  claim @spots.size >= 2
    and @spots[0].thing.kind is :junction
    and @spots[@spots.size - 1].thing.kind is :junction

pub Lane is store.Row {
  version = 2

  fn upgrade(take old: LaneV1) -> Lane {
    Lane {
      name: old.name,
      kind: old.kind,
      added: old.added,
      spots: old.spots.map(spot => spot.without_closures()),
      closures: old_lanes.closures_along(old.spots),
      merged: old.merged,
    }
  }
}

// An end may have been merged since the carrier's map, so each comes with what it became.
pub fn Lane.new(
  name: Str,
  kind: LaneKind,
  bottom: Int,
  top: Int,
  stamp: Stamp,
  bottom_became: List<Merged> = [],
  top_became: List<Merged> = [],
) -> Lane {
  claim as_of(result.spots, stamp.version - 1).size == 0

  spots = [
    Spot { thing: Thing { id: bottom, kind: :junction }, added: stamp, became: bottom_became },
    Spot { thing: Thing { id: top, kind: :junction }, added: stamp, became: top_became },
  ]

  Lane { name, kind, added: stamp.version, spots }
}

// The things that the view shows, from the bottom up.
pub spec fn shown(spots: [Spot], view: View) -> [Thing] {
  spots.filter_map(spot => if spot.is_on(view) { spot.thing_on(view) } else { none })
}

// The spots that had been put by that version, each without what later ones did to it.
pub spec fn as_of(spots: [Spot], version: Int) -> [Spot] {
  spots.filter_map(spot => if spot.since() <= version { spot_as_of(spot, version) } else { none })
}

spec fn spot_as_of(spot: Spot, version: Int) -> Spot {
  ended: Int? = if spot.ended is some(end) and end <= version { end } else { none }
  became = spot.became.filter(merged => merged.version <= version)
  Spot { ..spot, ended, became }
}

// Whether the door with this id had been put here by that version, and has never been taken off.
pub spec fn has_door(spots: [Spot], id: Int, version: Int) -> Bool {
  any spot in spots {
    spot.thing.id == id
      and spot.thing.kind is :door(_)
      and spot.since() <= version
      and spot.ended is none
  }
}

pub spec fn keeps_door(was: [Spot], now: [Spot], id: Int) -> Bool {
  every version: Int {
    if has_door(was, id, version) { has_door(now, id, version) }
  }
}

pub spec fn as_walked(upward: [Thing], heading: Heading) -> [Thing] {
  if heading is :up { upward } else { upward.reversed().map(thing => thing.facing(:down)) }
}

// Returns what someone passes from one end to the other, with sides as they see them.
pub fn Lane.walk(self, view: View, heading: Heading) -> List<Thing> {
  claim result == as_walked(shown(@spots, view), heading)

  upward = @spots.filter_map(spot => if spot.is_on(view) { spot.thing_on(view) } else { none })
  match heading {
    :up => upward
    :down => upward.reversed().map(thing => thing.facing(:down))
  }
}

spec fn is_mirrored(a: Kind, b: Kind) -> Bool {
  match (a, b) {
    (:junction, :junction) => true
    (:landmark(one), :landmark(other)) | (:door(one), :door(other)) => one != other
    else => false
  }
}

pub proof fn walking_backward_mirrors_the_lane(lane: Lane, view: View) {
  spec up = lane.walk(view, :up)
  spec down = lane.walk(view, :down)
  claim down.size == up.size
  claim every i in 0..up.size {
    down[up.size - 1 - i].id == up[i].id and is_mirrored(down[up.size - 1 - i].kind, up[i].kind)
  }
}

// Returns the position in `spots` of the thing with this id, if the view shows it on this lane.
pub fn Lane.position(self, view: View, id: Int) -> Size? {
  @spots.find_where(spot => spot.id_on(view) == id and spot.is_on(view))
}

pub spec fn has_more_beyond(upward: [Thing], id: Int, heading: Heading) -> Bool {
  upward.find_where(thing => thing.id == id) is some(at)
    and if heading is :up { at < upward.size - 1 } else { at > 0 }
}

// Whether the view shows the thing with this id on this lane, and more of the lane beyond it.
pub fn Lane.leads_on_from(self, view: View, id: Int, heading: Heading) -> Bool {
  claim result == has_more_beyond(shown(@spots, view), id, heading)

  at = @position(view, id) else return false
  spec below = shown(@spots[..at], view)
  spec above = shown(@spots[at + 1..], view)

  // The walk divides at the thing just as the spots do.
  prove @spots == @spots[..at] + [@spots[at]] + @spots[at + 1..]
  prove shown(@spots, view) == below + [@spots[at].thing_on(view)] + above
  prove (below.size > 0) == @spots[..at].any(spot => spot.is_on(view))
  prove (above.size > 0) == @spots[at + 1..].any(spot => spot.is_on(view))
  beyond = if heading is :up { @spots[at + 1..] } else { @spots[..at] }
  beyond.any(spot => spot.is_on(view))
}

// Whether there's more of the lane beyond the spot at this position.
pub fn Lane.goes_on(self, position: Size, heading: Heading) -> Bool {
  match heading {
    :up => position < @spots.size - 1
    :down => 0 < position < @spots.size
  }
}

// Puts a thing right after the spot at `anchor`, for someone who walks with this heading and gives
// its side as they see it.
pub fn Lane.add_past(edit self, anchor: Size, heading: Heading, thing: Thing, stamp: Stamp) {
  require @goes_on(anchor, heading)
  claim every view: View, way: Heading {
    if not view.includes(stamp.version) { @walk(view, way) == (old self).walk(view, way) }
  }

  // Earlier versions see no change, and no door is lost.
  claim identical(as_of(@spots, stamp.version - 1), as_of(old @spots, stamp.version - 1))
  claim every id: Int { keeps_door(old @spots, @spots, id) }
  claim if thing.kind is :door(_) and @merged is none { has_door(@spots, thing.id, stamp.version) }

  // The new thing is next to the anchor, on the side that the walker gave.
  spec next = if heading is :up { anchor + 1 } else { anchor }
  claim @spots.size == (old @spots).size + 1
  claim @spots[next].thing.facing(heading) == thing and @spots[next].added == stamp
  claim @closures == old @closures

  at = if heading is :up { anchor + 1 } else { anchor }
  @spots.insert(at, Spot { thing: thing.facing(heading), added: stamp, ended: @merged?.version })
}

// Takes a spot off the map from this version on.
pub fn Lane.end_spot(edit self, position: Size, version: Int) {
  require position < @spots.size, @spots[position].ended is none
  claim every view: View, way: Heading {
    if not view.includes(version) { @walk(view, way) == (old self).walk(view, way) }
  }

  claim every view: View {
    if view.includes(version) { not @spots[position].is_on(view) }
  }

  // Earlier versions see no change, and the other doors and all closures stay.
  claim identical(as_of(@spots, version - 1), as_of(old @spots, version - 1))
  claim every id: Int {
    keeps_door(old @spots, @spots, id)
      or ((old @spots)[position].thing.kind is :door(_) and id == (old @spots)[position].thing.id)
  }

  claim @spots.size == (old @spots).size and @closures == old @closures

  @spots[position].ended = version
}

// Takes in a thing from a lane that joined this one in that version, just below the spot at `to`.
pub fn Lane.take_in(edit self, to: Size, thing: Thing, added: Stamp, version: Int) {
  require 0 < to < @spots.size

  // Earlier versions see no change, and no door or closure is lost.
  spec since = max(added.version, version)
  claim every past: Int {
    if past < since { identical(as_of(@spots, past), as_of(old @spots, past)) }
  }

  claim every id: Int { keeps_door(old @spots, @spots, id) }
  claim if thing.kind is :door(_) and @merged is none { has_door(@spots, thing.id, since) }
  claim @spots.size == (old @spots).size + 1 and @closures == old @closures

  @spots.insert(to, Spot { thing, added, ended: @merged?.version, joined: version })
}

// Says that all that stood here has joined another lane, which has to take in the closures too.
pub fn Lane.merge(edit self, joining: Joining) {
  require @merged is none

  @merged = joining
  @closures.clear()
}

pub fn Lane.take_in_closures(edit self, closures: [Closure]) { @closures.extend(closures) }

// From the merge on, has the junction or landmark with this id go by the older one's.
pub fn Lane.relabel(edit self, id: Int, merged: Merged) {
  // Earlier versions see no change, and all doors stay.
  claim identical(as_of(@spots, merged.version - 1), as_of(old @spots, merged.version - 1))
  claim every door: Int { keeps_door(old @spots, @spots, door) }
  claim @spots.size == (old @spots).size

  // Each closure runs between the same two junctions, unless they're now one, and none is added.
  claim every closure in old @closures {
    kept = closure.with_one_junction(id, merged.into)
    kept.from == kept.to or @closures.has(kept)
  }

  claim every kept in @closures {
    any closure in old @closures { kept == closure.with_one_junction(id, merged.into) }
  }

  for i in 0..@spots.size {
    if @spots[i].id_today() == id { @spots[i].became.push(merged) }
  }

  @closures = @closures
    .map(closure => closure.with_one_junction(id, merged.into))
    .filter(closure => closure.from != closure.to)
}

// From this version on, has the thing at `from` stand just below the spot that's now at `to`.
pub fn Lane.shift(edit self, from: Size, to: Size, version: Int) {
  require from < @spots.size, 0 < to < @spots.size
  require @spots[from].ended is none

  // Earlier versions see no change, and no door is lost.
  claim identical(as_of(@spots, version - 1), as_of(old @spots, version - 1))
  claim every id: Int {
    if has_door(old @spots, id, version) { has_door(@spots, id, version) }
  }

  // The thing keeps its id, its side and who added it, and all closures stay.
  claim @spots.size == (old @spots).size + 1
  claim @spots[to].thing == (old @spots)[from].thing
    and @spots[to].became == (old @spots)[from].became
    and @spots[to].added == (old @spots)[from].added
  claim @closures == old @closures

  spot = Spot { ..@spots[from], shifted: version }
  @end_spot(from, version)
  @spots.insert(to, spot)
}

// The part of a lane between two positions.
pub data Span { low: Size, high: Size } where low <= high

// Returns the spans between neighboring junctions, from the bottom up.
pub fn Lane.passages(self) -> List<Span> {
  claim every span in result {
    span.low < span.high < @spots.size
      and @spots[span.low].thing.kind is :junction
      and @spots[span.high].thing.kind is :junction
  }

  var found = List<Span>(), low = 0
  for high in 1..@spots.size {
    if not @spots[high].divides_passages() { continue }
    found.push(Span { low, high })
    low = high
  }

  found
}

// Returns the ids that the things at the span's bottom and top have today.
pub fn Lane.ends_of(self, span: Span) -> (Int, Int) {
  (@spots[span.low].id_today(), @spots[span.high].id_today())
}

pub fn Lane.whole(self) -> Span { Span { low: 0, high: @spots.size - 1 } }

spec fn junction_at(spots: [Spot], id: Int) -> Int? {
  spots.find_where(spot => spot.divides_passages() and spot.id_today() == id)
}

// Whether the stretch from the spot at `at` up to the next is between these two junctions today.
pub spec fn is_between(spots: [Spot], at: Int, from: Int, to: Int) -> Bool {
  junction_at(spots, from) is some(one)
    and junction_at(spots, to) is some(other)
    and min(one, other) <= at < max(one, other)
}

spec fn is_closed_by(spots: [Spot], at: Int, closures: [Closure], version: Int) -> Bool {
  any closure in closures {
    closure.version == version and is_between(spots, at, closure.from, closure.to)
  }
}

spec fn is_closed_on(spots: [Spot], at: Int, closures: [Closure]) -> Bool {
  any closure in closures { is_between(spots, at, closure.from, closure.to) }
}

pub spec fn Lane.is_closed(self, at: Int) -> Bool { is_closed_on(@spots, at, @closures) }

// Returns the position of each of today's junctions, by its id.
pub fn Lane.junctions(self) -> Map<Int, Size> {
  claim every id: Int { result.get(id) == junction_at(@spots, id) }

  var positions = Map<Int, Size>()
  for at, spot in @spots {
    if spot.divides_passages() { _ = positions.get_or_insert(spot.id_today(), at) }
  }

  positions
}

// Returns the span between two of those junctions.
pub fn span_between(junctions: Map<Int, Size>, from: Int, to: Int) -> Span {
  (some(one), some(other)) =
    (junctions.get(from), junctions.get(to)) else panic("a junction is missing from its lane")
  Span { low: min(one, other), high: max(one, other) }
}

pub fn Span.overlaps(self, other: Span) -> Bool { max(@low, other.low) < min(@high, other.high) }

// For each spot, returns whether the stretch from there up to the next is closed.
pub fn Lane.closed_stretches(self) -> List<Bool> {
  claim result.size == @spots.size
  claim every at in 0..@spots.size { result[at] == @is_closed(at) }

  var closed = List.filled(@spots.size, false)
  if @closures.is_empty() { return closed }
  junctions = @junctions()
  for closure in @closures {
    span = span_between(junctions, closure.from, closure.to)
    for at in span.low..span.high { closed[at] = true }
  }

  closed
}

// Closes all that's between two junctions. The new closure takes the place of those between the
// same two that the view knows of, since whoever sees it has seen them too. Any other has to stay,
// even if it's inside the new one today, since a merge may show that it isn't.
pub fn Lane.close(edit self, from: Int, to: Int, version: Int, view: View) {
  claim @spots == old @spots
  claim every closure: Closure {
    @closures.has(closure)
      == (closure == Closure { version, from, to }
        or ((old @closures).has(closure)
          and not (closure.joins(from, to) and view.includes(closure.version))))
  }

  // It opens nothing, in whatever order the junctions come to stand.
  claim every later: List<Spot>, at: Int {
    if is_closed_on(later, at, old @closures) { is_closed_on(later, at, @closures) }
  }

  @closures.retain(closure => not (closure.joins(from, to) and view.includes(closure.version)))
  @closures.push(Closure { version, from, to })
}

// Between two junctions, lifts the closures that the view knows of. Any other may be for a newer
// danger, so it stays.
pub fn Lane.reopen(edit self, from: Int, to: Int, view: View) {
  claim @spots == old @spots
  claim every at: Int, version: Int {
    is_closed_by(@spots, at, @closures, version)
      == (is_closed_by(@spots, at, old @closures, version)
        and not (is_between(@spots, at, from, to) and view.includes(version)))
  }

  if @closures.is_empty() { return }
  junctions = @junctions()
  opened = span_between(junctions, from, to)
  (bottom, top) = @ends_of(opened)
  var kept = List<Closure>()
  for done, closure in @closures {
    invariant every at: Int, version: Int {
      is_closed_by(@spots, at, kept, version)
        == (is_closed_by(@spots, at, @closures[..done], version)
          and not (opened.low <= at < opened.high and view.includes(version)))
    }

    span = span_between(junctions, closure.from, closure.to)
    if not (span.overlaps(opened) and view.includes(closure.version)) {
      kept.push(closure)
      continue
    }

    (lowest, highest) = @ends_of(span)
    if span.low < opened.low { kept.push(Closure { ..closure, from: lowest, to: bottom }) }
    if opened.high < span.high { kept.push(Closure { ..closure, from: top, to: highest }) }
  }

  @closures = kept
}
