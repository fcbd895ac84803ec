// Counting along a walk, as in "the third door on the left", or "the second one you come to".
import ./lanes { Side, Thing }

pub type Ordinal = Int where it >= 1
pub data Count { nth: Ordinal, side: Side }

// Whether someone who sets out from `start` and counts doors stops at `at`.
pub spec fn stops_at(walk: [Thing], start: Int, count: Count, at: Int) -> Bool {
  start < at < walk.size
    and walk[at].kind == :door(count.side)
    and walk[start + 1..at].count(thing => thing.kind == :door(count.side)) == count.nth - 1
}

// Returns the position of the door that's reached by counting from `start`, if there are that many.
pub fn find_door(walk: [Thing], start: Size, count: Count) -> Size? {
  require start < walk.size
  claim if result is some(found) { stops_at(walk, start, count, found) }
  claim every at in 0..walk.size {
    if stops_at(walk, start, count, at) { result == at }
  }

  var passed = 0
  for at in start + 1..walk.size {
    if walk[at].kind != :door(count.side) { continue }
    passed += 1
    if passed == count.nth { return at }
  }

  none
}

// How to reach a door from the landmark or junction at `start`.
pub data Approach { start: Size, count: Count }

// Counts to the door at `at` from the last landmark or junction before it.
pub fn approach(walk: [Thing], at: Size) -> Approach {
  require at < walk.size, walk[at].kind is :door(_), walk[0].kind is :junction
  claim result.start < at and walk[result.start].kind is not :door(_)
  claim stops_at(walk, result.start, result.count, at)

  :door(side) = walk[at].kind else panic("only doors are counted to")
  start = walk[..at].find_last_where(thing => thing.kind is not :door(_))
    else panic("a lane begins at a junction")

  nth = walk[start + 1..at].count(thing => thing.kind == :door(side)) + 1
  Approach { start, count: Count { nth, side } }
}

pub proof fn a_count_leads_back_to_its_door(walk: [Thing], at: Size) {
  require at < walk.size, walk[at].kind is :door(_), walk[0].kind is :junction
  claim find_door(walk, approach(walk, at).start, approach(walk, at).count) == at
}

// Whether someone who sets out from the first of `names`, and looks for `name`, stops at `at`. They
// take the first that they see, unless they're told to count those that they come to.
spec fn stops_at_name(names: [Text], name: Text, nth: Ordinal?, at: Int) -> Bool {
  names[at] == name and match nth {
    none => not names[..at].has(name)
    some(told) => at > 0 and names[1..at].count(passed => passed == name) == told - 1
  }
}

// Takes the names that a walker sees, from the junction where they set out. Returns which of its
// name the last one is, or none if its name is enough.
pub fn which_of_its_name(names: [Text]) -> Ordinal? {
  require not names.is_empty()
  spec last = names.size - 1
  claim every at in 0..names.size {
    stops_at_name(names, names[last], result, at) == (at == last)
  }

  claim (result is none) == stops_at_name(names, names[last], none, last)

  name = names[names.size - 1]
  if not names[..names.size - 1].has(name) { return none }
  names[1..].count(passed => passed == name)
}
