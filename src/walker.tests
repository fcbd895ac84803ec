// Follows directions as a carrier in the street would, by their words and with no ids, on maps
// where most things share a name.
import json
import random { Rng }
import ./directions { directions }
import ./lanes { Heading, LaneKind, Side, Thing }
import ./model/world { merge_upload }
import ./moves { Move }
import ./scenes
import ./state { State }

const names: List<Text> = ["the bar", "Bar", "the corner", "THE  corner", "the chapel"]
const lane_names: List<Text> = ["Beco do Sol", "beco do sol", "Escada Azul", "Rua Alta"]

fn pick<T: Copy>(edit rng: Rng, choices: [T]) -> T { choices[rng.below(choices.size)] }

fn sync_today(edit state: State, changes: [Text]) {
  text = scenes.upload("{state.version}", state.version, changes)
  _ = merge_upload(edit state, "ana", text)
}

fn junctions(state: State) -> List<Int> {
  state.landmarks.all().keys().filter(id => state.landmark(id).is_junction)
}

fn change_at_random(edit state: State, edit rng: Rng) {
  (lane, heading) = (pick(edit rng, state.lanes.all().keys()), pick(edit rng, Heading.all))
  marks = state.lane(lane).walk(state.current(), heading).filter(it => it.kind is not :door(_))
  mark = pick(edit rng, marks[..marks.size - 1]).id
  place = "just {if heading is :up { "above" } else { "below" }} #{mark}, #{lane}"
  (name, side) = (pick(edit rng, names), pick(edit rng, Side.all).name)
  match rng.below(16) {
    0..=2 => {
      // The new lane leads either to a junction that's there, or to one that's added with it.
      bottom = pick(edit rng, junctions(state))
      top = pick(edit rng, junctions(state).filter(id => id != bottom) + [state.last_id + 1])
      (lane_name, kind) = (pick(edit rng, lane_names), pick(edit rng, LaneKind.all).name)
      if top > state.last_id { sync_today(edit state, [scenes.entrance(name)]) }
      sync_today(edit state, [scenes.lane(lane_name, "#{bottom}", "#{top}", kind)])
    }
    3 => {
      ends = marks.filter(it => it.kind is :junction)
      sync_today(edit state, [scenes.close("#{lane}", "#{ends[0].id}", "#{ends[1].id}")])
    }
    4 => if state.doors.all().keys().last() is some(door) {
      move = json.object().put("map_version", state.version).put("at", place).put("side", side)
      moves.apply(edit state, "sofia", door, json.decode<Move>(move.finish()))
    }
    5 => sync_today(edit state, [scenes.rename("#{mark}", name)])
    6..=8 => sync_today(edit state, [scenes.split(name, place)])
    9..=11 => sync_today(edit state, [scenes.landmark(name, side, place)])
    else => sync_today(edit state, [scenes.door(side, place)])
  }
}

fn sounds_like(one: Str, other: Str) -> Bool {
  spoken = [one, other].map(name => name.lower_ascii().replace(" ", "").replace("the", ""))
  spoken[0] == spoken[1]
}

fn number_of(ordinal: Str) -> Int {
  words = "first second third fourth fifth sixth seventh eighth ninth tenth eleventh twelfth "
    + "thirteenth fourteenth fifteenth sixteenth seventeenth eighteenth nineteenth twentieth"

  if words.words().list().find(ordinal) is some(index) { return index + 1 }
  ordinal[..ordinal.size - 2].to_int() else panic("it isn't an ordinal")
}

fn around(text: Str, separator: Str) -> (Text, Text) {
  (before, after) = text.cut_text(separator)
  (before, after else panic("the words make no sense"))
}

// Returns the positions of the things that fit, in the order that the walker meets them.
fn positions(ahead: [Thing], fits: fn(Thing) -> Bool) -> List<Int> {
  List.filled_by(ahead.size, at => at).filter(at => fits(ahead[at]))
}

// Returns where the walker stops for "the bar", or for "the bar (the second one you come to)".
fn find_landmark(state: State, ahead: [Thing], words: Str) -> Int {
  (name, brackets) = words.cut_text(" (the ")
  namesakes =
    positions(ahead, it => it.kind is not :door(_) and sounds_like(state.name_of(it.id), name))

  which = brackets else return namesakes[0]
  nth = number_of(which.strip_suffix(" one you come to)") else panic("the words make no sense"))
  found = namesakes.filter(at => at > 0)[nth - 1]
  expect found != namesakes[0]  // The brackets are only there when they're needed.
  found
}

// Returns where the walker stops for the words that end a step.
fn find_end(state: State, ahead: [Thing], words: Str) -> Int {
  if not words.contains(" door on the ") { return find_landmark(state, ahead, words) }
  (ordinal, rest) = around(words.trim_prefix("the "), " door on the ")
  (side, start) = around(rest, " ")
  from = find_landmark(state, ahead, around(start, " ").1)
  doors = positions(ahead, it => it.kind is :door(its_side) and its_side.name == side)
  doors.filter(at => at > from)[number_of(ordinal) - 1]
}

// Walks one step from the junction `here`, and returns the id of what the walker stops at. Words
// can't tell apart lanes of one name that leave it the same way, so only then is `hint` used.
fn follow(state: State, here: Int, text: Str, hint: Int) -> Int {
  (from, rest) = around(text.trim_prefix("From ").trim_suffix("."), ", ")
  expect sounds_like(from, state.name_of(here))
  (way, end) = around(rest, " to ")
  verbs = ["walk up ", "climb the stairs of ", "walk down ", "go down the stairs of "]
  said = verbs.find_where(it => way.starts_with(it)) else panic("the words make no sense")
  heading: Heading = if said < 2 { :up } else { :down }
  ways = state.landmark(here).lanes.filter(id => {
    sounds_like(state.lane(id).name, way.trim_prefix(verbs[said]))
      and state.lane(id).walk(state.current(), heading).last()?.id != here
  })

  expect ways.has(hint)
  lane = state.lane(if ways.size == 1 { ways[0] } else { hint })
  walk = lane.walk(state.current(), heading)
  ahead = walk[walk.find_where(it => it.id == here) else panic("the walker is lost")..]
  there = ahead[find_end(state, ahead, end)].id

  ends = [here, there].map(id => lane.position(state.current(), id) else panic("it's lost"))
  crossed = lane.closed_stretches()[min(ends[0], ends[1])..max(ends[0], ends[1])]
  expect not crossed.has(true)
  there
}

test "a walker who follows only the words ends at the door, by open passages" (seed: u32) {
  set_time_limit(120s)
  var state = State(), rng = random.new(seed)
  sync_today(edit state, [
    scenes.entrance("the corner"),
    scenes.entrance("the bar"),
    scenes.lane("Beco do Sol", "#1", "#2"),
  ])

  for _ in 0..40 { change_at_random(edit state, edit rng) }
  for start in junctions(state) {
    for door in state.doors.all().keys() {
      way = directions(state, start, door) catch :no_open_route { continue }
      var here = start
      for step in way.steps {
        here = follow(state, here, step.text, hint: step.lane)
        expect here == step.to
      }

      expect here == door
    }
  }
}
