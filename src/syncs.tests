// Compares the service with a plain model, in which each carrier has a real copy of the map and
// edits it as a list. The model knows nothing of views or stamps, and words its own descriptions.
import random
import ./addresses
import ./directions
import ./lanes { Heading, Side }
import ./scenes
import ./wording { Description }

type Carrier = ana | bia | caio
type Sort = door | landmark | junction
type LaneIndex = Int where 0 <= it < 3

// Picks a place or a passage. The numbers wrap around the choices that there are.
data Pick { lane: LaneIndex, heading: Heading, near: u8, far: u8 }

type Step =
  | add_door(Carrier, Pick, Side)
  | add(Carrier, Pick, Sort, Side)
  | rename(Carrier, Pick)
  | set_closed(Carrier, Pick, Bool)
  | sync(Carrier)
  | merge_a_duplicate

type Steps = List<Step> where it.size <= 60

// An item's id is negative until it's synced.
data Item { id: Int, sort: Sort, is_left: Bool = false, name: Text = "" }
data Sheet { version: Int, lanes: List<List<Item>> }
data Sign { lane: Int, ends: List<Int>, is_closed: Bool, seen: Int, version: Int = 0 }
data Device { download: Sheet, sheet: Sheet, changes: List<Text> = [], signs: List<Sign> = [] }
data Added { id: Int, by: Carrier, download: Sheet }

data World {
  state: State,
  devices: List<Device>,
  names_used: Int = 0,
  signs: List<Sign> = [],
  doors: List<Added> = [],
  descriptions: List<(Int, Text, Int)> = [],  // each with its version and its door
  merged_into: Map<Int, Int> = Map(),
}

// Three lanes make a triangle. Their ids are 4, 5 and 6, and the entrance's is 1.
fn new_world() -> World {
  var state = State()
  _ = merge(edit state, "sofia", json.decode<Upload>(scenes.upload("start", 0, [
    scenes.entrance("foot"),
    scenes.junction("bend"),
    scenes.junction("peak"),
    scenes.lane("lane 0", "foot", "bend"),
    scenes.lane("lane 1", "bend", "peak"),
    scenes.lane("lane 2", "foot", "peak"),
  ])))

  sheet = download(state)
  World { state, devices: List.filled(3, Device { download: sheet, sheet }) }
}

fn download(state: State) -> Sheet {
  lanes = List.filled_by(3, index => state.lane(4 + index).walk(state.current(), :up).map(thing => {
    match thing.kind {
      :junction => Item { id: thing.id, sort: :junction, name: state.name_of(thing.id) }
      :landmark(side) => Item {
        id: thing.id,
        sort: :landmark,
        is_left: side is :left,
        name: state.name_of(thing.id),
      }
      :door(side) => Item { id: thing.id, sort: :door, is_left: side is :left }
    }
  }))

  Sheet { version: state.version, lanes }
}

fn as_walked(items: [Item], heading: Heading) -> List<Item> {
  if heading is :up { return copy items }
  items.reversed()
    .map(item => Item { ..item, is_left: item.sort is not :junction and not item.is_left })
}

// Words for the item at `at`, as "second door on the left above x, lane 0" or "above x, lane 0".
fn words_for(sheet: Sheet, pick: Pick, at: Int) -> Text {
  items = as_walked(sheet.lanes[pick.lane], pick.heading)
  marks = List.filled_by(at + 1, i => i).filter(i => items[i].sort is not :door)
  start = if items[at].sort is :door { marks[pick.far % marks.size] } else { at }
  tail =
    "{if pick.heading is :up { "above" } else { "below" }} {items[start].name}, lane {pick.lane}"
  if start == at { return tail }
  nth = items[start..at + 1].count(item => item.sort is :door and item.is_left == items[at].is_left)
  suffix = if nth % 100 / 10 == 1 { "th" } else { ["th", "st", "nd", "rd"].get(nth % 10) else "th" }
  "{nth}{suffix} door on the {if items[at].is_left { "left" } else { "right" }} {tail}"
}

fn World.new_name(edit self) -> Text {
  @names_used += 1
  "mark {@names_used}"
}

fn Device.add(edit self, pick: Pick, sort: Sort, side: Side, name: Text) {
  var items = as_walked(@sheet.lanes[pick.lane], pick.heading)
  at = pick.near % (items.size - 1)
  place = "just {if items[at].sort is :door { "past " } else { "" }}{words_for(@sheet, pick, at)}"
  @changes.push(match sort {
    :door => scenes.door(side.name, place)
    :landmark => scenes.landmark(name, side.name, place)
    :junction => scenes.split(name, place)
  })

  is_left = sort is not :junction and side is :left
  items.insert(at + 1, Item { id: -@changes.size, sort, is_left, name })
  @sheet.lanes[pick.lane] = as_walked(items, pick.heading)
}

fn Device.rename(edit self, pick: Pick, name: Text) {
  marks = @sheet.lanes[pick.lane].filter(item => item.sort is not :door)
  mark = marks[pick.near % marks.size]
  @changes.push(scenes.rename(mark.name, name))
  for edit items in @sheet.lanes {
    for edit item in items {
      if item.id == mark.id { item.name = name }
    }
  }
}

fn Device.set_closed(edit self, pick: Pick, is_closed: Bool) {
  junctions =
    as_walked(@sheet.lanes[pick.lane], pick.heading).filter(item => item.sort is :junction)
  at = pick.near % (junctions.size - 1)
  (from, to, lane) = (junctions[at], junctions[at + 1], "lane {pick.lane}")
  @changes.push(
    if is_closed {
      scenes.close(lane, from.name, to.name)
    } else {
      scenes.reopen(lane, from.name, to.name)
    }
  )
  @signs.push(Sign { lane: pick.lane, ends: [from.id, to.id], is_closed, seen: @download.version })
}

fn index_of(items: [Item], id: Int) -> Int {
  items.find_where(item => item.id == id) else panic("it's lost")
}

fn World.sync(edit self, carrier: Carrier) {
  device = @devices[Int(carrier)]
  if not device.changes.is_empty() {
    text = scenes.upload("{@state.version}", device.download.version, device.changes)
    receipt = merge(edit @state, carrier.name, json.decode<Upload>(text))
    now = download(@state)

    // The merged map has all of the carrier's sheet, in the carrier's order.
    for lane, items in device.sheet.lanes {
      mine = items
        .map(item => (real_id(item.id, receipt), item.sort, item.is_left))
        .filter(((id, _, _)) => not @merged_into.has(id))

      merged = now.lanes[lane].map(item => (item.id, item.sort, item.is_left))
      expect merged.filter(item => mine.has(item)) == mine

      for item in items.filter(item => item.id < 0 and item.sort is :door) {
        door = Added { id: real_id(item.id, receipt), by: carrier, download: device.download }
        twins = @twins_of(door, now, lane)
        expect (@state.reviews.get(door.id)?.others else []).sorted() == twins.sorted()
        expect receipt.possible_duplicates.has(door.id) == not twins.is_empty()
        @doors.push(door)
      }
    }

    for sign in device.signs {
      @signs.push(Sign {
        ..sign,
        ends: sign.ends.map(id => real_id(id, receipt)),
        version: receipt.version,
      })
    }
  }

  sheet = download(@state)
  @devices[Int(carrier)] = Device { download: sheet, sheet }
  @write_down_descriptions(sheet)
}

fn real_id(id: Int, receipt: Receipt) -> Int {
  if id < 0 { receipt.ids[-id - 1] } else { id }
}

// Returns the doors that others added in this one's gap, and that its carrier didn't have.
fn World.twins_of(self, door: Added, now: Sheet, lane: Int) -> List<Int> {
  items = now.lanes[lane]
  at = index_of(items, door.id)
  @doors.filter_map(other => {
    other_at = try items.find_where(item => item.id == other.id)
    is_shown = door.download.lanes[lane].any(item => item.id == other.id)
    is_apart = items[min(at, other_at)..max(at, other_at)].any(item => {
      (item.sort is :junction or item.is_left == items[at].is_left)
        and [door, other].all(added => added.download.lanes[lane].any(had => had.id == item.id))
    })

    is_same_side = items[other_at].is_left == items[at].is_left
    if other.by != door.by and is_same_side and not is_shown and not is_apart {
      other.id
    } else {
      none
    }
  })
}

fn World.write_down_descriptions(edit self, sheet: Sheet) {
  for lane in 0..3 {
    for heading in Heading.all {
      for at, item in as_walked(sheet.lanes[lane], heading) {
        if item.sort is not :door { continue }
        pick = Pick { lane, heading, near: 0, far: u8.wrap(sheet.version + at) }
        @descriptions.push((sheet.version, words_for(sheet, pick, at), item.id))
      }
    }
  }
}

fn World.merge_a_duplicate(edit self) {
  (id, review) = @state.reviews.all().to_list().first() else return
  duplicates.decide(edit @state, id, :same(duplicates.SameAs { door: review.others[0] }))
  @merged_into[id] = review.others[0]
}

fn World.check_descriptions(self) {
  for (version, text, id) in @descriptions {
    var survivor = id
    while @merged_into.get(survivor) is some(older) { survivor = older }
    found = finding.door(@state, View { version }, Description.read(text) else panic("unreadable"))
    reply = addresses.door_reply(@state, found)
    expect found == id and reply.id == survivor
    expect finding.door(@state, @state.current(), reply.address) == survivor
  }
}

// The stretch above `at` is closed if a sign closed it, and nobody who saw that has reopened it.
fn World.is_closed(self, now: Sheet, lane: Int, at: Int) -> Bool {
  here = @signs.filter(sign => {
    sign.lane == lane and sign.ends.count(id => index_of(now.lanes[lane], id) <= at) == 1
  })

  for i, sign in here {
    is_lifted = here[i + 1..].any(later => {
      not later.is_closed and (sign.version <= later.seen or sign.version == later.version)
    })

    if sign.is_closed and not is_lifted { return true }
  }

  false
}

// Returns how many items from the entrance each item is, by open stretches.
fn World.distances(self, now: Sheet) -> Map<Int, Int> {
  var distances = Map.of_pairs([(1, 0)]), reached: List<Int> = [1], done = 0
  while reached.get(done) is some(id) {
    done += 1
    for lane, items in now.lanes {
      at = items.find_where(item => item.id == id) else continue
      for next in [at - 1, at + 1] {
        item = items.get(next) else continue
        if distances.has(item.id) or @is_closed(now, lane, min(at, next)) { continue }
        distances[item.id] = (distances.get(id) else panic("it's reached")) + 1
        reached.push(item.id)
      }
    }
  }

  distances
}

fn World.check_directions(self) {
  now = download(@state)
  distances = @distances(now)
  for door in @doors.filter(door => not @merged_into.has(door.id)) {
    distance = distances.get(door.id) else {
      expect directions.directions(@state, 1, door.id) fails Refusal.no_open_route
      continue
    }

    var here = 1, walked = 0
    for step in directions.directions(@state, 1, door.id).steps {
      lane = step.lane - 4
      (from, to) = (index_of(now.lanes[lane], step.from), index_of(now.lanes[lane], step.to))
      expect step.from == here and (from < to) == (step.heading is :up)
      for at in min(from, to)..max(from, to) { expect not @is_closed(now, lane, at) }
      walked += (to - from).abs()
      here = step.to

      if here == door.id {
        words = step.text.cut_text(" to the ").1 else panic("there's no count")
        description =
          Description.read("{words.trim_suffix(".")}, lane {lane}") else panic("unreadable")
        expect finding.door(@state, @state.current(), description) == door.id
        expect description.start.heading == step.heading
      }
    }

    expect here == door.id and walked == distance
  }
}

fn run(steps: [Step]) -> World {
  var world = new_world()
  for step in steps {
    name = world.new_name()
    match step {
      :add_door(who, pick, side) => world.devices[Int(who)].add(pick, :door, side, "")
      :add(who, pick, sort, side) => world.devices[Int(who)].add(pick, sort, side, name)
      :rename(who, pick) => world.devices[Int(who)].rename(pick, name)
      :set_closed(who, pick, is_closed) => world.devices[Int(who)].set_closed(pick, is_closed)
      :sync(who) => world.sync(who)
      :merge_a_duplicate => world.merge_a_duplicate()
    }
  }

  for carrier in Carrier.all { world.sync(carrier) }
  world.check_descriptions()
  world.check_directions()
  world
}

test "the service agrees with carriers who each edit their own copy" (steps: Steps) {
  set_time_limit(120s)
  _ = run(steps)
}

// Generated lists are mostly short, so this makes long ones, in which lanes fill up.
test "the service agrees with the model over busy weeks" {
  set_time_limit(120s)
  var merges = 0
  for seed in 0..30 {
    var rng = random.new(seed), steps = List<Step>()
    for _ in 0..120 {
      (who, side, heading) =
        (Carrier.all[rng.below(3)], Side.all[rng.below(2)], Heading.all[rng.below(2)])
      pick = Pick { lane: rng.below(3), heading, near: u8(rng.below(256)), far: u8(rng.below(256)) }
      steps.push(match rng.below(12) {
        0 => :merge_a_duplicate
        1 => :rename(who, pick)
        2 | 3 => :set_closed(who, pick, rng.below(3) == 0)
        4 | 5 => :sync(who)
        else => :add(who, pick, [Sort.door, :door, :landmark, :junction][rng.below(4)], side)
      })
    }

    merges += run(steps).merged_into.size
  }

  expect merges > 30
}
