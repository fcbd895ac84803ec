// Compares the service with a plain model, in which each carrier has a real copy of the map and
// edits it as a list. The model knows nothing of views or stamps, and words its own descriptions.
import graph
import random
import server/saved_state
import ./accounts { Role }
import ./addresses
import ./directions
import ./lanes { Heading, Side, Thing }
import ./moves { Move }
import ./scenes
import ./wording { Description, Place }

type Carrier = ana | bia | caio
type Sort = door | landmark | junction
type LaneIndex = Int where 0 <= it < 3

// Picks a place or a passage. The numbers wrap around the choices that there are.
data Pick { lane: LaneIndex, heading: Heading, near: u8, far: u8 }

type Step =
  | add_door(Carrier, Pick, Side)
  | add(Carrier, Pick, Sort, Side)
  | rename(Carrier, Pick)
  | set_closed(Carrier, Pick, Bool)
  | sync(Carrier)
  | sync_without_download(Carrier)
  | merge_a_duplicate(u8, u8)
  | keep_both_doors
  | move_a_door(Carrier, u8, Pick, Side)
  | move_by_old_map(Carrier, u8, Pick, Side)

type Steps = List<Step> where it.size <= 60

// An item's id is negative until it's synced.
data Item { id: Int, sort: Sort, is_left: Bool = false, name: Text = "" }
data Sheet { version: Int, lanes: List<List<Item>> }
data Sign { lane: Int, ends: List<Int>, is_closed: Bool, seen: List<Int>, version: Int = 0 }

data Device {
  download: Sheet,
  sheet: Sheet,
  earlier_syncs: List<Int> = [],
  changes: List<Text> = [],
  signs: List<Sign> = [],
}

// `by` is none for a door that a supervisor has moved.
data Added { id: Int, by: Carrier?, download: Sheet }

data Merge { into: Int, version: Int, is_across_lanes: Bool }

data World {
  state: State,
  devices: List<Device>,
  names_used: Int = 0,
  signs: List<Sign> = [],
  doors: List<Added> = [],
  descriptions: List<(View, Text, Int)> = [],  // each with its map and its door
  merged_into: Map<Int, Merge> = Map(),
  moved_in: Map<Int, Int> = Map(),     // the version of each door's last move
  seen_orders: List<(Int, Int)> = [],  // ids that someone put in order, the lower one first
  shifted_in: List<Int> = [0, 0, 0],   // the version of the last verdict that reordered each lane
  doubts: Int = 0,
  refusals: Int = 0,
}

// Makes a write as the server would, and expects the rules about stored data to allow it.
fn World.write<E>(edit self, role: Role, make_edit: fn(edit State) fails E) {
  var after = copy @state, tx = saved_state.fake_tx("someone", Moment.epoch(), role.rank)
  make_edit(edit after)
  saved_state.run_rules(@state, after, edit tx)
  expect tx.broken_rule is none
  @state = after
}

// Three lanes make a triangle. Their ids are 4, 5 and 6, and the entrance's is 1.
fn new_world() -> World {
  var state = State()
  _ = merge(edit state, "sofia", json.decode<Upload>(scenes.upload("start", 0, [
    scenes.entrance("foot"),
    scenes.junction("bend"),
    scenes.junction("peak"),
    scenes.lane("lane 0", "foot", "bend"),
    scenes.lane("lane 1", "bend", "peak"),
    scenes.lane("lane 2", "foot", "peak"),
  ])))

  sheet = download(state)
  World { state, devices: List.filled(3, Device { download: sheet, sheet }) }
}

fn download(state: State) -> Sheet {
  lanes = List.filled_by(3, index => state.lane(4 + index).walk(state.current(), :up).map(thing => {
    match thing.kind {
      :junction => Item { id: thing.id, sort: :junction, name: state.name_of(thing.id) }
      :landmark(side) => Item {
        id: thing.id,
        sort: :landmark,
        is_left: side is :left,
        name: state.name_of(thing.id),
      }
      :door(side) => Item { id: thing.id, sort: :door, is_left: side is :left }
    }
  }))

  Sheet { version: state.version, lanes }
}

fn as_walked(items: [Item], heading: Heading) -> List<Item> {
  if heading is :up { return copy items }
  items.reversed()
    .map(item => Item { ..item, is_left: item.sort is not :junction and not item.is_left })
}

// Words for the item at `at`, as "second door on the left above x, lane 0" or "above x, lane 0".
fn words_for(sheet: Sheet, pick: Pick, at: Int) -> Text {
  items = as_walked(sheet.lanes[pick.lane], pick.heading)
  marks = List.filled_by(at + 1, i => i).filter(i => items[i].sort is not :door)
  start = if items[at].sort is :door { marks[pick.far % marks.size] } else { at }
  tail =
    "{if pick.heading is :up { "above" } else { "below" }} {items[start].name}, lane {pick.lane}"
  if start == at { return tail }
  nth = items[start..at + 1].count(item => item.sort is :door and item.is_left == items[at].is_left)
  suffix = if nth % 100 / 10 == 1 { "th" } else { ["th", "st", "nd", "rd"].get(nth % 10) else "th" }
  "{nth}{suffix} door on the {if items[at].is_left { "left" } else { "right" }} {tail}"
}

fn place_past(sheet: Sheet, pick: Pick, at: Int) -> Text {
  is_door = as_walked(sheet.lanes[pick.lane], pick.heading)[at].sort is :door
  "just {if is_door { "past " } else { "" }}{words_for(sheet, pick, at)}"
}

fn World.new_name(edit self) -> Text {
  @names_used += 1
  "mark {@names_used}"
}

fn Device.add(edit self, pick: Pick, sort: Sort, side: Side, name: Text) {
  var items = as_walked(@sheet.lanes[pick.lane], pick.heading)
  at = pick.near % (items.size - 1)
  place = place_past(@sheet, pick, at)
  @changes.push(match sort {
    :door => scenes.door(side.name, place)
    :landmark => scenes.landmark(name, side.name, place)
    :junction => scenes.split(name, place)
  })

  is_left = sort is not :junction and side is :left
  items.insert(at + 1, Item { id: -@changes.size, sort, is_left, name })
  @sheet.lanes[pick.lane] = as_walked(items, pick.heading)
}

fn Device.rename(edit self, pick: Pick, name: Text) {
  marks = @sheet.lanes[pick.lane].filter(item => item.sort is not :door)
  mark = marks[pick.near % marks.size]
  @changes.push(scenes.rename(mark.name, name))
  for edit items in @sheet.lanes {
    for edit item in items {
      if item.id == mark.id { item.name = name }
    }
  }
}

fn Device.set_closed(edit self, pick: Pick, is_closed: Bool) {
  junctions =
    as_walked(@sheet.lanes[pick.lane], pick.heading).filter(item => item.sort is :junction)
  at = pick.near % (junctions.size - 1)
  (from, to, lane) = (junctions[at], junctions[at + 1], "lane {pick.lane}")
  @changes.push(
    if is_closed {
      scenes.close(lane, from.name, to.name)
    } else {
      scenes.reopen(lane, from.name, to.name)
    }
  )
  seen = List.filled_by(@download.version + 1, version => version) + @earlier_syncs
  @signs.push(Sign { lane: pick.lane, ends: [from.id, to.id], is_closed, seen })
}

fn index_of(items: [Item], id: Int) -> Int {
  items.find_where(item => item.id == id) else panic("it's lost")
}

// Whether no supervisor has merged or moved this item since the sheet was downloaded.
fn World.is_still_as_on(self, sheet: Sheet, id: Int) -> Bool {
  not @merged_into.has(id) and (@moved_in.get(id) else 0) <= sheet.version
}

// The thing that an item on the sheet counts as today, if it still counts.
fn World.counts_as(self, sheet: Sheet, item_id: Int) -> Int? {
  var id = item_id, since = sheet.version
  while (@moved_in.get(id) else 0) <= since {
    merge = @merged_into.get(id) else return id
    if merge.is_across_lanes { break }
    (id, since) = (merge.into, merge.version)
  }

  none
}

// Returns the orders that someone saw as they put the thing with this id among those of the sheet.
fn World.orders_seen(self, sheet: Sheet, ids: [Int], id: Int) -> List<(Int, Int)> {
  at = ids.find(id) else panic("it's lost")
  ids[..at].filter_map(lower => (try @counts_as(sheet, lower), id))
    + ids[at + 1..].filter_map(upper => (id, try @counts_as(sheet, upper)))
}

// Returns each pair of different things on a lane whose order is known, the lower one first.
fn World.known_orders(self, items: [Item]) -> List<(Int, Int)> {
  ids = items.map(item => item.id)
  var uppers = Map<Int, List<Int>>()
  for (lower, upper) in @seen_orders {
    if ids.has(lower) and ids.has(upper) { uppers.get_or_insert(lower, []).push(upper) }
  }

  ids.flat_map(id => {
    above = graph.reachable([id], lower => uppers.get(lower) else [])
    above.filter_map(upper => if upper == id { none } else { (id, upper) })
  })
}

fn holds(items: [Item], order: (Int, Int)) -> Bool {
  index_of(items, order.0) < index_of(items, order.1)
}

fn World.has_verdict_since(self, sheet: Sheet, lane: Int) -> Bool {
  @shifted_in[lane] > sheet.version or sheet.lanes[lane].any(item => @merged_into.has(item.id))
}

// A change is only refused after a verdict on its lane. Unless doors have shifted there, it must
// also be out of order when it's put right next to its anchor's spot.
fn World.check_refusal(self, device: Device, index: Int) {
  lane = device.sheet.lanes.find_where(items => items.any(item => item.id == -index - 1))
    else panic("that change adds nothing to a lane")
  expect @has_verdict_since(device.sheet, lane)
  if @shifted_in[lane] > 0 { return }

  var state = copy @state
  earlier = device.changes[..index] + [scenes.junction("so that there's a change")]
  text = scenes.upload("earlier", device.download.version, earlier, device.earlier_syncs)
  version = merge(edit state, "anyone", json.decode<Upload>(text)).version
  view = View { version: device.download.version, own: device.earlier_syncs + [version] }
  place = json.parse(device.changes[index]).at("at").decode<Place>()
  anchor = finding.anchor(state, view, place)
  state.edit_lane(anchor.lane, edited => {
    at = edited.position(view, anchor.id) else panic("it's lost")
    stamp = Stamp { version, member: "anyone", based_on: view.version }
    edited.add_past(at, anchor.heading, Thing { id: 0, kind: :door(:left) }, stamp)
  })

  ids = state.lane(anchor.lane).walk(view, :up).map(thing => thing.id)
  items = download(state).lanes[lane]
  expect not @orders_seen(device.download, ids, 0).all(order => holds(items, order))
}

fn World.upload(edit self, carrier: Carrier) {
  var device = copy @devices[Int(carrier)]
  if device.changes.is_empty() { return }
  text =
    scenes.upload("{@state.version}", device.download.version, device.changes, device.earlier_syncs)
  before = download(@state)
  var receipt = Receipt { version: 0, ids: [], possible_duplicates: [] }
  @write(:carrier, state => {
    receipt = merge(edit state, carrier.name, json.decode<Upload>(text))
  }) catch error.Error(refusal) {
    expect refusal.status == 409 and refusal.code == "order_changed"
    index = error.field_of(refusal).trim_prefix("changes[").trim_suffix("]").to_int()
    @check_refusal(device, index else panic("no change is named"))
    @refusals += 1
    @devices[Int(carrier)] = Device { download: before, sheet: before }
    return
  }

  now = download(@state)

  for lane, items in device.sheet.lanes {
    ids = items.map(item => real_id(item.id, receipt))
    for item in items.filter(item => item.id < 0) {
      orders = @orders_seen(device.download, ids, real_id(item.id, receipt))
      for order in orders { expect holds(now.lanes[lane], order) }
      @seen_orders += orders
    }

    // The merged map has all of the carrier's sheet, in the carrier's order, unless a verdict has
    // since shifted doors.
    mine = items
      .map(item => (real_id(item.id, receipt), item.sort, item.is_left))
      .filter(((id, _, _)) => @is_still_as_on(device.download, id))

    merged = now.lanes[lane].map(item => (item.id, item.sort, item.is_left))
    expect mine.all(item => merged.has(item))
    if @shifted_in[lane] <= device.download.version {
      expect merged.filter(item => mine.has(item)) == mine
    }

    // The sync itself reorders nothing.
    earlier = before.lanes[lane].map(item => (item.id, item.sort, item.is_left))
    expect merged.filter(item => earlier.has(item)) == earlier

    for item in items.filter(item => item.id < 0 and item.sort is :door) {
      door = Added { id: real_id(item.id, receipt), by: carrier, download: device.download }
      twins = @twins_of(door, now, lane)
      expect (@state.reviews.get(door.id)?.others else []).sorted() == twins.sorted()
      expect receipt.possible_duplicates.has(door.id) == not twins.is_empty()
      @doors.push(door)
    }
  }

  for sign in device.signs {
    @signs.push(Sign {
      ..sign,
      ends: sign.ends.map(id => real_id(id, receipt)),
      version: receipt.version,
    })
  }

  for edit items in device.sheet.lanes {
    for edit item in items { item.id = real_id(item.id, receipt) }
  }

  device.earlier_syncs.push(receipt.version)
  @devices[Int(carrier)] = Device { ..device, changes: [], signs: [] }
  @write_down_descriptions(device.sheet, device.earlier_syncs)
}

fn World.sync(edit self, carrier: Carrier) {
  @upload(carrier)
  sheet = download(@state)
  @devices[Int(carrier)] = Device { download: sheet, sheet }
  @write_down_descriptions(sheet, earlier_syncs: [])
}

fn real_id(id: Int, receipt: Receipt) -> Int {
  if id < 0 { receipt.ids[-id - 1] } else { id }
}

fn World.has_in_place(self, sheet: Sheet, id: Int) -> Bool {
  @is_still_as_on(sheet, id) and sheet.lanes.any(items => items.any(item => item.id == id))
}

// Returns the doors that others added in this one's gap, and that its carrier didn't have.
fn World.twins_of(self, door: Added, now: Sheet, lane: Int) -> List<Int> {
  items = now.lanes[lane]
  at = index_of(items, door.id)
  @doors.filter_map(other => {
    other_at = try items.find_where(item => item.id == other.id)
    is_shown = @has_in_place(door.download, other.id)
    is_apart = items[min(at, other_at)..max(at, other_at)].any(item => {
      (item.sort is :junction or item.is_left == items[at].is_left)
        and [door, other].all(added => @has_in_place(added.download, item.id))
    })

    is_same_side = items[other_at].is_left == items[at].is_left
    if other.by != door.by and is_same_side and not is_shown and not is_apart {
      other.id
    } else {
      none
    }
  })
}

fn World.write_down_descriptions(edit self, sheet: Sheet, earlier_syncs: [Int]) {
  for lane in 0..3 {
    for heading in Heading.all {
      for at, item in as_walked(sheet.lanes[lane], heading) {
        if item.sort is not :door { continue }
        pick = Pick { lane, heading, near: 0, far: u8.wrap(sheet.version + at) }
        view = View { version: sheet.version, own: earlier_syncs }
        @descriptions.push((view, words_for(sheet, pick, at), item.id))
      }
    }
  }
}

fn World.survivor(self, id: Int) -> Int {
  if @merged_into.get(id) is some(merge) { @survivor(merge.into) } else { id }
}

fn World.merge_a_duplicate(edit self, which: u8, candidate: u8) {
  reviews = @state.reviews.all().to_list()
  if reviews.is_empty() { return }
  (id, review) = reviews[which % reviews.size]
  @merge_into(id, review.others[candidate % review.others.size])
}

fn World.merge_into(edit self, id: Int, other: Int) {
  (before, stays) = (download(@state), @survivor(other))
  verdict: duplicates.Verdict = :same(duplicates.SameAs { door: other })
  var was_warned = false
  @write(:supervisor, state => was_warned = duplicates.decide(edit state, id, verdict))
  now = download(@state)
  expect now.version == before.version + 1

  lane =
    before.lanes.find_where(items => items.any(item => item.id == stays)) else panic("it's lost")
  is_across_lanes = not before.lanes[lane].any(item => item.id == id)
  held = @known_orders(before.lanes[lane]).filter(order => holds(before.lanes[lane], order))
  @merged_into[id] = Merge { into: stays, version: now.version, is_across_lanes }
  if is_across_lanes {
    @seen_orders.retain(order => order.0 != id and order.1 != id)
  }

  @seen_orders = with_one_door(@seen_orders, id, stays)

  var expected = before.lanes.map(items => items.filter(item => item.id != id))
  unshifted = copy expected[lane]
  its_orders = @known_orders(unshifted).filter(order => order.0 == stays or order.1 == stays)
  marks = unshifted.filter(item => item.sort is not :door)
  is_in_doubt = is_across_lanes
    or its_orders.any(order => its_orders.has((order.1, order.0)))
    or any at, mark in marks {
      its_orders.has((stays, mark.id))
        and marks[at..].any(upper => its_orders.has((upper.id, stays)))
    }

  expect was_warned == is_in_doubt
  if is_in_doubt {
    @doubts += 1
  } else if not its_orders.all(order => holds(unshifted, order)) {
    items = now.lanes[lane]
    for order in its_orders + with_one_door(held, id, stays) { expect holds(items, order) }
    expect items.filter(item => item.sort is not :door) == marks
    expect items.sorted_by(item => item.id) == unshifted.sorted_by(item => item.id)
    expected[lane] = items
    @shifted_in[lane] = now.version
  }

  expect now.lanes == expected
}

fn with_one_door(orders: [(Int, Int)], merged: Int, stays: Int) -> List<(Int, Int)> {
  orders
    .map(((lower, upper)) => {
      (if lower == merged { stays } else { lower }, if upper == merged { stays } else { upper })
    })
    .filter(((lower, upper)) => lower != upper)
}

fn World.keep_both_doors(edit self) {
  id = @state.reviews.all().keys().last() else return
  before = download(@state)
  @write(:supervisor, state => { expect not duplicates.decide(edit state, id, :different) })
  expect download(@state) == before and not @state.reviews.has(id)
}

// A supervisor carries mail too, so any of the carriers may be the one who moves a door.
fn World.move_a_door(edit self, mover: Carrier, sheet: Sheet, which: u8, pick: Pick, side: Side) {
  standing = @doors.filter(door => not @merged_into.has(door.id))
  if standing.is_empty() { return }
  (id, before) = (standing[which % standing.size].id, download(@state))
  var items = as_walked(sheet.lanes[pick.lane], pick.heading)
  at = pick.near % (items.size - 1)
  move = json.object().put("map_version", sheet.version).put("side", side.name)
  text = move.put("at", place_past(sheet, pick, at)).finish()
  @write(:supervisor, state => {
    moves.apply(edit state, mover.name, id, json.decode<Move>(text))
  }) catch Refusal(refusal) {
    expect refusal.name == "order_changed" and @has_verdict_since(sheet, pick.lane)
    return
  }

  @moved_in[id] = @state.version
  @seen_orders.retain(order => order.0 != id and order.1 != id)

  // The door is in its new place and no other, and nothing else has moved.
  moved = Item { id, sort: :door, is_left: side is :left }
  items = items[..at + 1].filter(item => item.id != id)
    + [moved]
    + items[at + 1..].filter(item => item.id != id)

  (meant, now) = (as_walked(items, pick.heading), download(@state))
  orders = @orders_seen(sheet, meant.map(item => item.id), id)
  for order in orders { expect holds(now.lanes[pick.lane], order) }
  var expected = before.lanes.map(lane => lane.filter(item => item.id != id))
  expected[pick.lane].insert(index_of(now.lanes[pick.lane], id), meant[index_of(meant, id)])
  expect now.lanes == expected

  @seen_orders += orders
  @doors.retain(door => door.id != id)
  @doors.push(Added { id, by: none, download: sheet })
}

fn World.check_descriptions(self) {
  for (view, text, id) in @descriptions {
    survivor = @survivor(id)
    expect finding.view_of(@state, view.version, view.own) == view
    found = finding.door(@state, view, Description.read(text) else panic("unreadable"))
    reply = addresses.door_reply(@state, found)
    expect found == id and reply.id == survivor
    expect finding.door(@state, @state.current(), reply.address) == survivor
  }
}

// The stretch above `at` is closed if a sign closed it, and nobody who saw that has reopened it.
fn World.is_closed(self, now: Sheet, lane: Int, at: Int) -> Bool {
  here = @signs.filter(sign => {
    sign.lane == lane and sign.ends.count(id => index_of(now.lanes[lane], id) <= at) == 1
  })

  for i, sign in here {
    is_lifted = here[i + 1..].any(later => {
      not later.is_closed and (later.seen.has(sign.version) or sign.version == later.version)
    })

    if sign.is_closed and not is_lifted { return true }
  }

  false
}

// Returns how many items from the entrance each item is, by open stretches.
fn World.distances(self, now: Sheet) -> Map<Int, Int> {
  var distances = Map.of_pairs([(1, 0)]), reached: List<Int> = [1], done = 0
  while reached.get(done) is some(id) {
    done += 1
    for lane, items in now.lanes {
      at = items.find_where(item => item.id == id) else continue
      for next in [at - 1, at + 1] {
        item = items.get(next) else continue
        if distances.has(item.id) or @is_closed(now, lane, min(at, next)) { continue }
        distances[item.id] = (distances.get(id) else panic("it's reached")) + 1
        reached.push(item.id)
      }
    }
  }

  distances
}

fn World.check_directions(self) {
  now = download(@state)
  distances = @distances(now)
  for door in @doors.filter(door => not @merged_into.has(door.id)) {
    distance = distances.get(door.id) else {
      expect directions.directions(@state, 1, door.id) fails Refusal.no_open_route
      continue
    }

    var here = 1, walked = 0
    for step in directions.directions(@state, 1, door.id).steps {
      lane = step.lane - 4
      (from, to) = (index_of(now.lanes[lane], step.from), index_of(now.lanes[lane], step.to))
      expect step.from == here and (from < to) == (step.heading is :up)
      for at in min(from, to)..max(from, to) { expect not @is_closed(now, lane, at) }
      walked += (to - from).abs()
      here = step.to

      if here == door.id {
        words = step.text.cut_text(" to the ").1 else panic("there's no count")
        description =
          Description.read("{words.trim_suffix(".")}, lane {lane}") else panic("unreadable")
        expect finding.door(@state, @state.current(), description) == door.id
        expect description.start.heading == step.heading
      }
    }

    expect here == door.id and walked == distance
  }
}

fn run(steps: [Step]) -> World {
  var world = new_world()
  for step in steps {
    name = world.new_name()
    match step {
      :add_door(who, pick, side) => world.devices[Int(who)].add(pick, :door, side, "")
      :add(who, pick, sort, side) => world.devices[Int(who)].add(pick, sort, side, name)
      :rename(who, pick) => world.devices[Int(who)].rename(pick, name)
      :set_closed(who, pick, is_closed) => world.devices[Int(who)].set_closed(pick, is_closed)
      :sync(who) => world.sync(who)
      :sync_without_download(who) => world.upload(who)
      :merge_a_duplicate(which, candidate) => world.merge_a_duplicate(which, candidate)
      :keep_both_doors => world.keep_both_doors()
      :move_a_door(who, which, pick, side) => {
        world.move_a_door(who, download(world.state), which, pick, side)
      }
      :move_by_old_map(who, which, pick, side) => {
        world.move_a_door(who, world.devices[Int(who)].download, which, pick, side)
      }
    }
  }

  for carrier in Carrier.all { world.sync(carrier) }
  world.check_descriptions()
  world.check_directions()
  world
}

test "the service agrees with carriers who each edit their own copy" (steps: Steps) {
  set_time_limit(120s)
  _ = run(steps)
}

// Generated lists are mostly short, so this makes long ones, in which lanes fill up.
test "the service agrees with the model over busy weeks" {
  set_time_limit(120s)
  var merges = 0, moved = 0, shifted = 0, doubts = 0, refusals = 0
  for seed in 0..30 {
    var rng = random.new(seed), steps = List<Step>()
    for _ in 0..150 {
      (who, side, heading) =
        (Carrier.all[rng.below(3)], Side.all[rng.below(2)], Heading.all[rng.below(2)])
      pick = Pick { lane: rng.below(3), heading, near: u8(rng.below(256)), far: u8(rng.below(256)) }
      steps.push(match rng.below(17) {
        0 | 15 => :merge_a_duplicate(pick.near, pick.far)
        1 => :rename(who, pick)
        2 | 3 => :set_closed(who, pick, rng.below(3) == 0)
        4 | 5 => :sync(who)
        6 => :sync_without_download(who)
        7 => :move_a_door(who, u8(rng.below(256)), pick, side)
        16 => :move_by_old_map(who, u8(rng.below(256)), pick, side)
        8 => if rng.below(3) == 0 { :keep_both_doors } else { :add_door(who, pick, side) }
        else => :add(who, pick, [Sort.door, :door, :landmark, :junction][rng.below(4)], side)
      })
    }

    world = run(steps)
    merges += world.merged_into.size
    moved += world.moved_in.size
    shifted += world.shifted_in.count(version => version > 0)
    doubts += world.doubts
    refusals += world.refusals
  }

  expect merges > 30 and moved > 30 and shifted > 10 and doubts > 10 and refusals > 10
}

// A real door, and the carriers who notice it.
data Home { side: Side, seen_by: List<Carrier> }
type Street = List<Home> where it.size <= 12

test "once a real street's duplicates are merged, each carrier's doors are in their order" (
  street: Street,
  headings: [Heading; 3],
  seed: u8,
) {
  var world = new_world(), copies = List.filled(street.size, List<Int>()), rows = List<List<Int>>()
  for carrier in Carrier.all {
    heading = headings[Int(carrier)]
    var homes = List.filled_by(street.size, i => i).filter(i => street[i].seen_by.has(carrier))
    if heading is :down { homes.reverse() }
    for passed, home in homes {
      side: Side = if (street[home].side is :left) == (heading is :up) { :left } else { :right }
      pick = Pick { lane: 0, heading, near: u8(passed), far: 0 }
      world.devices[Int(carrier)].add(pick, :door, side, "")
      copies[home].push(world.state.last_id + 1 + passed)
    }

    world.upload(carrier)
    rows.push(world.devices[Int(carrier)].sheet.lanes[0].map(item => item.id))
  }

  var rng = random.new(seed)
  var pairs = copies.flat_map(ids => ids.filter(id => id != ids[0]).map(id => (id, ids[0])))
  rng.shuffle(edit pairs)
  for (id, other) in pairs { world.merge_into(id, other) }

  now = download(world.state).lanes[0]
  for row in rows {
    expect row.map(id => index_of(now, world.survivor(id))).is_sorted()
  }

  expect world.doubts == 0
  world.check_descriptions()
}

// The lanes and entrances, with names in place of ids.
fn without_ids(state: State) -> List<Text> {
  state.lanes.all().values().flat_map(lane => lane.spots.map(spot => {
    mark = state.landmarks.get(spot.thing.id)
    name = mark?.name_on(state.current()) else "a door"
    "{lane.name} {name} {mark?.is_entrance else false} {spot.closures.is_empty()}"
  }))
}

// Merges changes that Ana made on the first map, after Bia has synced the others.
fn merged_after(others: [Text], changes: [Text]) -> List<Text> {
  var state = new_world().state
  for n, other in others {
    _ = merge(edit state, "bia", json.decode<Upload>(scenes.upload("{n}", 1, [other])))
  }

  _ = merge(edit state, "ana", json.decode<Upload>(scenes.upload("mine", 1, changes)))
  without_ids(state)
}

test "an id in any label means the same whoever synced first, or else the sync is refused" {
  changes = [
    scenes.junction("a"),  // 7
    scenes.junction("b"),
    scenes.junction("c"),
    scenes.lane("x", "b", "c"),  // 10
    scenes.lane("y", "b", "c"),
    scenes.split("d", "just above b, y"),
    scenes.split("e", "just above d"),  // 13
    scenes.close("y", "b", "d"),
    each(
      scenes.lane("z", "#8", "c"),
      scenes.lane("z", "c", "#8"),
      scenes.door("left", "just above #13"),
      scenes.door("left", "just above b, #11"),
      scenes.landmark("f", "left", "just above #13"),
      scenes.split("f", "just above #13"),
      scenes.rename("#13", "f"),
      `{"type":"rename_landmark","landmark":"d","lane":"#11","name":"f"}`,
      `{"type":"set_entrance","junction":"#13","is_entrance":true}`,
      scenes.close("#11", "b", "c"),
      scenes.close("y", "#13", "c"),
      scenes.close("y", "c", "#13"),
      scenes.reopen("#11", "b", "c"),
    ),
  ]

  (meant, ids_taken) = (merged_after([], changes), each(0..4))
  others = List.filled(ids_taken, scenes.junction("elsewhere")) + [scenes.rename("foot", "foot")]
  merged = merged_after(others, changes) catch error.Error { status: 404 | 409, .. } {
    expect ids_taken > 0
    return
  }

  expect merged == meant
}

test "a passage that's reported closed every day for a year takes no more room" {
  var world = new_world()
  for day in 1..=365 {
    text = scenes.upload("{day}", day, [scenes.close("lane 0", "foot", "bend")])
    world.write(:carrier, state => _ = merge(edit state, "ana", json.decode<Upload>(text)))
  }

  expect world.state.lane(4).spots[0].closures.size == 1
}
