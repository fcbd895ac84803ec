// Compares the service with a plain model, in which each carrier has a real copy of the map and
// edits it as a list. The model knows nothing of views or stamps, and words its own descriptions.
import graph
import random { Rng }
import server/saved_state
import ./accounts { Role }
import ./addresses
import ./directions
import ./duplicates
import ./lanes { Heading, Side, Thing }
import ./merging
import ./moves { Move }
import ./removals
import ./scenes
import ./twins
import ./wording { Description, Place }
import ./closing

type Carrier = ana | bia | caio
type Sort = door | landmark | junction
type LaneIndex = Int where 0 <= it < 7

// Picks a place or a passage. The numbers wrap around the choices that there are.
data Pick { lane: LaneIndex, heading: Heading, near: u8, far: u8 }

// Returns the pick with its lane wrapped around those that the sheet has.
fn Pick.on(self, sheet: Sheet) -> Pick {
  lanes = sheet.lane_indexes()
  Pick { ..self, lane: lanes[@lane % lanes.size] }
}

type Step =
  | add_door(Carrier, Pick, Side)
  | add(Carrier, Pick, Sort, Side)
  | rename(Carrier, Pick)
  | set_closed(Carrier, Pick, Bool)
  | sync(Carrier)
  | sync_without_download(Carrier)
  | merge_a_duplicate(u8, u8)
  | keep_both_doors
  | move_a_door(Carrier, u8, Pick, Side)
  | move_by_old_map(Carrier, u8, Pick, Side)
  | remove_a_door(u8)
  | merge_lanes(u8)
  | merge_marks(Pick, Pick)

type Steps = List<Step> where it.size <= 60

// An item's id is negative until it's synced.
data Item { id: Int, sort: Sort, is_left: Bool = false, name: Text = "" }

// A lane that has joined another is empty.
data Sheet { version: Int, lanes: List<List<Item>> }

fn Sheet.lane_indexes(self) -> List<Int> {
  List.filled_by(@lanes.size, i => i).filter(i => not @lanes[i].is_empty())
}

data Sign {
  lane: Int,
  ends: List<Int>,
  is_closed: Bool,
  seen: List<Int>,
  version: Int = 0,
  change: Int = 0,
}

data Device {
  download: Sheet,
  sheet: Sheet,
  earlier_syncs: List<Int> = [],
  changes: List<Text> = [],
  signs: List<Sign> = [],
}

data Added {
  id: Int,
  by: Carrier?,  // none for a door that a supervisor has moved
  download: Sheet,
  lane: Int,             // on the download
  junctions: List<Int>,  // on that lane, including the carrier's own
  versions: List<Int>,   // the carrier's own since the download, of which the last brought the door
}

fn Added.has_seen(self, other: Added) -> Bool {
  version = other.versions[other.versions.size - 1]
  version <= @download.version or @versions.has(version)
}

data Merge { into: Int, version: Int, is_across_lanes: Bool }

data World {
  state: State,
  devices: List<Device>,
  names_used: Int = 0,
  signs: List<Sign> = [],      // the closures that are in force
  untouched: List<Sign> = [],  // the closings of which nobody who saw them has reopened any part
  doors: List<Added> = [],
  descriptions: List<(View, Text, Int)> = [],  // each with its map and its door
  merged_into: Map<Int, Merge> = Map(),
  moved_in: Map<Int, Int> = Map(),  // the version of each door's last move
  removed: Set<Int> = Set(),

  // For each lane, the ids that someone put in order, the lower one first.
  seen_orders: List<List<(Int, Int)>> = List.filled(7, List<(Int, Int)>()),
  shifted_in: List<Int> = List.filled(7, 0),  // the version of the last verdict that reordered each
  joined: Map<Int, (Int, Bool)> = Map(),  // the lane that each has joined, and whether in reverse
  judged: Set<Int> = Set(),  // the lanes on which two things have been made one
  doubled: Set<Int> = Set(),  // the junctions that have stood on a lane in place of another
  obstacles: Set<Text> = Set(),
  doubts: Int = 0,
  refusals: Int = 0,
  guesses: Int = 0,  // the refusals that were of reopenings
}

// Makes a write as the server would, and expects the rules about stored data to allow it.
fn World.write<E>(edit self, role: Role, make_edit: fn(edit State) fails E) {
  var after = copy @state, tx = saved_state.fake_tx("someone", Moment.epoch(), role.rank)
  make_edit(edit after)
  saved_state.run_rules(@state, after, edit tx)
  expect tx.broken_rule is none
  @state = after
}

// Three lanes make a triangle. Their ids are 4, 5 and 6, and the entrance's is 1.
fn new_world() -> World {
  var state = State()
  _ = merge(edit state, "sofia", json.decode<Upload>(scenes.upload("start", 0, [
    scenes.entrance("foot"),
    scenes.junction("bend"),
    scenes.junction("peak"),
    scenes.lane("lane 0", "foot", "bend"),
    scenes.lane("lane 1", "bend", "peak"),
    scenes.lane("lane 2", "foot", "peak"),
  ])))

  sheet = download(state)
  World { state, devices: List.filled(3, Device { download: sheet, sheet }) }
}

// Adds copies of the triangle's peak and of two of its lanes, some of which run the other way.
fn world_with_twins() -> World {
  var world = new_world()
  _ = merge(edit world.state, "sofia", json.decode<Upload>(scenes.upload("twins", 1, [
    scenes.junction("summit"),
    scenes.lane("lane 3", "peak", "foot"),
    scenes.lane("lane 4", "foot", "summit"),
    scenes.lane("lane 5", "summit", "bend"),
    scenes.lane("lane 6", "summit", "foot"),
  ])))

  sheet = download(world.state)
  World { ..world, devices: List.filled(3, Device { download: sheet, sheet }) }
}

// Three copies of one stairway, of which the last runs the other way.
fn world_of_one_stairway() -> World {
  var state = State()
  _ = merge(edit state, "sofia", json.decode<Upload>(scenes.upload("start", 0, [
    scenes.entrance("foot"),
    scenes.junction("peak"),
    scenes.lane("lane 0", "foot", "peak"),
    scenes.lane("lane 1", "foot", "peak"),
    scenes.lane("lane 2", "peak", "foot"),
  ])))

  sheet = download(state)
  World { state, devices: List.filled(3, Device { download: sheet, sheet }) }
}

fn download(state: State) -> Sheet {
  lanes = state.lanes.all().values().map(lane => lane.walk(state.current(), :up).map(thing => {
    match thing.kind {
      :junction => Item { id: thing.id, sort: :junction, name: state.name_of(thing.id) }
      :landmark(side) => Item {
        id: thing.id,
        sort: :landmark,
        is_left: side is :left,
        name: state.name_of(thing.id),
      }
      :door(side) => Item { id: thing.id, sort: :door, is_left: side is :left }
    }
  }))

  Sheet { version: state.version, lanes }
}

fn as_walked(items: [Item], heading: Heading) -> List<Item> {
  if heading is :up { return copy items }
  items.reversed()
    .map(item => Item { ..item, is_left: item.sort is not :junction and not item.is_left })
}

// Words for the item at `at`, as "second door on the left above x, lane 0" or "above x, lane 0".
fn words_for(sheet: Sheet, pick: Pick, at: Int) -> Text {
  items = as_walked(sheet.lanes[pick.lane], pick.heading)
  marks = List.filled_by(at + 1, i => i).filter(i => items[i].sort is not :door)
  start = if items[at].sort is :door { marks[pick.far % marks.size] } else { at }
  tail =
    "{if pick.heading is :up { "above" } else { "below" }} {items[start].name}, lane {pick.lane}"
  if start == at { return tail }
  nth = items[start..at + 1].count(item => item.sort is :door and item.is_left == items[at].is_left)
  suffix = if nth % 100 / 10 == 1 { "th" } else { ["th", "st", "nd", "rd"].get(nth % 10) else "th" }
  "{nth}{suffix} door on the {if items[at].is_left { "left" } else { "right" }} {tail}"
}

fn place_past(sheet: Sheet, pick: Pick, at: Int) -> Text {
  is_door = as_walked(sheet.lanes[pick.lane], pick.heading)[at].sort is :door
  "just {if is_door { "past " } else { "" }}{words_for(sheet, pick, at)}"
}

fn World.new_name(edit self) -> Text {
  @names_used += 1
  "mark {@names_used}"
}

fn Device.add(edit self, wanted: Pick, sort: Sort, side: Side, name: Text) {
  pick = wanted.on(@sheet)
  var items = as_walked(@sheet.lanes[pick.lane], pick.heading)
  at = pick.near % (items.size - 1)
  place = place_past(@sheet, pick, at)
  @changes.push(match sort {
    :door => scenes.door(side.name, place)
    :landmark => scenes.landmark(name, side.name, place)
    :junction => scenes.split(name, place)
  })

  is_left = sort is not :junction and side is :left
  items.insert(at + 1, Item { id: -@changes.size, sort, is_left, name })
  @sheet.lanes[pick.lane] = as_walked(items, pick.heading)
}

fn Device.rename(edit self, pick: Pick, name: Text) {
  marks = @sheet.lanes[pick.on(@sheet).lane].filter(item => item.sort is not :door)
  mark = marks[pick.near % marks.size]
  @changes.push(scenes.rename(mark.name, name))
  for edit items in @sheet.lanes {
    for edit item in items {
      if item.id == mark.id { item.name = name }
    }
  }
}

fn Device.set_closed(edit self, wanted: Pick, is_closed: Bool) {
  pick = wanted.on(@sheet)
  junctions =
    as_walked(@sheet.lanes[pick.lane], pick.heading).filter(item => item.sort is :junction)
  at = pick.near % (junctions.size - 1)
  passages = if pick.far % 4 == 3 { 1 + pick.far / 4 % (junctions.size - 1 - at) } else { 1 }
  (from, to, lane) = (junctions[at], junctions[at + passages], "lane {pick.lane}")
  @changes.push(
    if is_closed {
      scenes.close(lane, from.name, to.name)
    } else {
      scenes.reopen(lane, from.name, to.name)
    }
  )
  seen = List.filled_by(@download.version + 1, version => version) + @earlier_syncs
  @signs.push(Sign {
    lane: pick.lane,
    ends: [from.id, to.id],
    is_closed,
    seen,
    change: @changes.size - 1,
  })
}

fn index_of(items: [Item], id: Int) -> Int {
  items.find_where(item => item.id == id) else panic("it's lost")
}

// Returns the lane that this one is today, and the heading on it that's up on this one.
fn World.lane_today(self, lane: Int) -> (Int, Heading) {
  (into, is_reversed) = @joined.get(lane) else return (lane, :up)
  (today, heading) = @lane_today(into)
  (today, if (heading is :up) != is_reversed { :up } else { :down })
}

// Returns the lane, and each that it has joined since.
fn World.lanes_since(self, lane: Int) -> List<Int> {
  if @joined.get(lane) is some((into, _)) { [lane] + @lanes_since(into) } else { [lane] }
}

fn World.last_shift(self, lane: Int) -> Int {
  @lanes_since(lane).map(it => @shifted_in[it]).max() else panic("there's the lane itself")
}

fn World.is_on_map(self, id: Int) -> Bool { not @merged_into.has(id) and not @removed.has(id) }

// Whether no supervisor has merged, removed or moved this item since the sheet was downloaded.
fn World.is_still_as_on(self, sheet: Sheet, id: Int) -> Bool {
  @is_on_map(id) and (@moved_in.get(id) else 0) <= sheet.version
}

// The thing that an item on the sheet counts as today, if it still counts. That may be a removed
// door, through which orders chain.
fn World.counts_as(self, sheet: Sheet, item_id: Int) -> Int? {
  var id = item_id, since = sheet.version
  while (@moved_in.get(id) else 0) <= since {
    merge = @merged_into.get(id) else return id
    if merge.is_across_lanes { break }
    (id, since) = (merge.into, merge.version)
  }

  none
}

// Returns the orders that someone saw as they put the thing with this id among those of the sheet.
fn World.orders_seen(self, sheet: Sheet, ids: [Int], id: Int) -> List<(Int, Int)> {
  at = ids.find(id) else panic("it's lost")
  ids[..at].filter_map(lower => (try @counts_as(sheet, lower), id))
    + ids[at + 1..].filter_map(upper => (id, try @counts_as(sheet, upper)))
}

// Returns each pair of different things on a lane whose order is known, the lower one first.
fn World.known_orders(self, lane: Int, items: [Item]) -> List<(Int, Int)> {
  ids = items.map(item => item.id)
  var uppers = Map<Int, List<Int>>()
  for (lower, upper) in @seen_orders[lane] {
    if [lower, upper].all(id => ids.has(id) or @removed.has(id)) {
      uppers.get_or_insert(lower, []).push(upper)
    }
  }

  ids.flat_map(id => {
    above = graph.reachable([id], lower => uppers.get(lower) else [])
    above.filter_map(upper => if upper == id or @removed.has(upper) { none } else { (id, upper) })
  })
}

fn holds(items: [Item], order: (Int, Int)) -> Bool {
  index_of(items, order.0) < index_of(items, order.1)
}

// Whether each of the orders holds, unless it's with a removed door.
fn World.all_hold(self, items: [Item], orders: [(Int, Int)]) -> Bool {
  orders.all(order => @removed.has(order.0) or @removed.has(order.1) or holds(items, order))
}

fn World.has_verdict_since(self, sheet: Sheet, lane: Int) -> Bool {
  @last_shift(lane) > sheet.version
    or sheet.lanes[lane].any(item => item.sort is :door and @merged_into.has(item.id))
}

// A change is only refused after a verdict on its lane. Unless doors have shifted there, it must
// also be out of order when it's put right next to its anchor's spot.
fn World.check_refusal(self, device: Device, index: Int) {
  lane = device.sheet.lanes.find_where(items => items.any(item => item.id == -index - 1))
    else panic("that change adds nothing to a lane")
  expect @has_verdict_since(device.sheet, lane)
  if @joined.has(lane) {
    return @check_refusal_on_joined_lane(device, lane, -index - 1)
  }

  if @shifted_in[lane] > 0 { return }

  var state = copy @state
  earlier = device.changes[..index] + [scenes.junction("so that there's a change")]
  text = scenes.upload("earlier", device.download.version, earlier, device.earlier_syncs)
  version = merge(edit state, "anyone", json.decode<Upload>(text)).version
  view = View { version: device.download.version, own: device.earlier_syncs + [version] }
  place = json.parse(device.changes[index]).at("at").decode<Place>()
  anchor = finding.anchor(state, view, place)
  state.edit_lane(anchor.lane, edited => {
    at = edited.position(view, anchor.id) else panic("it's lost")
    stamp = Stamp { version, member: "anyone", based_on: view.version }
    edited.add_past(at, anchor.heading, Thing { id: 0, kind: :door(:left) }, stamp)
  })

  ids = state.lane(anchor.lane).walk(view, :up).map(thing => thing.id)
  items = download(state).lanes[lane]
  expect not @all_hold(items, @orders_seen(device.download, ids, 0))
}

// Unless there were verdicts before the lanes were joined, today's lane must have no place for it.
fn World.check_refusal_on_joined_lane(self, device: Device, lane: Int, id: Int) {
  (today, heading) = @lane_today(lane)
  if @lanes_since(lane).any(it => it != today and @judged.has(it)) { return }
  ids = as_walked(device.sheet.lanes[lane], heading)
    .map(item => item.id)
    .filter(it => it > 0 or it == id)
  orders = @orders_seen(device.download, ids, id)
  items = download(@state).lanes[today]
  expect orders.any(below => {
    below.1 == id
      and orders.any(above => above.0 == id and not @all_hold(items, [(below.0, above.1)]))
  })
}

fn World.has_one_end(self, sign: Sign) -> Bool {
  @survivor(sign.ends[0]) == @survivor(sign.ends[1])
}

// Returns the world as it would be if the carrier had synced just the changes before this sign's,
// and the sign with the ids that it would have there.
fn World.just_before(self, carrier: Carrier, sign: Sign) -> (World, Sign) {
  var world = copy self
  edit device = world.devices[Int(carrier)]
  device.changes = device.changes[..sign.change] + [scenes.junction("so that there's a change")]
  device.signs.retain(it => it.change < sign.change)
  for edit items in device.sheet.lanes { items.retain(item => item.id >= -sign.change) }
  receipt = world.send(carrier).receipt else panic("those changes were accepted")
  ends = sign.ends.map(id => real_id(id, receipt))
  (world, Sign { ..sign, ends, seen: sign.seen + [receipt.version] })
}

// Whether a reopening would lift a closure, while its passage takes in a junction that wasn't in it
// on the carrier's sheet, and has no known order with one of its ends.
fn World.is_a_guess(self, carrier: Carrier, wanted: Sign) -> Bool {
  if wanted.is_closed { return false }
  (world, sign) = @just_before(carrier, wanted)
  (now, mine) = (download(world.state), world.devices[Int(carrier)].sheet.lanes[sign.lane])
  if not world.signs.any(it => sign.seen.has(it.version) and world.overlap(now, it, sign)) {
    return false
  }

  places = sign.ends.map(id => index_of(mine, id)).sorted()
  had = junction_ids(mine[places[0]..places[1]]).map(id => world.survivor(id))
  (lane, low, high) = world.reach_of(now, sign)
  (items, orders) = (now.lanes[lane], world.known_orders(lane, now.lanes[lane]))
  junction_ids(items[low + 1..high]).any(id => {
    not had.has(id)
      and [items[low].id, items[high].id].any(
        end => not orders.has((id, end)) and not orders.has((end, id))
      )
  })
}

// What came of a sync: its receipt, or the change that was refused and the code that it got.
data Sent { receipt: Receipt? = none, refused: Int? = none, code: Text = "" }

fn World.upload(edit self, carrier: Carrier) {
  if @devices[Int(carrier)].changes.is_empty() { return }
  (was, device) = (copy self, copy @devices[Int(carrier)])
  sent = @send(carrier)
  for sign in device.signs.filter(it => it.change < (sent.refused else device.changes.size)) {
    expect not was.is_a_guess(carrier, sign)
  }

  named = sent.refused else return
  @refusals += 1
  sign = device.signs.first_where(it => it.change == named) else {
    expect sent.code == "order_changed"
    return was.check_refusal(device, named)
  }

  if was.has_one_end(sign) {
    expect sent.code == "same_junction"
  } else {
    expect sent.code == "order_changed" and was.is_a_guess(carrier, sign)
    @guesses += 1
  }
}

fn World.send(edit self, carrier: Carrier) -> Sent {
  var device = copy @devices[Int(carrier)]
  text =
    scenes.upload("{@state.version}", device.download.version, device.changes, device.earlier_syncs)
  before = download(@state)
  var receipt = Receipt { version: 0, ids: [], possible_duplicates: [] }
  @write(:carrier, state => {
    receipt = merge(edit state, carrier.name, json.decode<Upload>(text))
  }) catch error.Error(refusal) {
    expect refusal.status == 409
    index = error.field_of(refusal).trim_prefix("changes[").trim_suffix("]").to_int()
    named = index else panic("no change is named")
    @devices[Int(carrier)] = Device { download: before, sheet: before }
    return Sent { refused: named, code: "{refusal.code}" }
  }

  now = download(@state)

  for own_lane, own_items in device.sheet.lanes {
    (lane, heading) = @lane_today(own_lane)
    items = as_walked(own_items, heading)
    ids = items.map(item => real_id(item.id, receipt))
    for item in items.filter(item => item.id < 0) {
      orders = @orders_seen(device.download, ids, real_id(item.id, receipt))
      expect @all_hold(now.lanes[lane], orders)
      @seen_orders[lane] += orders
    }

    // The merged map has all of the carrier's sheet, in the carrier's order, unless a verdict has
    // since shifted doors.
    mine = items
      .map(item => (real_id(item.id, receipt), item.sort, item.is_left))
      .filter(((id, _, _)) => @is_still_as_on(device.download, id))

    merged = now.lanes[lane].map(item => (item.id, item.sort, item.is_left))
    expect mine.all(item => merged.has(item))
    if @last_shift(own_lane) <= device.download.version {
      expect merged.filter(item => mine.has(item)) == mine
    }

    // The sync itself reorders nothing.
    earlier = before.lanes[lane].map(item => (item.id, item.sort, item.is_left))
    expect merged.filter(item => earlier.has(item)) == earlier

    for item in items.filter(item => item.id < 0 and item.sort is :door) {
      door = Added {
        id: real_id(item.id, receipt),
        by: carrier,
        download: device.download,
        lane: own_lane,
        junctions: junction_ids(items).map(id => real_id(id, receipt)),
        versions: device.earlier_syncs + [receipt.version],
      }

      found = (@state.reviews.get(door.id)?.others else []).sorted()

      // The two only differ over a junction that stands for several, which may not bound a gap.
      fewest = @twins_of(door, now, lane, except: Set())
      most = @twins_of(door, now, lane, except: @doubled)
      expect found == most.filter(id => fewest.has(id) or found.has(id)).sorted()
      expect receipt.possible_duplicates.has(door.id) == not found.is_empty()
      @doors.push(door)
    }
  }

  for sign in device.signs {
    expect not @has_one_end(sign)
    synced = Sign {
      ..sign,
      lane: @lane_today(sign.lane).0,
      ends: sign.ends.map(id => @survivor(real_id(id, receipt))),
      seen: sign.seen + [receipt.version],
      version: receipt.version,
    }

    if sign.is_closed {
      @close(synced)
      @untouched.push(synced)
    } else {
      @reopen(now, synced)
      @untouched =
        @untouched.filter(it => not (synced.seen.has(it.version) and @overlap(now, it, synced)))
    }
  }

  @check_closings_hold()

  for edit items in device.sheet.lanes {
    for edit item in items { item.id = real_id(item.id, receipt) }
  }

  device.earlier_syncs.push(receipt.version)
  @devices[Int(carrier)] = Device { ..device, changes: [], signs: [] }
  @write_down_descriptions(device.sheet, device.earlier_syncs)
  Sent { receipt }
}

fn World.sync(edit self, carrier: Carrier) {
  @upload(carrier)
  sheet = download(@state)
  @devices[Int(carrier)] = Device { download: sheet, sheet }
  @write_down_descriptions(sheet, earlier_syncs: [])
}

fn real_id(id: Int, receipt: Receipt) -> Int {
  if id < 0 { receipt.ids[-id - 1] } else { id }
}

fn World.has_in_place(self, sheet: Sheet, id: Int) -> Bool {
  @is_still_as_on(sheet, id) and sheet.lanes.any(items => items.any(item => item.id == id))
}

// Whether the door's carrier had downloaded this item, or a twin of it, on the lane that they added
// to.
fn World.had_beside(self, door: Added, id: Int) -> Bool {
  door.download.lanes[door.lane].any(
    it => id == if it.sort is :door { it.id } else { @survivor(it.id) }
  )
}

// Returns the doors that others added in this one's gap, and that its carrier didn't have.
fn World.twins_of(self, door: Added, now: Sheet, lane: Int, except: Set<Int>) -> List<Int> {
  items = now.lanes[lane]
  at = index_of(items, door.id)
  @doors.filter_map(other => {
    other_at = try items.find_where(item => item.id == other.id)
    is_shown = @has_in_place(door.download, other.id)
    is_apart = items[min(at, other_at)..max(at, other_at)].any(item => {
      (item.sort is :junction or item.is_left == items[at].is_left)
        and not except.has(item.id)
        and [door, other].all(
          added => @has_in_place(added.download, item.id) and @had_beside(added, item.id)
        )
    })

    is_same_side = items[other_at].is_left == items[at].is_left
    if other.by != door.by and is_same_side and not is_shown and not is_apart {
      other.id
    } else {
      none
    }
  })
}

fn World.write_down_descriptions(edit self, sheet: Sheet, earlier_syncs: [Int]) {
  for lane in sheet.lane_indexes() {
    for heading in Heading.all {
      for at, item in as_walked(sheet.lanes[lane], heading) {
        if item.sort is not :door { continue }
        pick = Pick { lane, heading, near: 0, far: u8.wrap(sheet.version + at) }
        view = View { version: sheet.version, own: earlier_syncs }
        @descriptions.push((view, words_for(sheet, pick, at), item.id))
      }
    }
  }
}

fn World.survivor(self, id: Int) -> Int {
  if @merged_into.get(id) is some(merge) { @survivor(merge.into) } else { id }
}

fn World.merge_a_duplicate(edit self, which: u8, candidate: u8) {
  reviews = @state.reviews.all().to_list()
  if reviews.is_empty() { return }
  (id, review) = reviews[which % reviews.size]
  others = review.others.filter(other => not @removed.has(@survivor(other)))
  @merge_into(id, others[candidate % others.size])
}

fn World.merge_into(edit self, id: Int, other: Int) {
  (before, stays) = (download(@state), @survivor(other))
  verdict: duplicates.Verdict = :same(duplicates.SameAs { door: other })
  var was_warned = false
  @write(:supervisor, state => was_warned = duplicates.decide(edit state, id, verdict))
  now = download(@state)
  expect now.version == before.version + 1

  lane =
    before.lanes.find_where(items => items.any(item => item.id == stays)) else panic("it's lost")
  is_across_lanes = not before.lanes[lane].any(item => item.id == id)
  held = @known_orders(lane, before.lanes[lane]).filter(order => holds(before.lanes[lane], order))
  @merged_into[id] = Merge { into: stays, version: now.version, is_across_lanes }
  if is_across_lanes { @forget_orders_of(id) }
  @seen_orders[lane] = with_one_door(@seen_orders[lane], id, stays)
  @judged.add(lane)

  var expected = before.lanes.map(items => items.filter(item => item.id != id))
  unshifted = copy expected[lane]
  its_orders = @orders_of(stays, lane, unshifted)
  marks = unshifted.filter(item => item.sort is not :door)
  is_in_doubt = is_across_lanes or contradict(its_orders) or would_move(marks, its_orders, stays)

  expect was_warned == is_in_doubt
  if is_in_doubt {
    @doubts += 1
  } else if not its_orders.all(order => holds(unshifted, order)) {
    items = now.lanes[lane]
    for order in its_orders + with_one_door(held, id, stays) { expect holds(items, order) }
    expect items.filter(item => item.sort is not :door) == marks
    expect items.sorted_by(item => item.id) == unshifted.sorted_by(item => item.id)
    expected[lane] = items
    @shifted_in[lane] = now.version
  }

  expect now.lanes == expected
}

fn World.forget_orders_of(edit self, id: Int) {
  for edit orders in @seen_orders { orders.retain(order => order.0 != id and order.1 != id) }
}

fn World.orders_of(self, id: Int, lane: Int, items: [Item]) -> List<(Int, Int)> {
  @known_orders(lane, items).filter(order => order.0 == id or order.1 == id)
}

fn contradict(orders: [(Int, Int)]) -> Bool { orders.any(order => orders.has((order.1, order.0))) }

// Whether one of the fixed things would have to move, for the one that stays to be in its orders.
fn would_move(fixed: [Item], its_orders: [(Int, Int)], stays: Int) -> Bool {
  any at, lower in fixed {
    its_orders.has((stays, lower.id))
      and fixed[at..].any(upper => its_orders.has((upper.id, stays)))
  }
}

fn with_one_door(orders: [(Int, Int)], merged: Int, stays: Int) -> List<(Int, Int)> {
  orders
    .map(((lower, upper)) => {
      (if lower == merged { stays } else { lower }, if upper == merged { stays } else { upper })
    })
    .filter(((lower, upper)) => lower != upper)
}

// Gives the verdict, and expects it to be refused for one of these reasons, if there are any.
// Returns whether the twins were merged.
fn World.try_twins(edit self, newer: Int, older: Int, obstacles: [merging.Obstacle]) -> Bool {
  version = @state.version
  @write(:supervisor, state => {
    stays = twins.decide(edit state, newer, :same(twins.SameAs { older }))
    expect stays == older
  }) catch error.Error(refusal) {
    expect refusal.code == "cannot_merge" and obstacles.any(it => "{it.message}" == refusal.reason)
    @obstacles.add("{refusal.reason}")
    return false
  }

  expect obstacles.is_empty() and @state.version == version + 1
  true
}

fn has_id(items: [Item], id: Int) -> Bool { items.any(item => item.id == id) }

fn junction_ids(items: [Item]) -> List<Int> {
  items.filter(item => item.sort is :junction).map(item => item.id)
}

// Merges two junctions or two landmarks, if the picks give two.
fn World.merge_marks(edit self, one: Pick, other: Pick) {
  before = download(@state)
  sort: Sort = if one.heading is :up { :junction } else { :landmark }
  choices = [one, if other.heading is :up { Pick { ..other, lane: one.lane } } else { other }].map(
    pick => {
      items = before.lanes[pick.on(before).lane]
      reach = if one.far % 4 == 0 { items[..] } else { items[1..items.size - 1] }  // mostly no ends
      marks = reach.filter(item => item.sort == sort)
      if marks.is_empty() { none } else { some(marks[pick.near % marks.size]) }
    }
  )

  [some(first), some(second)] = choices else return
  if first.id == second.id { return }
  (newer, stays) = if first.id < second.id { (second.id, first) } else { (first.id, second) }

  // This is the world as it should be, apart from any shifts.
  var merged = copy self
  merged.merged_into[newer] = Merge {
    into: stays.id,
    version: before.version + 1,
    is_across_lanes: false,
  }

  merged.seen_orders = @seen_orders.map(orders => with_one_door(orders, newer, stays.id))
  merged.signs = @signs
    .map(sign => Sign { ..sign, ends: sign.ends.map(id => merged.survivor(id)) })
    .filter(sign => sign.ends[0] != sign.ends[1])
  var expected = before.lanes.map(items => {
    if has_id(items, stays.id) { return items.filter(item => item.id != newer) }
    items.map(item => if item.id == newer { stays } else { item })
  })

  shared = before.lane_indexes()
    .filter(lane => [newer, stays.id].all(id => has_id(before.lanes[lane], id)))
  var obstacles = List<merging.Obstacle>()
  if sort is :landmark and shared.is_empty() { obstacles.push(:on_different_lanes) }
  if @unbroken_closures(before).any(ends => ends.sorted() == [stays.id, newer]) {
    obstacles.push(:closed_between)
  }

  for lane in shared {
    ends = [before.lanes[lane].first()?.id, before.lanes[lane].last()?.id]
    if ends.has(newer) or ends.has(stays.id) { obstacles.push(:end_of_shared_lane) }
    its_orders = merged.orders_of(stays.id, lane, expected[lane])
    fixed = expected[lane].filter(item => item.sort is :junction and item.id != stays.id)
    if contradict(its_orders) { obstacles.push(:contradiction) }
    if would_move(fixed, its_orders, stays.id) { obstacles.push(:junction_in_the_way) }
  }

  if not @try_twins(newer, stays.id, obstacles) { return }
  now = download(@state)
  for lane in shared {
    (items, its_orders) = (now.lanes[lane], merged.orders_of(stays.id, lane, expected[lane]))
    held = @known_orders(lane, before.lanes[lane]).filter(order => holds(before.lanes[lane], order))
    for order in its_orders + with_one_door(held, newer, stays.id) { expect holds(items, order) }
    expect items.sorted_by(item => item.id) == expected[lane].sorted_by(item => item.id)
    expect junction_ids(items).filter(id => id != stays.id)
      == junction_ids(expected[lane]).filter(id => id != stays.id)

    if not its_orders.all(order => holds(expected[lane], order)) { expected[lane] = items }
    merged.shifted_in[lane] = now.version
    merged.judged.add(lane)
  }

  expect now.lanes == expected
  if sort is :junction { merged.doubled.add(stays.id) }
  self = World { ..merged, state: copy @state }
  @check_closures()
}

// Whether a junction that two lanes share keeps a door on one from being compared with one on the
// other.
fn World.keeps_apart(self, junction: Int, one: Int, other: Int) -> Bool {
  pair = @doors.filter(door => door.id == one or door.id == other)
  pair[0].has_seen(pair[1])
    or pair[1].has_seen(pair[0])
    or pair.all(door => door.junctions.any(id => @survivor(id) == junction))
}

// Merges two lanes, which mostly have the same ends.
fn World.merge_lanes(edit self, which: u8) {
  before = download(@state)
  pairs = before.lane_indexes().flat_map(
    newer => before.lane_indexes().filter(older => older < newer).map(older => (newer, older))
  )
  alike = pairs.filter(
    ((newer, older)) => ends_of(before.lanes[newer]).sorted()
      == ends_of(before.lanes[older]).sorted()
  )
  choices = if alike.is_empty() or which % 8 == 7 { pairs } else { alike }
  if choices.is_empty() { return }
  (newer, older) = choices[which % choices.size]

  is_reversed = ends_of(before.lanes[newer]) != ends_of(before.lanes[older])
  (joins, stays) =
    (as_walked(before.lanes[newer], if is_reversed { :down } else { :up }), before.lanes[older])
  shared = junction_ids(stays).filter(id => has_id(joins, id))
  var obstacles = List<merging.Obstacle>()
  if ends_of(joins) != ends_of(stays) { obstacles.push(:different_ends) }
  if junction_ids(joins).filter(id => shared.has(id)) != shared {
    obstacles.push(:conflicting_orders)
  }

  lane_ids = @state.lanes.all().keys()
  var reviews =
    Map.of(@state.reviews.all().to_list(), ((id, review)) => (id, Set.of(review.others)))
  if not @try_twins(lane_ids[newer], lane_ids[older], obstacles) { return }

  var items: List<Item> = [stays[0]]
  for i in 1..shared.size {
    [lower, upper] = [joins, stays].map(
      it => copy it[index_of(it, shared[i - 1]) + 1..index_of(it, shared[i])]
    ) else panic("there are two")
    items += lower + upper + [stays[index_of(stays, shared[i])]]
  }

  for one in joins.filter(item => item.sort is :door) {
    for other in stays.filter(item => item.sort is :door and item.is_left == one.is_left) {
      (here, there) = (index_of(items, one.id), index_of(items, other.id))
      between = junction_ids(items[min(here, there)..max(here, there)]).filter(id => shared.has(id))
      if not between.any(id => @keeps_apart(id, one.id, other.id)) {
        reviews.get_or_insert(max(one.id, other.id), Set()).add(min(one.id, other.id))
      }
    }
  }

  var expected = copy before.lanes
  (expected[newer], expected[older]) = (List<Item>(), items)
  expect download(@state).lanes == expected
  expect Map.of(@state.reviews.all().to_list(), ((id, review)) => (id, Set.of(review.others)))
    == reviews

  @joined[newer] = (older, is_reversed)
  @doubled.extend(shared)
  @seen_orders[older] += @seen_orders[newer].map(order => if is_reversed {
    (order.1, order.0)
  } else {
    order
  })

  @signs = @signs.map(sign => Sign { ..sign, lane: @lane_today(sign.lane).0 })
  @check_closures()
}

fn ends_of(items: [Item]) -> List<Int> { [items[0].id, items[items.size - 1].id] }

fn World.keep_both_doors(edit self) {
  id = @state.reviews.all().keys().last() else return
  before = download(@state)
  @write(:supervisor, state => { expect not duplicates.decide(edit state, id, :different) })
  expect download(@state) == before and not @state.reviews.has(id)
}

// A supervisor carries mail too, so any of the carriers may be the one who moves a door.
fn World.move_a_door(edit self, mover: Carrier, sheet: Sheet, which: u8, wanted: Pick, side: Side) {
  pick = wanted.on(sheet)
  standing = @doors.filter(door => @is_on_map(door.id))
  if standing.is_empty() { return }
  (id, before) = (standing[which % standing.size].id, download(@state))
  var items = as_walked(sheet.lanes[pick.lane], pick.heading)
  at = pick.near % (items.size - 1)
  move = json.object().put("map_version", sheet.version).put("side", side.name)
  text = move.put("at", place_past(sheet, pick, at)).finish()
  @write(:supervisor, state => {
    moves.apply(edit state, mover.name, id, json.decode<Move>(text))
  }) catch Refusal(refusal) {
    expect refusal.name == "order_changed" and @has_verdict_since(sheet, pick.lane)
    return
  }

  @moved_in[id] = @state.version
  @forget_orders_of(id)

  // The door is in its new place and no other, and nothing else has moved.
  moved = Item { id, sort: :door, is_left: side is :left }
  items = items[..at + 1].filter(item => item.id != id)
    + [moved]
    + items[at + 1..].filter(item => item.id != id)

  (lane, heading) = @lane_today(pick.lane)
  (meant, now) = (as_walked(as_walked(items, pick.heading), heading), download(@state))
  orders = @orders_seen(sheet, meant.map(item => item.id), id)
  expect @all_hold(now.lanes[lane], orders)
  var expected = before.lanes.map(it => it.filter(item => item.id != id))
  expected[lane].insert(index_of(now.lanes[lane], id), meant[index_of(meant, id)])
  expect now.lanes == expected

  @seen_orders[lane] += orders
  @doors.retain(door => door.id != id)
  @doors.push(Added {
    id,
    by: none,
    download: sheet,
    lane: pick.lane,
    junctions: junction_ids(items),
    versions: [now.version],
  })
}

// Removes a door by any id that it has had, or is refused if it's gone already.
fn World.remove_a_door(edit self, which: u8) {
  if @doors.is_empty() { return }
  given = @doors[which % @doors.size].id
  id = @survivor(given)
  if @removed.has(id) {
    expect addresses.door_on_map(@state, given) fails error.Error { status: 410, .. }
    return
  }

  (before, reviews) = (download(@state), @state.reviews.all().to_list())
  @write(:supervisor, state => removals.apply(edit state, addresses.door_on_map(state, given)))
  @removed.add(id)

  lanes = before.lanes.map(items => items.filter(item => item.id != id))
  expect download(@state) == Sheet { version: before.version + 1, lanes }
  expect @state.reviews.all().to_list() == reviews.filter(((door, review)) => {
    door != id and review.others.any(other => not @removed.has(@survivor(other)))
  })
}

fn World.check_descriptions(self) {
  for (view, text, id) in @descriptions {
    survivor = @survivor(id)
    expect finding.view_of(@state, view.version, view.own) == view
    found = finding.door(@state, view, Description.read(text) else panic("unreadable"))
    expect found == id and @state.surviving_door(found) == survivor
    if @removed.has(survivor) { continue }
    reply = addresses.address_reply(@state, found)
    expect reply.id == survivor
    expect finding.door(@state, @state.current(), reply.address) == survivor
  }
}

// A closure takes the place of those of the very same passage that its carrier had seen.
fn World.close(edit self, new: Sign) {
  @signs.retain(sign => {
    not (sign.lane == new.lane
      and sign.ends.sorted() == new.ends.sorted()
      and new.seen.has(sign.version))
  })

  @signs.push(new)
}

// Of each closure that its carrier had seen, a reopening leaves the parts below and above it.
fn World.reopen(edit self, now: Sheet, reopening: Sign) {
  (lane, opened_from, opened_to) = @reach_of(now, reopening)
  @signs = @signs.flat_map(sign => {
    if not (reopening.seen.has(sign.version) and @overlap(now, sign, reopening)) { return [sign] }
    (_, low, high) = @reach_of(now, sign)
    [(low, opened_from), (opened_to, high)]
      .filter(((from, to)) => from < to)
      .map(((from, to)) => Sign {
        ..sign,
        ends: [now.lanes[lane][from].id, now.lanes[lane][to].id],
      })
  })
}

// Returns the versions that have closed the stretch above `at`.
fn World.closures_at(self, now: Sheet, lane: Int, at: Int) -> List<Int> {
  here = @signs.filter(sign => {
    sign.lane == lane and sign.ends.count(id => index_of(now.lanes[lane], id) <= at) == 1
  })

  Set.of(here.map(sign => sign.version)).keys().sorted()
}

fn World.is_closed(self, now: Sheet, lane: Int, at: Int) -> Bool {
  not @closures_at(now, lane, at).is_empty()
}

// Returns the junctions at which each version's closures start and stop.
fn World.unbroken_closures(self, now: Sheet) -> List<List<Int>> {
  var ends = List<List<Int>>()
  for lane, items in now.lanes {
    stretches = List.filled_by(items.size, at => @closures_at(now, lane, at))
    for low, versions in stretches {
      for version in versions.filter(it => low == 0 or not stretches[low - 1].has(it)) {
        length = stretches[low..].find_where(it => not it.has(version)) else panic("it ends")
        ends.push([items[low].id, items[low + length].id])
      }
    }
  }

  ends
}

// Returns the lane that the sign is on today, and the indexes of its lower and upper end there.
fn World.reach_of(self, now: Sheet, sign: Sign) -> (Int, Int, Int) {
  lane = @lane_today(sign.lane).0
  ends = sign.ends.map(id => index_of(now.lanes[lane], @survivor(id))).sorted()
  (lane, ends[0], ends[1])
}

fn World.overlap(self, now: Sheet, one: Sign, other: Sign) -> Bool {
  ((lane, low, high), (its_lane, its_low, its_high)) = (@reach_of(now, one), @reach_of(now, other))
  lane == its_lane and max(low, its_low) < min(high, its_high)
}

// Whatever else has been closed or merged since, all that's between a closing's two junctions is
// closed until someone reopens it. This knows nothing of how closures are kept.
fn World.check_closings_hold(self) {
  (now, lanes) = (download(@state), @state.lanes.all().values())
  for sign in @untouched {
    (index, low, high) = @reach_of(now, sign)
    between = now.lanes[index][low..high].map(item => item.id)
    is_closed = lanes[index].closed_stretches()
    for span in lanes[index].passages() {
      if between.has(lanes[index].ends_of(span).0) { expect is_closed[span.low] }
    }
  }
}

fn World.check_closures(self) {
  @check_closings_hold()
  now = download(@state)
  for index, lane in @state.lanes.all().values() {
    along = closing.versions_along(lane, lane.closures)
    standing = List.filled_by(lane.spots.size, i => i).filter(i => lane.spots[i].ended is none)
    for at, position in standing { expect along[position] == @closures_at(now, index, at) }
  }
}

// Returns how many items from the entrance each item is, by open stretches.
fn World.distances(self, now: Sheet) -> Map<Int, Int> {
  var distances = Map.of_pairs([(1, 0)]), reached: List<Int> = [1], done = 0
  while reached.get(done) is some(id) {
    done += 1
    for lane, items in now.lanes {
      at = items.find_where(item => item.id == id) else continue
      for next in [at - 1, at + 1] {
        item = items.get(next) else continue
        if distances.has(item.id) or @is_closed(now, lane, min(at, next)) { continue }
        distances[item.id] = (distances.get(id) else panic("it's reached")) + 1
        reached.push(item.id)
      }
    }
  }

  distances
}

fn World.check_directions(self) {
  now = download(@state)
  distances = @distances(now)
  for door in @doors.filter(door => @is_on_map(door.id)) {
    distance = distances.get(door.id) else {
      expect directions.directions(@state, 1, door.id) fails Refusal.no_open_route
      continue
    }

    var here = 1, walked = 0
    for step in directions.directions(@state, 1, door.id).steps {
      lane = @state.lanes.all().keys().find(step.lane) else panic("it's lost")
      (from, to) = (index_of(now.lanes[lane], step.from), index_of(now.lanes[lane], step.to))
      expect step.from == here and (from < to) == (step.heading is :up)
      for at in min(from, to)..max(from, to) { expect not @is_closed(now, lane, at) }
      walked += (to - from).abs()
      here = step.to

      if here == door.id {
        words = step.text.cut_text(" to the ").1 else panic("there's no count")
        description =
          Description.read("{words.trim_suffix(".")}, lane {lane}") else panic("unreadable")
        expect finding.door(@state, @state.current(), description) == door.id
        expect description.start.heading == step.heading
      }
    }

    expect here == door.id and walked == distance
  }
}

fn run(take start: World, steps: [Step]) -> World {
  var world = start
  for step in steps {
    name = world.new_name()
    match step {
      :add_door(who, pick, side) => world.devices[Int(who)].add(pick, :door, side, "")
      :add(who, pick, sort, side) => world.devices[Int(who)].add(pick, sort, side, name)
      :rename(who, pick) => world.devices[Int(who)].rename(pick, name)
      :set_closed(who, pick, is_closed) => world.devices[Int(who)].set_closed(pick, is_closed)
      :sync(who) => world.sync(who)
      :sync_without_download(who) => world.upload(who)
      :merge_a_duplicate(which, candidate) => world.merge_a_duplicate(which, candidate)
      :merge_lanes(which) => world.merge_lanes(which)
      :merge_marks(one, other) => world.merge_marks(one, other)
      :remove_a_door(which) => world.remove_a_door(which)
      :keep_both_doors => world.keep_both_doors()
      :move_a_door(who, which, pick, side) => {
        world.move_a_door(who, download(world.state), which, pick, side)
      }
      :move_by_old_map(who, which, pick, side) => {
        world.move_a_door(who, world.devices[Int(who)].download, which, pick, side)
      }
    }
  }

  for carrier in Carrier.all { world.sync(carrier) }
  world.check_descriptions()
  world.check_closures()
  world.check_directions()
  world
}

test "the service agrees with carriers who each edit their own copy" (
  steps: Steps,
  has_twins: Bool,
) {
  set_time_limit(120s)
  _ = run(if has_twins { world_with_twins() } else { new_world() }, steps)
}

fn random_pick(edit rng: Rng, lane_count: Int, heading: Heading) -> Pick {
  Pick { lane: rng.below(lane_count), heading, near: u8(rng.below(256)), far: u8(rng.below(256)) }
}

fn random_step(edit rng: Rng, lane_count: Int) -> Step {
  (who, side, heading) =
    (Carrier.all[rng.below(3)], Side.all[rng.below(2)], Heading.all[rng.below(2)])
  pick = random_pick(edit rng, lane_count, heading)
  match rng.below(17) {
    0 | 15 => :merge_a_duplicate(pick.near, pick.far)
    1 => :rename(who, pick)
    2 | 3 => :set_closed(who, pick, rng.below(3) == 0)
    4 | 5 => :sync(who)
    6 => :sync_without_download(who)
    7 => :move_a_door(who, u8(rng.below(256)), pick, side)
    16 => :move_by_old_map(who, u8(rng.below(256)), pick, side)
    8 => if rng.below(3) == 0 { :keep_both_doors } else { :add_door(who, pick, side) }
    else => :add(who, pick, [Sort.door, :door, :landmark, :junction][rng.below(4)], side)
  }
}

// Generated lists are mostly short, so this makes long ones, in which lanes fill up.
test "the service agrees with the model over busy weeks" {
  set_time_limit(120s)
  var merges = 0, moved = 0, shifted = 0, doubts = 0, refusals = 0
  for seed in 0..30 {
    var rng = random.new(seed)
    world = run(new_world(), List.filled_by(150, _ => random_step(edit rng, 3)))
    merges += world.merged_into.size
    moved += world.moved_in.size
    shifted += world.shifted_in.count(version => version > 0)
    doubts += world.doubts
    refusals += world.refusals
  }

  expect merges > 30 and moved > 30 and shifted > 10 and doubts > 10 and refusals > 10
}

fn steps_with_twins(seed: Int) -> List<Step> {
  var rng = random.new(seed), steps = List<Step>()
  for count in 0..250 {
    headings = List.filled_by(2, _ => Heading.all[rng.below(2)])
    picks = headings.map(heading => random_pick(edit rng, 7, heading))
    steps.push(match rng.below(40) {
      0 if count > seed % 4 * 30 => :merge_lanes(picks[0].near)
      1..=12 if count > seed % 3 * 40 => :merge_marks(picks[0], picks[1])
      13..=18 => :add(Carrier.all[count % 3], picks[0], Sort.all[1 + count % 2], :left)
      else => random_step(edit rng, 7)
    })
  }

  steps
}

test "the service agrees with the model over busy weeks in which twins are merged" {
  set_time_limit(120s)
  var marks = 0, lanes = 0, obstacles = Set<Text>()
  for seed in 0..100 {
    world = run(world_with_twins(), steps_with_twins(seed))
    marks += world.merged_into.count((id, _) => world.state.landmarks.has(id))
    lanes += world.joined.size
    obstacles.add_all(world.obstacles)
  }

  expect marks > 500 and lanes > 100 and obstacles.size >= 6
}

// Carriers mostly split the stairway and close parts of it, so its junctions have guessed orders.
fn step_on_a_stairway(edit rng: Rng) -> Step {
  (who, heading) = (Carrier.all[rng.below(3)], Heading.all[rng.below(2)])
  pick = random_pick(edit rng, 3, heading)
  match rng.below(20) {
    0..=3 => :add(who, pick, :junction, :left)
    4..=8 => :set_closed(who, pick, rng.below(4) > 0)
    9 | 10 => :sync(who)
    11 => :sync_without_download(who)
    12 | 13 => :add_door(who, pick, :left)
    14 => :merge_lanes(pick.near)
    else => :merge_marks(Pick { ..pick, heading: :up }, random_pick(edit rng, 3, heading))
  }
}

test "a closed passage stays closed, in whatever order a stairway's syncs and merges come" {
  set_time_limit(120s)
  var closings = 0, merges = 0, guesses = 0
  for seed in 0..300 {
    var rng = random.new(seed)
    world = run(world_of_one_stairway(), List.filled_by(80, _ => step_on_a_stairway(edit rng)))
    closings += world.untouched.size
    guesses += world.guesses
    merges += world.merged_into.size
  }

  expect closings > 1_000 and merges > 300 and guesses > 10
}

test "the service agrees with the model over busy weeks in which doors are removed" {
  set_time_limit(120s)
  var removed = 0
  for seed in 0..100 {
    var rng = random.new(seed), steps = List<Step>()
    has_twins = seed % 2 == 0
    others = if has_twins {
      steps_with_twins(seed)
    } else {
      List.filled_by(200, _ => random_step(edit rng, 2))
    }

    for step in others {
      steps.push(step)
      if rng.below(15) == 0 { steps.push(:remove_a_door(u8(rng.below(256)))) }
    }

    removed += run(if has_twins { world_with_twins() } else { new_world() }, steps).removed.size
  }

  expect removed > 500
}

// A real door, and the carriers who notice it.
data Home { side: Side, seen_by: List<Carrier> }
type Street = List<Home> where it.size <= 12

test "once a real street's duplicates are merged, each carrier's doors are in their order" (
  street: Street,
  headings: [Heading; 3],
  seed: u8,
) {
  var world = new_world(), copies = List.filled(street.size, List<Int>()), rows = List<List<Int>>()
  for carrier in Carrier.all {
    heading = headings[Int(carrier)]
    var homes = List.filled_by(street.size, i => i).filter(i => street[i].seen_by.has(carrier))
    if heading is :down { homes.reverse() }
    for passed, home in homes {
      side: Side = if (street[home].side is :left) == (heading is :up) { :left } else { :right }
      pick = Pick { lane: 0, heading, near: u8(passed), far: 0 }
      world.devices[Int(carrier)].add(pick, :door, side, "")
      copies[home].push(world.state.last_id + 1 + passed)
    }

    world.upload(carrier)
    rows.push(world.devices[Int(carrier)].sheet.lanes[0].map(item => item.id))
  }

  var rng = random.new(seed)
  var pairs = copies.flat_map(ids => ids.filter(id => id != ids[0]).map(id => (id, ids[0])))
  rng.shuffle(edit pairs)
  for (id, other) in pairs { world.merge_into(id, other) }

  now = download(world.state).lanes[0]
  for row in rows {
    expect row.map(id => index_of(now, world.survivor(id))).is_sorted()
  }

  expect world.doubts == 0
  world.check_descriptions()
}

// The real order of a stairway's junctions, which the service isn't told.
const stairway: List<Text> = ["foot", "well", "school", "bend", "peak"]

fn try_write(edit state: State, make_edit: fn(edit State) fails error.Error) -> Bool {
  var after = copy state
  make_edit(edit after) catch error.Error { status: 409, .. } { return false }
  state = after
  true
}

fn try_same(edit state: State, newer: Int, older: Int) {
  _ = try_write(edit state, it => _ = twins.decide(edit it, newer, :same(twins.SameAs { older })))
}

test "what nobody reopened of a real stairway is closed, once its junctions' twins are merged" {
  var checked = 0
  for seed in 0..500 {
    var rng = random.new(seed), state = world_of_one_stairway().state
    closing_all = scenes.upload("all", 1, [scenes.close("lane 0", "foot", "peak")])
    _ = merge(edit state, "sofia", json.decode<Upload>(closing_all))

    // Offline, each carrier maps the lowest few junctions from either end, and reopens a passage.
    var reopened = Set<Text>()  // the junctions at the bottoms of the real passages
    for carrier in Carrier.all {
      count = 1 + rng.below(3)
      (names, ends) = (stairway[1..count + 1], stairway[..count + 1] + ["peak"])
      splits = if rng.below(2) == 0 {
        names.reversed().map(name => scenes.split(name, "just above foot, lane 0"))
      } else {
        names.map(name => scenes.split(name, "just below peak, lane 0"))
      }

      at = rng.below(count + 1)
      text = scenes.upload("mine", 2, splits + [scenes.reopen("lane 0", ends[at], ends[at + 1])])
      upload = json.decode<Upload>(text)
      if try_write(edit state, it => _ = merge(edit it, carrier.name, upload)) {
        reopened.extend(stairway[at..if at == count { 4 } else { at + 1 }])
      }
    }

    junctions = download(state).lanes[0].sorted_by(item => item.id)
    for newer in junctions {
      older = junctions.first_where(item => item.name == newer.name) else panic("it's lost")
      try_same(edit state, newer.id, older.id)
    }

    // Until all the twins are merged, the order is still a guess.
    names = download(state).lanes[0].map(item => item.name)
    if names != stairway.filter(name => names.has(name)) { continue }
    checked += 1
    (lane, is_closed) = (state.lane(3), state.lane(3).closed_stretches())
    for i, span in lane.passages() { expect is_closed[span.low] or reopened.has(names[i]) }
  }

  expect checked > 250
}

fn Device.send_to(self, edit state: State, carrier: Carrier) -> Receipt {
  text = scenes.upload("{state.version}", @download.version, @changes)
  merge(edit state, carrier.name, json.decode<Upload>(text))
}

// Each carrier maps most of a real stairway, on their own copy of it. Returns, for each, where the
// gap below the real thing at `gap` is on that copy, and the map that they download next.
fn map_own_copies(edit state: State, edit rng: Rng, real: [Sort], gap: Int) -> List<(Pick, Sheet)> {
  first = download(state)
  var found = List<(Pick, Sheet)>()
  for carrier in Carrier.all {
    from_the_foot = Pick {
      lane: Int(carrier),
      heading: if carrier is :caio { :down } else { :up },
      near: 0,
      far: 0,
    }

    noticed = List.filled_by(real.size, i => i).filter(_ => rng.below(3) > 0)
    var device = Device { download: first, sheet: first }
    device.changes.push(scenes.junction("so that there's a change"))
    for passed, i in noticed {
      device.add(Pick { ..from_the_foot, near: u8(passed) }, real[i], :left, "{carrier} {i}")
    }

    _ = device.send_to(edit state, carrier)
    found.push((Pick { ..from_the_foot, near: u8(noticed.count(i => i < gap)) }, download(state)))
  }

  found
}

test "a real door that's added to each copy of a stairway is compared, whenever the copies are merged" {
  var compared = 0
  for seed in 0..500 {
    var rng = random.new(seed), state = world_of_one_stairway().state
    real = List.filled_by(5, _ => Sort.all[rng.below(3)])
    gap = rng.below(real.size + 1)
    copies = map_own_copies(edit state, edit rng, real, gap)
    all_copies = download(state)
    junctions =
      all_copies.lanes.flat_map(items => items.filter(it => it.sort is :junction and it.id > 2))
    for newer in junctions {
      older = junctions.first_where(it => it.name.cut(' ').1 == newer.name.cut(' ').1)
      try_same(edit state, newer.id, older?.id else newer.id)
    }

    // The three syncs and the two merges of lanes come in any order.
    var steps: List<Int> = [0, 1, 2, 3, 4], doors = List<Int>()
    var merges: List<(Int, Int)> =
      [[(4, 3), (5, 3)], [(5, 3), (4, 3)], [(5, 4), (4, 3)]][rng.below(3)].reversed()
    rng.shuffle(edit steps)
    for step in steps {
      (pick, own_map) = copies.get(step) else {
        (newer, older) = merges.pop() else panic("there are two")
        try_same(edit state, newer, older)
        continue
      }

      sheet = if rng.below(2) == 0 { own_map } else { all_copies }
      var device = Device { download: sheet, sheet }
      device.add(pick, :door, :left, "")
      doors += device.send_to(edit state, Carrier.all[step]).ids
    }

    for at, later in doors {
      for earlier in doors[..at].filter(id => state.door(id).lane == state.door(later).lane) {
        expect state.reviews.get(later) is some(review) and review.others.has(earlier)
        compared += 1
      }
    }
  }

  expect compared > 1_000
}

// The lanes and entrances, with names in place of ids.
fn without_ids(state: State) -> List<Text> {
  state.lanes.all().values().flat_map(lane => List.filled_by(lane.spots.size, at => {
    mark = state.landmarks.get(lane.spots[at].thing.id)
    name = mark?.name_on(state.current()) else "a door"
    "{lane.name} {name} {mark?.is_entrance else false} {lane.closed_stretches()[at]}"
  }))
}

// Merges changes that Ana made on the first map, after Bia has synced the others.
fn merged_after(others: [Text], changes: [Text]) -> List<Text> {
  var state = new_world().state
  for n, other in others {
    _ = merge(edit state, "bia", json.decode<Upload>(scenes.upload("{n}", 1, [other])))
  }

  _ = merge(edit state, "ana", json.decode<Upload>(scenes.upload("mine", 1, changes)))
  without_ids(state)
}

test "an id in any label means the same whoever synced first, or else the sync is refused" {
  changes = [
    scenes.junction("a"),  // 7
    scenes.junction("b"),
    scenes.junction("c"),
    scenes.lane("x", "b", "c"),  // 10
    scenes.lane("y", "b", "c"),
    scenes.split("d", "just above b, y"),
    scenes.split("e", "just above d"),  // 13
    scenes.close("y", "b", "d"),
    each(
      scenes.lane("z", "#8", "c"),
      scenes.lane("z", "c", "#8"),
      scenes.door("left", "just above #13"),
      scenes.door("left", "just above b, #11"),
      scenes.landmark("f", "left", "just above #13"),
      scenes.split("f", "just above #13"),
      scenes.rename("#13", "f"),
      `{"type":"rename_landmark","landmark":"d","lane":"#11","name":"f"}`,
      `{"type":"set_entrance","junction":"#13","is_entrance":true}`,
      scenes.close("#11", "b", "c"),
      scenes.close("y", "#13", "c"),
      scenes.close("y", "c", "#13"),
      scenes.reopen("#11", "b", "c"),
    ),
  ]

  (meant, ids_taken) = (merged_after([], changes), each(0..4))
  others = List.filled(ids_taken, scenes.junction("elsewhere")) + [scenes.rename("foot", "foot")]
  merged = merged_after(others, changes) catch error.Error { status: 404 | 409, .. } {
    expect ids_taken > 0
    return
  }

  expect merged == meant
}

test "a passage that's reported closed every day for a year takes no more room" {
  var world = new_world()
  for day in 1..=365 {
    text = scenes.upload("{day}", day, [scenes.close("lane 0", "foot", "bend")])
    world.write(:carrier, state => _ = merge(edit state, "ana", json.decode<Upload>(text)))
  }

  expect world.state.lane(4).closures.size == 1
}
