// Plays a carrier's sync, and checks that it's refused just when it should be.
import error
import json
import ../finding
import ../lanes { Thing }
import ../scenes
import ../syncs { Receipt }
import ../versions { Stamp, View }
import ../wording { Place }
import ./closures { check_synced_signs, has_one_end, overlap, reach_of }
import ./devices { Carrier, Device, Sign, Synced, real_id }
import ./orders { all_hold, check_synced_orders, known_orders, orders_seen }
import ./reviews { check_synced_reviews }
import ./sheets { Sheet, as_walked, download, index_of, junction_ids }
import ./walking { write_down_descriptions }
import ./world { World, merge_upload }

pub fn sync_and_download(edit world: World, carrier: Carrier) {
  sync_without_download(edit world, carrier)
  sheet = download(world.state)
  world.devices[Int(carrier)] = Device { download: sheet, sheet }
  write_down_descriptions(edit world, sheet, earlier_syncs: [])
}

pub fn sync_without_download(edit world: World, carrier: Carrier) {
  if world.devices[Int(carrier)].changes.is_empty() { return }
  (was, device) = (copy world, copy world.devices[Int(carrier)])
  sent = send(edit world, carrier)
  for sign in device.signs.filter(it => it.change < (sent.refused else device.changes.size)) {
    expect not is_a_guess(was, carrier, sign)
  }

  named = sent.refused else return
  world.refusals += 1
  sign = device.signs.first_where(it => it.change == named) else {
    expect sent.code == "order_changed"
    return check_refusal(was, device, named)
  }

  if has_one_end(was, sign) {
    expect sent.code == "same_junction"
  } else {
    expect sent.code == "order_changed" and is_a_guess(was, carrier, sign)
    world.guesses += 1
  }
}

// What came of a sync: its receipt, or the change that was refused and the code that it got.
pub data Sent { receipt: Receipt? = none, refused: Int? = none, code: Text = "" }

// Plays a sync, and has each part of the model check it and take it in. A carrier who's refused
// starts again from today's map.
fn send(edit world: World, carrier: Carrier) -> Sent {
  (device, before) = (copy world.devices[Int(carrier)], download(world.state))
  sent = play(edit world, carrier)
  receipt = sent.receipt else {
    world.devices[Int(carrier)] = Device { download: before, sheet: before }
    return sent
  }

  synced = Synced { carrier, device, receipt, before, now: download(world.state) }
  check_synced_orders(edit world, synced)
  check_synced_reviews(edit world, synced)
  check_synced_signs(edit world, synced)

  world.devices[Int(carrier)].take_receipt(receipt)
  Device { sheet, earlier_syncs, .. } = copy world.devices[Int(carrier)]
  write_down_descriptions(edit world, sheet, earlier_syncs)
  sent
}

// Sends the carrier's changes, and checks only the form of a refusal.
fn play(edit world: World, carrier: Carrier) -> Sent {
  device = copy world.devices[Int(carrier)]
  text = scenes.upload(
    "{world.state.version}",
    device.download.version,
    device.changes,
    device.earlier_syncs,
  )
  var sent = Sent {}
  world.write(:carrier, state => {
    sent.receipt = merge_upload(edit state, carrier.name, text)
  }) catch error.Error(refusal) {
    expect refusal.status == 409
    index = error.field_of(refusal).trim_prefix("changes[").trim_suffix("]").to_int()
    named = index else panic("no change is named")
    return Sent { refused: named, code: "{refusal.code}" }
  }

  sent
}

pub fn has_verdict_since(world: World, sheet: Sheet, lane: Int) -> Bool {
  world.last_shift(lane) > sheet.version
    or sheet.lanes[lane].any(item => item.sort is :door and world.merged_into.has(item.id))
}

// A change is only refused after a verdict on its lane. Unless doors have shifted there, it must
// also be out of order when it's put right next to its anchor's spot.
fn check_refusal(world: World, device: Device, index: Int) {
  lane = device.sheet.lanes.find_where(items => items.any(item => item.id == -index - 1))
    else panic("that change adds nothing to a lane")
  expect has_verdict_since(world, device.sheet, lane)
  if world.joined.has(lane) {
    return check_refusal_on_joined_lane(world, device, lane, -index - 1)
  }

  if world.shifted_in[lane] > 0 { return }

  var state = copy world.state
  earlier = device.changes[..index] + [scenes.junction("so that there's a change")]
  text = scenes.upload("earlier", device.download.version, earlier, device.earlier_syncs)
  version = merge_upload(edit state, "anyone", text).version
  view = View { version: device.download.version, own: device.earlier_syncs + [version] }
  place = json.parse(device.changes[index]).at("at").decode<Place>()
  anchor = finding.anchor(state, view, place)
  state.edit_lane(anchor.lane, edited => {
    at = edited.position(view, anchor.id) else panic("it's lost")
    stamp = Stamp { version, member: "anyone", based_on: view.version }
    edited.add_past(at, anchor.heading, Thing { id: 0, kind: :door(:left) }, stamp)
  })

  ids = state.lane(anchor.lane).walk(view, :up).map(thing => thing.id)
  items = download(state).lanes[lane]
  expect not all_hold(world, items, orders_seen(world, device.download, ids, 0))
}

// Unless there were verdicts before the lanes were joined, today's lane must have no place for it.
fn check_refusal_on_joined_lane(world: World, device: Device, lane: Int, id: Int) {
  (today, heading) = world.lane_today(lane)
  if world.lanes_since(lane).any(it => it != today and world.judged.has(it)) { return }
  ids = as_walked(device.sheet.lanes[lane], heading)
    .map(item => item.id)
    .filter(it => it > 0 or it == id)
  orders = orders_seen(world, device.download, ids, id)
  items = download(world.state).lanes[today]
  expect orders.any(below => {
    below.1 == id
      and orders.any(above => above.0 == id and not all_hold(world, items, [(below.0, above.1)]))
  })
}

// Returns the world as it would be if the carrier had synced just the changes before this sign's,
// and the sign with the ids that it would have there.
fn just_before(was: World, carrier: Carrier, sign: Sign) -> (World, Sign) {
  var world = copy was
  edit device = world.devices[Int(carrier)]
  device.changes = device.changes[..sign.change] + [scenes.junction("so that there's a change")]
  device.signs.retain(it => it.change < sign.change)
  for edit items in device.sheet.lanes { items.retain(item => item.id >= -sign.change) }
  receipt = send(edit world, carrier).receipt else panic("those changes were accepted")
  ends = sign.ends.map(id => real_id(id, receipt))
  (world, Sign { ..sign, ends, seen: sign.seen + [receipt.version] })
}

// Whether a reopening would lift a closure, while its passage takes in a junction that wasn't in it
// on the carrier's sheet, and has no known order with one of its ends.
fn is_a_guess(was: World, carrier: Carrier, wanted: Sign) -> Bool {
  if wanted.is_closed { return false }
  (world, sign) = just_before(was, carrier, wanted)
  (now, mine) = (download(world.state), world.devices[Int(carrier)].sheet.lanes[sign.lane])
  if not world.signs.any(it => sign.seen.has(it.version) and overlap(world, now, it, sign)) {
    return false
  }

  places = sign.ends.map(id => index_of(mine, id)).sorted()
  had = junction_ids(mine[places[0]..places[1]]).map(id => world.survivor(id))
  (lane, low, high) = reach_of(world, now, sign)
  (items, orders) = (now.lanes[lane], known_orders(world, lane, now.lanes[lane]))
  junction_ids(items[low + 1..high]).any(id => {
    not had.has(id)
      and [items[low].id, items[high].id].any(
        end => not orders.has((id, end)) and not orders.has((end, id))
      )
  })
}
