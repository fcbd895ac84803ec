// The model's known orders, which it writes down in pairs as each thing is put on a lane.
import graph
import ./devices { Synced, real_id }
import ./sheets { Item, Sheet, as_walked, index_of }
import ./world { World }

// Returns the orders that someone saw as they put the thing with this id among those of the sheet.
pub fn orders_seen(world: World, sheet: Sheet, ids: [Int], id: Int) -> List<(Int, Int)> {
  at = ids.find(id) else panic("it's lost")
  ids[..at].filter_map(lower => (try world.counts_as(sheet, lower), id))
    + ids[at + 1..].filter_map(upper => (id, try world.counts_as(sheet, upper)))
}

// Returns each pair of different things on a lane whose order is known, the lower one first.
pub fn known_orders(world: World, lane: Int, items: [Item]) -> List<(Int, Int)> {
  ids = items.map(item => item.id)
  var uppers = Map<Int, List<Int>>()
  for (lower, upper) in world.seen_orders[lane] {
    if [lower, upper].all(id => ids.has(id) or world.removed.has(id)) {
      uppers.get_or_insert(lower, []).push(upper)
    }
  }

  ids.flat_map(id => {
    above = graph.reachable([id], lower => uppers.get(lower) else [])
    above.filter_map(upper => if upper == id or world.removed.has(upper) {
      none
    } else {
      (id, upper)
    })
  })
}

pub fn holds(items: [Item], order: (Int, Int)) -> Bool {
  index_of(items, order.0) < index_of(items, order.1)
}

// Whether each of the orders holds, unless it's with a removed door.
pub fn all_hold(world: World, items: [Item], orders: [(Int, Int)]) -> Bool {
  orders.all(
    order => world.removed.has(order.0) or world.removed.has(order.1) or holds(items, order)
  )
}

pub fn forget_orders_of(edit world: World, id: Int) {
  for edit orders in world.seen_orders { orders.retain(order => order.0 != id and order.1 != id) }
}

pub fn orders_of(world: World, id: Int, lane: Int, items: [Item]) -> List<(Int, Int)> {
  known_orders(world, lane, items).filter(order => order.0 == id or order.1 == id)
}

pub fn contradict(orders: [(Int, Int)]) -> Bool {
  orders.any(order => orders.has((order.1, order.0)))
}

// Whether one of the fixed things would have to move, for the one that stays to be in its orders.
pub fn would_move(fixed: [Item], its_orders: [(Int, Int)], stays: Int) -> Bool {
  any at, lower in fixed {
    its_orders.has((stays, lower.id))
      and fixed[at..].any(upper => its_orders.has((upper.id, stays)))
  }
}

pub fn with_one_door(orders: [(Int, Int)], merged: Int, stays: Int) -> List<(Int, Int)> {
  orders
    .map(((lower, upper)) => {
      (if lower == merged { stays } else { lower }, if upper == merged { stays } else { upper })
    })
    .filter(((lower, upper)) => lower != upper)
}

// Expects each new thing to stand in the orders that its carrier saw, which are then known.
pub fn check_synced_orders(edit world: World, synced: Synced) {
  Synced { device, receipt, before, now, .. } = synced
  for own_lane, own_items in device.sheet.lanes {
    (lane, heading) = world.lane_today(own_lane)
    items = as_walked(own_items, heading)
    ids = items.map(item => real_id(item.id, receipt))
    for item in items.filter(item => item.id < 0) {
      orders = orders_seen(world, device.download, ids, real_id(item.id, receipt))
      expect all_hold(world, now.lanes[lane], orders)
      world.seen_orders[lane] += orders
    }

    // The merged map has all of the carrier's sheet, in the carrier's order, unless a verdict has
    // since shifted doors.
    mine = items
      .map(item => (real_id(item.id, receipt), item.sort, item.is_left))
      .filter(((id, _, _)) => world.is_still_as_on(device.download, id))

    merged = now.lanes[lane].map(item => (item.id, item.sort, item.is_left))
    expect mine.all(item => merged.has(item))
    if world.last_shift(own_lane) <= device.download.version {
      expect merged.filter(item => mine.has(item)) == mine
    }

    // The sync itself reorders nothing.
    earlier = before.lanes[lane].map(item => (item.id, item.sort, item.is_left))
    expect merged.filter(item => earlier.has(item)) == earlier
  }
}
