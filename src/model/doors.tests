// Plays and checks what a supervisor does to doors: verdicts, moves and removals.
import error
import json
import ../addresses
import ../duplicates
import ../lanes { Side }
import ../moves { Move }
import ../refusals { Refusal }
import ../removals
import ./devices { Carrier }
import ./orders {
  all_hold, contradict, forget_orders_of, holds, known_orders, orders_of, orders_seen,
  with_one_door, would_move,
}
import ./sheets { Item, Pick, Sheet, as_walked, download, index_of, junction_ids, place_past }
import ./syncing { has_verdict_since }
import ./world { Added, Merge, World }

pub fn merge_a_duplicate(edit world: World, which: u8, candidate: u8) {
  reviews = world.state.reviews.all().to_list()
  if reviews.is_empty() { return }
  (id, review) = reviews[which % reviews.size]
  others = review.others.filter(other => not world.removed.has(world.survivor(other)))
  judge_same(edit world, id, others[candidate % others.size])
}

pub fn judge_same(edit world: World, id: Int, other: Int) {
  (before, stays) = (download(world.state), world.survivor(other))
  verdict: duplicates.Verdict = :same(duplicates.SameAs { door: other })
  var was_warned = false
  world.write(:supervisor, state => was_warned = duplicates.decide(edit state, id, verdict))
  now = download(world.state)
  expect now.version == before.version + 1

  lane =
    before.lanes.find_where(items => items.any(item => item.id == stays)) else panic("it's lost")
  is_across_lanes = not before.lanes[lane].any(item => item.id == id)
  held =
    known_orders(world, lane, before.lanes[lane]).filter(order => holds(before.lanes[lane], order))
  world.merged_into[id] = Merge { into: stays, version: now.version, is_across_lanes }
  if is_across_lanes { forget_orders_of(edit world, id) }
  world.seen_orders[lane] = with_one_door(world.seen_orders[lane], id, stays)
  world.judged.add(lane)

  var expected = before.lanes.map(items => items.filter(item => item.id != id))
  unshifted = copy expected[lane]
  its_orders = orders_of(world, stays, lane, unshifted)
  marks = unshifted.filter(item => item.sort is not :door)
  is_in_doubt = is_across_lanes or contradict(its_orders) or would_move(marks, its_orders, stays)

  expect was_warned == is_in_doubt
  if is_in_doubt {
    world.doubts += 1
  } else if not its_orders.all(order => holds(unshifted, order)) {
    items = now.lanes[lane]
    for order in its_orders + with_one_door(held, id, stays) { expect holds(items, order) }
    expect items.filter(item => item.sort is not :door) == marks
    expect items.sorted_by(item => item.id) == unshifted.sorted_by(item => item.id)
    expected[lane] = items
    world.shifted_in[lane] = now.version
  }

  expect now.lanes == expected
}

pub fn keep_both_doors(edit world: World) {
  id = world.state.reviews.all().keys().last() else return
  before = download(world.state)
  world.write(:supervisor, state => { expect not duplicates.decide(edit state, id, :different) })
  expect download(world.state) == before and not world.state.reviews.has(id)
}

// A supervisor carries mail too, so any of the carriers may be the one who moves a door.
pub fn move_a_door(
  edit world: World,
  mover: Carrier,
  sheet: Sheet,
  which: u8,
  wanted: Pick,
  side: Side,
) {
  pick = wanted.on(sheet)
  standing = world.doors.filter(door => world.is_on_map(door.id))
  if standing.is_empty() { return }
  (id, before) = (standing[which % standing.size].id, download(world.state))
  var items = as_walked(sheet.lanes[pick.lane], pick.heading)
  at = pick.near % (items.size - 1)
  move = json.object().put("map_version", sheet.version).put("side", side.name)
  text = move.put("at", place_past(sheet, pick, at)).finish()
  world.write(:supervisor, state => {
    moves.apply(edit state, mover.name, id, json.decode<Move>(text))
  }) catch Refusal(refusal) {
    expect refusal.name == "order_changed" and has_verdict_since(world, sheet, pick.lane)
    return
  }

  world.moved_in[id] = world.state.version
  forget_orders_of(edit world, id)

  // The door is in its new place and no other, and nothing else has moved.
  moved = Item { id, sort: :door, is_left: side is :left }
  items = items[..at + 1].filter(item => item.id != id)
    + [moved]
    + items[at + 1..].filter(item => item.id != id)

  (lane, heading) = world.lane_today(pick.lane)
  (meant, now) = (as_walked(as_walked(items, pick.heading), heading), download(world.state))
  orders = orders_seen(world, sheet, meant.map(item => item.id), id)
  expect all_hold(world, now.lanes[lane], orders)
  var expected = before.lanes.map(it => it.filter(item => item.id != id))
  expected[lane].insert(index_of(now.lanes[lane], id), meant[index_of(meant, id)])
  expect now.lanes == expected

  world.seen_orders[lane] += orders
  world.doors.retain(door => door.id != id)
  world.doors.push(Added {
    id,
    by: none,
    download: sheet,
    lane: pick.lane,
    junctions: junction_ids(items),
    versions: [now.version],
  })
}

// Removes a door by any id that it has had, or is refused if it's gone already.
pub fn remove_a_door(edit world: World, which: u8) {
  if world.doors.is_empty() { return }
  given = world.doors[which % world.doors.size].id
  id = world.survivor(given)
  if world.removed.has(id) {
    expect addresses.door_on_map(world.state, given) fails error.Error { status: 410, .. }
    return
  }

  (before, reviews) = (download(world.state), world.state.reviews.all().to_list())
  world.write(:supervisor, state => removals.apply(edit state, addresses.door_on_map(state, given)))
  world.removed.add(id)

  lanes = before.lanes.map(items => items.filter(item => item.id != id))
  expect download(world.state) == Sheet { version: before.version + 1, lanes }
  expect world.state.reviews.all().to_list() == reviews.filter(((door, review)) => {
    door != id and review.others.any(other => not world.removed.has(world.survivor(other)))
  })
}
