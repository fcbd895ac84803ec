// Plays and checks a supervisor's merges of twins.
import error
import ../merging
import ../twins
import ./closures { check_closures, unbroken_closures }
import ./devices { Sign }
import ./orders { contradict, holds, known_orders, orders_of, with_one_door, would_move }
import ./reviews { keeps_apart }
import ./sheets { Item, Pick, Sort, as_walked, download, ends_of, has_id, index_of, junction_ids }
import ./world { Merge, World }

// Gives the verdict, and expects it to be refused for one of these reasons, if there are any.
// Returns whether the twins were merged.
fn try_twins(edit world: World, newer: Int, older: Int, obstacles: [merging.Obstacle]) -> Bool {
  version = world.state.version
  world.write(:supervisor, state => {
    stays = twins.decide(edit state, newer, :same(twins.SameAs { older }))
    expect stays == older
  }) catch error.Error(refusal) {
    expect refusal.code == "cannot_merge" and obstacles.any(it => "{it.message}" == refusal.reason)
    world.obstacles.add("{refusal.reason}")
    return false
  }

  expect obstacles.is_empty() and world.state.version == version + 1
  true
}

// Merges two junctions or two landmarks, if the picks give two.
pub fn merge_marks(edit world: World, one: Pick, other: Pick) {
  before = download(world.state)
  sort: Sort = if one.heading is :up { :junction } else { :landmark }
  choices = [one, if other.heading is :up { Pick { ..other, lane: one.lane } } else { other }].map(
    pick => {
      items = before.lanes[pick.on(before).lane]
      reach = if one.far % 4 == 0 { items[..] } else { items[1..items.size - 1] }  // mostly no ends
      marks = reach.filter(item => item.sort == sort)
      if marks.is_empty() { none } else { some(marks[pick.near % marks.size]) }
    }
  )

  [some(first), some(second)] = choices else return
  if first.id == second.id { return }
  (newer, stays) = if first.id < second.id { (second.id, first) } else { (first.id, second) }

  // This is the world as it should be, apart from any shifts.
  var merged = copy world
  merged.merged_into[newer] = Merge {
    into: stays.id,
    version: before.version + 1,
    is_across_lanes: false,
  }

  merged.seen_orders = world.seen_orders.map(orders => with_one_door(orders, newer, stays.id))
  merged.signs = world.signs
    .map(sign => Sign { ..sign, ends: sign.ends.map(id => merged.survivor(id)) })
    .filter(sign => sign.ends[0] != sign.ends[1])
  var expected = before.lanes.map(items => {
    if has_id(items, stays.id) { return items.filter(item => item.id != newer) }
    items.map(item => if item.id == newer { stays } else { item })
  })

  shared = before.lane_indexes()
    .filter(lane => [newer, stays.id].all(id => has_id(before.lanes[lane], id)))
  var obstacles = List<merging.Obstacle>()
  if sort is :landmark and shared.is_empty() { obstacles.push(:on_different_lanes) }
  if unbroken_closures(world, before).any(ends => ends.sorted() == [stays.id, newer]) {
    obstacles.push(:closed_between)
  }

  for lane in shared {
    ends = [before.lanes[lane].first()?.id, before.lanes[lane].last()?.id]
    if ends.has(newer) or ends.has(stays.id) { obstacles.push(:end_of_shared_lane) }
    its_orders = orders_of(merged, stays.id, lane, expected[lane])
    fixed = expected[lane].filter(item => item.sort is :junction and item.id != stays.id)
    if contradict(its_orders) { obstacles.push(:contradiction) }
    if would_move(fixed, its_orders, stays.id) { obstacles.push(:junction_in_the_way) }
  }

  if not try_twins(edit world, newer, stays.id, obstacles) { return }
  now = download(world.state)
  for lane in shared {
    (items, its_orders) = (now.lanes[lane], orders_of(merged, stays.id, lane, expected[lane]))
    held = known_orders(world, lane, before.lanes[lane])
      .filter(order => holds(before.lanes[lane], order))
    for order in its_orders + with_one_door(held, newer, stays.id) { expect holds(items, order) }
    expect items.sorted_by(item => item.id) == expected[lane].sorted_by(item => item.id)
    expect junction_ids(items).filter(id => id != stays.id)
      == junction_ids(expected[lane]).filter(id => id != stays.id)

    if not its_orders.all(order => holds(expected[lane], order)) { expected[lane] = items }
    merged.shifted_in[lane] = now.version
    merged.judged.add(lane)
  }

  expect now.lanes == expected
  if sort is :junction { merged.doubled.add(stays.id) }
  world = World { ..merged, state: copy world.state }
  check_closures(world)
}

// Merges two lanes, which mostly have the same ends.
pub fn merge_lanes(edit world: World, which: u8) {
  before = download(world.state)
  pairs = before.lane_indexes().flat_map(
    newer => before.lane_indexes().filter(older => older < newer).map(older => (newer, older))
  )
  alike = pairs.filter(
    ((newer, older)) => ends_of(before.lanes[newer]).sorted()
      == ends_of(before.lanes[older]).sorted()
  )
  choices = if alike.is_empty() or which % 8 == 7 { pairs } else { alike }
  if choices.is_empty() { return }
  (newer, older) = choices[which % choices.size]

  is_reversed = ends_of(before.lanes[newer]) != ends_of(before.lanes[older])
  (joins, stays) =
    (as_walked(before.lanes[newer], if is_reversed { :down } else { :up }), before.lanes[older])
  shared = junction_ids(stays).filter(id => has_id(joins, id))
  var obstacles = List<merging.Obstacle>()
  if ends_of(joins) != ends_of(stays) { obstacles.push(:different_ends) }
  if junction_ids(joins).filter(id => shared.has(id)) != shared {
    obstacles.push(:conflicting_orders)
  }

  lane_ids = world.state.lanes.all().keys()
  var reviews =
    Map.of(world.state.reviews.all().to_list(), ((id, review)) => (id, Set.of(review.others)))
  if not try_twins(edit world, lane_ids[newer], lane_ids[older], obstacles) { return }

  var items: List<Item> = [stays[0]]
  for i in 1..shared.size {
    [lower, upper] = [joins, stays].map(
      it => copy it[index_of(it, shared[i - 1]) + 1..index_of(it, shared[i])]
    ) else panic("there are two")
    items += lower + upper + [stays[index_of(stays, shared[i])]]
  }

  for one in joins.filter(item => item.sort is :door) {
    for other in stays.filter(item => item.sort is :door and item.is_left == one.is_left) {
      (here, there) = (index_of(items, one.id), index_of(items, other.id))
      between = junction_ids(items[min(here, there)..max(here, there)]).filter(id => shared.has(id))
      if not between.any(id => keeps_apart(world, id, one.id, other.id)) {
        reviews.get_or_insert(max(one.id, other.id), Set()).add(min(one.id, other.id))
      }
    }
  }

  var expected = copy before.lanes
  (expected[newer], expected[older]) = (List<Item>(), items)
  expect download(world.state).lanes == expected
  expect Map.of(world.state.reviews.all().to_list(), ((id, review)) => (id, Set.of(review.others)))
    == reviews

  world.joined[newer] = (older, is_reversed)
  world.doubled.extend(shared)
  world.seen_orders[older] += world.seen_orders[newer].map(order => if is_reversed {
    (order.1, order.0)
  } else {
    order
  })

  world.signs = world.signs.map(sign => Sign { ..sign, lane: world.lane_today(sign.lane).0 })
  check_closures(world)
}
