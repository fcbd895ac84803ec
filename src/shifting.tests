// Tests of the order in which doors stand once duplicates are merged.
import random
import ./lanes { Heading, Side }
import ./model/devices { Carrier }
import ./model/doors { judge_same }
import ./model/sheets { Pick, download, index_of }
import ./model/syncing { sync_without_download }
import ./model/walking { check_descriptions }
import ./model/world { new_world }

// A real door, and the carriers who notice it.
data Home { side: Side, seen_by: List<Carrier> }
type Street = List<Home> where it.size <= 12

test "once a real street's duplicates are merged, each carrier's doors are in their order" (
  street: Street,
  headings: [Heading; 3],
  seed: u8,
) {
  var world = new_world(), copies = List.filled(street.size, List<Int>()), rows = List<List<Int>>()
  for carrier in Carrier.all {
    heading = headings[Int(carrier)]
    var homes = List.filled_by(street.size, i => i).filter(i => street[i].seen_by.has(carrier))
    if heading is :down { homes.reverse() }
    for passed, home in homes {
      side: Side = if (street[home].side is :left) == (heading is :up) { :left } else { :right }
      pick = Pick { lane: 0, heading, near: u8(passed), far: 0 }
      world.devices[Int(carrier)].add(pick, :door, side, "")
      copies[home].push(world.state.last_id + 1 + passed)
    }

    sync_without_download(edit world, carrier)
    rows.push(world.devices[Int(carrier)].sheet.lanes[0].map(item => item.id))
  }

  var rng = random.new(seed)
  var pairs = copies.flat_map(ids => ids.filter(id => id != ids[0]).map(id => (id, ids[0])))
  rng.shuffle(edit pairs)
  for (id, other) in pairs { judge_same(edit world, id, other) }

  now = download(world.state).lanes[0]
  for row in rows {
    expect row.map(id => index_of(now, world.survivor(id))).is_sorted()
  }

  expect world.doubts == 0
  check_descriptions(world)
}
