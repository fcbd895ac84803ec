// Checks that every description that was ever written finds its door, and that directions lead
// there.
import ../addresses
import ../directions
import ../finding
import ../lanes { Heading }
import ../refusals { Refusal }
import ../versions { View }
import ../wording { Description }
import ./closures { is_closed }
import ./sheets { Pick, Sheet, as_walked, download, index_of, words_for }
import ./world { World }

pub fn write_down_descriptions(edit world: World, sheet: Sheet, earlier_syncs: [Int]) {
  for lane in sheet.lane_indexes() {
    for heading in Heading.all {
      for at, item in as_walked(sheet.lanes[lane], heading) {
        if item.sort is not :door { continue }
        pick = Pick { lane, heading, near: 0, far: u8.wrap(sheet.version + at) }
        view = View { version: sheet.version, own: earlier_syncs }
        world.descriptions.push((view, words_for(sheet, pick, at), item.id))
      }
    }
  }
}

pub fn check_descriptions(world: World) {
  for (view, text, id) in world.descriptions {
    survivor = world.survivor(id)
    expect finding.view_of(world.state, view.version, view.own) == view
    found = finding.door(world.state, view, Description.read(text) else panic("unreadable"))
    expect found == id and world.state.surviving_door(found) == survivor
    if world.removed.has(survivor) { continue }
    reply = addresses.address_reply(world.state, found)
    expect reply.id == survivor
    expect finding.door(world.state, world.state.current(), reply.address) == survivor
  }
}

// Returns how many items from the entrance each item is, by open stretches.
fn distances(world: World, now: Sheet) -> Map<Int, Int> {
  var distances = Map.of_pairs([(1, 0)]), reached: List<Int> = [1], done = 0
  while reached.get(done) is some(id) {
    done += 1
    for lane, items in now.lanes {
      at = items.find_where(item => item.id == id) else continue
      for next in [at - 1, at + 1] {
        item = items.get(next) else continue
        if distances.has(item.id) or is_closed(world, now, lane, min(at, next)) { continue }
        distances[item.id] = (distances.get(id) else panic("it's reached")) + 1
        reached.push(item.id)
      }
    }
  }

  distances
}

pub fn check_directions(world: World) {
  now = download(world.state)
  distances = distances(world, now)
  for door in world.doors.filter(door => world.is_on_map(door.id)) {
    distance = distances.get(door.id) else {
      expect directions.directions(world.state, 1, door.id) fails Refusal.no_open_route
      continue
    }

    var here = 1, walked = 0
    for step in directions.directions(world.state, 1, door.id).steps {
      lane = world.state.lanes.all().keys().find(step.lane) else panic("it's lost")
      (from, to) = (index_of(now.lanes[lane], step.from), index_of(now.lanes[lane], step.to))
      expect step.from == here and (from < to) == (step.heading is :up)
      for at in min(from, to)..max(from, to) { expect not is_closed(world, now, lane, at) }
      walked += (to - from).abs()
      here = step.to

      if here == door.id {
        words = step.text.cut_text(" to the ").1 else panic("there's no count")
        description =
          Description.read("{words.trim_suffix(".")}, lane {lane}") else panic("unreadable")
        expect finding.door(world.state, world.state.current(), description) == door.id
        expect description.start.heading == step.heading
      }
    }

    expect here == door.id and walked == distance
  }
}
