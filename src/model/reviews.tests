// Which doors the model expects to wait for a supervisor.
import ./devices { Synced, real_id }
import ./sheets { Sheet, as_walked, index_of, junction_ids }
import ./world { Added, World }

// Expects each new door to wait for just the doors that others added in its gap.
pub fn check_synced_reviews(edit world: World, synced: Synced) {
  Synced { carrier, device, receipt, now, .. } = synced
  for own_lane, own_items in device.sheet.lanes {
    (lane, heading) = world.lane_today(own_lane)
    items = as_walked(own_items, heading)
    for item in items.filter(item => item.id < 0 and item.sort is :door) {
      door = Added {
        id: real_id(item.id, receipt),
        by: carrier,
        download: device.download,
        lane: own_lane,
        junctions: junction_ids(items).map(id => real_id(id, receipt)),
        versions: device.earlier_syncs + [receipt.version],
      }

      found = (world.state.reviews.get(door.id)?.others else []).sorted()

      // The two only differ over a junction that stands for several, which may not bound a gap.
      fewest = twins_of(world, door, now, lane, except: Set())
      most = twins_of(world, door, now, lane, except: world.doubled)
      expect found == most.filter(id => fewest.has(id) or found.has(id)).sorted()
      expect receipt.possible_duplicates.has(door.id) == not found.is_empty()
      world.doors.push(door)
    }
  }
}

// Returns the doors that others added in this one's gap, and that its carrier didn't have.
fn twins_of(world: World, door: Added, now: Sheet, lane: Int, except: Set<Int>) -> List<Int> {
  items = now.lanes[lane]
  at = index_of(items, door.id)
  world.doors.filter_map(other => {
    other_at = try items.find_where(item => item.id == other.id)
    is_shown = has_in_place(world, door.download, other.id)
    is_apart = items[min(at, other_at)..max(at, other_at)].any(item => {
      (item.sort is :junction or item.is_left == items[at].is_left)
        and not except.has(item.id)
        and [door, other].all(
          added => has_in_place(world, added.download, item.id)
            and had_beside(world, added, item.id)
        )
    })

    is_same_side = items[other_at].is_left == items[at].is_left
    if other.by != door.by and is_same_side and not is_shown and not is_apart {
      other.id
    } else {
      none
    }
  })
}

fn has_in_place(world: World, sheet: Sheet, id: Int) -> Bool {
  world.is_still_as_on(sheet, id) and sheet.lanes.any(items => items.any(item => item.id == id))
}

// Whether the door's carrier had downloaded this item, or a twin of it, on the lane that they added
// to.
fn had_beside(world: World, door: Added, id: Int) -> Bool {
  door.download.lanes[door.lane].any(
    it => id == if it.sort is :door { it.id } else { world.survivor(it.id) }
  )
}

// Whether a junction that two lanes share keeps a door on one from being compared with one on the
// other.
pub fn keeps_apart(world: World, junction: Int, one: Int, other: Int) -> Bool {
  pair = world.doors.filter(door => door.id == one or door.id == other)
  pair[0].has_seen(pair[1])
    or pair[1].has_seen(pair[0])
    or pair.all(door => door.junctions.any(id => world.survivor(id) == junction))
}
