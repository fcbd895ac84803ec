// The model's closures, which it keeps as a list of the signs that are in force.
import ../closing
import ./devices { Sign, Synced, real_id }
import ./sheets { Sheet, download, index_of }
import ./world { World }

// Takes in a sync's closings and reopenings, and expects all that nobody reopened to be closed.
pub fn check_synced_signs(edit world: World, synced: Synced) {
  Synced { device, receipt, now, .. } = synced
  for sign in device.signs {
    expect not has_one_end(world, sign)
    today = Sign {
      ..sign,
      lane: world.lane_today(sign.lane).0,
      ends: sign.ends.map(id => world.survivor(real_id(id, receipt))),
      seen: sign.seen + [receipt.version],
      version: receipt.version,
    }

    if sign.is_closed {
      put_up_sign(edit world, today)
      world.untouched.push(today)
    } else {
      take_down_signs(edit world, now, today)
      world.untouched = world.untouched.filter(
        it => not (today.seen.has(it.version) and overlap(world, now, it, today))
      )
    }
  }

  check_closings_hold(world)
}

pub fn has_one_end(world: World, sign: Sign) -> Bool {
  world.survivor(sign.ends[0]) == world.survivor(sign.ends[1])
}

// A closure takes the place of those of the very same passage that its carrier had seen.
fn put_up_sign(edit world: World, new: Sign) {
  world.signs.retain(sign => {
    not (sign.lane == new.lane
      and sign.ends.sorted() == new.ends.sorted()
      and new.seen.has(sign.version))
  })

  world.signs.push(new)
}

// Of each closure that its carrier had seen, a reopening leaves the parts below and above it.
fn take_down_signs(edit world: World, now: Sheet, reopening: Sign) {
  (lane, opened_from, opened_to) = reach_of(world, now, reopening)
  world.signs = world.signs.flat_map(sign => {
    if not (reopening.seen.has(sign.version) and overlap(world, now, sign, reopening)) {
      return [sign]
    }

    (_, low, high) = reach_of(world, now, sign)
    [(low, opened_from), (opened_to, high)]
      .filter(((from, to)) => from < to)
      .map(((from, to)) => Sign {
        ..sign,
        ends: [now.lanes[lane][from].id, now.lanes[lane][to].id],
      })
  })
}

// Returns the versions that have closed the stretch above `at`.
fn closures_at(world: World, now: Sheet, lane: Int, at: Int) -> List<Int> {
  here = world.signs.filter(sign => {
    sign.lane == lane and sign.ends.count(id => index_of(now.lanes[lane], id) <= at) == 1
  })

  Set.of(here.map(sign => sign.version)).keys().sorted()
}

pub fn is_closed(world: World, now: Sheet, lane: Int, at: Int) -> Bool {
  not closures_at(world, now, lane, at).is_empty()
}

// Returns the junctions at which each version's closures start and stop.
pub fn unbroken_closures(world: World, now: Sheet) -> List<List<Int>> {
  var ends = List<List<Int>>()
  for lane, items in now.lanes {
    stretches = List.filled_by(items.size, at => closures_at(world, now, lane, at))
    for low, versions in stretches {
      for version in versions.filter(it => low == 0 or not stretches[low - 1].has(it)) {
        length = stretches[low..].find_where(it => not it.has(version)) else panic("it ends")
        ends.push([items[low].id, items[low + length].id])
      }
    }
  }

  ends
}

// Returns the lane that the sign is on today, and the indexes of its lower and upper end there.
pub fn reach_of(world: World, now: Sheet, sign: Sign) -> (Int, Int, Int) {
  lane = world.lane_today(sign.lane).0
  ends = sign.ends.map(id => index_of(now.lanes[lane], world.survivor(id))).sorted()
  (lane, ends[0], ends[1])
}

pub fn overlap(world: World, now: Sheet, one: Sign, other: Sign) -> Bool {
  ((lane, low, high), (its_lane, its_low, its_high)) =
    (reach_of(world, now, one), reach_of(world, now, other))
  lane == its_lane and max(low, its_low) < min(high, its_high)
}

// Whatever else has been closed or merged since, all that's between a closing's two junctions is
// closed until someone reopens it. This knows nothing of how closures are kept.
fn check_closings_hold(world: World) {
  (now, lanes) = (download(world.state), world.state.lanes.all().values())
  for sign in world.untouched {
    (index, low, high) = reach_of(world, now, sign)
    between = now.lanes[index][low..high].map(item => item.id)
    is_closed = lanes[index].closed_stretches()
    for span in lanes[index].passages() {
      if between.has(lanes[index].ends_of(span).0) { expect is_closed[span.low] }
    }
  }
}

pub fn check_closures(world: World) {
  check_closings_hold(world)
  now = download(world.state)
  for index, lane in world.state.lanes.all().values() {
    along = closing.versions_along(lane, lane.closures)
    standing = List.filled_by(lane.spots.size, i => i).filter(i => lane.spots[i].ended is none)
    for at, position in standing { expect along[position] == closures_at(world, now, index, at) }
  }
}
