fn stamp(version: Int) -> Stamp { Stamp { version, member: "ana", based_on: version - 1 } }

fn junction(id: Int) -> Thing { Thing { id, kind: :junction } }
fn door(id: Int, side: Side) -> Thing { Thing { id, kind: :door(side) } }

// Runs from junction 1 up to junction 2, with door 3 on the left and then door 4 on the right.
fn sample_lane() -> Lane {
  var lane = Lane("Beco do Sol", :lane, 1, 2, stamp(1))
  lane.add_past(0, :up, door(3, :left), stamp(1))
  lane.add_past(1, :up, door(4, :right), stamp(1))
  lane
}

test "walking down reverses the doors and swaps their sides" {
  (lane, view) = (sample_lane(), View { version: 1 })
  expect lane.walk(view, :up) == [junction(1), door(3, :left), door(4, :right), junction(2)]
  expect lane.walk(view, :down) == [junction(2), door(4, :left), door(3, :right), junction(1)]
}

test "a door that's added on the way down is on the other side on the way up" {
  var lane = sample_lane()
  lane.add_past(2, :down, door(5, :left), stamp(2))
  expect lane.walk(View { version: 2 }, :up)
    == [junction(1), door(3, :left), door(5, :right), door(4, :right), junction(2)]
}

test "a view shows the downloaded version and the carrier's own, and no others" {
  var lane = sample_lane()
  lane.add_past(0, :up, door(5, :left), stamp(2))
  lane.add_past(0, :up, door(6, :left), stamp(3))
  view = View { version: 1, own: [3] }
  expect lane.walk(view, :up).map(thing => thing.id) == [1, 6, 3, 4, 2]
  expect lane.position(view, 3) == 3 and lane.position(view, 5) is none
}

test "a door that shifts into a closed passage is still in its old place on old maps" {
  var lane = sample_lane()
  lane.add_past(1, :up, junction(5), stamp(1))
  lane.close(5, 2, 1, View { version: 1 })
  lane.shift(1, 4, 2)
  expect lane.walk(View { version: 1 }, :up).map(thing => thing.id) == [1, 3, 5, 4, 2]
  expect lane.walk(View { version: 2 }, :up)
    == [junction(1), junction(5), door(4, :right), door(3, :left), junction(2)]
  expect lane.closed_stretches()[4] and lane.spots[4].added == stamp(1)
}

test "there's no room beyond either end" {
  lane = sample_lane()
  expect not lane.goes_on(0, :down) and not lane.goes_on(3, :up)
  expect lane.goes_on(0, :up) and lane.goes_on(3, :down)
}
