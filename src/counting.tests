import ./lanes { Kind }

fn sample_walk() -> List<Thing> {
  kinds: List<Kind> = [
    :junction,
    :door(:left),
    :door(:right),
    :landmark(:left),
    :door(:left),
    :door(:left),
    :junction,
  ]

  List.filled_by(kinds.size, id => Thing { id, kind: kinds[id] })
}

test "a count skips the other side, and goes on past landmarks" {
  expect find_door(sample_walk(), 0, Count { nth: 1, side: :right }) == 2
  expect find_door(sample_walk(), 0, Count { nth: 3, side: :left }) == 5
  expect find_door(sample_walk(), 3, Count { nth: 1, side: :left }) == 4
}

test "a count finds nothing if the lane runs out of doors" {
  expect find_door(sample_walk(), 0, Count { nth: 4, side: :left }) is none
  expect find_door(sample_walk(), 3, Count { nth: 1, side: :right }) is none
}

test "a door is counted from the last landmark or junction before it" {
  expect approach(sample_walk(), 2) == Approach { start: 0, count: Count { nth: 1, side: :right } }
  expect approach(sample_walk(), 5) == Approach { start: 3, count: Count { nth: 2, side: :left } }
}
