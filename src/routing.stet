// Finds the way from a junction to a door, through open passages only.
import graph
import ./lanes { Heading, Lane, Span }

// A walk along one lane, which is given by its index in the list of lanes.
pub data Leg { lane: Size, span: Span, heading: Heading }

// Return the ids of the things at which a leg begins and ends.
pub fn Leg.from(self, lanes: [Frozen<Lane>]) -> Int {
  lanes[@lane].spots[if @heading is :up { @span.low } else { @span.high }].id_today()
}

pub fn Leg.to(self, lanes: [Frozen<Lane>]) -> Int {
  lanes[@lane].spots[if @heading is :up { @span.high } else { @span.low }].id_today()
}

// A door, by its lane's index and its position on that lane.
pub data Goal { lane: Size, position: Size }

spec fn avoids_closures(lanes: [Frozen<Lane>], leg: Leg) -> Bool {
  leg.lane < lanes.size
    and leg.span.high < lanes[leg.lane].spots.size
    and every i in leg.span.low..leg.span.high { not lanes[leg.lane].is_closed(i) }
}

pub spec fn id_at(lanes: [Frozen<Lane>], lane: Int, position: Int) -> Int? {
  lanes.get(lane)?.spots.get(position)?.id_today()
}

pub spec fn start_of(lanes: [Frozen<Lane>], leg: Leg) -> Int? {
  id_at(lanes, leg.lane, if leg.heading is :up { leg.span.low } else { leg.span.high })
}

pub spec fn end_of(lanes: [Frozen<Lane>], leg: Leg) -> Int? {
  id_at(lanes, leg.lane, if leg.heading is :up { leg.span.high } else { leg.span.low })
}

// Whether the leg sets out from a junction, goes somewhere, and crosses nothing that's closed.
pub spec fn is_walkable(lanes: [Frozen<Lane>], leg: Leg) -> Bool {
  avoids_closures(lanes, leg)
    and leg.span.low < leg.span.high
    and lanes[leg.lane].spots[
      if leg.heading is :up { leg.span.low } else { leg.span.high }
    ].thing.kind is :junction
}

// Whether each leg starts where the one before it ended, all the way from one id to the other.
pub spec fn leads(lanes: [Frozen<Lane>], route: [Leg], from: Int, to: Int?) -> Bool {
  if route.size == 0 { return to == from }
  start_of(lanes, route[0]) == from
    and end_of(lanes, route[route.size - 1]) == to
    and every i in 1..route.size { start_of(lanes, route[i]) == end_of(lanes, route[i - 1]) }
}

// Returns each way to walk an open passage, or the part of one that leads to the goal.
fn open_legs(lanes: [Frozen<Lane>], goal: Goal) -> List<Leg> {
  claim every leg in result { is_walkable(lanes, leg) }

  var legs = List<Leg>()
  for index, lane in lanes {
    closed = lane.closed_stretches()
    for span in lane.passages() {
      if closed[span.low..span.high].has(true) { continue }
      var (upward, downward) = (span, span)
      if index == goal.lane and span.low < goal.position < span.high {
        upward.high = goal.position
        downward.low = goal.position
      }

      legs.push(Leg { lane: index, span: upward, heading: :up })
      legs.push(Leg { lane: index, span: downward, heading: :down })
    }
  }

  legs
}

// Returns the route that passes the fewest things, since lanes have no lengths. Returns none if
// there's no open one. No thing's id may be over `last_id`.
pub fn plan(lanes: [Frozen<Lane>], last_id: Size, junction: Size, goal: Goal) -> List<Leg>? {
  claim if result is some(route) {
    every leg in route { is_walkable(lanes, leg) }
  }

  claim if result is some(route) {
    leads(lanes, route, junction, id_at(lanes, goal.lane, goal.position))
  }

  legs = open_legs(lanes, goal)
  edges = legs.map(leg => (leg.from(lanes), leg.to(lanes)))
  costs = legs.map(
    leg => u32(lanes[leg.lane].spots[leg.span.low..leg.span.high].count(spot => spot.ended is none))
  )
  door = lanes[goal.lane].spots[goal.position].id_today()
  path = try cheapest_path(last_id + 1, edges, costs, junction, door)

  var route = List<Leg>()
  for done, edge in path {
    invariant leads(
      lanes,
      route,
      junction,
      if done == 0 { junction } else { edges[path[done - 1]].1 },
    )

    leg = legs[edge]
    if route.last() is some(last) and joined(last, leg) is some(longer) {
      route[route.size - 1] = longer
    } else {
      route.push(leg)
    }
  }

  route
}

spec fn is_path(edges: [(Int, Int)], path: [Size], from: Int, to: Int) -> Bool {
  if path.size == 0 { return from == to }
  path.all(edge => edge < edges.size)
    and edges[path[0]].0 == from
    and edges[path[path.size - 1]].1 == to
    and every i in 1..path.size { edges[path[i]].0 == edges[path[i - 1]].1 }
}

// Returns the indexes of the edges to follow, in order.
fn cheapest_path(
  node_count: Size,
  edges: [(Int, Int)],
  costs: [u32],
  from: Size,
  to: Size,
) -> List<Size>? {
  claim if result is some(path) { is_path(edges, path, from, to) }

  network = graph.Network.from_edges(node_count, edges) else panic("an id is over last_id")
  paths = network.shortest_paths([from], costs)
  _ = try paths.cost(to)
  var backward = List<Size>(), here = to
  while here != from {
    invariant paths.has_path(here) and here < node_count
    invariant is_path(edges, backward.reversed(), here, to)

    (previous, edge) = paths.last_step(here) else panic("a path has a gap")
    prove network.has_valid_last_edge(paths, here, costs)
    prove edge < edges.size and edges[edge].0 == previous and edges[edge].1 == here
    backward.push(edge)
    here = previous
  }

  backward.reversed()
}

// Returns the two legs as one, if the second goes straight on along the same lane.
fn joined(first: Leg, second: Leg) -> Leg? {
  if first.lane != second.lane or first.heading != second.heading { return none }
  (lower, upper) = if first.heading is :up {
    (first.span, second.span)
  } else {
    (second.span, first.span)
  }

  if lower.high == upper.low {
    Leg { ..first, span: Span { low: lower.low, high: upper.high } }
  } else {
    none
  }
}
