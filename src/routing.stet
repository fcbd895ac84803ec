// Finds the way from a junction to a door, through open passages only.
import graph
import ./lanes { Heading, Lane, Span }

// A walk along one lane, which is given by its index in the list of lanes.
pub data Leg { lane: Size, span: Span, heading: Heading }

// Return the ids of the things at which a leg begins and ends.
pub fn Leg.from(self, lanes: [Frozen<Lane>]) -> Int {
  lanes[@lane].spots[if @heading is :up { @span.low } else { @span.high }].thing.id
}

pub fn Leg.to(self, lanes: [Frozen<Lane>]) -> Int {
  lanes[@lane].spots[if @heading is :up { @span.high } else { @span.low }].thing.id
}

// A door, by its lane's index and its position on that lane.
pub data Goal { lane: Size, position: Size }

spec fn avoids_closures(lanes: [Frozen<Lane>], leg: Leg) -> Bool {
  leg.lane < lanes.size
    and leg.span.high < lanes[leg.lane].spots.size
    and every i in leg.span.low..leg.span.high { lanes[leg.lane].spots[i].closures.size == 0 }
}

// Returns each way to walk an open passage, or the part of one that leads to the goal.
fn open_legs(lanes: [Frozen<Lane>], goal: Goal) -> List<Leg> {
  claim every leg in result { avoids_closures(lanes, leg) }

  var legs = List<Leg>()
  for index, lane in lanes {
    for span in lane.passages() {
      if not lane.is_open(span) { continue }
      var (upward, downward) = (span, span)
      if index == goal.lane and span.low < goal.position < span.high {
        upward.high = goal.position
        downward.low = goal.position
      }

      legs.push(Leg { lane: index, span: upward, heading: :up })
      legs.push(Leg { lane: index, span: downward, heading: :down })
    }
  }

  legs
}

// Returns the route that passes the fewest things, since lanes have no lengths. Returns none if
// there's no open one. No thing's id may be over `last_id`.
pub fn plan(lanes: [Frozen<Lane>], last_id: Size, junction: Size, goal: Goal) -> List<Leg>? {
  claim if result is some(route) {
    every leg in route { avoids_closures(lanes, leg) }
  }

  legs = open_legs(lanes, goal)
  edges = legs.map(leg => (leg.from(lanes), leg.to(lanes)))
  costs = legs.map(
    leg => u32(lanes[leg.lane].spots[leg.span.low..leg.span.high].count(spot => spot.ended is none))
  )
  network = graph.Network.from_edges(last_id + 1, edges) else panic("an id is over last_id")
  path = try network.shortest_path(junction, lanes[goal.lane].spots[goal.position].thing.id, costs)

  var route = List<Leg>()
  for edge in path.edges {
    leg = legs[edge]
    if route.last() is some(last) and joined(last, leg) is some(longer) {
      route[route.size - 1] = longer
    } else {
      route.push(leg)
    }
  }

  route
}

// Returns the two legs as one, if the second goes straight on along the same lane.
fn joined(first: Leg, second: Leg) -> Leg? {
  if first.lane != second.lane or first.heading != second.heading { return none }
  (lower, upper) = if first.heading is :up {
    (first.span, second.span)
  } else {
    (second.span, first.span)
  }

  if lower.high == upper.low {
    Leg { ..first, span: Span { low: lower.low, high: upper.high } }
  } else {
    none
  }
}
