// Works out the known orders of a lane's things. Two things have one if whoever added or moved the
// later had the other on their map. None is stored, since the lane's spots show what each map had.
import graph
import ./copies { LaneCopy }
import ./lanes { Span }
import ./state { State }
import ./versions { Stamp, View }
import ./whereabouts

// The map that someone had when they added or moved a thing, with that thing on it.
pub fn map_behind(state: State, stamp: Stamp) -> View {
  had = state.syncs.get(stamp.version)?.view else View { version: stamp.based_on }
  View { ..had, own: had.own + [stamp.version] }
}

// The positions of the things that are known to be below one and above it, from the bottom up.
pub data Known { below: List<Size>, above: List<Size> }

// Returns what's known of the thing that stands at this position on today's lane.
pub fn of_thing(state: State, lane_id: Int, at: Size) -> Known {
  nodes = Nodes(state, lane_id)
  (seen, start) = (orders_seen(state, nodes, none, _ => true), nodes.standing_at(at))
  Known {
    below: nodes.positions_of(chained(seen.lowers, start)),
    above: nodes.positions_of(chained(seen.uppers, start)),
  }
}

// Whether the things at these positions each have a known order with both ends of the span, partway
// through a sync that has this view.
pub fn are_ordered_with_ends(
  state: State,
  lane_id: Int,
  span: Span,
  others: [Size],
  view: View,
) -> Bool {
  nodes = Nodes(state, lane_id)
  ends = [span.low, span.high].map(at => nodes.standing_at(at))
  between = Set.of(others.map(at => nodes.standing_at(at)))

  // Whoever added one mostly had both ends, and a sync may ask this a thousand times. So the orders
  // that chain through the rest of the lane are only worked out if they're needed.
  direct = orders_seen(state, nodes, view, node => ends.has(node) or between.has(node))
  direct.orders_all(ends, between)
    or orders_seen(state, nodes, view, _ => true).orders_all(ends, between)
}

// Orders chain through removed doors, which have no position. So they're kept between nodes, of
// which there's one for each thing that stands on the lane, or was removed from one of its copies.
type Node = Size

type Nodes {
  copies: List<LaneCopy>,
  positions: List<Size?> = [],              // where each node's thing stands, unless it's removed
  of_spots: Map<Int, List<Node?>> = Map(),  // by a copy's id, the node that each spot counts as
}

fn Nodes.new(state: State, lane_id: Int) -> Nodes {
  its_copies = copies.of_lane(state, lane_id)
  var nodes = Nodes { copies: its_copies }
  for LaneCopy { id, .. } in its_copies {
    things = whereabouts.on_lane(state, id)
    inherited = nodes.after_joining(state, id)

    // A thing's node is found at its latest spot, and its other spots then share it.
    var at_latest: List<Node?> = List.filled(things.size, none)
    for at, thing in things {
      if thing == :last_stood(at) {
        at_latest[at] = nodes.add(none)
      } else if thing == :stands(at) {
        at_latest[at] = if inherited is some(older) { older[at] } else { nodes.add(at) }
      }
    }

    nodes.of_spots[id] = things.map(thing => at_latest[try thing.standing_or_last()])
  }

  nodes
}

fn Nodes.add(edit self, position: Size?) -> Node {
  @positions.push(position)
  @positions.size - 1
}

// Returns the node of the thing that stands at this position on today's lane.
fn Nodes.standing_at(self, at: Size) -> Node {
  today = @of_spots.get(@copies[0].id) else panic("the first copy is the lane itself")
  today[at] else panic("whatever stands has a node")
}

// Returns where these nodes' things stand, from the bottom up. Removed doors are left out.
fn Nodes.positions_of(self, nodes: Set<Node>) -> List<Size> {
  nodes.filter_map(node => @positions[node]).sorted()
}

// If this copy has joined another, returns the node that each of its spots counts as on that one.
fn Nodes.after_joining(self, state: State, lane_id: Int) -> List<Node?>? {
  joining = try state.lane(lane_id).merged
  older = @of_spots.get(joining.into) else panic("a copy comes after the one that it joined")
  whereabouts.after_joining(state, lane_id, joining).map(it => older[try it.standing_or_last()])
}

// For each node, those that someone saw below it and above it.
data Seen { lowers: List<List<Node>>, uppers: List<List<Node>> }

// Returns what was seen by whoever put the wanted things. An order is only known from the copy of
// the lane on which the later thing was put. A sync that's still being merged isn't on record, so
// `syncing` is its map.
fn orders_seen(state: State, nodes: Nodes, syncing: View?, is_wanted: fn(Node) -> Bool) -> Seen {
  size = nodes.positions.size
  var (lowers, uppers) = (List.filled(size, List<Node>()), List.filled(size, List<Node>()))
  for LaneCopy { id, is_reversed } in nodes.copies {
    spots = state.lane(id).spots
    node_at = nodes.of_spots.get(id) else panic("each copy has its nodes")
    counted = List.filled_by(spots.size, i => i).filter(i => node_at[i] is not none)
    for placed in counted.filter(i => spots[i].shifted is none and spots[i].joined is none) {
      if not (node_at[placed] is some(node) and is_wanted(node)) { continue }
      stamp = spots[placed].added
      view = if syncing is some(own) and stamp.version == state.version {
        own
      } else {
        map_behind(state, stamp)
      }

      for seen in counted.filter(i => spots[i].is_on(view)) {
        (lower, upper) = if (placed < seen) != is_reversed {
          (placed, seen)
        } else {
          (seen, placed)
        }

        (some(low), some(high)) =
          (node_at[lower], node_at[upper]) else panic("only spots that have nodes are counted")
        lowers[high].push(low)
        uppers[low].push(high)
      }
    }
  }

  Seen { lowers, uppers }
}

// Whether each of the ends has a known order with each of the others.
fn Seen.orders_all(self, ends: [Node], others: Set<Node>) -> Bool {
  ends.all(end => {
    (below, above) = (chained(@lowers, end), chained(@uppers, end))
    others.all(node => below.has(node) or above.has(node))
  })
}

// Returns the other nodes that the links lead to from this one.
fn chained(links: [List<Node>], start: Node) -> Set<Node> {
  var reached = graph.reachable([start], node => links[node])
  _ = reached.swap_remove(start)
  reached
}
