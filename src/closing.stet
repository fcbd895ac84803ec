// A lane keeps its closures by stretch. A merge of twins rearranges the stretches, so it takes the
// closures off the lane as pairs of junctions, and puts them back between the same ones.
import ./lanes { Lane, Span }
import ./versions { View }

const max_closures = 100

// What one version closed on a lane, from the junction at one end to the junction at the other.
pub data Closure { version: Int, from: Int, to: Int }

// Returns the closures that are in force, each as far as it runs without a break.
pub fn closures_of(lane: Lane) -> List<Closure> {
  var found = List<Closure>(), latest = Map<Int, Size>()
  for span in lane.passages() {
    (from, to) = lane.ends_of(span)
    for version in lane.spots[span.low].closures {
      if latest.get(version) is some(i) and found[i].to == from {
        found[i].to = to
      } else {
        latest[version] = found.size
        found.push(Closure { version, from, to })
      }
    }
  }

  found
}

// Returns the closure as it runs once the newer junction is the older.
pub fn Closure.with_one_junction(self, newer: Int, older: Int) -> Closure {
  Closure {
    ..self,
    from: if @from == newer { older } else { @from },
    to: if @to == newer { older } else { @to },
  }
}

// Returns each closure's version, and the span between its junctions on this lane today.
pub fn spans_of(lane: Lane, closures: [Closure]) -> List<(Int, Span)> {
  var positions = Map<Int, Size>()
  for at, spot in lane.spots {
    if spot.divides_passages() { positions[spot.id_today()] = at }
  }

  closures.map(closure => {
    (some(one), some(other)) = (positions.get(closure.from), positions.get(closure.to))
      else panic("a closure's junction is missing from its lane")
    (closure.version, Span { low: min(one, other), high: max(one, other) })
  })
}

spec fn is_closed_by(spans: [(Int, Span)], at: Int, version: Int) -> Bool {
  any closed in spans { closed.0 == version and closed.1.low <= at < closed.1.high }
}

// Gives the lane these closures in place of those that it has today.
pub fn put_back(edit lane: Lane, spans: [(Int, Span)], today: View) {
  claim lane.spots.size == (old lane).spots.size
  claim every at in 0..lane.spots.size - 1, version in 1..=today.version {
    lane.spots[at].closures.has(version) == is_closed_by(spans, at, version)
  }

  claim every past: Int {
    identical(lanes.as_of(lane.spots, past), lanes.as_of((old lane).spots, past))
  }

  claim every id: Int { lanes.keeps_door((old lane).spots, lane.spots, id) }

  lane.reopen(lane.whole(), today)
  for (closure, span) in spans {
    invariant lane.spots.size == (old lane).spots.size

    lane.close(span, closure, View { version: 0 })  // The empty map has seen none to replace.
  }
}

// Returns the most closures that any one passage of the lane has.
fn most_on(row: Frozen<Lane>?) -> Int {
  lane = row else return 0
  lane.spots.map(spot => spot.closures.size).max() else panic("a lane has two ends")
}

// Older data may have more than the limit, and can keep them.
pub fn is_within_limit(was: Frozen<Lane>?, now: Frozen<Lane>?) -> Bool {
  most_on(now) <= max(max_closures, most_on(was))
}
