// Lanes as they were saved when each spot listed the closures of the stretch above it. They're
// upgraded as they're read.
import server/store
import ./lanes { Closure, Joining, LaneKind, Spot, Thing }
import ./versions { Merged, Stamp }

pub data SpotV1 {
  thing: Thing,
  added: Stamp,
  ended: Int? = none,
  closures: List<Int> = [],
  shifted: Int? = none,
  joined: Int? = none,
  became: List<Merged> = [],
}

pub type LaneV1 {
  pub readonly name: Text,
  pub readonly kind: LaneKind,
  pub readonly added: Int,
  pub readonly spots: List<SpotV1>,
  pub readonly merged: Joining? = none,
}
  claim @spots.size >= 2
    and @spots[0].thing.kind is :junction
    and @spots[@spots.size - 1].thing.kind is :junction

pub LaneV1 is store.Row

pub fn SpotV1.without_closures(self) -> Spot {
  Spot {
    thing: @thing,
    added: @added,
    ended: @ended,
    shifted: @shifted,
    joined: @joined,
    became: @became,
  }
}

// Returns each version's closures, each as far as it runs without a break.
pub fn closures_along(spots: [SpotV1]) -> List<Closure> {
  var found = List<Closure>(), starts = Map<Int, Int>()
  for saved in spots {
    spot = saved.without_closures()
    if not spot.divides_passages() { continue }
    for version, from in starts {
      if not saved.closures.has(version) {
        found.push(Closure { version, from, to: spot.id_today() })
      }
    }

    starts.retain((version, _) => saved.closures.has(version))
    for version in saved.closures { _ = starts.get_or_insert(version, spot.id_today()) }
  }

  found
}
