// Tests of what a sync's ids and versions mean, and that it's saved once.
import ./model/world { merge_upload, new_world }
import ./scenes
import ./state { State }

// The lanes and entrances, with names in place of ids.
fn without_ids(state: State) -> List<Text> {
  state.lanes.all().values().flat_map(lane => List.filled_by(lane.spots.size, at => {
    mark = state.landmarks.get(lane.spots[at].thing.id)
    name = mark?.name_on(state.current()) else "a door"
    "{lane.name} {name} {mark?.is_entrance else false} {lane.closed_stretches()[at]}"
  }))
}

// Merges changes that Ana made on the first map, after Bia has synced the others.
fn merged_after(others: [Text], changes: [Text]) -> List<Text> {
  var state = new_world().state
  for n, other in others {
    _ = merge_upload(edit state, "bia", scenes.upload("{n}", 1, [other]))
  }

  _ = merge_upload(edit state, "ana", scenes.upload("mine", 1, changes))
  without_ids(state)
}

test "an id in any label means the same whoever synced first, or else the sync is refused" {
  changes = [
    scenes.junction("a"),  // 7
    scenes.junction("b"),
    scenes.junction("c"),
    scenes.lane("x", "b", "c"),  // 10
    scenes.lane("y", "b", "c"),
    scenes.split("d", "just above b, y"),
    scenes.split("e", "just above d"),  // 13
    scenes.close("y", "b", "d"),
    each(
      scenes.lane("z", "#8", "c"),
      scenes.lane("z", "c", "#8"),
      scenes.door("left", "just above #13"),
      scenes.door("left", "just above b, #11"),
      scenes.landmark("f", "left", "just above #13"),
      scenes.split("f", "just above #13"),
      scenes.rename("#13", "f"),
      `{"type":"rename_landmark","landmark":"d","lane":"#11","name":"f"}`,
      `{"type":"set_entrance","junction":"#13","is_entrance":true}`,
      scenes.close("#11", "b", "c"),
      scenes.close("y", "#13", "c"),
      scenes.close("y", "c", "#13"),
      scenes.reopen("#11", "b", "c"),
    ),
  ]

  (meant, ids_taken) = (merged_after([], changes), each(0..4))
  others = List.filled(ids_taken, scenes.junction("elsewhere")) + [scenes.rename("foot", "foot")]
  merged = merged_after(others, changes) catch error.Error { status: 404 | 409, .. } {
    expect ids_taken > 0
    return
  }

  expect merged == meant
}
