import ./state { Door }

// A door that isn't removed may have been merged into any older one.
data Fate { is_removed: Bool, merged_into: u8? }

test "one pass finds just the ids whose merges lead to a removed door" (fates: List<Fate>) {
  var state = State()
  for Fate { is_removed, merged_into } in fates {
    id = state.new_id()
    same_as = if is_removed or id == 1 { none } else { merged_into.map(it => 1 + it % (id - 1)) }
    state.doors.insert(id, Door { lane: 0, same_as, is_removed })
  }

  expect ids_of_removed_doors(state)
    == Set.of(state.doors.all().keys().filter(id => state.leads_to_removed_door(id)))
}
