# Notes

## Open questions
None.

## Rules that must always hold
1. An old description still finds its original door, whatever has been added, split, renamed,
   shifted, merged or removed since.
2. Walking a lane backward reverses its doors, and swaps left and right, exactly.
3. Directions never use a passage that's marked closed, and nobody reopens a passage over a closure
   that they hadn't seen. A closed passage stays closed until someone who had seen the closure
   reopens it, in whatever order syncs and merges come.
4. My changes mean what they meant on the map that I had, whoever synced before me and whatever
   has been merged or removed since, or are refused.
5. Doors that different carriers added in the same gap go to a supervisor, even if their lanes were
   merged in between, and only a supervisor makes them one door.
6. A sync is saved whole or not at all, and sending it again adds nothing.
7. A walker who follows only the words of the directions ends at the door that was asked for,
   wherever the lanes can be told apart by name.
8. Every door stands once, on the lane that its record names, or has been removed, or has been merged
   and leads to a door that stands or has been removed.
9. Only reopening lifts a closure, and a passage is closed all along or not at all. Through a merge,
   each closure runs between the same two junctions, with a merged pair counting as one. So closing
   never opens anything, at once or after a later merge, and is never refused to avoid that.
10. Whoever runs the service can shut out any member. One who's been shut out, even a supervisor, can
    neither read nor change anything.
11. Once the true duplicates are merged, each carrier's doors stand in the order in which that carrier
    mapped them, or the supervisor was told that the order is in doubt.
12. Closing either copy of a lane, before or after their merge, closes the one that stays, until
    someone who has seen that closure reopens it.
13. Merging twins loses no door, and breaks no known order that held. Only a supervisor does it.
14. Only a supervisor removes a door, and no other door leaves the map with it.
15. Today's addresses and directions never count a removed door.

## Other rules
- Words that fit two places on the carrier's map are refused. An address that the service gives has
  ids in it if its names alone would be.
- Names match whatever their case, spacing or leading "the", but accents count. A name has 1 to 120
  characters, and no comma or #.
- A count goes on past landmarks and junctions, to the end of its lane.
- A gap is bounded by junctions, and by the doors and landmarks on its side, that both carriers had
  downloaded and that are still there. On a merged lane, each carrier must also have had them on the
  copy that they added to. A merged junction may not bound a gap that one of its copies did, which
  can only add candidates.
- A door that's been moved counts as added in its new place, by nobody. So it can be a candidate for
  anyone's door that's synced later, but the move itself opens no review.
- What an old map adds to a merged lane goes right next to what its carrier counted from, even among
  the other copy's things.
- A shifted door counts as added in its new place, by its own carrier and when it first was. A shift
  opens and closes no review.
- A merge across two lanes drops what was known of the duplicate's place.
- A possible duplicate is on the map, and is counted, until a supervisor merges it. Directions that
  count one say `is_count_in_doubt`.
- A merged door's id and descriptions lead to the door that stays. A merge can't be undone. No
  junction, lane or landmark leaves the map in any other way.
- A removed door bounds no gap for doors that are synced later, but the removal itself opens no
  review. Nor does a door that's synced later wait because of the removed one.
- A door that was added in the wrong place leaves its known orders behind when it's removed, unless a
  supervisor moves it first.
- The verdict `same` with a removed door, or with one that was merged into it, gets `not_a_candidate`.
- Two of one carrier's own landmarks or junctions can be merged without contradiction if they
  were neighbors, but not if anything is known to stand between them.
- A dismissed candidate stays dismissed once it's merged into something else. An older thing that
  only later comes to match, by a new name or a merge of lanes, is a new candidate.
- On a map that has the merge, the newer twin's id and name are no longer labels.
- A rename from an older map shows on that map as its carrier made it, on just the copy that they
  named. The receipt for a rename, an entrance or a passage has the id that stays.
- A closure that's been partly reopened runs between the junctions at the ends of each part
  that's left.
- If two carriers rename a landmark, or disagree on an entrance, the last to sync wins.
- Closing a passage closes all that others have split it into. Splitting a closed one leaves both
  halves closed.
- A closure doesn't count toward a passage's 100 if a later closure of that passage was made from a
  map that had it.
- A closure that runs just between two junctions stops their merge, even under a later, longer one.
- A reopening lifts the closures that its own sync made too, and can be refused for one of those.
- A door on a closed passage has no directions.
- Lanes have no lengths, so the shortest way is the one that passes the fewest doors, landmarks and
  junctions.
- A sync's id belongs to its carrier for good, and is refused if it comes with different contents.
- A supervisor can do all that a carrier can. There's no password reset, so a member who forgets
  theirs is disabled and given a new account.
- The limits are 200,000 things on the map (counting those that have left it), 1,000 on a lane
  (counting the places that things have left on it), 200 names for a landmark, 200 of today's lanes
  at a junction, 100 closures of a passage, and 1,000 changes, 2 MB and 100 earlier syncs in a sync.
