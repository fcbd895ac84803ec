# Notes

## Open questions
None.

## Rules that must always hold
1. An old description still finds its original door, whatever has been added, split, renamed,
   shifted, merged or removed since.
2. Walking a lane backward reverses its doors, and swaps left and right, exactly.
3. Directions never use a closed passage, and a passage is closed all along or not at all. A closure
   stays until someone who had seen it reopens it, in whatever order syncs and merges come. Through a
   merge it runs between the same two junctions, with a merged pair counting as one, and on the lane
   that stays. So closing never opens anything, at once or later, and is never refused to avoid that.
4. A walker who follows only the words of the directions ends at the door that was asked for,
   wherever the lanes can be told apart by name.
5. A carrier's changes mean what they meant on the map that the carrier had, whoever synced first and
   whatever has been merged or removed since, or else they're refused.
6. A sync is saved whole or not at all, and sending it again adds nothing.
7. Doors that different carriers added in the same gap go to a supervisor, even if their lanes were
   merged in between.
8. Only a supervisor merges doors, merges twins or removes a door.
9. No door is lost, by a merge of twins, another door's removal or anything else. Each stands once, on
   the lane that its record names, or has been removed, or has been merged and leads to one of those.
   Today's addresses and directions never count a removed door.
10. Once the true duplicates are merged, each carrier's doors stand in the order in which that carrier
    mapped them, or the supervisor was told that the order is in doubt. Merging twins breaks no known
    order that held.
11. Whoever runs the service can shut out any member. One who's been shut out, even a supervisor, can
    neither read nor change anything.

## Other rules
Words and directions:
- An address that the service gives has ids in it if its names alone would fit two places.
- Names match whatever their case, spacing or leading "the", but accents count. A name has 1 to 120
  characters, and no comma or #.
- A count goes on past landmarks and junctions, to the end of its lane.
- A door on a closed passage has no directions.
- Lanes have no lengths, so the shortest way is the one that passes the fewest doors, landmarks and
  junctions.

Syncs:
- A sync's id belongs to its carrier for good, and is refused if it comes with different contents.
- If two carriers rename a landmark, or disagree on an entrance, the last to sync wins.
- A rename from an older map shows on that map as its carrier made it, on just the copy that they
  named. The receipt for a rename, an entrance or a passage has the id that stays.
- What an old map adds to a merged lane goes right next to what its carrier counted from, even among
  the other copy's things.

Duplicates:
- A gap is bounded by junctions, and by the doors and landmarks on its side, that both carriers had
  downloaded and that are still there. A merged junction may not bound a gap that one of its copies
  did, which can only add candidates.
- Only a sync or a merge of lanes opens a review.
- A moved door counts as added in its new place by nobody, so it can be a candidate for anyone's door
  that's synced later. A shifted door counts as added in its new place by its own carrier, and when it
  first was.
- A merge across two lanes drops what was known of the duplicate's place.
- The verdict `same` with a removed door, or with one that was merged into it, gets `not_a_candidate`.

Twins:
- A junction, lane or landmark only leaves the map by a merge. On a map that has the merge, the newer
  twin's id and name are no longer labels.
- Two of one carrier's own landmarks or junctions can be merged if they were neighbors.
- A dismissed candidate stays dismissed once it's merged into something else. An older thing that
  only later comes to match, by a new name or a merge of lanes, is a new candidate.

Closures:
- Closing a passage closes all that others have split it into. Splitting a closed one leaves both
  halves closed.
- A closure that's been partly reopened runs between the junctions at the ends of each part
  that's left.
- A closure doesn't count toward a passage's 100 if a later closure of that passage was made from a
  map that had it.
- A closure that runs just between two junctions stops their merge, even under a later, longer one.
- A reopening lifts the closures that its own sync made too, and can be refused for one of those.

Members:
- There's no password reset, so a member who forgets theirs is disabled and given a new account.
