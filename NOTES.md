# Notes

## Open questions
- **Is the order in doubt when two of one carrier's own doors are merged into one?** It isn't, if they
  were neighbors, since one door has no order with itself. It is if anything is known to stand between
  them. Warning of both would flag a carrier who simply entered a door twice.
- **May an old map put a thing between two doors that are now one?** It gets `order_changed`, since it
  can't be both above and below that door. It used to be accepted, on one side or the other.
- **Should a supervisor's move by an old map be held to that map's order too?** It is, and can get
  `order_changed`. The ticket only names additions, but a move went wrong in the same way.

## Rules that must always hold
1. An old description still finds its original door, whatever has been added, split, renamed or
   shifted since.
2. Walking a lane backward reverses its doors, and swaps left and right, exactly.
3. Directions never use a passage that's marked closed, and nobody reopens a passage over a closure
   that they hadn't seen.
4. My changes mean what they meant on the map that I had, whoever synced before me and whatever
   has been merged since, or are refused.
5. Doors that different carriers added in the same gap go to a supervisor, and only a supervisor
   makes them one door.
6. A sync is saved whole or not at all, and sending it again adds nothing.
7. A walker who follows only the words of the directions ends at the door that was asked for,
   wherever the lanes can be told apart by name.
8. Every door stands once, on the lane that its record names, or has been merged and leads to a door
   that does.
9. Only reopening opens a closed passage, and a passage is closed all along or not at all.
10. Whoever runs the service can shut out any member. One who's been shut out, even a supervisor, can
    neither read nor change anything.
11. Once the true duplicates are merged, each carrier's doors stand in the order in which that carrier
    mapped them, or the supervisor was told that the order is in doubt.

## Other rules
- Words that fit two places on the carrier's map are refused. An address that the service gives has
  ids in it if its names alone would be.
- Names match whatever their case, spacing or leading "the", but accents count. A name has 1 to 120
  characters, and no comma or #.
- A count goes on past landmarks and junctions, to the end of its lane.
- A gap is bounded by junctions, and by the doors and landmarks on its side, that both carriers had
  downloaded and that are still there.
- A door that's been moved counts as added in its new place, by nobody. So it can be a candidate for
  anyone's door that's synced later, but the move itself opens no review.
- A shifted door counts as added in its new place, by its own carrier and when it first was. A shift
  opens and closes no review.
- A merge across two lanes drops what was known of the duplicate's place.
- A possible duplicate is on the map, and is counted, until a supervisor merges it. Directions that
  count one say `is_count_in_doubt`.
- A merged door's id and descriptions lead to the door that stays. A merge can't be undone, and
  nothing else is ever removed.
- If two carriers rename a landmark, or disagree on an entrance, the last to sync wins.
- Closing a passage closes all that others have split it into. Splitting a closed one leaves both
  halves closed.
- Closing a passage again takes the place of the closures that the carrier's map had.
- A door on a closed passage has no directions.
- Lanes have no lengths, so the shortest way is the one that passes the fewest doors, landmarks and
  junctions.
- A sync's id belongs to its carrier for good, and is refused if it comes with different contents.
- A supervisor can do all that a carrier can. There's no password reset, so a member who forgets
  theirs is disabled and given a new account.
- The limits are 200,000 things on the map, 1,000 on a lane (counting the places that doors have
  left), 200 names for a landmark, 200 lanes at a junction, 100 closures of a passage, and 1,000
  changes, 2 MB and 100 earlier syncs in a sync.
