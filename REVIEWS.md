# Reviews

## 2027-01-07, at fbe7e0f

One bug was found.

### Bug: after a merge of lanes, the same door from two carriers isn't compared, and can't be merged

Version 1 has the entrance "the bus stop" (1) and the junction "the chapel" (2). Doors are on the left.

1. From version 1, Ana adds the stairway "Escada Azul" (3) up from the bus stop to the chapel, and
   doors 4 and 5 up it. She downloads version 2, which has only her copy.
2. From version 1, Bia adds the same stairway (6) and the same two doors (7 and 8). She downloads
   version 3.
3. A new door appears between the two. From version 3, Bia adds it (9) at "just past the first door on
   the left above the bus stop, #6".
4. A supervisor sends `POST /twins/6` with `{"verdict":"same","as":3}`.
5. From version 2, Ana adds the same door (10) at "just past the first door on the left above the bus
   stop".

**The right answer:** 10 has 9 among its candidates. Two carriers added them in the same gap of one
stairway, and neither had seen the other's (SPEC.md, and rule 5 in NOTES.md). It does have 9 if step 5
comes before step 4, or after doors 7 and 8 are merged. The two are also compared if Ana syncs her door
before Bia does.

**What it did:** 10 waits with the candidates 7 and 8 alone. `POST /duplicates/10` with
`{"verdict":"same","door":9}` gets 409 `not_a_candidate`, even once 7 is merged into 4 and 8 into 5, and
so does the reverse. The doors are then 4, 9, 10, 5. Once the verdicts that are left are given as
`different`, the directions to 5, the third door, say "the fourth door on the left above the bus stop",
with `is_count_in_doubt` false. A supervisor who notices can only remove one of the two, and its old
descriptions then have no address.

README.md's limit on a map with both copies doesn't cover this, since Ana's had one. NOTES.md's line on
what bounds a gap does fit what happened, but here it defeats rule 5.

### For the owner to decide

README.md or NOTES.md names each of these. Each was tried, and could hurt a user.

- **The same steps, with Ana on version 3 too.** The later door gets no review at all. README.md's
  reason is that its carrier had seen the other copy's doors, but she hadn't seen 9.
- **A removed door comes back unnoticed.** Ana adds a door, and a supervisor removes it. Bia, still
  offline, adds the same one. It doesn't wait, and the addresses past it are one too high again.
- **Removing a duplicate can remove the real door, for good.** If someone has just merged 9 into 8, a
  supervisor who removes 9 from a stale list removes 8. The ticket asks for this.
- **Verdicts can fill a lane for good.** Two carriers map the same 250 doors, and the pairs are merged
  in random order. The shifts use up the 1,000 places, 72 verdicts are in doubt, and no door can be
  added again, even after a removal. The refusal speaks of 1,000 junctions, landmarks and doors, on a
  lane that shows 252. With 200 doors there was room.
- **Guessed orders give no warning.** If Ana adds a door and Bia a landmark in one gap, later doors are
  counted from the landmark in the guessed order, with `is_count_in_doubt` false. A door that's added
  twice, once with left and right mixed up, gets no review either.
- **Directions use the open copy of a closed stairway** until a supervisor merges the twins.
- **Two lanes of one name** that leave a junction the same way give two doors the same directions.
- **After a restore,** a description from a lost version finds another door, with a 200.

### What was tried

All of it was on the built server, and found nothing else.

- Some 1,600 random histories, of 40 to 140 steps, with offline syncs, moves, removals, closures,
  verdicts and merges of twins. A separate checker compared sides, known orders, old lookups, today's
  addresses, the reviews after a removal, and whether each route was open and the shortest.
- Every order of two syncs and a merge of lanes, which found the bug.
- Odd names (other scripts, invisible marks, 120 characters, the service's own words), and extreme ids,
  ordinals, versions and cursors.
- Strangers, carriers and shut-out supervisors; repeated requests; 32 removals, moves and syncs at once;
  a kill and a restart; a second server on the same data, and a journal cut short, which both refuse to
  start.
- A verdict on a nearly full lane that took 99 offline syncs (0.04 s), and 590 doors from a map that had
  400 since removed (0.07 s). The 200,000-thing map was left to the project's own scripts.
