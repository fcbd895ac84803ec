# Reviews

## 2027-01-07, a second review, at e2e27e1

Two bugs were found. In both, directions lead into a closed passage that nobody reopened. The first
review's bug, below, is still open.

Going up, Escada Azul really passes the bus stop, the well, the school and the chapel. Version 1 has the
entrances "the bus stop" (1) and "the chapel" (2).

### Bug: closing one passage can lift the closure of another

1. From version 1, Ana adds the stairway Escada Azul (3) up from the bus stop to the chapel. She splits it
   with "the well" (4), "just above the bus stop".
2. From version 1, Bia adds the same stairway (5) and well (6). She splits it with "the school" (7), and
   then adds a door (8) on the left, each "just above the well". She closes from the well to the school.
3. A supervisor sends `POST /twins/5` with `{"verdict":"same","as":3}`.
4. From version 3, which has both copies, Caio closes the bottom passage of Ana's:
   `{"type":"close_passage","lane":"#3","from":"the bus stop","to":"the well"}`.
5. The supervisor sends `POST /twins/6` with `{"verdict":"same","as":4}`.

**The right answer:** lane 3's `closed` is `[[1,4],[4,7]]`, and directions to 8 from the chapel get 409
`no_open_route`. Only reopening lifts a closure (rules 9 and 12 in NOTES.md), and on Caio's map his
passage had nothing in common with Bia's (rule 4). That is the answer in the four other orders of steps 3
to 5 that were tried.

**What it did:** `closed` is `[[1,4]]`. The directions get 200, with "From the chapel, go down the stairs
of Escada Azul to the first door on the right below the school." No reply warned of it.

Bia's closure is also lost if Ana had closed the bottom passage and Caio reopens it in step 4. And it's
lost with no merge of lanes, if both split one stairway, Ana downloads that and closes from the bus stop to
her own well, and the wells are then merged.

### Bug: reopening both ends of a closed stairway opens its middle too

Here version 1 also has Escada Azul (3), closed from the bus stop to the chapel.

1. From version 1, Ana splits it with "the well" (4), "just above the bus stop". She reopens from the bus
   stop to the well.
2. From version 1, Bia splits it with the same well (5). She adds the school (6) and a door (7) as above,
   and reopens from the school to the chapel.
3. A supervisor sends `POST /twins/5` with `{"verdict":"same","as":4}`.

**The right answer:** `closed` is `[[4,6]]`, and directions to 7 from the chapel get 409 `no_open_route`.
Each carrier left the passage from the well to the school closed on her own map (rules 4 and 9). If Bia
syncs first, it does stay closed.

**What it did:** `closed` is `[]` from step 2 on, and the directions get 200, in the words above. README.md
says that the order of the two wells is a guess "until a merge settles it". The merge does put the
junctions right, but the closure doesn't come back.

### For the owner to decide

README.md or NOTES.md allows each of these, or is silent. Each was tried, and could hurt a user.

- **A wrong guess at the order of two junctions is for good.** If Bia adds only the school in the second
  bug, "just above the bus stop", it lands below the well and the whole stairway is open. Nothing is
  listed for a supervisor, and no route moves a junction.
- **That guess can block a merge of lanes for good.** Ana's copy has the well, Caio's the school, and
  Bia's both. Merge the junctions, and then Caio's lane into Ana's. Bia's now gets `cannot_merge` for
  conflicting orders, though no two carriers disagree. Merging hers before Caio's works.
- **Reopening one copy of a lane can reopen the other.** Both are closed, and a carrier who has both
  reopens one. The merged lane is closed if he syncs before the merge, and open if after.
- **`GET /lookup` ignores a parameter that it doesn't know.** With `earlier_syncs[]=2`, as some HTTP
  libraries write a list, it finds another door, with a 200. README.md doesn't say to repeat
  `earlier_syncs=2` for each version. A sync refuses an unknown field.

### What was tried

All of it was on the built server, and found nothing else.

- 1,400 random histories of closing and reopening on two or three carriers' copies of a stairway, with
  twins merged in random order, against what's closed on the true stairway. Each carrier had only their
  own map. Four met the blocked merge above, and the rest agreed. The bugs came from reading the code.
- Data from the builds at 49fb233 and 893af91. After upgrading, the map, lookups and directions were the
  same, old syncs that were sent again got their first receipts, and merges and removals worked.
- A map of 197,000 things that ten carriers mapped in the same gaps, so that nine doors in ten wait. A
  removal took 0.1 s, and a restart 1.4 s. A merge of two 400-door lanes after 200,000 syncs took 0.07 s.
  With 100,000 junctions of one name, 200 duplicates took 15 s to list, as README.md's limit implies.
- 100 earlier syncs, unknown and repeated fields, idempotency keys, members' names that differ in case or
  spacing, changing a password, logging out, wrong passwords, and a data folder reached through a link.

## 2027-01-07, at fbe7e0f

One bug was found.

### Bug: after a merge of lanes, the same door from two carriers isn't compared, and can't be merged

Version 1 has the entrance "the bus stop" (1) and the junction "the chapel" (2). Doors are on the left.

1. From version 1, Ana adds the stairway "Escada Azul" (3) up from the bus stop to the chapel, and
   doors 4 and 5 up it. She downloads version 2, which has only her copy.
2. From version 1, Bia adds the same stairway (6) and the same two doors (7 and 8). She downloads
   version 3.
3. A new door appears between the two. From version 3, Bia adds it (9) at "just past the first door on
   the left above the bus stop, #6".
4. A supervisor sends `POST /twins/6` with `{"verdict":"same","as":3}`.
5. From version 2, Ana adds the same door (10) at "just past the first door on the left above the bus
   stop".

**The right answer:** 10 has 9 among its candidates. Two carriers added them in the same gap of one
stairway, and neither had seen the other's (SPEC.md, and rule 5 in NOTES.md). It does have 9 if step 5
comes before step 4, or after doors 7 and 8 are merged. The two are also compared if Ana syncs her door
before Bia does.

**What it did:** 10 waits with the candidates 7 and 8 alone. `POST /duplicates/10` with
`{"verdict":"same","door":9}` gets 409 `not_a_candidate`, even once 7 is merged into 4 and 8 into 5, and
so does the reverse. The doors are then 4, 9, 10, 5. Once the verdicts that are left are given as
`different`, the directions to 5, the third door, say "the fourth door on the left above the bus stop",
with `is_count_in_doubt` false. A supervisor who notices can only remove one of the two, and its old
descriptions then have no address.

README.md's limit on a map with both copies doesn't cover this, since Ana's had one. NOTES.md's line on
what bounds a gap does fit what happened, but here it defeats rule 5.

### For the owner to decide

README.md or NOTES.md names each of these. Each was tried, and could hurt a user.

- **The same steps, with Ana on version 3 too.** The later door gets no review at all. README.md's
  reason is that its carrier had seen the other copy's doors, but she hadn't seen 9.
- **A removed door comes back unnoticed.** Ana adds a door, and a supervisor removes it. Bia, still
  offline, adds the same one. It doesn't wait, and the addresses past it are one too high again.
- **Removing a duplicate can remove the real door, for good.** If someone has just merged 9 into 8, a
  supervisor who removes 9 from a stale list removes 8. The ticket asks for this.
- **Verdicts can fill a lane for good.** Two carriers map the same 250 doors, and the pairs are merged
  in random order. The shifts use up the 1,000 places, 72 verdicts are in doubt, and no door can be
  added again, even after a removal. The refusal speaks of 1,000 junctions, landmarks and doors, on a
  lane that shows 252. With 200 doors there was room.
- **Guessed orders give no warning.** If Ana adds a door and Bia a landmark in one gap, later doors are
  counted from the landmark in the guessed order, with `is_count_in_doubt` false. A door that's added
  twice, once with left and right mixed up, gets no review either.
- **Directions use the open copy of a closed stairway** until a supervisor merges the twins.
- **Two lanes of one name** that leave a junction the same way give two doors the same directions.
- **After a restore,** a description from a lost version finds another door, with a 200.

### What was tried

All of it was on the built server, and found nothing else.

- Some 1,600 random histories, of 40 to 140 steps, with offline syncs, moves, removals, closures,
  verdicts and merges of twins. A separate checker compared sides, known orders, old lookups, today's
  addresses, the reviews after a removal, and whether each route was open and the shortest.
- Every order of two syncs and a merge of lanes, which found the bug.
- Odd names (other scripts, invisible marks, 120 characters, the service's own words), and extreme ids,
  ordinals, versions and cursors.
- Strangers, carriers and shut-out supervisors; repeated requests; 32 removals, moves and syncs at once;
  a kill and a restart; a second server on the same data, and a journal cut short, which both refuse to
  start.
- A verdict on a nearly full lane that took 99 offline syncs (0.04 s), and 590 doors from a map that had
  400 since removed (0.07 s). The 200,000-thing map was left to the project's own scripts.
