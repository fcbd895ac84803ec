# Hillside Door Directory

An HTTP service where mail carriers jointly map the doors along lanes and stairways. A carrier
downloads the map, works offline, and syncs. The service reads each description against the map that
its carrier had, merges the changes, and gives walking directions on today's map.

## Running it

    stet build
    SUPERVISOR_NAME=sofia SUPERVISOR_PASSWORD='a long password' tmp/main

It listens on `HOST` and `PORT` (127.0.0.1:8080), and keeps its data in `DATA` (data/). The two
settings above make the first supervisor. In another shell, log in and map a lane:

    TOKEN=$(curl -s 127.0.0.1:8080/login --json '{"name":"sofia","password":"a long password"}' |
      sed 's/.*"token":"\([^"]*\)".*/\1/')
    api() { route=$1; shift; curl -s "127.0.0.1:8080$route" -H "Authorization: Bearer $TOKEN" "$@"; echo; }

    api /syncs --json '{"id":"monday","map_version":0,"changes":[
      {"type":"add_junction","name":"the bus stop","is_entrance":true},
      {"type":"add_junction","name":"the water tank"},
      {"type":"add_lane","name":"Beco do Sol","kind":"lane","bottom":"the bus stop","top":"the water tank"},
      {"type":"add_landmark","name":"the bakery","side":"right","at":"just above the bus stop"},
      {"type":"add_door","side":"left","at":"just above the bakery"}]}'
    # {"version":1,"ids":[1,2,3,4,5],"possible_duplicates":[]}

Then a new door appears and the bakery is renamed, but the old description still finds its door:

    api /syncs --json '{"id":"tuesday","map_version":1,"changes":[
      {"type":"add_door","side":"left","at":"just above the bakery"},
      {"type":"rename_landmark","landmark":"the bakery","name":"the pharmacy"}]}'

    api /lookup -G -d map_version=1 --data-urlencode 'description=first door on the left above the bakery'
    # {"id":5,"lane":3,"address":"second door on the left above the pharmacy, Beco do Sol","map_version":2,…}

    api '/doors/5/directions?from=the+bus+stop'
    # …"From the bus stop, walk up Beco do Sol to the second door on the left above the pharmacy."…

## Words

A lane runs from a junction at its bottom to one at its top. Splitting it adds a junction, and a
*passage* is the part between two junctions. Left and right are as you see them, walking *above*
(up from) or *below* (down from) the landmark or junction that you name.

| A | Is written |
|-|-|
| label | `the bakery`, or by its id where names clash: `the bakery #4` or `#4` |
| description | `third door on the left above the bakery`, and `21st door …` |
| place | `just above the bakery`, or `just past the third door on the left above the bakery` |

A description or a place can end with a comma and its lane's label. Keep a description together with
its `map_version`, since it means nothing without one.

Directions have no ids in their words. Each step ends by naming the landmark or junction to walk to,
or to count doors from. If another of that name stands earlier in the step, even the junction where
it starts, the step says which: `… above the bar (the second one you come to).` That counts the
landmarks and junctions that have the name today, on either side, after you set out. Doors that are
counted from the step's starting junction need no such words.

## Routes

| For any member | |
|-|-|
| `POST /login`, `POST /logout` | Logging in takes `name` and `password`, and returns a bearer `token` |
| `POST /password` | Takes `password` and `new_password` |
| `GET /map` | The whole map, with its `map_version` |
| `GET /lanes/:id?heading=up` | A lane as it's walked `up` or `down`, and its closed passages |
| `POST /syncs` | Merges `changes` that were made on `map_version`. Sending the same `id` again is safe |
| `GET /lookup?description=…&map_version=…` | The door that was meant, and its address today, if it has one |
| `GET /doors/:id` | A door's address today |
| `GET /doors/:id/directions?from=…` | Directions from the entrance with that label |

| For supervisors | |
|-|-|
| `GET /duplicates` | Doors that wait for a verdict, with their `candidates`. Pass `next` as `?from=` for more |
| `POST /duplicates/:id` | `{"verdict":"same","door":9}` or `{"verdict":"different"}`. The reply has `is_order_in_doubt` |
| `GET /twins` | Junctions, lanes and landmarks that may be mapped twice, with their `candidates`. It pages in the same way |
| `POST /twins/:id` | `{"verdict":"same","as":5}` or `{"verdict":"different"}`. The reply has `map_version`, and the `id` that stays |
| `POST /doors/:id/move` | Takes `map_version`, `at` (a place) and `side` |
| `POST /doors/:id/remove` | Takes a door off the map, as below |
| `GET /members`, `POST /members` | Adding one takes `name`, `password` and `role` (`carrier` or `supervisor`) |
| `POST /members/:id/disable` | Shuts a member out, as below |

| A change's `type` | Its fields |
|-|-|
| `add_junction` | `name`, and optionally `is_entrance` |
| `add_lane` | `name`, `kind` (`lane` or `stairway`), and the labels `bottom` and `top` |
| `add_door` | `at` (a place) and `side` |
| `add_landmark` | `at`, `side` and `name` |
| `split_lane` | `at`, the new junction's `name`, and optionally `is_entrance` |
| `rename_landmark` | The label `landmark` (or a junction's), `name`, and optionally the label `lane` |
| `set_entrance` | The label `junction`, and `is_entrance` |
| `close_passage`, `reopen_passage` | The labels `lane`, `from` and `to` |

Each change sees those before it. A refusal looks like
`{"error":"unknown_door","message":"…","field":"changes[3]"}`, and saves none of the sync. A carrier
who has synced but not downloaded since keeps the old `map_version`, and lists their receipts'
versions in `earlier_syncs`. `/lookup` takes those too, with the name repeated for each:

    /lookup?description=…&map_version=1&earlier_syncs=2&earlier_syncs=5

It refuses any parameter but those three, such as `earlier_syncs[]`, with 400 `bad_request`.

New things get the next ids in order. A change can name something from its own sync by id only if the
carrier's map shows the last id that was given out, and otherwise the sync gets `guessed_id`. So a
device that's been offline should sync the new thing first, and then send the rest with the id from
the receipt.

## The order of doors

Two things on a lane have a *known order* if whoever added or moved the later one had the other on
their map. Known orders chain, and a merged pair counts as one door. A supervisor's move drops what
was known of that door's old place. A removal doesn't, so orders still chain through that door.

After the verdict `same`, the door that stays stands in its known order with everything on its lane,
and no known order that held is broken. Doors *shift* for that, if they must:

- Doors on the wrong side of it shift to just its other side, and keep their order among themselves.
- It stands wherever that takes the fewest shifts, counting its own. In a tie it keeps its place if it
  can, and otherwise takes the one nearest to the duplicate's.

A shifted door keeps its id, side, review and known orders, and its old descriptions still find it.

The reply's `is_order_in_doubt` is true if the known orders contradict each other about this door, a
landmark or junction would have to move, the pair are on different lanes, or the lane has no room.
(Each shift uses one of a lane's 1,000 places.) The doors are then merged, but nothing shifts, so
someone should check the lane and move any door that's out of place.

A door, landmark or junction that's added from an older map stands above and below the same things
as on that map, and so does a door that's moved by one. A merged door counts as the one that stays.
One that's since been moved, or merged into another lane, doesn't count. A removed door is still
counted on that map, and what's put past it goes where it last stood, as far as the doors that are
left allow.

The service keeps every place that a door has left, so that old maps stay as they were, and the new
thing has to fit both its own map and today's. If no place does, the sync or the move gets 409
`order_changed`, which in a sync names the change. That only happens once a door, landmark or
junction on that map's lane has been shifted, or merged with another, and then:

- if something that the map had below the new thing is now above something that it had above, or is
  the same thing, or
- if something that it had below now stands above the old place of the next thing up, or the other
  way round. Adding a door between two that have both been merged away or shifted often does this.

Download the map, and give the place again.

## Closing and reopening

A closure closes all that stands between its two junctions, whatever order a merge later gives them.
Closing never opens anything, so a closure stays even when a newer one is made across it. Closing the
same passage again takes the place of the closures of it that the carrier had seen.

A reopening lifts the closures that its carrier had seen, between its two junctions. But if two
carriers split a passage offline, the order of their junctions is a guess. So a reopening that would
lift a closure gets 409 `order_changed` if, on today's lane, its passage takes in a junction that:

- wasn't in that passage on the carrier's map, and
- has no known order with one or both of the passage's ends.

The refusal names the change, and saves none of the sync. Download the map, and reopen it there.

## Things that were mapped twice

Say that Ana and Bia each map the same new stairway offline. Ana's sync adds the well (5) on Beco do
Sol, the chapel (6), Escada Azul (7) between them, and doors 8 and 9. Bia's adds the well (10), the
chapel (11), Escada Azul (12) and doors 13, 14 and 15. A supervisor makes one stairway of them:

1. Find the twins. A candidate is an older thing of the same type and name, which the newer one's
   carrier didn't have. Landmarks must also share a lane, so look again after step 3.

       api /twins
       # {"twins":[{"id":10,"type":"junction","name":"the well","candidates":[5]},…],"next":null}

2. Merge the junctions first, since two lanes have to share both ends.

       api /twins/10 --json '{"verdict":"same","as":5}'
       api /twins/11 --json '{"verdict":"same","as":6}'

3. Merge the lanes. The doors are now 13, 14, 15, 8, 9, and a closure on either copy closes the one.

       api /twins/12 --json '{"verdict":"same","as":7}'

4. Doors 13, 14 and 15 now wait in `/duplicates`. These verdicts leave 8, 9, 15.

       api /duplicates/13 --json '{"verdict":"same","door":8}'
       api /duplicates/14 --json '{"verdict":"same","door":9}'
       api /duplicates/15 --json '{"verdict":"different"}'

A merge makes one version, and can't be undone. `as` needn't be listed, so copies with different names
can be merged too. The verdict `different` dismisses the present candidates for good.

The older keeps its name, side and kind, and a junction is an entrance if either was. The newer's id
still works in `GET /lanes/:id` and as the entrance for directions, and old descriptions still find
their doors.

- Of two junctions or landmarks on one lane, the one that stays takes its place in the known orders as
  a merged door does. Landmarks may shift for that too, but other junctions never move.
- All that's on the newer lane joins the older, turned round if it ran the other way. Between each two
  junctions that they share, its things stand below the older's, which is a guess and no known order.
  Of any two doors there, one from each lane and on one side, the newer waits in `/duplicates`. So it
  does across a shared junction, if neither carrier had seen the other's door, and they didn't both
  have that junction on the copies that they added to.
- Each closure still runs between the same two junctions, with a merged pair counting as one.

A change from an older map is read on that map, and acts on the things that stay. What it adds keeps
that map's order, as above, and merging lanes alone never gets it `order_changed`. A passage or a new
lane between two junctions that are now one gets 409 `same_junction`.

A new door on a merged lane is compared with the doors there that its carrier hadn't seen, whichever
copy they were added to. Only something that both carriers had downloaded, each on the copy that they
added to, keeps two doors apart.

These can't be merged. They get 409 `cannot_merge`, with a message that says why, and nothing changes:

- a thing and one that's newer, of another type, or no longer on the map;
- two landmarks on different lanes;
- two lanes that don't share both ends, or have their shared junctions in conflicting orders;
- two junctions on one lane, if either is its end, or a closure runs just from one to the other;
- a pair about which the known orders contradict each other, as when a door is known to stand between
  them, or for which another junction would have to move;
- a pair that would leave over 1,000 places on a lane, 200 lanes at a junction or 100 closures of a
  passage.

## Removing a door

A supervisor takes a door that's been bricked up, or added by mistake, off the map:

    api /doors/6/remove -X POST
    # {"id":6,"map_version":3}

That makes one version, and can't be undone. A doorway that's opened again is added as a new door. A
merged door's id removes the door that stays, and the reply has that one's id.

- Addresses and directions stop counting the door. Everything else keeps its id, side and order.
- `GET /doors/:id`, its directions, moving it and removing it again get 410 `door_removed`.
- It no longer waits in `/duplicates`, and is nobody's candidate. A door that has no candidate left
  stops waiting.
- Older maps still have it, so their descriptions and changes still count it. Looking it up on one
  finds it, with no address:

      api /lookup -G -d map_version=2 --data-urlencode 'description=first door on the left above the pharmacy'
      # {"id":6,"address":null,"map_version":3,"is_removed":true}

## Shutting someone out

Any supervisor can disable a carrier. A supervisor who was added by the start-up settings can also
disable any account that was there before them, and any that's made through `POST /members`. Nobody
can disable themselves. Anything else gets 403. So whoever runs the service can shut out anyone:

1. Restart it with a `SUPERVISOR_NAME` that no account has had, and a new `SUPERVISOR_PASSWORD`. A
   name that's in use gains nothing. That includes a first supervisor whom an older build added, who
   can still disable only carriers.
2. Log in with that name, and find the account's `id` in `GET /members`.
3. Send `POST /members/:id/disable`. Their tokens then get 401, and their login 403.
4. Read `GET /members` again, and disable any account whose password they may know, such as one that
   they made. Those aren't disabled with them.

## Limits

- Directions can't tell apart two lanes of one name that leave a junction the same way.
- Until a supervisor merges them, twins are two things. Doors on the two copies of a lane aren't
  compared, closing one copy leaves the other open, and "the second one you come to" counts both
  copies of a landmark.
- A door that's added from a map with both copies of a lane, and synced after their merge, isn't
  compared with those of the other copy's doors that its carrier had seen.
- A guessed order can put a door or a junction on the open side of a closure.
- A reopening lifts every closure that its carrier had seen between its ends, even where the order
  there was a guess, or the closure was on another copy that has since been merged in.
- Closures that one sync made end to end count as one, in deciding whether a closure runs just between
  two junctions that are to be merged.
- Upgrading doesn't bring back a closure that an older build lost or replaced, or open a review that
  it missed. An older build can't read the upgraded data.
- A passage with 100 closures can refuse another, even if a merge brought it to that limit. It's
  closed already.
- A page of twins ends early once it has a million candidates, so go by `next` and not by its size.
- Merging two junctions takes about 0.05 s for each full lane that both are on, so a pair that shares
  some twenty of those may get 422 `over_cpu`.
- A reopening can take as long, on a full lane where new junctions' orders are only known through
  other things. So a sync with some twenty of those may have to be sent in parts.
- Two of one carrier's own doors that were neighbors are merged with no doubt about their order.
- An old map can't put a thing between two that are now one, even by a supervisor's move.
- No door can be merged without a review. A duplicate that got none, as when a move brings the two
  together, can be removed, but its id and descriptions then don't lead to the other.
- A removal frees none of a lane's 1,000 places, or of the map's 200,000 things.
- A restore from a backup gives out the lost versions and ids again. Every device must then download
  the map afresh, and descriptions from after the backup can't be trusted: they may find the wrong
  door, with no warning.
- A device can't choose labels for new things. So one that's been offline may need two syncs to add a
  second bakery and a door above it.
- A name may look like the directions' own words. A landmark that's really called "the bar (the
  second one you come to)" reads like the second bar.
- A gap has a side, so two doors that face each other aren't sent to a supervisor. A carrier who
  mixes up left and right makes a duplicate that nobody is told of.
- The order of two things that were added unseen in one gap is a guess until a merge settles it: the
  one that's synced later goes right next to what its carrier counted from. A supervisor can move a
  door that lands in the wrong order, but is only told when both are doors on one side.
- Merges that an older build made shifted nothing, and upgrading doesn't put their doors in order.
- Reading a name, or giving an address, takes time for each thing that has had that name: about 0.1 s
  for 100,000 with a short name. A write that needs over a second gets 422 `over_cpu`, and saves
  nothing. A sync can then be sent in parts.
- Every lane has a bottom and a top. On a level one, whoever maps it chooses which is which.
- The map shows where people live, so none of it is public. Supervisors make the accounts.
- Descriptions and directions are in English. Names can be in any language.

## How we know it works

**Proved.** The proofs cover calls that return, and take the store and the graph library at their word.
Throughout, reading a carrier's words, matching spellings, working out which edits a version shows, and
writing the words and replies are only tested.

*Descriptions*
- A description that found a door before a write finds that door after it, on the same `map_version`
  and `earlier_syncs`. That holds for every route that writes. It doesn't cover a restore, or a new
  build that matches spellings differently.
- A lookup finds a door exactly when its labels fit just one starting point on the map that's named,
  and counting from there reaches that door. A place is read the same way, and each change in a sync
  is read on the map that its carrier named. Finding what a label names outside a description or a
  place is only tested.
- Counting along a lane finds exactly the door described, and the count that's worked out for a door
  leads back to it. Putting a whole address together is only tested.
- On every version of the map, walking a lane down gives exactly the reverse of walking it up, with
  left and right swapped.

*Doors*
- Starting from an empty map, no route loses a door. Each stands on its lane, has been merged into
  another, or has been removed.
- A reply with an address shows the door that stays, and a lane that it stands on. That a door is only
  merged into an older one, and that a removed one is given no address, are checked on each call.
- A removal makes one version, marks its door as removed, and leaves every other door standing. No
  sync, move or merge removes a door. That the removed door leaves its lane is checked on every write.
  That the others keep their sides and order, and which doors stop waiting, are only tested.
- A shift keeps the thing's id, its side and who added it, and opens or closes nothing. A verdict
  whose order is in doubt shifts nothing. Working out the known orders, which doors shift and when the
  order is in doubt are only tested.
- Given where an old map's things stand today, a place is chosen for a new thing whenever one is in
  order on both maps. It's the nearest such place to the one that the carrier gave. Working out where
  those things stand, putting the new thing there, and its place on a merged lane are only tested.

*Duplicates and twins*
- When a door is synced, its candidates are exactly the doors in its gap that its carrier hadn't seen,
  and that someone else added or a supervisor moved there. A gap is on one side of a lane, and ends at
  a junction, or a door or landmark on that side, that both carriers had downloaded. On a merged lane,
  each must have had it on the copy that they added to. Working out what each copy had, and how later
  merges and removals change the candidates, are only tested. That every real duplicate is among
  the candidates isn't proved.
- A merge of twins changes no earlier version, and loses no door. Finding the twins, where things stand
  afterwards, which doors then wait, and when a merge is refused are only tested.

*Directions and closures*
- The steps of directions start at the entrance, each begin at the junction where the last one ended,
  and end at the door. Each goes up or down its lane as its `heading` says, and crosses nothing that's
  closed on that lane. That steps keep to today's map is only tested. It matters because a lane that's
  been merged into another is kept for old maps, without its closures. Finding the entrance, and finding
  the shortest route whenever there's one, are only tested too.
- Given the names along a step, the count in "the second one you come to" picks out just the landmark
  or junction that's meant, and is left out exactly when the name alone does. Gathering those names is
  only tested.
- Given which two junctions are meant, closing adds a closure between them, and replaces just those
  between the same two that the carrier's map had. So it opens nothing, in any order that the junctions
  may come to have. Finding the junctions is only tested.
- Reopening lifts just the closures that the carrier's map had, and just between its two junctions. No
  other kind of change in a sync reopens anything, and no reopening skips the check for a guessed
  order. Which ones that check refuses is only tested.
- Adding or shifting a thing leaves its lane's closures as they were. When a junction is given an older
  one's id, each closure keeps its two junctions, unless they're now one, and none is added.

*Syncs and members*
- A sync whose id its carrier has used changes nothing. That it gets the first receipt is only tested.
- No route lets a carrier merge or remove a door, move it to another lane or close a review. None
  changes a sync's record, or turns back the counters of versions and ids.
- The rank that's worked out for a new supervisor from the settings is above every member's so far, and
  above both roles. Giving it to them, and who can then disable whom, are only tested.

**Checked on every write,** which is refused if it breaks one of these:
- Old versions of lanes and names stay as they were, and a landmark keeps its lanes.
- A door stands once, on the lane that its record names, and every door on a lane has a record. A
  merged or removed door stands nowhere on today's map, for good, and no door is merged into a removed
  one. That addresses and directions count on today's map, and so leave those out, is only tested.
- Only a supervisor moves or shifts a door, even along its own lane.
- Only a supervisor merges or dismisses twins. A merged one leaves the map for good, and leads to an
  older one of its type.
- A closure is only lifted by a sync that acts on its lane, and whose carrier's map had it. A merge
  leaves each between the same two junctions, and adds none. It only drops one that's between the merged
  pair and is part of a longer one. Each runs between two junctions of its lane, so a passage is closed
  all along or not at all.
- A new door with candidates has a review of just those, and a review's door is on the map.
- The map stays within its limits.

**Tested:** syncs, moves, removals, known orders, lookups, duplicates, closures, merges of twins and
directions, against a model in which each carrier edits a real copy of the map; that each carrier's
order holds once a random street's true duplicates are merged; that what nobody reopened of a stairway
stays closed, and that a door that's added to each of its copies is compared, in random orders of syncs
and merges; directions again, by a walker who follows only their words on random maps where names
repeat; that a lookup refuses any unknown parameter; that each check above refuses a bad write; syncs
that race, are retried, or meet crashes and disk faults; who may use each route, and that a supervisor
who's shut out can use none; merges, removals and reopenings that race, and merges and removals that
meet faults; and the built server, with the largest map and twins allowed and with data from two older
builds. slow/most_reviews.py, which is run by hand, removes doors while 100,000 others wait.

`stet test` prints "Not tested" for the cases of `changes` in `POST /syncs`. Its access test makes up
a sync for each case, which the server rightly refuses as nonsense. The scene "any member can send
each kind of change, and nobody else can" covers them instead.
