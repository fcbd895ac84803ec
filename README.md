# Hillside Door Directory

In a Rio hillside neighborhood, mail carriers find a home by a description such as "the third door
on the left above the bakery". Those words go wrong when a new door appears or the bakery changes its
name. This HTTP service keeps them meaningful.

A carrier downloads the map of lanes and stairways, changes it offline, and syncs. The service reads
each description on the map that its carrier had, merges the changes, and gives walking directions
on today's map. A supervisor settles whatever two carriers may both have mapped.

Start with [Running it](#running-it), and then read [For carriers](#for-carriers) or
[For supervisors](#for-supervisors). After those come the [limits](#limits),
[what's proved and tested](#how-we-know-it-works), and the [fine rules](#the-fine-rules).

## Running it

Build the server and start it. These two settings make the first supervisor.

    stet build
    SUPERVISOR_NAME=sofia SUPERVISOR_PASSWORD='a long password' tmp/main

It listens on `HOST` and `PORT` (127.0.0.1:8080), and keeps its data in `DATA` (data/).

The examples on this page are one session, so run them in order, in another shell, on a new server.
Each comment shows a reply, and `…` stands for a part that's left out. First log in, and map a lane
with one door:

```sh
log_in() {
  TOKEN=$(curl -s 127.0.0.1:8080/login --json '{"name":"'$1'","password":"a long password"}' |
    sed 's/.*"token":"\([^"]*\)".*/\1/')
}
api() { route=$1; shift; curl -s "127.0.0.1:8080$route" -H "Authorization: Bearer $TOKEN" "$@"; echo; }

log_in sofia
api /syncs --json '{"id":"monday","map_version":0,"changes":[
  {"type":"add_junction","name":"the bus stop","is_entrance":true},
  {"type":"add_junction","name":"the water tank"},
  {"type":"add_lane","name":"Beco do Sol","kind":"lane","bottom":"the bus stop","top":"the water tank"},
  {"type":"add_landmark","name":"the bakery","side":"right","at":"just above the bus stop"},
  {"type":"add_door","side":"left","at":"just above the bakery"}]}'
# {"version":1,"ids":[1,2,3,4,5],"possible_duplicates":[]}
```

That made version 1 of the map, where the door has the id 5. Then a new door appears below it, and the
bakery becomes a pharmacy. The old description still finds door 5, and gives its address today:

```sh
api /syncs --json '{"id":"tuesday","map_version":1,"changes":[
  {"type":"add_door","side":"left","at":"just above the bakery"},
  {"type":"rename_landmark","landmark":"the bakery","name":"the pharmacy"}]}'
# {"version":2,"ids":[6,4],"possible_duplicates":[]}

api /lookup -G -d map_version=1 --data-urlencode 'description=first door on the left above the bakery'
# {"id":5,"lane":3,"address":"second door on the left above the pharmacy, Beco do Sol","map_version":2,…}

api '/doors/5/directions?from=the+bus+stop'
# …"From the bus stop, walk up Beco do Sol to the second door on the left above the pharmacy."…
```

## For carriers

### Describing a door

A lane runs from a junction at its bottom to one at its top. Splitting it adds a junction, and a
*passage* is the part between two junctions. Left and right are as you see them, walking *above*
(up from) or *below* (down from) the landmark or junction that you name.

| A | Is written |
|-|-|
| label | `the bakery`, or by its id where names clash: `the bakery #4` or `#4` |
| description | `third door on the left above the bakery`, and `21st door …` |
| place | `just above the bakery`, or `just past the third door on the left above the bakery` |

A description or a place can end with a comma and its lane's label. Words that fit two places on your
map are refused. **Keep a description together with its `map_version`,** since it means nothing
without one.

### Routes for any member

| Route | What it does |
|-|-|
| `POST /login`, `POST /logout` | Logging in takes `name` and `password`, and returns a bearer `token`. |
| `POST /password` | It takes `password` and `new_password`. |
| `GET /map` | It gives the whole map, with its `map_version`. |
| `GET /lanes/:id?heading=up` | It gives a lane as it's walked `up` or `down`, and its closed passages. |
| `POST /syncs` | It merges the `changes` that you made on `map_version`. |
| `GET /lookup?description=…&map_version=…` | It finds the door that was meant, and gives its address today. |
| `GET /doors/:id` | It gives a door's address today. |
| `GET /doors/:id/directions?from=…` | It gives directions from the entrance with that label. |

Directions never use a closed passage. A door that may be a duplicate is counted until a supervisor
merges it, and directions that count one have `is_count_in_doubt` true.

### Syncing

| A change's `type` | Its fields |
|-|-|
| `add_junction` | `name`, and optionally `is_entrance` |
| `add_lane` | `name`, `kind` (`lane` or `stairway`), and the labels `bottom` and `top` |
| `add_door` | `at` (a place) and `side` |
| `add_landmark` | `at`, `side` and `name` |
| `split_lane` | `at`, the new junction's `name`, and optionally `is_entrance` |
| `rename_landmark` | The label `landmark` (or a junction's), `name`, and optionally the label `lane` |
| `set_entrance` | The label `junction`, and `is_entrance` |
| `close_passage`, `reopen_passage` | The labels `lane`, `from` and `to` |

Each change sees those before it. If you get no reply, it's safe to send the sync again with the same
`id`. A closure stays until someone whose map had it reopens the passage.

A refusal saves none of the sync, and names the change, as in
`{"error":"unknown_door","message":"…","field":"changes[3]"}`. Two of them come from being offline:

- `order_changed` means that the lane's order is no longer as your map had it. Download the map, and
  give the place or the reopening again.
- `guessed_id` means that a change names something from its own sync by id, though your map doesn't
  show the last id that was given out. New things get the next ids in order, so that's a guess. Sync
  the new thing first, and then send the rest with the id from the receipt.

If you've synced but haven't downloaded since, keep your old `map_version`, and list your receipts'
versions in `earlier_syncs`. A lookup takes those too, with the name repeated for each, as in
`&earlier_syncs=2&earlier_syncs=5`. It refuses any parameter that it doesn't know, such as
`earlier_syncs[]`, with 400 `bad_request`.

## For supervisors

A supervisor can do all that a carrier can, and has these routes too. Both lists come a page at a
time, so pass a reply's `next` as `?from=` for more. **No merge or removal can be undone.**

| Route | What it does |
|-|-|
| `GET /members`, `POST /members` | Adding one takes `name`, `password` and `role` (`carrier` or `supervisor`). |
| `POST /members/:id/disable` | It shuts a member out. |
| `GET /duplicates` | It lists the doors that wait for a verdict, with their `candidates`. |
| `POST /duplicates/:id` | It takes `{"verdict":"same","door":7}` or `{"verdict":"different"}`. |
| `GET /twins` | It lists the junctions, lanes and landmarks that may be mapped twice. |
| `POST /twins/:id` | It takes `{"verdict":"same","as":9}` or `{"verdict":"different"}`. |
| `POST /doors/:id/move` | It takes `map_version`, `at` (a place) and `side`. |
| `POST /doors/:id/remove` | It takes a door off the map. |

### Adding carriers

The map shows where people live, so none of it is public, and supervisors make the accounts.

```sh
api /members --json '{"name":"ana","password":"a long password","role":"carrier"}'
# {"id":"…","name":"ana","role":"carrier","is_disabled":false}
api /members --json '{"name":"bia","password":"a long password","role":"carrier"}'
# {"id":"…","name":"bia","role":"carrier","is_disabled":false}
```

### A door that was mapped twice

When two carriers add a door in the same gap, the later door waits for your verdict. Here Ana and Bia
both add one to version 2, and Sofia finds that it's the same door:

```sh
door='{"id":"wednesday","map_version":2,"changes":[
  {"type":"add_door","side":"right","at":"just above the bus stop"}]}'
log_in ana; api /syncs --json "$door"
# {"version":3,"ids":[7],"possible_duplicates":[]}
log_in bia; api /syncs --json "$door"
# {"version":4,"ids":[8],"possible_duplicates":[8]}

log_in sofia; api /duplicates
# {"duplicates":[{"door":{"id":8,…},"added_by":"…","candidates":[7]}],"next":null}
api /duplicates/8 --json '{"verdict":"same","door":7}'
# {"id":7,…,"map_version":5,…,"is_order_in_doubt":false}
```

The id and the descriptions of door 8 now lead to door 7. A merge also shifts doors into the order
that their carriers saw. If `is_order_in_doubt` is true, it couldn't, so have someone check the lane,
and move any door that's out of place.

### A lane, junction or landmark that was mapped twice

These are called *twins*. Here Ana and Bia each map the same new stairway:

```sh
stairway='{"id":"thursday","map_version":5,"changes":[
  {"type":"add_junction","name":"the chapel"},
  {"type":"add_lane","name":"Escada Azul","kind":"stairway","bottom":"the water tank","top":"the chapel"},
  {"type":"add_door","side":"left","at":"just above the water tank"}]}'
log_in ana; api /syncs --json "$stairway"
# {"version":6,"ids":[9,10,11],"possible_duplicates":[]}
log_in bia; api /syncs --json "$stairway"
# {"version":7,"ids":[12,13,14],"possible_duplicates":[]}

log_in sofia; api /twins
# {"twins":[{"id":12,"type":"junction",…,"candidates":[9]},{"id":13,"type":"lane",…,"candidates":[10]}],…}
```

Merge the junctions first, since two lanes have to share both ends. Then merge the lanes, which sends
their doors to `/duplicates`. A closure on either copy closes the lane that stays.

```sh
api /twins/12 --json '{"verdict":"same","as":9}'
# {"map_version":8,"id":9}
api /twins/13 --json '{"verdict":"same","as":10}'
# {"map_version":9,"id":10}
api /duplicates/14 --json '{"verdict":"same","door":11}'
# {"id":11,"lane":10,"address":"first door on the left above the water tank, Escada Azul",…}
```

Landmarks are only listed once they share a lane, so look at `/twins` again afterwards. If a lane has
three or more copies, the order of the merges can matter, so read [Merging](#merging) first.

### Removing a door

Remove a door that's been bricked up, or was added by mistake. Addresses and directions stop counting
it. An old description still finds it, but gets no address:

```sh
api /doors/6/remove -X POST
# {"id":6,"map_version":11}
api /lookup -G -d map_version=2 --data-urlencode 'description=first door on the left above the pharmacy'
# {"id":6,"address":null,"map_version":11,"is_removed":true}
```

A merged door's id removes the door that stays. A doorway that's opened again is added as a new door.

### Shutting someone out

Any supervisor can disable a carrier. A supervisor who was added by the start-up settings can also
disable any account that was there before them, and any that's made through `POST /members`. Nobody
can disable themselves, and anything else gets 403. So whoever runs the service can shut out anyone:

1. Restart it with a `SUPERVISOR_NAME` that no account has had, and a new `SUPERVISOR_PASSWORD`. A
   name that's in use gains nothing. That includes a first supervisor whom an older build added, who
   can still disable only carriers.
2. Log in with that name, and find the account's `id` in `GET /members`.
3. Send `POST /members/:id/disable`. Their tokens then get 401, and their login gets 403.
4. Read `GET /members` again, and disable any account whose password they may know, such as one that
   they made. Those aren't disabled with them.

## Limits

### What can mislead a walker

- If two things were added unseen in one gap, their order is a guess until a merge settles it. The
  one that's synced later goes right next to what its carrier counted from, and directions give no
  warning of the guess. A supervisor can move a door that's out of order, but is only told when both
  are doors on one side.
- A guessed order can put a door or a junction on the open side of a closure.
- A reopening lifts every closure that its carrier had seen between its ends, even where the order
  there was a guess, or the closure was on another copy that has since been merged in.
- Until a supervisor merges them, twins are two things. Closing one copy of a lane leaves the other
  open, their doors aren't compared, and "the second one you come to" counts both copies of a landmark.
- Directions can't tell apart two lanes of one name that leave a junction the same way.
- A landmark that's really called "the bar (the second one you come to)" reads like the second bar.
- A restore from a backup gives out the lost versions and ids again, so every device must download
  the map afresh. Descriptions from after the backup may find the wrong door, with no warning.

### Duplicates that nobody is told of

Each of these can leave an extra door in the count.

- A removed door that an offline carrier adds again gets no review.
- Doors that face each other aren't compared, even if one's carrier has just mixed up left and right.
- A door that's added from a map with both copies of a lane, and synced after their merge, isn't
  compared with those of the other copy's doors that its carrier had seen.
- A move that brings two doors together opens no review, and no door can be merged without one. A
  duplicate that has none can be removed, but its id and descriptions then don't lead to the other.

### Merging

- Removing a duplicate from a stale list removes the real door, if the two have just been merged.
- No route moves a junction. So a guessed order of two different junctions is for good, and can block
  a merge of lanes. Say that one copy has the well, another the school, and a third both. Merging the
  copy that has both first avoids the guess.
- Merging many doubled doors can fill their lane for good, since each shift uses one of its 1,000
  places. In a random order, 250 pairs did. In the listed order, 250 fitted, but 400 didn't.
- Two doors with only a removed door between them are merged with no doubt about their order. So are
  two of one carrier's own doors that were neighbors.
- An old map can't put a thing between two that are now one, even by a supervisor's move.

### Size and speed

- The map holds 200,000 things, counting those that have left it. A lane has 1,000 places, counting
  those that things have left. So a removal frees no room.
- A landmark can have 200 names, and a junction can be on 200 of today's lanes. A sync can have 1,000
  changes, 2 MB and 100 earlier syncs.
- A passage with 100 closures can refuse another, even if a merge brought it to that limit. It's
  closed already.
- A page of twins ends early once it has a million candidates, so go by `next` and not by its size.
- A write that needs over a second gets 422 `over_cpu`, and saves nothing. A sync can then be sent in
  parts.
- Merging two junctions takes about 0.05 s for each full lane that both are on, so some twenty of
  those may be too many. Each reopening can take as long, on a full lane where new junctions' orders
  are only known through other things.
- Reading a name, or giving an address, takes time for each thing that has had that name. That's
  about 0.1 s for 100,000 things with a short name.

### Words

- Descriptions and directions are in English, though names can be in any language.
- Every lane has a bottom and a top. On a level one, whoever maps it chooses which is which.
- A device can't choose labels for new things. So one that's been offline may need two syncs to add a
  second bakery and a door above it.

### Upgrading

- An older build can't read the upgraded data.
- Upgrading doesn't bring back a closure that an older build lost or replaced, open a review that it
  missed, or put in order the doors that it merged without shifting any.

## How we know it works

**These are proved,** for calls that return, taking the store and the graph library at their word:

- A description that found a door before a write finds that door after it, on the same `map_version`
  and `earlier_syncs`. That doesn't cover a restore, or a build that matches spellings differently.
- A lookup finds a door exactly when its labels fit just one starting point on the map that's named,
  and counting from there reaches that door.
- Walking a lane down gives exactly the reverse of walking it up, with left and right swapped.
- Starting from an empty map, no route loses a door. Each stands on its lane, has been merged into
  another, or has been removed.
- A synced door's candidates are exactly the doors in its gap that its carrier hadn't seen, and that
  someone else added or a supervisor moved there. Working out what each copy of a merged lane had is
  only tested, and that every real duplicate is a candidate isn't proved.
- The steps of directions join up from the entrance to the door, and cross nothing that's closed on
  their lanes. That they keep to today's lanes, which alone have the closures, is only tested.
- Given its two junctions, a closing opens nothing, in any order that junctions may come to have. A
  reopening lifts just the closures that its carrier's map had, and just between its two junctions.
- A sync whose id its carrier has already used changes nothing.
- No route lets a carrier merge or remove a door, or close a review.

`stet prove --list-claims` lists these, and the smaller claims that go with them.

**These are checked on every write,** which is refused if it breaks one:

- Old versions of lanes and names stay as they were, and the map stays within its limits.
- A door stands just once, and a merged or removed one stands nowhere on today's map.
- Only a supervisor moves or shifts a door, or decides on twins.
- A closure is only lifted by a sync whose carrier had seen it, and a merge leaves it between the same
  junctions.
- A new door that has candidates gets a review of just those.

**Take the rest as only tested.** That includes reading a carrier's words, writing the replies, working
out which edits a version shows, finding the entrance and the shortest route, placing things from old
maps, known orders and shifts, finding and merging twins, which reopenings are refused, and who can
disable whom.

- src/model.tests compares the service with a plain model, in which each carrier edits a real copy of
  the map. src/walker.tests follows directions by their words alone.
- Each feature's scenes are in the .tests file beside its code. They run the real server, some with
  races, crashes and disk faults. src/main.tests tries who may use each route.
- The scripts in test/ run the built server on the largest maps, on data from two older builds, and on
  this page's examples. slow/most_reviews.py, which is run by hand, removes doors while 100,000 wait.

To run it all but that last script, use `stet prove --thorough` and `stet test --thorough --scripts`.
The second prints "Not tested" for the cases of `changes`, because the syncs that its access test
makes up are rightly refused. A scene in src/main.tests covers them instead.

## The fine rules

[NOTES.md](NOTES.md) has the rules that must always hold, and a few small ones that aren't here.

### The words of directions

Directions have no ids in their words. Each step ends by naming the landmark or junction to walk to,
or to count doors from. If another of that name stands earlier in the step, even the junction where
it starts, the step says which, as in "above the bar (the second one you come to)". That counts the
landmarks and junctions that have the name today, on either side, after you set out. Doors that are
counted from the step's starting junction need no such words.

### Known orders and shifts

Two things on a lane have a *known order* if whoever added or moved the later one had the other on
their map. Known orders chain, even through a removed door, and a merged pair counts as one. A
supervisor's move drops what was known of that door's old place.

After the verdict `same`, the door that stays stands in its known order with everything on its lane,
and no known order that held is broken. If they must, doors on the wrong side of it *shift* to just
its other side, and keep their order among themselves. It stands wherever that takes the fewest
shifts, counting its own. In a tie it keeps its place if it can, and otherwise takes the one nearest
to the duplicate's. A shifted door keeps its id, side, review, known orders and old descriptions.

The order is in doubt if something that's still on the lane is known to be both below and above the
door, a landmark or junction would have to move, the pair are on different lanes, or the lane has no
room. The doors are then merged, but nothing shifts.

### Changes from an older map

A change is read on its own map, and acts on the things that stay. What it adds or moves stands above
and below the same things as on that map. A merged door counts as the one that stays, and one that's
since been moved, or merged into another lane, doesn't count. A removed door is still counted on that
map, and what's put past it goes where it last stood, as far as the doors that are left allow.

Old maps keep every place that a door has left, and the new thing has to fit both its own map and
today's. If no place does, the sync or the move gets 409 `order_changed`. Merging lanes alone never
causes that. It takes a shift or a merge of a door, landmark or junction on that lane, after which:

- something that the map had below the new thing is now above something that it had above, or is the
  same thing, or
- something that it had below now stands above the old place of the next thing up, or the other way
  round. Adding a door between two that have both been merged away or shifted often does this.

A passage or a new lane between two junctions that are now one gets 409 `same_junction`.

### Closing and reopening

A closure closes all that stands between its two junctions, whatever order a merge later gives them.
It stays even when a newer one is made across it. Closing the same passage again takes the place of
the closures of it that the carrier had seen.

A reopening lifts the closures that its carrier had seen, between its two junctions. But if two
carriers split a passage offline, the order of their junctions is a guess. So a reopening that would
lift a closure gets 409 `order_changed` if its passage now takes in a junction that wasn't in it on
the carrier's map, and that has no known order with one or both of its ends.

### Twins

A candidate is an older thing of the same type and name, which the newer one's carrier didn't have.
The verdict `different` dismisses the present candidates for good. In the verdict `same`, `as` needn't
be a candidate, so copies with different names can be merged too.

A merge makes one version. The older twin keeps its name, side and kind, and a junction is an entrance
if either was. The newer's id still works in `GET /lanes/:id` and as the entrance for directions.

- Of two junctions or landmarks on one lane, the one that stays takes its place in the known orders as
  a merged door does. Landmarks may shift for that too, but other junctions never move.
- All that's on the newer lane joins the older, turned round if it ran the other way. Between each two
  junctions that they share, its things stand below the older's, which is a guess and no known order.
- Of any two doors there, one from each lane and on one side, the newer waits in `/duplicates`. So it
  does across a shared junction, if neither carrier had seen the other's door, and they didn't both
  have that junction on the copies that they added to.
- A new door on a merged lane is compared with the doors there that its carrier hadn't seen, on any
  copy. Only something that both carriers had downloaded, each on the copy that they added to, keeps
  two doors apart.

These get 409 `cannot_merge`, with a message that says why, and nothing changes:

- a thing and one that's newer, of another type, or no longer on the map;
- two landmarks on different lanes;
- two lanes that don't share both ends, or have their shared junctions in conflicting orders;
- two junctions on one lane, if either is its end, or a closure runs just from one to the other
  (closures that one sync made end to end count as one);
- a pair about which the known orders contradict each other, as when a door that's still there is
  known to stand between them, or for which another junction would have to move;
- a pair that would leave over 1,000 places on a lane, 200 lanes at a junction or 100 closures of a
  passage.

### Removed doors

A removal makes one version, and everything else keeps its id, side and order. Its reply has the id of
the door that was removed. Asking for that door or its directions, moving it and removing it again get
410 `door_removed`. It no longer waits in `/duplicates` and is nobody's candidate, and a door that has
no candidate left stops waiting.
