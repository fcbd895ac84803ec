# Hillside Door Directory

An HTTP service where mail carriers jointly map the doors along lanes and stairways. A carrier
downloads the map, works offline, and syncs. The service reads each description against the map that
its carrier had, merges the changes, and gives walking directions on today's map.

## Running it

    stet build
    SUPERVISOR_NAME=sofia SUPERVISOR_PASSWORD='a long password' tmp/main

It listens on `HOST` and `PORT` (127.0.0.1:8080), and keeps its data in `DATA` (data/). The two
settings above make the first supervisor. In another shell, log in and map a lane:

    TOKEN=$(curl -s 127.0.0.1:8080/login --json '{"name":"sofia","password":"a long password"}' |
      sed 's/.*"token":"\([^"]*\)".*/\1/')
    api() { route=$1; shift; curl -s "127.0.0.1:8080$route" -H "Authorization: Bearer $TOKEN" "$@"; echo; }

    api /syncs --json '{"id":"monday","map_version":0,"changes":[
      {"type":"add_junction","name":"the bus stop","is_entrance":true},
      {"type":"add_junction","name":"the water tank"},
      {"type":"add_lane","name":"Beco do Sol","kind":"lane","bottom":"the bus stop","top":"the water tank"},
      {"type":"add_landmark","name":"the bakery","side":"right","at":"just above the bus stop"},
      {"type":"add_door","side":"left","at":"just above the bakery"}]}'
    # {"version":1,"ids":[1,2,3,4,5],"possible_duplicates":[]}

Then a new door appears and the bakery is renamed, but the old description still finds its door:

    api /syncs --json '{"id":"tuesday","map_version":1,"changes":[
      {"type":"add_door","side":"left","at":"just above the bakery"},
      {"type":"rename_landmark","landmark":"the bakery","name":"the pharmacy"}]}'

    api /lookup -G -d map_version=1 --data-urlencode 'description=first door on the left above the bakery'
    # {"id":5,"lane":3,"address":"second door on the left above the pharmacy, Beco do Sol","map_version":2,…}

    api '/doors/5/directions?from=the+bus+stop'
    # …"From the bus stop, walk up Beco do Sol to the second door on the left above the pharmacy."…

## Words

A lane runs from a junction at its bottom to one at its top. Splitting it adds a junction, and a
*passage* is the part between two junctions. Left and right are as you see them, walking *above*
(up from) or *below* (down from) the landmark or junction that you name.

| A | Is written |
|-|-|
| label | `the bakery`, or by its id where names clash: `the bakery #4` or `#4` |
| description | `third door on the left above the bakery`, and `21st door …` |
| place | `just above the bakery`, or `just past the third door on the left above the bakery` |

A description or a place can end with a comma and its lane's label. Keep a description together with
its `map_version`, since it means nothing without one.

Directions have no ids in their words. Each step ends by naming the landmark or junction to walk to,
or to count doors from. If another of that name stands earlier in the step, even the junction where
it starts, the step says which: `… above the bar (the second one you come to).` That counts the
landmarks and junctions that have the name today, on either side, after you set out. Doors that are
counted from the step's starting junction need no such words.

## Routes

| For any member | |
|-|-|
| `POST /login`, `POST /logout` | Logging in takes `name` and `password`, and returns a bearer `token` |
| `POST /password` | Takes `password` and `new_password` |
| `GET /map` | The whole map, with its `map_version` |
| `GET /lanes/:id?heading=up` | A lane as it's walked `up` or `down`, and its closed passages |
| `POST /syncs` | Merges `changes` that were made on `map_version`. Sending the same `id` again is safe |
| `GET /lookup?description=…&map_version=…` | The door that was meant, and its address today |
| `GET /doors/:id` | A door's address today |
| `GET /doors/:id/directions?from=…` | Directions from the entrance with that label |

| For supervisors | |
|-|-|
| `GET /duplicates` | Doors that wait for a verdict, with their `candidates`. Pass `next` as `?from=` for more |
| `POST /duplicates/:id` | `{"verdict":"same","door":9}` or `{"verdict":"different"}` |
| `POST /doors/:id/move` | Takes `map_version`, `at` (a place) and `side` |
| `GET /members`, `POST /members` | Adding one takes `name`, `password` and `role` (`carrier` or `supervisor`) |
| `POST /members/:id/disable` | Shuts a carrier out |

| A change's `type` | Its fields |
|-|-|
| `add_junction` | `name`, and optionally `is_entrance` |
| `add_lane` | `name`, `kind` (`lane` or `stairway`), and the labels `bottom` and `top` |
| `add_door` | `at` (a place) and `side` |
| `add_landmark` | `at`, `side` and `name` |
| `split_lane` | `at`, the new junction's `name`, and optionally `is_entrance` |
| `rename_landmark` | The label `landmark` (or a junction's), `name`, and optionally the label `lane` |
| `set_entrance` | The label `junction`, and `is_entrance` |
| `close_passage`, `reopen_passage` | The labels `lane`, `from` and `to` |

Each change sees those before it. A refusal looks like
`{"error":"unknown_door","message":"…","field":"changes[3]"}`, and saves none of the sync. A carrier
who has synced but not downloaded since keeps the old `map_version`, and lists their receipts'
versions in `earlier_syncs`, which `/lookup` takes too.

## Limits

- Directions can't tell apart two lanes of one name that leave a junction the same way.
- A lane, junction or landmark that's mapped twice stays twice. Doors on the two copies of a lane
  aren't compared, and "the second one you come to" counts both copies of a landmark.
- A gap has a side, so two doors that face each other aren't sent to a supervisor. A carrier who
  mixes up left and right makes a duplicate that nobody is told of.
- The order of two things that were added unseen in one gap is a guess: the one that's synced later
  goes right next to what its carrier counted from. A supervisor can move a door that lands in the
  wrong order, but is only told when both are doors on one side.
- Every lane has a bottom and a top. On a level one, whoever maps it chooses which is which.
- The map shows where people live, so none of it is public. Supervisors make the accounts.
- Descriptions and directions are in English. Names can be in any language.

## How we know it works

**Proved**
- On every version of the map, walking a lane down gives exactly the reverse of walking it up, with
  left and right swapped.
- Putting something on a lane, taking a door off it or renaming a landmark doesn't change the walks
  or names of any map that lacks that edit. Counting along a walk finds exactly the door described,
  and the count that's given for a door leads back to it. Reading the words, and finding the landmark
  and lane that they name, are only tested.
- A planned route never crosses a closed stretch. That a route is found when there is one, that it
  reaches the door by the shortest way, and its wording are only tested.
- Given the names along a step, the count in "the second one you come to" picks out just the landmark
  or junction that's meant, and is left out exactly when the name alone does. Gathering those names,
  matching their spellings and writing the words are only tested.
- Closing closes all of the span that's given, a split or a new door keeps it closed, and reopening
  lifts just the closures that the carrier's map had. Finding the span is only tested.
- A new door's candidates are exactly the doors in its gap that other carriers added and its own
  carrier hadn't seen. Opening the review, and merging, are only tested.

**Checked on every write:** old versions of lanes and names stay as they were, only a supervisor
merges a door or closes a review, and the map stays within its limits.

**Tested:** merging, lookups, duplicates and directions, against a model in which each carrier edits
a real copy of the map; directions again, by a walker who follows only their words on random maps
where names repeat; syncs that race, are retried, or meet crashes and disk faults; who may use each
route; and the built server with the largest map allowed.
