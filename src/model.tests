// Compares the service with the plain model in model/, in which each carrier has a real copy of the
// map and edits it as a list. The model knows nothing of views or stamps, and words its own
// descriptions. Each step is played on the service, and checked as it goes.
import random { Rng }
import ./lanes { Heading, Side }
import ./model/closures { check_closures }
import ./model/devices { Carrier }
import ./model/doors { keep_both_doors, merge_a_duplicate, move_a_door, remove_a_door }
import ./model/merges { merge_lanes, merge_marks }
import ./model/sheets { Pick, Sort, download }
import ./model/syncing { sync_and_download, sync_without_download }
import ./model/walking { check_descriptions, check_directions }
import ./model/world { World, new_world, world_of_one_stairway, world_with_twins }

type Step =
  | add_door(Carrier, Pick, Side)
  | add(Carrier, Pick, Sort, Side)
  | rename(Carrier, Pick)
  | set_closed(Carrier, Pick, Bool)
  | sync_and_download(Carrier)
  | sync_without_download(Carrier)
  | merge_a_duplicate(u8, u8)
  | keep_both_doors
  | move_a_door(Carrier, u8, Pick, Side)
  | move_by_old_map(Carrier, u8, Pick, Side)
  | remove_a_door(u8)
  | merge_lanes(u8)
  | merge_marks(Pick, Pick)

type Steps = List<Step> where it.size <= 60

fn run(take start: World, steps: [Step]) -> World {
  var world = start
  for step in steps {
    name = world.new_name()
    match step {
      :add_door(who, pick, side) => world.devices[Int(who)].add(pick, :door, side, "")
      :add(who, pick, sort, side) => world.devices[Int(who)].add(pick, sort, side, name)
      :rename(who, pick) => world.devices[Int(who)].rename(pick, name)
      :set_closed(who, pick, is_closed) => world.devices[Int(who)].set_closed(pick, is_closed)
      :sync_and_download(who) => sync_and_download(edit world, who)
      :sync_without_download(who) => sync_without_download(edit world, who)
      :merge_a_duplicate(which, candidate) => merge_a_duplicate(edit world, which, candidate)
      :merge_lanes(which) => merge_lanes(edit world, which)
      :merge_marks(one, other) => merge_marks(edit world, one, other)
      :remove_a_door(which) => remove_a_door(edit world, which)
      :keep_both_doors => keep_both_doors(edit world)
      :move_a_door(who, which, pick, side) => {
        move_a_door(edit world, who, download(world.state), which, pick, side)
      }
      :move_by_old_map(who, which, pick, side) => {
        move_a_door(edit world, who, world.devices[Int(who)].download, which, pick, side)
      }
    }
  }

  for carrier in Carrier.all { sync_and_download(edit world, carrier) }
  check_descriptions(world)
  check_closures(world)
  check_directions(world)
  world
}

test "the service agrees with carriers who each edit their own copy" (
  steps: Steps,
  has_twins: Bool,
) {
  set_time_limit(120s)
  _ = run(if has_twins { world_with_twins() } else { new_world() }, steps)
}

fn random_pick(edit rng: Rng, lane_count: Int, heading: Heading) -> Pick {
  Pick { lane: rng.below(lane_count), heading, near: u8(rng.below(256)), far: u8(rng.below(256)) }
}

fn random_step(edit rng: Rng, lane_count: Int) -> Step {
  (who, side, heading) =
    (Carrier.all[rng.below(3)], Side.all[rng.below(2)], Heading.all[rng.below(2)])
  pick = random_pick(edit rng, lane_count, heading)
  match rng.below(17) {
    0 | 15 => :merge_a_duplicate(pick.near, pick.far)
    1 => :rename(who, pick)
    2 | 3 => :set_closed(who, pick, rng.below(3) == 0)
    4 | 5 => :sync_and_download(who)
    6 => :sync_without_download(who)
    7 => :move_a_door(who, u8(rng.below(256)), pick, side)
    16 => :move_by_old_map(who, u8(rng.below(256)), pick, side)
    8 => if rng.below(3) == 0 { :keep_both_doors } else { :add_door(who, pick, side) }
    else => :add(who, pick, [Sort.door, :door, :landmark, :junction][rng.below(4)], side)
  }
}

// Generated lists are mostly short, so this makes long ones, in which lanes fill up.
test "the service agrees with the model over busy weeks" {
  set_time_limit(120s)
  var merges = 0, moved = 0, shifted = 0, doubts = 0, refusals = 0
  for seed in 0..30 {
    var rng = random.new(seed)
    world = run(new_world(), List.filled_by(150, _ => random_step(edit rng, 3)))
    merges += world.merged_into.size
    moved += world.moved_in.size
    shifted += world.shifted_in.count(version => version > 0)
    doubts += world.doubts
    refusals += world.refusals
  }

  expect merges > 30 and moved > 30 and shifted > 10 and doubts > 10 and refusals > 10
}

fn steps_with_twins(seed: Int) -> List<Step> {
  var rng = random.new(seed), steps = List<Step>()
  for count in 0..250 {
    headings = List.filled_by(2, _ => Heading.all[rng.below(2)])
    picks = headings.map(heading => random_pick(edit rng, 7, heading))
    steps.push(match rng.below(40) {
      0 if count > seed % 4 * 30 => :merge_lanes(picks[0].near)
      1..=12 if count > seed % 3 * 40 => :merge_marks(picks[0], picks[1])
      13..=18 => :add(Carrier.all[count % 3], picks[0], Sort.all[1 + count % 2], :left)
      else => random_step(edit rng, 7)
    })
  }

  steps
}

test "the service agrees with the model over busy weeks in which twins are merged" {
  set_time_limit(120s)
  var marks = 0, lanes = 0, obstacles = Set<Text>()
  for seed in 0..100 {
    world = run(world_with_twins(), steps_with_twins(seed))
    marks += world.merged_into.count((id, _) => world.state.landmarks.has(id))
    lanes += world.joined.size
    obstacles.add_all(world.obstacles)
  }

  expect marks > 500 and lanes > 100 and obstacles.size >= 6
}

// Carriers mostly split the stairway and close parts of it, so its junctions have guessed orders.
fn step_on_a_stairway(edit rng: Rng) -> Step {
  (who, heading) = (Carrier.all[rng.below(3)], Heading.all[rng.below(2)])
  pick = random_pick(edit rng, 3, heading)
  match rng.below(20) {
    0..=3 => :add(who, pick, :junction, :left)
    4..=8 => :set_closed(who, pick, rng.below(4) > 0)
    9 | 10 => :sync_and_download(who)
    11 => :sync_without_download(who)
    12 | 13 => :add_door(who, pick, :left)
    14 => :merge_lanes(pick.near)
    else => :merge_marks(Pick { ..pick, heading: :up }, random_pick(edit rng, 3, heading))
  }
}

test "a closed passage stays closed, in whatever order a stairway's syncs and merges come" {
  set_time_limit(120s)
  var closings = 0, merges = 0, guesses = 0
  for seed in 0..300 {
    var rng = random.new(seed)
    world = run(world_of_one_stairway(), List.filled_by(80, _ => step_on_a_stairway(edit rng)))
    closings += world.untouched.size
    guesses += world.guesses
    merges += world.merged_into.size
  }

  expect closings > 1_000 and merges > 300 and guesses > 10
}

test "the service agrees with the model over busy weeks in which doors are removed" {
  set_time_limit(120s)
  var removed = 0
  for seed in 0..100 {
    var rng = random.new(seed), steps = List<Step>()
    has_twins = seed % 2 == 0
    others = if has_twins {
      steps_with_twins(seed)
    } else {
      List.filled_by(200, _ => random_step(edit rng, 2))
    }

    for step in others {
      steps.push(step)
      if rng.below(15) == 0 { steps.push(:remove_a_door(u8(rng.below(256)))) }
    }

    removed += run(if has_twins { world_with_twins() } else { new_world() }, steps).removed.size
  }

  expect removed > 500
}
