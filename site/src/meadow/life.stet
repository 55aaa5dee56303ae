// A spider's everyday life: it wanders, hunts, breeds and dies.
import shading { vec2 }
import ../rules/colony { Colony, adds_fallen, leaves_others, loses_one }
import ../rules/flights { keeps_outcomes }
import ../rules/heredity { largest_mutation }
import ../rules/spider { Spider }
import ./dice { Dice }
import ./flight
import ./land
import ./world { World }

pub const adult_age: F32 = 6
const meals_used_per_second = 0.4
const meals_to_breed = 9
const clutch_size = 3

// A flier keeps its threads until it lands, and then lets go of them all. No silk falls but the
// threads that a spider lets go of, and those fall on the patch where it then stands.
spec fn drops_threads_in_place(before: World, after: World, index: Int) -> Bool {
  require 0 <= index < before.colony.spiders.size and index < after.colony.spiders.size

  (was, now) = (before.colony.spiders[index], after.colony.spiders[index])
  match now.patch {
    none => now.threads == was.threads and after.colony.fallen == before.colony.fallen
    some(patch) => (now.threads == 0 or not was.is_aloft())
      and adds_fallen(
        before.colony.fallen,
        after.colony.fallen,
        patch,
        max(was.threads - now.threads, 0),
      )
  }
}

// Every spider that's been added is within 6 of this one's boldness, and a generation later.
spec fn takes_after(before: [Spider], after: [Spider], mother: Int) -> Bool {
  require 0 <= mother < before.size

  every child in before.size..after.size {
    -6 <= after[child].boldness - before[mother].boldness <= 6
      and after[child].generation == before[mother].generation + 1
  }
}

// One spider's share of a step.
pub fn live(edit world: World, index: Size, seconds: F32) {
  require index < world.bodies.size and index < world.colony.spiders.size

  spec was_in_step = old world.is_in_step()
  spec is_ready = old (world.bodies[index].activity is :tiptoeing(stem)
    and flight.is_ready_on(stem, world, index))

  claim if was_in_step { world.is_in_step() }

  // It takes off exactly when it's on tiptoe, wants to leave, and the air there can lift it.
  claim if was_in_step {
    (world.colony.aloft() > old world.colony.aloft()) == is_ready
  }

  // No flight is counted as lost unless its spider was on the lake.
  claim if was_in_step and old (world.bodies[index].activity is not :sailing) {
    every from, counted in world.colony.flights {
      counted.lost == old world.colony.flights[from].lost
    }
  }

  claim keeps_outcomes(old world.colony.flights, world.colony.flights)

  // Any spiderlings that hatch are its own, and have had their roll.
  claim takes_after(old world.colony.spiders, world.colony.spiders, index)
  claim never uses Colony.hatch except [breed]

  // It makes one length of silk at most, and only if it catches a midge.
  claim world.colony.made - old world.colony.made
    <= old world.pasture.midges.sum() - world.pasture.midges.sum()
    <= 1

  // It never changes another spider. If it dies, `World.remove` says where its silk falls.
  claim if was_in_step {
    if world.bodies.size < old world.bodies.size {
      loses_one(old world.colony.spiders, world.colony.spiders, index)
    } else {
      leaves_others(old world.colony.spiders, world.colony.spiders, index)
        and drops_threads_in_place(old world, world, index)
    }
  }

  claim identical(world.weather, old world.weather) and identical(world.climate, old world.climate)

  world.bodies[index].start_step(seconds)
  match world.bodies[index].activity {
    :hunting => hunt(edit world, index, seconds)
    :approaching(stem) => flight.approach(edit world, index, stem, seconds)
    :climbing(stem) => flight.climb(edit world, index, stem, seconds)
    :tiptoeing(stem) => flight.tiptoe(edit world, index, stem, seconds)
    :descending(stem) => flight.descend(edit world, index, stem, seconds)
    :flying(depth) => flight.fly(edit world, index, depth, seconds)
    :sailing => flight.sail(edit world, index, seconds)
  }
}

// A spider only starves or dies of age while it hunts, so none drops dead on a journey.
fn hunt(edit world: World, index: Size, seconds: F32) {
  require index < world.bodies.size
  claim if old (world.is_in_step() and world.bodies[index].activity is :hunting) {
    world.is_in_step()
  }

  claim world.colony.aloft() <= old world.colony.aloft()

  starves = world.dice.happens(meals_used_per_second, seconds) and not world.colony.digest(index)
  if starves or world.bodies[index].age > world.bodies[index].lifespan {
    world.remove(index)
    return
  }

  wander(edit world, index, seconds)
  patch = land.patch_at(world.bodies[index].at.x)
  if world.colony.spiders[index].patch != patch { world.colony.settle(index, patch) }
  if world.pasture.hunt(patch, seconds, edit world.dice) { world.colony.feed(index) }

  is_adult = world.bodies[index].age >= adult_age
  if is_adult and world.colony.spiders[index].meals >= meals_to_breed { breed(edit world, index) }
  flight.consider(edit world, index, seconds)
}

// A spider rests, and now and then darts to somewhere near that's dry.
fn wander(edit world: World, index: Size, seconds: F32) {
  require index < world.bodies.size

  // It moves this one body, and leaves the colony to be told.
  claim identical(world, World { ..old world, dice: world.dice, bodies: world.bodies })
  claim world.bodies.size == old world.bodies.size
  claim identical(world.bodies[index].activity, old world.bodies[index].activity)
  claim every other, one in old world.bodies {
    other == index or identical(world.bodies[other], one)
  }

  if not world.bodies[index].walk(seconds) or not world.dice.happens(0.5, seconds) { return }
  dart = vec2(world.dice.between(-1, 1), world.dice.between(-2, 2))
  at = world.bodies[index].at
  goal = at + dart
  skyline = land.height_at(goal.x)

  // It keeps off the shingle, and one that has come down there only goes uphill.
  if skyline <= min(land.height_at(at.x), 1) or goal.x < 0 or goal.x >= land.width { return }
  world.bodies[index].goal = vec2(goal.x, min(max(goal.y, 1), skyline))
}

fn breed(edit world: World, mother: Size) {
  require mother < world.bodies.size and mother < world.colony.spiders.size
  claim takes_after(old world.colony.spiders, world.colony.spiders, mother)

  // Each spiderling's mutation is a roll of its own, over the whole range.
  claim before Colony.hatch(_, _, mutation) {
    last Dice.roll(_, -6, 6) returned rolled
      and rolled == mutation
      and Dice.roll.calls.size == Colony.hatch.calls.size + 1
  }

  claim if old (world.is_in_step() and world.bodies[mother].activity is :hunting) {
    world.is_in_step()
  }

  claim world.bodies.size >= old world.bodies.size
    and identical(world.bodies[..old world.bodies.size], old world.bodies)
  claim leaves_others(old world.colony.spiders, world.colony.spiders, mother)

  nest = world.bodies[mother].at
  for _ in 0..clutch_size {
    mutation = world.dice.roll(-largest_mutation, largest_mutation)
    if world.colony.hatch(mother, mutation) { world.add_body(nest) }
  }
}
