// A spider's everyday life: it wanders, hunts, breeds and dies.
import shading { clamp, vec2 }
import ../rules/heredity { largest_mutation }
import ./flight
import ./land
import ./world { World }

pub const adult_age: F32 = 6
const meals_used_per_second = 0.4
const meals_to_breed = 9
const clutch_size = 3

pub fn live(edit world: World, index: Size, seconds: F32) {
  require index < world.bodies.size and index < world.colony.spiders.size
  claim if old world.is_in_step() { world.is_in_step() }

  // A spider takes off exactly when it's on tiptoe, wants to leave, and the air there can lift it.
  claim if old world.is_in_step() {
    (world.colony.aloft() > old world.colony.aloft())
      == old (world.bodies[index].activity is :tiptoeing(stem)
        and flight.is_ready_on(stem, world, index))
  }

  // No spider changes the weather for the next.
  claim identical(world.weather, old world.weather)

  world.bodies[index].age += seconds
  world.bodies[index].elapsed += seconds
  match world.bodies[index].activity {
    :hunting => hunt(edit world, index, seconds)
    :approaching(stem) => flight.approach(edit world, index, stem, seconds)
    :climbing(stem) => flight.climb(edit world, index, stem, seconds)
    :tiptoeing(stem) => flight.tiptoe(edit world, index, stem, seconds)
    :descending(stem) => flight.descend(edit world, index, stem, seconds)
    :flying(depth) => flight.fly(edit world, index, depth, seconds)
    :sailing => flight.sail(edit world, index, seconds)
  }
}

// A spider only starves or dies of age while it hunts, so none drops dead on a journey.
fn hunt(edit world: World, index: Size, seconds: F32) {
  require index < world.bodies.size
  claim if old (world.is_in_step() and world.bodies[index].activity is :hunting) {
    world.is_in_step()
  }

  starves = world.dice.happens(meals_used_per_second, seconds) and not world.colony.digest(index)
  if starves or world.bodies[index].age > world.bodies[index].lifespan {
    world.remove(index)
    return
  }

  wander(edit world, index, seconds)
  patch = land.patch_at(world.bodies[index].at.x)
  if world.colony.spiders[index].patch != patch { world.colony.settle(index, patch) }
  if world.pasture.hunt(patch, seconds, edit world.dice) { world.colony.feed(index) }

  is_adult = world.bodies[index].age >= adult_age
  if is_adult and world.colony.spiders[index].meals >= meals_to_breed { breed(edit world, index) }
  flight.consider(edit world, index, seconds)
}

// A spider rests, and now and then darts to somewhere near that's dry.
fn wander(edit world: World, index: Size, seconds: F32) {
  if not world.bodies[index].walk(seconds) or not world.dice.happens(0.5, seconds) { return }
  dart = vec2(world.dice.between(-1, 1), world.dice.between(-2, 2))
  goal = world.bodies[index].at + dart
  skyline = land.height_at(goal.x)
  if skyline < 1 or goal.x < 0 or goal.x >= land.width { return }
  world.bodies[index].goal = vec2(goal.x, clamp(goal.y, 1, skyline))
}

fn breed(edit world: World, mother: Size) {
  require mother < world.bodies.size
  claim if old (world.is_in_step() and world.bodies[mother].activity is :hunting) {
    world.is_in_step()
  }

  claim world.bodies.size >= old world.bodies.size
    and identical(world.bodies[..old world.bodies.size], old world.bodies)

  nest = world.bodies[mother].at
  for _ in 0..clutch_size {
    mutation = world.dice.roll(-largest_mutation, largest_mutation)
    if world.colony.hatch(mother, mutation) { world.add_body(nest) }
  }
}
