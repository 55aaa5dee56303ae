import ./helpers { lone_spider }

// A world with one grown spider in it, which has had this many meals.
fn lone_mother(seed: u32, boldness: Int, meals: Int) -> World {
  var world = lone_spider(boldness, 22, depth: 0.5, meals: meals, seed: seed)
  world.bodies[0].age = adult_age
  world
}

// A step this short leaves nothing else time to happen.
const instant: F32 = 0.000001

test "spiderlings differ from their mother by up to 6 either way, with each change as likely" {
  var counts = List.filled(13, 0), identical_clutches = 0
  for seed in 0..1300 {
    var world = lone_mother(u32(seed), 50, 10)
    world.advance(instant)
    changes = world.colony.spiders[1..].map(child => child.boldness - 50)
    expect changes.size == 3
    for change in changes { counts[change + 6] += 1 }
    if changes.min() == changes.max() { identical_clutches += 1 }
  }

  // Chance would give 300 of each change, and 8 clutches that are all alike.
  expect counts.all(count => 240 < count < 360)
  expect identical_clutches < 25
}

test "only a grown spider that's nearly full breeds, and her young hatch beside her" {
  (age, meals, young) = each((adult_age, 9, 3), (adult_age, 8, 0), (adult_age - 0.1, 10, 0))
  var world = lone_mother(1, 50, meals)
  world.bodies[0].age = age
  world.advance(instant)
  expect world.bodies.size == 1 + young
  expect world.bodies.all(one => one.at == world.bodies[0].at)
  expect Set.of(world.bodies.map(one => one.id)).size == 1 + young
}

test "a spider that starves or grows old leaves its silk on the grass where it was" {
  (meals, lifespan) = each((2, F32(1000)), (6, F32(6.5)))
  var world = lone_mother(1, 0, meals)
  world.bodies[0].lifespan = lifespan
  world.bodies[0].goal = land.slope_at(60, 0.5)

  // With no step of the whole world, no midges hatch and no silk wears away.
  var last = world.bodies[0], belly = meals
  while not world.bodies.is_empty() {
    (last, belly) = (world.bodies[0], world.colony.spiders[0].meals)
    live(edit world, 0, 0.1)
  }

  expect (belly == 0) == (last.age + 0.1 <= lifespan)
  expect world.colony.fallen[land.patch_at(last.at.x)] == meals
}

// How high a spider that has just come down here on the water's edge gets in five minutes.
fn height_reached(x: F32) -> F32 {
  var world = lone_spider(50, x, depth: 0, meals: 0), highest: F32 = 0
  for _ in 0..3000 {
    wander(edit world, 0, 0.1)
    expect land.is_dry(world.bodies[0].at.x)
    highest = max(highest, world.bodies[0].at.y)
  }

  highest
}

test "a spider that has sailed to the holm's shore walks up into the grass" {
  expect height_reached(110.01) >= 1
}

test "there's no dry place from which a spider can't wander, and it never walks into the lake" {
  x = land.x_in(each(land.dry_patches), each(0, 0.001, 0.5, 0.999))
  expect height_reached(x) >= 1
}
