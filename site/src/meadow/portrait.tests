import shading { vec2 }
import ./helpers { lone_spider, set_adrift }
import ./terrarium { Terrarium }

test "a portrait stays with one spider while others are born and die, and then outlives it" {
  var world = Terrarium().world
  var followed = promising(world) else panic("there are spiders")
  (id, boldness) = (followed.body.id, followed.spider.boldness)
  expect followed.story() == "Climbing a stem"

  while world.bodies.any(one => one.id == id) {
    expect followed.is_alive() and followed.spider.boldness == boldness
    world.advance(0.5)
    followed = followed.refreshed(world)
  }

  ending = if followed.spider.is_aloft() { "Taken by a fish" } else { "Died in the grass" }
  expect followed.story() == ending
  world.advance(5)
  expect followed.refreshed(world).story() == ending
}

test "a tap picks the nearest spider, but none that's out of reach" {
  world = World.new(1)
  expect nearest(world, world.bodies[7].at, 2)?.body.id == world.bodies[7].id
  expect nearest(world, vec2(100, 100), 2) is none
}

test "an old spider that sails ashore and dies there, between two frames, wasn't taken by a fish" {
  var world = lone_spider(100, 22, meals: 3)
  set_adrift(edit world, vec2(109.9, 0), :sailing)
  world.bodies[0].age = 60
  sailor = Portrait.of(world, world.bodies[0].id) else panic("it's in the world")

  world.advance(1)
  expect world.bodies.is_empty() and world.leaps.is_empty()
  expect sailor.refreshed(world).story() == "Died in the grass"
}

// A frame is a second long at 10×, on a slow screen.
test "of all the spiders that die in a frame, as many were taken by a fish as fish leapt" {
  set_time_limit(5m)
  var world = World.new(1), eaten = 0
  for _ in 0..200 {
    swimmers = world.bodies
      .filter(one => one.activity is :flying(_) | :sailing)
      .filter_map(one => Portrait.of(world, one.id))
    world.advance(1)
    taken = swimmers.count(one => one.refreshed(world).story() == "Taken by a fish")
    expect taken == world.leaps.count(fish => fish.age < 0.95)
    eaten += taken
  }

  expect eaten > 100
}
