import shading { vec2 }

test "a portrait stays with one spider while others are born and die, and then outlives it" {
  var world = World.opening()
  var followed = promising(world) else panic("there are spiders")
  (id, boldness) = (followed.body.id, followed.spider.boldness)
  expect followed.story() == "Climbing a stem"

  while world.bodies.any(one => one.id == id) {
    expect followed.is_alive and followed.spider.boldness == boldness
    world.advance(0.5)
    followed = followed.refreshed(world)
  }

  expect followed.story()
    == (if followed.spider.is_aloft() { "Taken by a fish" } else { "Died in the grass" })
}

test "a tap picks the nearest spider, but none that's out of reach" {
  world = World.new(1)
  expect nearest(world, world.bodies[7].at, 2)?.body.id == world.bodies[7].id
  expect nearest(world, vec2(100, 100), 2) is none
}
