import ../rules/flights { Flights }
import ./climate { Climate, Conditions }
import ./helpers { lone_spider, set_adrift }
import ./life
import ./portrait { Portrait }
import ./weather { PointCharge }

fn stand_on_tiptoe(edit world: World) {
  stem = stems.nearest(world.bodies[0].at) else panic("it's on dry land")
  world.bodies[0].begin(:tiptoeing(stem))
}

test "a bold spider climbs a stem, flies downwind, and leaves its threads where it lands" {
  var world = lone_spider(100, 20)
  while not world.colony.spiders[0].is_aloft() { world.advance(0.1) }
  start = world.bodies[0].at
  flier = copy world.colony.spiders[0]
  expect stems.all.any(stem => stem.tip(world.weather) == start)
  expect takeoff.can_lift(flier.threads, flier.meals, world.weather.air_at(start))

  world.advance(3)
  expect world.bodies[0].at.y > start.y + 3

  while world.colony.spiders[0].is_aloft() { world.advance(0.1) }
  expect world.bodies[0].at.x > start.x + 5
  expect world.colony.fallen[land.patch_at(world.bodies[0].at.x)] == flier.threads
}

test "a spider that doesn't want to go spends no silk, and climbs down again" {
  var world = lone_spider(5, 20)
  stand_on_tiptoe(edit world)
  world.advance(10)
  expect world.bodies[0].activity is :hunting
  expect world.colony.spiders[0].silk == 6
}

test "a spider on the water is saved only if the wind sails it to a shore" {
  (x, survivors) = each((F32(109.5), 1), (F32(136), 0))
  var world = lone_spider(100, 20)
  set_adrift(edit world, vec2(x, 0), :sailing)

  world.advance(3.5)
  expect world.bodies.size == survivors
  expect world.colony.crowds.sum() == survivors
  expect world.leaps.size == 1 - survivors
  expect world.colony.flights[0]
    == Flights { launched: 1, elsewhere: survivors, lost: 1 - survivors }
}

test "a flier that's blown into the west edge's hillside lands at the height where it meets it" {
  var world = lone_spider(100, 20)
  set_adrift(edit world, vec2(239.9, 36), :flying(1))
  world.bodies[0].velocity = vec2(5, -1)
  world.bodies[0].elapsed = 8

  world.advance(0.1)
  landed = world.bodies[0]
  expect landed.activity is :hunting and landed.at.x < 1 and 35.5 < landed.at.y < 36
  expect world.colony.fallen[0] == 3
}

test "a spider that a fish takes leaves all of its silk on the water, and none at its stem" {
  var world = lone_spider(100, 20)
  set_adrift(edit world, vec2(136, 0), :sailing)
  while world.leaps.is_empty() { world.advance(0.1) }
  expect 136 < world.leaps[0].x < 140
  expect (world.colony.fallen[27], world.colony.fallen.sum()) == (6, 6)

  world.advance(3)
  expect world.leaps.is_empty()
}

// Where a flier is after two seconds, once `change` has been made to the usual one.
fn drifted_to(boldness: Int, change: fn(edit World)) -> Vec2 {
  var world = lone_spider(boldness, 20)
  set_adrift(edit world, vec2(40, 70), :flying(0.5))
  change(edit world)
  world.advance(2)
  world.bodies[0].at
}

test "a flier can't steer, so its temper, its heading and where it came from make no difference" {
  usual = drifted_to(100, (edit _) => {})
  expect usual.x > 41
  expect drifted_to(90, (edit _) => {}) == usual
  expect drifted_to(100, (edit world) => world.bodies[0].heading = vec2(-1, 0)) == usual
  expect drifted_to(100, (edit world) => world.bodies[0].goal = vec2(180, 2)) == usual
}

test "more threads keep a flier higher, more meals bring it lower, and no two go the same way" {
  usual = drifted_to(100, (edit _) => {})
  expect drifted_to(100, (edit world) => world.colony.pay_out(0)).y > usual.y + 0.5
  expect drifted_to(100, (edit world) => world.colony.feed(0)).y < usual.y - 0.1
  expect (drifted_to(100, (edit world) => world.bodies[0].id = 2) - usual).length() > 1
}

test "a spider tests the air first, and keeps its silk if all of it couldn't lift it" {
  var world = lone_spider(100, 22)
  world.weather.wind = 0
  stand_on_tiptoe(edit world)
  while world.bodies[0].activity is :tiptoeing(_) { life.live(edit world, 0, 0.1) }
  expect world.bodies[0].activity is :descending(_)
  expect (world.colony.spiders[0].silk, world.colony.fallen.sum()) == (6, 0)
}

test "a spider whose breeze dies gives up, and the threads that it had out fall at its stem" {
  var world = lone_spider(100, 22)
  for _ in 0..4 { world.colony.pay_out(0) }
  world.weather.wind = 0
  stand_on_tiptoe(edit world)
  while world.bodies[0].activity is :tiptoeing(_) { life.live(edit world, 0, 0.1) }
  expect world.bodies[0].activity is :descending(_)
  expect (world.colony.spiders[0].threads, world.colony.fallen[4]) == (0, 4)
}

test "a spider only sets out for a stem if it wants to leave and has two lengths to spend" {
  (boldness, lengths, sets_out) = each((100, 2, true), (100, 1, false), (5, 6, false))
  var world = lone_spider(boldness, 22, meals: lengths)
  for _ in 0..1000 { consider(edit world, 0, 0.1) }
  expect (world.bodies[0].activity is :approaching(_)) == sets_out
}

test "a flier goes nowhere in a calm, and about twice as far in a strong wind" {
  distances = climate.Wind.all.map(wind => {
    drifted_to(100, (edit world) => world.climate = Climate(Conditions { wind })).x - 40
  })

  expect distances[0] == 0 and 1.8 < distances[2] / distances[1] < 2.2
}

test "a willing spider on tiptoe launches in a calm, but only under a charged balloon" {
  charge: F32 = each(0, 1)
  var world = lone_spider(100, 22)
  world.climate = Climate(Conditions { wind: :calm })
  balloon = PointCharge { at: vec2(22, 60), charge }
  stand_on_tiptoe(edit world)
  while world.bodies[0].activity is :tiptoeing(_) { world.advance(0.1, balloon) }
  expect world.weather.air_at(world.bodies[0].at).breeze == 0
  expect world.colony.spiders[0].is_aloft() == (charge == 1)
}

test "in a calm with no fish, a spider on open water drowns after 30 seconds, and its card says so" {
  var world = lone_spider(100, 20)
  world.climate = Climate(Conditions { wind: :calm, has_fish: false })
  set_adrift(edit world, vec2(142, 0.1), :flying(0.5))
  while world.bodies[0].activity is :flying(_) { world.advance(0.1) }
  var card = Portrait.of(world, world.bodies[0].id) else panic("it's in the world")

  world.advance(29)
  card = card.refreshed(world)
  expect card.story() == "On the lake, sailing for its life" and world.colony.aloft() == 1

  world.advance(2)
  expect card.refreshed(world).story() == "Drowned in the lake"
  expect world.bodies.is_empty() and world.leaps.is_empty()
  expect world.colony.fallen[28] == 6 - world.colony.weathered > 0
  expect world.colony.flights[0] == Flights { launched: 1, lost: 1 }

  world.advance(3)
  expect world.drownings.is_empty()
}

test "with no fish a spider sails on to a far shore, unless they come back first" {
  do_fish_return = each(false, true)
  var world = lone_spider(100, 20)
  world.climate = Climate(Conditions { has_fish: false })
  set_adrift(edit world, vec2(142, 0), :sailing)
  world.advance(5)
  expect world.bodies[0].activity is :sailing

  world.climate.change(Conditions { has_fish: do_fish_return }, world.time)
  while world.colony.aloft() == 1 { world.advance(0.1) }
  expect world.colony.crowds[30] == (if do_fish_return { 0 } else { 1 })
  expect world.leaps.size == (if do_fish_return { 1 } else { 0 })
}
