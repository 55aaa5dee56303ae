import test_tabs { css, wait }
import ../helpers { expect_ring_at, loneliest, open_meadow, play_until, point_at }
import ../meadow/body { Body }
import ../meadow/terrarium { Terrarium }
import ../meadow/world { World }
import ../rules/takeoff

with test_tabs

test "a tap on a spider shows what it's weighing up, and a long press doesn't" {
  set_time_limit(20m)
  (tab, world) = (open_meadow(), Terrarium().world)
  flier = loneliest(
    world,
    index => world.bodies[index].at.y > 65 and world.colony.spiders[index].meals > 1,
  )
  one = world.colony.spiders[world.bodies.find(flier) else panic("it's in the world")]
  point_at(tab, flier.at)
  for press in [1s, 100ms] {
    expect tab.count(css(".followed")) == 0
    tab.pointer_down()
    wait(press)
    tab.pointer_up()
  }

  expect tab.texts(css(".followed :is(strong, p)")) == [
    "Adrift on the air",
    "Boldness {one.boldness}, generation {one.generation}, born on the Meadow",
    "{one.meals} meals, 0 neighbors, {one.threads} of {one.silk + one.threads} lengths out",
  ]
  air = world.weather.air_at(flier.at)
  lift = takeoff.lift(one.threads, air)
  expect tab.attribute(css("label:last-child meter"), "value") == "{lift}"
  expect tab.attribute(css("label:last-child meter"), "max") == "{lift + takeoff.weight(one.meals)}"
  urge = takeoff.urge(one.boldness, one.meals, 0)
  expect tab.attribute(css("label:first-of-type meter"), "value") == "{urge}"
  expect tab.attribute(css("label:first-of-type meter"), "max")
    == "{urge + takeoff.fear(one.boldness, air)}"
  expect_ring_at(tab, flier.at)

  tab.click("Follow one")
  wait(3s)
  expect tab.is_visible("Climbing a stem") and tab.is_enabled("Zoom out")
  tab.click("Stop following")
  expect tab.count(css(".followed, .marker")) == 0
}

test "the card of a spider from an island names that island" {
  set_time_limit(20m)
  (tab, world) = (open_meadow(), Terrarium().world)
  point_at(tab, loneliest(world, index => world.colony.spiders[index].birthplace == :tussock).at)
  tab.pointer_down()
  tab.pointer_up()
  expect tab.has_text(css(".followed"), "born on Tussock")
}

// A flier, well inside the window, whose lift is exactly its weight.
fn balanced_flier(world: World) -> Body? {
  for index, one in world.bodies {
    spider = world.colony.spiders[index]
    lift = takeoff.lift(spider.threads, world.weather.air_at(one.at))
    is_in_view = 30 < one.at.x < 210 and 30 < one.at.y < 95
    if is_in_view and lift == takeoff.weight(spider.meals) { return one }
  }

  none
}

test "the card's bar lights up when lift only just equals weight, since that's enough" {
  set_time_limit(20m)
  tab = open_meadow()
  var world = Terrarium().world
  play_until(tab, edit world, now => balanced_flier(now) is not none)
  point_at(tab, (balanced_flier(world) else panic("it played until there was one")).at)
  tab.pointer_down()
  tab.pointer_up()
  wait(100ms)

  lift = (tab.attribute(css("label:last-child meter"), "value") else "").to_int() else 0
  expect tab.attribute(css("label:last-child meter"), "max") == "{lift * 2}"
  expect tab.count(css("label:last-child .tipped")) == 1
}
