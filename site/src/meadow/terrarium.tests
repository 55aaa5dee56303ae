import ./helpers { gap_between }
import ./land
import ./stems

fn play(edit terrarium: Terrarium, frames: Int, frame: Duration) {
  for _ in 0..frames { terrarium.advance(frame) }
}

test "the page opens on world 1, fourteen seconds after its founders" {
  var grown = World.new(1)
  grown.advance(14)
  expect Terrarium().world == grown
  expect Terrarium().seen() == grown
}

test "a world has the same history however its time is cut into frames" {
  var steady = Terrarium(), other = Terrarium()
  play(edit steady, 60, 100ms)
  (frames, frame) = each((6, 1s), (180, 33_333us), (864, 6944us), (16, 375ms))
  play(edit other, frames, frame)
  expect other.world == steady.world
}

// With no balloon a spider goes less than 2.4 in a step, so less than 0.4 in one of these frames.
test "spiders, fish and weather move a little at every frame, and not a lot at every step" {
  var terrarium = Terrarium(), crossings = 0, leaps = 0
  terrarium.advance(20s)
  for _ in 0..300 {
    before = terrarium.seen()
    terrarium.advance(16_667us)
    after = terrarium.seen()
    expect 0.016 < after.weather.time - before.weather.time < 0.017

    bodies = Map.of(before.bodies, one => (one.id, one))
    for one in after.bodies {
      was = bodies.get(one.id) else continue
      if (one.at.x - was.at.x).abs() > land.width / 2 { crossings += 1 }
      moved = gap_between(was.at, one.at).length()
      expect moved < 0.4 and (one.heading - was.heading).length() < 0.2
      if was.activity is :flying(_) and one.activity is :flying(_) { expect moved > 0 }
    }

    for fish in after.leaps {
      was = before.leaps.first_where(other => other.prey == fish.prey) else continue
      expect 0.016 < fish.age - was.age < 0.017
      leaps += 1
    }
  }

  expect crossings > 0 and leaps > 0
}

test "when a strong wind drops to a calm nobody on tiptoe jumps, and soon nothing stirs" {
  var terrarium = Terrarium(1, Conditions { wind: :strong }), watched = 0
  terrarium.set_conditions(Conditions { wind: :calm })
  for _ in 0..50 {
    places = Map.of(terrarium.world.bodies, one => (one.id, one.at))
    terrarium.advance(100ms)
    for one in terrarium.world.bodies.filter(
      one => one.activity is :tiptoeing(_) and one.elapsed > 0
    ) {
      // If the wind stopped at once, a tip would spring back by up to 5.
      expect (one.at - (places.get(one.id) else panic("it hatched on tiptoe"))).length() < 0.6
      watched += 1
    }
  }

  expect watched > 500
  expect terrarium.marks == [Mark { time: 14s, conditions: Conditions { wind: :calm } }]
  calm = terrarium.world.weather
  expect every x in 0..240 { calm.air_at(shading.vec2(F32(x), 20)).breeze == 0 }
  terrarium.advance(750ms)
  expect stems.all.all(stem => stem.tip(terrarium.seen().weather) == stem.tip(calm))
}

test "world 7's graphs are the same at any pace, and its control's whatever the viewer does" {
  set_time_limit(5m)
  var slow = Terrarium(7), hurried = Terrarium(7), meddled = Terrarium(7)
  play(edit slow, 1800, 33_333us)
  play(edit hurried, 30, 1s)
  play(edit hurried, 10, 0s)
  play(edit hurried, 30, 1s)
  expect slow.history == hurried.history == slow.control.history == hurried.control.history
  expect slow.world == slow.control.world
  expect slow.history.readings(:pebble).size == 15

  meddled.set_conditions(Conditions { wind: :strong })
  for _ in 0..600 {
    meddled.move_balloon(shading.vec2(50, 42), :pressing, 0.1)
    meddled.advance(100ms)
  }

  expect meddled.control == slow.control
  expect Place.all.all(place => meddled.history.readings(place) != slow.history.readings(place))
}

test "a balloon moves at once, but is only felt when time passes while it has some charge" {
  var terrarium = Terrarium()
  hand = shading.vec2(50, 42)
  terrarium.move_balloon(hand, :carrying, 0.1)
  terrarium.advance(2s)
  expect terrarium.balloon.at == hand

  terrarium.move_balloon(hand, :pressing, 0.0001)
  terrarium.advance(0s)
  expect terrarium.first_felt is none and terrarium.world == terrarium.control.world

  for _ in 0..2 {
    terrarium.advance(1s)
    expect terrarium.first_felt == 16s and terrarium.world.weather.balloon.charge > 0
  }

  terrarium.move_balloon(none, :carrying, 0.1)
  terrarium.move_balloon(none, :carrying, 0.1)
  terrarium.advance(1s)
  expect terrarium.first_felt == 16s and terrarium.world.weather.balloon.charge == 0
}

test "a reading is the census's average at each five seconds, from the founders on" {
  terrarium = Terrarium(7)
  var grown = World.new(7)
  for k in 0..3 {
    expect Place.all.map(place => terrarium.history.readings(place)[k])
      == census.Census(grown.colony).surveys.map(one => one.boldness)
    for _ in 0..50 { grown.advance(0.1) }
  }
}

test "conditions that a world starts with apply from the founders on, and leave no mark" {
  conditions = Conditions { wind: :calm, has_seasons: false, has_fish: false }
  var terrarium = Terrarium(5, conditions), grown = World.new(5, conditions)
  expect (grown.weather.wind, grown.weather.seasons) == (0, 0)
  expect grown.colony == World.new(5).colony
  grown.advance(14)
  terrarium.set_conditions(conditions)
  expect terrarium.world == grown and terrarium.marks.is_empty()
  expect terrarium.control == Terrarium(5).control
}

fn meadow_boldness(world: World) -> Int {
  census.average_boldness(:meadow, world.colony) else panic("the meadow is empty")
}

test "with no seasons, in fifteen minutes the meadow grows more timid than its control" {
  set_time_limit(5m)
  var terrarium = Terrarium(each(1, 2, 3), Conditions { has_seasons: false })

  // That's counted from the founders, and again from when the world opened.
  for time in [15m - opening, opening] {
    terrarium.advance(time)
    expect meadow_boldness(terrarium.world) <= meadow_boldness(terrarium.control.world) - 10
  }
}

// A graph's time axis ends at 16 minutes for all of this time.
test "from 8 to 16 minutes, the README's experiment has averages in the ranges that it gives" {
  set_time_limit(5m)
  var terrarium = Terrarium(1, Conditions { has_seasons: false })
  terrarium.advance(8m - opening)
  for _ in 0..8m / 100ms {
    terrarium.advance(100ms)
    expect 27 <= meadow_boldness(terrarium.world) <= 37
    expect 49 <= meadow_boldness(terrarium.control.world) <= 57
  }
}

// Each place's flights, in the notebook's order.
fn figures(terrarium: Terrarium) -> List<List<Int>> {
  terrarium.census().surveys.map(one => {
    [
      one.flights.launched,
      one.flights.same_place,
      one.flights.elsewhere,
      one.flights.lost,
      one.adrift,
    ]
  })
}

test "counting afresh tells of the flights from then on, and changes nothing else" {
  set_time_limit(5m)
  var counted = Terrarium(1, Conditions { has_seasons: false })
  counted.advance(512s - opening)
  expect figures(counted)[..2] == [[935, 610, 137, 188, 0], [218, 34, 103, 81, 0]]

  var untouched = copy counted
  counted.count_afresh()
  expect figures(counted) == List.filled(4, List.filled(5, 0)) and counted.recount?.time == 512s

  counted.advance(120s)
  untouched.advance(120s)
  expect figures(counted) == [[40, 29, 1, 6, 4], [22, 5, 7, 9, 1], [0, 0, 0, 0, 0], [8, 2, 0, 1, 5]]
  expect Terrarium { ..counted, recount: none } == untouched
}

// Each spider's place, and whether it's adrift, by its id.
fn whereabouts(world: World) -> Map<Int, (Place, Bool)> {
  var found = Map<Int, (Place, Bool)>()
  for index, one in world.colony.spiders {
    found[world.bodies[index].id] = (one.place, one.is_aloft())
  }

  found
}

// This keeps its own count, from what it sees the spiders do.
test "a count that's begun again and again in mid-flight follows every flight that it sees" {
  set_time_limit(5m)
  var terrarium =
    Terrarium(3, each(climate.ordinary, Conditions { wind: :strong, has_fish: false }))
  var seen = List<List<Int>>()
  for step in 0..900 {
    before = whereabouts(terrarium.world)
    if [0, 70, 71, 300].has(step) {
      expect terrarium.world.colony.aloft() > 0
      terrarium.count_afresh()
      seen = Place.all.map(place => {
        adrift: Int = before.values().count(one => one == (place, true))
        [adrift, 0, 0, 0, adrift]
      })
    }

    expect figures(terrarium) == seen
    terrarium.advance(100ms)
    after = whereabouts(terrarium.world)
    for id, (from, was_adrift) in before {
      edit row = seen[Int(from)]
      match (was_adrift, after.get(id)) {
        (false, some((_, true))) => (row[0], row[4]) = (row[0] + 1, row[4] + 1)
        (true, some((place, false))) => {
          row[if place == from { 1 } else { 2 }] += 1
          row[4] -= 1
        }
        (true, none) => (row[3], row[4]) = (row[3] + 1, row[4] - 1)
        else => {}
      }
    }
  }
}
