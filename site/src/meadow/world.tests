import ../rules/flights { Flights }
import ../rules/place { Place, place_of }
import ./balloon { Balloon }
import ./climate { Wind }
import ./helpers { gap_between }
import ./stems
import ./terrarium { Terrarium }

// It's proved that each body is on its spider's patch. This also looks at where on it they are.
fn expect_bodies_to_match(world: World) {
  expect world.bodies.size == world.colony.spiders.size
  for index, one in world.bodies {
    patch = world.colony.spiders[index].patch
    is_inside = 0 <= one.at.x <= land.width
    expect one.at.y >= 0
    match one.activity {
      :hunting => expect is_inside and patch == land.patch_at(one.at.x) and land.is_dry(one.at.x)
      :flying(_) | :sailing => expect is_inside and patch is none
      :approaching(stem) => expect is_inside and patch == land.patch_at(stem.foot.x)
      :climbing(stem) | :tiptoeing(stem) | :descending(stem) => {
        // A stem may lean over the next patch, or over the edge of the world.
        expect patch == land.patch_at(stem.foot.x)
        expect (one.at - stem.foot).length() < stem.length * 1.01
      }
    }
  }
}

test "generations pass, and the spiders neither die out nor overrun the meadow" {
  var world = World.new(each(1, 2))
  for _ in 0..200 {
    world.advance(1)
    expect_bodies_to_match(world)
    expect 150 < world.bodies.size < 900
  }

  expect world.colony.spiders.all(one => one.generation >= 4)
}

// Or else the islands could end up timid without anything having evolved.
test "the islands' founders are as bold as the meadow's" {
  founders = [u32(1), 2, 3].flat_map(seed => World.new(seed).colony.spiders)
  for place in Place.all {
    here = founders.filter(one => one.patch is some(patch) and place_of(patch) == place)
    expect 59 <= here.sum(one => one.boldness) / here.size <= 65
  }
}

test "silk that's left on the grass wears away" {
  var world = World.new(1)
  while not world.bodies.is_empty() { world.remove(0) }
  left = world.colony.fallen.sum()
  expect left == world.colony.made

  // This is about its half-life.
  world.advance(12)
  expect left * 4 / 10 < world.colony.fallen.sum() < left * 6 / 10

  world.advance(300)
  expect world.colony.fallen.sum() == 0
}

// A viewer can make such a heap, by towing a hillside's spiders to one island.
test "a heap of silk wears away as quickly when time is hurried as when it isn't" {
  steps = each(720, 120)
  var world = World { dice: Dice(1) }
  for _ in 0..100 {
    world.colony.add_founder(50, 36)
    for _ in 0..6 { world.colony.feed(0) }
    world.colony.remove(0, 36)
  }

  for _ in 0..steps { world.advance(12 / F32(steps)) }
  expect 270 < world.colony.fallen[36] < 330
}

fn fliers_near(world: World, at: Vec2) -> Int {
  world.bodies.count(one => one.activity is :flying(_) and (one.at - at).length() < 35)
}

test "a rubbed balloon coaxes a hillside into the air, and tows it over the lake" {
  var plain = World.new(1)
  plain.advance(55)
  var coaxed = copy plain, balloon = PointCharge { at: shading.vec2(50, 42), charge: 1 }
  plain.advance(6)
  coaxed.advance(6, balloon)
  expect fliers_near(coaxed, balloon.at) > fliers_near(plain, balloon.at) + 40

  for _ in 0..100 {
    balloon.at.x += 1
    coaxed.advance(0.1, balloon)
  }

  expect fliers_near(coaxed, balloon.at) > 40
}

// It goes from the west edge out over the lake, again and again.
fn sweeping_balloon(second: Int) -> PointCharge {
  PointCharge { at: shading.vec2(F32(second % 25) * 6, 40), charge: 1 }
}

test "a viewer who keeps dropping spiders in the lake can't empty the meadow" {
  var world = World.new(1)
  for second in 0..300 {
    world.advance(1, balloon: sweeping_balloon(second))
    expect_bodies_to_match(world)
    expect world.bodies.size > 50
  }
}

test "every flight ends, even under a balloon that's never let go" {
  var world = World.new(1)
  for _ in 0..150 {
    world.advance(1, balloon: PointCharge { at: shading.vec2(5, 70), charge: 1 })
    expect_bodies_to_match(world)
    expect world.bodies.all(one => one.elapsed < 75)
  }
}

// With no balloon, the strongest lift and eddy together raise a flier by 1.64 in a step.
test "no spider jumps, even as it crosses from the low east edge to the high west one" {
  set_time_limit(5m)
  var world = World.new(1), crossings = 0
  for _ in 0..3000 {
    places = Map.of(world.bodies, one => (one.id, one.at))
    world.advance(0.1)
    for one in world.bodies {
      was_at = places.get(one.id) else continue
      if one.at.x - was_at.x < -land.width / 2 { crossings += 1 }
      moved = gap_between(was_at, one.at)
      expect moved.x < 1.7 and moved.y < 1.7
    }
  }

  expect crossings > 20
}

// A balloon tows fliers and whips stems about, so each spider is held to what's carrying it.
test "no spider jumps under a balloon that's swung all over the world, and off it" {
  set_time_limit(5m)
  var world = Terrarium().world, dice = Dice(5), fastest: F32 = 0
  var balloon = Balloon {}, hand = Vec2.zero()
  for step in 0..1500 {
    if step % 25 == 0 {
      hand = shading.vec2(dice.between(-20, 260), dice.between(-30, 90))
    }

    balloon.follow(hand, :pressing, 0.1)
    (before, earlier) = (Map.of(world.bodies, one => (one.id, one)), world.weather)
    world.advance(0.1, balloon: balloon.point_charge())
    expect_bodies_to_match(world)
    for one in world.bodies {
      was = before.get(one.id) else continue
      moved = gap_between(was.at, one.at).length()
      carried: F32 = match was.activity {
        :hunting | :approaching(_) | :sailing => 0.48
        :climbing(stem) | :tiptoeing(stem) | :descending(stem) =>
          0.7 + (stem.tip(world.weather) - stem.tip(earlier)).length()
        :flying(_) => one.velocity.length() * 0.1
      }

      expect moved < carried + 0.001
      fastest = max(fastest, one.velocity.length())
    }
  }

  expect 25 < fastest < 60
}

test "every spider lives through each step just once, whoever is born or dies around it" {
  var world = Terrarium().world, deaths = 0, births = 0
  for _ in 0..100 {
    ages = Map.of(world.bodies, one => (one.id, one.age))
    world.advance(0.1)
    for one in world.bodies {
      expect one.age == (ages.get(one.id).map(age => age + 0.1) else 0)
    }

    survivors = world.bodies.count(one => ages.has(one.id))
    deaths += ages.size - survivors
    births += world.bodies.size - survivors
  }

  expect deaths > 20 and births > 20
}

test "no spider jumps as the weather starts over" {
  var world = World.new(1)
  world.time = weather.cycle_seconds - 10.0
  world.advance(9.99)
  places = Map.of(world.bodies, one => (one.id, one.at))
  world.advance(0.02)
  for one in world.bodies {
    was_at = places.get(one.id) else continue
    expect gap_between(was_at, one.at).length() < 0.34
  }
}

test "all that a spider can feel, climb or eat ends the weather's cycle as it began it" {
  end = F32(weather.cycle_seconds)
  (first, last) = (Weather(0), Weather(end))
  expect (first.sun - last.sun).length() < 0.01 and (first.cloud_x - last.cloud_x).abs() < 0.01
  for stem in stems.all {
    expect (first.wind_at(stem.foot.x) - last.wind_at(stem.foot.x)).abs() < 0.01
    expect (first.charge_at(stem.foot) - last.charge_at(stem.foot)).abs() < 0.01
    expect (stem.tip(first) - stem.tip(last)).length() < 0.01
  }

  for patch in land.dry_patches {
    expect (pasture.lushness(patch, first) - pasture.lushness(patch, last)).abs() < 0.01
  }
}

test "under any conditions and a balloon, bodies stay in place and flights end" {
  set_time_limit(5m)
  var world = World.new(2, Conditions {
    wind: each(Wind.all),
    has_seasons: each(true, false),
    has_fish: each(true, false),
  })

  for second in 0..110 {
    world.advance(1, balloon: sweeping_balloon(second))
    expect_bodies_to_match(world)
    expect world.bodies.size > 50 and world.bodies.all(one => one.elapsed < 75)
  }
}

// Almost any change to the history of an ordinary world would change these counts.
test "in ten minutes of world 1, fish take the share of each place's fliers that the README says" {
  set_time_limit(5m)
  var world = World.new(1)
  world.advance(600)
  (meadow, islands) = (world.colony.flights[0], world.colony.flights[1..])
  expect (meadow.lost, meadow.launched) == (518, 3071)
  expect (islands.sum(one => one.lost), islands.sum(one => one.launched)) == (200, 468)
}

// This keeps its own count, from what it sees the bodies do.
test "the flights that are counted are those that are seen, under any conditions" {
  set_time_limit(5m)
  var world = World.new(3, each(climate.ordinary, Conditions { wind: :strong, has_fish: false }))
  var counts = List.filled(4, Flights {}), origins = Map<Int, Place>()
  for _ in 0..900 {
    before = Map.of(world.bodies, one => (one.id, one))
    world.advance(0.1)
    after = Map.of(world.bodies, one => (one.id, one))
    for id, was in before {
      now = after.get(id)
      is_adrift = now?.activity is some(:flying(_) | :sailing)
      if was.activity is :tiptoeing(stem) and is_adrift {
        from = place_of(land.patch_at(stem.foot.x)) else panic("stems are on land")
        origins[id] = from
        counts[Int(from)].launched += 1
      } else if not is_adrift and origins.swap_remove(id) is some(from) {
        edit count = counts[Int(from)]
        match now {
          none => count.lost += 1
          some(one) if place_of(land.patch_at(one.at.x)) == from => count.same_place += 1
          else => count.elsewhere += 1
        }
      }
    }
  }

  expect world.colony.flights == counts and world.colony.aloft() == origins.size
  expect counts[0].same_place > 0 and counts[0].elsewhere > 0
  expect counts.any(one => one.lost > 0) == world.climate.conditions.has_fish
}
