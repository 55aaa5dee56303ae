// A spider's journey: up a stem, into the air, and down on grass or on water.
import shading { Vec2, clamp, exp, smoothstep, vec2 }
import ../rules/takeoff
import ./body { Body }
import ./land
import ./leap { Leap }
import ./stems { Stem }
import ./weather { Weather, wave }
import ./world { Drowning, World }

const climbing_speed = 6.0
const threads_per_second = 3.5
const patience_seconds = 4.5
const sailing_seconds = 3.0
const drowning_seconds = 30.0

// Threads tangle and lose their charge over about this long, so what goes up comes down.
const tangling_seconds = 6.0

// A spider thinks about leaving now and then, and sooner when charge makes its hairs stand on end.
pub fn consider(edit world: World, index: Size, seconds: F32) {
  (at, weather) = (world.bodies[index].at, world.weather)
  if not world.dice.happens(0.15 + weather.charge_at(at) * 1.5, seconds) { return }
  if world.colony.spiders[index].silk < 2
      or not world.colony.wants_to_leave(index, weather.air_at(at)) {
    return
  }

  stem = stems.nearest(at) else panic("every dry patch has stems")
  world.bodies[index].goal = stem.foot
  world.bodies[index].begin(:approaching(stem))
}

pub fn approach(edit world: World, index: Size, stem: Stem, seconds: F32) {
  edit body = world.bodies[index]
  if body.walk(seconds * 3) { body.begin(:climbing(stem)) }
}

pub fn climb(edit world: World, index: Size, stem: Stem, seconds: F32) {
  weather = world.weather
  edit body = world.bodies[index]
  along = min(body.elapsed * climbing_speed / stem.length, 1)
  body.at = stem.point_at(along, weather)
  body.turn_toward(vec2(0, 1), seconds)
  if along == 1 { body.begin(:tiptoeing(stem)) }
}

// Whether the launch rule holds in the air at the tip of this stem, as the weather is now.
pub spec fn is_ready_on(stem: Stem, world: World, index: Int) -> Bool {
  require 0 <= index < world.colony.spiders.size

  world.colony.is_ready(index, world.weather.air_at(stem.tip(world.weather)))
}

// At the tip it waits for air that could lift it, and then lets out one thread after another, until
// they do or it runs out of patience.
pub fn tiptoe(edit world: World, index: Size, stem: Stem, seconds: F32) {
  require index < world.bodies.size and index < world.colony.spiders.size

  spec goes = is_ready_on(stem, old world, index)
  spec tip = stem.tip(old world.weather)
  spec felt = old world.weather.air_at(tip)
  spec before = old world.colony.spiders[index]

  claim if not before.is_aloft() {
    world.colony.aloft() == old world.colony.aloft() + (if goes { 1 } else { 0 })
  }

  claim if goes {
    world.colony.spiders[index].is_aloft()
      and identical(world.bodies[index].at, vec2(land.wrap(tip.x), tip.y))
  }

  // It spends silk a length at a time, and only on a flight that it wants and that the air allows.
  claim world.colony.spiders[index].silk >= before.silk - 1
  claim if world.colony.spiders[index].silk < before.silk {
    old world.colony.wants_to_leave(index, felt)
      and (before.silk + before.threads) * (felt.breeze + felt.charge)
        >= takeoff.weight(before.meals)
  }

  weather = world.weather
  at = stem.tip(weather)
  air = weather.air_at(at)
  world.bodies[index].at = at
  world.bodies[index].turn_toward(-streaming(at, weather), seconds)

  if world.colony.launch(index, air) {
    world.bodies[index].at.x = land.wrap(at.x)
    world.bodies[index].velocity = Vec2.zero()
    depth =
      clamp(stem.foot.y / land.height_at(stem.foot.x) + world.dice.between(-0.25, 0.15), 0.15, 1)
    world.bodies[index].begin(:flying(depth))
  } else if world.bodies[index].elapsed > patience_seconds {
    world.colony.settle(index, land.patch_at(stem.foot.x))
    world.bodies[index].begin(:descending(stem))
  } else if world.colony.wants_to_leave(index, air)
      and world.colony.spiders[index].could_fly(air)
      and world.dice.happens(threads_per_second, seconds) {
    world.colony.pay_out(index)
  }
}

pub fn descend(edit world: World, index: Size, stem: Stem, seconds: F32) {
  weather = world.weather
  edit body = world.bodies[index]
  along = max(1 - body.elapsed * climbing_speed / stem.length, 0)
  body.at = stem.point_at(along, weather)
  body.turn_toward(vec2(0, -1), seconds)
  if along == 0 {
    body.at = stem.foot
    body.begin(:hunting)
  }
}

// It can't steer. It comes down on the hillside at its own `depth`, or else on the lake.
pub fn fly(edit world: World, index: Size, depth: F32, seconds: F32) {
  weather = world.weather
  spider = world.colony.spiders[index]
  edit body = world.bodies[index]
  support =
    F32(takeoff.lift(spider.threads, weather.air_at(body.at))) / F32(takeoff.weight(spider.meals))
  rise = (min(support, 1.5) * 2.3 * exp(-body.elapsed / tangling_seconds) - 1) * 6
  drift = vec2(weather.wind_at(body.at.x) * (0.5 + body.at.y * 0.006), rise)
    + eddies(body.id, weather)
    + tow(body, weather)
  body.velocity = body.velocity.mix(drift, seconds * 2.5)
  moved = body.at + body.velocity * seconds
  body.at = vec2(land.wrap(moved.x), moved.y)
  body.turn_toward(-streaming(body.at, weather) - vec2(0, 0.7), seconds * 0.4)

  ground = land.slope_at(body.at.x, depth)
  if body.at.y > ground.y or (body.velocity.y > 0 and body.elapsed < 2) { return }

  // It may be well below its depth by now, as when it has come round to the higher west edge. It
  // lands where it meets the hillside, and isn't lifted up it.
  body.at.y = max(body.at.y, 0)
  if land.is_dry(ground.x) { touch_down(edit world, index) } else { body.begin(:sailing) }
}

// On the water its threads make a sail. It has a few seconds to get ashore before a fish comes,
// and with no fish it has until it drowns.
pub fn sail(edit world: World, index: Size, seconds: F32) {
  require index < world.bodies.size

  // With the fish off none leaps, and no spider is lost in its first 30 seconds on the water.
  claim if not old world.climate.conditions.has_fish {
    identical(world.leaps, old world.leaps)
      and (old world.bodies[index].elapsed > 30 or world.bodies.size == old world.bodies.size)
  }

  (weather, has_fish) = (world.weather, world.climate.conditions.has_fish)
  edit body = world.bodies[index]
  body.at.x += weather.wind_at(body.at.x) * 0.2 * seconds
  body.turn_toward(-streaming(body.at, weather), seconds)
  if land.is_dry(body.at.x) {
    touch_down(edit world, index)
  } else if has_fish and body.elapsed > sailing_seconds {
    (prey, x) = (body.id, body.at.x)
    way: F32 = if body.id % 2 == 0 { 1 } else { -1 }
    world.leaps.push(Leap { prey, x, span: way * world.dice.between(3, 6) })
    world.remove(index)
  } else if body.elapsed > drowning_seconds {
    drowning = Drowning { victim: body.id }
    world.drownings.push(drowning)
    world.remove(index)
  }
}

fn touch_down(edit world: World, index: Size) {
  at = world.bodies[index].at
  world.colony.settle(index, land.patch_at(at.x))
  world.bodies[index].goal = at
  world.bodies[index].begin(:hunting)
}

// The way that threads stream from a spider, which faces the other way.
pub fn streaming(at: Vec2, weather: Weather) -> Vec2 {
  vec2(weather.wind_at(at.x) * 0.2, 0.6 + weather.charge_at(at) * 0.5) + weather.pull_at(at) * 3
}

// Each spider meets eddies of its own, so those that leave together still scatter.
fn eddies(id: Int, weather: Weather) -> Vec2 {
  phase = F32(id % 1000)
  vec2(wave(weather.time * 0.07 + phase * 0.382), wave(weather.time * 0.1 + phase * 0.653))
    * (1.7 * weather.wind_strength)
}

// The balloon draws fliers in, but their threads repel each other, so they circle it at different
// distances. Its hold fails in the end, so nobody can keep a spider up for ever.
fn tow(body: Body, weather: Weather) -> Vec2 {
  pull = weather.pull_at(body.at) * smoothstep(45, 25, body.elapsed)
  gap = (weather.balloon.at - body.at).length() - 10 - F32(body.id % 16)
  pull * clamp(gap * 3, -20, 30) + pull.perpendicular() * F32(body.id % 7 - 3) * 2
}
