// What one spider is doing and weighing up, for a viewer who follows it.
import shading { Vec2 }
import ../rules/spider { Spider }
import ../rules/takeoff
import ./body { Body }
import ./world { World }

pub type Fate = alive | eaten | drowned | dead_in_grass

pub data Portrait {
  body: Body,
  spider: Spider,
  neighbors: Int,
  urge: Int,
  fear: Int,
  lift: Int,
  weight: Int,
  fate: Fate = :alive,
}

// Each figure is this spider's own, in the air where it is, and each bar is lit when the rule says.
spec fn Portrait.is_true_of(self, world: World, index: Int) -> Bool {
  require 0 <= index < min(world.bodies.size, world.colony.spiders.size)

  (one, air) = (world.colony.spiders[index], world.weather.air_at(world.bodies[index].at))
  @is_alive()
    and identical(@body, world.bodies[index])
    and @spider == one
    and @neighbors == world.colony.neighbors(index)
    and @urge == takeoff.urge(one.boldness, one.meals, world.colony.neighbors(index))
    and @fear == takeoff.fear(one.boldness, air)
    and @lift == takeoff.lift(one.threads, air)
    and @weight == takeoff.weight(one.meals)
    and @is_willing() == world.colony.wants_to_leave(index, air)
    and @is_lifted() == takeoff.can_lift(one.threads, one.meals, air)
    and world.colony.is_ready(index, air) == (not one.is_aloft() and @is_willing() and @is_lifted())
}

pub fn Portrait.of(world: World, id: Int) -> Portrait? {
  // A spider is only reported gone when it has.
  claim (result is none) == not world.bodies.any(one => one.id == id)

  claim if result is some(shown) {
    any index in 0..min(world.bodies.size, world.colony.spiders.size) {
      world.bodies[index].id == id and shown.is_true_of(world, index)
    }
  }

  index = try world.bodies.find_where(one => one.id == id)
  (one, neighbors) = (world.colony.spiders[index], world.colony.neighbors(index))
  air = world.weather.air_at(world.bodies[index].at)
  Portrait {
    body: world.bodies[index],
    spider: one,
    neighbors,
    urge: takeoff.urge(one.boldness, one.meals, neighbors),
    fear: takeoff.fear(one.boldness, air),
    lift: takeoff.lift(one.threads, air),
    weight: takeoff.weight(one.meals),
  }
}

pub fn nearest(world: World, place: Vec2, reach: F32) -> Portrait? {
  found = try world.bodies.min_by(one => ((one.at - place).length() * 100).to_int_clamped())
  if (found.at - place).length() > reach { none } else { Portrait.of(world, found.id) }
}

// A spider that's worth watching: the boldest that's on its way up a stem, if any is.
pub fn promising(world: World) -> Portrait? {
  scores = List.filled_by(world.bodies.size, index => {
    (
      world.bodies[index].activity is :climbing(_),
      world.colony.spiders[index].boldness,
      world.bodies[index].id,
    )
  })

  Portrait.of(world, (try scores.max()).2)
}

pub fn Portrait.is_alive(self) -> Bool { @fate == :alive }

pub fn Portrait.is_willing(self) -> Bool { @urge > @fear }

pub fn Portrait.is_lifted(self) -> Bool { @lift >= @weight }

// A spider that has died keeps its last portrait.
pub fn Portrait.refreshed(self, world: World) -> Portrait {
  if not @is_alive() { return self }
  Portrait.of(world, @body.id) else Portrait { ..self, fate: cause_of_death(world, @body.id) }
}

// A leap or a drowning is kept for longer than any frame, so if one has just happened it's there.
fn cause_of_death(world: World, id: Int) -> Fate {
  if world.leaps.any(fish => fish.prey == id) { return :eaten }
  if world.drownings.any(drowning => drowning.victim == id) { :drowned } else { :dead_in_grass }
}

pub fn Portrait.story(self) -> Literal {
  if @fate == :eaten { return "Taken by a fish" }
  if @fate == :drowned { return "Drowned in the lake" }
  if @fate == :dead_in_grass { return "Died in the grass" }

  match @body.activity {
    :hunting => if @is_willing() { "Hunting, and restless" } else { "Hunting, and content to stay" }
    :approaching(_) => "Looking for a stem"
    :climbing(_) => "Climbing a stem"
    :tiptoeing(_) => if @is_willing() {
      "On tiptoe, waiting for lift"
    } else {
      "Having second thoughts"
    }
    :descending(_) => "Giving up, for now"
    :flying(_) => "Adrift on the air"
    :sailing => "On the lake, sailing for its life"
  }
}
