// The world as the page has it. The page can look at all of it, but can only let time pass, move
// the balloon and change the conditions.
import shading { Vec2 }
import ./climate { Conditions }
import ./weather { Weather }
import ./world { World, step_seconds }

// The page opens on a world that has run just long enough for some spiders to be in the air.
const opening = 14s

// The world only takes whole steps, so that its history doesn't depend on the frames. It runs ahead
// of the viewer by `lead`, which is less than a step. `earlier` is the weather of the step before.
pub type Terrarium { pub readonly world: World, earlier: Weather, lead: Duration = 0s }
  // Many claims hold of a world that's in step, and this one always is.
  claim @world.is_in_step()

pub fn Terrarium.new(conditions: Conditions = climate.ordinary) -> Terrarium {
  var terrarium = Terrarium { world: World.new(1, conditions), earlier: Weather(0) }
  terrarium.advance(opening)
  terrarium
}

pub fn Terrarium.advance(edit self, time: Duration) {
  @lead -= time
  while @lead < 0s {
    @earlier = @world.weather
    @world.advance(step_seconds)
    @lead += world.step_time
  }
}

// A copy of the world at the viewer's moment, between its last two steps, so that motion is smooth.
pub fn Terrarium.seen(self) -> World {
  claim identical(result.colony, @world.colony) and result.bodies.size == @world.bodies.size

  share = F32(@lead.float_seconds()) / step_seconds
  var seen = copy @world
  seen.time -= @lead.float_seconds()
  seen.weather = @world.weather.rewound(@earlier, share, F32(seen.time % weather.cycle_seconds))
  for edit body in seen.bodies { body.rewind(share, step_seconds) }
  for edit fish in seen.leaps { fish.age -= share * step_seconds }
  seen
}

// `hand` is none while the viewer isn't holding the balloon.
pub fn Terrarium.move_balloon(edit self, hand: Vec2?, is_pressed: Bool, seconds: F32) {
  // It only ever acts on the spiders through the air.
  claim identical(@world, World { ..old @world, balloon: @world.balloon })

  @world.balloon.follow(hand, is_pressed, seconds)
}

pub fn Terrarium.conditions(self) -> Conditions { @world.climate.conditions }

pub fn Terrarium.set_conditions(edit self, conditions: Conditions) {
  // No spider is touched, until the next step brings it the new weather.
  claim identical(@world, World { ..old @world, climate: @world.climate })
  claim @conditions() == conditions

  @world.climate.change(conditions, @world.time)
}
