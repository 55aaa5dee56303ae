// The living meadow. It knows nothing of the page or the GPU, and can only touch a spider's meals,
// silk or boldness by asking the colony.
import shading { Vec2, mix }
import ../rules/colony { Colony, adds_fallen, loses_one }
import ../rules/flights { keeps_outcomes }
import ./body { Body }
import ./climate { Climate, Conditions }
import ./dice { Dice }
import ./land
import ./leap { Leap }
import ./life
import ./pasture { Pasture }
import ./weather { PointCharge, Weather, no_balloon }

// Chances are worked out once a step, so a step has to be short.
pub const step_time = 100ms
pub const step_seconds = F32(step_time.float_seconds())
const founders_per_patch = 12
const silk_lasts_seconds = 17.0

pub const last_number = 9999

// A world's number is the seed of all its chances.
pub type WorldNumber = Int where 1 <= it <= last_number

// It's remembered for as long as a leap is, so that a spider's card can tell the two apart.
pub data Drowning { victim: Int, age: F32 = 0 }

// Each of the colony's spiders has the body at the same index. `time` is in seconds.
pub data World {
  dice: Dice,
  colony: Colony = Colony(),
  bodies: List<Body> = [],
  pasture: Pasture = Pasture(),
  climate: Climate = Climate(climate.ordinary),
  weather: Weather = Weather(0),
  leaps: List<Leap> = [],
  drownings: List<Drowning> = [],
  time: F64 = 0.0,
  last_id: Int = 0,
}

// Each body is where the rules have its spider: on the same patch, or adrift if it has launched.
pub spec fn World.is_in_step(self) -> Bool {
  @bodies.size == @colony.spiders.size
    and every index, one in @bodies { one.patch() == @colony.spiders[index].patch }
}

// Every place starts with the same mix of spiders, so any difference later on has evolved.
pub fn World.new(seed: u32, conditions: Conditions = climate.ordinary) -> World {
  claim result.is_in_step() and result.climate.conditions == conditions

  var world = World { dice: Dice(seed), climate: Climate(conditions) }
  world.weather = world.weather_now(no_balloon)
  for patch in land.dry_patches {
    for _ in 0..founders_per_patch {
      index = world.bodies.size
      boldness = world.dice.roll(40, 85)
      at = land.slope_at(
        land.x_in(patch, world.dice.between(0.1, 0.9)),
        world.dice.between(0.15, 1),
      )
      world.colony.add_founder(boldness, land.patch_at(at.x))
      world.add_body(at)
      world.bodies[index].age = world.dice.between(0, 25)
      for _ in 0..world.dice.roll(3, 9) { world.colony.feed(index) }
    }
  }

  world
}

// The world keeps no balloon. It feels the one that it's given, for just this long.
pub fn World.advance(edit self, seconds: F32, balloon: PointCharge = no_balloon) {
  claim if old @is_in_step() { @is_in_step() }
  claim keeps_outcomes(old @colony.flights, @colony.flights)
  claim identical(@climate, old @climate)
  claim before World.step(_, _, felt) { identical(felt, balloon) }

  steps = (seconds / step_seconds).ceil().to_int_clamped()
  for _ in 0..steps { @step(seconds / F32(steps), balloon) }
}

fn World.step(edit self, seconds: F32, balloon: PointCharge) {
  claim if old @is_in_step() { @is_in_step() }
  claim keeps_outcomes(old @colony.flights, @colony.flights)
  claim identical(@climate, old @climate)

  // The spiders feel the weather of this moment, under this balloon and these conditions, which is
  // the one that's drawn.
  spec moment = old @time + F64(seconds)
  claim before life.live(now, _, _) {
    identical(
      now.weather,
      Weather(
        F32(moment % weather.cycle_seconds),
        balloon,
        old @climate.wind_strength_at(moment),
        old @climate.seasons_at(moment),
      ),
    )
  }

  @time += seconds
  @weather = @weather_now(balloon)
  @pasture.step(@weather, seconds, edit @dice)

  for edit fish in @leaps { fish.age += seconds }
  @leaps.retain(fish => fish.age < leap.lasts_seconds)
  for edit drowning in @drownings { drowning.age += seconds }
  @drownings.retain(drowning => drowning.age < leap.lasts_seconds)

  // Going backward means that a death, which moves the last spider, never skips one.
  for index in reverse 0..@bodies.size { life.live(edit self, index, seconds) }

  for patch in 0..@colony.fallen.size {
    worn = @dice.times(F32(@colony.fallen[patch]) / silk_lasts_seconds, seconds)
    for _ in 0..worn { @colony.weather(patch) }
  }
}

fn World.weather_now(self, balloon: PointCharge) -> Weather {
  Weather(
    F32(@time % weather.cycle_seconds),
    balloon,
    @climate.wind_strength_at(@time),
    @climate.seasons_at(@time),
  )
}

// Gives a body to the spider that the colony has just gained.
pub fn World.add_body(edit self, at: Vec2) {
  @last_id += 1
  lifespan = @dice.between(35, 55)
  @bodies.push(Body { id: @last_id, at, last_at: at, goal: at, lifespan })
}

// The spider dies, and the last one takes its index, in the colony and among the bodies alike.
pub fn World.remove(edit self, index: Size) {
  require index < @bodies.size and index < @colony.spiders.size

  spec lengths = old (@colony.spiders[index].silk + @colony.spiders[index].threads)

  // All of its silk falls where it dies.
  claim adds_fallen(
    old @colony.fallen,
    @colony.fallen,
    land.patch_at(old @bodies[index].at.x),
    lengths,
  )
  claim loses_one(old @bodies, @bodies, index)
  claim loses_one(old @colony.spiders, @colony.spiders, index)

  dead = @bodies.swap_remove(index)
  @colony.remove(index, land.patch_at(dead.at.x))
}
