// The unseen twin of the world, which grows under ordinary conditions and with no balloon.
import ./climate
import ./history { History }
import ./world { World, WorldNumber, step_seconds }

// All that it can be told is to take a step.
pub type Control {
  pub readonly number: WorldNumber,
  pub readonly world: World,
  pub readonly history: History,
}
  // It depends on nothing but its number and its age.
  claim @history.steps >= 0 and identical((@world, @history), left_alone(@number, @history.steps))

spec fn left_alone(number: WorldNumber, steps: Int) -> (World, History) {
  if steps <= 0 {
    founders = World.new(u32(number), climate.ordinary)
    return (founders, History(founders.colony))
  }

  var (world, history) = left_alone(number, steps - 1)
  world.advance(step_seconds)
  history.note_step(world.colony)
  (world, history)
}

pub fn Control.new(number: WorldNumber) -> Control {
  world = World.new(u32(number))
  Control { number, history: History(world.colony), world }
}

pub fn Control.step(edit self) {
  @world.advance(step_seconds)
  @history.note_step(@world.colony)
}
