// The unseen twin of the world, which grows under ordinary conditions and with no balloon.
import ./climate
import ./history { History }
import ./world { World, WorldNumber, step_seconds }

// All that it can be told is to take a step.
pub type Control {
  pub readonly number: WorldNumber,
  pub readonly world: World,
  pub readonly history: History,
}
  // It depends on nothing but its number and its age.
  claim @history.steps >= 0
    and identical(left_alone(@number, @history.steps), some((@world, @history)))

// A world and its history, after this many steps that nobody interfered with. These three are only
// for the claim, and their results are optional so that a proof can take a panic as none.
spec fn left_alone(number: WorldNumber, steps: Int) -> (World, History)? {
  if steps <= 0 { return founded(number) }
  (world, history) = try left_alone(number, steps - 1)
  stepped(world, history)
}

fn founded(number: WorldNumber) -> (World, History)? {
  world = World.new(u32(number), climate.ordinary)
  history = History(world.colony)
  (world, history)
}

fn stepped(take world: World, take history: History) -> (World, History)? {
  world.advance(step_seconds)
  history.note_step(world.colony)
  (world, history)
}

pub fn Control.new(number: WorldNumber) -> Control {
  claim result.number == number and result.history.steps == 0

  world = World.new(u32(number))
  Control { number, history: History(world.colony), world }
}

pub fn Control.step(edit self) {
  @world.advance(step_seconds)
  @history.note_step(@world.colony)
}
