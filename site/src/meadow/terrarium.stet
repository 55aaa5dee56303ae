// The world as the page has it. The page can look at all of it, but can only let time pass and move
// the balloon.
import shading { Vec2 }
import ./world { World }

// Many claims hold of a world that's in step, and this one always is.
pub type Terrarium { pub readonly world: World }
  claim @world.is_in_step()

pub fn Terrarium.new() -> Terrarium { Terrarium { world: World.opening() } }

pub fn Terrarium.advance(edit self, seconds: F32) { @world.advance(seconds) }

// `hand` is none while the viewer isn't holding the balloon.
pub fn Terrarium.move_balloon(edit self, hand: Vec2?, is_pressed: Bool, seconds: F32) {
  // It only ever acts on the spiders through the air.
  claim identical(@world, World { ..old @world, balloon: @world.balloon })

  @world.balloon.follow(hand, is_pressed, seconds)
}
