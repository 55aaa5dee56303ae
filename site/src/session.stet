// What the page knows: the world, and how the viewer is looking at it.
import ./camera { Camera }
import ./meadow/world { World }

pub var world = World.opening()
pub var camera = Camera()
pub var is_paused = Window.matches_media("(prefers-reduced-motion: reduce)")

// `seconds` have passed since the last frame, and `aspect` is the window's width over its height.
pub fn tick(seconds: F32, aspect: F32) {
  @camera.resize(aspect)
  if not @is_paused { @world.advance(seconds) }
}
