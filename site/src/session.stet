// What the page knows: the world, and how the viewer is looking at it.
import shading { Vec2, vec2 }
import ./camera { Camera }
import ./meadow/world { World }

pub var world = World.opening()
pub var camera = Camera()
pub var is_paused = Window.matches_media("(prefers-reduced-motion: reduce)")

// The pointer's point in the window, which is none while it's off the picture.
var hand: Vec2? = none
var is_pressed = false

// `seconds` have passed since the last frame, and `aspect` is the window's width over its height.
pub fn tick(seconds: F32, aspect: F32) {
  @camera.resize(aspect)
  @world.balloon.follow(@hand.map(point => @camera.to_world(point)), @is_pressed, seconds)
  if not @is_paused { @world.advance(seconds) }
}

// ## The pointer

fn point_of(event: PointerEvent) -> Vec2 {
  vec2(F32(event.x / max(event.width, 1.0)), F32(event.y / max(event.height, 1.0)))
}

pub fn press(event: PointerEvent) { (@hand, @is_pressed) = (point_of(event), true) }

pub fn move(event: PointerEvent) { @hand = point_of(event) }

pub fn lift() { @is_pressed = false }

pub fn leave() { (@hand, @is_pressed) = (none, false) }
