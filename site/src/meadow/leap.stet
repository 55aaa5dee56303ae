// A fish's leap, as it takes a spider from the surface.
import shading { Vec2, vec2 }

pub const airborne_seconds: F32 = 0.9

// The ripples outlast the fish.
pub const lasts_seconds: F32 = 2.8

// `prey` is the spider's id. `span` is how far to the east it comes down, and may be negative.
pub data Leap { prey: Int, x: F32, span: F32, age: F32 = 0 }

pub fn Leap.place_at(self, age: F32) -> Vec2 {
  along = age / airborne_seconds
  vec2(@x + @span * along, along * (1 - along) * (10 + @span.abs() * 2) - 0.8)
}
