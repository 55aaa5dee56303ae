// What every shader needs to know about the frame that's being drawn.
import shading { Camera2d, Rgb, Vec2, rgb, smoothstep, vec2 }
import ../camera { Camera }
import ../meadow/weather { Weather }
import ./light { Light }

// The camera's height is negative, since the world's y runs up. `pixel` is the size of one, in the
// world's units, and `night` runs from 0 to 1.
pub data Scene { camera: Camera2d, pixel: F32, weather: Weather, light: Light, night: F32 }

pub fn Scene.new(camera: Camera, weather: Weather, pixels_high: Int) -> Scene {
  Scene {
    camera: Camera2d { top_left: camera.to_world(Vec2.zero()), size: camera.size() * vec2(1, -1) },
    pixel: camera.size().y / F32(pixels_high),
    weather,
    light: Light.new(weather.sun.y),
    night: smoothstep(0, -0.25, weather.sun.y),
  }
}

pub fn Scene.height(self) -> F32 { -@camera.size.y }

// Where a place in the world is in the picture, from (0, 0) at its top left to (1, 1).
pub fn Scene.to_picture(self, at: Vec2) -> Vec2 { (at - @camera.top_left) / @camera.size }

// How much of a pixel is covered by a shape whose edge is this far from it. Inside is negative.
pub fn Scene.cover(self, distance: F32) -> F32 { smoothstep(@pixel * 0.7, @pixel * -0.7, distance) }

// Silk shines by moonlight almost as it does by day.
pub fn Scene.silk_color(self) -> Rgb {
  rgb(0.36, 0.62, 1) + @light.direct * 0.4 + @light.ambient * 0.6
}
