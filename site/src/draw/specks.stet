// Points of light: golden midges over lush grass, and violet sparks wherever the air is charged.
import gpu { Buffer }
import graphics { RenderPass }
import shading { Quad, Rgb, Rgba, Vec2, fract, random, rgb, smoothstep, vec2 }
import ../meadow/land
import ../meadow/pasture { Pasture, most_midges }
import ../meadow/weather { Weather, cloud_altitude, wave }
import ./scene { Scene }

// Each of the pasture's midges has a number, which says which patch it dances over.
pub fn midges(pasture: Pasture) -> List<u32> {
  var numbers = List<u32>()
  for patch, count in pasture.midges {
    for k in 0..count { numbers.push(u32(patch * most_midges + k)) }
  }

  numbers
}

pub fn midge_place(number: u32, time: F32) -> Vec2 {
  x = (F32(number / most_midges) + random(number)) * land.patch_width
  phase = time * (0.4 + random(number +% 1000) * 0.4) + F32(number) * 0.37
  land.slope_at(x, 1) + vec2(wave(phase) * 1.3, 5 + random(number +% 2000) * 5 + wave(phase * 1.7))
}

pub fn draw_midges(edit pass: RenderPass, scene: Scene, pasture: Pasture) {
  pass.draw_quads(
    Buffer.of(midges(pasture)),
    :alpha,
    number => Quad.square(midge_place(number, scene.weather.time), 0.2 + scene.pixel * 1.5),
    (pixel, _) => dot(pixel.uv, rgb(3.5, 2.2, 0.15), 1),
  )
}

// Sparks are everywhere, rising from the ground to the cloud, but only show in charged air.
pub fn scatter_sparks() -> Buffer<u32> { Buffer.of(List.filled_by(1600, k => u32(k * 3))) }

pub fn spark_place(seed: u32, weather: Weather) -> Vec2 {
  risen = fract(random(seed +% 1) + weather.time * (0.05 + random(seed +% 2) * 0.07))
  vec2(random(seed) * land.width + wave(risen * 4) * 0.8, risen * cloud_altitude)
}

pub fn draw_sparks(edit pass: RenderPass, scene: Scene, sparks: Buffer<u32>) {
  pass.draw_quads(
    sparks,
    :add,
    seed => Quad.rectangle(
      spark_place(seed, scene.weather),
      vec2(4, 11) * (0.03 + scene.pixel * 0.8),
      0,
    ),
    (pixel, _) => dot(
      pixel.uv,
      rgb(1.1, 0.6, 2.4),
      smoothstep(0.25, 0.65, scene.weather.charge_at(pixel.position_2d())),
    ),
  )
}

fn dot(uv: Vec2, color: Rgb, strength: F32) -> Rgba {
  color.with_alpha(smoothstep(0.5, 0.05, (uv - 0.5).length()).powi(2) * strength)
}
