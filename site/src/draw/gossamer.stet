// Where fallen silk is thick, its strands merge into one silver sheet over the grass.
import gpu { Buffer }
import graphics { RenderPass }
import shading { Quad, Rgba, Vec2, mix, noise, rgb, saturate, sin, smoothstep, vec2 }
import ../meadow/land
import ./scene { Scene }
import ./turf { Turf }

const highest = 50.0
const grass_height = 2.2

pub fn draw(edit pass: RenderPass, scene: Scene, ground: Buffer<Turf>) {
  pass.draw_quads(
    Buffer.of([vec2(land.width, highest)]),
    :alpha,
    size => Quad.rectangle(size / 2, size, 0),
    (pixel, _) => color_at(pixel.position_2d(), scene, ground.items()),
  )
}

fn color_at(at: Vec2, scene: Scene, ground: [Turf]) -> Rgba? {
  skyline = land.height_at(at.x)
  top = skyline + saturate(skyline) * grass_height
  if at.y >= top { return none }
  thickness = smoothstep(0.1, 0.75, turf.at(ground, at).silver)
  if thickness == 0 { return none }

  // It lies in swathes that follow the hill, with a fine grain that shows from close up.
  along = vec2(at.x, at.y - skyline * 0.35 + noise(at * 0.25) * 1.2)
  swathes = smoothstep(0.2, 0.9, noise(along * vec2(0.09, 0.45)))
  fibers = noise(along * vec2(0.2, 2.4)) * 0.5 + noise(along * vec2(0.3, 8)) * 0.5
  grain = mix(0.55, fibers, smoothstep(0.3, 0.04, scene.pixel))
  gleam = glint(at, scene.weather.time + swathes * 0.8)
  cover = (0.1 + swathes * (0.3 + gleam * 0.2)) * (0.25 + grain * grain * 2.2)

  // It thins toward the skyline and the water, which leaves most of a low island green.
  edges = smoothstep(top, top - 3, at.y) * smoothstep(-1, 9, at.y)
  silver = scene.silk_color() * rgb(0.9, 0.92, 0.95) * (1 + gleam * 0.6)
  silver.with_alpha(saturate(thickness * cover * edges))
}

// Waves of light run across the hillsides.
pub fn glint(at: Vec2, time: F32) -> F32 {
  saturate(sin(time * 0.8 - at.x * 0.15 - at.y * 0.1)).powi(6)
}
