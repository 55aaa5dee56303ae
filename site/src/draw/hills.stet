// The bare hills, under their grass.
import gpu
import graphics { RenderPass }
import shading { Quad, Rgba, Vec2, noise, rgb, smoothstep, vec2 }
import ../meadow/land { Hill }
import ./scene { Scene }

pub fn draw(edit pass: RenderPass, scene: Scene) {
  pass.draw_quads(
    gpu.Buffer.of(land.hills),
    :alpha,
    hill => outline(hill),
    (pixel, hill) => color_at(hill, pixel.position_2d(), scene),
  )
}

fn outline(hill: Hill) -> Quad {
  size = vec2(hill.east - hill.west, hill.height * 1.1)
  Quad.rectangle(vec2(hill.west, 0) + size / 2, size, 0)
}

fn color_at(hill: Hill, at: Vec2, scene: Scene) -> Rgba {
  below_crest = hill.height_at(at.x) - at.y
  turf = rgb(0.015, 0.05, 0.025).mix(rgb(0.04, 0.085, 0.025), noise(at * vec2(0.3, 0.7)))
  shingle = rgb(0.16, 0.13, 0.1) * (0.3 + noise(at * vec2(2, 4))) * smoothstep(-0.3, 0.4, at.y)
  ground = shingle.mix(turf, smoothstep(0.4, 1, at.y - noise(at * 0.6) * 0.5))
  scene.light.shade(ground, 0.2 + smoothstep(8, 0, below_crest) * 0.4)
    .with_alpha(scene.cover(-below_crest))
}
