// Leaping fish, and the rings that they leave on the lake.
import gpu { Buffer }
import graphics { RenderPass }
import shading { Quad, Rgba, Vec2, rgb, sign, sin, smoothstep, vec2 }
import ../meadow/leap { Leap, airborne_seconds, lasts_seconds }
import ./scene { Scene }

const half_length = 1.9

pub fn draw(edit pass: RenderPass, scene: Scene, leaps: Buffer<Leap>) {
  pass.draw_quads(
    leaps,
    :alpha,
    one => Quad.rectangle(vec2(one.x, 0), vec2(28, 4), 0),
    (pixel, one) => {
      at = pixel.position_2d() - vec2(one.x, 0)
      both = rings(at, one.age) + rings(at - vec2(one.span, 0), one.age - airborne_seconds)
      scene.silk_color().with_alpha(both * 0.3)
    },
  )
  pass.draw_quads(
    leaps,
    :alpha,
    one => outline(one),
    (pixel, _) => {
      if pixel.position_2d().y < 0 { none } else { scales(pixel.uv * 2 - 1, scene) }
    },
  )
}

fn rings(at: Vec2, age: F32) -> F32 {
  behind_front = age * 3.4 - (at * vec2(1, 5)).length()
  crests = smoothstep(0.2, 1, sin(behind_front * 3.5))
  crests * smoothstep(0, 0.3, behind_front) * smoothstep(lasts_seconds - airborne_seconds, 0, age)
}

// Its back stays on top whichever way it leaps.
fn outline(fish: Leap) -> Quad {
  center = fish.place_at(fish.age)
  forward = (fish.place_at(fish.age + 0.02) - center).normalize_or_zero() * half_length
  Quad { center, across: forward, down: forward.perpendicular() * sign(fish.span) }
}

// `at` runs from -1 to 1, with x toward the nose and y toward the back.
fn scales(at: Vec2, scene: Scene) -> Rgba {
  above_spine = at.y + at.x * at.x * 0.2
  girth = max(0.26 - (at.x - 0.15).powi(2) * 0.38, (-0.52 - at.x) * 0.65)
  eye = smoothstep(0.06, 0.035, (at - vec2(0.68, -0.05)).length())
  color =
    rgb(0.5, 0.55, 0.6).mix(rgb(0.01, 0.04, 0.05), max(smoothstep(-0.22, 0.03, above_spine), eye))
  scene.light.shade(color, 0.4)
    .with_alpha(scene.cover(max(above_spine.abs() - girth, -0.95 - at.x) * half_length))
}
