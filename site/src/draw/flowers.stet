// The tall stems, and the heads that open on them while the grass is lush.
import gpu { Buffer }
import graphics { RenderPass }
import shading { Quad, Rgb, Rgba, Vec2, cos, direction, fract, rgb, round, smoothstep, vec2 }
import ../meadow/stems { Stem }
import ./scene { Scene }
import ./stroke { Stroke }
import ./turf { Turf }

pub fn draw(edit pass: RenderPass, scene: Scene, plants: Buffer<Stem>, ground: Buffer<Turf>) {
  stroke.draw(edit pass, scene, plants, 8, stem => stalk(stem, scene))
  pass.draw_quads(
    plants,
    :alpha,
    stem => head_outline(stem, scene),
    (pixel, stem) => head((pixel.uv - 0.5) * 3.2, stem, scene, turf.at(ground.items(), stem.foot)),
  )
}

fn stalk(stem: Stem, scene: Scene) -> Stroke {
  Stroke {
    from: stem.foot,
    bend: stem.knee(),
    to: stem.tip(scene.weather),
    width: 0.24,
    end_width: 0.11,
    color: scene.light.shade(rgb(0.03, 0.07, 0.02), 0.2).opaque(),
    end_color: scene.light.shade(rgb(0.1, 0.14, 0.04), 0.6).opaque(),
  }
}

fn head_outline(stem: Stem, scene: Scene) -> Quad {
  tip = stem.tip(scene.weather)
  up = (tip - stem.knee()).normalize_or_zero()
  Quad { center: tip - up * 0.9, across: up.perpendicular() * 1.6, down: up * 1.6 }
}

// `at` is measured from the middle of the head, with y running up the stem.
fn head(at: Vec2, stem: Stem, scene: Scene, ground: Turf) -> Rgba {
  species = fract(stem.foot.x * 7.3)
  (distance, color) = if species < 0.45 {
    foxtail(at)
  } else if species < 0.7 {
    cow_parsley(at, ground.lushness)
  } else {
    aster(at, ground.lushness)
  }

  scene.light.shade(color, 0.6).with_alpha(scene.cover(distance))
}

// Each kind of head gives the distance to its edge, and its color there.
fn foxtail(at: Vec2) -> (F32, Rgb) {
  grain = fract(at.y * 3.2 - at.x.abs() * 4)
  girth = (1 - ((at.y + 0.3) / 1.2).powi(2)) * (0.16 + grain * 0.17)
  (at.x.abs() - girth, rgb(0.14, 0.09, 0.035).mix(rgb(0.36, 0.26, 0.11), grain))
}

fn cow_parsley(at: Vec2, bloom: F32) -> (F32, Rgb) {
  from_fork = at + vec2(0, 0.65)
  spread = 0.2 + bloom * 0.18
  ray = direction(round(from_fork.x.atan2(from_fork.y) / spread).clamp(-2, 2) * spread)
  way = vec2(ray.y, ray.x)
  stalklet = (from_fork - way * from_fork.dot(way).clamp(0, 1.3)).length() - 0.02
  floret = (from_fork - way * 1.3).length() - 0.08 - bloom * 0.11
  petals = rgb(0.2, 0.12, 0.05).mix(rgb(0.45, 0.5, 0.36), bloom)
  (min(stalklet, floret), if floret < stalklet + 0.05 { petals } else { rgb(0.1, 0.14, 0.04) })
}

fn aster(at: Vec2, bloom: F32) -> (F32, Rgb) {
  face = (at - vec2(0, 0.55)) * vec2(1, 1.5)
  petal = cos(face.y.atan2(face.x) * 5).abs()
  reach = 0.28 + bloom * (0.25 + petal * 0.35)
  eye = smoothstep(0.3, 0.22, face.length())
  (face.length() - reach, rgb(0.24, 0.1, 0.42).mix(rgb(0.36, 0.25, 0.03), eye))
}
