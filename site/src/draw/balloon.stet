// The red balloon, its string, and the violet glow of its charge.
import gpu { Buffer }
import graphics { RenderPass }
import shading {
  Quad, Rgba, Vec2, clamp, direction, exp, noise, rgb, saturate, sin, smoothstep, vec2,
}
import ../meadow/balloon { Balloon }
import ./scene { Scene }
import ./stroke { Stroke }

const aura_radius = 34.0

pub fn draw(edit pass: RenderPass, scene: Scene, balloon: Balloon) {
  // It's drawn even at no size, so that its shaders are ready by the time that the pointer comes.
  only = Buffer.of([balloon])
  radius = min(scene.height() * 0.034, 5) * smoothstep(0, 1, balloon.presence)
  tilt = clamp(balloon.velocity.x * -0.003, -0.5, 0.5) + sin(scene.weather.time * 1.3) * 0.05
  pass.draw_quads(
    only,
    :add,
    one => Quad.square(one.at, aura_radius * one.presence),
    (pixel, one) => aura(pixel.uv * 2 - 1, one.charge, scene.weather.time),
  )
  stroke.draw(edit pass, scene, only, 12, one => string(one, radius, tilt, scene))
  pass.draw_quads(
    only,
    :alpha,
    one => Quad.rectangle(one.at, vec2(3, 3) * radius, tilt),
    (pixel, one) => skin((pixel.uv - 0.5) * 3, radius, one.charge, scene),
  )
}

fn aura(at: Vec2, charge: F32, time: F32) -> Rgba {
  distance = at.length()
  outward = at.normalize_or_zero()
  rays = smoothstep(0.55, 1, noise(outward * 17 + vec2(time * 0.8, noise(at * 7 + time) * 1.2)))
  pulse = 0.65 + 0.35 * sin(distance * 22 - time * 7)
  glow = exp(distance * -6) * 0.9 + rays * pulse * 0.45
  rgb(0.6, 0.35, 1.3).with_alpha(glow * smoothstep(1, 0, distance) * charge)
}

fn string(balloon: Balloon, radius: F32, tilt: F32, scene: Scene) -> Stroke {
  down = vec2(0, -radius).rotate(direction(tilt))
  trailing = vec2(scene.weather.wind_at(balloon.at.x) * 0.15 + tilt * 2.5, -1.6) * radius
  color = scene.light.shade(rgb(0.9, 0.8, 0.7), 0.5)
  Stroke {
    from: balloon.at + down * 1.3,
    bend: balloon.at + down * 2.8,
    to: balloon.at + down * 2.8 + trailing,
    width: radius * 0.04,
    end_width: radius * 0.03,
    color: color.opaque(),
    end_color: color.with_alpha(0.3),
  }
}

// `at` is measured in radii from its middle, with y running up.
fn skin(at: Vec2, radius: F32, charge: F32, scene: Scene) -> Rgba {
  egg = (at * vec2(1 - at.y * 0.12, 0.84)).length()
  knot = max(at.x.abs() + (at.y + 1.14) * 0.6, -1.36 - at.y)
  rubber = rgb(1.5, 0.07, 0.08)
    .mix(rgb(0.3, 0.004, 0.03), saturate((at - vec2(0.25, 0.35)).length() * 0.7))
  highlight = smoothstep(0.26, 0.02, ((at - vec2(0.42, 0.55)) * vec2(1.2, 0.8)).length())
  corona = rgb(0.7, 0.4, 1.6) * (saturate(egg).powi(12) * charge)
  (rubber * (1 - scene.night * 0.5) + corona + highlight * 1.3).with_alpha(
    scene.cover(min(egg - 1, knot) * radius)
  )
}
