// The thundercloud that charges the air under it, and flickers inside.
import gpu { Buffer }
import graphics { RenderPass }
import shading { Quad, Rgba, Vec2, exp, noise, rgb, saturate, smoothstep, vec2 }
import ../meadow/weather { cloud_altitude }
import ./scene { Scene }
import ./sky

pub fn draw(edit pass: RenderPass, scene: Scene) {
  pass.draw_quads(
    Buffer.of([vec2(scene.weather.cloud_x, cloud_altitude)]),
    :alpha,
    center => Quad.rectangle(center + vec2(0, 10), vec2(130, 50), 0),
    (pixel, center) => color_at(pixel.position_2d() - center, scene),
  )
}

// It's positive inside the cloud, which is heaped on top and flat underneath.
fn density(at: Vec2, time: F32) -> F32 {
  reach = vec2(46, if at.y > 0 { 22 } else { 7 })
  1
    - (at / reach).length()
    + (sky.billows(at * vec2(0.085, 0.12) + vec2(time * 0.05, time * -0.06)) - 0.52) * 0.7
}

fn color_at(at: Vec2, scene: Scene) -> Rgba {
  (light, time) = (scene.light, scene.weather.time)
  here = density(at, time)

  // Wherever it thins toward the sun, it's lit.
  thinning = here - density(at + vec2(scene.weather.sun.x * 2, 2), time)
  sunlit = saturate(0.15 + thinning * 1.9 + at.y * 0.024)
  color = light.mid_sky * 0.28 + light.ambient * 0.07 + light.direct * (sunlit * sunlit * 0.65)

  spark = vec2(noise(vec2(time * 0.3, 1)) * 50 - 25, 1)
  flicker = smoothstep(0.6, 0.95, noise(vec2(time * 1.5, 7))) * exp((at - spark).length() * -0.16)
  (color + rgb(1.2, 0.8, 2.6) * (flicker * saturate(0.5 + thinning * 3))).with_alpha(
    smoothstep(0, 0.24, here) * 0.96
  )
}
