// The lake, which mirrors the sky about the horizon, and the islands about their own waterline.
import graphics { Texture }
import shading { Rgb, Vec2, exp, noise, rgb, smoothstep, vec2 }
import ./scene { Scene }
import ./sky

// `far` is a picture of the sky, and `near` is one of all that stands in front of it.
pub fn color_at(at: Vec2, scene: Scene, far: Texture, near: Texture) -> Rgb {
  place = sky.place_of(at, scene)
  nearness = -place.y
  waves = waves_at(place, scene.weather.time) * scene.weather.wind_strength

  sky_mirror = vec2(at.x, 2 * sky.horizon * scene.height() - at.y)
  sky_color = far.sample(scene.to_picture(sky_mirror) + waves * vec2(0.05, 0.22) * nearness).rgb()
  deep = scene.light.ambient * rgb(0.015, 0.09, 0.13)
  open_water =
    sky_color.mix(deep, 0.25 + smoothstep(0, 0.3, nearness) * 0.4) + glitter(place, waves, scene)
  if at.y > 0 { return open_water }

  wobble = waves * vec2(0.045, 0.05) * (0.015 - at.y / scene.height())
  mirrored = near.sample(scene.to_picture(vec2(at.x, -at.y)) + wobble)
  open_water * (1 - mirrored.a * 0.85) + mirrored.rgb() * rgb(0.36, 0.45, 0.5)
}

// The water's slope. Waves look smaller toward the horizon.
fn waves_at(place: Vec2, time: F32) -> Vec2 {
  on_water = vec2(place.x * 5, 13) / (0.16 - place.y)
  swell = noise(on_water + vec2(time * 0.2, time * 0.7))
  chop = noise(on_water * vec2(2.7, 3.1) - vec2(time * 0.5, time * 0.9))
  vec2(swell - chop, swell + chop - 1)
}

// The path of sparkles under the sun or the moon.
fn glitter(place: Vec2, waves: Vec2, scene: Scene) -> Rgb {
  source = if scene.weather.sun.y > 0 { sky.sun_place(scene) } else { sky.moon_place(scene) }
  across = (place.x - source.x) / (0.02 - place.y * 0.25)
  risen = smoothstep(0.02, 0.08, source.y) * smoothstep(0.75, 0.1, source.y)
  scene.light.direct * (exp(-across * across) * smoothstep(0.2, 0.7, waves.y) * risen * 1.1)
}
