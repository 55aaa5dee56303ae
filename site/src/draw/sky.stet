// The sky and the far shore. They're so distant that zooming doesn't enlarge them, so a place in
// the sky is measured in window heights, from the middle of the horizon.
import shading { Rgb, Vec2, exp, floor, fract, noise, random, rgb, sin, smoothstep, vec2 }
import ../meadow/land
import ./scene { Scene }

// How far the horizon is above the islands' waterline, in window heights.
pub const horizon: F32 = 0.085

pub fn place_of(at: Vec2, scene: Scene) -> Vec2 {
  middle = scene.camera.top_left.x + scene.camera.size.x / 2
  parallax = (middle - land.width / 2) * 0.001
  vec2(at.x - middle, at.y) / scene.height() + vec2(parallax, -horizon)
}

// The sun's arc is narrower in a narrow window, and is flattened so that it passes under the title.
pub fn sun_place(scene: Scene) -> Vec2 {
  round = scene.weather.sun
  round * vec2(scene.camera.size.x / scene.height() * 0.19, 0.62 - round.y * 0.15)
}

pub fn moon_place(scene: Scene) -> Vec2 { sun_place(scene) * vec2(-0.8, -1.6) }

// Noise with detail at several sizes, from 0 to 1.
pub fn billows(at: Vec2) -> F32 {
  turned = at.rotate(vec2(0.8, 0.6))
  noise(at) * 0.52
    + noise(turned * 2.1 + 7) * 0.27
    + noise(at * 4.3 + 3) * 0.14
    + noise(turned * 9.1) * 0.07
}

pub fn color_at(at: Vec2, scene: Scene) -> Rgb {
  place = place_of(at, scene)
  clear = air(place, scene) + sun(place, scene) + moon(place, scene) + stars(place, scene)
  behind_far_shore(behind_clouds(clear, place, scene), place, scene)
}

fn air(place: Vec2, scene: Scene) -> Rgb {
  light = scene.light
  from_sun = (place - sun_place(scene)).length()
  upper = light.mid_sky.mix(light.zenith, smoothstep(0.08, 0.7, place.y))
  low_glow = exp(max(place.y, 0) * -(7.5 + from_sun * 5))
  upper.mix(light.horizon, low_glow) + light.direct * (exp(from_sun * -9) * 0.4 * (1 - scene.night))
}

fn sun(place: Vec2, scene: Scene) -> Rgb {
  distance = (place - sun_place(scene)).length()
  scene.light.direct * (smoothstep(0.024, 0.02, distance) * 6 + exp(distance * -38) * 1.2)
}

fn moon(place: Vec2, scene: Scene) -> Rgb {
  offset = place - moon_place(scene)
  face = smoothstep(0.026, 0.024, offset.length()) * (0.8 + noise(offset * 80 + 5) * 1.3)
  rgb(0.8, 0.9, 1.1) * ((face + exp(offset.length() * -15) * 0.16) * scene.night)
}

// The sky is cut into squares, and some of them have a star somewhere inside.
fn stars(place: Vec2, scene: Scene) -> Rgb {
  grid = place * 46
  square = grid.map(floor)
  seed = (square.x * 3 + square.y * 1201).to_int_clamped()
  offset = grid - square - vec2(random(seed), random(seed +% 1)) * 0.7 - 0.15
  brightness =
    random(seed +% 2).powi(9) * (1.2 + 0.4 * sin(scene.weather.time * 2 + square.x * square.y))
  rgb(0.9, 0.95, 1.2) * (smoothstep(0.09, 0.01, offset.length()) * brightness * scene.night)
}

fn behind_clouds(clear: Rgb, place: Vec2, scene: Scene) -> Rgb {
  // The clouds lie on a ceiling, so they crowd together toward the horizon.
  overhead = vec2(place.x * 1.1, 1.9) / (max(place.y, 0) + 0.2) + vec2(scene.weather.time * 0.02, 0)
  thickness = smoothstep(0.52, 0.82, billows(overhead)) * smoothstep(0.02, 0.14, place.y)
  sunlit = exp((place - sun_place(scene)).length() * -2.2)
  color =
    scene.light.mid_sky * 0.6 + scene.light.horizon * 0.35 + scene.light.direct * (sunlit * 0.5)
  clear.mix(color, thickness * 0.7)
}

fn behind_far_shore(sky: Rgb, place: Vec2, scene: Scene) -> Rgb {
  if place.y > 0.1 { return sky }
  haze = air(vec2(place.x, 0.03), scene)
  shadow = scene.light.mid_sky * rgb(0.5, 0.5, 0.55)
  mountains = billows(vec2(place.x * 3.2, 4)) * 0.1 - 0.008
  woods = noise(vec2(place.x * 4, 9)) * 0.024 + billows(vec2(place.x * 70, 2)) * 0.007 - 0.004
  sky
    .mix(haze.mix(shadow, 0.4 + place.y * 3), scene.cover((place.y - mountains) * scene.height()))
    .mix(haze.mix(shadow * 0.7, 0.84), scene.cover((place.y - woods) * scene.height()))
}
