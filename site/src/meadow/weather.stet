// The wind, the air's charge and the time of day. They're formulas of the time and the balloon, so
// the spiders on the CPU and the grass on the GPU feel the very same gusts.
import math { tau }
import shading { Vec2, direction, exp, fract, noise, sin, smoothstep, vec2 }
import ../rules/takeoff { Air }
import ./land

pub const day_seconds = 120.0
pub const cloud_altitude: F32 = 78
const cloud_seconds = 75.0
const balloon_reach = 30.0

// The balloon's `charge` runs from 0 to 1.
pub data Weather { time: F32, balloon_at: Vec2 = Vec2.zero(), balloon_charge: F32 = 0 }

// Where the sun is on its round. Its y is 0 at the horizon and 1 at noon. The nights are short, and
// the world begins just before dawn.
pub fn Weather.sun(self) -> Vec2 {
  round = direction(fract(@time / day_seconds) * tau - 0.93)
  vec2(round.x, (round.y + 0.4) / 1.4)
}

// The wind's speed toward the east. It turns about once a minute, and gusts roll through it.
pub fn Weather.wind_at(self, x: F32) -> F32 {
  turn = @time * 0.055 + 0.3
  gust = noise(vec2(x * 0.03 + turn.cos() * 7, @time * 0.16))
  (sin(turn) * 2.5).tanh() * (1.5 + gust * gust * 7) * (0.85 + 0.25 * @sun().y)
}

// A thundercloud crosses the sky now and then.
pub fn Weather.cloud_x(self) -> F32 {
  fract(@time / cloud_seconds + 0.1) * land.width * 2 - land.width / 2
}

// How much of the air's charge here comes from the balloon.
pub fn Weather.balloon_field(self, at: Vec2) -> F32 {
  spread = (at - @balloon_at).length_squared() / (balloon_reach * balloon_reach)
  @balloon_charge * 1.3 / (1 + spread * spread)
}

// A charge of 1 is as much as a spider can feel.
pub fn Weather.charge_at(self, at: Vec2) -> F32 {
  fair_weather = 0.08 + 0.05 * smoothstep(0, 60, at.y)
  from_cloud = (at.x - @cloud_x()) / 24
  fair_weather + 0.42 * exp(-from_cloud * from_cloud) + @balloon_field(at)
}

pub fn Weather.air_at(self, at: Vec2) -> Air {
  Air {
    breeze: (@wind_at(at.x).abs() * 7).to_int_clamped(0, 100),
    charge: (@charge_at(at) * 100).to_int_clamped(0, 100),
  }
}

// How the balloon tugs at something light, such as a thread or a blade of grass.
pub fn Weather.pull_at(self, at: Vec2) -> Vec2 {
  toward = @balloon_at - at
  toward / (toward.length() + 3) * @balloon_field(at)
}
