// The wind, the air's charge and the time of day. They're formulas of the time, the balloon and the
// conditions, so the spiders on the CPU and the grass on the GPU feel the very same gusts.
import math { tau }
import shading { Vec2, direction, fract, mix, smoothstep, vec2 }
import ../rules/takeoff { Air }
import ./land

pub const day_seconds = 120.0
pub const cloud_altitude: F32 = 88
const cloud_seconds = 75.0
const balloon_reach = 30.0

// The time starts over after this long, before an F32 gets too coarse to hold it.
pub const cycle_seconds = 100.0 * day_seconds

// All that the air can feel of the balloon: where it is, and its charge, from 0 to 1.
pub data PointCharge { at: Vec2 = Vec2.zero(), charge: F32 = 0 }

pub const no_balloon = PointCharge {}

// `sun` is where the sun is on its round, with a y of 0 at the horizon and 1 at noon. `wind` is the
// prevailing one, which is positive toward the east. `wind_strength` and `seasons` are both 1 under
// ordinary conditions, and 0 when there's none.
pub data Weather {
  time: F32,
  sun: Vec2,
  wind: F32,
  gust_drift: F32,
  cloud_x: F32,
  balloon: PointCharge,
  wind_strength: F32,
  seasons: F32,
}

// The world begins just before dawn, and its nights are short. The wind turns about once a minute,
// and a thundercloud crosses the sky now and then.
pub fn Weather.new(
  time: F32,
  balloon: PointCharge = no_balloon,
  wind_strength: F32 = 1,
  seasons: F32 = 1,
) -> Weather {
  round = direction(fract(time / day_seconds) * tau - 0.93)
  sun = vec2(round.x, (round.y + 0.4) / 1.4)
  veer = direction(angle_at(time, 0.055) + 0.3)
  Weather {
    time,
    sun,
    wind: (veer.y * 2.5).tanh() * (0.85 + 0.25 * sun.y) * wind_strength,
    gust_drift: veer.x * 230,
    cloud_x: fract(time / cloud_seconds + 0.1) * land.width * 2 - land.width / 2,
    balloon,
    wind_strength,
    seasons,
  }
}

// The weather at `time`, which is `share` of the way back to an earlier step's.
pub fn Weather.rewound(self, earlier: Weather, share: F32, time: F32) -> Weather {
  Weather(
    time,
    PointCharge {
      at: @balloon.at.mix(earlier.balloon.at, share),
      charge: mix(@balloon.charge, earlier.balloon.charge, share),
    },
    mix(@wind_strength, earlier.wind_strength, share),
    mix(@seasons, earlier.seasons, share),
  )
}

// An angle that grows by about `rate` a second. It makes a whole number of turns in a cycle, so
// that what it moves doesn't jump when the time starts over.
pub fn angle_at(time: F32, rate: F32) -> F32 {
  turns = (rate * F32(cycle_seconds) / tau).round()
  time / F32(cycle_seconds) * turns * tau
}

// It's much like a sine with a period of 1, and far cheaper in a browser.
pub fn wave(phase: F32) -> F32 {
  ramp = fract(phase) * 2 - 1
  4 * ramp * (ramp.abs() - 1)
}

// The wind's speed toward the east, with the gusts that roll along it.
pub fn Weather.wind_at(self, x: F32) -> F32 {
  along = x + @gust_drift
  gust = 0.5 + wave(along / 120 + @time * 0.02) * 0.27 + wave(along / 48 - @time * 0.05) * 0.18
  @wind * (1.5 + gust * gust * 7)
}

// How much of the air's charge here comes from the balloon.
pub fn Weather.balloon_field(self, at: Vec2) -> F32 {
  spread = (at - @balloon.at).length_squared() / (balloon_reach * balloon_reach)
  @balloon.charge * 1.3 / (1 + spread * spread)
}

// A charge of 1 is as much as a spider can feel.
pub fn Weather.charge_at(self, at: Vec2) -> F32 {
  fair_weather = 0.08 + 0.05 * smoothstep(0, 60, at.y)
  from_cloud = 0.42 * smoothstep(42, 0, (at.x - @cloud_x).abs())
  fair_weather + from_cloud + @balloon_field(at)
}

pub fn Weather.air_at(self, at: Vec2) -> Air {
  Air {
    breeze: (@wind_at(at.x).abs() * 7).to_int_clamped(0, 100),
    charge: (@charge_at(at) * 100).to_int_clamped(0, 100),
  }
}

// How the balloon tugs at something light, such as a thread or a blade of grass.
pub fn Weather.pull_at(self, at: Vec2) -> Vec2 {
  toward = @balloon.at - at
  toward / (toward.length() + 3) * @balloon_field(at)
}
