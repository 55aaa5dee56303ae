// The colors of the day. Everything is lit by these, which makes the parts look like one place.
import shading { Rgb, rgb, smoothstep }

// `ambient` falls on everything, and `direct` comes from the sun or the moon.
pub data Light { zenith: Rgb, mid_sky: Rgb, horizon: Rgb, ambient: Rgb, direct: Rgb }

const noon = Light {
  zenith: rgb(0.025, 0.13, 0.46),
  mid_sky: rgb(0.09, 0.33, 0.75),
  horizon: rgb(0.62, 0.85, 1),
  ambient: rgb(0.6, 0.72, 0.78),
  direct: rgb(1.25, 1.15, 0.85),
}

const golden = Light {
  zenith: rgb(0.025, 0.08, 0.24),
  mid_sky: rgb(0.17, 0.25, 0.46),
  horizon: rgb(1.35, 0.68, 0.28),
  ambient: rgb(0.4, 0.43, 0.52),
  direct: rgb(1.9, 1.05, 0.4),
}

const twilight = Light {
  zenith: rgb(0.012, 0.02, 0.1),
  mid_sky: rgb(0.11, 0.07, 0.24),
  horizon: rgb(0.95, 0.24, 0.17),
  ambient: rgb(0.25, 0.22, 0.42),
  direct: rgb(0.85, 0.3, 0.3),
}

const midnight = Light {
  zenith: rgb(0.002, 0.005, 0.024),
  mid_sky: rgb(0.008, 0.02, 0.07),
  horizon: rgb(0.04, 0.09, 0.19),
  ambient: rgb(0.07, 0.14, 0.42),
  direct: rgb(0.16, 0.27, 0.6),
}

pub fn Light.new(sun_height: F32) -> Light {
  midnight
    .mix(twilight, smoothstep(-0.28, -0.04, sun_height))
    .mix(golden, smoothstep(-0.06, 0.16, sun_height))
    .mix(noon, smoothstep(0.3, 0.85, sun_height))
}

fn Light.mix(self, other: Light, share: F32) -> Light {
  Light {
    zenith: @zenith.mix(other.zenith, share),
    mid_sky: @mid_sky.mix(other.mid_sky, share),
    horizon: @horizon.mix(other.horizon, share),
    ambient: @ambient.mix(other.ambient, share),
    direct: @direct.mix(other.direct, share),
  }
}

// How a surface of this color looks when `exposure` of the direct light reaches it.
pub fn Light.shade(self, color: Rgb, exposure: F32) -> Rgb {
  color * (@ambient + @direct * exposure)
}
