// The tall stems that spiders climb.
import shading { Vec2, random, sin, vec2 }
import ../rules/spider { patch_count }
import ./land
import ./weather { PointCharge, Weather, angle_at }

pub data Stem { foot: Vec2, length: F32, lean: F32 }

// They go from far to near, and a higher hillside has room for more of them.
pub const all: List<Stem> = plant()

fn plant() -> List<Stem> {
  var planted = List<Stem>()
  for patch in land.dry_patches {
    count = (3 + land.height_at(land.x_in(patch, 0.5)) / 7).to_int_clamped()
    for k in 0..count {
      seed = planted.size * 4
      x = land.x_in(patch, (F32(k) + 0.2 + random(seed) * 0.6) / F32(count))

      // Every third one stands on the skyline, where its climbers show against the sky.
      depth: F32 = if k % 3 == 1 { 0.98 } else { 0.15 + random(seed + 1) * 0.8 }
      length = 5 + random(seed + 2) * 4 + depth * depth * 4
      planted.push(Stem {
        foot: land.slope_at(x, depth),
        length,
        lean: (random(seed + 3) - 0.5) * 0.5,
      })
    }
  }

  planted.sorted_by(stem => (stem.foot.y * -100).to_int_clamped())
}

type StemsByPatch = List<List<Stem>>
  where every patch, stems in it {
    every stem in stems { land.patch_at(stem.foot.x) == patch }
  }

const by_patch: StemsByPatch =
  List.filled_by(patch_count, patch => all.filter(stem => land.patch_at(stem.foot.x) == patch))

// The nearest stem on the same patch. Only open water has none.
pub fn nearest(at: Vec2) -> Stem? {
  claim if result is some(stem) { land.patch_at(stem.foot.x) == land.patch_at(at.x) }

  by_patch[land.patch_at(at.x)].min_by(stem => ((stem.foot - at).length() * 100).to_int_clamped())
}

expect land.dry_patches.all(patch => not by_patch[patch].is_empty())

// A stem is a curve that sets out toward this point, and then bends over to its tip.
pub fn Stem.knee(self) -> Vec2 { @foot + vec2(@lean * 0.2, 0.55) * @length }

pub fn Stem.tip(self, weather: Weather) -> Vec2 {
  nod = sin(angle_at(weather.time, 2.1) - @foot.x * 0.35 + @lean * 9)
  sway = weather.wind_at(@foot.x) * (0.13 + nod * 0.03) + nod * 0.04 * weather.wind_strength
  bent = vec2(@lean * 1.6 + sway, 1) + weather.pull_at(@knee()) * 0.7
  @knee() + bent.normalize_or_zero() * (@length * 0.45)
}

// `along` runs from 0 at the foot to 1 at the tip.
pub fn Stem.point_at(self, along: F32, weather: Weather) -> Vec2 {
  @foot.mix(@knee(), along).mix(@knee().mix(@tip(weather), along), along)
}

// The launch rule's proof takes `tip` on trust, so these are worked out by hand.
test "a stem stands straight in a calm, and bends with the wind and toward the balloon" {
  stem = Stem { foot: vec2(0, 10), length: 10, lean: 0 }
  calm = Weather { ..Weather(0), wind: 0, gust_drift: 0 }
  balloon = PointCharge { at: vec2(-30, 15.5), charge: 1 }
  (weather, tip) = each(
    (calm, vec2(0, 20)),
    (Weather { ..calm, wind: 1 }, vec2(1.751, 19.645)),
    (Weather { ..calm, balloon }, vec2(-1.72, 19.658)),
  )
  expect (stem.tip(weather) - tip).length() < 0.01
  expect stem.point_at(0, weather) == stem.foot
  expect (stem.point_at(1, weather) - tip).length() < 0.01
}
