// The midges that spiders live on. They hatch where the grass is lush.
import shading { sin, smoothstep }
import ../rules/place { place_of }
import ../rules/spider { Patch, patch_count }
import ./dice { Dice }
import ./land
import ./weather { Weather, angle_at }

pub const most_midges = 10
const island_lushness = 0.8
const patches_per_stretch = 2
const hatchings_per_second = 8.0
const catches_per_midge_second = 0.16

// It runs from 0 to 1. Stretches of the meadow flower and wither in turn, which rewards spiders
// that move on. The lake keeps the islands green all the time, and with no seasons the meadow is
// like them.
pub fn lushness(patch: Patch, weather: Weather) -> F32 {
  match place_of(patch) {
    none => 0
    some(:meadow) => {
      stretch = patch / patches_per_stretch
      season =
        sin(angle_at(weather.time, 0.09 + shading.random(stretch) * 0.04) + F32(stretch) * 2.6)
      smoothstep(-0.55, 0, season) * weather.seasons + island_lushness * (1 - weather.seasons)
    }
    else => island_lushness
  }
}

pub type Pasture { pub readonly midges: List<Int> } where midges.size == patch_count

pub fn Pasture.new() -> Pasture { Pasture { midges: List.filled(patch_count, 0) } }

pub fn Pasture.step(edit self, weather: Weather, seconds: F32, edit dice: Dice) {
  for patch in land.dry_patches {
    hatches = dice.happens(lushness(patch, weather) * hatchings_per_second, seconds)
    if hatches and @midges[patch] < most_midges { @midges[patch] += 1 }
  }
}

// One spider hunts for a moment. Returns whether it caught a midge.
pub fn Pasture.hunt(edit self, patch: Patch, seconds: F32, edit dice: Dice) -> Bool {
  if @midges[patch] == 0 { return false }
  if not dice.happens(F32(@midges[patch]) * catches_per_midge_second, seconds) { return false }
  @midges[patch] -= 1
  true
}
