// The state of the ground, patch by patch, as the shaders read it.
import gpu { Buffer }
import shading { Vec2, fract, noise, vec2 }
import ../meadow/land
import ../meadow/pasture
import ../meadow/world { World }
import ../rules/place { place_of }
import ../rules/spider { patch_count }

// It takes this many lengths of silk to turn a patch wholly silver.
const silver_lengths = 200.0

// Both run from 0 to 1.
pub data Turf { lushness: F32, silver: F32 }
pub Turf is vector

pub fn survey(world: World) -> Buffer<Turf> {
  Buffer.of(List.filled_by(patch_count, patch => Turf {
    lushness: if place_of(patch) is none { 1 } else { pasture.lushness(patch, world.weather) },
    silver: min(F32(world.colony.fallen[patch]) / silver_lengths, 1),
  }))
}

// Neighboring patches are blended along a ragged line, so that the hills don't look striped.
pub fn at(patches: [Turf], place: Vec2) -> Turf {
  x = place.x + (noise(place * vec2(0.12, 0.2)) - 0.5) * 8 - land.patch_width / 2
  (west, east) = (patches[land.patch_at(x)], patches[land.patch_at(x + land.patch_width)])
  west + (east - west) * fract(x / land.patch_width)
}
