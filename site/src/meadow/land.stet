// The shape of the land: a meadow on both sides of a lake that has three islands in it. In the
// world's units x runs east, and y runs up from the water. The east edge joins the west one.
import shading { Vec2, modulo, sin, vec2 }
import ../rules/place { Place, place_of }
import ../rules/spider { Patch, patch_count }

pub const width: F32 = 240
pub const patch_width: F32 = width / F32(patch_count)

pub data Hill { place: Place, west: F32, east: F32, height: F32 }

// These go from far to near, and every shore is on the edge of a patch.
pub const hills: [Hill; _] = [
  Hill { place: :meadow, west: -45, east: 65, height: 46 },
  Hill { place: :meadow, west: 210, east: 285, height: 36 },
  Hill { place: :meadow, west: 15, east: 90, height: 25 },
  Hill { place: :holm, west: 110, east: 135, height: 8 },
  Hill { place: :tussock, west: 150, east: 165, height: 5.5 },
  Hill { place: :pebble, west: 180, east: 190, height: 3.8 },
]

pub const islands: List<Hill> = hills.filter(hill => hill.place != :meadow)

// It's negative beyond the hill's shores.
pub fn Hill.height_at(self, x: F32) -> F32 {
  across = (x - @west) / (@east - @west)
  dome = 4 * across * (1 - across)
  @height * dome * (0.7 + 0.3 * dome.abs() + 0.025 * sin(x * 0.23 + @height))
}

// The height of the skyline, which is 0 over the lake.
pub fn height_at(x: F32) -> F32 {
  var highest: F32 = 0
  for hill in hills { highest = max(highest, hill.height_at(x)) }
  highest
}

// A point on a hillside, where `depth` runs from 0 at the water's edge to 1 at the skyline.
pub fn slope_at(x: F32, depth: F32) -> Vec2 { vec2(x, height_at(x) * depth) }

pub fn wrap(x: F32) -> F32 { modulo(x, width) }

pub fn patch_at(x: F32) -> Patch { (x / patch_width).to_int_clamped(0, patch_count - 1) }

// `across` runs from 0 at the patch's west edge to 1 at its east.
pub fn x_in(patch: Patch, across: F32) -> F32 { (F32(patch) + across) * patch_width }

pub const dry_patches: List<Patch> =
  List.filled_by(patch_count, patch => Patch(patch)).filter(patch => place_of(patch) is not none)

pub fn is_dry(x: F32) -> Bool { place_of(patch_at(x)) is not none }
