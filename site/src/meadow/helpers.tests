// What the meadow's tests share.
import shading { Vec2, vec2 }
import ../rules/takeoff { Air }
import ./body { Activity }
import ./dice { Dice }
import ./land
import ./world { World }

// A world with one spider in it, which stands at this depth on the hillside and has had this many
// meals. After six it's still hungry, and has all the silk that it can hold.
pub fn lone_spider(
  boldness: Int,
  x: F32,
  depth: F32 = 0.9,
  meals: Int = 6,
  seed: u32 = 1,
) -> World {
  var world = World { dice: Dice(seed) }
  world.colony.add_founder(boldness, land.patch_at(x))
  world.add_body(land.slope_at(x, depth))
  for _ in 0..meals { world.colony.feed(0) }
  world
}

// Puts the lone spider in the air on three threads.
pub fn set_adrift(edit world: World, at: Vec2, activity: Activity) {
  for _ in 0..3 { world.colony.pay_out(0) }
  expect world.colony.launch(0, Air { breeze: 50, charge: 50 })
  world.bodies[0].at = at
  world.bodies[0].begin(activity)
}

// How far apart two places are, across and up. The way across may be over the world's edge.
pub fn gap_between(from: Vec2, to: Vec2) -> Vec2 {
  across = (to.x - from.x).abs()
  vec2(min(across, land.width - across), (to.y - from.y).abs())
}
