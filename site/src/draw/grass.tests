import ../camera { Camera }
import ../meadow/weather { Weather }
import ../meadow/world { World }
import ./turf

// The color at the tip of a blade that grows in the middle of the holm, at noon.
fn tip_color(world: World) -> shading.Rgba {
  blade = Blade { root: vec2(122.5, 4), length: 2, lean: 0, exposure: 0.5, tint: 0.5 }
  scene = Scene(Camera(), Weather(48), 800)
  blade.shape(scene, turf.at(turf.survey(world).items(), blade.root)).end_color
}

// Forty spiders die on each of these patches, with five lengths each.
fn strewn(patches: [Int]) -> World {
  var world = World.new(1)
  for patch in patches {
    for _ in 0..40 {
      world.colony.add_founder(50, patch)
      last = world.colony.spiders.size - 1
      for _ in 0..5 { world.colony.feed(last) }
      world.colony.remove(last, patch)
    }
  }

  world
}

test "landed silk silvers the grass where it lies, and nowhere else" {
  bare = tip_color(strewn([]))
  expect bare.g > bare.b * 2
  silvered = tip_color(strewn([23, 24, 25]))
  expect silvered.b > silvered.g * 0.9 and silvered.g > bare.g
  expect tip_color(strewn([4, 30])) == bare
}

test "grass stands straight in a calm, and leans farther the stronger the wind is" {
  blade = Blade { root: vec2(122.5, 4), length: 2, lean: 0, exposure: 0.5, tint: 0.5 }
  leans = [F32(0), 1, 2].map(strength => {
    scene = Scene(Camera(), Weather(14, wind_strength: strength), 800)
    blade.shape(scene, Turf { lushness: 1, silver: 0 }).to.x - blade.root.x
  })

  expect 0 == leans[0] < leans[1] < leans[2]
}
