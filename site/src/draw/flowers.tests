import ../camera { Camera }
import ../meadow/weather { Weather }

// How many points of a fine grid over its quad a head covers.
fn area(stem: Stem, lushness: F32) -> Int {
  scene = Scene(Camera(), Weather(30), 8000)
  List
    .filled_by(1600, k => vec2(F32(k % 40), F32(k / 40)) * 0.08 - 1.6)
    .count(at => head(at, stem, scene, Turf { lushness, silver: 0 }).a > 0.5)
}

test "asters and cow parsley open over lush grass, and close when it withers" {
  (x, opens) = each((F32(0.03), false), (F32(0.08), true), (F32(0.12), true))
  stem = Stem { foot: vec2(x, 1), length: 10, lean: 0 }
  expect area(stem, 0) > 0
  expect (area(stem, 1) > area(stem, 0) * 3 / 2) == opens
}
