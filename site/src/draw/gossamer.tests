import ../camera { Camera }
import ../meadow/weather { Weather }

// How much of each of a column of points is covered, at noon, if every patch is this silver.
fn covers(x: F32, silver: F32) -> List<F32> {
  (scene, ground) =
    (Scene(Camera(), Weather(48), 800), List.filled(48, Turf { lushness: 1, silver }))
  List.filled_by(100, k => color_at(vec2(x, 3 + F32(k) * 0.2), scene, ground)?.a else 0)
}

test "thick silk is an unbroken sheet that the grass shows through, and thin silk is no sheet" {
  sheet = covers(20, 1)
  expect sheet.all(cover => 0 < cover < 0.7) and sheet.any(cover => cover > 0.3)

  // It only thins out in the lowest part, which is as high as an island.
  expect sheet[25..].all(cover => cover > 0.05) and sheet[0] < 0.15
  expect covers(20, 0.05).all(cover => cover == 0)
}

test "no sheet hangs over the lake" { expect covers(100, 1).all(cover => cover == 0) }
