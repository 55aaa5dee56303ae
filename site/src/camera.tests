fn is_near(a: Vec2, b: Vec2) -> Bool { (a - b).length() < 0.01 }

test "a wide window opens on the whole world, with the shore near its bottom" {
  expect is_near(Camera().to_world(vec2(0, 0.78)), vec2(0, 0))
  expect is_near(Camera().to_window(vec2(240, 117)), vec2(1, 0))
}

test "zooming keeps the place under the pointer" {
  var camera = Camera()
  place = camera.to_world(vec2(0.3, 0.6))
  camera.zoom_by(4, vec2(0.3, 0.6))
  expect is_near(camera.size(), vec2(60, 37.5))
  expect is_near(camera.to_world(vec2(0.3, 0.6)), place)
}

test "no window or gesture shows past the world's edges" (moves: List<(u8, i8, i8, u8)>) {
  var camera = Camera()
  for (shape, x, y, factor) in moves {
    camera.resize(0.2 + F32(shape) / 50)
    camera.drag(vec2(F32(x), F32(y)) / 50)
    camera.zoom_by(F32(factor) / 50, vec2(0.2, 0.9))
    (top_left, bottom_right) = (camera.to_world(vec2(0, 0)), camera.to_world(vec2(1, 1)))
    expect top_left.x > -0.01 and bottom_right.x < 240.01 and top_left.y < 140.01
    expect camera.to_window(vec2(0, 0)).y > (if shape < 28 { 0.659 } else { 0.779 })
  }
}

test "the shore rises to clear tall panels, but never past the middle of the window" {
  var camera = Camera()
  for (panels, shore) in [(F32(0.4), F32(0.6)), (30, 0.5), (0.1, 0.78)] {
    camera.make_room(panels)
    expect is_near(camera.to_window(vec2(0, 0)), vec2(0, shore))
  }
}
