import shading { vec2 }

fn slides(first: Vec2, second: Vec2) -> Bool {
  var fingers = Fingers()
  fingers.press(1, vec2(150, 250))
  fingers.press(2, vec2(220, 250))
  fingers.move(1, vec2(150, 250) + first)
  fingers.move(2, vec2(220, 250) + second)
  fingers.are_sliding()
}

test "fingers slide once both have gone over 10 pixels, less than a right angle apart" {
  expect slides(vec2(11, 0), vec2(100, 0)) and not slides(vec2(10, 0), vec2(100, 0))
  expect slides(vec2(-30, 31), vec2(30, 31)) and not slides(vec2(-30, 30), vec2(30, 30))
  expect not slides(Vec2.zero(), vec2(0, 100))
}

test "a finger's moves before the other lands don't count, and nor does one that has lifted" {
  var fingers = Fingers()
  fingers.press(1, vec2(0, 0))
  fingers.move(1, vec2(50, 0))
  fingers.press(2, vec2(100, 0))
  fingers.press(3, vec2(0, 100))
  fingers.lift(3)
  fingers.move(2, vec2(150, 0))
  expect not fingers.are_sliding()

  fingers.move(1, vec2(100, 0))
  expect fingers.are_sliding()
}
