fn touch(id: Int, at: Vec2, time_stamp: F64 = 0.0) -> PointerEvent {
  PointerEvent { id, x: F64(at.x), y: F64(at.y), touch: true, pressure: 0.5, time_stamp }
}

fn slides(first: Vec2, second: Vec2) -> Bool {
  var fingers = Fingers()
  fingers.press(touch(1, vec2(150, 250)))
  fingers.press(touch(2, vec2(220, 250)))
  _ = fingers.move(touch(1, vec2(150, 250) + first))
  _ = fingers.move(touch(2, vec2(220, 250) + second))
  fingers.are_sliding()
}

test "fingers slide once both have gone over 10 pixels, less than a right angle apart" {
  expect slides(vec2(11, 0), vec2(100, 0)) and not slides(vec2(10, 0), vec2(100, 0))
  expect slides(vec2(-30, 31), vec2(30, 31)) and not slides(vec2(-30, 30), vec2(30, 30))
  expect not slides(Vec2.zero(), vec2(0, 100))
}

test "a finger's moves before the other lands don't count, and nor does one that has gone" {
  var fingers = Fingers()
  fingers.press(touch(1, vec2(0, 0)))
  expect fingers.move(touch(1, vec2(50, 0))) is none
  fingers.press(touch(2, vec2(100, 0)))
  third = touch(3, vec2(0, 100))
  fingers.press(third)
  if each(true, false) { expect not fingers.lift(third) } else { fingers.cancel(third) }
  expect fingers.move(touch(2, vec2(150, 0))) is not none
  expect fingers.count() == 2 and not fingers.are_sliding()

  _ = fingers.move(touch(1, vec2(100, 0)))
  expect fingers.are_sliding()
}

test "a press is a tap if it's over within 300 ms" {
  (held_ms, is_tap) = each((299.0, true), (300.0, false))
  var fingers = Fingers()
  fingers.press(touch(1, vec2(50, 50), time_stamp: 1000.0))
  expect fingers.lift(touch(1, vec2(50, 50), time_stamp: 1000.0 + held_ms)) == is_tap
}
