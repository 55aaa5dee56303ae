import shading { vec2 }

const hand = vec2(50, 50)
const still = Grip.waving(Vec2.zero())

test "a balloon is charged by pressing or waving, and not by resting or being carried" {
  var resting = Balloon {}, pressed = Balloon {}, waved = Balloon {}, carried = Balloon {}
  for tenth in 0..20 {
    resting.follow(hand, still, 0.1)
    pressed.follow(hand, :pressing, 0.1)
    waved.follow(
      hand + vec2(F32(tenth % 2) * 10, 0),
      :waving(vec2(F32(tenth % 2) * 20 - 10, 0)),
      0.1,
    )
    carried.follow(hand + vec2(F32(tenth % 2) * 10, 0), :carrying, 0.1)
  }

  expect resting.charge == 0 and pressed.charge == 1 and waved.charge > 0.5
  expect carried.charge == 0 and carried.at == waved.at
}

test "charge leaks away, and all of it goes with the pointer" {
  var balloon = Balloon { at: hand, presence: 1, charge: 1 }
  for _ in 0..30 { balloon.follow(hand, still, 0.1) }
  expect 0.2 < balloon.charge < 0.4

  for _ in 0..4 { balloon.follow(none, still, 0.1) }
  expect balloon.charge == 0 and balloon.presence == 0
}

// The frames are from 1 to 100 ms long, and the hand goes up to 12.8 each way in one.
test "a wave charges by the balloon's speed, and a moving camera makes no difference" (
  frames: List<(u8, i8, i8, i8)>,
) {
  var steady = Balloon {}, panned = Balloon {}, at = hand, expected: F32 = 0
  for (length, x, y, pan) in frames {
    (seconds, stroke) = (F32(length % 100 + 1) / 1000, vec2(F32(x), F32(y)) / 10)
    at += stroke
    steady.follow(at, :waving(stroke), seconds)
    panned.follow(at + vec2(F32(pan), 0), :waving(stroke), seconds)
    expected += (min(steady.velocity.length() * 0.007, 0.6) - expected * 0.4) * seconds
    expected = min(expected, 1)
    expect (steady.charge - expected).abs() < 0.0001 and panned.charge == steady.charge
  }
}
