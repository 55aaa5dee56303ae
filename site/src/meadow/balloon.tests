import shading { vec2 }

const hand = vec2(50, 50)

test "a balloon is charged by pressing or waving, and not by resting or being carried" {
  var resting = Balloon {}, pressed = Balloon {}, waved = Balloon {}, carried = Balloon {}
  for tenth in 0..20 {
    resting.follow(hand, :waving, 0.1)
    pressed.follow(hand, :pressing, 0.1)
    waved.follow(hand + vec2(F32(tenth % 2) * 10, 0), :waving, 0.1)
    carried.follow(hand + vec2(F32(tenth % 2) * 10, 0), :carrying, 0.1)
  }

  expect resting.charge == 0 and pressed.charge == 1 and waved.charge > 0.5
  expect carried.charge == 0 and carried.at == waved.at
}

test "charge leaks away, and all of it goes with the pointer" {
  var balloon = Balloon { at: hand, presence: 1, charge: 1 }
  for _ in 0..30 { balloon.follow(hand, :waving, 0.1) }
  expect 0.2 < balloon.charge < 0.4

  for _ in 0..4 { balloon.follow(none, :waving, 0.1) }
  expect balloon.charge == 0 and balloon.presence == 0
}
