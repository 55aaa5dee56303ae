// Chance for the world. It's asked thousands of times a frame, and std's generator works in 64
// bits, which is slow in a browser. This one is Marsaglia's 32-bit xorshift.
import shading { fract, mix }

pub type Dice { state: u32 }

// The state must never be zero.
pub fn Dice.new(seed: u32) -> Dice { Dice { state: (seed *% 0x9e3779b9) | 1 } }

// It's at least 0, and less than 1.
fn Dice.fraction(edit self) -> F32 {
  @state ^= @state <<% 13
  @state ^= @state >> 17
  @state ^= @state <<% 5
  F32(@state >> 8) / 16_777_216
}

pub fn Dice.between(edit self, low: F32, high: F32) -> F32 { mix(low, high, @fraction()) }

// Either end can come up.
pub fn Dice.roll(edit self, low: Int, high: Int) -> Int {
  @between(F32(low), F32(high + 1)).floor().to_int_clamped(low, high)
}

// Whether something that happens `per_second` times on average happens in this step.
pub fn Dice.happens(edit self, per_second: F32, seconds: F32) -> Bool {
  // One answer can't stand for several happenings, so a higher rate would depend on the step.
  require per_second * seconds <= 1

  @fraction() < per_second * seconds
}

// How many times it happens in this step, for something that may happen more than once.
pub fn Dice.times(edit self, per_second: F32, seconds: F32) -> Int {
  expected = per_second * seconds
  expected.floor().to_int_clamped() + (if @fraction() < fract(expected) { 1 } else { 0 })
}

test "every face comes up about as often as the others, so mutation has no bias" {
  var dice = Dice(1), counts = List.filled(13, 0)
  for _ in 0..13_000 { counts[dice.roll(-6, 6) + 6] += 1 }
  expect counts.all(count => 900 < count < 1100)
}

test "no two world numbers give the same dice" {
  expect Set.of(List.filled_by(9999, k => Dice(u32(k + 1)).state)).size == 9999
}
