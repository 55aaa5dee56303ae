// The viewer's balloon. Waving it about charges it, and holding it down rubs it hard.
import shading { Vec2, saturate }
import ./weather { PointCharge }

// The balloon's speed, for each unit that it lags behind the hand.
const chasing: F32 = 10

// The charge that it gains in a second. A wave gives more the faster it is, up to a limit.
const pressing_rate: F32 = 1.5
const waving_rate_per_speed: F32 = 0.007
const highest_waving_rate: F32 = 0.6

// The share of its charge that it loses in a second.
const leaking_rate: F32 = 0.4

// What a hand is doing with the balloon. One that only carries it gives it no charge. A wave
// has how far the hand itself has just moved, which leaves out any movement of the camera.
pub type Grip = carrying | waving(Vec2) | pressing

// `presence` goes from 0 to 1 as it appears, and `charge` from 0 to 1 as it's rubbed. It lags
// behind the hand, and `swing` is the part of that lag that comes from being waved.
pub data Balloon {
  at: Vec2 = Vec2.zero(),
  velocity: Vec2 = Vec2.zero(),
  swing: Vec2 = Vec2.zero(),
  presence: F32 = 0,
  charge: F32 = 0,
}

// `hand` is none while the pointer is somewhere else.
pub fn Balloon.follow(edit self, hand: Vec2?, grip: Grip, seconds: F32) {
  goal = hand else {
    @presence = saturate(@presence - seconds * 3)
    @charge = min(@charge, @presence)
    return
  }

  is_new = @presence == 0
  if is_new { @at = goal }
  @presence = saturate(@presence + seconds * 5)
  @velocity = (goal - @at) * chasing
  @at += @velocity * seconds

  // A balloon that has just appeared wasn't waved on its way here.
  swung = if not is_new and grip is :waving(stroke) { @swing + stroke } else { Vec2.zero() }
  @swing = swung - swung * (chasing * seconds)

  rubbing: F32 = match grip {
    :carrying => 0
    :waving(_) => min(swung.length() * chasing * waving_rate_per_speed, highest_waving_rate)
    :pressing => pressing_rate
  }

  @charge = saturate(@charge + (rubbing - @charge * leaking_rate) * seconds)
}

pub fn Balloon.point_charge(self) -> PointCharge { PointCharge { at: @at, charge: @charge } }
