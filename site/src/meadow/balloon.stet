// The viewer's balloon. Waving it about charges it, and holding it down rubs it hard.
import shading { Vec2, saturate }

// What a hand is doing with the balloon. One that only carries it gives it no charge.
pub type Grip = carrying | waving | pressing

// `presence` goes from 0 to 1 as it appears, and `charge` from 0 to 1 as it's rubbed.
pub data Balloon {
  at: Vec2 = Vec2.zero(),
  velocity: Vec2 = Vec2.zero(),
  presence: F32 = 0,
  charge: F32 = 0,
}

// `hand` is none while the pointer is somewhere else.
pub fn Balloon.follow(edit self, hand: Vec2?, grip: Grip, seconds: F32) {
  goal = hand else {
    @presence = saturate(@presence - seconds * 3)
    @charge = min(@charge, @presence)
    return
  }

  // A balloon that has just appeared wasn't waved on its way here.
  if @presence == 0 { @at = goal }
  @presence = saturate(@presence + seconds * 5)
  @velocity = (goal - @at) * 10
  @at += @velocity * seconds

  rubbing: F32 = match grip {
    :carrying => 0
    :waving => min(@velocity.length() * 0.007, 0.6)
    :pressing => 1.5
  }

  @charge = saturate(@charge + (rubbing - @charge * 0.4) * seconds)
}
