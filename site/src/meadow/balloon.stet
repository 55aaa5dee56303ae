// The viewer's balloon. Waving it about charges it, and holding it down rubs it hard.
import shading { Vec2, saturate }

// The balloon's speed, for each unit that it lags behind the hand.
const chasing: F32 = 10

// What a hand is doing with the balloon. One that only carries it gives it no charge. A wave
// has how far the hand itself has just moved, which leaves out any movement of the camera.
pub type Grip = carrying | waving(Vec2) | pressing

// `presence` goes from 0 to 1 as it appears, and `charge` from 0 to 1 as it's rubbed. It lags
// behind the hand, and `swing` is the part of that lag that comes from being waved.
pub data Balloon {
  at: Vec2 = Vec2.zero(),
  velocity: Vec2 = Vec2.zero(),
  swing: Vec2 = Vec2.zero(),
  presence: F32 = 0,
  charge: F32 = 0,
}

// `hand` is none while the pointer is somewhere else.
pub fn Balloon.follow(edit self, hand: Vec2?, grip: Grip, seconds: F32) {
  goal = hand else {
    @presence = saturate(@presence - seconds * 3)
    @charge = min(@charge, @presence)
    return
  }

  // A balloon that has just appeared wasn't waved on its way here.
  if @presence == 0 { @at = goal }
  @swing = if @presence > 0 and grip is :waving(stroke) { @swing + stroke } else { Vec2.zero() }
  @presence = saturate(@presence + seconds * 5)
  @velocity = (goal - @at) * chasing
  @at += @velocity * seconds

  rubbing: F32 = match grip {
    :carrying => 0
    :waving(_) => min(@swing.length() * chasing * 0.007, 0.6)
    :pressing => 1.5
  }

  @swing -= @swing * (chasing * seconds)
  @charge = saturate(@charge + (rubbing - @charge * 0.4) * seconds)
}
