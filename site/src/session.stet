// What the page knows is in session/, where each file has one subject and its own vars. These are
// the two things that involve several of them.
import ./meadow/world { WorldNumber }
import ./session/hand
import ./session/pace
import ./session/study
import ./session/viewpoint

// `time` has passed since the last frame, and `aspect` is the window's width over its height.
pub fn tick(time: Duration, aspect: F32) {
  seconds = F32(time.float_seconds())
  viewpoint.resize(aspect)
  hand.hold_balloon(seconds)
  if not pace.is_paused { study.advance(time * pace.speed) }
  viewpoint.keep_following(hand.is_pressing, seconds)
  study.keep_records(seconds)
}

pub fn start_again(number: WorldNumber) {
  study.replace_world(number)
  viewpoint.stop_following()
}
