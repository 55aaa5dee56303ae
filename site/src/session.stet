// What the page knows: the world, and how the viewer is looking at it.
import shading { Vec2, saturate, vec2 }
import extra/gestures
import ./meadow/balloon { Grip }
import ./meadow/world { WorldNumber }
import ./session/fingers { Fingers }
import ./session/pace
import ./session/study
import ./session/viewpoint

// The pointer's latest event, which is none while it's off the picture.
var hand: PointerEvent? = none

// How far the pointer has been waved since the last frame, as a share of the window.
var waved = Vec2.zero()

var down = Fingers()

// The point at which the keyboard holds the balloon down, while it does.
var keyed_hand: Vec2? = none
pub live keys_hold_balloon = @keyed_hand is not none

// `time` has passed since the last frame, and `aspect` is the window's width over its height.
pub fn tick(time: Duration, aspect: F32) {
  seconds = F32(time.float_seconds())
  viewpoint.resize(aspect)
  is_pressed = @keys_hold_balloon or @down.count() == 1
  held_at = if @keys_hold_balloon { @keyed_hand } else { @hand.map(point_of) }
  if is_pressed and held_at is some(point) { viewpoint.scroll_toward(point, seconds) }
  study.move_balloon(held_at.map(point => viewpoint.camera.to_world(point)), grip(is_pressed), seconds)
  @waved = Vec2.zero()
  if not pace.is_paused { study.advance(time * pace.speed) }
  viewpoint.keep_following(is_pressed, seconds)
  study.keep_records(seconds)
}

pub fn start_again(number: WorldNumber) {
  study.replace_world(number)
  viewpoint.stop_following()
}

// With the notebook open, a pointer that crosses the picture is only on its way to a button.
fn grip(is_pressed: Bool) -> Grip {
  if is_pressed { return :pressing }
  if study.shows_notebook { :carrying } else { :waving(@waved * viewpoint.camera.size() * vec2(1, -1)) }
}

// ## The pointer

// Turns pixels into a share of the picture's width and height.
fn share_of(x: F64, y: F64, event: PointerEvent) -> Vec2 {
  vec2(F32(x / max(event.width, 1.0)), F32(y / max(event.height, 1.0)))
}

fn point_of(event: PointerEvent) -> Vec2 { share_of(event.x, event.y, event) }

// A press that opens the browser's menu isn't for the meadow, and its release may never be heard.
pub fn press(event: PointerEvent) {
  if event.button != 0 or event.ctrl { return }
  @down.press(event)
  @keyed_hand = none
  @hand = event
}

// One finger or the mouse holds the balloon, and two fingers move the picture.
pub fn move(event: PointerEvent) {
  if not study.shows_notebook and @down.count() == 0 and @hand is some(last) {
    @waved += share_of(event.x - last.x, event.y - last.y, event)
  }

  @hand = if @down.count() > 1 { none } else { event }
  if @down.move(event) is some(motion) {
    if @down.are_sliding() { viewpoint.stop_following() }
    move_camera(motion, event)
  }
}

// A quick tap picks a spider to follow. A longer press was only rubbing the balloon.
pub fn lift(event: PointerEvent) {
  if @down.lift(event) { viewpoint.follow_tapped(point_of(event)) }
}

pub fn leave(event: PointerEvent) {
  @down.cancel(event)
  @hand = none
}

pub fn turn_wheel(event: PointerEvent) {
  move_camera(gestures.wheel(event, always_zooms: true), event)
}

fn move_camera(motion: gestures.Motion, event: PointerEvent) {
  viewpoint.drag_and_zoom(
    share_of(motion.dx, motion.dy, event),
    F32(motion.scale),
    share_of(motion.x, motion.y, event),
  )
}

// ## The keyboard

pub fn toggle_balloon() {
  @keyed_hand = if @keys_hold_balloon { none } else { vec2(0.5, 0.5) }
}

// An arrow key moves the balloon if the keys hold it, and otherwise the camera.
pub fn steer(way: Vec2) {
  if @keyed_hand is some(point) {
    @keyed_hand = (point + way * 0.025).map(saturate)
  } else {
    viewpoint.pan(way * -0.1)
  }
}

// A balloon that the keys hold stands for a tap, and is let go. Without one, the page chooses.
pub fn follow_one() {
  if @keyed_hand is some(point) {
    viewpoint.follow_nearest(point)
    @keyed_hand = none
  } else {
    viewpoint.follow_promising()
  }
}
