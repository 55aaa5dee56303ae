// The viewer's hand, which is the pointer or else the keys. It holds the balloon, picks spiders and
// moves the picture.
import shading { Vec2, saturate, vec2 }
import extra/gestures { Motion }
import ../meadow/balloon { Grip }
import ./fingers { Fingers }
import ./study
import ./viewpoint

// The pointer's latest event, which is none while it's off the picture.
var pointer: PointerEvent? = none
var down = Fingers()

// How far the pointer has been waved since the last frame, as a share of the window.
var waved = Vec2.zero()

// The point at which the keys hold the balloon down, while they do.
var keyed_point: Vec2? = none

pub live keys_hold_balloon = @keyed_point is not none
pub live is_pressing = @keys_hold_balloon or @down.count() == 1

// ## The balloon

// A frame of this many seconds has passed.
pub fn hold_balloon(seconds: F32) {
  held_at = if @keys_hold_balloon { @keyed_point } else { @pointer.map(point_of) }
  if @is_pressing and held_at is some(point) { viewpoint.scroll_toward(point, seconds) }
  study.move_balloon(held_at.map(point => viewpoint.camera.to_world(point)), grip(), seconds)
  @waved = Vec2.zero()
}

// With the notebook open, a pointer that crosses the picture is only on its way to a button. The
// notebook can open or close between a move and the next frame, so both ask. `move` leaves out the
// moves that are made while it's open, and `grip` stops a swing that began before it opened.
live can_wave = not study.shows_notebook

fn grip() -> Grip {
  if @is_pressing { return :pressing }
  if @can_wave { :waving(@waved * viewpoint.camera.size() * vec2(1, -1)) } else { :carrying }
}

// ## The pointer

// A press that opens the browser's menu isn't for the meadow, and its release may never be heard.
pub fn press(event: PointerEvent) {
  if event.button != 0 or event.ctrl { return }
  @down.press(event)
  (@pointer, @keyed_point) = (event, none)
}

// One finger or the mouse holds the balloon, and two fingers move the picture.
pub fn move(event: PointerEvent) {
  if @can_wave and @down.count() == 0 and @pointer is some(last) {
    @waved += share_of(event.x - last.x, event.y - last.y, event)
  }

  @pointer = if @down.count() > 1 { none } else { event }
  if @down.move(event) is some(motion) {
    if @down.are_sliding() { viewpoint.stop_following() }
    move_camera(motion, event)
  }
}

// A quick tap picks a spider to follow. A longer press was only rubbing the balloon.
pub fn lift(event: PointerEvent) {
  if @down.lift(event) { viewpoint.follow_tapped(point_of(event)) }
}

pub fn leave(event: PointerEvent) {
  @down.cancel(event)
  @pointer = none
}

pub fn turn_wheel(event: PointerEvent) {
  move_camera(gestures.wheel(event, always_zooms: true), event)
}

fn move_camera(motion: Motion, event: PointerEvent) {
  viewpoint.drag_and_zoom(
    share_of(motion.dx, motion.dy, event),
    F32(motion.scale),
    share_of(motion.x, motion.y, event),
  )
}

// Turns pixels into a share of the picture's width and height.
fn share_of(x: F64, y: F64, event: PointerEvent) -> Vec2 {
  vec2(F32(x / max(event.width, 1.0)), F32(y / max(event.height, 1.0)))
}

fn point_of(event: PointerEvent) -> Vec2 { share_of(event.x, event.y, event) }

// ## The keys

pub fn toggle_balloon() {
  @keyed_point = if @keys_hold_balloon { none } else { vec2(0.5, 0.5) }
}

// An arrow key moves the balloon if the keys hold it, and otherwise the camera.
pub fn steer(way: Vec2) {
  if @keyed_point is some(point) {
    @keyed_point = (point + way * 0.025).map(saturate)
  } else {
    viewpoint.pan(way * -0.1)
  }
}

// A balloon that the keys hold stands for a tap, and is let go. Without one, the page chooses.
pub fn follow_one() {
  if @keyed_point is some(point) {
    viewpoint.follow_nearest(point)
    @keyed_point = none
  } else {
    viewpoint.follow_promising()
  }
}
