// What the page knows: the world, and how the viewer is looking at it.
import shading { Vec2, saturate, sign, smoothstep, vec2 }
import extra/gestures
import ./camera { Camera }
import ./meadow/balloon { Grip }
import ./meadow/land
import ./meadow/portrait { Portrait }
import ./meadow/world { WorldNumber }
import ./session/fingers { Fingers }
import ./session/pace
import ./session/study

const following_zoom: F32 = 3

// An island's name takes this much room under its shore.
const name_pixels = 24.0

pub var camera = Camera(F32(max(Window.size().0, 1)) / F32(max(Window.size().1, 1)))
pub var followed: Portrait? = none
var is_closing_in = false

// The pointer's latest event, which is none while it's off the picture.
var hand: PointerEvent? = none

// How far the pointer has been waved since the last frame, as a share of the window.
var waved = Vec2.zero()

var down = Fingers()

// The point at which the keyboard holds the balloon down, while it does.
var keyed_hand: Vec2? = none
pub live keys_hold_balloon = @keyed_hand is not none

// `time` has passed since the last frame, and `aspect` is the window's width over its height.
pub fn tick(time: Duration, aspect: F32) {
  seconds = F32(time.float_seconds())
  @camera.resize(aspect)
  is_pressed = @keys_hold_balloon or @down.count() == 1
  held_at = if @keys_hold_balloon { @keyed_hand } else { @hand.map(point_of) }
  if is_pressed and held_at is some(point) { scroll_toward(point, seconds) }
  study.move_balloon(held_at.map(point => @camera.to_world(point)), grip(is_pressed), seconds)
  @waved = Vec2.zero()
  if not pace.is_paused { study.advance(time * pace.speed) }
  keep_following(is_pressed, seconds)
  study.keep_records(seconds)
}

pub fn start_again(number: WorldNumber) {
  study.replace_world(number)
  stop_following()
}

// With the notebook open, a pointer that crosses the picture is only on its way to a button.
fn grip(is_pressed: Bool) -> Grip {
  if is_pressed { return :pressing }
  if study.shows_notebook { :carrying } else { :waving(@waved * @camera.size() * vec2(1, -1)) }
}

// ## The pointer

// Turns pixels into a share of the picture's width and height.
fn share_of(x: F64, y: F64, event: PointerEvent) -> Vec2 {
  vec2(F32(x / max(event.width, 1.0)), F32(y / max(event.height, 1.0)))
}

fn point_of(event: PointerEvent) -> Vec2 { share_of(event.x, event.y, event) }

// A press that opens the browser's menu isn't for the meadow, and its release may never be heard.
pub fn press(event: PointerEvent) {
  if event.button != 0 or event.ctrl { return }
  @down.press(event)
  @keyed_hand = none
  @hand = event
}

// One finger or the mouse holds the balloon, and two fingers move the picture.
pub fn move(event: PointerEvent) {
  if not study.shows_notebook and @down.count() == 0 and @hand is some(last) {
    @waved += share_of(event.x - last.x, event.y - last.y, event)
  }

  @hand = if @down.count() > 1 { none } else { event }
  if @down.move(event) is some(motion) {
    if @down.are_sliding() { stop_following() }
    move_camera(motion, event)
  }
}

// A quick tap picks a spider to follow. A longer press was only rubbing the balloon.
pub fn lift(event: PointerEvent) {
  if @down.lift(event) {
    @followed =
      portrait.nearest(study.seen, @camera.to_world(point_of(event)), 1 + @camera.size().y * 0.02)
  }
}

pub fn leave(event: PointerEvent) {
  @down.cancel(event)
  @hand = none
}

pub fn turn_wheel(event: PointerEvent) {
  move_camera(gestures.wheel(event, always_zooms: true), event)
}

// ## The keyboard

pub fn toggle_balloon() {
  @keyed_hand = if @keys_hold_balloon { none } else { vec2(0.5, 0.5) }
}

// An arrow key moves the balloon if the keys hold it, and otherwise the camera.
pub fn steer(way: Vec2) {
  if @keyed_hand is some(point) {
    @keyed_hand = (point + way * 0.025).map(saturate)
  } else {
    pan(way * -0.1)
  }
}

// ## The camera

// The panels reach up to this many pixels from the top of the window.
pub fn clear_panels(top: F64) {
  @camera.make_room(F32(1.0 - (top - name_pixels) / F64(max(Window.size().1, 1))))
}

fn move_camera(motion: gestures.Motion, event: PointerEvent) {
  @camera.drag(share_of(motion.dx, motion.dy, event))
  @camera.zoom_by(F32(motion.scale), share_of(motion.x, motion.y, event))
}

// Looking elsewhere lets go of the spider, or the camera would only swing back to it.
fn pan(by: Vec2) {
  stop_following()
  @camera.drag(by)
}

// The buttons zoom in on a point just above the shore, since the middle of the window is only sky.
pub fn zoom_by(factor: F32) {
  @camera.zoom_by(factor, vec2(0.5, 1 - @camera.water_share()))
}

// Holding the balloon near an edge of the window scrolls the picture that way.
fn scroll_toward(point: Vec2, seconds: F32) {
  push = (point - 0.5).map(offset => sign(offset) * smoothstep(0.38, 0.5, offset.abs()))
  @camera.drag(push * (seconds * -0.5))
}

// ## Following a spider

// A balloon that the keys hold stands for a tap, and is let go. Without one, the page chooses.
pub fn follow_one() {
  if @keyed_hand is some(point) {
    @followed = portrait.nearest(study.seen, @camera.to_world(point), land.width)
    @keyed_hand = none
  } else {
    (@followed, @is_closing_in) = (portrait.promising(study.seen), true)
  }
}

pub fn stop_following() { (@followed, @is_closing_in) = (none, false) }

// The camera holds still during a press, so that the balloon stays where it's put.
fn keep_following(is_pressed: Bool, seconds: F32) {
  subject = (@followed else return).refreshed(study.seen)
  @followed = subject
  @is_closing_in = @is_closing_in and @camera.zoom < following_zoom
  if is_pressed or not subject.is_alive() { return }
  if @is_closing_in {
    @camera.zoom_by(1 + seconds * 1.5, @camera.to_window(subject.body.at))
  }

  @camera.glide_toward(subject.body.at + vec2(0, 3), seconds * 3)
}
