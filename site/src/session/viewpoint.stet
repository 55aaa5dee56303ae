// Where the viewer is looking: the camera, and any spider that it's following. A point in the
// window runs from (0, 0) at its top left to (1, 1) at its bottom right.
import shading { Vec2, sign, smoothstep, vec2 }
import ../camera { Camera }
import ../meadow/land
import ../meadow/portrait { Portrait }
import ./study

const following_zoom: F32 = 3

// An island's name takes this much room under its shore.
const name_pixels = 24.0

pub var camera = Camera(F32(max(Window.size().0, 1)) / F32(max(Window.size().1, 1)))
pub var followed: Portrait? = none
var is_closing_in = false

// ## The camera

pub fn resize(aspect: F32) { @camera.resize(aspect) }

// Raises the shore above panels that reach up to this many pixels from the top of the window.
pub fn make_room(panels_top: F64) {
  @camera.make_room(F32(1.0 - (panels_top - name_pixels) / F64(max(Window.size().1, 1))))
}

pub fn drag_and_zoom(by: Vec2, factor: F32, point: Vec2) {
  @camera.drag(by)
  @camera.zoom_by(factor, point)
}

// Looking elsewhere lets go of the spider, or the camera would only swing back to it.
pub fn pan(by: Vec2) {
  stop_following()
  @camera.drag(by)
}

// The buttons zoom in on a point just above the shore, since the middle of the window is only sky.
pub fn zoom_by(factor: F32) {
  @camera.zoom_by(factor, vec2(0.5, 1 - @camera.water_share()))
}

// Holding the balloon near an edge of the window scrolls the picture that way.
pub fn scroll_toward(point: Vec2, seconds: F32) {
  push = (point - 0.5).map(offset => sign(offset) * smoothstep(0.38, 0.5, offset.abs()))
  @camera.drag(push * (seconds * -0.5))
}

// ## Following a spider

// A tap that misses every spider follows none.
pub fn follow_tapped(point: Vec2) { follow_within(1 + @camera.size().y * 0.02, point) }

pub fn follow_nearest(point: Vec2) { follow_within(land.width, point) }

fn follow_within(reach: F32, point: Vec2) {
  @followed = portrait.nearest(study.seen, @camera.to_world(point), reach)
}

// The page chooses the spider, and the camera closes in on it.
pub fn follow_promising() {
  (@followed, @is_closing_in) = (portrait.promising(study.seen), true)
}

pub fn stop_following() { (@followed, @is_closing_in) = (none, false) }

// The camera holds still during a press, so that the balloon stays where it's put.
pub fn keep_following(is_pressed: Bool, seconds: F32) {
  subject = (@followed else return).refreshed(study.seen)
  @followed = subject
  @is_closing_in = @is_closing_in and @camera.zoom < following_zoom
  if is_pressed or not subject.is_alive() { return }
  if @is_closing_in {
    @camera.zoom_by(1 + seconds * 1.5, @camera.to_window(subject.body.at))
  }

  @camera.glide_toward(subject.body.at + vec2(0, 3), seconds * 3)
}
