// Which part of the world the window shows.
import shading { Vec2, clamp, mix, smoothstep, vec2 }
import ./meadow/land

pub const closest_zoom: F32 = 8
const ceiling: F32 = 140

// `aspect` is the window's width over its height, and `panel_share` is how much of that height the
// panels and the islands' names need under the shore.
pub type Camera {
  center: Vec2 = Vec2.zero(),
  pub readonly zoom: F32 = 1,
  aspect: F32,
  panel_share: F32 = 0,
}

// An upright window starts between the meadow and the first island, and any other has all three.
pub fn Camera.new(aspect: F32 = 1.6) -> Camera {
  var camera = Camera { aspect }
  camera.look_at(vec2(land.width * (if aspect < 1 { 0.4 } else { 0.47 }), 0))
  camera
}

// The near water never fills more of the window than this, so whatever it reflects is in view too.
// A phone has more of it, for a spider's card, and so does any window whose panels need more.
pub fn Camera.water_share(self) -> F32 {
  clamp(@panel_share, mix(0.22, 0.34, smoothstep(0.75, 0.6, @aspect)), 0.5)
}

// A wide window shows the whole world at first, and a tall one shows a part of it.
pub fn Camera.size(self) -> Vec2 {
  vec2(@aspect, 1) * min(land.width / @aspect, ceiling / (1 - @water_share())) / @zoom
}

// A point in the window runs from (0, 0) at its top left to (1, 1) at its bottom right.
pub fn Camera.to_world(self, point: Vec2) -> Vec2 {
  @center + vec2(point.x - 0.5, 0.5 - point.y) * @size()
}

pub fn Camera.to_window(self, place: Vec2) -> Vec2 {
  (place - @center) / @size() * vec2(1, -1) + 0.5
}

pub fn Camera.resize(edit self, aspect: F32) { @reshape(aspect, @panel_share) }

pub fn Camera.make_room(edit self, panel_share: F32) { @reshape(@aspect, panel_share) }

fn Camera.reshape(edit self, aspect: F32, panel_share: F32) {
  bottom = @center.y - @size().y * (0.5 - @water_share())
  (@aspect, @panel_share) = (aspect, panel_share)
  @look_at(vec2(@center.x, bottom + @size().y * (0.5 - @water_share())))
}

// `by` is a share of the window, and the picture moves with it.
pub fn Camera.drag(edit self, by: Vec2) { @look_at(@to_world(vec2(0.5, 0.5) - by)) }

// What's under this point of the window stays under it, as far as the edges allow.
pub fn Camera.zoom_by(edit self, factor: F32, point: Vec2) {
  anchor = @to_world(point)
  @zoom = (@zoom * factor).clamp(1, closest_zoom)
  @look_at(@center + anchor - @to_world(point))
}

// Moves `share` of the way toward a place.
pub fn Camera.glide_toward(edit self, place: Vec2, share: F32) {
  @look_at(@center.mix(place, share))
}

// Goes as near to this place as the world's edges allow.
fn Camera.look_at(edit self, place: Vec2) {
  size = @size()
  @center = vec2(
    max(min(place.x, land.width - size.x / 2), size.x / 2),
    max(min(place.y, ceiling - size.y / 2), size.y * (0.5 - @water_share())),
  )
}
