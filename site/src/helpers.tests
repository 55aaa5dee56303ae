// What the page's tests share.
import shading { Vec2, vec2 }
import test_tabs { BrowserTab, css, open_blank_tab, wait }
import ./camera { Camera }
import ./meadow/body { Body }
import ./meadow/world { World }

// ## Opening the page

// This browser has no GPU, so the page has its panels and no frames.
pub fn open_window(width: Int, height: Int, has_touch_screen: Bool) -> BrowserTab {
  tab = open_blank_tab()
  if has_touch_screen { tab.add_touch_screen() }
  tab.resize(width, height)
  tab.visit("/")
  tab
}

// This one has a GPU and asks for less motion, so the page starts paused on Terrarium().world, and
// a test can work out where things are.
pub fn open_meadow(width: Int = 1280, height: Int = 800) -> BrowserTab {
  tab = open_blank_tab()
  tab.add_gpu()
  tab.resize(width, height)
  tab.set_reduced_motion(true)
  tab.set_frame_rate(10)
  tab.set_gpu_drawing(false)
  tab.visit("/")
  wait(300ms)
  tab
}

// ## Time

// Plays for this long at the speed of this key, and pauses until the figures have caught up.
pub fn play_for(tab: BrowserTab, time: Duration, speed_key: Str) {
  tab.press(speed_key)
  wait(time)
  tab.press("p")
  wait(1s)
}

// Lets this much of the world's time pass, at 10×.
pub fn hurry(tab: BrowserTab, time: Duration) { play_for(tab, time / 10, "3") }

// Plays the page and the test's own world alike, a frame at a time, until `is_done`.
pub fn play_until(tab: BrowserTab, edit world: World, is_done: fn(World) -> Bool) {
  tab.click("Play")
  while not is_done(world) {
    world.advance(0.1)
    wait(100ms)
  }

  tab.click("Pause")
}

// ## Places in the picture

// Moves the mouse to and fro about this pixel, with no button down.
pub fn wave(tab: BrowserTab, x: F64, y: F64, time: Duration) {
  for frame in 0..time / 100ms {
    tab.point_at(css("canvas"), x + F64(frame % 2 * 80 - 40), y)
    wait(100ms)
  }
}

// This is `open_meadow`'s usual window, which the next two take for granted.
pub const window = vec2(1280, 800)

pub fn point_at(tab: BrowserTab, place: Vec2) {
  point = (Camera().to_window(place) * window).to_f64()
  tab.point_at(css("canvas"), point.x, point.y)
}

// The ring around the spider that's being followed is at this place, to within a pixel.
pub fn expect_ring_at(tab: BrowserTab, place: Vec2) {
  ring = tab.bounding_box(css(".marker"))
  middle = vec2(F32(ring.x + ring.width / 2.0), F32(ring.y + ring.height / 2.0))
  expect (middle - Camera().to_window(place) * window).length() < 1
}

// The grown spider of this kind that's farthest from any other, and isn't at the window's edge.
pub fn loneliest(world: World, is_wanted: fn(Int) -> Bool) -> Body {
  var found = List<Body>()
  for index, one in world.bodies {
    if one.age > 6 and 10 < one.at.x < 225 and is_wanted(index) { found.push(one) }
  }

  found.max_by(one => distances(one.at, world)[1]) else panic("there's no such spider")
}

// How far each spider is from a place, nearest first.
pub fn distances(place: Vec2, world: World) -> List<Int> {
  world.bodies.map(other => ((other.at - place).length() * 100).to_int_clamped()).sorted()
}
