// What the fingers or the mouse that are down on the picture are doing: a tap, a pinch or a slide.
import shading { Vec2, vec2 }
import extra/gestures { Motion, Pointers }

const longest_tap_ms = 300.0

// A finger that's meant to be still may wander by this many pixels.
const slack: F32 = 10

data Stroke { from: Vec2, to: Vec2 }

// `pointers` only tells of the fingers as a whole, and they move one at a time, so none of its
// motions can tell a slide from a pinch. That takes each finger's own stroke.
pub type Fingers {
  pointers: Pointers = Pointers.new(),
  strokes: Map<Int, Stroke> = Map(),
  pressed_at_ms: F64 = 0.0,
}

pub fn Fingers.new() -> Fingers { Fingers {} }

pub fn Fingers.count(self) -> Size { @pointers.count() }

// Each finger that lands begins a new gesture.
pub fn Fingers.press(edit self, event: PointerEvent) {
  @pointers.press(event)
  for _, edit stroke in @strokes { stroke.from = stroke.to }
  @strokes[event.id] = Stroke { from: pixel_of(event), to: pixel_of(event) }
  @pressed_at_ms = event.time_stamp
}

// It's none unless several fingers are down, since one alone doesn't move the picture.
pub fn Fingers.move(edit self, event: PointerEvent) -> Motion? {
  if edit @strokes.get(event.id) is some(stroke) { stroke.to = pixel_of(event) }
  motion = try @pointers.move(event)
  if motion.pointer_count > 1 { motion } else { none }
}

// Returns whether that was a quick tap.
pub fn Fingers.lift(edit self, event: PointerEvent) -> Bool {
  _ = @strokes.swap_remove(event.id)
  @pointers.lift(event) and event.time_stamp - @pressed_at_ms < longest_tap_ms
}

pub fn Fingers.cancel(edit self, event: PointerEvent) {
  _ = @strokes.swap_remove(event.id)
  @pointers.cancel(event)
}

// They slide if they've all gone the same way, to within a right angle.
pub fn Fingers.are_sliding(self) -> Bool {
  ways = @strokes.values().map(stroke => stroke.to - stroke.from)
  ways.all(one => one.length() > slack and ways.all(other => one.dot(other) > 0))
}

fn pixel_of(event: PointerEvent) -> Vec2 { vec2(F32(event.x), F32(event.y)) }
