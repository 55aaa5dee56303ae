// Tells fingers that slide together from a pinch. They move one at a time, so no single move can.
import shading { Vec2 }

// A finger that's meant to be still may wander by this many pixels.
const slack: F32 = 10

data Finger { from: Vec2, at: Vec2 }

pub type Fingers { down: Map<Int, Finger> = Map() }

pub fn Fingers.new() -> Fingers { Fingers {} }

// Each finger that lands begins a new gesture.
pub fn Fingers.press(edit self, id: Int, at: Vec2) {
  for _, edit finger in @down { finger.from = finger.at }
  @down[id] = Finger { from: at, at }
}

pub fn Fingers.move(edit self, id: Int, to: Vec2) {
  if edit @down.get(id) is some(finger) { finger.at = to }
}

pub fn Fingers.lift(edit self, id: Int) { _ = @down.swap_remove(id) }

// They slide if they've all gone the same way, to within a right angle.
pub fn Fingers.are_sliding(self) -> Bool {
  strokes = @down.values().map(finger => finger.at - finger.from)
  strokes.all(one => one.length() > slack and strokes.all(other => one.dot(other) > 0))
}
