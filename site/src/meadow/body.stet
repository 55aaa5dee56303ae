// Where a spider is, and what it's doing. The rules' Spider has its meals, silk and boldness.
import shading { Vec2, vec2 }
import ../rules/spider { Patch }
import ./land
import ./stems { Stem }

const walking_speed = 1.6

pub type Activity =
  | hunting
  | approaching(Stem)
  | climbing(Stem)
  | tiptoeing(Stem)
  | descending(Stem)
  | flying(depth: F32)
  | sailing

// `elapsed` is how many seconds it has spent on this activity, and `goal` is where it's walking to.
// `last_at` and `last_heading` are from the step before, and are only for drawing.
pub data Body {
  id: Int,
  at: Vec2,
  last_at: Vec2,
  goal: Vec2,
  lifespan: F32,
  age: F32 = 0,
  heading: Vec2 = vec2(0, 1),
  last_heading: Vec2 = vec2(0, 1),
  velocity: Vec2 = Vec2.zero(),
  activity: Activity = :hunting,
  elapsed: F32 = 0,
}

// The patch that it's seen to stand on. A stem may lean over the next one, so its foot decides.
pub spec fn Body.patch(self) -> Patch? {
  match @activity {
    :hunting => land.patch_at(@at.x)
    :approaching(stem) | :climbing(stem) | :tiptoeing(stem) | :descending(stem) =>
      land.patch_at(stem.foot.x)
    :flying(_) | :sailing => none
  }
}

pub fn Body.begin(edit self, activity: Activity) { (@activity, @elapsed) = (activity, 0) }

pub fn Body.start_step(edit self, seconds: F32) {
  (@last_at, @last_heading) = (@at, @heading)
  @age += seconds
  @elapsed += seconds
}

// Goes back through `share` of the step that it has just taken, which was `seconds` long.
pub fn Body.rewind(edit self, share: F32, seconds: F32) {
  // One that has just crossed the world's edge goes back over it, and not across the whole world.
  back = @last_at - @at
  @at += vec2(back.x - (back.x / land.width).round() * land.width, back.y) * share
  @heading += (@last_heading - @heading) * share
  @age -= share * seconds
  @elapsed -= share * seconds
}

// Takes a step toward its goal, and returns whether it's there.
pub fn Body.walk(edit self, seconds: F32) -> Bool {
  way = @goal - @at
  stride = walking_speed * seconds
  if way.length() <= stride {
    @at = @goal
    return true
  }

  @at += way.normalize_or_zero() * stride
  @turn_toward(way, seconds)
  false
}

pub fn Body.turn_toward(edit self, way: Vec2, seconds: F32) {
  side = @heading.cross(way.normalize_or_zero())
  turn: F32 = if @heading.dot(way) >= 0 { side } else if side < 0 { -1 } else { 1 }
  @heading = @heading.rotate(vec2(1, turn * seconds * 9)).normalize_or_zero()
}
