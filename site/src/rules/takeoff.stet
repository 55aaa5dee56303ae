// The two questions that a spider asks before it flies: does it want to leave, and can it?
import ./heredity { Boldness }

pub const full_belly = 10
pub const most_silk = 6

pub type Meals = Int where 0 <= it <= full_belly

// Whole lengths of silk, up to as many as one spider can have.
pub type Lengths = Int where 0 <= it <= most_silk

pub type Strength = Int where 0 <= it <= 100

// The air, as the hairs on a spider's legs feel it.
pub data Air { breeze: Strength, charge: Strength }

// Hunger and crowding push a spider to go, and a bold one feels them more.
pub fn urge(boldness: Boldness, meals: Meals, neighbors: Size) -> Int {
  ((full_belly - meals) * 5 + min(neighbors, 50) * 2) * boldness
}

// A hard wind makes leaving riskier, and charged air promises a clean start. A spider can't see
// what lies downwind, so only its ancestry can teach it that it lives on an island.
pub fn fear(boldness: Boldness, air: Air) -> Int {
  risk = 85 + air.breeze / 4 - air.charge * 2 / 5
  risk * (100 - boldness)
}

pub fn wants_to_leave(boldness: Boldness, meals: Meals, neighbors: Size, air: Air) -> Bool {
  // No weather and no balloon can move a spider that's wholly timid, or one that's full and alone.
  claim if boldness == 0 { not result }
  claim if meals == full_belly and neighbors == 0 { not result }

  // A bold spider that's starving in a crowd always wants to go.
  claim if boldness >= 70 and meals == 0 and neighbors >= 10 { result }

  urge(boldness, meals, neighbors) > fear(boldness, air)
}

// More boldness, hunger, crowding or charge never talks a spider out of leaving.
pub proof fn reasons_only_add_up(boldness: Boldness, meals: Meals, neighbors: Size, air: Air) {
  require wants_to_leave(boldness, meals, neighbors, air)
  claim every bolder: Boldness {
    if bolder >= boldness { wants_to_leave(bolder, meals, neighbors, air) }
  }

  claim every fewer: Meals {
    if fewer <= meals { wants_to_leave(boldness, fewer, neighbors, air) }
  }

  claim every more: Size {
    if more >= neighbors { wants_to_leave(boldness, meals, more, air) }
  }

  claim every charge: Strength {
    if charge >= air.charge {
      wants_to_leave(boldness, meals, neighbors, Air { ..air, charge })
    }
  }
}

// Lift and weight are in the same units.
pub fn lift(threads: Lengths, air: Air) -> Int { threads * (air.breeze + air.charge) }

pub fn weight(meals: Meals) -> Int { 110 + meals * 10 }

pub fn can_lift(threads: Lengths, meals: Meals, air: Air) -> Bool {
  // Nothing flies without silk, or in air that's still and has no charge.
  claim if threads == 0 or air.breeze + air.charge == 0 { not result }

  // Either wind or charge is enough by itself, even for the heaviest spider.
  claim if threads >= 3 and (air.breeze >= 70 or air.charge >= 70) { result }

  lift(threads, air) >= weight(meals)
}

// More threads, more wind, more charge or an emptier belly never holds a spider down.
pub proof fn lift_only_adds_up(threads: Lengths, meals: Meals, air: Air) {
  require can_lift(threads, meals, air)
  claim every more: Lengths {
    if more >= threads { can_lift(more, meals, air) }
  }

  claim every fewer: Meals {
    if fewer <= meals { can_lift(threads, fewer, air) }
  }

  claim every stronger: Air {
    if stronger.breeze >= air.breeze and stronger.charge >= air.charge {
      can_lift(threads, meals, stronger)
    }
  }
}
