// One spider's life, in whole numbers. Other modules can only change it through these methods.
import ./heredity { Boldness, Mutation }
import ./place { Place, place_of }
import ./takeoff { Air, Lengths, Meals, full_belly, most_silk }

// The world is a row of patches, from west to east.
pub const patch_count = 48

pub type Patch = Int where 0 <= it < patch_count

pub const meals_per_egg = 2

// `silk` is in its body, and `threads` are the lengths that it has let out on the air. `patch` is
// where it stands, and is none from when it launches until it lands. `place` is that patch's, or
// the one that it launched from while it's adrift.
pub type Spider {
  pub readonly boldness: Boldness,
  pub readonly generation: Int,
  pub readonly meals: Meals,
  pub readonly silk: Lengths = 0,
  pub readonly threads: Lengths = 0,
  pub readonly patch: Patch?,
  pub readonly place: Place,
  pub readonly birthplace: Place,
}
  claim @silk + @threads <= most_silk
  claim if @patch is some(patch) { place_of(patch) == @place }

// Other modules can't build a Spider, so their claims describe one by these.
pub spec data Facts {
  boldness: Int,
  generation: Int,
  meals: Int,
  silk: Int,
  threads: Int,
  patch: Patch?,
  place: Place?,
  birthplace: Place?,
}

pub spec fn Spider.facts(self) -> Facts {
  Facts {
    boldness: @boldness,
    generation: @generation,
    meals: @meals,
    silk: @silk,
    threads: @threads,
    patch: @patch,
    place: @place,
    birthplace: @birthplace,
  }
}

fn dry_place(patch: Patch) -> Place { place_of(patch) else panic("nobody stands on open water") }

pub fn Spider.founder(boldness: Boldness, patch: Patch) -> Spider {
  claim result.patch == patch and result.silk + result.threads == 0

  place = dry_place(patch)
  Spider { boldness, generation: 1, meals: 0, patch, place, birthplace: place }
}

pub fn Spider.is_aloft(self) -> Bool { @patch is none }

// A spider that's adrift belongs to no place.
pub fn Spider.lives_on(self, place: Place) -> Bool { not @is_aloft() and @place == place }

pub fn Spider.wants_to_leave(self, neighbors: Size, air: Air) -> Bool {
  takeoff.wants_to_leave(@boldness, @meals, neighbors, air)
}

// Whether this air would lift it, if it let out all the silk that it has.
pub fn Spider.could_fly(self, air: Air) -> Bool { takeoff.can_lift(@silk + @threads, @meals, air) }

// A meal also makes one length of silk, if there's room for it. Returns how many it made.
pub fn Spider.eat(edit self) -> Lengths {
  claim @meals == min(old @meals + 1, full_belly)
  claim result == (if old @silk + @threads < most_silk { 1 } else { 0 })
  claim @silk == old @silk + result
  claim self == Spider { ..old self, meals: @meals, silk: @silk }

  @meals = min(@meals + 1, full_belly)
  if @silk + @threads == most_silk { return 0 }
  @silk += 1
  1
}

// Uses up a meal. Returns false if there was none left.
pub fn Spider.digest(edit self) -> Bool {
  claim result == (old @meals > 0)
  claim @meals == max(old @meals - 1, 0)
  claim self == Spider { ..old self, meals: @meals }

  if @meals == 0 { return false }
  @meals -= 1
  true
}

// Lets one length out on the air, if the spider has any left.
pub fn Spider.pay_out(edit self) {
  claim @threads == old @threads + min(old @silk, 1)
  claim @silk + @threads == old @silk + old @threads
  claim self == Spider { ..old self, silk: @silk, threads: @threads }

  if @silk == 0 { return }
  @silk -= 1
  @threads += 1
}

// This is the only way into the air. Returns whether the spider went.
pub fn Spider.launch(edit self, neighbors: Size, air: Air) -> Bool {
  spec is_willing =
    takeoff.urge(old @boldness, old @meals, neighbors) > takeoff.fear(old @boldness, air)
  spec is_able = takeoff.lift(old @threads, air) >= takeoff.weight(old @meals)

  claim result == (not old @is_aloft() and is_willing and is_able)
  claim if result { self == Spider { ..old self, patch: none } } else { self == old self }
  claim if result { @threads > 0 and @boldness > 0 }

  if @is_aloft() or not @wants_to_leave(neighbors, air) { return false }
  if not takeoff.can_lift(@threads, @meals, air) { return false }
  @patch = none
  true
}

// Stands the spider on a patch, after a flight or a wait that came to nothing. Returns how many
// threads it lets go of.
pub fn Spider.settle(edit self, patch: Patch) -> Lengths {
  claim result == old @threads
  claim self == Spider { ..old self, threads: 0, patch, place: @place }

  (@patch, @place) = (patch, dry_place(patch))
  replace(edit @threads, 0)
}

// Spends meals on one spiderling, which hatches beside its mother and has no silk yet.
pub fn Spider.breed(edit self, mutation: Mutation) -> Spider? {
  claim (result is none) == (@is_aloft() or old @meals < meals_per_egg)
  claim self == Spider { ..old self, meals: @meals }
  claim @meals + (result?.meals else 0) == old @meals
  claim if result is some(child) {
    child.boldness == heredity.inherit(@boldness, mutation)
      and child.generation == @generation + 1
      and child.patch == @patch
      and child.birthplace == @place
      and child.silk + child.threads == 0
  }

  if @is_aloft() or @meals < meals_per_egg { return none }
  @meals -= meals_per_egg
  Spider {
    boldness: heredity.inherit(@boldness, mutation),
    generation: @generation + 1,
    meals: meals_per_egg,
    patch: @patch,
    place: @place,
    birthplace: @place,
  }
}
