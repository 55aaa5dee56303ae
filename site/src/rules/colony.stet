// All of the spiders and all of their silk. Other modules can only change a Colony through these
// methods, so its books balance whatever they do.
import ./heredity { Boldness, Mutation }
import ./spider { Patch, Spider, patch_count }
import ./takeoff { Air }

// `fallen` is the silk that lies on each patch, and `crowds` is how many spiders stand there.
// `made` and `weathered` count all the silk that has ever come from meals, and that has worn away.
pub type Colony {
  pub readonly spiders: List<Spider> = [],
  pub readonly fallen: List<Int>,
  pub readonly crowds: List<Int>,
  pub readonly made: Int = 0,
  pub readonly weathered: Int = 0,
} where fallen.size == patch_count and crowds.size == patch_count
  // Every length that was ever made is in a body, in the air or on the ground, or has worn away.
  claim @made
    == @spiders.sum(one => one.silk) + @spiders.sum(one => one.threads) + @fallen.sum() + @weathered
  claim every lengths in @fallen { lengths >= 0 }
  claim every patch in 0..patch_count {
    @crowds[patch] == @spiders.count(one => one.patch == patch)
  }

pub fn Colony.new() -> Colony {
  Colony { fallen: List.filled(patch_count, 0), crowds: List.filled(patch_count, 0) }
}

pub fn Colony.aloft(self) -> Size { @spiders.count(one => one.is_aloft()) }

// How many others stand on the same patch as this spider.
pub fn Colony.neighbors(self, index: Size) -> Size {
  require index < @spiders.size
  claim if @spiders[index].patch is some(patch) {
    result == @spiders.count(one => one.patch == patch) - 1
  }

  patch = @spiders[index].patch else return 0
  @crowds[patch] - 1
}

// ## Arriving and leaving

pub fn Colony.add_founder(edit self, boldness: Boldness, patch: Patch) {
  claim @made == old @made and @weathered == old @weathered
  claim @aloft() == old @aloft()

  @spiders.push(Spider.founder(boldness, patch))
  @crowds[patch] += 1
}

// Returns whether a spiderling hatched. If one did, it's the last of the spiders.
pub fn Colony.hatch(edit self, mother: Size, mutation: Mutation) -> Bool {
  require mother < @spiders.size
  claim @made == old @made and @weathered == old @weathered
  claim @spiders.size == old @spiders.size + (if result { 1 } else { 0 })
  claim if result {
    -6 <= @spiders[@spiders.size - 1].boldness - @spiders[mother].boldness <= 6
  }

  claim @aloft() == old @aloft()

  patch = @spiders[mother].patch else return false
  child = @spiders[mother].breed(mutation) else return false
  @spiders.push(child)
  @crowds[patch] += 1
  true
}

// The spider dies, and leaves all of its silk on `patch`. The last spider takes its index.
pub fn Colony.remove(edit self, index: Size, patch: Patch) {
  require index < @spiders.size
  claim @made == old @made and @weathered == old @weathered
  claim @spiders.size == old @spiders.size - 1
  claim @fallen[patch] == old (@fallen[patch] + @spiders[index].silk + @spiders[index].threads)
  claim @aloft() <= old @aloft()

  dead = @spiders.swap_remove(index)
  if dead.patch is some(home) { @crowds[home] -= 1 }
  @fallen[patch] += dead.silk + dead.threads
}

// ## Meals

// This is the only way that silk is made.
pub fn Colony.feed(edit self, index: Size) {
  require index < @spiders.size
  claim old @made <= @made <= old @made + 1 and @weathered == old @weathered
  claim @aloft() == old @aloft()

  @made += @spiders[index].eat()
}

// Returns false if the spider had nothing left to live on.
pub fn Colony.digest(edit self, index: Size) -> Bool {
  require index < @spiders.size
  claim @made == old @made and @weathered == old @weathered
  claim @aloft() == old @aloft()

  @spiders[index].digest()
}

// ## Flying

pub fn Colony.pay_out(edit self, index: Size) {
  require index < @spiders.size
  claim @made == old @made and @weathered == old @weathered
  claim @aloft() == old @aloft()

  @spiders[index].pay_out()
}

pub fn Colony.wants_to_leave(self, index: Size, air: Air) -> Bool {
  require index < @spiders.size

  @spiders[index].wants_to_leave(@neighbors(index), air)
}

// No other method puts a spider in the air. Returns whether it went.
pub fn Colony.launch(edit self, index: Size, air: Air) -> Bool {
  require index < @spiders.size

  spec before = old @spiders[index]
  spec is_able = takeoff.lift(before.threads, air) >= takeoff.weight(before.meals)

  claim result == (not before.is_aloft() and old @wants_to_leave(index, air) and is_able)
  claim @spiders[index].is_aloft() == (result or before.is_aloft())
  claim @made == old @made and @weathered == old @weathered
  claim @aloft() == old @aloft() + (if result { 1 } else { 0 })

  patch = @spiders[index].patch else return false
  neighbors = @neighbors(index)
  if not @spiders[index].launch(neighbors, air) { return false }
  @crowds[patch] -= 1
  true
}

// The spider stands on `patch`, and any threads that it had out fall there.
pub fn Colony.settle(edit self, index: Size, patch: Patch) {
  require index < @spiders.size
  claim @fallen[patch] == old (@fallen[patch] + @spiders[index].threads)
  claim @made == old @made and @weathered == old @weathered
  claim @aloft() <= old @aloft()

  if @spiders[index].patch is some(home) { @crowds[home] -= 1 }
  @fallen[patch] += @spiders[index].settle(patch)
  @crowds[patch] += 1
}

// One length on this patch wears away, if there is one. This is the only way that silk is lost.
pub fn Colony.weather(edit self, patch: Patch) {
  claim @fallen[patch] == max(old @fallen[patch] - 1, 0)
  claim @made == old @made and @spiders == old @spiders

  if @fallen[patch] == 0 { return }
  @fallen[patch] -= 1
  @weathered += 1
}
