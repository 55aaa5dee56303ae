// All of the spiders and all of their silk. Other modules can only change a Colony through these
// methods, so its books balance whatever they do.
import ./flights { Flights, adds_flights, keeps_outcomes }
import ./heredity { Boldness, Mutation }
import ./place { Place, place_of }
import ./spider { Facts, Patch, Spider, patch_count }
import ./takeoff { Air }

// `fallen` is the silk that lies on each patch, and `crowds` is how many spiders stand there.
// `made` and `weathered` count all the silk that has ever come from meals, and that has worn away.
// `flights` has a count for each place.
pub type Colony {
  pub readonly spiders: List<Spider> = [],
  pub readonly fallen: List<Int>,
  pub readonly crowds: List<Int>,
  pub readonly made: Int = 0,
  pub readonly weathered: Int = 0,
  pub readonly flights: List<Flights>,
} where fallen.size == patch_count and crowds.size == patch_count and flights.size == Place.all.size
  // Every length that was ever made is in a body, in the air or on the ground, or has worn away.
  claim @made
    == @spiders.sum(one => one.silk) + @spiders.sum(one => one.threads) + @fallen.sum() + @weathered
  claim every lengths in @fallen { lengths >= 0 }
  claim every patch in 0..patch_count {
    @crowds[patch] == @spiders.count(one => one.patch == patch)
  }
  // Every launch is under exactly one outcome, or else its spider is still adrift.
  claim every from: Place {
    counted = @flights[Int(from)]
    counted.launched
      == counted.same_place + counted.elsewhere + counted.lost + adrift_from(from, @spiders)
  }
  claim every counted in @flights {
    min(counted.same_place, min(counted.elsewhere, counted.lost)) >= 0
  }
  // These cover any method that's added later, too.
  claim every method except [feed] { @made == old @made }
  claim every method except [weather] { @weathered == old @weathered }
  claim every method except [remove, settle, weather] { @fallen == old @fallen }
  claim every method except [launch] { @aloft() <= old @aloft() }
  claim every method except [launch, remove, settle] { @flights == old @flights }
  claim every method { keeps_outcomes(old @flights, @flights) }
  claim every method except [add_founder, hatch, remove] {
    @spiders.size == old @spiders.size and every index, one in @spiders {
      one.boldness == old @spiders[index].boldness
        and one.birthplace == old @spiders[index].birthplace
    }
  }

pub fn adrift_from(from: Place, spiders: [Spider]) -> Size {
  spiders.count(one => one.is_aloft() and one.place == from)
}

// All the spiders but the one at `index` are as they were, and where they were in the list.
pub spec fn leaves_others(before: [Spider], after: [Spider], index: Int) -> Bool {
  after.size >= before.size and every other, one in before { other == index or after[other] == one }
}

// The item at `index` has gone, the last one has taken its place, and the rest are as they were.
pub spec fn loses_one<T: Exact>(before: [T], after: [T], index: Int) -> Bool {
  after.size == before.size - 1 and every other, one in after {
    identical(one, before[if other == index { after.size } else { other }])
  }
}

// The silk on `patch` has changed by `lengths`, and no other patch's has.
pub spec fn adds_fallen(before: [Int], after: [Int], patch: Int, lengths: Int) -> Bool {
  after.size == before.size and every other, lying in before {
    after[other] == lying + (if other == patch { lengths } else { 0 })
  }
}

pub fn Colony.new() -> Colony {
  Colony {
    fallen: List.filled(patch_count, 0),
    crowds: List.filled(patch_count, 0),
    flights: List.filled(Place.all.size, Flights {}),
  }
}

pub fn Colony.aloft(self) -> Size { @spiders.count(one => one.is_aloft()) }

// How many others stand on the same patch as this spider.
pub fn Colony.neighbors(self, index: Size) -> Size {
  require index < @spiders.size
  claim if @spiders[index].patch is some(patch) {
    result == @spiders.count(one => one.patch == patch) - 1
  }

  patch = @spiders[index].patch else return 0
  @crowds[patch] - 1
}

// ## Arriving and leaving

pub fn Colony.add_founder(edit self, boldness: Boldness, patch: Patch) {
  claim @spiders.size == old @spiders.size + 1 and @spiders[..old @spiders.size] == old @spiders
  claim @spiders[old @spiders.size].facts() == Facts {
    boldness,
    generation: 1,
    meals: 0,
    silk: 0,
    threads: 0,
    patch,
    place: place_of(patch),
    birthplace: place_of(patch),
  }

  @spiders.push(Spider.founder(boldness, patch))
  @crowds[patch] += 1
}

// Returns whether a spiderling hatched. If one did, it's the last of the spiders.
pub fn Colony.hatch(edit self, mother: Size, mutation: Mutation) -> Bool {
  require mother < @spiders.size

  spec before = old @spiders[mother].facts()
  spec child = old @spiders.size

  claim result == (before.patch is not none and before.meals >= 2)
  claim @spiders.size == old @spiders.size + (if result { 1 } else { 0 })
  claim leaves_others(old @spiders, @spiders, mother)
  claim @spiders[mother].facts()
    == Facts { ..before, meals: before.meals - (if result { 2 } else { 0 }) }
  claim if result { -6 <= @spiders[child].boldness - before.boldness <= 6 }
  claim if result {
    @spiders[child].facts() == Facts {
      boldness: (before.boldness + mutation).clamp(0, 100),
      generation: before.generation + 1,
      meals: 2,
      silk: 0,
      threads: 0,
      patch: before.patch,
      place: before.place,
      birthplace: before.place,
    }
  }

  patch = @spiders[mother].patch else return false
  spiderling = @spiders[mother].breed(mutation) else return false
  @spiders.push(spiderling)
  @crowds[patch] += 1
  true
}

// The spider dies, and leaves all of its silk on `patch`. The last spider takes its index. If
// it was adrift, its flight is lost.
pub fn Colony.remove(edit self, index: Size, patch: Patch) {
  require index < @spiders.size
  claim loses_one(old @spiders, @spiders, index)
  claim adds_fallen(
    old @fallen,
    @fallen,
    patch,
    old (@spiders[index].silk + @spiders[index].threads),
  )
  claim adds_flights(old @flights, @flights, old @spiders[index].place, Flights {
    lost: if old @spiders[index].is_aloft() { 1 } else { 0 },
  })

  dead = @spiders.swap_remove(index)
  if dead.patch is some(home) { @crowds[home] -= 1 } else { @flights[Int(dead.place)].lost += 1 }
  @fallen[patch] += dead.silk + dead.threads
}

// ## Meals

// This is the only way that silk is made.
pub fn Colony.feed(edit self, index: Size) {
  require index < @spiders.size

  spec before = old @spiders[index].facts()
  spec spun = if before.silk + before.threads < 6 { 1 } else { 0 }

  claim @made == old @made + spun
  claim @spiders[index].facts()
    == Facts { ..before, meals: min(before.meals + 1, 10), silk: before.silk + spun }
  claim leaves_others(old @spiders, @spiders, index)

  @made += @spiders[index].eat()
}

// Returns false if the spider had nothing left to live on.
pub fn Colony.digest(edit self, index: Size) -> Bool {
  require index < @spiders.size

  spec before = old @spiders[index].facts()

  claim result == (before.meals > 0)
  claim @spiders[index].facts() == Facts { ..before, meals: max(before.meals - 1, 0) }
  claim leaves_others(old @spiders, @spiders, index)

  @spiders[index].digest()
}

// ## Flying

// The spider lets out one length, if it has any left.
pub fn Colony.pay_out(edit self, index: Size) {
  require index < @spiders.size

  spec before = old @spiders[index].facts()
  spec let_out = min(before.silk, 1)

  claim @spiders[index].facts()
    == Facts { ..before, silk: before.silk - let_out, threads: before.threads + let_out }
  claim leaves_others(old @spiders, @spiders, index)

  @spiders[index].pay_out()
}

pub fn Colony.wants_to_leave(self, index: Size, air: Air) -> Bool {
  require index < @spiders.size

  @spiders[index].wants_to_leave(@neighbors(index), air)
}

// The launch rule. It counts the crowd for itself, so it doesn't rest on `crowds`.
pub spec fn Colony.is_ready(self, index: Int, air: Air) -> Bool {
  require 0 <= index < @spiders.size

  one = @spiders[index]
  neighbors = @spiders.count(other => other.patch == one.patch) - 1
  not one.is_aloft()
    and takeoff.urge(one.boldness, one.meals, neighbors) > takeoff.fear(one.boldness, air)
    and takeoff.lift(one.threads, air) >= takeoff.weight(one.meals)
}

// No other method puts a spider in the air. Returns whether it went.
pub fn Colony.launch(edit self, index: Size, air: Air) -> Bool {
  require index < @spiders.size

  spec before = old @spiders[index].facts()

  claim result == old @is_ready(index, air)
  claim @spiders[index].facts() == (if result { Facts { ..before, patch: none } } else { before })
  claim leaves_others(old @spiders, @spiders, index)
  claim @aloft() == old @aloft() + (if result { 1 } else { 0 })
  claim adds_flights(old @flights, @flights, old @spiders[index].place, Flights {
    launched: if result { 1 } else { 0 },
  })

  // Nothing flies for no reason, whatever the formulas for urge, fear, lift and weight become.
  claim if before.threads == 0 or air.breeze + air.charge == 0 { not result }
  claim if before.boldness == 0 { not result }
  claim if before.meals == 10 and old @spiders.count(one => one.patch == before.patch) == 1 {
    not result
  }

  patch = @spiders[index].patch else return false
  neighbors = @neighbors(index)
  if not @spiders[index].launch(neighbors, air) { return false }
  @crowds[patch] -= 1
  @flights[Int(@spiders[index].place)].launched += 1
  true
}

// The spider stands on `patch`, and any threads that it had out fall there. If it was adrift, it
// has landed.
pub fn Colony.settle(edit self, index: Size, patch: Patch) {
  require index < @spiders.size

  spec was = old @spiders[index]
  spec landings = if was.is_aloft() { 1 } else { 0 }

  claim @spiders[index].facts()
    == Facts { ..was.facts(), threads: 0, patch, place: place_of(patch) }
  claim leaves_others(old @spiders, @spiders, index)
  claim adds_fallen(old @fallen, @fallen, patch, was.threads)
  claim adds_flights(
    old @flights,
    @flights,
    was.place,
    if place_of(patch) == was.place {
      Flights { same_place: landings }
    } else {
      Flights { elsewhere: landings }
    },
  )

  from = @spiders[index].place
  if @spiders[index].patch is some(home) {
    @crowds[home] -= 1
  } else if place_of(patch) == from {
    @flights[Int(from)].same_place += 1
  } else {
    @flights[Int(from)].elsewhere += 1
  }

  @fallen[patch] += @spiders[index].settle(patch)
  @crowds[patch] += 1
}

// One length on this patch wears away, if there is one. This is the only way that silk is lost.
pub fn Colony.weather(edit self, patch: Patch) {
  claim adds_fallen(old @fallen, @fallen, patch, -min(old @fallen[patch], 1))
  claim @spiders == old @spiders

  if @fallen[patch] == 0 { return }
  @fallen[patch] -= 1
  @weathered += 1
}
