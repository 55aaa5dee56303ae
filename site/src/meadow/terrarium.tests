import ./land
import ./stems

fn play(edit terrarium: Terrarium, frames: Int, frame: Duration) {
  for _ in 0..frames { terrarium.advance(frame) }
}

test "the page opens on world 1, fourteen seconds after its founders" {
  var grown = World.new(1)
  grown.advance(14)
  expect Terrarium().world == grown
  expect Terrarium().seen() == grown
}

test "a world has the same history however its time is cut into frames" {
  var steady = Terrarium(), other = Terrarium()
  play(edit steady, 60, 100ms)
  (frames, frame) = each((6, 1s), (180, 33_333us), (864, 6944us), (16, 375ms))
  play(edit other, frames, frame)
  expect other.world == steady.world
}

// With no balloon a spider goes less than 2.4 in a step, so less than 0.4 in one of these frames.
test "spiders, fish and weather move a little at every frame, and not a lot at every step" {
  var terrarium = Terrarium(), crossings = 0, leaps = 0
  terrarium.advance(20s)
  for _ in 0..300 {
    before = terrarium.seen()
    terrarium.advance(16_667us)
    after = terrarium.seen()
    expect 0.016 < after.weather.time - before.weather.time < 0.017

    bodies = Map.of(before.bodies, one => (one.id, one))
    for one in after.bodies {
      was = bodies.get(one.id) else continue
      across = (one.at.x - was.at.x).abs()
      if across > land.width / 2 { crossings += 1 }
      moved = shading.vec2(min(across, land.width - across), one.at.y - was.at.y).length()
      expect moved < 0.4 and (one.heading - was.heading).length() < 0.2
      if was.activity is :flying(_) and one.activity is :flying(_) { expect moved > 0 }
    }

    for fish in after.leaps {
      was = before.leaps.first_where(other => other.prey == fish.prey) else continue
      expect 0.016 < fish.age - was.age < 0.017
      leaps += 1
    }
  }

  expect crossings > 0 and leaps > 0
}

test "when a strong wind drops to a calm nobody on tiptoe jumps, and soon nothing stirs" {
  var terrarium = Terrarium(Conditions { wind: :strong }), watched = 0
  terrarium.set_conditions(Conditions { wind: :calm })
  for _ in 0..50 {
    places = Map.of(terrarium.world.bodies, one => (one.id, one.at))
    terrarium.advance(100ms)
    for one in terrarium.world.bodies.filter(
      one => one.activity is :tiptoeing(_) and one.elapsed > 0
    ) {
      // If the wind stopped at once, a tip would spring back by up to 5.
      expect (one.at - (places.get(one.id) else panic("it hatched on tiptoe"))).length() < 0.6
      watched += 1
    }
  }

  expect watched > 500
  calm = terrarium.world.weather
  expect every x in 0..240 { calm.air_at(shading.vec2(F32(x), 20)).breeze == 0 }
  terrarium.advance(750ms)
  expect stems.all.all(stem => stem.tip(terrarium.seen().weather) == stem.tip(calm))
}
