// The world and its control, as the page has them. The page can look at all of them, but can only
// let time pass, move the balloon, change the conditions and count the flights afresh.
import shading { Vec2 }
import ../rules/colony { adrift_from }
import ../rules/flights { Flights, keeps_outcomes }
import ../rules/place { Place }
import ./balloon { Balloon, Grip }
import ./census { Census, Recount }
import ./climate { Conditions }
import ./control { Control }
import ./history { History }
import ./weather { Weather, no_balloon }
import ./world { World, WorldNumber, step_seconds }

// The page opens on a world that has run just long enough for some spiders to be in the air.
const opening = 14s

// The conditions became these, at this time since the founders.
pub data Mark { time: Duration, conditions: Conditions }

// The world only takes whole steps, so that its history doesn't depend on the frames. It runs ahead
// of the viewer by `lead`, which is less than a step. `earlier` is the weather of the step before.
// The one balloon is kept here, since it moves at every frame, even during a pause. `first_felt` is
// the time since the founders at which a step first began with it charged. From then on each step
// is told its place and charge, and until then the world isn't told of it at all.
pub type Terrarium {
  pub readonly world: World,
  pub readonly history: History,
  pub readonly marks: List<Mark> = [],
  pub readonly balloon: Balloon = Balloon {},
  pub readonly first_felt: Duration? = none,
  pub readonly recount: Recount? = none,
  pub readonly control: Control,
  earlier: Weather,
  lead: Duration = 0s,
}
  // Many claims hold of a world that's in step, and this one always is.
  claim @world.is_in_step()
  // The control is the same age as the world, and only the passing of time changes it.
  claim @control.history.steps == @history.steps
  claim every method { @control.number == old @control.number }
  claim every method except [advance] { identical(@control, old @control) }
  // Nothing parts the world from its control without leaving a record.
  claim if @first_felt is none
      and @marks.is_empty()
      and @world.climate.conditions == climate.ordinary {
        identical(@world, @control.world) and identical(@history, @control.history)
      }
  claim every method except [advance] { @first_felt == old @first_felt }
  claim every method except [set_conditions] {
    @marks == old @marks and @world.climate.conditions == old @world.climate.conditions
  }
  // A recount only takes off flights that the world has had.
  claim if @recount is some(start) { keeps_outcomes(start.flights, @world.colony.flights) }
  // Nothing begins a new count of flights unasked.
  claim every method except [count_afresh] { @recount == old @recount }

pub fn Terrarium.new(
  number: WorldNumber = 1,
  conditions: Conditions = climate.ordinary,
) -> Terrarium {
  claim result.control.number == number and result.marks.is_empty() and result.recount is none
  claim result.first_felt is none and result.conditions() == conditions

  founders = World.new(u32(number), conditions)
  var terrarium = Terrarium {
    history: History(founders.colony),
    control: Control(number),
    earlier: founders.weather,
    world: founders,
  }

  terrarium.advance(opening)
  terrarium
}

pub fn Terrarium.advance(edit self, time: Duration) {
  // Any charge is felt as soon as the world takes a step, and only the first time is recorded.
  claim if old (@first_felt is none and @balloon.charge != 0)
      and @history.steps > old @history.steps {
    @first_felt == old @history.elapsed()
  } else {
    @first_felt == old @first_felt
  }

  @lead -= time
  while @lead < 0s {
    if @first_felt is none and @balloon.charge != 0 { @first_felt = @history.elapsed() }
    felt = if @first_felt is none { no_balloon } else { @balloon.point_charge() }
    @earlier = @world.weather
    @world.advance(step_seconds, balloon: felt)
    @history.note_step(@world.colony)
    @control.step()
    @lead += world.step_time
  }
}

// A copy of the world at the viewer's moment, between its last two steps, so that motion is smooth.
pub fn Terrarium.seen(self) -> World {
  claim identical(result.colony, @world.colony) and result.bodies.size == @world.bodies.size

  share = F32(@lead.float_seconds()) / step_seconds
  var seen = copy @world
  seen.time -= @lead.float_seconds()
  seen.weather = @world.weather.rewound(@earlier, share, F32(seen.time % weather.cycle_seconds))
  for edit body in seen.bodies { body.rewind(share, step_seconds) }
  for edit fish in seen.leaps { fish.age -= share * step_seconds }
  seen
}

// `hand` is none while the viewer isn't holding the balloon.
pub fn Terrarium.move_balloon(edit self, hand: Vec2?, grip: Grip, seconds: F32) {
  // It only ever acts on the spiders through the air of a later step.
  claim identical(@world, old @world)

  @balloon.follow(hand, grip, seconds)
}

pub fn Terrarium.conditions(self) -> Conditions { @world.climate.conditions }

pub fn Terrarium.set_conditions(edit self, conditions: Conditions) {
  // No spider is touched, until the next step brings it the new weather.
  claim identical(@world, World { ..old @world, climate: @world.climate })
  claim @conditions() == conditions
  claim @marks.size == old @marks.size + (if conditions == old @conditions() { 0 } else { 1 })

  if conditions == @conditions() { return }
  @marks.push(Mark { time: @history.elapsed(), conditions })
  @world.climate.change(conditions, @world.time)
}

pub fn Terrarium.census(self) -> Census {
  claim result.surveys.size == 4 and every place: Place {
    result.surveys[Int(place)].is_true_of(place, @world.colony, @recount)
  }

  // Whenever the count began, no figure is below zero, and no flier has gone missing from it.
  claim every one in result.surveys {
    one.flights.same_place >= 0
      and one.flights.elsewhere >= 0
      and one.flights.lost >= 0
      and 0 <= one.adrift <= one.flights.launched
  }

  claim result.surveys.sum(one => one.adrift) == result.aloft

  Census(@world.colony, recount: @recount)
}

pub fn Terrarium.count_afresh(edit self) {
  // The world, its control, their histories and the marks are all as they were.
  claim identical(self, Terrarium { ..old self, recount: @recount })
  claim @recount?.time == @history.elapsed()

  // No flight that has ended is left in the count, and none that's adrift has gone from it.
  claim every place: Place {
    @census().surveys[Int(place)].flights
      == Flights { launched: adrift_from(place, @world.colony.spiders) }
  }

  @recount = Recount { time: @history.elapsed(), flights: @world.colony.flights }
}
