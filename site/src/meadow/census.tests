import ../rules/helpers { send_up }
import ../rules/takeoff { Air }
import ./world { World }

test "a census counts each spider where it stands, and a flier nowhere" {
  var colony = Colony()
  for (boldness, patch) in [(90, 0), (60, 1), (71, 47), (20, 36)] {
    colony.add_founder(boldness, patch)
  }

  for _ in 0..5 { colony.feed(0) }
  for _ in 0..3 { colony.pay_out(0) }
  expect colony.launch(0, Air { breeze: 30, charge: 50 })

  census = Census(colony)
  expect census.surveys.map(one => one.spiders) == [2, 0, 0, 1]
  expect census.surveys.map(one => one.boldness) == [some(66), none, none, some(20)]
  expect (census.aloft, census.silk_in_bodies, census.silk_in_air, census.silk_fallen)
    == (1, 2, 3, 0)
}

test "a place's generation is the average of those who live there, to the nearest one" {
  var colony = Colony()
  colony.add_founder(50, 22)
  colony.add_founder(50, 30)
  for _ in 0..4 { colony.feed(0) }
  expect colony.hatch(0, 0) and colony.hatch(0, 0)
  expect Census(colony).surveys.map(one => one.generation) == [none, some(2), some(1), none]
}

// The meadow's average swings with each thundercloud, so this looks over two whole minutes.
test "within ten minutes, the islands' spiders have grown more timid than the meadow's" {
  set_time_limit(5m)
  var world = World.new(each(1, 2, 3)), meadow = 0, islands = 0
  world.advance(480)
  for _ in 0..12 {
    world.advance(10)
    boldness = Census(world.colony).surveys.map(one => one.boldness else panic("a place is empty"))
    meadow += boldness[0]
    islands += boldness[1..].sum() / 3
  }

  expect islands / 12 <= meadow / 12 - 8
}

test "boldness falls in ten bands, of which the last takes 100, and a flier is in none" {
  var colony = Colony()
  for boldness in [0, 9, 10, 89, 90, 100] { colony.add_founder(boldness, 36) }
  expect survey_of(:pebble, colony).bands == [2, 1, 0, 0, 0, 0, 0, 0, 1, 2]

  send_up(edit colony, 5)
  expect survey_of(:pebble, colony).bands == [2, 1, 0, 0, 0, 0, 0, 0, 1, 1]
  expect survey_of(:tussock, colony).bands == List.filled(10, 0)
  expect survey_of(:tussock, colony).boldness is none
}

test "a spider that lands on another place was born elsewhere, but not her young, nor once she's home" {
  var colony = Colony()
  colony.add_founder(100, 31)
  send_up(edit colony, 0)
  expect Census(colony).surveys.map(one => (one.born_elsewhere, one.adrift))
    == [(0, 0), (0, 0), (0, 1), (0, 0)]

  colony.settle(0, 36)
  expect colony.hatch(0, 0)
  expect Census(colony).surveys.map(one => one.born_elsewhere) == [0, 0, 0, 1]

  send_up(edit colony, 0)
  expect Census(colony).surveys.map(one => one.adrift) == [0, 0, 0, 1]
  colony.settle(0, 30)
  expect Census(colony).surveys.all(one => one.born_elsewhere == 0)
}

test "a recount drops the flights that have ended, and follows those that are adrift to their ends" {
  var colony = Colony()
  for index in 0..7 { colony.add_founder(100, 31) }
  for index in 0..6 { send_up(edit colony, index) }
  colony.settle(0, 32)
  colony.settle(1, 36)
  colony.remove(5, 34)
  recount = Recount { time: 20s, flights: colony.flights }
  begun = survey_of(:tussock, colony, recount: recount)
  expect (begun.flights, begun.adrift) == (Flights { launched: 3 }, 3)

  send_up(edit colony, 5)
  colony.settle(2, 30)
  colony.settle(3, 42)
  colony.remove(4, 34)
  later = survey_of(:tussock, colony, recount: recount)
  expect later.flights == Flights { launched: 4, same_place: 1, elsewhere: 1, lost: 1 }
  expect later.adrift == 1
}
