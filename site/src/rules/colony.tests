import ./helpers { send_up }

const lively = Air { breeze: 30, charge: 50 }

test "silk goes from meals to the air, to the grass, and then wears away" {
  var colony = Colony()
  colony.add_founder(90, 2)
  for _ in 0..5 { colony.feed(0) }
  for _ in 0..3 { colony.pay_out(0) }
  expect colony.launch(0, lively)
  expect (colony.spiders[0].silk, colony.spiders[0].threads, colony.crowds[2]) == (2, 3, 0)

  colony.settle(0, 7)
  colony.weather(7)
  colony.weather(2)
  expect (colony.fallen[7], colony.crowds[7], colony.made, colony.weathered) == (2, 1, 5, 1)

  colony.remove(0, 7)
  expect (colony.fallen[7], colony.crowds[7], colony.spiders.size) == (4, 0, 0)
}

test "only a crowd on its own patch drives a spider out" {
  var colony = Colony()
  colony.add_founder(50, 2)
  for _ in 0..20 { colony.add_founder(50, 3) }
  expect not colony.wants_to_leave(0, lively)

  for _ in 0..20 { colony.add_founder(50, 2) }
  expect colony.neighbors(0) == 20
  expect colony.wants_to_leave(0, lively)
}

test "five flights from Tussock are each counted once, and one that settles Pebble starts afresh" {
  var colony = Colony()
  for index in 0..5 {
    colony.add_founder(100, 31)
    send_up(edit colony, index)
  }

  colony.settle(0, 32)
  colony.settle(1, 36)
  colony.settle(2, 42)
  colony.remove(3, 34)
  tussock = Flights { launched: 5, same_place: 1, elsewhere: 2, lost: 1 }
  expect colony.flights == [Flights {}, Flights {}, tussock, Flights {}]
  expect Place.all.map(from => adrift_from(from, colony.spiders)) == [0, 0, 1, 0]

  expect colony.hatch(1, 0)
  expect (colony.spiders[1].birthplace, colony.spiders[4].birthplace) == (:tussock, :pebble)
  send_up(edit colony, 1)
  expect colony.flights == [Flights {}, Flights {}, tussock, Flights { launched: 1 }]
}

test "the meadow is one place on both sides of the lake, and walking or dying there is no flight" {
  var colony = Colony()
  colony.add_founder(100, 17)
  send_up(edit colony, 0)
  colony.settle(0, 42)
  colony.settle(0, 43)
  colony.remove(0, 43)
  expect colony.flights[Int(Place.meadow)] == Flights { launched: 1, same_place: 1 }
}
