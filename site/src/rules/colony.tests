const lively = Air { breeze: 30, charge: 50 }

test "silk goes from meals to the air, to the grass, and then wears away" {
  var colony = Colony()
  colony.add_founder(90, 2)
  for _ in 0..5 { colony.feed(0) }
  for _ in 0..3 { colony.pay_out(0) }
  expect colony.launch(0, lively)
  expect (colony.spiders[0].silk, colony.spiders[0].threads, colony.crowds[2]) == (2, 3, 0)

  colony.settle(0, 7)
  colony.weather(7)
  colony.weather(2)
  expect (colony.fallen[7], colony.crowds[7], colony.made, colony.weathered) == (2, 1, 5, 1)

  colony.remove(0, 7)
  expect (colony.fallen[7], colony.crowds[7], colony.spiders.size) == (4, 0, 0)
}

test "only a crowd on its own patch drives a spider out" {
  var colony = Colony()
  colony.add_founder(50, 2)
  for _ in 0..20 { colony.add_founder(50, 3) }
  expect not colony.wants_to_leave(0, lively)

  for _ in 0..20 { colony.add_founder(50, 2) }
  expect colony.neighbors(0) == 20
  expect colony.wants_to_leave(0, lively)
}
