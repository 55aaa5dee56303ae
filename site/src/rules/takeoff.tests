const fair = Air { breeze: 20, charge: 5 }

test "a spider stays unless its urge is greater than its fear" {
  // At a boldness of 50 the two sides count equally, and the risk here is 85 + 5 - 2.
  expect fear(50, fair) == 88 * 50
  expect urge(50, 4, 29) == 88 * 50
  expect not wants_to_leave(50, 4, 29, fair)
  expect wants_to_leave(50, 4, 30, fair)
}

test "strong charge coaxes an ordinary spider, but not a timid one" {
  charged = Air { ..fair, charge: 100 }
  expect not wants_to_leave(60, 6, 8, fair)
  expect wants_to_leave(60, 6, 8, charged)
  expect not wants_to_leave(30, 6, 8, charged)
}

test "threads lift exactly their share of weight" {
  expect can_lift(6, 4, fair)
  expect not can_lift(6, 5, fair)
  expect not can_lift(5, 4, fair)
}
