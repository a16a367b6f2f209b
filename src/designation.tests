fn early_october(order: OrderLetter, cycle: Cycle) -> Provisional {
  Provisional { year: 2007, half_month: 'T', cycle, order }
}

test "the alphabet skips I" {
  for index, letter in "ABCDEFGHJKLMNOPQRSTUVWXYZ".bytes { expect letter_at(index) == letter }
}

test "places run through the alphabet, and then on to the next cycle" {
  expect early_october('A', 0).place() == 1
  expect early_october('H', 0).place() == 8
  expect early_october('J', 0).place() == 9
  expect early_october('Z', 0).place() == 25
  expect early_october('A', 1).place() == 26
  expect early_october('A', 418).place() == 10_451
}
