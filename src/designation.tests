fn early_october(order: OrderLetter, cycle: Cycle) -> Provisional {
  Provisional { year: 2007, half_month: 'T', cycle, order }
}

test "the alphabet skips I" {
  for index, letter in "ABCDEFGHJKLMNOPQRSTUVWXYZ".bytes { expect letter_at(index) == letter }
}

test "places run through the alphabet, and then on to the next cycle" {
  expect early_october('A', 0).place() == 1
  expect early_october('H', 0).place() == 8
  expect early_october('J', 0).place() == 9
  expect early_october('Z', 0).place() == 25
  expect early_october('A', 1).place() == 26
  expect early_october('A', 418).place() == 10_451
}

test "the half-months cover a year in order, and split each month after the 15th" {
  year = each(1900, 2000, 2007, 2024)
  var next = time.Date.of(year, 1, 1)
  for half_month in "ABCDEFGHJKLMNOPQRSTUVWXY".bytes {
    (first, last) = Provisional { year, half_month, cycle: 0, order: 'A' }.dates()
    expect next == first
    expect first.month == last.month and (first.day == 16 or last.day == 15)
    next = last.plus_days(1)
  }

  expect next == time.Date.of(year + 1, 1, 1)
}
