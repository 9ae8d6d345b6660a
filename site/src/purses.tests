test "coins go round from a rider to a driver, to the till and back" {
  var purses = Purses.new()
  purses.pay_fare(7, 2, 3)
  expect (purses.riders[7], purses.drivers[2], purses.till) == (5, 3, 400)

  expect not purses.spend(2, 4)
  expect purses.spend(2, 2)
  expect (purses.drivers[2], purses.till) == (1, 402)

  purses.earn(7)
  purses.earn(7)
  expect (purses.riders[7], purses.till) == (8, 399)
}

test "the till pays out no more than it has" {
  var purses = Purses.new()
  for rider in 0..rider_count {
    if purses.riders[rider] >= 3 { purses.pay_fare(rider, 0, 3) }
    purses.earn(rider)
  }

  // 400 coins make up 133 fares of three, and there's one left for the next rider.
  expect purses.till == 0
  expect purses.riders[132..135] == [8, 6, 5]
}
