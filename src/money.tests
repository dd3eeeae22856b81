expect share(400_000, 10) == 40_000
expect share(0.99, 50) == 0.49
expect share(Cash.units(Int.max_value()), 100) == Cash.units(Int.max_value())

expect reaches_share(30, 100, 30)
expect not reaches_share(29.99, 100, 30)
expect not reaches_share(0.49, 0.99, 50)

expect interest_on(100_000 * 365, 12) == 120
expect interest_on(729, 100) == 0.01
expect interest_on(i128(Int.max_value()) * 365, 100) == Cash.units(Int.max_value())
expect interest_on(i128(Int.max_value()) * 366, 100) is none

expect shortfall(10, 4) == 6
expect shortfall(10, 12) == 0
