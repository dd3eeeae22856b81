test "an amount counts from the day after it falls due" {
  var dues = Dues.new()
  dues.add(1, 3)
  expect dues.run(3, 0) == 0
  expect dues.run(1, 0) == 100
  expect dues.run(10, 0.25) == 750
  expect dues.run(10, 5) == 0
}

test "what's paid covers the earliest amounts, in whatever order they were added" {
  var dues = Dues.new()
  dues.add(4, 20)
  expect dues.run(5, 0) == 0
  dues.add(1, 5)
  dues.add(2, 5)
  dues.add(1, 0)

  // Nothing is unpaid through day 10, then 2.50 through day 20, and then 6.50.
  first = each(0..=20)
  expect dues.run(first, 1.50) + dues.run(20 - first, 1.50) == 10 * 250 + 5 * 650
}
