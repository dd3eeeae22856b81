test "a day is read and shown as a date" {
  day = Day.read("2028-02-28") else panic("that's a date")
  expect "{day.plus(1)}" == "2028-02-29"
  expect Day.read("2027-02-29") is none
}

test "a day outside the calendar isn't shown as a date" {
  first = Day.read("0000-01-01") else panic("that's a date")
  last = Day.read("9999-12-31") else panic("that's a date")
  expect "{first.plus(-1)}" == "a day before 0000-01-01"
  expect "{last.plus(1)}" == "a day after 9999-12-31"
  expect Days.of(last.days_since(first)) is not none
}

test "suspended days in a row are one suspension" {
  var clock = BuyerClock.new(0)
  clock.advance_to(12, 10)
  clock.advance_to(15, 10)
  expect clock.is_suspended()
  clock.advance_to(20, 17)
  clock.advance_to(21, none)
  expect not clock.is_suspended()
  expect clock.suspensions == [Span { first: 10, last: 15 }, Span { first: 17, last: 20 }]
}

type Few = Int where 0 <= it <= 6

test "the clock agrees with counting the days one by one" (
  stretches: List<(Few, Few?)>,
  start: Few,
  days: Few,
) {
  var clock = BuyerClock.new(0), suspended = Set<Int>(), today = 0
  for (length, suspended_after) in stretches {
    from = suspended_after.map(after => today + after)
    for day in today + 1..=today + length {
      if from is some(first) and day >= first { suspended.add(day) }
    }

    today += length
    clock.advance_to(Day(today), from.map(first => Day(first)))
  }

  var end: Int = start, counted = 0
  while counted < days or suspended.has(end) {
    end += 1
    if not suspended.has(end) { counted += 1 }
  }

  var running = 0
  for day in start + 1..=today {
    if not suspended.has(day) { running += 1 }
  }

  expect clock.is_suspended() == suspended.has(today)
  expect clock.deadline(Day(start), days) == Day(end)
  expect clock.days_since(Day(start)) == running
}
