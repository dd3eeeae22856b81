// Follows how much has become overdue as running days pass. Each amount is looked at once, when it
// does, so the time that this takes doesn't grow with the number of days.
part proofs/dues

import ./money { CentDays, Money, shortfall }

// `day` is the last running day on which it's paid on time.
data Due { day: Int, amount: Money }

pub type Dues {
  internal readonly today: Int = 0,  // The running days that have passed.
  overdue: Money = 0,                // Whether it's paid or not.
  ahead: Heap<Due> = Heap(),
}
  claim is_heap(@ahead.items(), is_sooner)
  claim every due in @ahead.items() { due.day >= @today }

// What will be overdue, paid or not, on a running day that's still ahead.
pub spec fn Dues.cents_overdue_on(self, day: Int) -> Int {
  @overdue.units + @ahead.items().sum(due => if due.day < day { due.amount.units } else { 0 })
}

// Adds up, one by one, what will be overdue and unpaid on each of the next running days.
pub spec fn Dues.cent_days(self, days: Int, paid: Int) -> Int {
  decreases days

  if days <= 0 { return 0 }
  @cent_days(days - 1, paid) + max(0, @cents_overdue_on(@today + days) - paid)
}

fn is_sooner(a: Due, b: Due) -> Bool { a.day < b.day }

internal fn Dues.new() -> Dues {
  claim result.today == 0 and every day: Int { result.cents_overdue_on(day) == 0 }

  Dues {}
}

// Adds an amount that falls due in this many running days.
internal fn Dues.add(edit self, amount: Money, days: Size) {
  claim @today == old @today
  claim every day: Int {
    @cents_overdue_on(day)
      == (old self).cents_overdue_on(day) + if day > @today + days { amount.units } else { 0 }
  }

  @ahead.push(Due { day: @today + days, amount }, is_sooner)
}

// Lets running days pass, and returns the sum of what's overdue and unpaid on each.
internal fn Dues.run(edit self, days: Size, paid: Money) -> CentDays {
  claim result == (old self).cent_days(days, paid.units)
  claim @today == old @today + days
  claim every later: Int {
    later <= @today or @cents_overdue_on(later) == (old self).cents_overdue_on(later)
  }

  spec start = self
  end = @today + days
  var total: CentDays = 0
  while @ahead.peek() is some(next) and next.day < end {
    invariant total == start.cent_days(@today - start.today, paid.units)
    invariant every later: Int {
      later <= @today or @cents_overdue_on(later) == start.cents_overdue_on(later)
    }

    // Nothing more becomes overdue until the soonest amount does.
    prove every due in @ahead.items() { due.day >= next.day }
    proof level_days(start, @today, next.day, @overdue.units, paid.units)
    Due { day, amount } = @ahead.pop(is_sooner) else never
    total += i128(shortfall(@overdue, paid).units) * (day - @today)
    @today = day
    @overdue += amount
  }

  proof level_days(start, @today, end, @overdue.units, paid.units)
  total += i128(shortfall(@overdue, paid).units) * (end - @today)
  @today = end
  total
}
