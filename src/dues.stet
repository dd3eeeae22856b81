// Follows how much has become overdue as running days pass. Each amount is looked at once, when it
// does, so the time that this takes doesn't grow with the number of days.
import ./money { CentDays, Money, shortfall }

// `day` is the last running day on which it's paid on time.
data Due { day: Int, amount: Money }

pub type Dues {
  today: Int = 0,      // The running days that have passed.
  overdue: Money = 0,  // Whether it's paid or not.
  ahead: Heap<Due> = Heap(),
}

fn is_sooner(a: Due, b: Due) -> Bool { a.day < b.day }

internal fn Dues.new() -> Dues { Dues {} }

// Adds an amount that falls due in this many running days.
internal fn Dues.add(edit self, amount: Money, days: Size) {
  @ahead.push(Due { day: @today + days, amount }, is_sooner)
}

// Lets running days pass, and returns the sum of what's overdue and unpaid on each.
internal fn Dues.run(edit self, days: Size, paid: Money) -> CentDays {
  end = @today + days
  var total: CentDays = 0
  while @ahead.peek() is some(next) and next.day < end {
    Due { day, amount } = @ahead.pop(is_sooner) else never
    total += i128(shortfall(@overdue, paid).units) * (day - @today)
    @today = day
    @overdue += amount
  }

  total += i128(shortfall(@overdue, paid).units) * (end - @today)
  @today = end
  total
}
