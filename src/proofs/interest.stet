// How the accrual follows the installments, and a stretch of days the interest on each of them.
part of contract

// On each running day to come, the accrual will find just the installments that are then overdue.
spec fn Contract.foresees_overdue(self) -> Bool {
  opaque

  dues = @accrual.dues
  every day: Int {
    day <= dues.today
      or dues.cents_overdue_on(day) == @cents_overdue(@terms.installments, dues.today - day)
  }
}

spec fn cents_dated_before(terms: Terms, days: Int) -> Int {
  terms.installments.sum(each => if each.due is :on(day) and Int(day) - Int(terms.signed) < days {
    each.amount.units
  } else {
    0
  })
}

spec fn cents_called(terms: Terms, milestone: Str, is_overdue: Bool) -> Int {
  terms.installments.sum(
    each => if is_overdue and each.due is :milestone(name) and name == milestone {
      each.amount.units
    } else {
      0
    }
  )
}

// Under `suspensions`, the past is as it was. Of the coming days after the signing and through
// `end`, the first `running` aren't suspended and the rest are.
spec fn Contract.runs_for(self, running: Int, suspensions: [Span], end: Int) -> Bool {
  today = Int(@clock.today)
  from = max(today, Int(@terms.signed))
  running >= 0
    and (every day in Int(@terms.signed)..=today {
      covers(suspensions, day) == covers(@clock.suspensions, day)
    })
    and (every day in from + 1..=end { covers(suspensions, day) == (day > from + running) })
}

spec fn Contract.days_run(self, running: Int, end: Int) -> Int {
  min(running, max(0, end - max(Int(@clock.today), Int(@terms.signed))))
}

// What `advance_to` needs to know of the charges through `end`, when `running` of those days aren't
// suspended.
proof fn charges_add_up(contract: Contract, suspensions: [Span], running: Int, end: Int) {
  spec today = Int(contract.clock.today)
  spec paid = contract.ledger.toward_price.units
  spec arrears = max(0, contract.cents_due_before(suspensions, end) - paid)

  require end >= today and contract.runs_for(running, suspensions, end)
  require contract.terms.interest is not none and contract.days_run(running, end) == running
  require contract.accrual.dues.today + running <= Int.max_value()

  claim every each in contract.terms.installments {
    if contract.time_to_pay(each) is some((start, _)) {
      running_days(suspensions, start, end)
        == running_days(contract.clock.suspensions, start, today) + running
    }
  }

  claim contract.cent_days_overdue(suspensions, end)
    == contract.accrual.dues.cent_days(running, paid)
  claim contract.cent_days_overdue(suspensions, end)
    <= running_days(suspensions, today, end) * arrears

  time_runs_on(contract, suspensions, running, end)
  overdue_days_add_up(contract, suspensions, running, end)
  arrears_bound_charges(contract, suspensions, end, arrears)
}

// Every installment that's triggered gains the same running days.
proof fn time_runs_on(contract: Contract, suspensions: [Span], running: Int, end: Int) {
  spec today = Int(contract.clock.today)

  require end >= today and contract.runs_for(running, suspensions, end)

  claim every each in contract.terms.installments {
    if contract.time_to_pay(each) is some((start, _)) {
      running_days(suspensions, start, end)
        == running_days(contract.clock.suspensions, start, today) + contract.days_run(running, end)
    }
  } by {
    if contract.time_to_pay(each) is some((start, _)) {
      calendar.days_added(contract.clock.suspensions, suspensions, start, today, running, end)
    }
  }
}

// The running days that the accrual counts are the calendar days that are charged.
proof fn overdue_days_add_up(contract: Contract, suspensions: [Span], running: Int, end: Int) {
  require contract.terms.interest is not none and contract.runs_for(running, suspensions, end)
  require contract.accrual.dues.today + running <= Int.max_value()
  decreases end - Int(contract.clock.today)

  spec days = contract.days_run(running, end)

  claim contract.cent_days_overdue(suspensions, end)
    == contract.accrual.dues.cent_days(days, contract.ledger.toward_price.units)

  if end > Int(contract.clock.today) {
    overdue_days_add_up(contract, suspensions, running, end - 1)
    time_runs_on(contract, suspensions, running, end)
  }
}

// Every day after the oldest promise that's still open is credited.
proof fn late_days_add_up(contract: Contract, end: Int, oldest: Day?) {
  require oldest == contract.building.oldest_promise()
  decreases end - Int(contract.clock.today)

  spec from = max(Int(contract.clock.today), Int(contract.terms.signed))
  spec days = if oldest is some(promised) { max(0, end - max(Int(promised), from)) } else { 0 }

  claim contract.cent_days_late(end)
    == min(contract.ledger.toward_price.units, contract.terms.price.units) * days

  if end > Int(contract.clock.today) { late_days_add_up(contract, end - 1, oldest) }
}

// With no payment, what's overdue only grows, so no day is charged on more than the last.
proof fn arrears_bound_charges(contract: Contract, suspensions: [Span], end: Int, most: Int) {
  spec today = Int(contract.clock.today)

  require most >= 0
  require contract.cents_due_before(suspensions, end) - contract.ledger.toward_price.units <= most
  decreases end - today

  claim contract.cent_days_overdue(suspensions, end) <= running_days(suspensions, today, end) * most

  if end > today { arrears_bound_charges(contract, suspensions, end - 1, most) }
}
