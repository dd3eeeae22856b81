// Lemmas about due days.
part of contract

// An installment's time has run out from its due day on, and not before.
pub proof fn fallen_due_from_due_day(contract: Contract, installment: Installment, day: Day) {
  require contract.falls_due_on(installment, day)

  claim contract.has_fallen_due(installment) == (day <= contract.clock.today)

  // The due day is a running day, so the count is short on any day before it.
  if contract.time_to_pay(installment) is some((start, _)) {
    today = Int(contract.clock.today)
    calendar.later_day_counts(contract.clock.suspensions, start, Int(day), today)
    calendar.later_day_counts(contract.clock.suspensions, start, today, Int(day))
  }
}

// The running days after an installment's due day are those beyond its time to pay.
proof fn overdue_from_due_day(contract: Contract, installment: Installment, day: Day, days: Days) {
  require contract.falls_due_on(installment, day)

  spec suspensions = contract.clock.suspensions
  spec today = Int(contract.clock.today)

  claim contract.is_overdue(installment, days)
    == (running_days(suspensions, Int(day), today) > days)

  // The count splits at the due day. If that's still ahead, the time to pay isn't used up.
  if contract.time_to_pay(installment) is some((start, _)) {
    calendar.periods_add_up(suspensions, start, Int(day), today)
    calendar.later_day_counts(suspensions, start, today, Int(day))
  }
}
