// When each installment falls due, and how much is due or overdue today.
part of contract

// Returns what the buyer has to pay today.
pub fn Contract.due_now(self) -> Money {
  claim result.units <= max(0, @demandable_cents(@terms.installments) - @ledger.toward_price.units)
  claim if @clock.is_suspended() { result == 0 }
  claim if @ending is none and not @clock.is_suspended() {
    result.units == max(0, @cents_fallen_due(@terms.installments) - @ledger.toward_price.units)
  }

  claim if @ending is not none { result == 0 }

  if @clock.is_suspended() or @ending is not none { return 0 }
  shortfall(@fallen_due(), @ledger.toward_price)
}

// Returns what's unpaid of the installments that fell due more than `days` running days ago.
pub fn Contract.arrears(self, days: Days = 0) -> Money {
  claim result.units <= max(0, @demandable_cents(@terms.installments) - @ledger.toward_price.units)
  claim if @ending is not none { result == 0 }
  claim if @ending is none {
    result.units == max(0, @cents_overdue(@terms.installments, days) - @ledger.toward_price.units)
  }

  if @ending is not none { return 0 }
  shortfall(@fallen_due(over: days), @ledger.toward_price)
}

// Returns the total of the installments that have fallen due, whether they're paid or not. With
// `over`, it counts only those that did more than that many running days ago.
fn Contract.fallen_due(self, over: Days? = none) -> Money {
  claim result.units <= @demandable_cents(@terms.installments)
  claim if over is some(days) {
    result.units == @cents_overdue(@terms.installments, days)
  } else {
    result.units == @cents_fallen_due(@terms.installments)
  }

  var total: Money = 0
  for at, installment in @terms.installments {
    invariant total.units <= @demandable_cents(@terms.installments[..at])

    day = @due_day(installment) else continue
    proof fallen_due_from_due_day(self, installment, day)
    proof overdue_from_due_day(self, installment, day, over else 0)
    is_counted = if over is some(days) { @clock.days_since(day) > days } else { day <= @today() }
    if is_counted { total += installment.amount }
  }

  total
}

// Returns the last day on which an installment is paid on time, or none if it hasn't been
// triggered.
internal fn Contract.due_day(self, installment: Installment) -> Day? {
  claim if installment.due is :milestone(name) {
    match @building.work(name) {
      :awaited | :certified(_) => result is none
      :called(certified, notice) =>
        result is some(day) and certified <= notice and Int(notice) + @terms.days_to_pay <= Int(day)
    }
  }

  claim if result is some(day) {
    @falls_due_on(installment, day)
  } else {
    @time_to_pay(installment) is none
  }

  match installment.due {
    :on(day) => @clock.deadline(@terms.signed, day.days_since(@terms.signed))
    :milestone(name) => @clock.deadline(try @building.notice_day(name), @terms.days_to_pay)
  }
}

// The day from which an installment's time is counted, and the running days that it has, or none if
// it isn't triggered.
pub spec fn Contract.time_to_pay(self, installment: Installment) -> (Int, Int)? {
  match installment.due {
    :on(agreed) => (Int(@terms.signed), Int(agreed) - Int(@terms.signed))
    :milestone(name) => {
      :called(_, notice) = @building.work(name) else return none

      // Even with no days to pay, a notice on a suspended day waits for a running one.
      (Int(notice), max(@terms.days_to_pay, Int(covers(@clock.suspensions, Int(notice)))))
    }
  }
}

// A due day is never suspended, and no suspended day counts toward it.
pub spec fn Contract.falls_due_on(self, installment: Installment, day: Day) -> Bool {
  @time_to_pay(installment) is some((start, days))
    and start <= Int(day)
    and not covers(@clock.suspensions, Int(day))
    and running_days(@clock.suspensions, start, Int(day)) == days
}

pub spec fn Contract.has_fallen_due(self, installment: Installment) -> Bool {
  @time_to_pay(installment) is some((start, days))
    and start <= Int(@clock.today)
    and running_days(@clock.suspensions, start, Int(@clock.today)) >= days
}

pub spec fn Contract.cents_fallen_due(self, installments: [Installment]) -> Int {
  installments.sum(each => if @has_fallen_due(each) { each.amount.units } else { 0 })
}

// The buyer has had this installment's time to pay, and more than `days` running days besides.
spec fn Contract.is_overdue(self, installment: Installment, days: Int) -> Bool {
  @time_to_pay(installment) is some((start, days_to_pay))
    and running_days(@clock.suspensions, start, Int(@clock.today)) > days_to_pay + days
}

spec fn Contract.cents_overdue(self, installments: [Installment], days: Int) -> Int {
  installments.sum(each => if @is_overdue(each, days) { each.amount.units } else { 0 })
}

spec fn Contract.is_demandable(self, installment: Installment) -> Bool {
  match installment.due {
    :on(day) => day <= @clock.today
    :milestone(name) => @building.work(name) is :called(_, notice)
      and Int(notice) + @terms.days_to_pay <= Int(@clock.today)
  }
}

// The most that the buyer could fairly have been asked for by today, out of these installments.
spec fn Contract.demandable_cents(self, installments: [Installment]) -> Int {
  installments.sum(each => if @is_demandable(each) { each.amount.units } else { 0 })
}
