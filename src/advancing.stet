// How a contract moves on through the days, and which of them are suspended.
part of contract

// Lets time pass, with nothing done by either side. A contract that has ended stays on its last
// day, and `day` only dates the payments and returns that are recorded next.
pub fn Contract.advance_to(edit self, day: Day) {
  require day >= @today()

  claim identical(self, Contract {
    ..old self,
    clock: @clock,
    calendar_day: day,
    accrual: @accrual,
  })

  claim if @ending is none { @today() == day } else { identical(@clock, old @clock) }

  // A new day is suspended exactly when some work that isn't certified is too late.
  claim if @ending is none and day > old @clock.today and day > @terms.signed {
    @clock.is_suspended() == any _, stage in @building.stages {
      stage.work is :awaited and Int(day) - Int(stage.promised) > @terms.suspend_after_days
    }
  }

  // So is each day in between, and the days that had already passed stay as they were.
  claim every other: Int {
    covers(@clock.suspensions, other)
      == if other <= Int(old @clock.today) {
        covers(old @clock.suspensions, other)
      } else {
        other <= Int(@clock.today) and @is_too_late_on(other)
      }
  }

  // Each day that passes bears interest on what's overdue, and on what's paid for late work.
  claim if @ending is none and @terms.interest is not none {
    @accrual.overdue
        == old @accrual.overdue + (old self).cent_days_overdue(@clock.suspensions, Int(day))
      and @accrual.paid_for_late_work
        == old @accrual.paid_for_late_work + (old self).cent_days_late(Int(day))
  } else {
    identical(@accrual, old @accrual)
  }

  // A buyer is charged for no suspended day, and on no more than the arrears that they're left in.
  claim @accrual.overdue - old @accrual.overdue
    <= running_days(@clock.suspensions, Int(old @clock.today), Int(@clock.today))
      * max(0, @cents_overdue(@terms.installments, 0) - @ledger.toward_price.units)

  if @ending is none {
    suspended_from = @first_day_too_late()
    if @terms.interest is not none {
      (running, late) = (@running_days_until(day), @late_days_until(day))
      @accrual.pass(running, late, @ledger.toward_price, @terms.price)
    }

    @clock.advance_to(day, suspended_from)
  }

  @calendar_day = day

  // The clock has suspended just the days that the accrual left out.
  proof {
    if @ending is none and @terms.interest is not none {
      running = @accrual.dues.today - old @accrual.dues.today
      late_days_add_up(old self, Int(day), @building.oldest_promise())
      charges_add_up(old self, @clock.suspensions, running, Int(day))
      prove every later: Int {
        @cents_overdue(@terms.installments, @accrual.dues.today - later)
          == (old self).cents_overdue(@terms.installments, old @accrual.dues.today - later)
      }

      prove @foresees_overdue()
    }
  }
}

// Building is too far behind on this day, if nothing more is certified or agreed before it.
pub spec fn Contract.is_too_late_on(self, day: Int) -> Bool {
  day > Int(@terms.signed) and any _, stage in @building.stages {
    stage.work is :awaited and day - Int(stage.promised) > @terms.suspend_after_days
  }
}

// Returns the day from which the buyer's duties are suspended, unless more work is certified or a
// delay is agreed. A day is judged as it begins, so the day of that certificate is still suspended.
fn Contract.first_day_too_late(self) -> Day? {
  promised = try @building.oldest_promise()
  max(promised.plus(@terms.suspend_after_days), @terms.signed).plus(1)
}
