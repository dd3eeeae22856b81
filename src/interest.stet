// What lateness costs each side: interest on overdue installments, and credit for late building.
part of contract

pub data Interest { charged: Money = 0, credited: Money = 0, waived: Money = 0, paid: Money = 0 }

// The buyer owes interest if this is above zero.
pub fn Interest.balance(self) -> Cash { @charged - @waived - @paid - @credited }

// What has borne interest so far. Nothing is rounded here, so it doesn't matter in what steps the
// days pass. It stays empty if the terms have no interest.
type Accrual { dues: Dues, overdue: CentDays = 0, paid_for_late_work: CentDays = 0 }

fn Accrual.new(terms: Terms) -> Accrual {
  claim result.overdue == 0 and result.paid_for_late_work == 0 and result.dues.today == 0
  claim if terms.interest is not none {
    every day: Int {
      result.dues.cents_overdue_on(day) == cents_dated_before(terms, day)
    }
  }

  var dues = Dues.new()
  if terms.interest is none { return Accrual { dues } }
  for installment in terms.installments {
    if installment.due is :on(day) { dues.add(installment.amount, day.days_since(terms.signed)) }
  }

  Accrual { dues }
}

// Starts the time to pay a milestone's installments, which is this many running days.
fn Accrual.call(edit self, terms: Terms, milestone: Str, days: Days) {
  claim identical(self, Accrual { ..old self, dues: @dues }) and @dues.today == old @dues.today
  claim if terms.interest is not none {
    every day: Int {
      @dues.cents_overdue_on(day)
        == (old @dues).cents_overdue_on(day)
          + cents_called(terms, milestone, day > @dues.today + days)
    }
  }

  if terms.interest is none { return }
  for installment in terms.installments {
    if installment.due is :milestone(name) and name == milestone {
      @dues.add(installment.amount, days)
    }
  }
}

// Lets days pass, with `paid` paid toward the price throughout. Of those days, `running` aren't
// suspended, and on `late` some work is past its promised day.
fn Accrual.pass(edit self, running: Size, late: Size, paid: Money, price: Money) {
  claim @overdue == old @overdue + (old @dues).cent_days(running, paid.units)
  claim @paid_for_late_work == old @paid_for_late_work + min(paid, price).units * late
  claim @dues.today == old @dues.today + running
  claim every day: Int {
    day <= @dues.today or @dues.cents_overdue_on(day) == (old @dues).cents_overdue_on(day)
  }

  @overdue += @dues.run(running, paid)
  @paid_for_late_work += i128(min(paid, price).units) * late
}

// Adds up, one by one, the days after today and through `end` that aren't among `suspensions`, each
// with what's unpaid of the installments that were due before it.
spec fn Contract.cent_days_overdue(self, suspensions: [Span], end: Int) -> Int {
  decreases end - Int(@clock.today)

  if end <= Int(@clock.today) { return 0 }
  is_charged = end > Int(@terms.signed) and not covers(suspensions, end)
  unpaid = max(0, @cents_due_before(suspensions, end) - @ledger.toward_price.units)
  @cent_days_overdue(suspensions, end - 1) + if is_charged { unpaid } else { 0 }
}

spec fn Contract.cents_due_before(self, suspensions: [Span], day: Int) -> Int {
  @terms.installments.sum(
    each => if @time_to_pay(each) is some((start, days))
        and running_days(suspensions, start, day) > days {
      each.amount.units
    } else {
      0
    }
  )
}

// The same for the days on which any work is late, each with what's paid of the price.
spec fn Contract.cent_days_late(self, end: Int) -> Int {
  decreases end - Int(@clock.today)

  if end <= Int(@clock.today) { return 0 }
  is_credited = end > Int(@terms.signed)
    and any _, stage in @building.stages { stage.work is :awaited and end > Int(stage.promised) }

  paid = min(@ledger.toward_price.units, @terms.price.units)
  @cent_days_late(end - 1) + if is_credited { paid } else { 0 }
}

// Returns how many of the coming days, from after the signing through `day`, won't be suspended.
fn Contract.running_days_until(self, day: Day) -> Size {
  last = if @first_day_too_late() is some(first) { min(day, first.plus(-1)) } else { day }
  max(0, last.days_since(max(@today(), @terms.signed)))
}

// Returns on how many of those days, suspended or not, some work will be past its promised day.
fn Contract.late_days_until(self, day: Day) -> Size {
  promised = @building.oldest_promise() else return 0
  max(0, day.days_since(max(promised, max(@today(), @terms.signed))))
}

spec fn Contract.cents_charged(self) -> Int {
  rates = @terms.interest else return 0
  Int(@accrual.overdue) * rates.buyer_percent.units / (365 * 10_000)
}

spec fn Contract.cents_credited(self) -> Int {
  rates = @terms.interest else return 0
  Int(@accrual.paid_for_late_work) * rates.developer_percent.units / (365 * 10_000)
}

spec fn Contract.cents_of_balance(self) -> Int {
  paid = @ledger.total.units - @ledger.toward_price.units
  @cents_charged() - @cents_credited() - @waived.units - paid
}

// Returns the interest through today. It's all zero if the terms have none.
pub fn Contract.interest(self) -> Interest {
  claim result.charged.units == @cents_charged() and result.credited.units == @cents_credited()
  claim result.waived == @waived
  claim result.paid.units == @ledger.entries.sum(entry => entry.cents_to_interest())

  rates = @terms.interest else return Interest {}
  Interest {
    charged: accrued(@accrual.overdue, rates.buyer_percent),
    credited: accrued(@accrual.paid_for_late_work, rates.developer_percent),
    waived: @waived,
    paid: @ledger.total - @ledger.toward_price,
  }
}

fn accrued(cent_days: CentDays, rate: Percent) -> Money {
  interest_on(cent_days, rate) else panic("the terms only leave room for interest through 9999")
}

// Returns the interest that the buyer has to pay or have waived. An ending has settled it.
pub fn Contract.interest_owed(self) -> Money {
  claim result.units == if @ending is none { max(0, @cents_of_balance()) } else { 0 }

  if @ending is none { max(0, @interest().balance()) } else { 0 }
}

spec fn Contract.may_waive(self) -> Bool { @is_in_force() and @cents_of_balance() > 0 }

// A waiver clears just what's owed.
spec fn Contract.has_waived(self, before: Contract) -> Bool {
  @cents_of_balance() == 0 and identical(self, Contract { ..before, waived: @waived })
}

// Returns why no interest can be waived today, or none if it can.
pub fn Contract.waiver_refusal(self) -> Refusal? {
  claim (result is none) == @may_waive()

  if @closed_refusal() is some(refusal) { return refusal }
  if @interest_owed() > 0 { none } else { :owes_no_interest }
}

fn Contract.waive_interest(edit self) {
  claim succeeds == (old self).may_waive()
  claim if succeeds { @has_waived(old self) } else { identical(self, old self) }

  if @waiver_refusal() is some(refusal) { fail refusal }
  @waived += @interest_owed()
}
