// What's recorded about a milestone: its certificate, an agreed delay and its payment notice.
part of contract

// Work may be certified before the buyer signs.
spec fn Contract.may_certify(self, milestone: Str) -> Bool {
  @ending is none and @building.stages.has(milestone) and @building.work(milestone) is :awaited
}

spec fn Contract.has_certified(self, before: Contract, milestone: Str) -> Bool {
  before.building.work(milestone) is :awaited
    and @building.work(milestone) == :certified(@clock.today)
    and @building.keeps_other_work_of(before.building, milestone)
    and @building.keeps_promises_of(before.building)
    and @keeps_uncured_work_of(before)
    and identical(self, Contract {
      ..before,
      building: @building,
      notice_to_developer: @notice_to_developer,
    })
}

fn Contract.certify(edit self, milestone: Str) {
  claim succeeds == (old self).may_certify(milestone)
  claim if succeeds { @has_certified(old self, milestone) } else { identical(self, old self) }

  if @ending is not none { fail Refusal.ended }
  @building.certify(milestone, @clock.today)
  drop_cured_work(edit @notice_to_developer, @building, @clock.today, @terms.developer_default)
}

spec fn Contract.may_agree_to(self, delay: Delay) -> Bool {
  @is_in_force()
    and @building.stages.has(delay.milestone)
    and not @delays.has((@clock.today, delay))
}

// The promised days move, and this delay is remembered with those that were.
spec fn Contract.has_agreed_to(self, before: Contract, delay: Delay) -> Bool {
  @building.is_postponed_from(before.building, delay.milestone, delay.days)
    and (every name: Text { @building.work(name) == before.building.work(name) })
    and (every day: Day, other: Delay {
      @delays.has((day, other))
        == (before.delays.has((day, other)) or (day == @clock.today and other == delay))
    })
    and @keeps_uncured_work_of(before)
    and identical(self, Contract {
      ..before,
      building: @building,
      delays: @delays,
      notice_to_developer: @notice_to_developer,
    })
}

fn Contract.agree_to(edit self, delay: Delay) {
  claim succeeds == (old self).may_agree_to(delay)
  claim if succeeds { @has_agreed_to(old self, delay) } else { identical(self, old self) }

  if @closed_refusal() is some(refusal) { fail refusal }
  if @delays.has((@clock.today, delay)) { fail Refusal.repeated_delay }
  @building.postpone(delay.milestone, delay.days)
  @delays.add((@clock.today, delay))
  drop_cured_work(edit @notice_to_developer, @building, @clock.today, @terms.developer_default)

  // A delay moves no due day, so the accrual still foresees what will be overdue.
  prove every each in @terms.installments { @time_to_pay(each) == (old self).time_to_pay(each) }
  prove @terms.interest is none or @foresees_overdue()
}

spec fn Contract.may_give_payment_notice(self, milestone: Str) -> Bool {
  @is_in_force()
    and @building.work(milestone) is :certified(_)
    and any each in @terms.installments { each.due is :milestone(name) and name == milestone }
}

// The milestone keeps its certificate, and nothing is charged or credited.
spec fn Contract.has_given_payment_notice(self, before: Contract, milestone: Str) -> Bool {
  before.building.work(milestone) is :certified(certified)
    and @building.work(milestone) == :called(certified, @clock.today)
    and @building.keeps_other_work_of(before.building, milestone)
    and @building.keeps_promises_of(before.building)
    and identical(@accrual, Accrual { ..before.accrual, dues: @accrual.dues })
    and identical(self, Contract { ..before, building: @building, accrual: @accrual })
}

// Returns why a milestone's installments can't be called for today, or none if they can.
pub fn Contract.payment_notice_refusal(self, milestone: Str) -> Refusal? {
  claim (result is none) == @may_give_payment_notice(milestone)

  if @closed_refusal() is some(refusal) { return refusal }
  if @building.call_refusal(milestone) is some(refusal) { return refusal }
  if @has_installment_at(milestone) { none } else { :nothing_to_call }
}

fn Contract.has_installment_at(self, milestone: Str) -> Bool {
  @terms.installments.any(installment => installment.due is :milestone(name) and name == milestone)
}

fn Contract.give_payment_notice(edit self, milestone: Str) {
  claim succeeds == (old self).may_give_payment_notice(milestone)
  claim if succeeds {
    @has_given_payment_notice(old self, milestone)
  } else {
    identical(self, old self)
  }

  if @payment_notice_refusal(milestone) is some(refusal) { fail refusal }
  @building.call(milestone, @today())

  // Even with no days to pay, a notice on a suspended day waits for a running one.
  days = max(@terms.days_to_pay, Int(@clock.is_suspended()))
  @accrual.call(@terms, milestone, days)
  spec today = @accrual.dues.today
  prove every day: Int {
    every each in @terms.installments {
      is_called = each.due is :milestone(name) and name == milestone
      @is_overdue(each, today - day)
        == if is_called { day > today + days } else { (old self).is_overdue(each, today - day) }
    }
  }

  prove every day: Int {
    @cents_overdue(@terms.installments, today - day)
      == (old self).cents_overdue(@terms.installments, today - day)
        + cents_called(@terms, milestone, day > today + days)
  }

  prove @terms.interest is none or @foresees_overdue()
}
