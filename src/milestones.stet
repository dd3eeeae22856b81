// What's recorded about a milestone: its certificate, an agreed delay and its payment notice.
part of contract

spec fn Contract.may_agree_to(self, delay: Delay) -> Bool {
  @is_in_force()
    and @building.stages.has(delay.milestone)
    and not @delays.has((@clock.today, delay))
}

// Returns why a milestone's installments can't be called for today, or none if they can.
pub fn Contract.payment_notice_refusal(self, milestone: Str) -> Refusal? {
  if @closed_refusal() is some(refusal) { return refusal }
  if @building.call_refusal(milestone) is some(refusal) { return refusal }
  if @has_installment_at(milestone) { none } else { :nothing_to_call }
}

fn Contract.has_installment_at(self, milestone: Str) -> Bool {
  @terms.installments.any(installment => installment.due is :milestone(name) and name == milestone)
}

fn Contract.give_payment_notice(edit self, milestone: Str) {
  claim if fails { identical(self, old self) }
  claim identical(self, Contract { ..old self, building: @building, accrual: @accrual })

  if @payment_notice_refusal(milestone) is some(refusal) { fail refusal }
  @building.call(milestone, @today())

  // Even with no days to pay, a notice on a suspended day waits for a running one.
  days = max(@terms.days_to_pay, Int(@clock.is_suspended()))
  @accrual.call(@terms, milestone, days)
  spec today = @accrual.dues.today
  prove every day: Int {
    every each in @terms.installments {
      is_called = each.due is :milestone(name) and name == milestone
      @is_overdue(each, today - day)
        == if is_called { day > today + days } else { (old self).is_overdue(each, today - day) }
    }
  }

  prove every day: Int {
    @cents_overdue(@terms.installments, today - day)
      == (old self).cents_overdue(@terms.installments, today - day)
        + cents_called(@terms, milestone, day > today + days)
  }

  prove @terms.interest is none or @foresees_overdue()
}
