// One contract, as it stands today. `record` is the only way to act on it.
part defaults, interest, returns, transfers, proofs/contract, proofs/interest

import ./building { Building }
import ./calendar { BuyerClock, Day, Days, Span, covers, running_days }
import ./dues { Dues }
import ./events { Action, Delay, Payment, Refusal, Side }
import ./ledger { Entry, Ledger }
import ./money {
  Cash, CentDays, Money, Percent, Settlement, interest_on, reaches_share, settle, shortfall,
}
import ./names { name_key }
import ./terms { Flaw, Installment, Terms }

pub type Contract {
  pub readonly terms: Terms,
  pub readonly clock: BuyerClock,
  pub readonly building: Building,
  pub readonly ledger: Ledger,
  pub readonly buyer: Text,
  pub readonly resales: List<Resale> = [],
  pub readonly notice_to_buyer: NoticeToBuyer? = none,
  pub readonly notice_to_developer: NoticeToDeveloper? = none,
  pub readonly ending: Ending? = none,
  pub readonly paid_since_end: Money = 0,
  pub readonly calendar_day: Day,     // It goes on after an ending, where `today()` stops.
  delays: Set<(Day, Delay)> = Set(),  // Each agreed delay, with its day.
  accrual: Accrual,
  waived: Money = 0,
}
  claim @terms.installments.sum(each => each.amount.units) == @terms.price.units
  claim @paid_since_end <= @ledger.toward_price
  claim if @ending is none { @paid_since_end == 0 and @calendar_day == @clock.today }

  // What's paid since an ending is the payments that came after it, less those that were returned.
  claim @paid_since_end.units
    == @ledger.entries.sum(entry => if entry.is_after_end { entry.cents() } else { 0 })
  claim every entry in @ledger.entries {
    if entry.is_after_end { @ending is not none and entry.interest == 0 }
  }

  // A payment notice is never older than its certificate.
  claim every name: Text {
    match @building.work(name) {
      :awaited => true
      :certified(day) => day <= @clock.today
      :called(certified, notice) => certified <= notice
    }
  }

  // A payment notice is given while the contract is in force.
  claim every name: Text {
    if @building.work(name) is :called(_, notice) { @terms.signed <= notice <= @clock.today }
  }

  // Interest runs on just the installments that are overdue, on each running day to come.
  claim @terms.interest is none or @foresees_overdue()

  // No more interest is ever taken or waived than was charged.
  claim @waived.units + @ledger.total.units - @ledger.toward_price.units <= @cents_charged()

  // No day up to the signing is suspended.
  claim every span in @clock.suspensions { span.first > @terms.signed }

  // The buyer's time to cure starts on a day that has come, and that wasn't suspended.
  claim if @notice_to_buyer is some(notice) {
    notice.on <= @clock.today and not covers(@clock.suspensions, Int(notice.on))
  }

  // A notice of default never outlives the failing that it's about.
  claim if @notice_to_buyer is some(notice) { @cents_toward_price() < notice.total_demanded.units }
  claim if @notice_to_buyer is some(notice) { notice.payments_before <= @ledger.entries.size }
  claim if @notice_to_developer is some(notice) {
    notice.milestones.size > 0 and every name in notice.milestones {
      @building.stages.get(name) is some(stage)
        and stage.work is :awaited
        and Int(@clock.today) - Int(stage.promised) > @terms.developer_default.grace_days
    }
  }

  claim if @ending is some(:canceled(_, by, settlement)) {
    settlement.refund + settlement.retained == @ledger.total
      and (settlement.retained.units - @cents_charged()) * 10_000
        <= @terms.price.units * @terms.forfeit_percent.units
      and (by is :developer or settlement.retained == 0)
      and settlement.retained.units == @cents_retained(by)
      and settlement.compensation.units == max(0, -@cents_claimed(by))
  }

  // A side that was canceled on had its full time to cure. For the buyer, no suspended day counts.
  claim if @ending is some(:canceled(day, by, _)) {
    day == @clock.today and match by {
      :developer => @notice_to_buyer is some(notice)
        and running_days(@clock.suspensions, Int(notice.on), Int(day))
          > @terms.buyer_default.cure_days
      :buyer => @notice_to_developer is some(notice)
        and Int(day) - Int(notice.on) > @terms.developer_default.cure_days
    }
  }

  // After a handover, none of the price or the interest is unpaid but what the bank has returned.
  claim if @ending is some(:handed_over(_)) {
    @cents_toward_price() + @ledger.cents_returned()
        >= @terms.price.units + max(0, @cents_of_balance())
      and @cents_of_balance()
        <= @ledger.entries.sum(entry => entry.interest.units - entry.cents_to_interest())
      and every _, stage in @building.stages { stage.work is not :awaited }
  }

  // The resales form one chain, from the buyer who signed to the present one.
  claim @buyer == @owner_after(@resales.size)
  claim every at, resale in @resales { resale.from == @owner_after(at) }
  claim every resale in @resales { name_key(resale.from) != name_key(resale.to) }

  // Once a day has come, nothing changes whether it was suspended.
  claim every pub method {
    every day: Int {
      day > Int(old @clock.today)
        or covers(@clock.suspensions, day) == covers(old @clock.suspensions, day)
    }
  }

  // Only `record` changes anything but the time and what accrues with it, so no new public method
  // can get around its claims.
  claim every pub method except [record] {
    identical(self, Contract {
      ..old self,
      clock: @clock,
      calendar_day: @calendar_day,
      accrual: @accrual,
    })
  }

pub type Ending = canceled(on: Day, by: Side, settlement: Settlement) | handed_over(on: Day)

// Opens a contract with no history. `today` may be before the signing.
pub fn Contract.new(take terms: Terms, today: Day) -> Contract fails Flaw {
  claim if succeeds {
    every day: Int {
      covers(result.clock.suspensions, day) == (day <= Int(today) and result.is_too_late_on(day))
    }
  }

  // It starts with the milestones and the promised days that were agreed.
  claim if succeeds { result.building.is_promised_as(result.terms.milestones) }
  claim if succeeds { result.delays.is_empty() }

  // There's no interest up to the signing, and no credit before anything is paid.
  claim if succeeds {
    result.waived == 0 and result.accrual.paid_for_late_work == 0
  }

  claim if succeeds and today <= result.terms.signed { result.accrual.overdue == 0 }

  terms.check()
  start = min(today, terms.signed)
  var contract = Contract {
    clock: BuyerClock.new(start),
    calendar_day: start,
    building: Building.new(terms.milestones),
    ledger: Ledger.new(),
    buyer: terms.buyer,
    accrual: Accrual.new(terms),
    terms,
  }

  // Building may have fallen behind between the signing and today.
  contract.advance_to(today)
  contract
}

pub fn Contract.today(self) -> Day { @clock.today }

// Returns what covers the installments. Money that comes after a cancellation doesn't.
internal fn Contract.price_paid(self) -> Money {
  @ledger.toward_price - if @ending is some(:canceled(_, _, _)) { @paid_since_end } else { 0 }
}

pub spec fn Contract.cents_for_installments(self) -> Int {
  if @ending is some(:handed_over(_)) { @ledger.toward_price.units } else { @cents_toward_price() }
}

// What went toward the price before any ending.
pub spec fn Contract.cents_toward_price(self) -> Int {
  @ledger.toward_price.units - @paid_since_end.units
}

// Lets time pass, with nothing done by either side. A contract that has ended stays on its last
// day, and `day` only dates the payments and returns that are recorded next.
pub fn Contract.advance_to(edit self, day: Day) {
  require day >= @today()

  claim identical(self, Contract {
    ..old self,
    clock: @clock,
    calendar_day: day,
    accrual: @accrual,
  })

  claim if @ending is none { @today() == day } else { identical(@clock, old @clock) }

  // A new day is suspended exactly when some work that isn't certified is too late.
  claim if @ending is none and day > old @clock.today and day > @terms.signed {
    @clock.is_suspended() == any _, stage in @building.stages {
      stage.work is :awaited and Int(day) - Int(stage.promised) > @terms.suspend_after_days
    }
  }

  // So is each day in between, and the days that had already passed stay as they were.
  claim every other: Int {
    covers(@clock.suspensions, other)
      == if other <= Int(old @clock.today) {
        covers(old @clock.suspensions, other)
      } else {
        other <= Int(@clock.today) and @is_too_late_on(other)
      }
  }

  // Each day that passes bears interest on what's overdue, and on what's paid for late work.
  claim if @ending is none and @terms.interest is not none {
    @accrual.overdue
        == old @accrual.overdue + (old self).cent_days_overdue(@clock.suspensions, Int(day))
      and @accrual.paid_for_late_work
        == old @accrual.paid_for_late_work + (old self).cent_days_late(Int(day))
  } else {
    identical(@accrual, old @accrual)
  }

  // A buyer is charged for no suspended day, and on no more than the arrears that they're left in.
  claim @accrual.overdue - old @accrual.overdue
    <= running_days(@clock.suspensions, Int(old @clock.today), Int(@clock.today))
      * max(0, @cents_overdue(@terms.installments, 0) - @ledger.toward_price.units)

  if @ending is none {
    spec before = self
    suspended_from = @first_day_too_late()
    if @terms.interest is none {
      @clock.advance_to(day, suspended_from)
    } else {
      running = @running_days_until(day)
      proof late_days_add_up(self, Int(day), @building.oldest_promise())
      @accrual.pass(running, @late_days_until(day), @ledger.toward_price, @terms.price)
      @clock.advance_to(day, suspended_from)

      // The clock suspends just the days that the accrual left out.
      prove before.runs_for(running, @clock.suspensions, Int(day))
      proof time_runs_on(before, @clock.suspensions, running, Int(day))
      proof overdue_days_add_up(before, @clock.suspensions, running, Int(day))
      prove every later: Int {
        @cents_overdue(@terms.installments, @accrual.dues.today - later)
          == before.cents_overdue(@terms.installments, before.accrual.dues.today - later)
      }

      prove @foresees_overdue()
      proof arrears_bound_charges(
        before,
        @clock.suspensions,
        Int(day),
        max(0, @cents_overdue(@terms.installments, 0) - @ledger.toward_price.units),
      )
    }
  }

  @calendar_day = day
}

// Building is too far behind on this day, if nothing more is certified or agreed before it.
pub spec fn Contract.is_too_late_on(self, day: Int) -> Bool {
  day > Int(@terms.signed) and any _, stage in @building.stages {
    stage.work is :awaited and day - Int(stage.promised) > @terms.suspend_after_days
  }
}

// Returns the day from which the buyer's duties are suspended, unless more work is certified or a
// delay is agreed. A day is judged as it begins, so the day of that certificate is still suspended.
fn Contract.first_day_too_late(self) -> Day? {
  promised = try @building.oldest_promise()
  max(promised.plus(@terms.suspend_after_days), @terms.signed).plus(1)
}

// Records something that was done today. After an ending, that can only be a payment or a return.
pub fn Contract.record(edit self, action: Action) fails Refusal {
  claim if fails { identical(self, old self) }
  claim if old @ending is not none and action is not :payment(_) | :returned_payment(_) { fails }
  claim identical(@terms, old @terms)
    and @clock == old @clock
    and @calendar_day == old @calendar_day

  // These are accepted exactly when they're open.
  claim match action {
    :default_notice_by(side) => succeeds == (old self).may_give_notice(side)
    :cancellation_by(side) => succeeds == (old self).may_cancel(side)
    :resale_to(buyer) =>
      succeeds == ((old self).may_resell() and name_key(buyer) != name_key(old @buyer))
    :handover => succeeds == (old self).may_hand_over()
    :interest_waiver => succeeds == (old self).may_waive()
    :agreed_delay(delay) => succeeds == (old self).may_agree_to(delay)
    :returned_payment(receipt) => succeeds == (old self).may_return(receipt)
    :certificate(_) | :payment_notice(_) | :payment(_) => true
  }

  // Money that has arrived is never turned away for the state that the contract is in.
  claim if action is :payment(payment) {
    succeeds
      == (payment.interest <= payment.amount
        and (old @ledger).has_room_for(payment.receipt, payment.amount))
  }

  // Nothing changes how or when a contract ended, or what a developer owes on canceling. What it
  // retains never rises, and falls only as far as the money from before the cancellation is gone.
  claim @keeps_ending_of(old self)

  // Money that comes after an ending is counted apart, and cures nothing.
  claim if succeeds and old @ending is not none and action is :payment(payment) {
    @paid_since_end.units == old @paid_since_end.units + payment.amount.units
      and identical(self, Contract {
        ..old self,
        ledger: @ledger,
        paid_since_end: @paid_since_end,
        ending: @ending,
      })
  } else if fails or action is not :returned_payment(_) {
    @paid_since_end == old @paid_since_end
  }

  // A return takes its payment out of the sums, and works nothing backward.
  claim if succeeds and action is :returned_payment(receipt) { @has_returned(old self, receipt) }

  // Only time charges or credits interest. A waiver clears just what's owed, and a payment no more.
  claim @accrual.overdue == old @accrual.overdue
    and @accrual.paid_for_late_work == old @accrual.paid_for_late_work
  claim if succeeds and action is :interest_waiver {
    @cents_of_balance() == 0 and identical(self, Contract { ..old self, waived: @waived })
  } else {
    @waived == old @waived
  }

  // What's accepted takes effect.
  claim if succeeds { @shows(action, @today()) }

  // Only a certificate certifies work, and only a payment notice calls for its installments.
  claim every name: Text {
    @building.work(name) == (old self).building.work(name) or match @building.work(name) {
      :awaited => false
      :certified(day) => action == :certificate(name) and day == @today()
      :called(certified, notice) => action == :payment_notice(name)
        and notice == @today()
        and (old self).building.work(name) == :certified(certified)
    }
  }

  // Only an agreed delay moves a promised day.
  claim if succeeds and action is :agreed_delay(delay) {
    @building.is_postponed_from(old @building, delay.milestone, delay.days)
  } else {
    @building.keeps_promises_of(old @building)
  }

  // A delay is remembered once it's accepted, whatever comes after it, and no other is.
  claim every day: Day, delay: Delay {
    @delays.has((day, delay))
      == ((old @delays).has((day, delay))
        or (succeeds and action == :agreed_delay(delay) and day == @today()))
  }

  // Only a payment or a return changes the payment history, and a resale changes nothing but the
  // buyer.
  claim if action is not :payment(_) | :returned_payment(_) { identical(@ledger, old @ledger) }
  claim if action is not :returned_payment(_) { @ledger.returns == old @ledger.returns }
  claim if succeeds and action is :payment(payment) {
    beyond_price = payment.amount - max(0, @terms.price - old @ledger.toward_price)
    @ledger.entries
      == old @ledger.entries + [
        Entry {
          on: @calendar_day,
          payer: @buyer,
          receipt: payment.receipt,
          amount: payment.amount,
          interest: min(max(payment.interest, beyond_price), (old self).interest_owed()),
          is_after_end: @ending is not none,
        },
      ]
  }

  claim if succeeds and action is :payment(payment) {
    @ledger.total.units == old @ledger.total.units + payment.amount.units
  }

  claim if succeeds and action is :resale_to(buyer) {
    identical(self, Contract { ..old self, buyer, resales: @resales })
  }

  // Only a resale changes the buyer, and it's listed with its day, its seller and its buyer.
  claim if succeeds and action is :resale_to(buyer) {
    @resales == old @resales + [Resale { on: @today(), from: old @buyer, to: buyer }]
  } else {
    @buyer == old @buyer and @resales == old @resales
  }

  // The developer can't move against a buyer whose duties are suspended.
  claim if @clock.is_suspended()
      and action is :default_notice_by(:developer) | :cancellation_by(:developer) {
    fails
  }

  // A side's time to cure starts on the day that the other gives it notice, and at no other time.
  claim if @notice_to_buyer is some(notice)
      and @notice_to_buyer != old @notice_to_buyer
      and action is not :returned_payment(_) {
    action == :default_notice_by(:developer)
      and notice.on == @today()
      and notice.total_demanded.units <= @demandable_cents(@terms.installments)
  }

  claim if @notice_to_developer is some(notice) and notice.on != (old @notice_to_developer)?.on {
    action == :default_notice_by(:buyer) and notice.on == @today()
  }

  // A notice to the developer covers the work that's past its grace period on the day that it's
  // given. Nothing is added later, and nothing leaves it until it's put right.
  claim if succeeds {
    every name: Text {
      @notice_covers(name)
        == (@is_past_grace(name)
          and (action == :default_notice_by(:buyer) or (old self).notice_covers(name)))
    }
  }

  // A buyer gets a notice only for money that's past its grace period, and it demands no other.
  claim if succeeds and action == :default_notice_by(:developer) {
    @notice_to_buyer is some(notice)
      and notice.on == @today()
      and notice.payments_before == @ledger.entries.size
      and notice.total_demanded.units
        == (old self).cents_overdue(@terms.installments, @terms.buyer_default.grace_days)
  }

  // A notice to the buyer stands, as it was given, until what it demanded is paid.
  claim if old @notice_to_buyer is some(notice)
      and @ledger.toward_price < notice.total_demanded
      and action is not :returned_payment(_) {
    @notice_to_buyer == notice
  }

  // Until an ending, nothing changes the day of a notice or how much has to be paid after it, and a
  // buyer who has paid that much is no longer under it.
  claim if old @ending is none { @keeps_to_notice_of(old self) }

  // The keys are handed over only when the whole price is paid at that moment.
  claim if old @ending is none and @ending is some(:handed_over(_)) {
    @ledger.toward_price >= @terms.price
  }

  // Nobody is canceled on until that time is over.
  claim if old @ending is none and @ending is some(:canceled(day, by, _)) {
    action == :cancellation_by(by) and day == @today() and match by {
      :developer => @notice_to_buyer is some(notice)
        and Int(day) - Int(notice.on) > @terms.buyer_default.cure_days
      :buyer => @notice_to_developer is some(notice)
        and Int(day) - Int(notice.on) > @terms.developer_default.cure_days
    }
  }

  // Money may come or go at any time, and work may be certified before the buyer signs.
  if @closed_refusal() is some(refusal) and action is not :payment(_) | :returned_payment(_) {
    if not (refusal is :not_signed and action is :certificate(_)) { fail refusal }
  }

  today = @today()
  grace_days = @terms.developer_default.grace_days
  match action {
    :certificate(milestone) => {
      @building.certify(milestone, today)
      @notice_to_developer = uncured_part(@notice_to_developer, @building, today, grace_days)
      prove every each in @terms.installments { @time_to_pay(each) == (old self).time_to_pay(each) }
      prove @terms.interest is none or @foresees_overdue()
    }
    :agreed_delay(delay) => {
      if @delays.has((today, delay)) { fail Refusal.repeated_delay }
      @building.postpone(delay.milestone, delay.days)
      @delays.add((today, delay))
      @notice_to_developer = uncured_part(@notice_to_developer, @building, today, grace_days)
      prove every each in @terms.installments { @time_to_pay(each) == (old self).time_to_pay(each) }
      prove @terms.interest is none or @foresees_overdue()
    }
    :payment_notice(milestone) => @give_payment_notice(milestone)
    :payment(payment) => @take_payment(payment)
    :default_notice_by(side) => @give_default_notice(side)
    :cancellation_by(side) => @cancel(side)
    :resale_to(buyer) => @resell(buyer)
    :handover => @hand_over()
    :interest_waiver => @waive_interest()
    :returned_payment(receipt) => @return_payment(receipt)
  }

  prove @terms.interest is none or @foresees_overdue()
}

// If this is a certificate, a payment notice, a delay or an ending, the contract has it, dated
// `day`.
pub spec fn Contract.shows(self, action: Action, day: Day) -> Bool {
  match action {
    :certificate(name) => @building.work(name) is :certified(on) | :called(on, _) and on == day
    :payment_notice(name) => @building.work(name) is :called(_, on) and on == day
    :agreed_delay(delay) => @delays.has((day, delay))
    :cancellation_by(side) => @ending is some(:canceled(on, by, _)) and on == day and by == side
    :handover => @ending is some(:handed_over(on)) and on == day
    :payment(_) | :returned_payment(_) | :default_notice_by(_) | :resale_to(_) | :interest_waiver =>
      true
  }
}

// Any ending that stood `before` still does, and retains what it did or all the money that's left
// from before it.
pub spec fn Contract.keeps_ending_of(self, before: Contract) -> Bool {
  ending = before.ending else return true
  match ending {
    :canceled(day, by, settlement) => @ending is some(:canceled(day_now, by_now, settlement_now))
      and day_now == day
      and by_now == by
      and settlement_now.retained.units
        == min(settlement.retained.units, @ledger.total.units - @paid_since_end.units)
      and settlement_now.compensation == settlement.compensation
    :handed_over(_) => @ending == ending
  }
}

spec fn Contract.is_in_force(self) -> Bool { @ending is none and @clock.today >= @terms.signed }

spec fn Contract.may_agree_to(self, delay: Delay) -> Bool {
  @is_in_force()
    and @building.stages.has(delay.milestone)
    and not @delays.has((@clock.today, delay))
}

// Returns why the contract isn't in force today, or none if it is.
fn Contract.closed_refusal(self) -> Refusal? {
  if @ending is not none { return :ended }
  if @today() < @terms.signed { :not_signed } else { none }
}

// Returns why a milestone's installments can't be called for today, or none if they can.
pub fn Contract.payment_notice_refusal(self, milestone: Str) -> Refusal? {
  if @closed_refusal() is some(refusal) { return refusal }
  if @building.call_refusal(milestone) is some(refusal) { return refusal }
  if @has_installment_at(milestone) { none } else { :nothing_to_call }
}

fn Contract.give_payment_notice(edit self, milestone: Str) {
  claim if fails { identical(self, old self) }
  claim identical(self, Contract { ..old self, building: @building, accrual: @accrual })

  if @payment_notice_refusal(milestone) is some(refusal) { fail refusal }
  @building.call(milestone, @today())

  // Even with no days to pay, a notice on a suspended day waits for a running one.
  days = max(@terms.days_to_pay, Int(@clock.is_suspended()))
  @accrual.call(@terms, milestone, days)
  spec today = @accrual.dues.today
  prove every day: Int {
    every each in @terms.installments {
      is_called = each.due is :milestone(name) and name == milestone
      @is_overdue(each, today - day)
        == if is_called { day > today + days } else { (old self).is_overdue(each, today - day) }
    }
  }

  prove every day: Int {
    @cents_overdue(@terms.installments, today - day)
      == (old self).cents_overdue(@terms.installments, today - day)
        + cents_called(@terms, milestone, day > today + days)
  }

  prove @terms.interest is none or @foresees_overdue()
}

fn Contract.take_payment(edit self, payment: Payment) {
  claim if fails { identical(self, old self) }
  claim succeeds
    == (payment.interest <= payment.amount
      and (old @ledger).has_room_for(payment.receipt, payment.amount))
  claim if old @ending is none { @keeps_to_notice_of(old self) }
  claim @keeps_ending_of(old self)
  claim identical(self, Contract {
    ..old self,
    ledger: @ledger,
    paid_since_end: @paid_since_end,
    notice_to_buyer: @notice_to_buyer,
    ending: @ending,
  })

  // No payment goes beyond the price and leaves the buyer owing interest.
  claim if @ending is none and @ledger.toward_price > max(@terms.price, old @ledger.toward_price) {
    @cents_of_balance() <= 0
  }

  // While any of the price is unpaid, no more of a payment goes to interest than it names.
  claim if succeeds and @ledger.toward_price < @terms.price {
    @ledger.toward_price.units - old @ledger.toward_price.units
      >= payment.amount.units - payment.interest.units
  }

  if payment.interest > payment.amount { fail Refusal.interest_over_amount }
  beyond_price = shortfall(payment.amount, shortfall(@terms.price, @ledger.toward_price))
  interest = min(max(payment.interest, beyond_price), @interest_owed())
  @ledger.add(Entry {
    on: @calendar_day,
    payer: @buyer,
    receipt: payment.receipt,
    amount: payment.amount,
    interest,
    is_after_end: @ending is not none,
  })

  if @ending is not none {
    @paid_since_end += payment.amount
    if edit @ending is some(:canceled(_, _, settlement)) { settlement.refund += payment.amount }
  } else if @notice_to_buyer is some(notice) and @ledger.toward_price >= notice.total_demanded {
    @notice_to_buyer = none
  }
}

fn Contract.has_installment_at(self, milestone: Str) -> Bool {
  @terms.installments.any(installment => installment.due is :milestone(name) and name == milestone)
}

// Returns the last day on which an installment is paid on time, or none if it hasn't been
// triggered.
internal fn Contract.due_day(self, installment: Installment) -> Day? {
  claim if installment.due is :milestone(name) {
    match @building.work(name) {
      :awaited | :certified(_) => result is none
      :called(certified, notice) =>
        result is some(day) and certified <= notice and Int(notice) + @terms.days_to_pay <= Int(day)
    }
  }

  claim if result is some(day) {
    @falls_due_on(installment, day)
  } else {
    @time_to_pay(installment) is none
  }

  match installment.due {
    :on(day) => @clock.deadline(@terms.signed, day.days_since(@terms.signed))
    :milestone(name) => @clock.deadline(try @building.notice_day(name), @terms.days_to_pay)
  }
}

// The day from which an installment's time is counted, and the running days that it has, or none if
// it isn't triggered.
pub spec fn Contract.time_to_pay(self, installment: Installment) -> (Int, Int)? {
  match installment.due {
    :on(agreed) => (Int(@terms.signed), Int(agreed) - Int(@terms.signed))
    :milestone(name) => {
      :called(_, notice) = @building.work(name) else return none

      // Even with no days to pay, a notice on a suspended day waits for a running one.
      (Int(notice), max(@terms.days_to_pay, Int(covers(@clock.suspensions, Int(notice)))))
    }
  }
}

// A due day is never suspended, and no suspended day counts toward it.
pub spec fn Contract.falls_due_on(self, installment: Installment, day: Day) -> Bool {
  @time_to_pay(installment) is some((start, days))
    and start <= Int(day)
    and not covers(@clock.suspensions, Int(day))
    and running_days(@clock.suspensions, start, Int(day)) == days
}

pub spec fn Contract.has_fallen_due(self, installment: Installment) -> Bool {
  @time_to_pay(installment) is some((start, days))
    and start <= Int(@clock.today)
    and running_days(@clock.suspensions, start, Int(@clock.today)) >= days
}

pub spec fn Contract.cents_fallen_due(self, installments: [Installment]) -> Int {
  installments.sum(each => if @has_fallen_due(each) { each.amount.units } else { 0 })
}

// Returns the total of the installments that have fallen due, whether they're paid or not.
fn Contract.fallen_due(self) -> Money {
  claim result.units <= @demandable_cents(@terms.installments)
  claim result.units == @cents_fallen_due(@terms.installments)

  var total: Money = 0
  for at, installment in @terms.installments {
    invariant total.units <= @demandable_cents(@terms.installments[..at])

    day = @due_day(installment) else continue
    proof fallen_due_from_due_day(self, installment, day)
    if day <= @today() { total += installment.amount }
  }

  total
}

// Returns what the buyer has to pay today.
pub fn Contract.due_now(self) -> Money {
  claim result.units <= max(0, @demandable_cents(@terms.installments) - @ledger.toward_price.units)
  claim if @clock.is_suspended() { result == 0 }
  claim if @ending is none and not @clock.is_suspended() {
    result.units == max(0, @cents_fallen_due(@terms.installments) - @ledger.toward_price.units)
  }

  claim if @ending is not none { result == 0 }

  if @clock.is_suspended() or @ending is not none { return 0 }
  shortfall(@fallen_due(), @ledger.toward_price)
}

// The most that the buyer could fairly have been asked for by today, out of these installments.
spec fn Contract.demandable_cents(self, installments: [Installment]) -> Int {
  installments.sum(each => if @is_demandable(each) { each.amount.units } else { 0 })
}

spec fn Contract.is_demandable(self, installment: Installment) -> Bool {
  match installment.due {
    :on(day) => day <= @clock.today
    :milestone(name) => @building.work(name) is :called(_, notice)
      and Int(notice) + @terms.days_to_pay <= Int(@clock.today)
  }
}
