// One contract, as it stands today. `record` is the only way to act on it.
part advancing, defaults, endings, installments, interest, milestones, payments, returns, transfers
part proofs/installments, proofs/interest

import ./building { Building }
import ./calendar { BuyerClock, Day, Days, Span, covers, running_days }
import ./dues { Dues }
import ./events { Action, Delay, Payment, Refusal, Side }
import ./ledger { Entry, Ledger }
import ./money { Cash, CentDays, Money, Percent, interest_on, reaches_share, shortfall }
import ./names { name_key }
import ./terms { Flaw, Installment, Terms }

pub type Contract {
  pub readonly terms: Terms,
  pub readonly clock: BuyerClock,
  pub readonly building: Building,
  pub readonly ledger: Ledger,
  pub readonly buyer: Text,
  pub readonly resales: List<Resale> = [],
  pub readonly notice_to_buyer: NoticeToBuyer? = none,
  pub readonly notice_to_developer: NoticeToDeveloper? = none,
  pub readonly ending: Ending? = none,
  pub readonly paid_since_end: Money = 0,
  pub readonly calendar_day: Day,     // It goes on after an ending, where `today()` stops.
  delays: Set<(Day, Delay)> = Set(),  // Each agreed delay, with its day.
  accrual: Accrual,
  waived: Money = 0,
}
  claim @terms.installments.sum(each => each.amount.units) == @terms.price.units
  claim @paid_since_end <= @ledger.toward_price
  claim if @ending is none { @paid_since_end == 0 and @calendar_day == @clock.today }

  // What's paid since an ending is the payments that came after it, less those that were returned.
  claim @paid_since_end.units
    == @ledger.entries.sum(entry => if entry.is_after_end { entry.cents() } else { 0 })
  claim every entry in @ledger.entries {
    if entry.is_after_end { @ending is not none and entry.interest == 0 }
  }

  // A payment notice is never older than its certificate.
  claim every name: Text {
    match @building.work(name) {
      :awaited => true
      :certified(day) => day <= @clock.today
      :called(certified, notice) => certified <= notice
    }
  }

  // A payment notice is given while the contract is in force.
  claim every name: Text {
    if @building.work(name) is :called(_, notice) { @terms.signed <= notice <= @clock.today }
  }

  // Interest runs on just the installments that are overdue, on each running day to come.
  claim @terms.interest is none or @foresees_overdue()

  // No more interest is ever taken or waived than was charged.
  claim @waived.units + @ledger.total.units - @ledger.toward_price.units <= @cents_charged()

  // No day up to the signing is suspended.
  claim every span in @clock.suspensions { span.first > @terms.signed }

  // The buyer's time to cure starts on a day that has come, and that wasn't suspended.
  claim if @notice_to_buyer is some(notice) {
    notice.on <= @clock.today and not covers(@clock.suspensions, Int(notice.on))
  }

  // A notice of default never outlives the failing that it's about.
  claim if @notice_to_buyer is some(notice) {
    @cents_toward_price_before_end() < notice.total_demanded.units
  }
  claim if @notice_to_buyer is some(notice) { notice.payments_before <= @ledger.entries.size }
  claim if @notice_to_developer is some(notice) {
    notice.milestones.size > 0 and every name in notice.milestones {
      @building.stages.get(name) is some(stage)
        and stage.work is :awaited
        and Int(@clock.today) - Int(stage.promised) > @terms.developer_default.grace_days
    }
  }

  claim if @ending is some(:canceled(_, by, settlement)) {
    settlement.refund + settlement.retained == @ledger.total
      and (settlement.retained.units - @cents_charged()) * 10_000
        <= @terms.price.units * @terms.forfeit_percent.units
      and (by is :developer or settlement.retained == 0)
      and settlement.retained.units == @cents_retained(by)
      and settlement.compensation.units == max(0, -@cents_claimed(by))
  }

  // A side that was canceled on had its full time to cure. For the buyer, no suspended day counts.
  claim if @ending is some(:canceled(day, by, _)) {
    day == @clock.today and match by {
      :developer => @notice_to_buyer is some(notice)
        and running_days(@clock.suspensions, Int(notice.on), Int(day))
          > @terms.buyer_default.cure_days
      :buyer => @notice_to_developer is some(notice)
        and Int(day) - Int(notice.on) > @terms.developer_default.cure_days
    }
  }

  // After a handover, none of the price or the interest is unpaid but what the bank has returned.
  claim if @ending is some(:handed_over(_)) {
    @cents_toward_price_before_end() + @ledger.cents_returned()
        >= @terms.price.units + max(0, @cents_of_balance())
      and @cents_of_balance()
        <= @ledger.entries.sum(entry => entry.interest.units - entry.cents_to_interest())
      and every _, stage in @building.stages { stage.work is not :awaited }
  }

  // The resales form one chain, from the buyer who signed to the present one.
  claim @buyer == @owner_after(@resales.size)
  claim every at, resale in @resales { resale.from == @owner_after(at) }
  claim every resale in @resales { name_key(resale.from) != name_key(resale.to) }

  // Once a day has come, nothing changes whether it was suspended.
  claim every pub method {
    every day: Int {
      day > Int(old @clock.today)
        or covers(@clock.suspensions, day) == covers(old @clock.suspensions, day)
    }
  }

  // Only `record` changes anything but the time and what accrues with it, so no new public method
  // can get around its claims.
  claim every pub method except [record] {
    identical(self, Contract {
      ..old self,
      clock: @clock,
      calendar_day: @calendar_day,
      accrual: @accrual,
    })
  }

// Opens a contract with no history. `today` may be before the signing.
pub fn Contract.new(take terms: Terms, today: Day) -> Contract fails Flaw {
  claim if succeeds {
    every day: Int {
      covers(result.clock.suspensions, day) == (day <= Int(today) and result.is_too_late_on(day))
    }
  }

  // It starts with the milestones and the promised days that were agreed.
  claim if succeeds { result.building.is_promised_as(result.terms.milestones) }
  claim if succeeds { result.delays.is_empty() }

  // There's no interest up to the signing, and no credit before anything is paid.
  claim if succeeds {
    result.waived == 0 and result.accrual.paid_for_late_work == 0
  }

  claim if succeeds and today <= result.terms.signed { result.accrual.overdue == 0 }

  terms.check()
  start = min(today, terms.signed)
  var contract = Contract {
    clock: BuyerClock.new(start),
    calendar_day: start,
    building: Building.new(terms.milestones),
    ledger: Ledger.new(),
    buyer: terms.buyer,
    accrual: Accrual.new(terms),
    terms,
  }

  // Building may have fallen behind between the signing and today.
  contract.advance_to(today)
  contract
}

pub fn Contract.today(self) -> Day { @clock.today }

// Records something that was done today. After an ending, that can only be a payment or a return.
pub fn Contract.record(edit self, action: Action) fails Refusal {
  claim if fails { identical(self, old self) }
  claim if old @ending is not none and action is not :payment(_) | :returned_payment(_) { fails }
  claim identical(@terms, old @terms)
    and @clock == old @clock
    and @calendar_day == old @calendar_day

  // These are accepted exactly when they're open.
  claim match action {
    :default_notice_by(side) => succeeds == (old self).may_give_notice(side)
    :cancellation_by(side) => succeeds == (old self).may_cancel(side)
    :resale_to(buyer) =>
      succeeds == ((old self).may_resell() and name_key(buyer) != name_key(old @buyer))
    :handover => succeeds == (old self).may_hand_over()
    :interest_waiver => succeeds == (old self).may_waive()
    :agreed_delay(delay) => succeeds == (old self).may_agree_to(delay)
    :returned_payment(receipt) => succeeds == (old self).may_return(receipt)
    :certificate(_) | :payment_notice(_) | :payment(_) => true
  }

  // Money that has arrived is never turned away for the state that the contract is in.
  claim if action is :payment(payment) {
    succeeds
      == (payment.interest <= payment.amount
        and (old @ledger).has_room_for(payment.receipt, payment.amount))
  }

  // Nothing changes how or when a contract ended, or what a developer owes on canceling. What it
  // retains never rises, and falls only as far as the money from before the cancellation is gone.
  claim @keeps_ending_of(old self)

  // Money that comes after an ending is counted apart, and cures nothing.
  claim if succeeds and old @ending is not none and action is :payment(payment) {
    @paid_since_end.units == old @paid_since_end.units + payment.amount.units
      and identical(self, Contract {
        ..old self,
        ledger: @ledger,
        paid_since_end: @paid_since_end,
        ending: @ending,
      })
  } else if fails or action is not :returned_payment(_) {
    @paid_since_end == old @paid_since_end
  }

  // A return takes its payment out of the sums, and works nothing backward.
  claim if succeeds and action is :returned_payment(receipt) { @has_returned(old self, receipt) }

  // Only time charges or credits interest. A waiver clears just what's owed, and a payment no more.
  claim @accrual.overdue == old @accrual.overdue
    and @accrual.paid_for_late_work == old @accrual.paid_for_late_work
  claim if succeeds and action is :interest_waiver {
    @cents_of_balance() == 0 and identical(self, Contract { ..old self, waived: @waived })
  } else {
    @waived == old @waived
  }

  // What's accepted takes effect.
  claim if succeeds { @shows(action, @today()) }

  // Only a certificate certifies work, and only a payment notice calls for its installments.
  claim every name: Text {
    @building.work(name) == (old self).building.work(name) or match @building.work(name) {
      :awaited => false
      :certified(day) => action == :certificate(name) and day == @today()
      :called(certified, notice) => action == :payment_notice(name)
        and notice == @today()
        and (old self).building.work(name) == :certified(certified)
    }
  }

  // Only an agreed delay moves a promised day.
  claim if succeeds and action is :agreed_delay(delay) {
    @building.is_postponed_from(old @building, delay.milestone, delay.days)
  } else {
    @building.keeps_promises_of(old @building)
  }

  // A delay is remembered once it's accepted, whatever comes after it, and no other is.
  claim every day: Day, delay: Delay {
    @delays.has((day, delay))
      == ((old @delays).has((day, delay))
        or (succeeds and action == :agreed_delay(delay) and day == @today()))
  }

  // Only a payment or a return changes the payment history, and a resale changes nothing but the
  // buyer.
  claim if action is not :payment(_) | :returned_payment(_) { identical(@ledger, old @ledger) }
  claim if action is not :returned_payment(_) { @ledger.returns == old @ledger.returns }
  claim if succeeds and action is :payment(payment) {
    beyond_price = payment.amount - max(0, @terms.price - old @ledger.toward_price)
    @ledger.entries
      == old @ledger.entries + [
        Entry {
          on: @calendar_day,
          payer: @buyer,
          receipt: payment.receipt,
          amount: payment.amount,
          interest: min(max(payment.interest, beyond_price), (old self).interest_owed()),
          is_after_end: @ending is not none,
        },
      ]
  }

  claim if succeeds and action is :payment(payment) {
    @ledger.total.units == old @ledger.total.units + payment.amount.units
  }

  claim if succeeds and action is :resale_to(buyer) {
    identical(self, Contract { ..old self, buyer, resales: @resales })
  }

  // Only a resale changes the buyer, and it's listed with its day, its seller and its buyer.
  claim if succeeds and action is :resale_to(buyer) {
    @resales == old @resales + [Resale { on: @today(), from: old @buyer, to: buyer }]
  } else {
    @buyer == old @buyer and @resales == old @resales
  }

  // The developer can't move against a buyer whose duties are suspended.
  claim if @clock.is_suspended()
      and action is :default_notice_by(:developer) | :cancellation_by(:developer) {
    fails
  }

  // A side's time to cure starts on the day that the other gives it notice, and at no other time.
  claim if @notice_to_buyer is some(notice)
      and @notice_to_buyer != old @notice_to_buyer
      and action is not :returned_payment(_) {
    action == :default_notice_by(:developer)
      and notice.on == @today()
      and notice.total_demanded.units <= @demandable_cents(@terms.installments)
  }

  claim if @notice_to_developer is some(notice) and notice.on != (old @notice_to_developer)?.on {
    action == :default_notice_by(:buyer) and notice.on == @today()
  }

  // A notice to the developer covers the work that's past its grace period on the day that it's
  // given. Nothing is added later, and nothing leaves it until it's put right.
  claim if succeeds {
    every name: Text {
      @notice_covers(name)
        == (@is_past_grace(name)
          and (action == :default_notice_by(:buyer) or (old self).notice_covers(name)))
    }
  }

  // A buyer gets a notice only for money that's past its grace period, and it demands no other.
  claim if succeeds and action == :default_notice_by(:developer) {
    @notice_to_buyer is some(notice)
      and notice.on == @today()
      and notice.payments_before == @ledger.entries.size
      and notice.total_demanded.units
        == (old self).cents_overdue(@terms.installments, @terms.buyer_default.grace_days)
  }

  // A notice to the buyer stands, as it was given, until what it demanded is paid.
  claim if old @notice_to_buyer is some(notice)
      and @ledger.toward_price < notice.total_demanded
      and action is not :returned_payment(_) {
    @notice_to_buyer == notice
  }

  // Until an ending, nothing changes the day of a notice or how much has to be paid after it, and a
  // buyer who has paid that much is no longer under it.
  claim if old @ending is none { @keeps_to_notice_of(old self) }

  // The keys are handed over only when the whole price is paid at that moment.
  claim if old @ending is none and @ending is some(:handed_over(_)) {
    @ledger.toward_price >= @terms.price
  }

  // Nobody is canceled on until that time is over.
  claim if old @ending is none and @ending is some(:canceled(day, by, _)) {
    action == :cancellation_by(by) and day == @today() and match by {
      :developer => @notice_to_buyer is some(notice)
        and Int(day) - Int(notice.on) > @terms.buyer_default.cure_days
      :buyer => @notice_to_developer is some(notice)
        and Int(day) - Int(notice.on) > @terms.developer_default.cure_days
    }
  }

  // Money may come or go at any time, and work may be certified before the buyer signs.
  if @closed_refusal() is some(refusal) and action is not :payment(_) | :returned_payment(_) {
    if not (refusal is :not_signed and action is :certificate(_)) { fail refusal }
  }

  today = @today()
  grace_days = @terms.developer_default.grace_days
  match action {
    :certificate(milestone) => {
      @building.certify(milestone, today)
      @notice_to_developer = uncured_part(@notice_to_developer, @building, today, grace_days)
      prove every each in @terms.installments { @time_to_pay(each) == (old self).time_to_pay(each) }
      prove @terms.interest is none or @foresees_overdue()
    }
    :agreed_delay(delay) => {
      if @delays.has((today, delay)) { fail Refusal.repeated_delay }
      @building.postpone(delay.milestone, delay.days)
      @delays.add((today, delay))
      @notice_to_developer = uncured_part(@notice_to_developer, @building, today, grace_days)
      prove every each in @terms.installments { @time_to_pay(each) == (old self).time_to_pay(each) }
      prove @terms.interest is none or @foresees_overdue()
    }
    :payment_notice(milestone) => @give_payment_notice(milestone)
    :payment(payment) => @take_payment(payment)
    :default_notice_by(side) => @give_default_notice(side)
    :cancellation_by(side) => @cancel(side)
    :resale_to(buyer) => @resell(buyer)
    :handover => @hand_over()
    :interest_waiver => @waive_interest()
    :returned_payment(receipt) => @return_payment(receipt)
  }

  prove @terms.interest is none or @foresees_overdue()
}

// If this is a certificate, a payment notice, a delay or an ending, the contract has it, dated
// `day`.
pub spec fn Contract.shows(self, action: Action, day: Day) -> Bool {
  match action {
    :certificate(name) => @building.work(name) is :certified(on) | :called(on, _) and on == day
    :payment_notice(name) => @building.work(name) is :called(_, on) and on == day
    :agreed_delay(delay) => @delays.has((day, delay))
    :cancellation_by(side) => @ending is some(:canceled(on, by, _)) and on == day and by == side
    :handover => @ending is some(:handed_over(on)) and on == day
    :payment(_) | :returned_payment(_) | :default_notice_by(_) | :resale_to(_) | :interest_waiver =>
      true
  }
}

spec fn Contract.is_in_force(self) -> Bool { @ending is none and @clock.today >= @terms.signed }

// Returns why the contract isn't in force today, or none if it is.
fn Contract.closed_refusal(self) -> Refusal? {
  if @ending is not none { return :ended }
  if @today() < @terms.signed { :not_signed } else { none }
}
