// One contract, as it stands today. `record` is the only way to act on it. Each subject's code and
// rules are in its own part, and this file has what holds across them.
part advancing, defaults, endings, installments, interest, milestones, payments, returns, transfers
part proofs/installments, proofs/interest

import ./building { Building }
import ./calendar { BuyerClock, Day, Days, Span, covers, running_days }
import ./dues { Dues }
import ./events { Action, Delay, Payment, Refusal, Side }
import ./ledger { Entry, Ledger }
import ./money { Cash, CentDays, Money, Percent, interest_on, reaches_share, shortfall }
import ./names { name_key }
import ./terms { DefaultTerms, Flaw, Installment, Terms }

pub type Contract {
  pub readonly terms: Terms,
  pub readonly clock: BuyerClock,
  pub readonly building: Building,
  pub readonly ledger: Ledger,
  pub readonly buyer: Text,
  pub readonly resales: List<Resale> = [],
  pub readonly notice_to_buyer: NoticeToBuyer? = none,
  pub readonly notice_to_developer: NoticeToDeveloper? = none,
  pub readonly ending: Ending? = none,
  pub readonly paid_since_end: Money = 0,
  pub readonly calendar_day: Day,     // It goes on after an ending, where `today()` stops.
  delays: Set<(Day, Delay)> = Set(),  // Each agreed delay, with its day.
  accrual: Accrual,
  waived: Money = 0,
}
  claim @terms.installments.sum(each => each.amount.units) == @terms.price.units

  // A payment notice is never older than its certificate.
  claim every name: Text {
    match @building.work(name) {
      :awaited => true
      :certified(day) => day <= @clock.today
      :called(certified, notice) => certified <= notice
    }
  }

  // A payment notice is given while the contract is in force.
  claim every name: Text {
    if @building.work(name) is :called(_, notice) { @terms.signed <= notice <= @clock.today }
  }

  // Interest runs on just the installments that are overdue, on each running day to come.
  claim @terms.interest is none or @foresees_overdue()

  // No more interest is ever taken or waived than was charged.
  claim @waived.units + @ledger.total.units - @ledger.toward_price.units <= @cents_charged()

  // No day up to the signing is suspended.
  claim every span in @clock.suspensions { span.first > @terms.signed }

  // The buyer's time to cure starts on a day that has come, and that wasn't suspended.
  claim if @notice_to_buyer is some(notice) {
    notice.on <= @clock.today and not covers(@clock.suspensions, Int(notice.on))
  }

  // A notice of default never outlives the failing that it's about.
  claim if @notice_to_buyer is some(notice) {
    @cents_toward_price_before_end() < notice.total_demanded.units
      and notice.payments_before <= @ledger.entries.size
  }

  claim if @notice_to_developer is some(notice) {
    notice.milestones.size > 0 and every name in notice.milestones {
      @building.stages.get(name) is some(stage)
        and stage.work is :awaited
        and Int(@clock.today) - Int(stage.promised) > @terms.developer_default.grace_days
    }
  }

  // What's paid since an ending is the payments that came after it, less those that were returned.
  claim @paid_since_end <= @ledger.toward_price
  claim if @ending is none { @paid_since_end == 0 and @calendar_day == @clock.today }
  claim @paid_since_end.units
    == @ledger.entries.sum(entry => if entry.is_after_end { entry.cents() } else { 0 })
  claim every entry in @ledger.entries {
    if entry.is_after_end { @ending is not none and entry.interest == 0 }
  }

  // A cancellation divides all that was paid, and the developer keeps no more than its claim.
  claim if @ending is some(:canceled(_, by, settlement)) {
    settlement.refund + settlement.retained == @ledger.total
      and (settlement.retained.units - @cents_charged()) * 10_000
        <= @terms.price.units * @terms.forfeit_percent.units
      and (by is :developer or settlement.retained == 0)
      and settlement.retained.units == @cents_retained(by)
      and settlement.compensation.units == max(0, -@cents_claimed(by))
  }

  // A side that was canceled on had its full time to cure. For the buyer, no suspended day counts.
  claim if @ending is some(:canceled(day, by, _)) {
    day == @clock.today and match by {
      :developer => @notice_to_buyer is some(notice)
        and running_days(@clock.suspensions, Int(notice.on), Int(day))
          > @terms.buyer_default.cure_days
      :buyer => @notice_to_developer is some(notice)
        and Int(day) - Int(notice.on) > @terms.developer_default.cure_days
    }
  }

  // After a handover, none of the price or the interest is unpaid but what the bank has returned.
  claim if @ending is some(:handed_over(_)) {
    @cents_toward_price_before_end() + @ledger.cents_returned()
        >= @terms.price.units + max(0, @cents_of_balance())
      and @cents_of_balance()
        <= @ledger.entries.sum(entry => entry.interest.units - entry.cents_to_interest())
      and every _, stage in @building.stages { stage.work is not :awaited }
  }

  // The resales form one chain, from the buyer who signed to the present one.
  claim @buyer == @owner_after(@resales.size)
  claim every at, resale in @resales { resale.from == @owner_after(at) }
  claim every resale in @resales { name_key(resale.from) != name_key(resale.to) }

  // Once a day has come, nothing changes whether it was suspended.
  claim every pub method {
    every day: Int {
      day > Int(old @clock.today)
        or covers(@clock.suspensions, day) == covers(old @clock.suspensions, day)
    }
  }

  // Only `record` changes anything but the time and what accrues with it, so no new public method
  // can get around its claims.
  claim every pub method except [record] {
    identical(self, Contract {
      ..old self,
      clock: @clock,
      calendar_day: @calendar_day,
      accrual: @accrual,
    })
  }

// Opens a contract with no history. `today` may be before the signing.
pub fn Contract.new(take terms: Terms, today: Day) -> Contract fails Flaw {
  claim if succeeds {
    every day: Int {
      covers(result.clock.suspensions, day) == (day <= Int(today) and result.is_too_late_on(day))
    }
  }

  // It starts with the milestones and the promised days that were agreed.
  claim if succeeds { result.building.is_promised_as(result.terms.milestones) }
  claim if succeeds { result.delays.is_empty() }

  // There's no interest up to the signing, and no credit before anything is paid.
  claim if succeeds {
    result.waived == 0 and result.accrual.paid_for_late_work == 0
  }

  claim if succeeds and today <= result.terms.signed { result.accrual.overdue == 0 }

  terms.check()
  start = min(today, terms.signed)
  var contract = Contract {
    clock: BuyerClock.new(start),
    calendar_day: start,
    building: Building.new(terms.milestones),
    ledger: Ledger.new(),
    buyer: terms.buyer,
    accrual: Accrual.new(terms),
    terms,
  }

  // Building may have fallen behind between the signing and today.
  contract.advance_to(today)
  contract
}

pub fn Contract.today(self) -> Day { @clock.today }

// Records something that was done today. After an ending, that can only be a payment or a return.
//
// Each action has three things, side by side in its subject's file: a `may_` spec for when it's
// accepted, a `has_` spec for all that it changes, and the method that carries it out.
pub fn Contract.record(edit self, action: Action) fails Refusal {
  claim succeeds == (old self).may_record(action)
  claim if succeeds { @has_recorded(old self, action) } else { identical(self, old self) }

  // The rest hold whatever the action's own rules say. No action changes the terms or the time.
  claim identical(@terms, old @terms)
    and @clock == old @clock
    and @calendar_day == old @calendar_day

  // What's accepted takes effect.
  claim if succeeds { @shows(action, @today()) }
  claim if succeeds and action is :returned_payment(receipt) {
    @ledger.returns.last() is some(returned) and name_key(returned.receipt) == name_key(receipt)
  }

  // The developer can't move against a buyer whose duties are suspended.
  claim if @clock.is_suspended()
      and action is :default_notice_by(:developer) | :cancellation_by(:developer) {
    fails
  }

  // Until an ending, nothing changes the day of a notice or how much has to be paid after it, and a
  // buyer who has paid that much is no longer under it.
  claim if old @ending is none { @keeps_to_notice_of(old self) }

  // A contract that has ended takes only money, and stays as it ended.
  claim if old @ending is not none and action is not :payment(_) | :returned_payment(_) { fails }
  claim @keeps_ending_of(old self)

  match action {
    :certificate(milestone) => @certify(milestone)
    :agreed_delay(delay) => @agree_to(delay)
    :payment_notice(milestone) => @give_payment_notice(milestone)
    :payment(payment) => @take_payment(payment)
    :returned_payment(receipt) => @return_payment(receipt)
    :interest_waiver => @waive_interest()
    :default_notice_by(side) => @give_default_notice(side)
    :cancellation_by(side) => @cancel(side)
    :resale_to(buyer) => @resell(buyer)
    :handover => @hand_over()
  }
}

spec fn Contract.may_record(self, action: Action) -> Bool {
  match action {
    :certificate(milestone) => @may_certify(milestone)
    :agreed_delay(delay) => @may_agree_to(delay)
    :payment_notice(milestone) => @may_give_payment_notice(milestone)
    :payment(payment) => @may_take_payment(payment)
    :returned_payment(receipt) => @may_return(receipt)
    :interest_waiver => @may_waive()
    :default_notice_by(side) => @may_give_default_notice(side)
    :cancellation_by(side) => @may_cancel(side)
    :resale_to(buyer) => @may_resell_to(buyer)
    :handover => @may_hand_over()
  }
}

// This is `before`, with just the changes that the action makes.
internal spec fn Contract.has_recorded(self, before: Contract, action: Action) -> Bool {
  match action {
    :certificate(milestone) => @has_certified(before, milestone)
    :agreed_delay(delay) => @has_agreed_to(before, delay)
    :payment_notice(milestone) => @has_given_payment_notice(before, milestone)
    :payment(payment) => @has_taken_payment(before, payment)
    :returned_payment(receipt) => @has_returned(before, receipt)
    :interest_waiver => @has_waived(before)
    :default_notice_by(side) => @has_given_default_notice(before, side)
    :cancellation_by(side) => @has_canceled(before, side)
    :resale_to(buyer) => @has_resold_to(before, buyer)
    :handover => @has_handed_over(before)
  }
}

// If this is a certificate, a payment notice, a delay or an ending, the contract has it, dated
// `day`.
pub spec fn Contract.shows(self, action: Action, day: Day) -> Bool {
  match action {
    :certificate(name) => @building.work(name) is :certified(on) | :called(on, _) and on == day
    :payment_notice(name) => @building.work(name) is :called(_, on) and on == day
    :agreed_delay(delay) => @delays.has((day, delay))
    :cancellation_by(side) => @ending is some(:canceled(on, by, _)) and on == day and by == side
    :handover => @ending is some(:handed_over(on)) and on == day
    :payment(_) | :returned_payment(_) | :default_notice_by(_) | :resale_to(_) | :interest_waiver =>
      true
  }
}

spec fn Contract.is_in_force(self) -> Bool { @ending is none and @clock.today >= @terms.signed }

// Returns why the contract isn't in force today, or none if it is.
fn Contract.closed_refusal(self) -> Refusal? {
  if @ending is not none { return :ended }
  if @today() < @terms.signed { :not_signed } else { none }
}
