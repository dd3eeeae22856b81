// Each side's way from being late, through a notice, to losing the contract.
part of contract

pub type Standing =
  | on_time
  | in_grace
  | in_default
  | under_notice(cure_by: Day)
  | uncured(cure_by: Day)
  | ended  // The contract was canceled or handed over.

// A notice is about what was past its grace period on the day that it was given, and lapses once
// that's put right. So nobody is canceled on for something that they weren't warned about.
pub data NoticeToBuyer {
  on: Day,
  total_demanded: Money,      // It lapses when this much has gone toward the price, in all.
  payments_before: Size = 0,  // How many were recorded when it was given.
}

pub data NoticeToDeveloper { on: Day, milestones: List<Text> }

// What went toward the price from the payments since a notice.
spec fn Contract.cents_paid_after(self, notice: NoticeToBuyer) -> Int {
  since = @ledger.entries[min(notice.payments_before, @ledger.entries.size)..]
  since.sum(entry => entry.cents() - entry.cents_to_interest())
}

// What those have to come to.
spec fn Contract.cents_asked_by(self, notice: NoticeToBuyer) -> Int {
  notice.total_demanded.units - (@ledger.toward_price.units - @cents_paid_after(notice))
}

// A notice that stood `before` has the same day and asks for as much, or has lapsed as that's paid.
spec fn Contract.keeps_to_notice_of(self, before: Contract) -> Bool {
  given = before.notice_to_buyer else return true
  asked = before.cents_asked_by(given)
  notice = @notice_to_buyer else return @cents_paid_after(given) >= asked
  notice.on == given.on
    and notice.payments_before == given.payments_before
    and @cents_asked_by(notice) == asked
    and @cents_paid_after(given) < asked
}

spec fn Contract.notice_covers(self, milestone: Str) -> Bool {
  @notice_to_developer is some(notice) and any name in notice.milestones { name == milestone }
}

spec fn Contract.is_past_grace(self, milestone: Str) -> Bool {
  @building.stages.get(milestone) is some(stage)
    and stage.work is :awaited
    and Int(@clock.today) - Int(stage.promised) > @terms.developer_default.grace_days
}

// A notice to the developer has the day that it had `before`. Nothing is added to it, and nothing
// leaves it until it's put right.
spec fn Contract.keeps_uncured_work_of(self, before: Contract) -> Bool {
  (@notice_to_developer is none or @notice_to_developer?.on == before.notice_to_developer?.on)
    and every name: Text {
      @notice_covers(name) == (before.notice_covers(name) and @is_past_grace(name))
    }
}

// Takes the work that's been put right out of a notice, which lapses if that's all of it.
fn drop_cured_work(
  edit notice: NoticeToDeveloper?,
  building: Building,
  today: Day,
  terms: DefaultTerms,
) {
  given = notice else return
  milestones = given.milestones.filter(name => building.is_late(name, today, terms.grace_days))
  notice = if milestones.is_empty() { none } else { NoticeToDeveloper { on: given.on, milestones } }
}

pub fn Contract.standing(self, side: Side) -> Standing {
  // Once a contract has ended, nobody is behind or has anything to cure.
  claim (result is :ended) == (@ending is not none)

  // Whatever interest is owed, a buyer is only behind for an installment that's overdue, or that a
  // notice has demanded.
  claim if side is :buyer and @ending is none {
    asked = if @notice_to_buyer is some(notice) {
      notice.total_demanded.units
    } else {
      @cents_overdue(@terms.installments, 0)
    }

    (result is :on_time) == (@ledger.toward_price.units >= asked)
  }

  if @ending is not none { return :ended }
  match side {
    :buyer => @buyer_standing()
    :developer => @developer_standing()
  }
}

fn Contract.buyer_standing(self) -> Standing {
  // The day that the buyer is told to cure by is the last of `cure_days` running days.
  claim if result is :under_notice(cure_by) | :uncured(cure_by) {
    @notice_to_buyer is some(notice)
      and running_days(@clock.suspensions, Int(notice.on), Int(cure_by))
        == @terms.buyer_default.cure_days
      and notice.on <= cure_by
      and not covers(@clock.suspensions, Int(cure_by))
      and (result is :uncured(_)) == (@clock.today > cure_by)
  }

  if @notice_to_buyer is some(notice) {
    return @notice_standing(@clock.deadline(notice.on, @terms.buyer_default.cure_days))
  }

  if @arrears(@terms.buyer_default.grace_days) > 0 { return :in_default }
  if @arrears() > 0 { :in_grace } else { :on_time }
}

fn Contract.developer_standing(self) -> Standing {
  if @notice_to_developer is some(notice) {
    return @notice_standing(notice.on.plus(@terms.developer_default.cure_days))
  }

  days_late = @building.days_late(@today())
  if days_late > @terms.developer_default.grace_days { return :in_default }
  if days_late > 0 { :in_grace } else { :on_time }
}

fn Contract.notice_standing(self, cure_by: Day) -> Standing {
  if @today() > cure_by { :uncured(cure_by) } else { :under_notice(cure_by) }
}

spec fn Contract.is_developer_in_default(self) -> Bool {
  any name, _ in @building.stages { @is_past_grace(name) }
}

// A developer can't move against a buyer whose duties are suspended, or while in default itself.
spec fn Contract.may_enforce(self, by: Side) -> Bool {
  is_barred = covers(@clock.suspensions, Int(@clock.today)) or @is_developer_in_default()
  @is_in_force() and (by is :buyer or not is_barred)
}

// Returns why this side can't act on the other's default at all, or none if it can.
fn Contract.enforcement_refusal(self, by: Side) -> Refusal? {
  claim (result is none) == @may_enforce(by)

  if @closed_refusal() is some(refusal) { return refusal }
  if by is :buyer { return none }
  if @clock.is_suspended() { return :suspended }
  if @developer_standing() is :on_time | :in_grace { none } else { :developer_in_default }
}

spec fn Contract.may_give_default_notice(self, by: Side) -> Bool {
  @may_enforce(by) and match by {
    :buyer => @notice_to_developer is none and @is_developer_in_default()
    :developer => @notice_to_buyer is none
      and @ledger.toward_price.units
        < @cents_overdue(@terms.installments, @terms.buyer_default.grace_days)
  }
}

// The other side's time to cure starts today. The notice is about all the work or the money that's
// past its grace period, and about nothing else.
spec fn Contract.has_given_default_notice(self, before: Contract, by: Side) -> Bool {
  match by {
    :buyer => @notice_to_developer?.on == @clock.today
      and (every name: Text { @notice_covers(name) == @is_past_grace(name) })
      and identical(self, Contract { ..before, notice_to_developer: @notice_to_developer })
    :developer => @notice_to_buyer is some(notice)
      and notice.on == @clock.today
      and notice.payments_before == @ledger.entries.size
      and notice.total_demanded.units
        == before.cents_overdue(@terms.installments, @terms.buyer_default.grace_days)
      and notice.total_demanded.units <= @demandable_cents(@terms.installments)
      and identical(self, Contract { ..before, notice_to_buyer: @notice_to_buyer })
  }
}

// Returns why this side can't give the other a notice of default today, or none if it can.
pub fn Contract.default_notice_refusal(self, by: Side) -> Refusal? {
  claim (result is none) == @may_give_default_notice(by)

  if @enforcement_refusal(by) is some(refusal) { return refusal }
  match @standing(by.other()) {
    :on_time | :in_grace => :no_default
    :in_default => none
    :under_notice(_) | :uncured(_) => :already_under_notice
    :ended => :ended
  }
}

fn Contract.give_default_notice(edit self, by: Side) {
  claim succeeds == (old self).may_give_default_notice(by)
  claim if succeeds { @has_given_default_notice(old self, by) } else { identical(self, old self) }

  if @default_notice_refusal(by) is some(refusal) { fail refusal }
  match by {
    :buyer => @notice_to_developer = NoticeToDeveloper {
      on: @today(),
      milestones: @building.stages.keys()
        .filter(name => @building.is_late(name, @today(), @terms.developer_default.grace_days)),
    }
    :developer => @notice_to_buyer = NoticeToBuyer {
      on: @today(),
      total_demanded: @fallen_due(over: @terms.buyer_default.grace_days),
      payments_before: @ledger.entries.size,
    }
  }
}

spec fn Contract.may_cancel(self, by: Side) -> Bool {
  @may_enforce(by) and match by {
    :buyer => @notice_to_developer is some(notice)
      and Int(@clock.today) - Int(notice.on) > @terms.developer_default.cure_days
    :developer => @notice_to_buyer is some(notice)
      and running_days(@clock.suspensions, Int(notice.on), Int(@clock.today))
        > @terms.buyer_default.cure_days
  }
}

// Nobody is canceled on until their time to cure is over.
spec fn Contract.has_canceled(self, before: Contract, by: Side) -> Bool {
  today = Int(@clock.today)
  is_time_over = match by {
    :buyer => @notice_to_developer is some(notice)
      and today - Int(notice.on) > @terms.developer_default.cure_days
    :developer =>
      @notice_to_buyer is some(notice) and today - Int(notice.on) > @terms.buyer_default.cure_days
  }

  is_time_over
    and @shows(:cancellation_by(by), @clock.today)
    and identical(self, Contract { ..before, ending: @ending })
}

// Returns why this side can't cancel today, or none if it can.
pub fn Contract.cancellation_refusal(self, by: Side) -> Refusal? {
  claim (result is none) == @may_cancel(by)

  if @enforcement_refusal(by) is some(refusal) { return refusal }

  // If today is a running day, more than `cure_days` of them have passed just when it's after the
  // last day to cure.
  proof {
    if @notice_to_buyer is some(notice)
        and @buyer_standing() is :under_notice(cure_by) | :uncured(cure_by) {
      calendar.later_day_counts(@clock.suspensions, Int(notice.on), Int(cure_by), Int(@clock.today))
      calendar.later_day_counts(@clock.suspensions, Int(notice.on), Int(@clock.today), Int(cure_by))
    }
  }

  match @standing(by.other()) {
    :on_time | :in_grace => :no_default
    :in_default => :no_notice
    :under_notice(_) => :time_to_cure
    :uncured(_) => none
    :ended => :ended
  }
}

fn Contract.cancel(edit self, by: Side) {
  claim succeeds == (old self).may_cancel(by)
  claim if succeeds { @has_canceled(old self, by) } else { identical(self, old self) }

  if @cancellation_refusal(by) is some(refusal) { fail refusal }
  @ending = :canceled(@today(), by, @settlement(by))
}
