// A plain model of the rules, which lives through the days one at a time and counts down each
// period. It shares none of Contract's code, and works in cents.
import ../calendar { Day }
import ../contract { Ending, Resale, Settlement, Standing }
import ../events { Action, Delay, Side }
import ../ledger { Entry, Return }
import ../money { Cash }
import ../schedule { Line, Status }
import ../terms { InterestRates, Terms }

pub data Job {
  promised: Int,
  is_certified: Bool = false,
  is_called: Bool = false,
  is_named: Bool = false,
}

// `days_left` is none until it's triggered, 0 on the day that it falls due, and then negative.
pub data Debt { cents: Int, job: Int?, days_left: Int?, fell_due: Int? = none }

pub data Model {
  terms: Terms,
  jobs: List<Job>,
  debts: List<Debt>,
  buyer: Text,
  today: Int,  // It stops at the ending.
  days_since_end: Int = 0,
  paid: Int = 0,  // Toward the price, before any ending.
  interest_paid: Int = 0,
  waived: Int = 0,
  paid_since_end: Int = 0,
  is_suspended: Bool = false,
  suspended_days: List<Int> = [],
  entries: List<Entry> = [],
  returns: List<Return> = [],
  resales: List<Resale> = [],
  delays_today: List<Delay> = [],
  ending: Ending? = none,
  demanded: Int = 0,                // What's still unpaid of the notice to the buyer.
  paid_on_notice: List<Text> = [],  // The receipts of the payments since that notice.
  buyer_cure_left: Int = 0,
  buyer_cure_by: Int = 0,
  developer_cure_left: Int = 0,
  charged_parts: Int = 0,
  credited_parts: Int = 0,
}

// A day's interest on a cent, at a hundredth of a percent, is one part.
const parts_in_cent = 365 * 100 * 100

fn job_named(name: Str) -> Int { name.to_int() else panic("milestones are named by position") }

pub fn Model.new(terms: Terms, today: Int) -> Model {
  jobs = terms.milestones.map(milestone => Job { promised: Int(milestone.promised) })
  debts = terms.installments.map(installment => match installment.due {
    :on(day) => Debt { cents: installment.amount.units, job: none, days_left: Int(day) - today }
    :milestone(name) => Debt {
      cents: installment.amount.units,
      job: job_named(name),
      days_left: none,
    }
  })

  Model { terms, jobs, debts, buyer: terms.buyer, today }
}

fn Model.is_late(self, job: Job, more_than: Int) -> Bool {
  not job.is_certified and @today - job.promised > more_than
}

fn Model.is_building_late(self, more_than: Int) -> Bool {
  @jobs.any(job => @is_late(job, more_than))
}

pub fn Model.unpaid(self, days_late: Int) -> Int {
  if @ending is not none { return 0 }
  owed = @debts.filter(debt => debt.days_left is some(left) and -left >= days_late)
  max(0, owed.sum(debt => debt.cents) - @paid)
}

pub fn Model.date(self) -> Day { Day(@today + @days_since_end) }

pub fn Model.next_day(edit self) {
  if @ending is not none {
    @days_since_end += 1
    return
  }

  for edit debt in @debts {
    if debt.days_left == 0 and debt.fell_due is none { debt.fell_due = @today }
  }

  @today += 1
  @delays_today.clear()
  @developer_cure_left -= 1
  @is_suspended = @today > Int(@terms.signed) and @is_building_late(@terms.suspend_after_days)
  rates = @terms.interest else InterestRates { buyer_percent: 0, developer_percent: 0 }
  if @today > Int(@terms.signed) and @is_building_late(0) {
    @credited_parts += min(@paid, @terms.price.units) * rates.developer_percent.units
  }

  if @is_suspended {
    @suspended_days.push(@today)
    if @buyer_cure_left > 0 { @buyer_cure_by += 1 }
    return
  }

  @buyer_cure_left -= 1
  for edit debt in @debts { debt.days_left = debt.days_left.map(left => left - 1) }
  @charged_parts += @unpaid(1) * rates.buyer_percent.units
}

pub fn Model.charged(self) -> Int { @charged_parts / parts_in_cent }

pub fn Model.credited(self) -> Int { @credited_parts / parts_in_cent }

pub fn Model.balance(self) -> Int { @charged() - @credited() - @waived - @interest_paid }

// How far a side has gone toward losing the contract.
type Trouble = on_time | in_grace | in_default | under_notice | uncured

fn Model.trouble(self, side: Side) -> Trouble {
  if side is :buyer { @buyer_trouble() } else { @developer_trouble() }
}

fn Model.buyer_trouble(self) -> Trouble {
  if @demanded > 0 {
    // A suspended day doesn't use up any of the time to cure, but it can come after the last of it.
    is_time_over = @buyer_cure_left < 0 or (@buyer_cure_left == 0 and @is_suspended)
    return if is_time_over { :uncured } else { :under_notice }
  }

  if @unpaid(@terms.buyer_default.grace_days + 1) > 0 { return :in_default }
  if @unpaid(1) > 0 { :in_grace } else { :on_time }
}

fn Model.developer_trouble(self) -> Trouble {
  if @jobs.any(job => job.is_named) {
    return if @developer_cure_left < 0 { :uncured } else { :under_notice }
  }

  if @is_building_late(@terms.developer_default.grace_days) { return :in_default }
  if @is_building_late(0) { :in_grace } else { :on_time }
}

// This side may take the step that needs the other to be in this trouble.
fn Model.may_enforce(self, by: Side, needed: Trouble) -> Bool {
  if by is :buyer { return @developer_trouble() == needed }
  @buyer_trouble() == needed and not @is_suspended and @developer_trouble() is :on_time | :in_grace
}

fn Model.may_return(self, receipt: Str) -> Bool {
  @entries.any(each => each.receipt == receipt)
    and not @returns.any(each => each.receipt == receipt)
}

pub fn Model.take_back(edit self, entry: Entry) {
  if entry.is_after_end {
    @paid_since_end -= entry.amount.units
    return
  }

  cents = entry.amount.units - entry.interest.units
  @paid -= cents
  @interest_paid -= entry.interest.units
  if @demanded > 0 and @paid_on_notice.has(entry.receipt) { @demanded += cents }
}

pub fn Model.allows(self, action: Action) -> Bool {
  is_money = action is :payment(_) | :returned_payment(_)
  if @ending is not none and not is_money { return false }
  if @today < Int(@terms.signed) and not is_money and action is not :certificate(_) { return false }
  if @balance() > 0 and action is :resale_to(_) | :handover { return false }
  price = @terms.price.units
  match action {
    :certificate(name) => not @jobs[job_named(name)].is_certified
    :payment_notice(name) => {
      job = @jobs[job_named(name)]
      job.is_certified and not job.is_called and @debts.any(debt => debt.job == job_named(name))
    }
    :payment(payment) =>
      payment.interest <= payment.amount and @entries.all(entry => entry.receipt != payment.receipt)
    :agreed_delay(delay) => not @delays_today.has(delay)
    :default_notice_by(side) => @may_enforce(side, :in_default)
    :cancellation_by(side) => @may_enforce(side, :uncured)
    :resale_to(buyer) =>
      buyer != @buyer and @unpaid(1) == 0 and @paid * 10_000 >= price * @terms.resale_percent.units
    :handover => @paid >= price and @jobs.all(job => job.is_certified)
    :interest_waiver => @balance() > 0
    :returned_payment(receipt) => @may_return(receipt)
  }
}

pub fn Model.apply(edit self, action: Action) {
  today = @date()
  grace = @terms.developer_default.grace_days
  match action {
    :certificate(name) => @jobs[job_named(name)].is_certified = true
    :payment_notice(name) => {
      @jobs[job_named(name)].is_called = true

      // Even with no time to pay, nothing falls due on a suspended day.
      days = max(@terms.days_to_pay, Int(@is_suspended))
      for edit debt in @debts {
        if debt.job == job_named(name) { debt.days_left = days }
      }
    }
    :payment(payment) => {
      var interest = 0
      if @ending is none {
        interest = @balance().clamp(0, payment.interest.units)

        // Then whatever of the rest would go beyond the price, as far as any is still owed.
        rest = payment.amount.units - interest
        beyond = (@paid + rest - @terms.price.units).clamp(0, rest)
        interest += (@balance() - interest).clamp(0, beyond)
        @interest_paid += interest
        @paid += payment.amount.units - interest
        @demanded -= payment.amount.units - interest
        @paid_on_notice.push(payment.receipt)
      } else {
        @paid_since_end += payment.amount.units
      }

      if @ending is some(:canceled(day, by, _)) { @ending = :canceled(day, by, @settlement(by)) }
      @entries.push(Entry {
        on: today,
        payer: @buyer,
        receipt: payment.receipt,
        amount: payment.amount,
        interest: Cash.units(interest),
        is_after_end: @ending is not none,
      })
    }
    :agreed_delay(delay) => {
      for at in job_named(delay.milestone)..@jobs.size { @jobs[at].promised += delay.days }
      @delays_today.push(delay)
    }
    :default_notice_by(:developer) => {
      @demanded = @unpaid(@terms.buyer_default.grace_days + 1)
      @paid_on_notice.clear()
      @buyer_cure_left = @terms.buyer_default.cure_days
      @buyer_cure_by = @today + @buyer_cure_left
    }
    :default_notice_by(:buyer) => {
      for at in 0..@jobs.size { @jobs[at].is_named = @is_late(@jobs[at], grace) }
      @developer_cure_left = @terms.developer_default.cure_days
    }
    :resale_to(buyer) => {
      @resales.push(Resale { on: today, from: @buyer, to: buyer })
      @buyer = buyer
    }
    :cancellation_by(side) => @ending = :canceled(today, side, @settlement(side))
    :handover => @ending = :handed_over(today)
    :interest_waiver => @waived += @balance()
    :returned_payment(receipt) => {
      at = @entries.find_where(entry => entry.receipt == receipt) else panic("it was allowed")
      @take_back(@entries[at])
      @entries[at].is_returned = true
      @returns.push(Return { on: today, receipt, amount: @entries[at].amount })
      if @ending is some(:canceled(day, by, _)) { @ending = :canceled(day, by, @settlement(by)) }
    }
  }

  for at in 0..@jobs.size {
    if not @is_late(@jobs[at], grace) { @jobs[at].is_named = false }
  }
}

pub fn Model.standing(self, side: Side) -> Standing {
  if @ending is not none { return :ended }
  cure_by = Day(if side is :buyer { @buyer_cure_by } else { @today + @developer_cure_left })
  match @trouble(side) {
    :on_time => :on_time
    :in_grace => :in_grace
    :in_default => :in_default
    :under_notice => :under_notice(cure_by)
    :uncured => :uncured(cure_by)
  }
}

pub fn Model.settlement(self, by: Side) -> Settlement {
  forfeit = @terms.price.units * @terms.forfeit_percent.units / 10_000
  paid = @paid + @interest_paid
  claimed = forfeit + @charged() - @waived - @credited()
  (refund, compensation) = if by is :buyer {
    (paid, @credited())
  } else if claimed < 0 {
    (paid, -claimed)
  } else {
    (max(0, paid - claimed), 0)
  }

  Settlement {
    refund: Cash.units(refund + @paid_since_end),
    retained: Cash.units(paid - refund),
    compensation: Cash.units(compensation),
  }
}

pub fn Model.compensation(self) -> Int {
  if @ending is some(:canceled(_, by, _)) { return @settlement(by).compensation.units }
  if @ending is some(:handed_over(_)) and @balance() < 0 { -@balance() } else { 0 }
}

// It's below zero if there's a shortfall.
pub fn Model.excess(self) -> Int {
  var owed = @terms.price.units
  if @ending is some(:handed_over(_)) and @balance() > 0 { owed += @balance() }
  @paid + @paid_since_end - owed
}

fn Model.unpaid_status(self, debt: Debt) -> Status {
  if @ending is some(ending) {
    return if ending is :handed_over(_) { :still_owed } else { :canceled }
  }

  left = debt.days_left else {
    job = debt.job else panic("a dated debt is always triggered")
    return if @jobs[job].is_certified { :awaiting_notice } else { :awaiting_certificate }
  }

  if left > 0 { return :upcoming(Day(@today + left)) }
  day = debt.fell_due else return :due_today
  if @is_suspended { :suspended(Day(day)) } else { :overdue(Day(day)) }
}

// Pays the most pressing debt that's left, again and again.
pub fn Model.lines(self) -> List<Line> {
  var lines = List<Line>(), waiting = List.filled_by(@debts.size, at => at), unspent = @paid
  if @ending is some(:handed_over(_)) { unspent += @paid_since_end }
  while waiting.find_min_by(at => @debts[at].days_left else Int.max_value()) is some(place) {
    at = waiting.remove(place)
    debt = @debts[at]
    lines.push(Line {
      name: @terms.installments[at].name,
      amount: Cash.units(debt.cents),
      paid: Cash.units(unspent.clamp(0, debt.cents)),
      status: if unspent >= debt.cents { :paid } else { @unpaid_status(debt) },
    })

    unspent -= debt.cents
  }

  lines
}
