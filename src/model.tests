// Compares Contract with a plain model of the rules, which lives through the days one at a time and
// counts down each period. It shares none of Contract's code, and works in cents.
import random
import ./calendar { Day }
import ./contract { Contract, Ending, Interest, Resale, Settlement, Standing }
import ./events { Action, Delay, Event, Payment, Side }
import ./ledger { Entry, Return }
import ./money { Cash, Hundredths }
import ./sale { RefusedEvent, Sale }
import ./schedule { Line, Status }
import ./terms { DefaultTerms, Installment, InterestRates, Milestone, Terms, Trigger }

data Job {
  promised: Int,
  is_certified: Bool = false,
  is_called: Bool = false,
  is_named: Bool = false,
}

// `days_left` is none until it's triggered, 0 on the day that it falls due, and then negative.
data Debt { cents: Int, job: Int?, days_left: Int?, fell_due: Int? = none }

data Model {
  terms: Terms,
  jobs: List<Job>,
  debts: List<Debt>,
  buyer: Text,
  today: Int,  // It stops at the ending.
  days_since_end: Int = 0,
  paid: Int = 0,  // Toward the price, before any ending.
  interest_paid: Int = 0,
  waived: Int = 0,
  paid_since_end: Int = 0,
  is_suspended: Bool = false,
  suspended_days: List<Int> = [],
  entries: List<Entry> = [],
  returns: List<Return> = [],
  resales: List<Resale> = [],
  delays_today: List<Delay> = [],
  ending: Ending? = none,
  demanded: Int = 0,                // What's still unpaid of the notice to the buyer.
  paid_on_notice: List<Text> = [],  // The receipts of the payments since that notice.
  buyer_cure_left: Int = 0,
  buyer_cure_by: Int = 0,
  developer_cure_left: Int = 0,
  charged_parts: Int = 0,
  credited_parts: Int = 0,
}

// A day's interest on a cent, at a hundredth of a percent, is one part.
const parts_in_cent = 365 * 100 * 100

fn job_named(name: Str) -> Int { name.to_int() else panic("milestones are named by position") }

fn Model.new(terms: Terms, today: Int) -> Model {
  jobs = terms.milestones.map(milestone => Job { promised: Int(milestone.promised) })
  debts = terms.installments.map(installment => match installment.due {
    :on(day) => Debt { cents: installment.amount.units, job: none, days_left: Int(day) - today }
    :milestone(name) => Debt {
      cents: installment.amount.units,
      job: job_named(name),
      days_left: none,
    }
  })

  Model { terms, jobs, debts, buyer: terms.buyer, today }
}

fn Model.is_late(self, job: Job, more_than: Int) -> Bool {
  not job.is_certified and @today - job.promised > more_than
}

fn Model.is_building_late(self, more_than: Int) -> Bool {
  @jobs.any(job => @is_late(job, more_than))
}

fn Model.unpaid(self, days_late: Int) -> Int {
  if @ending is not none { return 0 }
  owed = @debts.filter(debt => debt.days_left is some(left) and -left >= days_late)
  max(0, owed.sum(debt => debt.cents) - @paid)
}

fn Model.date(self) -> Day { Day(@today + @days_since_end) }

fn Model.next_day(edit self) {
  if @ending is not none {
    @days_since_end += 1
    return
  }

  for edit debt in @debts {
    if debt.days_left == 0 and debt.fell_due is none { debt.fell_due = @today }
  }

  @today += 1
  @delays_today.clear()
  @developer_cure_left -= 1
  @is_suspended = @today > Int(@terms.signed) and @is_building_late(@terms.suspend_after_days)
  rates = @terms.interest else InterestRates { buyer_percent: 0, developer_percent: 0 }
  if @today > Int(@terms.signed) and @is_building_late(0) {
    @credited_parts += min(@paid, @terms.price.units) * rates.developer_percent.units
  }

  if @is_suspended {
    @suspended_days.push(@today)
    if @buyer_cure_left > 0 { @buyer_cure_by += 1 }
    return
  }

  @buyer_cure_left -= 1
  for edit debt in @debts { debt.days_left = debt.days_left.map(left => left - 1) }
  @charged_parts += @unpaid(1) * rates.buyer_percent.units
}

fn Model.charged(self) -> Int { @charged_parts / parts_in_cent }

fn Model.credited(self) -> Int { @credited_parts / parts_in_cent }

fn Model.balance(self) -> Int { @charged() - @credited() - @waived - @interest_paid }

// 0 is on time, 1 in grace, 2 in default, 3 under notice and 4 uncured.
fn Model.trouble(self, side: Side) -> Int {
  if side is :developer {
    if @jobs.any(job => job.is_named) {
      return if @developer_cure_left < 0 { 4 } else { 3 }
    }

    return Int(@is_building_late(0)) + Int(@is_building_late(@terms.developer_default.grace_days))
  }

  // A suspended day doesn't use up any of the time to cure, but it can come after the last of it.
  if @demanded > 0 {
    return if @buyer_cure_left < 0 or (@buyer_cure_left == 0 and @is_suspended) { 4 } else { 3 }
  }

  Int(@unpaid(1) > 0) + Int(@unpaid(@terms.buyer_default.grace_days + 1) > 0)
}

fn Model.may_enforce(self, by: Side, trouble: Int) -> Bool {
  if by is :buyer { return @trouble(:developer) == trouble }
  @trouble(:buyer) == trouble and not @is_suspended and @trouble(:developer) < 2
}

fn Model.may_return(self, receipt: Str) -> Bool {
  @entries.any(each => each.receipt == receipt)
    and not @returns.any(each => each.receipt == receipt)
}

// Without this payment, the developer would retain less, or the price wouldn't have been paid.
fn Model.ending_rests_on(self, entry: Entry) -> Bool {
  var after = copy self
  after.take_back(entry)
  match @ending {
    none => false
    some(:canceled(_, by, settlement)) => after.settlement(by).retained < settlement.retained
    some(:handed_over(_)) => after.paid < @terms.price.units
  }
}

fn Model.take_back(edit self, entry: Entry) {
  if entry.is_after_end {
    @paid_since_end -= entry.amount.units
    return
  }

  cents = entry.amount.units - entry.interest.units
  @paid -= cents
  @interest_paid -= entry.interest.units
  if @demanded > 0 and @paid_on_notice.has(entry.receipt) { @demanded += cents }
}

fn Model.allows(self, action: Action) -> Bool {
  is_money = action is :payment(_) | :returned_payment(_)
  if @ending is not none and not is_money { return false }
  if @today < Int(@terms.signed) and not is_money and action is not :certificate(_) { return false }
  if @balance() > 0 and action is :resale_to(_) | :handover { return false }
  price = @terms.price.units
  match action {
    :certificate(name) => not @jobs[job_named(name)].is_certified
    :payment_notice(name) => {
      job = @jobs[job_named(name)]
      job.is_certified and not job.is_called and @debts.any(debt => debt.job == job_named(name))
    }
    :payment(payment) =>
      payment.interest <= payment.amount and @entries.all(entry => entry.receipt != payment.receipt)
    :agreed_delay(delay) => not @delays_today.has(delay)
    :default_notice_by(side) => @may_enforce(side, 2)
    :cancellation_by(side) => @may_enforce(side, 4)
    :resale_to(buyer) =>
      buyer != @buyer and @unpaid(1) == 0 and @paid * 10_000 >= price * @terms.resale_percent.units
    :handover => @paid >= price and @jobs.all(job => job.is_certified)
    :interest_waiver => @balance() > 0
    :returned_payment(receipt) => @may_return(receipt)
  }
}

fn Model.apply(edit self, action: Action) {
  today = @date()
  grace = @terms.developer_default.grace_days
  match action {
    :certificate(name) => @jobs[job_named(name)].is_certified = true
    :payment_notice(name) => {
      @jobs[job_named(name)].is_called = true

      // Even with no time to pay, nothing falls due on a suspended day.
      days = max(@terms.days_to_pay, Int(@is_suspended))
      for edit debt in @debts {
        if debt.job == job_named(name) { debt.days_left = days }
      }
    }
    :payment(payment) => {
      var interest = 0
      if @ending is none {
        interest = @balance().clamp(0, payment.interest.units)

        // Then whatever of the rest would go beyond the price, as far as any is still owed.
        rest = payment.amount.units - interest
        beyond = (@paid + rest - @terms.price.units).clamp(0, rest)
        interest += (@balance() - interest).clamp(0, beyond)
        @interest_paid += interest
        @paid += payment.amount.units - interest
        @demanded -= payment.amount.units - interest
        @paid_on_notice.push(payment.receipt)
      } else {
        @paid_since_end += payment.amount.units
      }

      if @ending is some(:canceled(day, by, _)) { @ending = :canceled(day, by, @settlement(by)) }
      @entries.push(Entry {
        on: today,
        payer: @buyer,
        receipt: payment.receipt,
        amount: payment.amount,
        interest: Cash.units(interest),
        is_after_end: @ending is not none,
      })
    }
    :agreed_delay(delay) => {
      for at in job_named(delay.milestone)..@jobs.size { @jobs[at].promised += delay.days }
      @delays_today.push(delay)
    }
    :default_notice_by(:developer) => {
      @demanded = @unpaid(@terms.buyer_default.grace_days + 1)
      @paid_on_notice.clear()
      @buyer_cure_left = @terms.buyer_default.cure_days
      @buyer_cure_by = @today + @buyer_cure_left
    }
    :default_notice_by(:buyer) => {
      for at in 0..@jobs.size { @jobs[at].is_named = @is_late(@jobs[at], grace) }
      @developer_cure_left = @terms.developer_default.cure_days
    }
    :resale_to(buyer) => {
      @resales.push(Resale { on: today, from: @buyer, to: buyer })
      @buyer = buyer
    }
    :cancellation_by(side) => @ending = :canceled(today, side, @settlement(side))
    :handover => @ending = :handed_over(today)
    :interest_waiver => @waived += @balance()
    :returned_payment(receipt) => {
      at = @entries.find_where(entry => entry.receipt == receipt) else panic("it was allowed")
      @take_back(@entries[at])
      @entries[at].is_returned = true
      @returns.push(Return { on: today, receipt, amount: @entries[at].amount })
      if @ending is some(:canceled(day, by, _)) { @ending = :canceled(day, by, @settlement(by)) }
    }
  }

  for at in 0..@jobs.size {
    if not @is_late(@jobs[at], grace) { @jobs[at].is_named = false }
  }
}

fn Model.standing(self, side: Side) -> Standing {
  if @ending is not none { return :ended }
  cure_by = Day(if side is :buyer { @buyer_cure_by } else { @today + @developer_cure_left })
  match @trouble(side) {
    0 => :on_time
    1 => :in_grace
    2 => :in_default
    3 => :under_notice(cure_by)
    else => :uncured(cure_by)
  }
}

fn Model.settlement(self, by: Side) -> Settlement {
  forfeit = @terms.price.units * @terms.forfeit_percent.units / 10_000
  paid = @paid + @interest_paid
  claimed = forfeit + @charged() - @waived - @credited()
  (refund, compensation) = if by is :buyer {
    (paid, @credited())
  } else if claimed < 0 {
    (paid, -claimed)
  } else {
    (max(0, paid - claimed), 0)
  }

  Settlement {
    refund: Cash.units(refund + @paid_since_end),
    retained: Cash.units(paid - refund),
    compensation: Cash.units(compensation),
  }
}

fn Model.compensation(self) -> Int {
  if @ending is some(:canceled(_, by, _)) { return @settlement(by).compensation.units }
  if @ending is some(:handed_over(_)) and @balance() < 0 { -@balance() } else { 0 }
}

// It's below zero if there's a shortfall.
fn Model.excess(self) -> Int {
  var owed = @terms.price.units
  if @ending is some(:handed_over(_)) and @balance() > 0 { owed += @balance() }
  @paid + @paid_since_end - owed
}

fn Model.unpaid_status(self, debt: Debt) -> Status {
  if @ending is some(ending) {
    return if ending is :handed_over(_) { :still_owed } else { :canceled }
  }

  left = debt.days_left else {
    job = debt.job else panic("a dated debt is always triggered")
    return if @jobs[job].is_certified { :awaiting_notice } else { :awaiting_certificate }
  }

  if left > 0 { return :upcoming(Day(@today + left)) }
  day = debt.fell_due else return :due_today
  if @is_suspended { :suspended(Day(day)) } else { :overdue(Day(day)) }
}

// Pays the most pressing debt that's left, again and again.
fn Model.lines(self) -> List<Line> {
  var lines = List<Line>(), waiting = List.filled_by(@debts.size, at => at), unspent = @paid
  if @ending is some(:handed_over(_)) { unspent += @paid_since_end }
  while waiting.find_min_by(at => @debts[at].days_left else Int.max_value()) is some(place) {
    at = waiting.remove(place)
    debt = @debts[at]
    lines.push(Line {
      name: @terms.installments[at].name,
      amount: Cash.units(debt.cents),
      paid: Cash.units(unspent.clamp(0, debt.cents)),
      status: if unspent >= debt.cents { :paid } else { @unpaid_status(debt) },
    })

    unspent -= debt.cents
  }

  lines
}

fn expect_same(contract: Contract, model: Model) {
  expect contract.today() == Day(model.today) and contract.calendar_day == model.date()
  expect contract.buyer == model.buyer
  expect contract.ledger.total.units == model.paid + model.interest_paid + model.paid_since_end
  expect contract.ledger.toward_price.units == model.paid + model.paid_since_end
  expect contract.paid_since_end.units == model.paid_since_end
  expect contract.ledger.entries == model.entries and contract.resales == model.resales
  expect contract.ledger.returns == model.returns
  expect contract.overpaid().units == max(0, model.excess())
  expect contract.still_owed().units
    == if model.ending is some(:handed_over(_)) { max(0, -model.excess()) } else { 0 }
  expect contract.ending == model.ending and contract.compensation().units == model.compensation()
  expect contract.building.stages.map((_, stage) => Int(stage.promised))
    == model.jobs.map(job => job.promised)
  expect contract.clock.is_suspended() == model.is_suspended
  expect contract.due_now().units == if model.is_suspended { 0 } else { model.unpaid(0) }
  expect contract.arrears().units == model.unpaid(1)
  expect schedule.lines(contract) == model.lines()
  expect contract.interest() == Interest {
    charged: Cash.units(model.charged()),
    credited: Cash.units(model.credited()),
    waived: Cash.units(model.waived),
    paid: Cash.units(model.interest_paid),
  }

  expect contract.interest_owed().units
    == if model.ending is none { max(0, model.balance()) } else { 0 }
  for side in Side.all {
    expect contract.standing(side) == model.standing(side)
    expect contract.settlement(side) == model.settlement(side)
  }

  var days_late = 0
  while model.unpaid(days_late + 1) > 0 { days_late += 1 }
  expect schedule.buyer_days_late(contract) == days_late

  var suspended_days = List<Int>()
  for span in contract.clock.suspensions {
    for day in Int(span.first)..=Int(span.last) { suspended_days.push(day) }
  }

  expect suspended_days == model.suspended_days
}

// Amounts that bear interest are larger, so that it isn't all rounded away.
fn random_amount(edit rng: random.Rng, most: Size, has_interest: Bool) -> Cash {
  Cash.units((1 + rng.below(most)) * if has_interest { 250 } else { 1 })
}

fn random_rate(edit rng: random.Rng) -> Hundredths {
  Hundredths.units(if rng.below(8) == 0 { 10_000 * rng.below(2) } else { rng.below(10_001) })
}

fn random_terms(edit rng: random.Rng, has_interest: Bool) -> Terms {
  signed = rng.below(41) - 20

  // Some buildings are far behind even before the signing.
  var milestones = List<Milestone>(), promised = signed - if rng.below(8) == 0 { 25 } else { 3 }
  for at in 0..=rng.below(3) {
    promised += rng.below(25)
    milestones.push(Milestone { name: "{at}", promised: Day(promised) })
  }

  var installments = List<Installment>()
  for at in 0..=rng.below(5) {
    due: Trigger = if rng.below(2) == 0 {
      :on(Day(signed + rng.below(40)))
    } else {
      :milestone("{rng.below(milestones.size)}")
    }

    amount = random_amount(edit rng, 9, has_interest)
    installments.push(Installment { name: "{at}", amount, due })
  }

  Terms {
    unit: "1A",
    buyer: "0",
    signed: Day(signed),
    price: installments.sum(installment => installment.amount),
    milestones,
    installments,
    days_to_pay: rng.below(5),
    suspend_after_days: rng.below(8),
    buyer_default: DefaultTerms { grace_days: rng.below(4), cure_days: rng.below(6) },
    developer_default: DefaultTerms { grace_days: rng.below(8), cure_days: rng.below(6) },
    forfeit_percent: Hundredths.units(rng.below(10_001)),
    resale_percent: Hundredths.units(rng.below(10_001)),
    interest: if has_interest {
      InterestRates {
        buyer_percent: random_rate(edit rng),
        developer_percent: random_rate(edit rng),
      }
    } else {
      none
    },
  }
}

// Half of the histories begin before the signing.
fn random_start(edit rng: random.Rng, has_interest: Bool) -> Model {
  terms = random_terms(edit rng, has_interest)
  Model.new(terms, Int(terms.signed) - if rng.below(2) == 0 { 0 } else { 1 + rng.below(20) })
}

fn random_payment(edit rng: random.Rng, receipt: Str, has_interest: Bool) -> Payment {
  amount = random_amount(edit rng, 6, has_interest)
  if not has_interest { return Payment { receipt, amount } }
  parts = [0, rng.below(10), rng.below(amount.units), amount.units, amount.units + rng.below(2)]
  Payment { receipt, amount, interest: Cash.units(parts[rng.below(parts.size)]) }
}

fn random_action(edit rng: random.Rng, terms: Terms, step: Int) -> Action {
  receipt = if rng.below(8) == 0 { "reused" } else { "{step}" }
  milestone = "{rng.below(terms.milestones.size)}"
  side = Side.all[rng.below(2)]
  match rng.below(if terms.interest is none { 12 } else { 13 }) {
    0 => :certificate(milestone)
    1 => :agreed_delay(Delay { milestone, days: rng.below(6) })
    2 => :payment(random_payment(edit rng, receipt, terms.interest is not none))
    3 | 4 => :payment_notice(milestone)
    5..=8 => :default_notice_by(side)
    9 => :cancellation_by(side)
    10 => :resale_to("{rng.below(2)}")
    11 => :handover
    else => :interest_waiver
  }
}

// With returns there are more payments too, so that sales still get as far as a handover.
fn random_attempt(edit rng: random.Rng, model: Model, step: Int, has_returns: Bool) -> Action {
  if not has_returns or rng.below(5) > 0 { return random_action(edit rng, model.terms, step) }
  if rng.below(3) == 0 {
    return :payment(random_payment(edit rng, "{step}", model.terms.interest is not none))
  }

  entry = model.entries.get(rng.below(model.entries.size + 1))
  :returned_payment(if entry is some(known) { known.receipt } else { "unknown" })
}

// Says what kind of return this would be, so that a test can tell that it has tried each.
fn Model.kind_of_return(self, receipt: Str) -> Text {
  entry = @entries.first_where(each => each.receipt == receipt) else return "unknown"
  if entry.is_returned { return "repeated" }
  if entry.is_after_end { return "paid after the end" }
  if @ending is some(ending) {
    how = if ending is :handed_over(_) { "handover" } else { "cancellation" }
    return if @ending_rests_on(entry) { "needed for a {how}" } else { "after a {how}" }
  }

  if @today < Int(@terms.signed) { return "before the signing" }
  if @demanded <= 0 { return "plain" }
  if @paid_on_notice.has(receipt) { "paid after a notice" } else { "paid before a notice" }
}

test "a contract agrees with the model, whatever is tried" {
  has_interest = each(false, true)
  has_returns = each(false, true)

  // Returns take extra steps, which leaves as many days, and as many of the other actions on each.
  steps = if has_returns { 100 } else { 80 }
  var accepted = List<Action>(), before_signing = List<Action>(), paid_after = List<Ending>()
  var repeated_delays = 0, returns = Map<Text, Int>()
  for seed in 0..1500 {
    var rng = random.new(u64(seed))
    var model = random_start(edit rng, has_interest)
    var contract = Contract.new(model.terms, Day(model.today))
    for step in 0..steps {
      if rng.below(2) == 0 and (not has_returns or rng.below(5) > 0) {
        for _ in 0..=rng.below(4) { model.next_day() }
        contract.advance_to(model.date())
        expect_same(contract, model)
      }

      action = random_attempt(edit rng, model, step, has_returns)
      if action is :returned_payment(receipt) { returns.increment(model.kind_of_return(receipt)) }
      if model.allows(action) {
        if model.ending is some(ending) { paid_after.push(ending) }
        contract.record(action)
        model.apply(action)

        // A new buyer can't be canceled on for a notice that the seller was given.
        if action is :resale_to(_) { expect contract.notice_to_buyer is none }
        accepted.push(action)
        if contract.today() < model.terms.signed { before_signing.push(action) }
      } else {
        expect contract.record(action) fails _
        if model.ending is none
            and action is :agreed_delay(delay)
            and model.delays_today.has(delay) {
          repeated_delays += 1
        }
      }

      expect_same(contract, model)
    }
  }

  // The random histories get as far as each way of changing hands or ending, many times.
  rare: List<Action> = [
    :resale_to("1"),
    :handover,
    :cancellation_by(:buyer),
    :cancellation_by(:developer),
  ]
  for action in rare { expect accepted.count(each => each == action) >= 50 }
  expect before_signing.count(action => action is :certificate(_)) >= 50
  expect before_signing.count(action => action is :payment(_)) >= 50
  expect repeated_delays >= 30
  if has_interest {
    expect accepted.count(action => action is :interest_waiver) >= 50
  }

  if has_returns {
    expect returns.size == 11 and returns.all((_, count) => count >= 30)
  }

  // Money comes after each kind of ending too.
  expect paid_after.count(ending => ending is :handed_over(_)) >= 50
  for side in Side.all {
    expect paid_after.count(ending => ending is :canceled(_, by, _) and by == side) >= 50
  }
}

// A history that the model allows, and the model at the end of each of its days.
data Life { terms: Terms, events: List<Event>, evenings: List<(Day, Model)> }

fn random_life(edit rng: random.Rng, has_interest: Bool, has_returns: Bool) -> Life {
  var model = random_start(edit rng, has_interest)
  var events = List<Event>()
  var evenings = List<(Day, Model)>()
  first = model.today
  for day in first..first + 80 {
    for _ in 0..rng.below(4) {
      action = random_attempt(edit rng, model, events.size, has_returns)
      if model.allows(action) {
        model.apply(action)
        events.push(Event { on: Day(day), action })
      }
    }

    evenings.push((Day(day), model))
    model.next_day()
  }

  Life { terms: model.terms, events, evenings }
}

// Puts the events in any order that keeps those of one day as they were.
fn shuffled(edit rng: random.Rng, events: [Event]) -> List<Event> {
  var history = List<Event>()
  for event in events {
    earliest = (history.find_last_where(other => other.on == event.on) else -1) + 1
    history.insert(earliest + rng.below(history.size - earliest + 1), event)
  }

  history
}

test "a shuffled history is replayed as the model lived it, up to any day" {
  has_interest = each(false, true)
  has_returns = each(false, true)
  var endings = List<Ending>()
  for seed in 0..500 {
    var rng = random.new(u64(seed))
    life = random_life(edit rng, has_interest, has_returns)
    sale = Sale { terms: life.terms, history: shuffled(edit rng, life.events) }
    for (day, model) in life.evenings { expect_same(sale.replay(day), model) }
    if life.evenings.last() is some((_, model)) and model.ending is some(ending) {
      endings.push(ending)
    }
  }

  expect endings.count(ending => ending is :handed_over(_)) >= 20
  for side in Side.all {
    expect endings.count(ending => ending is :canceled(_, by, _) and by == side) >= 20
  }
}

test "an event that the model forbids stops the replay from its day on, and is named" {
  has_interest = each(false, true)
  has_returns = each(false, true)
  var refused = 0
  for seed in 0..500 {
    var rng = random.new(u64(seed))
    life = random_life(edit rng, has_interest, has_returns)
    evening = 1 + rng.below(life.evenings.size - 1)
    (day, model) = life.evenings[evening]
    wrong = Event {
      on: day,
      action: random_attempt(edit rng, model, life.events.size, has_returns),
    }

    if model.allows(wrong.action) { continue }

    sale = Sale { terms: life.terms, history: shuffled(edit rng, life.events + [wrong]) }
    at = sale.history.find_last_where(event => event.on == day) else panic("it was just added")
    _ = sale.replay(day.plus(rng.below(20))) catch RefusedEvent(event) {
      expect event.number == at + 1 and event.on == day
      expect_same(sale.replay(day.plus(-1)), life.evenings[evening - 1].1)
      refused += 1
      continue
    }

    panic("seed {seed}: the replay accepted event {at + 1}")
  }

  expect refused >= 300
}
