// Compares Contract and Sale.replay with the day-by-day model, on random histories.
import ../calendar { Day }
import ../contract { Contract, Ending, Interest }
import ../events { Action, Event, Side }
import ../ledger { Entry }
import ../money { Cash }
import ../sale { RefusedEvent, Sale }
import ../schedule
import ./generators { Generator, Variety }
import ./model { Model }

fn expect_same(contract: Contract, model: Model) {
  expect contract.today() == Day(model.today) and contract.calendar_day == model.date()
  expect contract.buyer == model.buyer
  expect contract.ledger.total.units == model.paid + model.interest_paid + model.paid_since_end
  expect contract.ledger.toward_price.units == model.paid + model.paid_since_end
  expect contract.paid_since_end.units == model.paid_since_end
  expect contract.ledger.entries == model.entries and contract.resales == model.resales
  expect contract.ledger.returns == model.returns
  expect contract.overpaid().units == max(0, model.excess())
  expect contract.still_owed().units
    == if model.ending is some(:handed_over(_)) { max(0, -model.excess()) } else { 0 }
  expect contract.ending == model.ending and contract.compensation().units == model.compensation()
  expect contract.building.stages.map((_, stage) => Int(stage.promised))
    == model.jobs.map(job => job.promised)
  expect contract.clock.is_suspended() == model.is_suspended
  expect contract.due_now().units == if model.is_suspended { 0 } else { model.unpaid(0) }
  expect contract.arrears().units == model.unpaid(1)
  expect schedule.lines(contract) == model.lines()
  expect contract.interest() == Interest {
    charged: Cash.units(model.charged()),
    credited: Cash.units(model.credited()),
    waived: Cash.units(model.waived),
    paid: Cash.units(model.interest_paid),
  }

  expect contract.interest_owed().units
    == if model.ending is none { max(0, model.balance()) } else { 0 }
  for side in Side.all {
    expect contract.standing(side) == model.standing(side)
    expect contract.settlement(side) == model.settlement(side)
  }

  var days_late = 0
  while model.unpaid(days_late + 1) > 0 { days_late += 1 }
  expect schedule.buyer_days_late(contract) == days_late

  var suspended_days = List<Int>()
  for span in contract.clock.suspensions {
    for day in Int(span.first)..=Int(span.last) { suspended_days.push(day) }
  }

  expect suspended_days == model.suspended_days
}

// Without this payment, the developer would retain less, or the price wouldn't have been paid.
fn ending_rests_on(model: Model, entry: Entry) -> Bool {
  var after = copy model
  after.take_back(entry)
  match model.ending {
    none => false
    some(:canceled(_, by, settlement)) => after.settlement(by).retained < settlement.retained
    some(:handed_over(_)) => after.paid < model.terms.price.units
  }
}

// The test has to try each of these many times.
type ReturnKind =
  | unknown
  | repeated
  | plain
  | before_signing
  | paid_before_notice
  | paid_after_notice
  | after_cancellation
  | needed_for_cancellation
  | after_handover
  | needed_for_handover
  | paid_after_end

fn kind_of_return(model: Model, receipt: Str) -> ReturnKind {
  entry = model.entries.first_where(each => each.receipt == receipt) else return :unknown
  if entry.is_returned { return :repeated }
  if entry.is_after_end { return :paid_after_end }
  if model.ending is some(ending) {
    return match (ending, ending_rests_on(model, entry)) {
      (:canceled(_, _, _), false) => :after_cancellation
      (:canceled(_, _, _), true) => :needed_for_cancellation
      (:handed_over(_), false) => :after_handover
      (:handed_over(_), true) => :needed_for_handover
    }
  }

  if model.today < Int(model.terms.signed) { return :before_signing }
  if model.demanded <= 0 { return :plain }
  if model.paid_on_notice.has(receipt) { :paid_after_notice } else { :paid_before_notice }
}

test "a contract agrees with the model, whatever is tried" {
  variety = each(Variety.all)
  var accepted = List<Action>(), before_signing = List<Action>(), paid_after = List<Ending>()
  var repeated_delays = 0, returns = List<ReturnKind>()
  for seed in 0..1500 {
    var draw = Generator.new(variety, seed)
    var model = draw.start()
    var contract = Contract.new(model.terms, Day(model.today))
    for step in 0..variety.steps {
      // Time passes on about 40 of the steps, however many there are.
      if draw.below(variety.steps) < 40 {
        for _ in 0..=draw.below(4) { model.next_day() }
        contract.advance_to(model.date())
        expect_same(contract, model)
      }

      action = draw.action(model, step)
      if action is :returned_payment(receipt) { returns.push(kind_of_return(model, receipt)) }
      if model.allows(action) {
        if model.ending is some(ending) { paid_after.push(ending) }
        contract.record(action)
        model.apply(action)

        // A new buyer can't be canceled on for a notice that the seller was given.
        if action is :resale_to(_) { expect contract.notice_to_buyer is none }
        accepted.push(action)
        if contract.today() < model.terms.signed { before_signing.push(action) }
      } else {
        expect contract.record(action) fails _
        if model.ending is none
            and action is :agreed_delay(delay)
            and model.delays_today.has(delay) {
          repeated_delays += 1
        }
      }

      expect_same(contract, model)
    }
  }

  // The random histories get as far as each way of changing hands or ending, many times.
  rare: List<Action> = [
    :resale_to("1"),
    :handover,
    :cancellation_by(:buyer),
    :cancellation_by(:developer),
  ]
  for action in rare { expect accepted.count(each => each == action) >= 50 }
  expect before_signing.count(action => action is :certificate(_)) >= 50
  expect before_signing.count(action => action is :payment(_)) >= 50
  expect repeated_delays >= 30
  if variety.has_interest {
    expect accepted.count(action => action is :interest_waiver) >= 50
  }

  if variety.has_returns {
    for kind in ReturnKind.all { expect returns.count(each => each == kind) >= 30 }
  }

  // Money comes after each kind of ending too.
  expect paid_after.count(ending => ending is :handed_over(_)) >= 50
  for side in Side.all {
    expect paid_after.count(ending => ending is :canceled(_, by, _) and by == side) >= 50
  }
}

test "a shuffled history is replayed as the model lived it, up to any day" {
  variety = each(Variety.all)
  var endings = List<Ending>()
  for seed in 0..500 {
    var draw = Generator.new(variety, seed)
    life = draw.life()
    sale = Sale { terms: life.terms, history: draw.shuffled(life.events) }
    for (day, model) in life.evenings { expect_same(sale.replay(day), model) }
    if life.evenings.last() is some((_, model)) and model.ending is some(ending) {
      endings.push(ending)
    }
  }

  expect endings.count(ending => ending is :handed_over(_)) >= 20
  for side in Side.all {
    expect endings.count(ending => ending is :canceled(_, by, _) and by == side) >= 20
  }
}

test "an event that the model forbids stops the replay from its day on, and is named" {
  variety = each(Variety.all)
  var refused = 0
  for seed in 0..500 {
    var draw = Generator.new(variety, seed)
    life = draw.life()
    evening = 1 + draw.below(life.evenings.size - 1)
    (day, model) = life.evenings[evening]
    wrong = Event { on: day, action: draw.action(model, life.events.size) }
    if model.allows(wrong.action) { continue }

    sale = Sale { terms: life.terms, history: draw.shuffled(life.events + [wrong]) }
    at = sale.history.find_last_where(event => event.on == day) else panic("it was just added")
    _ = sale.replay(day.plus(draw.below(20))) catch RefusedEvent(event) {
      expect event.number == at + 1 and event.on == day
      expect_same(sale.replay(day.plus(-1)), life.evenings[evening - 1].1)
      refused += 1
      continue
    }

    panic("seed {seed}: the replay accepted event {at + 1}")
  }

  expect refused >= 300
}
