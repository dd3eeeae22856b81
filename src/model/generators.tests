// Draws random terms, actions and histories, for the model and a contract to be compared on.
import random
import ../calendar { Day }
import ../events { Action, Delay, Event, Payment, Side }
import ../money { Cash, Hundredths }
import ../terms { DefaultTerms, Installment, InterestRates, Milestone, Terms, Trigger }
import ./model { Model }

// Each comparison is made on every variety of sale. Amounts are multiples of `cents`, and those
// that bear interest are larger, so that it isn't all rounded away. Returns take extra `steps`,
// which leaves as many of the other actions.
pub table Variety | has_interest: Bool | has_returns: Bool | cents: Int | steps: Size {
  plain           | false              | false             | 1          | 80
  with_interest   | true               | false             | 250        | 80
  with_returns    | false              | true              | 1          | 100
  with_both       | true               | true              | 250        | 100
}

type Move =
  | certificate
  | agreed_delay
  | payment
  | payment_notice
  | default_notice
  | cancellation
  | resale
  | handover
  | interest_waiver
  | returned_payment

// How often a move is tried, against the others. With returns there are more payments too, so that
// sales still get as far as a handover.
fn Variety.weight_of(self, move: Move) -> Size {
  match move {
    :certificate | :agreed_delay | :cancellation | :resale | :handover => 1
    :payment_notice => 2
    :default_notice => 4
    :payment => if @has_returns { 2 } else { 1 }
    :returned_payment => if @has_returns { 2 } else { 0 }
    :interest_waiver => if @has_interest { 1 } else { 0 }
  }
}

pub type Generator { variety: Variety, rng: random.Rng, moves: List<Move> }

pub fn Generator.new(variety: Variety, seed: Size) -> Generator {
  moves = Move.all.flat_map(move => List.filled(variety.weight_of(move), move))
  Generator { variety, rng: random.new(u64(seed)), moves }
}

pub fn Generator.below(edit self, limit: Size) -> Size { @rng.below(limit) }

fn Generator.amount(edit self, most: Size) -> Cash {
  Cash.units((1 + @below(most)) * @variety.cents)
}

fn Generator.rate(edit self) -> Hundredths {
  Hundredths.units(if @below(8) == 0 { 10_000 * @below(2) } else { @below(10_001) })
}

fn Generator.terms(edit self) -> Terms {
  signed = @below(41) - 20

  // Some buildings are far behind even before the signing.
  var milestones = List<Milestone>(), promised = signed - if @below(8) == 0 { 25 } else { 3 }
  for at in 0..=@below(3) {
    promised += @below(25)
    milestones.push(Milestone { name: "{at}", promised: Day(promised) })
  }

  var installments = List<Installment>()
  for at in 0..=@below(5) {
    due: Trigger = if @below(2) == 0 {
      :on(Day(signed + @below(40)))
    } else {
      :milestone("{@below(milestones.size)}")
    }

    amount = @amount(9)
    installments.push(Installment { name: "{at}", amount, due })
  }

  Terms {
    unit: "1A",
    buyer: "0",
    signed: Day(signed),
    price: installments.sum(installment => installment.amount),
    milestones,
    installments,
    days_to_pay: @below(5),
    suspend_after_days: @below(8),
    buyer_default: DefaultTerms { grace_days: @below(4), cure_days: @below(6) },
    developer_default: DefaultTerms { grace_days: @below(8), cure_days: @below(6) },
    forfeit_percent: Hundredths.units(@below(10_001)),
    resale_percent: Hundredths.units(@below(10_001)),
    interest: if @variety.has_interest {
      InterestRates { buyer_percent: @rate(), developer_percent: @rate() }
    } else {
      none
    },
  }
}

// Half of the histories begin before the signing.
pub fn Generator.start(edit self) -> Model {
  terms = @terms()
  Model.new(terms, Int(terms.signed) - if @below(2) == 0 { 0 } else { 1 + @below(20) })
}

fn Generator.payment(edit self, receipt: Str) -> Payment {
  amount = @amount(6)
  if not @variety.has_interest { return Payment { receipt, amount } }
  parts = [0, @below(10), @below(amount.units), amount.units, amount.units + @below(2)]
  Payment { receipt, amount, interest: Cash.units(parts[@below(parts.size)]) }
}

// Draws something to try, which the model may or may not allow. `step` makes a new receipt.
pub fn Generator.action(edit self, model: Model, step: Int) -> Action {
  receipt = if @below(8) == 0 { "reused" } else { "{step}" }
  milestone = "{@below(model.terms.milestones.size)}"
  side = Side.all[@below(2)]
  pick = @below(@moves.size)
  match @moves[pick] {
    :certificate => :certificate(milestone)
    :agreed_delay => :agreed_delay(Delay { milestone, days: @below(6) })
    :payment_notice => :payment_notice(milestone)
    :payment => :payment(@payment(receipt))
    :returned_payment => {
      entry = model.entries.get(@below(model.entries.size + 1))
      :returned_payment(if entry is some(known) { known.receipt } else { "unknown" })
    }
    :interest_waiver => :interest_waiver
    :default_notice => :default_notice_by(side)
    :cancellation => :cancellation_by(side)
    :resale => :resale_to("{@below(2)}")
    :handover => :handover
  }
}

// A history that the model allows, and the model at the end of each of its days.
pub data Life { terms: Terms, events: List<Event>, evenings: List<(Day, Model)> }

pub fn Generator.life(edit self) -> Life {
  var model = @start()
  var events = List<Event>()
  var evenings = List<(Day, Model)>()
  first = model.today
  for day in first..first + 80 {
    for _ in 0..@below(4) {
      action = @action(model, events.size)
      if model.allows(action) {
        model.apply(action)
        events.push(Event { on: Day(day), action })
      }
    }

    evenings.push((Day(day), model))
    model.next_day()
  }

  Life { terms: model.terms, events, evenings }
}

// Puts the events in any order that keeps those of one day as they were.
pub fn Generator.shuffled(edit self, events: [Event]) -> List<Event> {
  var history = List<Event>()
  for event in events {
    earliest = (history.find_last_where(other => other.on == event.on) else -1) + 1
    history.insert(earliest + @below(history.size - earliest + 1), event)
  }

  history
}
