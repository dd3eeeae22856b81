// Draws random terms, actions and histories, for the model and a contract to be compared on.
import random
import ../calendar { Day }
import ../events { Action, Delay, Event, Payment, Side }
import ../money { Cash, Hundredths }
import ../terms { DefaultTerms, Installment, InterestRates, Milestone, Terms, Trigger }
import ./model { Model }

// Amounts that bear interest are larger, so that it isn't all rounded away.
fn random_amount(edit rng: random.Rng, most: Size, has_interest: Bool) -> Cash {
  Cash.units((1 + rng.below(most)) * if has_interest { 250 } else { 1 })
}

fn random_rate(edit rng: random.Rng) -> Hundredths {
  Hundredths.units(if rng.below(8) == 0 { 10_000 * rng.below(2) } else { rng.below(10_001) })
}

fn random_terms(edit rng: random.Rng, has_interest: Bool) -> Terms {
  signed = rng.below(41) - 20

  // Some buildings are far behind even before the signing.
  var milestones = List<Milestone>(), promised = signed - if rng.below(8) == 0 { 25 } else { 3 }
  for at in 0..=rng.below(3) {
    promised += rng.below(25)
    milestones.push(Milestone { name: "{at}", promised: Day(promised) })
  }

  var installments = List<Installment>()
  for at in 0..=rng.below(5) {
    due: Trigger = if rng.below(2) == 0 {
      :on(Day(signed + rng.below(40)))
    } else {
      :milestone("{rng.below(milestones.size)}")
    }

    amount = random_amount(edit rng, 9, has_interest)
    installments.push(Installment { name: "{at}", amount, due })
  }

  Terms {
    unit: "1A",
    buyer: "0",
    signed: Day(signed),
    price: installments.sum(installment => installment.amount),
    milestones,
    installments,
    days_to_pay: rng.below(5),
    suspend_after_days: rng.below(8),
    buyer_default: DefaultTerms { grace_days: rng.below(4), cure_days: rng.below(6) },
    developer_default: DefaultTerms { grace_days: rng.below(8), cure_days: rng.below(6) },
    forfeit_percent: Hundredths.units(rng.below(10_001)),
    resale_percent: Hundredths.units(rng.below(10_001)),
    interest: if has_interest {
      InterestRates {
        buyer_percent: random_rate(edit rng),
        developer_percent: random_rate(edit rng),
      }
    } else {
      none
    },
  }
}

// Half of the histories begin before the signing.
pub fn random_start(edit rng: random.Rng, has_interest: Bool) -> Model {
  terms = random_terms(edit rng, has_interest)
  Model.new(terms, Int(terms.signed) - if rng.below(2) == 0 { 0 } else { 1 + rng.below(20) })
}

fn random_payment(edit rng: random.Rng, receipt: Str, has_interest: Bool) -> Payment {
  amount = random_amount(edit rng, 6, has_interest)
  if not has_interest { return Payment { receipt, amount } }
  parts = [0, rng.below(10), rng.below(amount.units), amount.units, amount.units + rng.below(2)]
  Payment { receipt, amount, interest: Cash.units(parts[rng.below(parts.size)]) }
}

fn random_action(edit rng: random.Rng, terms: Terms, step: Int) -> Action {
  receipt = if rng.below(8) == 0 { "reused" } else { "{step}" }
  milestone = "{rng.below(terms.milestones.size)}"
  side = Side.all[rng.below(2)]
  match rng.below(if terms.interest is none { 12 } else { 13 }) {
    0 => :certificate(milestone)
    1 => :agreed_delay(Delay { milestone, days: rng.below(6) })
    2 => :payment(random_payment(edit rng, receipt, terms.interest is not none))
    3 | 4 => :payment_notice(milestone)
    5..=8 => :default_notice_by(side)
    9 => :cancellation_by(side)
    10 => :resale_to("{rng.below(2)}")
    11 => :handover
    else => :interest_waiver
  }
}

// With returns there are more payments too, so that sales still get as far as a handover.
pub fn random_attempt(edit rng: random.Rng, model: Model, step: Int, has_returns: Bool) -> Action {
  if not has_returns or rng.below(5) > 0 { return random_action(edit rng, model.terms, step) }
  if rng.below(3) == 0 {
    return :payment(random_payment(edit rng, "{step}", model.terms.interest is not none))
  }

  entry = model.entries.get(rng.below(model.entries.size + 1))
  :returned_payment(if entry is some(known) { known.receipt } else { "unknown" })
}

// A history that the model allows, and the model at the end of each of its days.
pub data Life { terms: Terms, events: List<Event>, evenings: List<(Day, Model)> }

pub fn random_life(edit rng: random.Rng, has_interest: Bool, has_returns: Bool) -> Life {
  var model = random_start(edit rng, has_interest)
  var events = List<Event>()
  var evenings = List<(Day, Model)>()
  first = model.today
  for day in first..first + 80 {
    for _ in 0..rng.below(4) {
      action = random_attempt(edit rng, model, events.size, has_returns)
      if model.allows(action) {
        model.apply(action)
        events.push(Event { on: Day(day), action })
      }
    }

    evenings.push((Day(day), model))
    model.next_day()
  }

  Life { terms: model.terms, events, evenings }
}

// Puts the events in any order that keeps those of one day as they were.
pub fn shuffled(edit rng: random.Rng, events: [Event]) -> List<Event> {
  var history = List<Event>()
  for event in events {
    earliest = (history.find_last_where(other => other.on == event.on) else -1) + 1
    history.insert(earliest + rng.below(history.size - earliest + 1), event)
  }

  history
}
