// Shows how the payments so far cover each installment.
import ./calendar { Day }
import ./contract { Contract }
import ./money { Money }
import ./terms { Installment }

pub type Status =
  | paid
  | awaiting_certificate
  | awaiting_notice
  | upcoming(due: Day)
  | suspended(due: Day)  // It has fallen due, but the buyer needn't pay it today.
  | due_today
  | overdue(due: Day)

pub data Line { name: Text, amount: Money, paid: Money, status: Status }

// Lists the installments in the order in which they fall due, which is the order in which payments
// cover them. Those that aren't triggered come last, and ties keep the contract's order.
pub fn lines(contract: Contract) -> List<Line> {
  var dated = contract.terms.installments.map(each => (contract.due_day(each), each))
  dated.sort_by(((due, _)) => (due is none, due else Day(0)))

  var schedule = List<Line>(), unspent: Money = contract.ledger.total
  for (due, installment) in dated {
    paid: Money = min(unspent, installment.amount)
    unspent -= paid
    status = if paid == installment.amount {
      Status.paid
    } else {
      unpaid_status(contract, installment, due)
    }

    schedule.push(Line { name: installment.name, amount: installment.amount, paid, status })
  }

  schedule
}

fn unpaid_status(contract: Contract, installment: Installment, due: Day?) -> Status {
  day = due else {
    is_certified =
      installment.due is :milestone(name) and contract.building.call_refusal(name) is none
    return if is_certified { :awaiting_notice } else { :awaiting_certificate }
  }

  if day > contract.today() { return :upcoming(day) }
  if contract.clock.is_suspended() { return :suspended(day) }
  if day == contract.today() { :due_today } else { :overdue(day) }
}

// Returns how many running days the oldest unpaid installment is overdue, or 0 if none is.
pub fn buyer_days_late(contract: Contract) -> Int {
  for line in lines(contract) {
    if line.status is :overdue(due) | :suspended(due) { return contract.clock.days_since(due) }
  }

  0
}
