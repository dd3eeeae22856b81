// Shows how the payments so far cover each installment.
part proofs/schedule

import ./calendar { Day }
import ./contract { Contract, fallen_due_from_due_day }
import ./money { Money }
import ./terms { Installment }

pub type Status =
  | paid
  | awaiting_certificate
  | awaiting_notice
  | upcoming(due: Day)
  | suspended(due: Day)  // It has fallen due, but the buyer needn't pay it today.
  | due_today
  | overdue(due: Day)
  | canceled    // The contract was canceled before this was paid in full.
  | still_owed  // The unit was handed over, and then a payment was returned.

pub data Line { name: Text, amount: Money, paid: Money, status: Status }

// Lists the installments in the order in which they fall due, which is the order in which payments
// cover them. Those that aren't triggered come last, and ties keep the contract's order.
pub fn lines(contract: Contract) -> List<Line> {
  spec installments = contract.terms.installments

  // Each installment has a line that's true of it, and there are no others.
  claim result.size == installments.size
  claim every each in installments {
    any line in result { describes(line, contract, each) }
  }

  claim every line in result {
    any each in installments { describes(line, contract, each) }
  }

  // They're in the order of their due days.
  claim every at, line in result { line.name == by_due_day(contract)[at].1.name }

  // The lines share out what went toward the price before any cancellation, and none gets any until
  // those above it are paid in full.
  claim result.sum(line => line.paid.units)
    == min(contract.cents_paid_for_installments(), contract.terms.price.units)
  claim is_paid_from_top(result)

  // Those that are due today or overdue ask for just what's due now.
  claim if contract.due_now() returns due_now {
    result.sum(line => cents_asked(line)) == due_now.units
  }

  // Once a contract has ended, nothing is due, now or later.
  claim if contract.ending is not none {
    every line in result { line.status is :paid | :canceled | :still_owed }
  }

  dated = by_due_day(contract)
  var schedule = List<Line>(), unspent: Money = contract.paid_for_installments()
  for at, (due, installment) in dated {
    invariant is_listed_so_far(schedule, contract, dated[..at], unspent.units)
    invariant if at < dated.size and dated[at].0 is some(day) and day <= contract.today() {
      cents_fallen_due(contract, dated[..at]) == cents_in_all(dated[..at])
    }

    proof {
      if due is some(day) { fallen_due_from_due_day(contract, installment, day) }
    }

    paid: Money = min(unspent, installment.amount)
    unspent -= paid
    status = if paid == installment.amount {
      Status.paid
    } else {
      unpaid_status(contract, installment, due)
    }

    schedule.push(Line { name: installment.name, amount: installment.amount, paid, status })
  }

  schedule
}

// Pairs each installment with its due day, and puts the earliest first.
fn by_due_day(contract: Contract) -> List<(Day?, Installment)> {
  claim is_permutation(result.map(each => each.1), contract.terms.installments)
  claim cents_in_all(result) == contract.terms.price.units
  claim cents_fallen_due(contract, result) == contract.cents_fallen_due(contract.terms.installments)
  claim every (due, installment) in result {
    if due is some(day) {
      contract.falls_due_on(installment, day)
    } else {
      contract.time_to_pay(installment) is none
    }
  }

  claim every later in 0..result.size {
    every earlier in 0..later {
      if result[later].0 is some(day) { result[earlier].0 is some(sooner) and sooner <= day }
    }
  }

  var dated = contract.terms.installments.map(each => (contract.due_day(each), each))
  prove dated.map(each => each.1) == contract.terms.installments
  dated.sort_by(((due, _)) => (due is none, due else Day(0)))
  dated
}

fn unpaid_status(contract: Contract, installment: Installment, due: Day?) -> Status {
  if contract.ending is some(:handed_over(_)) { return :still_owed }
  if contract.ending is not none { return :canceled }
  day = due else {
    is_certified =
      installment.due is :milestone(name) and contract.building.call_refusal(name) is none
    return if is_certified { :awaiting_notice } else { :awaiting_certificate }
  }

  if day > contract.today() { return :upcoming(day) }
  if contract.clock.is_suspended() { return :suspended(day) }
  if day == contract.today() { :due_today } else { :overdue(day) }
}

// Returns how many running days the oldest unpaid installment is overdue, or 0 if none is.
pub fn buyer_days_late(contract: Contract) -> Int {
  claim if contract.ending is not none { result == 0 }

  for line in lines(contract) {
    if line.status is :overdue(due) | :suspended(due) { return contract.clock.days_since(due) }
  }

  0
}

// What each status means.
spec fn describes(line: Line, contract: Contract, installment: Installment) -> Bool {
  today = contract.clock.today
  is_suspended = contract.clock.is_suspended()
  is_status_true = match line.status {
    :paid => line.paid == line.amount
    :awaiting_certificate =>
      installment.due is :milestone(name) and contract.building.work(name) is :awaited
    :awaiting_notice =>
      installment.due is :milestone(name) and contract.building.work(name) is :certified(_)
    :upcoming(due) => contract.falls_due_on(installment, due) and due > today
    :suspended(due) => contract.falls_due_on(installment, due) and due < today and is_suspended
    :due_today => contract.falls_due_on(installment, today) and not is_suspended
    :overdue(due) => contract.falls_due_on(installment, due) and due < today and not is_suspended
    :canceled => contract.ending is some(:canceled(_, _, _))
    :still_owed => contract.ending is some(:handed_over(_))
  }

  line.name == installment.name
    and line.amount == installment.amount
    and (line.status is :paid or line.paid < line.amount)
    and (contract.ending is none or line.status is :paid | :canceled | :still_owed)
    and is_status_true
}

spec fn is_paid_from_top(schedule: [Line]) -> Bool {
  every later in 0..schedule.size {
    every earlier in 0..later {
      schedule[later].paid == 0 or schedule[earlier].paid == schedule[earlier].amount
    }
  }
}

spec fn cents_asked(line: Line) -> Int {
  if line.status is :due_today | :overdue(_) { line.amount.units - line.paid.units } else { 0 }
}
