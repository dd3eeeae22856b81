import ./calendar { Day }
import ./contract { Contract, Interest, Settlement }
import ./events { Delay, Refusal }
import ./money { Cash }
import ./samples { act, interest_contract, interest_terms, pay, sample_contract }
import ./terms { InterestRates }

fn interest_through(edit contract: Contract, day: Day) -> Interest {
  contract.advance_to(day)
  contract.interest()
}

test "paying one day late costs one day, and paying on time costs nothing" {
  var contract = interest_contract()
  day = each(0..3)
  pay(edit contract, Day(day), 100)
  expect interest_through(edit contract, 50).charged.units == 10 * day
}

test "a milestone installment is charged from the day after its time to pay" {
  var contract = interest_contract()
  pay(edit contract, -5, 150)
  act(edit contract, 50, :certificate("foundation"))
  act(edit contract, 100, :payment_notice("foundation"))
  expect interest_through(edit contract, 114).charged == 0
  expect interest_through(edit contract, 115).charged == 0.25
}

test "a suspended day is credited, but isn't charged" {
  var contract = interest_contract()
  pay(edit contract, 0, 50)
  expect interest_through(edit contract, 130) == Interest { charged: 6.50, credited: 3 }
  act(edit contract, 140, :certificate("foundation"))
  expect contract.interest() == Interest { charged: 6.50, credited: 4 }

  // The top-up has moved to day 210.
  expect interest_through(edit contract, 211) == Interest { charged: 10.25, credited: 4 }
}

test "credit stops at the price, counts each day once, and outlasts an agreed delay" {
  var contract = interest_contract()
  pay(edit contract, 0, 5000)
  act(edit contract, 400, :agreed_delay(Delay { milestone: "foundation", days: 310 }))
  expect interest_through(edit contract, 410).credited == 600
  expect interest_through(edit contract, 411).credited == 602
}

test "no day up to the signing is credited" {
  var terms = interest_terms()
  terms.milestones[0].promised = -100
  var contract = Contract.new(terms, -200)
  pay(edit contract, -200, 100)
  expect interest_through(edit contract, 0).credited == 0
  expect interest_through(edit contract, 1).credited == 0.20
}

test "fractions of a cent add up, in whatever steps the days pass" {
  var contract = interest_contract()
  pay(edit contract, 0, 99.01)
  for day in 0..=1000 by each(1, 8, 1000) { contract.advance_to(Day(day)) }

  expect contract.interest() == Interest { charged: 0.12, credited: 178.21 }
}

test "terms without interest have none" {
  var contract = sample_contract()
  pay(edit contract, 0, 50)
  expect interest_through(edit contract, 1000) == Interest {}
}

test "a payment goes to interest as far as it's meant to, and as any is owed" {
  var contract = interest_contract()
  pay(edit contract, 10, 50, interest: 0.40)
  pay(edit contract, 10, 10)
  pay(edit contract, 10, 5, interest: 5)
  pay(edit contract, 10, 5, interest: 5)
  expect contract.ledger.entries.map(entry => entry.interest.units) == [40, 0, 60, 0]
  expect contract.interest() == Interest { charged: 1, paid: 1 }
  expect contract.ledger.total == 70 and contract.due_now() == 31
}

test "what would go beyond the price goes to interest, named or not, as far as any is owed" {
  (amount, named, interest, overpaid) = each(
    (100_000, 0, 0, 0),
    (100_001, 0, 1, 0),
    (100_060, 40, 60, 0),
    (100_040, 60, 60, 0),
    (100_100, 0, 100, 0),
    (105_000, 40, 100, 4900),
  )

  var contract = interest_contract()
  pay(edit contract, 10, Cash.units(amount), interest: Cash.units(named))
  expect contract.interest().paid.units == interest and contract.overpaid().units == overpaid
}

test "an earlier overpayment never moves to interest, but the next payment does" {
  var contract = interest_contract()
  pay(edit contract, 10, 1, interest: 1)
  pay(edit contract, 10, 1050)
  contract.record(:returned_payment("R1"))
  expect contract.overpaid() == 50 and contract.interest_owed() == 1
  pay(edit contract, 10, 0.75)
  expect contract.overpaid() == 50 and contract.interest_owed() == 0.25
}

test "the part for interest can't be more than the payment" {
  var contract = each(sample_contract(), interest_contract())
  expect pay(edit contract, 10, 50, interest: 50.01) fails Refusal.interest_over_amount
  expect contract.ledger.entries.is_empty()
}

test "without interest in the terms, all of a payment goes toward the price" {
  var contract = sample_contract()
  pay(edit contract, 10, 100, interest: 40)
  expect contract.due_now() == 0
}

test "only what goes toward the price cures a notice, and unpaid interest is no default" {
  var contract = interest_contract()
  act(edit contract, 20, :default_notice_by(:developer))
  pay(edit contract, 20, 100, interest: 0.01)
  expect contract.standing(:buyer) == :under_notice(40)
  pay(edit contract, 20, 0.01)
  contract.advance_to(100)
  expect contract.interest_owed() == 1.99 and contract.due_now() == 0
  expect contract.standing(:buyer) == :on_time
}

test "credit pays no installment, and leaves no interest to pay" {
  var contract = interest_contract()
  pay(edit contract, 0, 99)
  pay(edit contract, 120, 0.50, interest: 0.50)
  expect contract.interest().balance() == -3.84 and contract.interest_owed() == 0
  expect contract.due_now() == 0.50
}

test "a waiver clears what's owed, and no more" {
  var contract = interest_contract()
  expect contract.record(:interest_waiver) fails Refusal.not_signed
  expect act(edit contract, 0, :interest_waiver) fails Refusal.owes_no_interest
  pay(edit contract, 10, 0.25, interest: 0.25)
  contract.record(:interest_waiver)
  expect contract.interest() == Interest { charged: 1, waived: 0.75, paid: 0.25 }
  expect contract.record(:interest_waiver) fails Refusal.owes_no_interest
  contract.advance_to(11)
  expect contract.interest_owed() == 0.10
}

test "terms without interest have none to waive" {
  var contract = sample_contract()
  expect act(edit contract, 50, :interest_waiver) fails Refusal.owes_no_interest
}

test "interest is the last reason against a resale, even in a suspension" {
  var terms = interest_terms()
  terms.interest = InterestRates { buyer_percent: 36.5, developer_percent: 0 }
  var contract = Contract.new(terms, 0)
  expect act(edit contract, 140, :resale_to("Ana")) fails Refusal.in_arrears
  pay(edit contract, 140, 412.99, interest: 12.99)
  expect contract.record(:resale_to("Ana")) fails Refusal.same_buyer
  expect contract.record(:resale_to("Ben")) fails Refusal.owes_interest
  contract.record(:interest_waiver)
  contract.record(:resale_to("Ben"))
  expect contract.interest() == Interest { charged: 13, waived: 0.01, paid: 12.99 }
}

test "a handover needs the price and the interest" {
  var contract = interest_contract()
  pay(edit contract, 10, 1000, interest: 0.50)
  expect contract.record(:handover) fails Refusal.unfinished
  for milestone in ["foundation", "roof"] { contract.record(:certificate(milestone)) }
  expect contract.record(:handover) fails Refusal.not_paid_in_full
  pay(edit contract, 10, 0.50)
  expect contract.record(:handover) fails Refusal.owes_interest
  pay(edit contract, 10, 0.50, interest: 0.50)
  contract.record(:handover)
  expect contract.record(:interest_waiver) fails Refusal.ended
}

test "a developer who cancels claims the interest too, as far as anything was paid" {
  var contract = interest_contract()
  act(edit contract, 20, :default_notice_by(:developer))
  pay(edit contract, 20, 1.50, interest: 1.50)
  contract.record(:interest_waiver)
  act(edit contract, 41, :cancellation_by(:developer))
  pay(edit contract, 500, 300, interest: 2)
  expect contract.ending == :canceled(41, :developer, Settlement { refund: 300, retained: 1.50 })
  expect contract.interest() == Interest { charged: 4.10, waived: 0.50, paid: 1.50 }
  expect contract.interest_owed() == 0
}

test "credit comes off a developer's claim, and what's left over is compensation" {
  var contract = interest_contract()
  pay(edit contract, 10, 500)
  expect contract.settlement(:developer) == Settlement { refund: 349, retained: 151 }
  contract.record(:interest_waiver)
  contract.advance_to(249)
  expect contract.settlement(:developer) == Settlement { refund: 499, retained: 1 }
  contract.advance_to(251)
  expect contract.settlement(:developer) == Settlement { refund: 500, retained: 0, compensation: 1 }
  expect contract.compensation() == 0
}

test "a buyer who cancels gets back the interest too, and the whole credit" {
  var contract = interest_contract()
  pay(edit contract, 10, 100.50, interest: 0.50)
  act(edit contract, 161, :default_notice_by(:buyer))
  act(edit contract, 202, :cancellation_by(:buyer))
  pay(edit contract, 300, 10)
  expect contract.ending
    == :canceled(202, :buyer, Settlement { refund: 110.50, retained: 0, compensation: 20.40 })
  expect contract.compensation() == 20.40
}

test "at a handover, a balance below zero is the compensation" {
  var contract = interest_contract()
  pay(edit contract, 10, 1000)
  act(edit contract, 105, :certificate("foundation"))
  contract.record(:certificate("roof"))
  contract.record(:handover)
  pay(edit contract, 400, 10, interest: 10)
  expect contract.compensation() == 9
}
