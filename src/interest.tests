import ./calendar { Day }
import ./contract { Contract, Interest }
import ./events { Delay }
import ./samples { act, interest_contract, interest_terms, pay, sample_contract }

fn interest_through(edit contract: Contract, day: Day) -> Interest {
  contract.advance_to(day)
  contract.interest()
}

test "paying one day late costs one day, and paying on time costs nothing" {
  var contract = interest_contract()
  day = each(0..3)
  pay(edit contract, Day(day), 100)
  expect interest_through(edit contract, 50).charged.units == 10 * day
}

test "a milestone installment is charged from the day after its time to pay" {
  var contract = interest_contract()
  pay(edit contract, -5, 150)
  act(edit contract, 50, :certificate("foundation"))
  act(edit contract, 100, :payment_notice("foundation"))
  expect interest_through(edit contract, 114).charged == 0
  expect interest_through(edit contract, 115).charged == 0.25
}

test "a suspended day is credited, but isn't charged" {
  var contract = interest_contract()
  pay(edit contract, 0, 50)
  expect interest_through(edit contract, 130) == Interest { charged: 6.50, credited: 3 }
  act(edit contract, 140, :certificate("foundation"))
  expect contract.interest() == Interest { charged: 6.50, credited: 4 }

  // The top-up has moved to day 210.
  expect interest_through(edit contract, 211) == Interest { charged: 10.25, credited: 4 }
}

test "credit stops at the price, counts each day once, and outlasts an agreed delay" {
  var contract = interest_contract()
  pay(edit contract, 0, 5000)
  act(edit contract, 400, :agreed_delay(Delay { milestone: "foundation", days: 310 }))
  expect interest_through(edit contract, 410).credited == 600
  expect interest_through(edit contract, 411).credited == 602
}

test "no day up to the signing is credited" {
  var terms = interest_terms()
  terms.milestones[0].promised = -100
  var contract = Contract.new(terms, -200)
  pay(edit contract, -200, 100)
  expect interest_through(edit contract, 0).credited == 0
  expect interest_through(edit contract, 1).credited == 0.20
}

test "fractions of a cent add up, in whatever steps the days pass" {
  var contract = interest_contract()
  pay(edit contract, 0, 99.01)
  for day in 0..=1000 by each(1, 8, 1000) { contract.advance_to(Day(day)) }

  expect contract.interest() == Interest { charged: 0.12, credited: 178.21 }
}

test "terms without interest have none" {
  var contract = sample_contract()
  pay(edit contract, 0, 50)
  expect interest_through(edit contract, 1000) == Interest {}
}
