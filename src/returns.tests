import ./calendar { Day }
import ./contract { Contract, Interest }
import ./events { Payment, Refusal }
import ./ledger { Return }
import ./samples {
  act, buyer_under_notice, foundation_called, interest_contract, pay, sample_contract,
}
import ./schedule

fn bounce(edit contract: Contract, day: Day, receipt: Str) {
  act(edit contract, day, :returned_payment(receipt))
}

test "a returned payment stays listed, and its installments are unpaid with their old due days" {
  var contract = foundation_called()
  pay(edit contract, 114, 350)
  bounce(edit contract, 125, each("R2", " r2", "R2\u{a0}"))
  expect contract.ledger.total == 100 and contract.due_now() == 300
  expect schedule.lines(contract)[1].status == :overdue(114)
  expect contract.standing(:buyer) == :in_default
  expect contract.ledger.entries.map(entry => entry.is_returned) == [false, true]
  expect contract.ledger.returns == [Return { on: 125, receipt: "R2", amount: 350 }]
}

test "only a recorded payment is returned, only once, and its receipt stays taken" {
  var contract = foundation_called()
  expect contract.record(:returned_payment("R2")) fails Refusal.unknown_receipt
  contract.record(:returned_payment("R1"))
  expect contract.record(:returned_payment("r1")) fails Refusal.already_returned
  again = Payment { receipt: "R1", amount: 100 }
  expect contract.record(:payment(again)) fails Refusal.repeated_receipt
  expect contract.ledger.total == 0 and contract.ledger.returns.size == 1
}

test "a payment may be returned before the signing" {
  var contract = interest_contract()
  pay(edit contract, -5, 100)
  bounce(edit contract, -2, "R1")
  contract.advance_to(0)
  expect contract.due_now() == 100
}

test "a return takes back the interest that was paid, and charges only the days after it" {
  var contract = interest_contract()
  pay(edit contract, 10, 101, interest: 5)
  bounce(edit contract, 20, "R1")
  expect contract.interest() == Interest { charged: 1 }
  contract.advance_to(21)
  expect contract.interest() == Interest { charged: 1.10 }
}

test "credit stays through the day of a return, and nothing is due or charged in a suspension" {
  var contract = interest_contract()
  pay(edit contract, 0, 100)
  bounce(edit contract, 135, "R1")
  contract.advance_to(150)
  expect contract.interest() == Interest { credited: 7 }
  expect contract.due_now() == 0 and contract.arrears() == 100
}

test "returned interest alone is no default" {
  var contract = interest_contract()
  pay(edit contract, 10, 100)
  pay(edit contract, 10, 1, interest: 1)
  bounce(edit contract, 50, "R2")
  expect contract.interest_owed() == 1 and contract.standing(:buyer) == :on_time
}

test "a notice that has lapsed stays lapsed, and a resale stands" {
  var contract = buyer_under_notice()
  pay(edit contract, 130, 300)
  contract.record(:resale_to("Ben"))
  bounce(edit contract, 150, "R2")
  expect contract.buyer == "Ben" and contract.standing(:buyer) == :in_default
  expect contract.cancellation_refusal(:developer) == :no_notice
  expect contract.resale_refusal() == :in_arrears
}

test "a returned payment doesn't count toward the handover" {
  var contract = sample_contract()
  pay(edit contract, 0, 1000)
  for milestone in ["foundation", "roof"] { contract.record(:certificate(milestone)) }
  bounce(edit contract, 0, "R1")
  expect contract.record(:handover) fails Refusal.not_paid_in_full
}

test "a payment since a notice cures nothing once it's returned" {
  var contract = buyer_under_notice()
  pay(edit contract, 125, 200)
  bounce(edit contract, 130, "R2")
  pay(edit contract, 140, 299.99)
  contract.advance_to(146)
  expect contract.cancellation_refusal(:developer) is none
}

test "paying what a notice asked cures it, even if an earlier payment was returned since" {
  var contract = foundation_called()
  pay(edit contract, 125, 120)
  contract.record(:default_notice_by(:developer))
  bounce(edit contract, 145, each("R1", "R2"))
  pay(edit contract, 145, 179.99)
  expect contract.standing(:buyer) == :under_notice(145)
  pay(edit contract, 145, 0.01)
  expect act(edit contract, 146, :cancellation_by(:developer)) fails Refusal.no_notice

  // The returned money gets a notice of its own, with the full time to cure.
  contract.record(:default_notice_by(:developer))
  expect contract.standing(:buyer) == :under_notice(166)
}

test "returned interest makes a notice no easier to cure" {
  var contract = interest_contract()
  pay(edit contract, 20, 42, interest: 2)
  contract.record(:default_notice_by(:developer))
  bounce(edit contract, 21, "R1")
  pay(edit contract, 21, 59.99)
  expect contract.standing(:buyer) == :under_notice(40)
  pay(edit contract, 21, 0.01)
  expect contract.standing(:buyer) == :in_default
}
