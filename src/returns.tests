import ./calendar { Day }
import ./contract { Contract, Interest, Settlement }
import ./events { Payment, Refusal }
import ./ledger { Return }
import ./samples {
  developer_under_notice, act, buyer_under_notice, foundation_called, interest_contract, pay,
  sample_contract,
}
import ./schedule

fn bounce(edit contract: Contract, day: Day, receipt: Str) {
  act(edit contract, day, :returned_payment(receipt))
}

test "a returned payment stays listed, and its installments are unpaid with their old due days" {
  var contract = foundation_called()
  pay(edit contract, 114, 350)
  bounce(edit contract, 125, each("R2", " r2", "R2\u{a0}"))
  expect contract.ledger.total == 100 and contract.due_now() == 300
  expect schedule.lines(contract)[1].status == :overdue(114)
  expect contract.standing(:buyer) == :in_default
  expect contract.ledger.entries.map(entry => entry.is_returned) == [false, true]
  expect contract.ledger.returns == [Return { on: 125, receipt: "R2", amount: 350 }]
}

test "only a recorded payment is returned, only once, and its receipt stays taken" {
  var contract = foundation_called()
  expect contract.record(:returned_payment("R2")) fails Refusal.unknown_receipt
  contract.record(:returned_payment("R1"))
  expect contract.record(:returned_payment("r1")) fails Refusal.already_returned
  again = Payment { receipt: "R1", amount: 100 }
  expect contract.record(:payment(again)) fails Refusal.repeated_receipt
  expect contract.ledger.total == 0 and contract.ledger.returns.size == 1
}

test "a payment may be returned before the signing" {
  var contract = interest_contract()
  pay(edit contract, -5, 100)
  bounce(edit contract, -2, "R1")
  contract.advance_to(0)
  expect contract.due_now() == 100
}

test "a return takes back the interest that was paid, and charges only the days after it" {
  var contract = interest_contract()
  pay(edit contract, 10, 101, interest: 5)
  bounce(edit contract, 20, "R1")
  expect contract.interest() == Interest { charged: 1 }
  contract.advance_to(21)
  expect contract.interest() == Interest { charged: 1.10 }
}

test "credit stays through the day of a return, and nothing is due or charged in a suspension" {
  var contract = interest_contract()
  pay(edit contract, 0, 100)
  bounce(edit contract, 135, "R1")
  contract.advance_to(150)
  expect contract.interest() == Interest { credited: 7 }
  expect contract.due_now() == 0 and contract.arrears() == 100
}

test "returned interest alone is no default" {
  var contract = interest_contract()
  pay(edit contract, 10, 100)
  pay(edit contract, 10, 1, interest: 1)
  bounce(edit contract, 50, "R2")
  expect contract.interest_owed() == 1 and contract.standing(:buyer) == :on_time
}

test "a notice that has lapsed stays lapsed, and a resale stands" {
  var contract = buyer_under_notice()
  pay(edit contract, 130, 300)
  contract.record(:resale_to("Ben"))
  bounce(edit contract, 150, "R2")
  expect contract.buyer == "Ben" and contract.standing(:buyer) == :in_default
  expect contract.cancellation_refusal(:developer) == :no_notice
  expect contract.resale_refusal() == :in_arrears
}

test "a returned payment doesn't count toward the handover" {
  var contract = sample_contract()
  pay(edit contract, 0, 1000)
  for milestone in ["foundation", "roof"] { contract.record(:certificate(milestone)) }
  bounce(edit contract, 0, "R1")
  expect contract.record(:handover) fails Refusal.not_paid_in_full
}

test "a payment since a notice cures nothing once it's returned" {
  var contract = buyer_under_notice()
  pay(edit contract, 125, 200)
  bounce(edit contract, 130, "R2")
  pay(edit contract, 140, 299.99)
  contract.advance_to(146)
  expect contract.cancellation_refusal(:developer) is none
}

test "paying what a notice asked cures it, even if an earlier payment was returned since" {
  var contract = foundation_called()
  pay(edit contract, 125, 120)
  contract.record(:default_notice_by(:developer))
  bounce(edit contract, 145, each("R1", "R2"))
  pay(edit contract, 145, 179.99)
  expect contract.standing(:buyer) == :under_notice(145)
  pay(edit contract, 145, 0.01)
  expect act(edit contract, 146, :cancellation_by(:developer)) fails Refusal.no_notice

  // The returned money gets a notice of its own, with the full time to cure.
  contract.record(:default_notice_by(:developer))
  expect contract.standing(:buyer) == :under_notice(166)
}

test "returned interest makes a notice no easier to cure" {
  var contract = interest_contract()
  pay(edit contract, 20, 42, interest: 2)
  contract.record(:default_notice_by(:developer))
  bounce(edit contract, 21, "R1")
  pay(edit contract, 21, 59.99)
  expect contract.standing(:buyer) == :under_notice(40)
  pay(edit contract, 21, 0.01)
  expect contract.standing(:buyer) == :in_default
}

test "after a cancellation a return comes off the refund, and then off what's retained" {
  var contract = buyer_under_notice()
  pay(edit contract, 130, 50)
  pay(edit contract, 130, 0.01)
  pay(edit contract, 146, 70)
  contract.record(:cancellation_by(:developer))
  pay(edit contract, 146, 500)
  for receipt in ["R4", "R3"] { bounce(edit contract, 150, receipt) }
  expect contract.ending == :canceled(146, :developer, Settlement { refund: 500, retained: 150 })
  expect contract.paid_since_end == 500

  // The money that came since is the buyer's, and doesn't stand in for what's retained.
  bounce(edit contract, 151, "R2")
  expect contract.ending == :canceled(146, :developer, Settlement { refund: 500, retained: 100 })
  bounce(edit contract, 152, "R5")
  expect contract.ending == :canceled(146, :developer, Settlement { refund: 0, retained: 100 })
  expect contract.paid_since_end == 0 and contract.ledger.total == 100
  expect contract.ledger.returns.map(each => Int(each.on)) == [150, 150, 151, 152]
}

test "not even a cent that was returned is retained, and replacing it changes only the refund" {
  var contract = buyer_under_notice()
  pay(edit contract, 130, 49.99)
  pay(edit contract, 130, 0.01)
  act(edit contract, 146, :cancellation_by(:developer))
  contract.record(:returned_payment("R3"))
  pay(edit contract, 147, 0.01)
  expect contract.ending
    == :canceled(146, :developer, Settlement { refund: 0.01, retained: 149.99 })
}

test "the compensation for a cancellation stays when every payment is returned" {
  var contract = interest_contract()
  pay(edit contract, 0, 100)
  act(edit contract, 161, :default_notice_by(:buyer))
  act(edit contract, 202, :cancellation_by(:buyer))
  bounce(edit contract, 300, "R1")
  expect contract.ending
    == :canceled(202, :buyer, Settlement { refund: 0, retained: 0, compensation: 20.40 })
}

test "any payment can be returned after the buyer cancels" {
  var contract = developer_under_notice()
  act(edit contract, 202, :cancellation_by(:buyer))
  bounce(edit contract, 300, "R1")
  expect contract.ending == :canceled(202, :buyer, Settlement { refund: 0, retained: 0 })
}

test "after a handover, what's returned is made up by any money, earlier or later" {
  var contract = sample_contract()
  pay(edit contract, 0, 999.99)
  for _ in 0..2 { pay(edit contract, 0, 0.01) }
  for milestone in ["foundation", "roof"] { contract.record(:certificate(milestone)) }
  contract.record(:handover)
  bounce(edit contract, 5, "R2")
  expect contract.overpaid() == 0 and contract.still_owed() == 0
  pay(edit contract, 5, 2000)
  bounce(edit contract, 5, "R3")
  expect contract.overpaid() == 1999.99 and contract.still_owed() == 0
  expect schedule.lines(contract).all(line => line.status is :paid)

  bounce(edit contract, 5, "R4")
  expect contract.overpaid() == 0 and contract.still_owed() == 0.01
  expect schedule.lines(contract).map(line => line.status) == [:paid, :paid, :paid, :still_owed]
  expect contract.ledger.total == 999.99 and contract.paid_since_end == 0
  expect contract.ending == :handed_over(0)
}

test "what's still owed isn't due, bears no interest, and isn't set against the compensation" {
  var contract = interest_contract()
  pay(edit contract, 0, 1000)
  act(edit contract, 101, :certificate("foundation"))
  contract.record(:certificate("roof"))
  contract.record(:handover)
  bounce(edit contract, 110, "R1")
  contract.advance_to(5000)
  expect contract.still_owed() == 1000 and contract.compensation() == 2
  expect contract.due_now() == 0 and contract.interest() == Interest { credited: 2 }
}

test "interest that's returned after a handover comes off the compensation, and the rest is owed" {
  var contract = interest_contract()
  pay(edit contract, 30, 1000)
  pay(edit contract, 30, 0.50, interest: 0.50)
  pay(edit contract, 30, 2.50, interest: 2.50)
  act(edit contract, 101, :certificate("foundation"))
  contract.record(:certificate("roof"))
  contract.record(:handover)
  bounce(edit contract, 110, "R2")
  expect contract.compensation() == 1.50 and contract.still_owed() == 0
  bounce(edit contract, 110, "R3")
  expect contract.compensation() == 0 and contract.interest_owed() == 0
  expect contract.interest() == Interest { charged: 3, credited: 2 }
  expect contract.still_owed() == 1
}
