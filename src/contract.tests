import ./events { Payment }
import ./money { Cash }
import ./samples { act, foundation_called, pay, sample_contract, sample_terms }

fn Contract.due_on(edit self, day: Day) -> Money {
  @advance_to(day)
  @due_now()
}

test "a milestone installment waits for the certificate, the notice and the time to pay" {
  var contract = sample_contract()
  pay(edit contract, 0, 100)
  expect contract.due_on(105) == 0
  act(edit contract, 105, :certificate("foundation"))
  expect contract.due_on(150) == 0
  act(edit contract, 150, :payment_notice("foundation"))
  expect contract.due_on(163) == 0
  expect contract.due_on(164) == 300
}

test "a dated installment falls due by itself" {
  var contract = foundation_called()
  expect contract.due_on(199) == 300
  expect contract.due_on(200) == 500
}

test "a part payment lowers what's due, and an early one counts later" {
  var contract = foundation_called()
  pay(edit contract, 114, 120.50)
  expect contract.due_now() == 179.50
  pay(edit contract, 115, 229.50)
  expect contract.due_now() == 0
  expect contract.due_on(200) == 150
}

test "a milestone is certified once, and then called once" {
  var contract = sample_contract()
  expect contract.record(:payment_notice("roof")) fails Refusal.not_certified
  expect contract.record(:payment_notice("pool")) fails Refusal.unknown_milestone
  expect contract.record(:certificate("pool")) fails Refusal.unknown_milestone
  contract.record(:certificate("roof"))
  expect contract.record(:certificate("roof")) fails Refusal.already_certified
  contract.record(:payment_notice("roof"))
  expect contract.record(:payment_notice("roof")) fails Refusal.already_called
}

test "one notice calls every installment of its milestone, and needs there to be one" {
  var terms = sample_terms()
  terms.installments[3].due = :milestone("foundation")
  var contract = Contract.new(terms, 0)
  for milestone in ["foundation", "roof"] { contract.record(:certificate(milestone)) }
  expect contract.record(:payment_notice("roof")) fails Refusal.nothing_to_call
  contract.record(:payment_notice("foundation"))
  expect contract.due_on(14) == 800
}

test "a payment is refused if its receipt is known, or the total would overflow" {
  var contract = foundation_called()
  expect contract.record(:payment(Payment {
    receipt: "R1",
    amount: 5,
  })) fails Refusal.repeated_receipt

  expect pay(edit contract, 100, Cash.units(Int.max_value())) fails Refusal.total_too_large
  expect contract.ledger.total == 100
}

test "only certificates and payments may come before the signing" {
  var contract = Contract.new(sample_terms(), -20)
  contract.record(:certificate("foundation"))
  pay(edit contract, -5, 30)
  expect contract.record(:payment_notice("foundation")) fails Refusal.not_signed
  expect contract.due_on(-1) == 0
  expect contract.due_on(0) == 70
}
