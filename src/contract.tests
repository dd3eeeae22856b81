import ./calendar { Span }
import ./events { Delay }
import ./money { Cash }
import ./samples { act, foundation_called, pay, sample_contract, sample_terms }

fn Contract.due_on(edit self, day: Day) -> Money {
  @advance_to(day)
  @due_now()
}

test "a milestone installment waits for the certificate, the notice and the time to pay" {
  var contract = sample_contract()
  pay(edit contract, 0, 100)
  expect contract.due_on(105) == 0
  act(edit contract, 105, :certificate("foundation"))
  expect contract.due_on(150) == 0
  act(edit contract, 150, :payment_notice("foundation"))
  expect contract.due_on(163) == 0
  expect contract.due_on(164) == 300
}

test "a dated installment falls due by itself" {
  var contract = foundation_called()
  expect contract.due_on(199) == 300
  expect contract.due_on(200) == 500
}

test "a part payment lowers what's due, and an early one counts later" {
  var contract = foundation_called()
  pay(edit contract, 114, 120.50)
  expect contract.due_now() == 179.50
  pay(edit contract, 115, 229.50)
  expect contract.due_now() == 0
  expect contract.due_on(200) == 150
}

test "a milestone is certified once, and then called once" {
  var contract = sample_contract()
  expect contract.record(:payment_notice("roof")) fails Refusal.not_certified
  expect contract.record(:payment_notice("pool")) fails Refusal.unknown_milestone
  expect contract.record(:certificate("pool")) fails Refusal.unknown_milestone
  contract.record(:certificate("roof"))
  expect contract.record(:certificate("roof")) fails Refusal.already_certified
  contract.record(:payment_notice("roof"))
  expect contract.record(:payment_notice("roof")) fails Refusal.already_called
}

test "one notice calls every installment of its milestone, and needs there to be one" {
  var terms = sample_terms()
  terms.installments[3].due = :milestone("foundation")
  var contract = Contract.new(terms, 0)
  for milestone in ["foundation", "roof"] { contract.record(:certificate(milestone)) }
  expect contract.record(:payment_notice("roof")) fails Refusal.nothing_to_call
  contract.record(:payment_notice("foundation"))
  expect contract.due_on(14) == 800
}

test "a payment is refused if its receipt is known, or the total would overflow" {
  var contract = foundation_called()
  expect contract.record(:payment(Payment {
    receipt: "R1",
    amount: 5,
  })) fails Refusal.repeated_receipt

  expect pay(edit contract, 100, Cash.units(Int.max_value())) fails Refusal.total_too_large
  expect contract.ledger.total == 100
}

test "a receipt is known however it's typed" {
  var contract = foundation_called()
  again = Payment { receipt: each("R1 ", " R1", "R1\u{a0}", "r1"), amount: 100 }
  expect contract.record(:payment(again)) fails Refusal.repeated_receipt
  contract.record(:payment(Payment { receipt: "R11", amount: 100 }))
}

test "a certificate or a payment may come before the signing, but not a payment notice" {
  var contract = Contract.new(sample_terms(), -20)
  contract.record(:certificate("foundation"))
  pay(edit contract, -5, 30)
  expect contract.record(:payment_notice("foundation")) fails Refusal.not_signed
  expect contract.due_on(-1) == 0
  expect contract.due_on(0) == 70
}

test "duties are suspended once building is too late, through the day of the certificate" {
  var contract = sample_contract()
  expect contract.due_on(130) == 100
  expect contract.due_on(131) == 0
  act(edit contract, 140, :certificate("foundation"))
  expect contract.due_now() == 0
  expect contract.due_on(141) == 100
  expect contract.clock.suspensions == [Span { first: 131, last: 140 }]
}

test "a suspension moves the later dated installments by its length" {
  var contract = sample_contract()
  pay(edit contract, 0, 100)
  act(edit contract, 140, :certificate("foundation"))
  expect contract.due_on(209) == 0
  expect contract.due_on(210) == 200
}

test "the time to pay stands still during a suspension" {
  var contract = sample_contract()
  pay(edit contract, 0, 100)
  act(edit contract, 125, :certificate("roof"))
  contract.record(:payment_notice("roof"))
  act(edit contract, 150, :certificate("foundation"))
  expect contract.due_on(158) == 0
  expect contract.due_on(159) == 400
}

test "an agreed delay moves its milestone and the later ones" {
  var contract = sample_contract()
  contract.record(:agreed_delay(Delay { milestone: "foundation", days: 50 }))
  contract.record(:agreed_delay(Delay { milestone: "roof", days: 5 }))
  expect contract.building.stages.values().map(stage => Int(stage.promised)) == [150, 355]
  expect contract.due_on(180) == 100
  expect contract.due_on(181) == 0
  expect contract.record(:agreed_delay(Delay {
    milestone: "pool",
    days: 5,
  })) fails Refusal.unknown_milestone
}

test "an agreed delay is accepted once on a day, whatever comes between" {
  var contract = sample_contract()
  delay = Delay { milestone: "foundation", days: 50 }
  act(edit contract, 10, :agreed_delay(delay))
  pay(edit contract, 10, 400)
  contract.record(:resale_to("Ben"))
  expect act(edit contract, 10, :agreed_delay(delay)) fails Refusal.repeated_delay
  act(edit contract, 11, :agreed_delay(delay))
  expect contract.building.stages.values().map(stage => Int(stage.promised)) == [200, 400]
}

test "a delay that was refused isn't remembered" {
  var contract = sample_contract()
  delay = Delay { milestone: "pool", days: 5 }
  for _ in 0..2 {
    expect contract.record(:agreed_delay(delay)) fails Refusal.unknown_milestone
  }
}

test "an agreed delay ends a suspension, and leaves the past as it was" {
  var contract = sample_contract()
  act(edit contract, 140, :agreed_delay(Delay { milestone: "foundation", days: 20 }))
  contract.advance_to(160)
  expect contract.clock.suspensions
    == [Span { first: 131, last: 140 }, Span { first: 151, last: 160 }]
}

test "a suspension doesn't begin before the signing" {
  var terms = sample_terms()
  terms.milestones[0].promised = -100
  var contract = Contract.new(terms, -200)
  contract.advance_to(3)
  expect contract.clock.suspensions == [Span { first: 1, last: 3 }]
}
