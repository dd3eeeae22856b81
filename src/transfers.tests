import ./contract { Contract, Resale }
import ./events { Refusal }
import ./samples {
  act, developer_under_notice, foundation_called, pay, sample_contract, sample_terms,
}

test "a resale needs enough of the price paid, and nothing overdue" {
  var contract = foundation_called()
  pay(edit contract, 110, 299.99)
  expect contract.record(:resale_to("Ben")) fails Refusal.too_little_paid
  pay(edit contract, 110, 0.01)
  expect contract.record(:resale_to("Ana")) fails Refusal.same_buyer
  contract.advance_to(200)
  expect contract.resale_refusal() is none
  expect act(edit contract, 201, :resale_to("Ben")) fails Refusal.in_arrears
}

test "a buyer can't resell to their own name, however it's typed" {
  var contract = foundation_called()
  pay(edit contract, 110, 300)
  contract.record(:resale_to("José"))
  again = each("José ", "JOSÉ", "Jose\u{301}")
  expect contract.record(:resale_to(again)) fails Refusal.same_buyer
}

test "a resale carries over the payments, and each keeps its payer" {
  var contract = foundation_called()
  pay(edit contract, 110, 350)
  before = contract.ledger.entries
  act(edit contract, 120, :resale_to("Ben"))
  expect contract.ledger.entries == before
  expect contract.resales == [Resale { on: 120, from: "Ana", to: "Ben" }]

  contract.advance_to(200)
  expect contract.due_now() == 150
  pay(edit contract, 200, 150)
  expect contract.ledger.entries.map(entry => entry.payer) == ["Ana", "Ana", "Ben"]
}

test "a new buyer can cancel on the old one's notice, and is refunded what both paid" {
  var contract = developer_under_notice()
  pay(edit contract, 170, 300)
  contract.record(:resale_to("Ben"))
  pay(edit contract, 180, 50)
  act(edit contract, 202, :cancellation_by(:buyer))
  expect contract.ending is some(:canceled(_, _, settlement)) and settlement.refund == 450
}

test "a suspension doesn't clear the arrears that stand in the way of a resale" {
  var terms = sample_terms()
  terms.resale_percent = 0
  var contract = Contract.new(terms, 0)
  expect act(edit contract, 140, :resale_to("Ben")) fails Refusal.in_arrears
}

test "a handover needs every certificate and the whole price, and ends the contract" {
  var contract = sample_contract()
  pay(edit contract, 0, 999.99)
  act(edit contract, 50, :certificate("roof"))
  expect contract.record(:handover) fails Refusal.unfinished
  contract.record(:certificate("foundation"))
  expect contract.record(:handover) fails Refusal.not_paid_in_full
  pay(edit contract, 60, 0.01)
  contract.record(:handover)
  expect contract.ending == :handed_over(60)
  expect contract.record(:resale_to("Ben")) fails Refusal.ended
  expect contract.record(:handover) fails Refusal.ended
}
