import ./samples { act, foundation_called, pay, sample_contract }

fn statuses(contract: Contract) -> List<Status> { lines(contract).map(line => line.status) }

test "payments cover the installments in the order in which they fall due" {
  var contract = sample_contract()
  act(edit contract, 90, :certificate("foundation"))
  pay(edit contract, 90, 350)
  expect lines(contract) == [
    Line { name: "deposit", amount: 100, paid: 100, status: :paid },
    Line { name: "top-up", amount: 200, paid: 200, status: :paid },
    Line { name: "first stage", amount: 300, paid: 50, status: :awaiting_notice },
    Line { name: "balance", amount: 400, paid: 0, status: :awaiting_certificate },
  ]

  // What was paid ahead goes to the installment that now comes first.
  contract.record(:payment_notice("foundation"))
  expect lines(contract)[1..3] == [
    Line { name: "first stage", amount: 300, paid: 250, status: :upcoming(104) },
    Line { name: "top-up", amount: 200, paid: 0, status: :upcoming(200) },
  ]
}

test "the buyer is as late as the oldest unpaid installment, in running days" {
  var contract = foundation_called()
  expect buyer_days_late(contract) == 0
  contract.advance_to(200)
  expect statuses(contract) == [:paid, :overdue(114), :due_today, :awaiting_certificate]
  expect buyer_days_late(contract) == 86

  contract.advance_to(500)
  expect statuses(contract) == [:paid, :suspended(114), :suspended(200), :awaiting_certificate]
  expect buyer_days_late(contract) == 330 - 114
}
