import ./samples { act, buyer_under_notice, foundation_called, pay, sample_contract }

// The sample's day 0 is 1970-01-01.
test "both sides are behind, and the buyer's duties are suspended" {
  var contract = buyer_under_notice()
  pay(edit contract, 130, 120)
  contract.advance_to(365)
  expect report(contract) == """
    Unit          12B
    Buyer         Ana
    Price         1,000.00
    Paid          220.00
    Due now       0.00
    As of         1971-01-01
    Behind        both sides
    Buyer is      216 days late, and didn't cure by 1970-05-26
    Developer is  65 days late, in default
    Suspended     the buyer's duties, from 1970-11-28 through today

    Milestone   Promised    Status
    foundation  1970-04-11  certified 1970-04-06, notice given 1970-04-11
    roof        1970-10-28  65 days late

    Installment  Amount    Paid  Status
    deposit      100.00  100.00  paid
    first stage  300.00  120.00  suspended, was due 1970-04-25
    top-up       200.00    0.00  suspended, was due 1970-07-20
    balance      400.00    0.00  awaits the certificate

    Receipt  Date        Amount  Payer
    R1       1970-01-01  100.00  Ana
    R2       1970-05-11  120.00  Ana

    Action                           Open
    resale                           no: the buyer has overdue installments
    handover                         no: not all of the work is certified
    default notice by the buyer      yes
    cancellation by the buyer        no: the other side hasn't been given notice of its default
    default notice by the developer  no: the buyer's duties are suspended
    cancellation by the developer    no: the buyer's duties are suspended

    If canceled       Refund  Retained
    by the buyer      220.00      0.00
    by the developer   70.00    150.00

    """
}

test "the report says who is behind" {
  var contract = foundation_called()
  expect report(contract).contains("Behind        neither side\n")
  contract.advance_to(115)
  expect report(contract)
    .contains("Behind        the buyer\nBuyer is      1 day late, within the grace period\n")
  pay(edit contract, 301, 500)
  expect report(contract).contains("Behind        the developer\n")
}

test "a certificate opens its payment notice" {
  var contract = sample_contract()
  expect not report(contract).contains("payment notice for")
  contract.record(:certificate("roof"))
  expect report(contract).contains("\npayment notice for roof          yes\n")
}

test "a canceled contract shows its settlement" {
  var contract = buyer_under_notice()
  pay(edit contract, 130, 120)
  act(edit contract, 146, :cancellation_by(:developer))
  expect report(contract)
    .contains("Canceled  1970-05-27, by the developer\nRefund    70.00\nRetained  150.00\n")
}

test "a unit that was handed over shows its resales, and any overpayment" {
  var contract = foundation_called()
  pay(edit contract, 100, 925)
  contract.record(:resale_to("Ben"))
  act(edit contract, 290, :certificate("roof"))
  contract.record(:handover)
  expect report(contract) == """
    Unit         12B
    Buyer        Ben
    Price        1,000.00
    Paid         1,025.00
    Overpaid     25.00
    Handed over  1970-10-18

    Receipt  Date        Amount  Payer
    R1       1970-01-01  100.00  Ana
    R2       1970-04-11  925.00  Ana

    Resold      From  To
    1970-04-11  Ana   Ben

    """
}
