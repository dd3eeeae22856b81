import ./contract { Contract, Settlement, Standing }
import ./calendar { Day }
import ./events { Delay, Refusal, Side }
import ./schedule
import ./samples {
  act, buyer_under_notice, developer_under_notice, foundation_called, pay, sample_contract,
  sample_terms,
}

fn standing_on(edit contract: Contract, day: Day, side: Side) -> Standing {
  contract.advance_to(day)
  contract.standing(side)
}

test "a buyer is late, then in default, and only then can be given notice" {
  var contract = foundation_called()
  expect standing_on(edit contract, 114, :buyer) == :on_time
  expect standing_on(edit contract, 115, :buyer) == :in_grace
  expect act(edit contract, 124, :default_notice_by(:developer)) fails Refusal.no_default
  expect standing_on(edit contract, 125, :buyer) == :in_default
  contract.record(:default_notice_by(:developer))
  expect contract.record(:default_notice_by(:developer)) fails Refusal.already_under_notice
  expect standing_on(edit contract, 145, :buyer) == :under_notice(145)
  expect standing_on(edit contract, 146, :buyer) == :uncured(145)
}

test "a developer takes the same steps" {
  var contract = sample_contract()
  expect standing_on(edit contract, 100, :developer) == :on_time
  expect standing_on(edit contract, 101, :developer) == :in_grace
  expect act(edit contract, 160, :default_notice_by(:buyer)) fails Refusal.no_default
  expect standing_on(edit contract, 161, :developer) == :in_default
  contract.record(:default_notice_by(:buyer))
  expect standing_on(edit contract, 201, :developer) == :under_notice(201)
  expect standing_on(edit contract, 202, :developer) == :uncured(201)
}

test "a buyer cures by paying all that the notice demanded, even after its time" {
  var contract = buyer_under_notice()
  pay(edit contract, 130, 299.99)
  expect standing_on(edit contract, 150, :buyer) == :uncured(145)
  pay(edit contract, 150, 0.01)
  expect contract.standing(:buyer) == :on_time
}

test "a later debt needs its own notice" {
  var contract = buyer_under_notice()
  pay(edit contract, 250, 300)
  expect contract.standing(:buyer) == :in_default
}

test "a developer cures by a certificate, and later work needs its own notice" {
  var contract = developer_under_notice()
  act(edit contract, 400, :certificate("foundation"))
  expect contract.standing(:developer) == :in_default
}

test "a delay cures the developer only if it brings the work back within its grace" {
  var contract = developer_under_notice()
  act(edit contract, 170, :agreed_delay(Delay { milestone: "foundation", days: 9 }))
  expect contract.standing(:developer) == :under_notice(201)
  contract.record(:agreed_delay(Delay { milestone: "foundation", days: 1 }))
  expect contract.standing(:developer) == :in_grace
  expect standing_on(edit contract, 250, :developer) == :in_default
}

test "the time to cure stands still during a suspension" {
  var contract = sample_contract()
  act(edit contract, 120, :default_notice_by(:developer))
  act(edit contract, 180, :certificate("foundation"))
  expect standing_on(edit contract, 190, :buyer) == :under_notice(190)
}

test "a developer gives no notice during a suspension, or while in default" {
  var contract = sample_contract()
  expect act(edit contract, 131, :default_notice_by(:developer)) fails Refusal.suspended

  var terms = sample_terms()
  terms.suspend_after_days = 90
  contract = Contract.new(terms, 0)
  expect act(edit contract, 161, :default_notice_by(:developer)) fails Refusal.developer_in_default
}

test "a developer cancels after the time to cure, and retains the forfeit" {
  var contract = foundation_called()
  expect act(edit contract, 124, :cancellation_by(:developer)) fails Refusal.no_default
  expect act(edit contract, 125, :cancellation_by(:developer)) fails Refusal.no_notice
  contract.record(:default_notice_by(:developer))
  expect contract.settlement(:developer) == Settlement { refund: 0, retained: 100 }
  pay(edit contract, 130, 120)
  expect act(edit contract, 145, :cancellation_by(:developer)) fails Refusal.time_to_cure
  act(edit contract, 146, :cancellation_by(:developer))
  expect contract.ending == :canceled(146, :developer, Settlement { refund: 70, retained: 150 })
}

test "a buyer cancels after the time to cure, and gets everything back" {
  var contract = developer_under_notice()
  expect act(edit contract, 201, :cancellation_by(:buyer)) fails Refusal.time_to_cure
  act(edit contract, 202, :cancellation_by(:buyer))
  expect contract.ending == :canceled(202, :buyer, Settlement { refund: 100, retained: 0 })
}

test "when neither side has cured, only the buyer may cancel" {
  var terms = sample_terms()
  terms.suspend_after_days = each(30, 1000)
  var contract = Contract.new(terms, 0)
  act(edit contract, 11, :default_notice_by(:developer))
  act(edit contract, 161, :default_notice_by(:buyer))
  contract.advance_to(202)
  expect contract.standing(:buyer) == :uncured(31)
  expect contract.cancellation_refusal(:developer) is not none
  expect contract.cancellation_refusal(:buyer) is none
}

test "a canceled contract asks for nothing and accepts nothing but money" {
  var contract = buyer_under_notice()
  act(edit contract, 146, :cancellation_by(:developer))
  expect contract.due_now() == 0
  pay(edit contract, 146, 300)
  expect contract.record(:cancellation_by(each(Side.all))) fails Refusal.ended
  expect standing_on(edit contract, 1000, :developer) == :ended
  expect contract.today() == 146
}

test "a canceled contract has no arrears, and no installment that's overdue or coming" {
  var contract = buyer_under_notice()
  act(edit contract, 146, :cancellation_by(:developer))
  expect contract.arrears() == 0
  expect schedule.buyer_days_late(contract) == 0
  expect schedule.lines(contract).map(line => line.status)
    == [:paid, :canceled, :canceled, :canceled]
}

test "a buyer who has canceled isn't told to cure" {
  var contract = sample_contract()
  act(edit contract, 120, :default_notice_by(:developer))
  act(edit contract, 161, :default_notice_by(:buyer))
  act(edit contract, 202, :cancellation_by(:buyer))
  expect contract.standing(:buyer) == :ended
}

test "a payment that's recorded after a cancellation has its own day, and is all refunded" {
  var contract = buyer_under_notice()
  act(edit contract, 146, :cancellation_by(:developer))
  pay(edit contract, 400, 300)
  expect contract.ledger.entries.map(entry => Int(entry.on)) == [0, 400]

  // The forfeit is 150, but only 100 had been paid.
  settled = Settlement { refund: 300, retained: 100 }
  expect contract.ending == :canceled(146, :developer, settled)
  expect contract.settlement(:developer) == settled
  expect schedule.lines(contract).map(line => line.status)
    == [:paid, :canceled, :canceled, :canceled]
  expect contract.today() == 146 and contract.clock.suspensions.is_empty()
}
