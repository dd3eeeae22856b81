import ./calendar { Span }
import ./events { Payment }
import ./samples { sample_terms }
import ./terms { Flaw }

fn sale_with(history: List<Event>) -> Sale { Sale { terms: sample_terms(), history } }

test "events are replayed by date, up to the day that's asked for" {
  sale = sale_with([
    Event { on: 100, action: :payment_notice("foundation") },
    Event { on: 120, action: :payment(Payment { receipt: "R1", amount: 250 }) },
    Event { on: -10, action: :certificate("foundation") },
  ])
  expect sale.replay(-20).due_now() == 0
  expect sale.replay(119).due_now() == 400
  expect sale.replay(120).due_now() == 150
}

test "time passes from the signing, even before the first event" {
  late = Event { on: 140, action: :certificate("foundation") }
  expect sale_with([]).replay(135).clock.suspensions == [Span { first: 131, last: 135 }]
  expect sale_with([late]).replay(150).clock.suspensions == [Span { first: 131, last: 140 }]
}

test "one day's events keep their order, and a refusal says which one it was" {
  sale = sale_with([
    Event { on: 95, action: :certificate("roof") },
    Event { on: 90, action: :payment_notice("foundation") },
    Event { on: 90, action: :certificate("foundation") },
  ])
  expect sale.replay(100) fails RefusedEvent { number: 2, on: 90, refusal: :not_certified }
  expect sale.replay(89).due_now() == 100
}

test "flawed terms aren't replayed" {
  var sale = sale_with([])
  sale.terms.price = 1
  expect sale.replay(0) fails Flaw.wrong_total
}
