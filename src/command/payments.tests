// The command, on payments that it refuses.
import server/scenarios
import ./sales { example, example_with_interest, paid_too_late, refusal, with_tool }

test "a payment can't be less than its part for interest" with scenarios {
  events = `
    {"on": "2027-01-08",
      "action": {"payment": {"receipt": "R-400", "amount": 50, "interest": 50.01}}}
    `
  with_tool(() => {
    expect example_with_interest().with_events(events).run("2027-01-08")
      == refusal(1, "event 11, on 2027-01-08, is refused: the interest is more than the payment")
  })
}

test "a receipt that's entered again in Turkish capitals, or pasted, is refused" with scenarios {
  (first, second) = each(("Yapı-7", "YAPI-7"), ("R-7", "R\u{2013}7"), ("R-7", "R-\u{200b}7"))
  events = """
    \{"on": "2027-01-05", "action": \{"payment": \{"receipt": "{first}", "amount": 35000}}},
    \{"on": "2027-01-05", "action": \{"payment": \{"receipt": "{second}", "amount": 35000}}}
    """
  with_tool(() => {
    expect example().with_events(events).run("2027-01-08") == refusal(
      1,
      "event 12, on 2027-01-05, is refused: a payment with that receipt is already recorded",
    )
  })
}

test "a repeated receipt or another event is still refused after an ending" with scenarios {
  again = `{"on": "2026-02-02", "action": {"payment": {"receipt": "r-2", "amount": 140}}}`
  certificate = `{"on": "2026-03-01", "action": {"certificate": "roof"}}`
  with_tool(() => {
    expect paid_too_late().with_events(again).run("2026-02-02") == refusal(
      1,
      "event 6, on 2026-02-02, is refused: a payment with that receipt is already recorded",
    )
    expect paid_too_late().with_events(certificate).run("2026-03-01")
      == refusal(1, "event 6, on 2026-03-01, is refused: the contract has ended")
  })
}
