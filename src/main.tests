// These tests run the real main on a simulated machine, and check how it reads its input. Those of
// each other subject are in command/.
import json
import server/scenarios { run_command }
import ./command/sales {
  example, example_with_interest, refusal, unit_3a, unit_3a_with_top_up, unit_3c, with_tool,
}

test "the example, on several days" with scenarios {
  with_tool(() => {
    result = run_command("12b.json --on 2027-01-08")
    expect result.exit_code == 0 and result.stderr == ""
    expect result.stdout.contains("Due now       64,999.50\n")
    expect result.stdout.contains("28 days late, under notice to cure by 2027-02-03\n")
    expect result.stdout.contains("20,000.00       0.00  due 2027-01-25\n")
    expect run_command("12b.json --on 2026-11-20").stdout.contains("from 2026-11-16 through today")
    expect run_command("12b.json --on 2026-01-01").stdout.contains("isn't signed yet")
  })
}

test "a cancellation and a handover are read" with scenarios {
  with_tool(() => {
    cancel = `{"on": "2027-02-04", "action": {"cancellation_by": "developer"}}`
    handover = `{"on": "2027-02-04", "action": "handover"}`
    expect example()
      .with_events(cancel)
      .run("2027-03-01").stdout
      .contains("Refund    115,000.50\nRetained  40,000.00\n")
    expect example().with_events(handover).run("2027-03-01")
      == refusal(1, "event 11, on 2027-02-04, is refused: not all of the work is certified")
  })
}

test "input that can't be used is refused, with the reason" with scenarios {
  too_fine = `{"on": "2027-01-05", "action": {"payment": {"receipt": "R", "amount": 35000.505}}}`
  negative = `{"on": "2027-01-05", "action": {"payment": {"receipt": "R", "amount": -1}}}`
  misspelled = "\{\n\"terms\": {json.encode(unit_3a().terms)},\n\"histroy\": []\n}"
  with_tool(() => {
    expect example().with_term("price", "400001").run("2027-01-08")
      == refusal(1, "the terms are refused: the installments don't add up to the price")
    expect example().with_events(too_fine).run("2027-01-08") == refusal(
      2,
      `"history[10].action.payment.amount": must have at most 2 digits after the point`,
    )
    expect example().with_events(negative).run("2027-01-08")
      == refusal(2, `"history[10].action.payment.amount": must be more than 0`)
    expect run_command("--on 2027-01-08", input: misspelled)
      == refusal(2, "line 3: histroy isn't allowed here. Did you mean history?")
    expect run_command("x --on 2027-01-08") == refusal(2, "\"x\": no such file or folder")
    expect run_command("12b.json").exit_code == 2
    expect run_command("12b.json --on 2027-02-30").exit_code == 2
  })
}

test "interest that can't be used is refused, with the reason" with scenarios {
  negative =
    `{"on": "2027-01-08", "action": {"payment": {"receipt": "R", "amount": 5, "interest": -1}}}`
  with_tool(() => {
    expect example_with_interest().with_events(negative).run("2027-01-08")
      == refusal(2, `"history[10].action.payment.interest": must be at least 0`)
    expect unit_3c().with_interest(buyer: "100.01", developer: "0").run("2027-01-08")
      == refusal(2, `"terms.interest.buyer_percent": must be 0 to 100`)
    expect unit_3c().with_term("interest", `{"buyer_percent": 10}`).run("2027-01-08").exit_code == 2
    expect unit_3c(scale: 100_000_000).with_interest(buyer: "100", developer: "0").run("2027-01-08")
      == refusal(
        1,
        "the terms are refused: the price and its interest could come to more than can be counted",
      )
  })
}

test "a price that's a cent more than its installments is refused" with scenarios {
  sale = unit_3a_with_top_up().with_term("price", "100000.01")
  events = `
    {"on": "2026-01-01", "action": {"payment": {"receipt": "R-1", "amount": 20000}}}
    `
  with_tool(() => {
    expect sale.with_events(events).run("2026-02-01")
      == refusal(1, "the terms are refused: the installments don't add up to the price")
  })
}

test "half a cent isn't an amount" with scenarios {
  events = `
    {"on": "2026-01-01", "action": {"payment": {"receipt": "R-1", "amount": 20000.005}}}
    `
  with_tool(() => {
    expect unit_3a_with_top_up().with_events(events).run("2026-02-01") == refusal(
      2,
      `"history[0].action.payment.amount": must have at most 2 digits after the point`,
    )
  })
}
