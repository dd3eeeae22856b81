// The command, on agreed delays.
import server/scenarios
import ./sales { example, refusal, unit_3a, with_tool }

test "a delay that's entered again is refused, even with another between them" with scenarios {
  events = `
    {"on": "2026-08-20", "action": {"agreed_delay": {"milestone": "completion", "days": 5}}},
    {"on": "2026-08-20", "action": {"agreed_delay": {"milestone": "roof", "days": 30}}}
    `
  with_tool(() => {
    expect example().with_events(events).run("2027-01-08")
      == refusal(1, "event 12, on 2026-08-20, is refused: that delay is already recorded")
  })
}

test "delays that differ in their date, milestone or days all count" with scenarios {
  events = `
    {"on": "2026-01-01", "action": {"payment": {"receipt": "R-1", "amount": 200}}},
    {"on": "2026-02-01", "action": {"agreed_delay": {"milestone": "roof", "days": 10}}},
    {"on": "2026-02-01", "action": {"agreed_delay": {"milestone": "roof", "days": 5}}},
    {"on": "2026-02-01", "action": {"agreed_delay": {"milestone": "completion", "days": 10}}},
    {"on": "2026-02-02", "action": {"agreed_delay": {"milestone": "roof", "days": 10}}}
    `
  with_tool(() => {
    result = unit_3a().with_events(events).run("2026-02-10")
    expect result.exit_code == 0
    expect result.stdout.contains(
      "roof        2026-03-26  awaited\ncompletion  2026-07-06  awaited\n"
    )
  })
}

test "a deadline may be after the calendar's end" with scenarios {
  delay = `{"on": "2026-08-20", "action": {"agreed_delay": {"milestone": "roof", "days": 3652424}}}`
  sale = example().without_events_on("2026-08-20").with_events(delay)
  with_tool(() => {
    expect sale.run("9999-12-31").stdout.contains("completion  a day after 9999-12-31  awaited\n")
  })
}
