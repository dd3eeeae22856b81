// These tests run the real main on a simulated machine.
import server/scenarios { CommandResult, run_command }

const example: [u8] = embed "../examples/12b.json"

fn with_tool(scene: fn()) {
  scenarios.run(main, autostart: false, files: [("12b.json", example.utf8_lossy())], scene)
}

// Runs the example with one piece of its text replaced.
fn run_changed(from: Str, to: Str, day: Str = "2027-01-08") -> CommandResult {
  run_command("--on {day}", input: example.utf8_lossy().replace(from, to))
}

// Returns the example's last event, followed by these.
fn run_with_more(events: Str, day: Str) -> CommandResult {
  run_changed(`"developer"}}`, `"developer"}}, ` + events, day)
}

fn refusal(exit_code: u8, message: Str) -> CommandResult {
  CommandResult { exit_code, stderr: "offplan: {message}\n" }
}

test "the example, on several days" with scenarios {
  with_tool(() => {
    result = run_command("12b.json --on 2027-01-08")
    expect result.exit_code == 0 and result.stderr == ""
    expect result.stdout.contains("Due now       64,999.50\n")
    expect result.stdout.contains("28 days late, under notice to cure by 2027-02-03\n")
    expect result.stdout.contains("20,000.00       0.00  due 2027-01-25\n")
    expect run_command("12b.json --on 2026-11-20").stdout.contains("from 2026-11-16 through today")
    expect run_command("12b.json --on 2026-01-01").stdout.contains("isn't signed yet")
  })
}

test "a cancellation and a handover are read" with scenarios {
  with_tool(() => {
    cancel = `{"on": "2027-02-04", "action": {"cancellation_by": "developer"}}`
    expect run_with_more(cancel, "2027-03-01").stdout
      .contains("Refund    115,000.50\nRetained  40,000.00\n")
    expect run_with_more(`{"on": "2027-02-04", "action": "handover"}`, "2027-03-01")
      == refusal(1, "event 11, on 2027-02-04, is refused: not all of the work is certified")
  })
}

test "a deadline may be after the calendar's end" with scenarios {
  with_tool(() => {
    expect run_changed(`"days": 30`, `"days": 3652424`, "9999-12-31").stdout
      .contains("completion  a day after 9999-12-31  awaited\n")
  })
}

test "input that can't be used is refused, with the reason" with scenarios {
  with_tool(() => {
    expect run_changed("400000", "400001")
      == refusal(1, "the terms are refused: the installments don't add up to the price")
    expect run_changed("35000.50", "35000.505") == refusal(
      2,
      `"history[8].action.payment.amount": must have at most 2 digits after the point`,
    )
    expect run_changed("35000.50", "-1")
      == refusal(2, `"history[8].action.payment.amount": must be more than 0`)
    expect run_changed("history", "histroy")
      == refusal(2, "line 26: histroy isn't allowed here. Did you mean history?")
    expect run_command("x --on 2027-01-08") == refusal(2, "\"x\": no such file or folder")
    expect run_command("12b.json").exit_code == 2
    expect run_command("12b.json --on 2027-02-30").exit_code == 2
  })
}
