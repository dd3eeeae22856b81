// The one way in which the command's tests make a sale and run it. Start from `example()`,
// `unit_3a()` or `unit_3c()`, add what the test needs, and call `run`.
//
// Terms and events are written as JSON, as staff would type them, so that reading it is tested too.
import json { Json, RawJson }
import server/scenarios { CommandResult, run_command }
import ../main

const example_file: [u8] = embed "../../examples/12b.json"

// Runs a scene on a simulated machine, which has the real command and the example's file.
pub fn with_tool(scene: fn()) {
  scenarios.run(main.main, autostart: false, files: [("12b.json", example_file)], scene)
}

pub data SaleFile { terms: Map<Text, RawJson>, history: List<RawJson> = [] }

SaleFile is Json

// Harbor Tower 12B, whose history ends with the developer's notice of default on 2027-01-04.
pub fn example() -> SaleFile { json.decode_strict<SaleFile>(example_file) }

// A sale for 1,000, with short periods and no history.
pub fn unit_3a() -> SaleFile {
  json.decode_strict<SaleFile>(`
    {"terms": {
      "unit": "3A", "buyer": "Ana", "signed": "2026-01-01", "price": 1000,
      "milestones": [
        {"name": "roof", "promised": "2026-03-01"},
        {"name": "completion", "promised": "2026-06-01"}
      ],
      "installments": [
        {"name": "deposit", "amount": 200, "due": {"on": "2026-01-01"}},
        {"name": "balance", "amount": 800, "due": {"milestone": "roof"}}
      ],
      "days_to_pay": 10, "suspend_after_days": 20,
      "buyer_default": {"grace_days": 5, "cure_days": 10},
      "developer_default": {"grace_days": 30, "cure_days": 10},
      "forfeit_percent": 10, "resale_percent": 30
    }}
    `)
}

// A sale for 365,000 times `scale`, so that a day's interest is a round sum. It has no history.
pub fn unit_3c(scale: Int = 1) -> SaleFile {
  json.decode_strict<SaleFile>("""
    \{"terms": \{
      "unit": "3C", "buyer": "Ana Reyes", "signed": "2027-01-01", "price": {365_000 * scale},
      "milestones": [
        \{"name": "roof", "promised": "2027-03-01"},
        \{"name": "completion", "promised": "2027-03-11"}
      ],
      "installments": [
        \{"name": "deposit", "amount": {73_000 * scale}, "due": \{"on": "2027-01-01"}},
        \{"name": "second", "amount": {73_000 * scale}, "due": \{"on": "2027-02-01"}},
        \{"name": "balance", "amount": {219_000 * scale}, "due": \{"milestone": "completion"}}
      ],
      "days_to_pay": 10, "suspend_after_days": 20,
      "buyer_default": \{"grace_days": 10, "cure_days": 15},
      "developer_default": \{"grace_days": 30, "cure_days": 15},
      "forfeit_percent": 10, "resale_percent": 30
    }}
    """)
}

// Sets one of the terms to a JSON value.
pub fn SaleFile.with_term(take self, name: Str, value: Str) -> SaleFile {
  @terms[name] = json.decode_strict<RawJson>(value)
  self
}

// Sets each side's yearly rate of interest.
pub fn SaleFile.with_interest(take self, buyer: Str, developer: Str) -> SaleFile {
  @with_term("interest", "\{\"buyer_percent\": {buyer}, \"developer_percent\": {developer}}")
}

// Adds events to the end of the history. They're separated by commas.
pub fn SaleFile.with_events(take self, events: Str) -> SaleFile {
  @history.append(json.decode_strict<List<RawJson>>("[{events}]"))
  self
}

pub fn SaleFile.without_events_on(take self, day: Str) -> SaleFile {
  kept = @history.filter(event => json.parse(event.text()).at("on").text() != day)
  expect kept.size < @history.size
  SaleFile { terms: @terms, history: kept }
}

pub fn SaleFile.without_history(take self) -> SaleFile { SaleFile { terms: @terms } }

// Gives the sale to the command, and asks for the report on this day.
pub fn SaleFile.run(self, day: Str) -> CommandResult {
  run_command("--on {day}", input: json.encode(self))
}

pub fn printed(stdout: Str) -> CommandResult { CommandResult { exit_code: 0, stdout } }

pub fn refusal(exit_code: u8, message: Str) -> CommandResult {
  CommandResult { exit_code, stderr: "offplan: {message}\n" }
}

// Sales that the tests of several subjects go on from.

// Unit 3A for 100,000, with a second dated installment.
pub fn unit_3a_with_top_up() -> SaleFile {
  installments = `
    [
      {"name": "deposit", "amount": 20000, "due": {"on": "2026-01-01"}},
      {"name": "top-up", "amount": 10000, "due": {"on": "2026-03-10"}},
      {"name": "balance", "amount": 70000, "due": {"milestone": "roof"}}
    ]
    `
  unit_3a().with_term("price", "100000").with_term("installments", installments)
}

pub fn example_with_interest() -> SaleFile { example().with_interest(buyer: "12", developer: "3") }

// The developer retains 60 of a forfeit of 100, and the first late payment would have been a cure.
pub fn paid_too_late() -> SaleFile {
  unit_3a().with_events(`
    {"on": "2026-01-01", "action": {"payment": {"receipt": "R-1", "amount": 60}}},
    {"on": "2026-01-07", "action": {"default_notice_by": "developer"}},
    {"on": "2026-01-18", "action": {"cancellation_by": "developer"}},
    {"on": "2026-01-18", "action": {"payment": {"receipt": "R-2", "amount": 140}}},
    {"on": "2026-02-01", "action": {"payment": {"receipt": "R-3", "amount": 25.25}}}
    `)
}

// One payment covers the whole price.
pub fn handed_over() -> SaleFile {
  unit_3a().with_events(`
    {"on": "2026-01-01", "action": {"payment": {"receipt": "R-1", "amount": 1000}}},
    {"on": "2026-01-02", "action": {"certificate": "roof"}},
    {"on": "2026-01-02", "action": {"certificate": "completion"}},
    {"on": "2026-01-02", "action": "handover"}
    `)
}
