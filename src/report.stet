// Writes out a contract's position for the staff of a sales gallery.
import unicode
import ./contract { Contract, Ending, Settlement }
import ./events { Event, Refusal, Side }
import ./money { Money }
import ./schedule

type Row = List<Text>

// `history` is what the contract was replayed from, with any events that are dated after it.
pub fn report(contract: Contract, history: [Event]) -> Text {
  sections: List<Text> = if contract.ending is some(ending) {
    var rows = ending_rows(ending, contract.paid_since_end)
    if has_interest(contract) { rows.push(["Compensation", amount(contract.compensation())]) }
    [
      summary(contract, rows, history),
      interest(contract),
      payments(contract),
      returns(contract),
      resales(contract),
    ]
  } else {
    [
      summary(contract, position_rows(contract), history),
      milestones(contract),
      installments(contract),
      interest(contract),
      payments(contract),
      returns(contract),
      resales(contract),
      actions(contract),
      settlements(contract),
    ]
  }

  sections.filter(section => not section.is_empty()).join("\n")
}

fn summary(contract: Contract, more_rows: [Row], history: [Event]) -> Text {
  var rows: List<Row> = [
    ["Unit", contract.terms.unit],
    ["Buyer", contract.buyer],
    ["Price", amount(contract.terms.price)],
    ["Paid", amount(contract.ledger.total)],
  ]

  overpaid = contract.overpaid()
  if overpaid > 0 { rows.push(["Overpaid", amount(overpaid)]) }
  still_owed = contract.still_owed()
  if still_owed > 0 { rows.push(["Still owed", amount(still_owed)]) }
  rows.extend(more_rows)

  // One of these may have a mistyped date, and belong in the report.
  later = history.map(event => event.on).filter(day => day > contract.calendar_day)
  if later.max() is some(last) {
    rows.push(["Left out", "{later.size.with_noun("later event")}, through {last}"])
  }

  unicode.format_table(rows, [])
}

fn ending_rows(ending: Ending, paid_since: Money) -> List<Row> {
  var rows: List<Row> = match ending {
    :handed_over(day) => [["Handed over", "{day}"]]
    :canceled(day, by, settlement) => [
      ["Canceled", "{day}, by the {by.name}"],
      ["Refund", amount(settlement.refund)],
      ["Retained", amount(settlement.retained)],
    ]
  }

  if paid_since > 0 { rows.insert(1, ["Paid since", amount(paid_since)]) }
  rows
}

fn position_rows(contract: Contract) -> List<Row> {
  var rows: List<Row> = [
    ["Due now", amount(contract.due_now())],
    ["As of", "{contract.today()}"],
    ["Behind", who_is_behind(contract)],
    ["Buyer is", standing(contract, :buyer, schedule.buyer_days_late(contract))],
    ["Developer is", standing(contract, :developer, contract.building.days_late(contract.today()))],
  ]

  for span in contract.clock.suspensions {
    until = if span.last == contract.today() { "today" } else { "{span.last}" }
    rows.push(["Suspended", "the buyer's duties, from {span.first} through {until}"])
  }

  rows
}

fn who_is_behind(contract: Contract) -> Text {
  match (contract.standing(:buyer), contract.standing(:developer)) {
    (:on_time, :on_time) => "neither side"
    (:on_time, _) => "the developer"
    (_, :on_time) => "the buyer"
    else => "both sides"
  }
}

fn standing(contract: Contract, side: Side, days_late: Int) -> Text {
  late = "{days_late.with_noun("day")} late"
  match contract.standing(side) {
    :on_time => "on time"
    :in_grace => "{late}, within the grace period"
    :in_default => "{late}, in default"
    :under_notice(day) => "{late}, under notice to cure by {day}"
    :uncured(day) => "{late}, and didn't cure by {day}"
    :ended => "no longer bound"
  }
}

fn milestones(contract: Contract) -> Text {
  var rows = List<Row>()
  for name, stage in contract.building.stages {
    days_late = stage.days_late(contract.today())
    status = match stage.work {
      :awaited => if days_late > 0 { "{days_late.with_noun("day")} late" } else { "awaited" }
      :certified(day) => "certified {day}"
      :called(day, notice) => "certified {day}, notice given {notice}"
    }

    rows.push([name, "{stage.promised}", status])
  }

  section(["Milestone", "Promised", "Status"], rows)
}

fn installments(contract: Contract) -> Text {
  rows = schedule.lines(contract).map(line => installment_row(line))
  section(["Installment", "Amount", "Paid", "Status"], rows, [:left, :right, :right])
}

fn installment_row(line: schedule.Line) -> Row {
  status = match line.status {
    :paid => "paid"
    :awaiting_certificate => "awaits the certificate"
    :awaiting_notice => "awaits the payment notice"
    :upcoming(day) => "due {day}"
    :suspended(day) => "suspended, was due {day}"
    :due_today => "due today"
    :overdue(day) => "overdue, was due {day}"
    :canceled => "canceled"
    :still_owed => "still owed"
  }

  [line.name, amount(line.amount), amount(line.paid), status]
}

fn has_interest(contract: Contract) -> Bool { contract.terms.interest is not none }

fn interest(contract: Contract) -> Text {
  if not has_interest(contract) { return "" }
  totals = contract.interest()
  var rows: List<Row> = [
    ["charged", amount(totals.charged)],
    ["credited", amount(totals.credited)],
    ["waived", amount(totals.waived)],
    ["paid", amount(totals.paid)],
  ]

  if contract.ending is none {
    balance = totals.balance()
    rows.push([
      if balance < 0 { "owed to the buyer" } else { "owed by the buyer" },
      amount(balance.abs()),
    ])
  }

  section(["Interest", "Amount"], rows, [:left, :right])
}

fn payments(contract: Contract) -> Text {
  var rows = List<Row>()
  for entry in contract.ledger.entries {
    var row: Row = [entry.receipt, "{entry.on}", amount(entry.amount), entry.payer]
    if has_interest(contract) { row.insert(3, amount(entry.interest)) }
    rows.push(row)
  }

  if has_interest(contract) {
    section(["Receipt", "Date", "Amount", "Interest", "Payer"], rows, [
      :left,
      :left,
      :right,
      :right,
    ])
  } else {
    section(["Receipt", "Date", "Amount", "Payer"], rows, [:left, :left, :right])
  }
}

fn returns(contract: Contract) -> Text {
  var rows = List<Row>()
  for returned in contract.ledger.returns {
    rows.push([returned.receipt, "{returned.on}", amount(returned.amount)])
  }

  section(["Returned", "Date", "Amount"], rows, [:left, :left, :right])
}

fn resales(contract: Contract) -> Text {
  var rows = List<Row>()
  for resale in contract.resales { rows.push(["{resale.on}", resale.from, resale.to]) }
  section(["Resold", "From", "To"], rows)
}

fn actions(contract: Contract) -> Text {
  var rows = List<Row>()
  for name, _ in contract.building.stages {
    if contract.payment_notice_refusal(name) is none {
      rows.push(action_row("payment notice for {name}", none))
    }
  }

  rows.push(action_row("resale", contract.resale_refusal()))
  rows.push(action_row("handover", contract.handover_refusal()))
  for by in Side.all {
    rows.push(action_row("default notice by the {by.name}", contract.default_notice_refusal(by)))
    rows.push(action_row("cancellation by the {by.name}", contract.cancellation_refusal(by)))
  }

  section(["Action", "Open"], rows)
}

fn action_row(action: Str, refusal: Refusal?) -> Row {
  [action, if refusal is some(reason) { "no: {reason.message}" } else { "yes" }]
}

fn settlements(contract: Contract) -> Text {
  var rows = List<Row>()
  for by in Side.all {
    Settlement { refund, retained, compensation } = contract.settlement(by)
    var row: Row = ["by the {by.name}", amount(refund), amount(retained)]
    if has_interest(contract) { row.push(amount(compensation)) }
    rows.push(row)
  }

  var heading: Row = ["If canceled", "Refund", "Retained"]
  if has_interest(contract) { heading.push("Compensation") }
  section(heading, rows, [:left, :right, :right, :right])
}

// Returns a table, or nothing if it has no rows.
fn section(take heading: Row, rows: [Row], alignments: [unicode.Align] = []) -> Text {
  if rows.is_empty() { return "" }
  var lines: List<Row> = [heading]
  lines.extend(rows)
  unicode.format_table(lines, alignments)
}

fn amount(money: Money) -> Text { money.text().with_commas() }
