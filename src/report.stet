// Writes out a contract's position for the staff of a sales gallery.
import unicode
import ./building { Stage }
import ./calendar { Day }
import ./contract { Contract, Ending }
import ./events { Refusal, Side }
import ./money { Money }
import ./sale { LeftOut }
import ./schedule

type Row = List<Text>

data Column { heading: Text, cells: List<Text>, align: unicode.Align }

pub fn report(contract: Contract, left_out: LeftOut? = none) -> Text {
  is_open = contract.ending is none
  has_interest = contract.terms.interest is not none

  var sections: List<Text> = [summary(contract, has_interest, left_out)]
  if is_open {
    sections.append([milestones(contract), installments(contract)])
  }

  if has_interest { sections.push(interest(contract)) }
  sections.append([payments(contract, has_interest), returns(contract), resales(contract)])
  if is_open {
    sections.append([actions(contract), settlements(contract, has_interest)])
  }

  sections.filter(section => not section.is_empty()).join("\n")
}

fn summary(contract: Contract, has_interest: Bool, left_out: LeftOut?) -> Text {
  var rows: List<Row> = [
    ["Unit", contract.terms.unit],
    ["Buyer", contract.buyer],
    ["Price", amount(contract.terms.price)],
    ["Paid", amount(contract.ledger.total)],
  ]

  overpaid = contract.overpaid()
  if overpaid > 0 { rows.push(["Overpaid", amount(overpaid)]) }
  still_owed = contract.still_owed()
  if still_owed > 0 { rows.push(["Still owed", amount(still_owed)]) }
  rows.append(match contract.ending {
    none => position_rows(contract)
    some(ending) => ending_rows(contract, ending, has_interest)
  })

  if left_out is some(later) {
    rows.push(["Left out", "{later.count.with_noun("later event")}, through {later.last}"])
  }

  unicode.format_table(rows, [])
}

fn ending_rows(contract: Contract, ending: Ending, has_interest: Bool) -> List<Row> {
  var rows = List<Row>()
  match ending {
    :handed_over(day) => rows.push(["Handed over", "{day}"])
    :canceled(day, by, _) => rows.push(["Canceled", "{day}, by the {by.name}"])
  }

  if contract.paid_since_end > 0 { rows.push(["Paid since", amount(contract.paid_since_end)]) }
  if ending is :canceled(_, _, settlement) {
    rows.push(["Refund", amount(settlement.refund)])
    rows.push(["Retained", amount(settlement.retained)])
  }

  if has_interest { rows.push(["Compensation", amount(contract.compensation())]) }
  rows
}

fn position_rows(contract: Contract) -> List<Row> {
  var rows: List<Row> = [
    ["Due now", amount(contract.due_now())],
    ["As of", "{contract.today()}"],
    ["Behind", who_is_behind(contract)],
    ["Buyer is", standing(contract, :buyer, schedule.buyer_days_late(contract))],
    ["Developer is", standing(contract, :developer, contract.building.days_late(contract.today()))],
  ]

  for span in contract.clock.suspensions {
    until = if span.last == contract.today() { "today" } else { "{span.last}" }
    rows.push(["Suspended", "the buyer's duties, from {span.first} through {until}"])
  }

  rows
}

fn who_is_behind(contract: Contract) -> Text {
  match (contract.standing(:buyer), contract.standing(:developer)) {
    (:on_time, :on_time) => "neither side"
    (:on_time, _) => "the developer"
    (_, :on_time) => "the buyer"
    else => "both sides"
  }
}

fn standing(contract: Contract, side: Side, days_late: Int) -> Text {
  late = "{days_late.with_noun("day")} late"
  match contract.standing(side) {
    :on_time => "on time"
    :in_grace => "{late}, within the grace period"
    :in_default => "{late}, in default"
    :under_notice(day) => "{late}, under notice to cure by {day}"
    :uncured(day) => "{late}, and didn't cure by {day}"
    :ended => "no longer bound"
  }
}

fn milestones(contract: Contract) -> Text {
  stages = contract.building.stages
  section([
    column("Milestone", stages.keys()),
    column("Promised", stages.map((_, stage) => "{stage.promised}")),
    column("Status", stages.map((_, stage) => work_status(stage, contract.today()))),
  ])
}

fn work_status(stage: Stage, today: Day) -> Text {
  days_late = stage.days_late(today)
  match stage.work {
    :awaited => if days_late > 0 { "{days_late.with_noun("day")} late" } else { "awaited" }
    :certified(day) => "certified {day}"
    :called(day, notice) => "certified {day}, notice given {notice}"
  }
}

fn installments(contract: Contract) -> Text {
  lines = schedule.lines(contract)
  section([
    column("Installment", lines.map(line => line.name)),
    amounts("Amount", lines.map(line => line.amount)),
    amounts("Paid", lines.map(line => line.paid)),
    column("Status", lines.map(line => installment_status(line.status))),
  ])
}

fn installment_status(status: schedule.Status) -> Text {
  match status {
    :paid => "paid"
    :awaiting_certificate => "awaits the certificate"
    :awaiting_notice => "awaits the payment notice"
    :upcoming(day) => "due {day}"
    :suspended(day) => "suspended, was due {day}"
    :due_today => "due today"
    :overdue(day) => "overdue, was due {day}"
    :canceled => "canceled"
    :still_owed => "still owed"
  }
}

fn interest(contract: Contract) -> Text {
  totals = contract.interest()
  var rows: List<(Text, Money)> = [
    ("charged", totals.charged),
    ("credited", totals.credited),
    ("waived", totals.waived),
    ("paid", totals.paid),
  ]

  if contract.ending is none {
    balance = totals.balance()
    rows.push((if balance < 0 { "owed to the buyer" } else { "owed by the buyer" }, balance.abs()))
  }

  section([column("Interest", rows.map(row => row.0)), amounts("Amount", rows.map(row => row.1))])
}

fn payments(contract: Contract, has_interest: Bool) -> Text {
  entries = contract.ledger.entries
  var columns: List<Column> = [
    column("Receipt", entries.map(entry => entry.receipt)),
    column("Date", entries.map(entry => "{entry.on}")),
    amounts("Amount", entries.map(entry => entry.amount)),
  ]

  if has_interest {
    columns.push(amounts("Interest", entries.map(entry => entry.interest)))
  }

  columns.push(column("Payer", entries.map(entry => entry.payer)))
  section(columns)
}

fn returns(contract: Contract) -> Text {
  listed = contract.ledger.returns
  section([
    column("Returned", listed.map(returned => returned.receipt)),
    column("Date", listed.map(returned => "{returned.on}")),
    amounts("Amount", listed.map(returned => returned.amount)),
  ])
}

fn resales(contract: Contract) -> Text {
  section([
    column("Resold", contract.resales.map(resale => "{resale.on}")),
    column("From", contract.resales.map(resale => resale.from)),
    column("To", contract.resales.map(resale => resale.to)),
  ])
}

fn actions(contract: Contract) -> Text {
  var rows = List<(Text, Refusal?)>()
  for name, _ in contract.building.stages {
    if contract.payment_notice_refusal(name) is none {
      rows.push(("payment notice for {name}", none))
    }
  }

  rows.push(("resale", contract.resale_refusal()))
  rows.push(("handover", contract.handover_refusal()))
  for by in Side.all {
    rows.push(("default notice by the {by.name}", contract.default_notice_refusal(by)))
    rows.push(("cancellation by the {by.name}", contract.cancellation_refusal(by)))
  }

  section([
    column("Action", rows.map(row => row.0)),
    column("Open", rows.map(row => answer(row.1))),
  ])
}

fn answer(refusal: Refusal?) -> Text {
  if refusal is some(reason) { "no: {reason.message}" } else { "yes" }
}

fn settlements(contract: Contract, has_interest: Bool) -> Text {
  projected = Side.all.map(by => contract.settlement(by))
  var columns: List<Column> = [
    column("If canceled", Side.all.map(by => "by the {by.name}")),
    amounts("Refund", projected.map(each => each.refund)),
    amounts("Retained", projected.map(each => each.retained)),
  ]

  if has_interest {
    columns.push(amounts("Compensation", projected.map(each => each.compensation)))
  }

  section(columns)
}

fn column(heading: Str, take cells: List<Text>) -> Column {
  Column { heading, cells, align: :left }
}

fn amounts(heading: Str, cells: [Money]) -> Column {
  Column { heading, cells: cells.map(money => amount(money)), align: :right }
}

// Returns a table, or nothing if it has no rows.
fn section(take columns: List<Column>) -> Text {
  count = columns[0].cells.size
  if count == 0 { return "" }
  var rows: List<Row> = [columns.map(each => each.heading)]
  for at in 0..count {
    rows.push(List.filled_by(columns.size, place => replace(edit columns[place].cells[at], "")))
  }

  unicode.format_table(rows, columns.map(each => each.align))
}

fn amount(money: Money) -> Text { money.text().with_commas() }
