// The command, on events that are dated after the report.
import server/scenarios
import ../calendar { Day }
import ./sales { example, handed_over, paid_too_late, printed, unit_3a, with_tool }

test "a cure with a mistyped year is said to be left out" with scenarios {
  cure = `{"on": "2072-01-08", "action": {"payment": {"receipt": "R-400", "amount": 64999.5}}}`
  with_tool(() => {
    expect example().with_events(cure).run("2027-02-04") == printed("""
      Unit          Harbor Tower 12B
      Buyer         Ben Okafor
      Price         400,000.00
      Paid          155,000.50
      Due now       84,999.50
      As of         2027-02-04
      Behind        the buyer
      Buyer is      55 days late, and didn't cure by 2027-02-03
      Developer is  on time
      Suspended     the buyer's duties, from 2026-11-16 through 2026-11-25
      Left out      1 later event, through 2072-01-08

      Milestone   Promised    Status
      foundation  2026-04-01  certified 2026-03-28, notice given 2026-03-30
      roof        2026-10-01  certified 2026-11-25, notice given 2026-11-27
      completion  2027-07-01  awaited

      Installment       Amount       Paid  Status
      deposit        40,000.00  40,000.00  paid
      first stage    80,000.00  80,000.00  paid
      second stage  100,000.00  35,000.50  overdue, was due 2026-12-11
      anniversary    20,000.00       0.00  overdue, was due 2027-01-25
      balance       160,000.00       0.00  awaits the certificate

      Receipt  Date           Amount  Payer
      R-101    2026-01-15  40,000.00  Ana Reyes
      R-188    2026-04-10  80,000.00  Ana Reyes
      R-342    2026-12-11  35,000.50  Ben Okafor

      Resold      From       To
      2026-06-02  Ana Reyes  Ben Okafor

      Action                           Open
      resale                           no: the buyer has overdue installments
      handover                         no: not all of the work is certified
      default notice by the buyer      no: the other side isn't in default
      cancellation by the buyer        no: the other side isn't in default
      default notice by the developer  no: the other side is already under notice
      cancellation by the developer    yes

      If canceled           Refund   Retained
      by the buyer      155,000.50       0.00
      by the developer  115,000.50  40,000.00

      """)
  })
}

// Some of these would be refused, if they were judged.
const later_actions = [
  `{"payment": {"receipt": "R-1", "amount": 5}}`,
  `{"returned_payment": "R-1"}`,
  `{"certificate": "pool"}`,
  `{"payment_notice": "roof"}`,
  `{"agreed_delay": {"milestone": "roof", "days": 5}}`,
  `{"default_notice_by": "buyer"}`,
  `{"cancellation_by": "developer"}`,
  `{"resale_to": "Ben"}`,
  `"handover"`,
  `"interest_waiver"`,
]

type DaysLater = Int where 1 <= it <= 2_912_411  // From 2026-02-01 to the end of the calendar.

data LaterEvent { days_later: DaysLater, action: u8, is_listed_first: Bool }

test "later events of any kind, in any order, add one row to the report and change nothing else" (
  later: List<LaterEvent>,
) with scenarios {
  payment = `{"on": "2026-02-01", "action": {"payment": {"receipt": "R-1", "amount": 60}}}`
  day = Day.read("2026-02-01") else panic("that's a date")
  with_tool(() => {
    for sale in [unit_3a().with_events(payment), paid_too_late(), handed_over()] {
      plain = sale.run("{day}").stdout
      expect not plain.contains("Left out")
      most = later.map(event => event.days_later).max() else continue

      var events = sale.history.map(event => event.json()).join(", ")
      for event in later {
        action = later_actions[Int(event.action) % later_actions.size]
        text = "\{\"on\": \"{day.plus(event.days_later)}\", \"action\": {action}}"
        events = if event.is_listed_first { "{text}, {events}" } else { "{events}, {text}" }
      }

      (summary, some(rest)) = plain.cut_text("\n\n") else panic("a report has several tables")
      label = "Left out".pad_end(summary.find_bytes("3A") else panic("it names the unit"))
      count = if later.size == 1 { "1 later event" } else { "{later.size} later events" }
      expect sale.without_history().with_events(events).run("{day}")
        == printed("{summary}\n{label}{count}, through {day.plus(most)}\n\n{rest}")
    }
  })
}
