// The command, on interest while the contract is in force.
import server/scenarios
import ./sales { example_with_interest, printed, refusal, unit_3c, unit_3a_with_top_up, with_tool }

test "interest is charged and credited, and the report sets them against each other"
    with scenarios {
  with_tool(() => {
    expect example_with_interest().run("2027-01-08") == printed("""
      Unit          Harbor Tower 12B
      Buyer         Ben Okafor
      Price         400,000.00
      Paid          155,000.50
      Due now       64,999.50
      As of         2027-01-08
      Behind        the buyer
      Buyer is      28 days late, under notice to cure by 2027-02-03
      Developer is  on time
      Suspended     the buyer's duties, from 2026-11-16 through 2026-11-25

      Milestone   Promised    Status
      foundation  2026-04-01  certified 2026-03-28, notice given 2026-03-30
      roof        2026-10-01  certified 2026-11-25, notice given 2026-11-27
      completion  2027-07-01  awaited

      Installment       Amount       Paid  Status
      deposit        40,000.00  40,000.00  paid
      first stage    80,000.00  80,000.00  paid
      second stage  100,000.00  35,000.50  overdue, was due 2026-12-11
      anniversary    20,000.00       0.00  due 2027-01-25
      balance       160,000.00       0.00  awaits the certificate

      Interest           Amount
      charged            598.35
      credited           542.46
      waived               0.00
      paid                 0.00
      owed by the buyer   55.89

      Receipt  Date           Amount  Interest  Payer
      R-101    2026-01-15  40,000.00      0.00  Ana Reyes
      R-188    2026-04-10  80,000.00      0.00  Ana Reyes
      R-342    2026-12-11  35,000.50      0.00  Ben Okafor

      Resold      From       To
      2026-06-02  Ana Reyes  Ben Okafor

      Action                           Open
      resale                           no: the buyer has overdue installments
      handover                         no: not all of the work is certified
      default notice by the buyer      no: the other side isn't in default
      cancellation by the buyer        no: the other side isn't in default
      default notice by the developer  no: the other side is already under notice
      cancellation by the developer    no: the other side still has time to cure

      If canceled           Refund   Retained  Compensation
      by the buyer      155,000.50       0.00        542.46
      by the developer  114,944.61  40,055.89          0.00

      """)
  })
}

test "credit goes on through a suspension, and may outgrow the charges" with scenarios {
  sale = unit_3c().with_interest(buyer: "10", developer: "30")
  events = `
    {"on": "2027-01-01", "action": {"payment": {"receipt": "R-1", "amount": 73000}}},
    {"on": "2027-02-02", "action": {"payment": {"receipt": "R-2", "amount": 36500}}},
    {"on": "2027-03-31", "action": {"agreed_delay": {"milestone": "roof", "days": 60}}}
    `
  with_tool(() => {
    expect sale.with_events(events).run("2027-04-05") == printed("""
      Unit          3C
      Buyer         Ana Reyes
      Price         365,000.00
      Paid          109,500.00
      Due now       36,500.00
      As of         2027-04-05
      Behind        the buyer
      Buyer is      53 days late, in default
      Developer is  on time
      Suspended     the buyer's duties, from 2027-03-22 through 2027-03-31

      Milestone   Promised    Status
      roof        2027-04-30  awaited
      completion  2027-05-10  awaited

      Installment      Amount       Paid  Status
      deposit       73,000.00  73,000.00  paid
      second        73,000.00  36,500.00  overdue, was due 2027-02-01
      balance      219,000.00       0.00  awaits the certificate

      Interest             Amount
      charged              540.00
      credited           2,700.00
      waived                 0.00
      paid                   0.00
      owed to the buyer  2,160.00

      Receipt  Date           Amount  Interest  Payer
      R-1      2027-01-01  73,000.00      0.00  Ana Reyes
      R-2      2027-02-02  36,500.00      0.00  Ana Reyes

      Action                           Open
      resale                           no: the buyer has overdue installments
      handover                         no: not all of the work is certified
      default notice by the buyer      no: the other side isn't in default
      cancellation by the buyer        no: the other side isn't in default
      default notice by the developer  yes
      cancellation by the developer    no: the other side hasn't been given notice of its default

      If canceled           Refund   Retained  Compensation
      by the buyer      109,500.00       0.00      2,700.00
      by the developer   75,160.00  34,340.00          0.00

      """)
  })
}

test "a buyer who has caught up can't resell while interest is owed" with scenarios {
  events = `
    {"on": "2027-01-11", "action": {"payment": {"receipt": "R-400", "amount": 64999.5}}},
    {"on": "2027-01-12", "action": {"resale_to": "Cy Tan"}}
    `
  with_tool(() => {
    expect example_with_interest().with_events(events).run("2027-01-12")
      == refusal(1, "event 12, on 2027-01-12, is refused: the buyer owes interest")
  })
}

test "a payment and a waiver clear the interest for a resale" with scenarios {
  events = `
    {"on": "2027-01-11",
      "action": {"payment": {"receipt": "R-400", "amount": 65055.39, "interest": 55.89}}},
    {"on": "2027-01-12", "action": "interest_waiver"},
    {"on": "2027-01-12", "action": {"resale_to": "Cy Tan"}}
    `
  with_tool(() => {
    expect example_with_interest().with_events(events).run("2027-01-12") == printed("""
      Unit          Harbor Tower 12B
      Buyer         Cy Tan
      Price         400,000.00
      Paid          220,055.89
      Due now       0.00
      As of         2027-01-12
      Behind        neither side
      Buyer is      on time
      Developer is  on time
      Suspended     the buyer's duties, from 2026-11-16 through 2026-11-25

      Milestone   Promised    Status
      foundation  2026-04-01  certified 2026-03-28, notice given 2026-03-30
      roof        2026-10-01  certified 2026-11-25, notice given 2026-11-27
      completion  2027-07-01  awaited

      Installment       Amount        Paid  Status
      deposit        40,000.00   40,000.00  paid
      first stage    80,000.00   80,000.00  paid
      second stage  100,000.00  100,000.00  paid
      anniversary    20,000.00        0.00  due 2027-01-25
      balance       160,000.00        0.00  awaits the certificate

      Interest           Amount
      charged            662.46
      credited           542.46
      waived              64.11
      paid                55.89
      owed by the buyer    0.00

      Receipt  Date           Amount  Interest  Payer
      R-101    2026-01-15  40,000.00      0.00  Ana Reyes
      R-188    2026-04-10  80,000.00      0.00  Ana Reyes
      R-342    2026-12-11  35,000.50      0.00  Ben Okafor
      R-400    2027-01-11  65,055.39     55.89  Ben Okafor

      Resold      From        To
      2026-06-02  Ana Reyes   Ben Okafor
      2027-01-12  Ben Okafor  Cy Tan

      Action                           Open
      resale                           yes
      handover                         no: not all of the work is certified
      default notice by the buyer      no: the other side isn't in default
      cancellation by the buyer        no: the other side isn't in default
      default notice by the developer  no: the other side isn't in default
      cancellation by the developer    no: the other side isn't in default

      If canceled           Refund   Retained  Compensation
      by the buyer      220,055.89       0.00        542.46
      by the developer  180,000.00  40,055.89          0.00

      """)
  })
}

test "a resale to the same buyer is refused for that, even if interest is owed" with scenarios {
  sale = unit_3a_with_top_up().with_interest(buyer: "36.5", developer: "7.3")
  events = `
    {"on": "2026-01-11", "action": {"payment": {"receipt": "R-1", "amount": 30000}}},
    {"on": "2026-01-12", "action": {"resale_to": " ANA"}}
    `
  with_tool(() => {
    expect sale.with_events(events).run("2026-01-12")
      == refusal(1, "event 2, on 2026-01-12, is refused: the contract is already that buyer's")
  })
}
