// These tests run the real main on a simulated machine.
import json
import server/scenarios { run_command }
import ./calendar { Day }
import ./command/sales {
  SaleFile, example, example_with_interest, handed_over, paid_too_late, printed, refusal, unit_3a,
  unit_3c, with_tool,
}

test "the example, on several days" with scenarios {
  with_tool(() => {
    result = run_command("12b.json --on 2027-01-08")
    expect result.exit_code == 0 and result.stderr == ""
    expect result.stdout.contains("Due now       64,999.50\n")
    expect result.stdout.contains("28 days late, under notice to cure by 2027-02-03\n")
    expect result.stdout.contains("20,000.00       0.00  due 2027-01-25\n")
    expect run_command("12b.json --on 2026-11-20").stdout.contains("from 2026-11-16 through today")
    expect run_command("12b.json --on 2026-01-01").stdout.contains("isn't signed yet")
  })
}

test "a cancellation and a handover are read" with scenarios {
  with_tool(() => {
    cancel = `{"on": "2027-02-04", "action": {"cancellation_by": "developer"}}`
    handover = `{"on": "2027-02-04", "action": "handover"}`
    expect example()
      .with_events(cancel)
      .run("2027-03-01").stdout
      .contains("Refund    115,000.50\nRetained  40,000.00\n")
    expect example().with_events(handover).run("2027-03-01")
      == refusal(1, "event 11, on 2027-02-04, is refused: not all of the work is certified")
  })
}

test "a transfer that arrives after a cancellation is refunded" with scenarios {
  events = `
    {"on": "2027-02-04", "action": {"cancellation_by": "developer"}},
    {"on": "2027-02-05", "action": {"payment": {"receipt": "R-400", "amount": 64999.50}}}
    `
  with_tool(() => {
    expect example().with_events(events).run("2027-02-10") == printed("""
      Unit        Harbor Tower 12B
      Buyer       Ben Okafor
      Price       400,000.00
      Paid        220,000.00
      Canceled    2027-02-04, by the developer
      Paid since  64,999.50
      Refund      180,000.00
      Retained    40,000.00

      Receipt  Date           Amount  Payer
      R-101    2026-01-15  40,000.00  Ana Reyes
      R-188    2026-04-10  80,000.00  Ana Reyes
      R-342    2026-12-11  35,000.50  Ben Okafor
      R-400    2027-02-05  64,999.50  Ben Okafor

      Resold      From       To
      2026-06-02  Ana Reyes  Ben Okafor

      """)
    expect example()
      .with_events(events)
      .run("2027-02-04").stdout
      .contains("by the developer\nRefund    115,000.50\n")
  })
}

test "late money doesn't make up the forfeit, even on the day of canceling" with scenarios {
  with_tool(() => {
    expect paid_too_late().run("2026-02-01") == printed("""
      Unit        3A
      Buyer       Ana
      Price       1,000.00
      Paid        225.25
      Canceled    2026-01-18, by the developer
      Paid since  165.25
      Refund      165.25
      Retained    60.00

      Receipt  Date        Amount  Payer
      R-1      2026-01-01   60.00  Ana
      R-2      2026-01-18  140.00  Ana
      R-3      2026-02-01   25.25  Ana

      """)
  })
}

test "a repeated receipt or another event is still refused after an ending" with scenarios {
  again = `{"on": "2026-02-02", "action": {"payment": {"receipt": "r-2", "amount": 140}}}`
  certificate = `{"on": "2026-03-01", "action": {"certificate": "roof"}}`
  with_tool(() => {
    expect paid_too_late().with_events(again).run("2026-02-02") == refusal(
      1,
      "event 6, on 2026-02-02, is refused: a payment with that receipt is already recorded",
    )
    expect paid_too_late().with_events(certificate).run("2026-03-01")
      == refusal(1, "event 6, on 2026-03-01, is refused: the contract has ended")
  })
}

test "a buyer who canceled gets back what's paid since, up to the report's date" with scenarios {
  events = `
    {"on": "2026-01-01", "action": {"payment": {"receipt": "R-1", "amount": 200}}},
    {"on": "2026-04-01", "action": {"default_notice_by": "buyer"}},
    {"on": "2026-04-12", "action": {"cancellation_by": "buyer"}},
    {"on": "2026-05-01", "action": {"payment": {"receipt": "R-2", "amount": 50}}},
    {"on": "2026-06-01", "action": {"payment": {"receipt": "R-3", "amount": 50}}}
    `
  with_tool(() => {
    expect unit_3a().with_events(events).run("2026-05-31") == printed("""
      Unit        3A
      Buyer       Ana
      Price       1,000.00
      Paid        250.00
      Canceled    2026-04-12, by the buyer
      Paid since  50.00
      Refund      250.00
      Retained    0.00
      Left out    1 later event, through 2026-06-01

      Receipt  Date        Amount  Payer
      R-1      2026-01-01  200.00  Ana
      R-2      2026-05-01   50.00  Ana

      """)
  })
}

test "a payment after a handover is overpaid" with scenarios {
  events = `
    {"on": "2026-01-01", "action": {"payment": {"receipt": "R-1", "amount": 200}}},
    {"on": "2026-03-01", "action": {"certificate": "roof"}},
    {"on": "2026-03-05", "action": {"payment": {"receipt": "R-2", "amount": 810}}},
    {"on": "2026-06-01", "action": {"certificate": "completion"}},
    {"on": "2026-06-02", "action": "handover"},
    {"on": "2026-07-01", "action": {"payment": {"receipt": "R-3", "amount": 50}}}
    `
  with_tool(() => {
    expect unit_3a().with_events(events).run("2026-07-01") == printed("""
      Unit         3A
      Buyer        Ana
      Price        1,000.00
      Paid         1,060.00
      Overpaid     60.00
      Handed over  2026-06-02
      Paid since   50.00

      Receipt  Date        Amount  Payer
      R-1      2026-01-01  200.00  Ana
      R-2      2026-03-05  810.00  Ana
      R-3      2026-07-01   50.00  Ana

      """)
  })
}

test "a delay that's entered again is refused, even with another between them" with scenarios {
  events = `
    {"on": "2026-08-20", "action": {"agreed_delay": {"milestone": "completion", "days": 5}}},
    {"on": "2026-08-20", "action": {"agreed_delay": {"milestone": "roof", "days": 30}}}
    `
  with_tool(() => {
    expect example().with_events(events).run("2027-01-08")
      == refusal(1, "event 12, on 2026-08-20, is refused: that delay is already recorded")
  })
}

test "delays that differ in their date, milestone or days all count" with scenarios {
  events = `
    {"on": "2026-01-01", "action": {"payment": {"receipt": "R-1", "amount": 200}}},
    {"on": "2026-02-01", "action": {"agreed_delay": {"milestone": "roof", "days": 10}}},
    {"on": "2026-02-01", "action": {"agreed_delay": {"milestone": "roof", "days": 5}}},
    {"on": "2026-02-01", "action": {"agreed_delay": {"milestone": "completion", "days": 10}}},
    {"on": "2026-02-02", "action": {"agreed_delay": {"milestone": "roof", "days": 10}}}
    `
  with_tool(() => {
    result = unit_3a().with_events(events).run("2026-02-10")
    expect result.exit_code == 0
    expect result.stdout.contains(
      "roof        2026-03-26  awaited\ncompletion  2026-07-06  awaited\n"
    )
  })
}

test "a deadline may be after the calendar's end" with scenarios {
  delay = `{"on": "2026-08-20", "action": {"agreed_delay": {"milestone": "roof", "days": 3652424}}}`
  sale = example().without_events_on("2026-08-20").with_events(delay)
  with_tool(() => {
    expect sale.run("9999-12-31").stdout.contains("completion  a day after 9999-12-31  awaited\n")
  })
}

test "input that can't be used is refused, with the reason" with scenarios {
  too_fine = `{"on": "2027-01-05", "action": {"payment": {"receipt": "R", "amount": 35000.505}}}`
  negative = `{"on": "2027-01-05", "action": {"payment": {"receipt": "R", "amount": -1}}}`
  misspelled = "\{\n\"terms\": {json.encode(unit_3a().terms)},\n\"histroy\": []\n}"
  with_tool(() => {
    expect example().with_term("price", "400001").run("2027-01-08")
      == refusal(1, "the terms are refused: the installments don't add up to the price")
    expect example().with_events(too_fine).run("2027-01-08") == refusal(
      2,
      `"history[10].action.payment.amount": must have at most 2 digits after the point`,
    )
    expect example().with_events(negative).run("2027-01-08")
      == refusal(2, `"history[10].action.payment.amount": must be more than 0`)
    expect run_command("--on 2027-01-08", input: misspelled)
      == refusal(2, "line 3: histroy isn't allowed here. Did you mean history?")
    expect run_command("x --on 2027-01-08") == refusal(2, "\"x\": no such file or folder")
    expect run_command("12b.json").exit_code == 2
    expect run_command("12b.json --on 2027-02-30").exit_code == 2
  })
}

test "interest is charged and credited, and the report sets them against each other"
    with scenarios {
  with_tool(() => {
    expect example_with_interest().run("2027-01-08") == printed("""
      Unit          Harbor Tower 12B
      Buyer         Ben Okafor
      Price         400,000.00
      Paid          155,000.50
      Due now       64,999.50
      As of         2027-01-08
      Behind        the buyer
      Buyer is      28 days late, under notice to cure by 2027-02-03
      Developer is  on time
      Suspended     the buyer's duties, from 2026-11-16 through 2026-11-25

      Milestone   Promised    Status
      foundation  2026-04-01  certified 2026-03-28, notice given 2026-03-30
      roof        2026-10-01  certified 2026-11-25, notice given 2026-11-27
      completion  2027-07-01  awaited

      Installment       Amount       Paid  Status
      deposit        40,000.00  40,000.00  paid
      first stage    80,000.00  80,000.00  paid
      second stage  100,000.00  35,000.50  overdue, was due 2026-12-11
      anniversary    20,000.00       0.00  due 2027-01-25
      balance       160,000.00       0.00  awaits the certificate

      Interest           Amount
      charged            598.35
      credited           542.46
      waived               0.00
      paid                 0.00
      owed by the buyer   55.89

      Receipt  Date           Amount  Interest  Payer
      R-101    2026-01-15  40,000.00      0.00  Ana Reyes
      R-188    2026-04-10  80,000.00      0.00  Ana Reyes
      R-342    2026-12-11  35,000.50      0.00  Ben Okafor

      Resold      From       To
      2026-06-02  Ana Reyes  Ben Okafor

      Action                           Open
      resale                           no: the buyer has overdue installments
      handover                         no: not all of the work is certified
      default notice by the buyer      no: the other side isn't in default
      cancellation by the buyer        no: the other side isn't in default
      default notice by the developer  no: the other side is already under notice
      cancellation by the developer    no: the other side still has time to cure

      If canceled           Refund   Retained  Compensation
      by the buyer      155,000.50       0.00        542.46
      by the developer  114,944.61  40,055.89          0.00

      """)
  })
}

test "credit goes on through a suspension, and may outgrow the charges" with scenarios {
  sale = unit_3c().with_interest(buyer: "10", developer: "30")
  events = `
    {"on": "2027-01-01", "action": {"payment": {"receipt": "R-1", "amount": 73000}}},
    {"on": "2027-02-02", "action": {"payment": {"receipt": "R-2", "amount": 36500}}},
    {"on": "2027-03-31", "action": {"agreed_delay": {"milestone": "roof", "days": 60}}}
    `
  with_tool(() => {
    expect sale.with_events(events).run("2027-04-05") == printed("""
      Unit          3C
      Buyer         Ana Reyes
      Price         365,000.00
      Paid          109,500.00
      Due now       36,500.00
      As of         2027-04-05
      Behind        the buyer
      Buyer is      53 days late, in default
      Developer is  on time
      Suspended     the buyer's duties, from 2027-03-22 through 2027-03-31

      Milestone   Promised    Status
      roof        2027-04-30  awaited
      completion  2027-05-10  awaited

      Installment      Amount       Paid  Status
      deposit       73,000.00  73,000.00  paid
      second        73,000.00  36,500.00  overdue, was due 2027-02-01
      balance      219,000.00       0.00  awaits the certificate

      Interest             Amount
      charged              540.00
      credited           2,700.00
      waived                 0.00
      paid                   0.00
      owed to the buyer  2,160.00

      Receipt  Date           Amount  Interest  Payer
      R-1      2027-01-01  73,000.00      0.00  Ana Reyes
      R-2      2027-02-02  36,500.00      0.00  Ana Reyes

      Action                           Open
      resale                           no: the buyer has overdue installments
      handover                         no: not all of the work is certified
      default notice by the buyer      no: the other side isn't in default
      cancellation by the buyer        no: the other side isn't in default
      default notice by the developer  yes
      cancellation by the developer    no: the other side hasn't been given notice of its default

      If canceled           Refund   Retained  Compensation
      by the buyer      109,500.00       0.00      2,700.00
      by the developer   75,160.00  34,340.00          0.00

      """)
  })
}

test "a buyer who has caught up can't resell while interest is owed" with scenarios {
  events = `
    {"on": "2027-01-11", "action": {"payment": {"receipt": "R-400", "amount": 64999.5}}},
    {"on": "2027-01-12", "action": {"resale_to": "Cy Tan"}}
    `
  with_tool(() => {
    expect example_with_interest().with_events(events).run("2027-01-12")
      == refusal(1, "event 12, on 2027-01-12, is refused: the buyer owes interest")
  })
}

test "a payment and a waiver clear the interest for a resale" with scenarios {
  events = `
    {"on": "2027-01-11",
      "action": {"payment": {"receipt": "R-400", "amount": 65055.39, "interest": 55.89}}},
    {"on": "2027-01-12", "action": "interest_waiver"},
    {"on": "2027-01-12", "action": {"resale_to": "Cy Tan"}}
    `
  with_tool(() => {
    expect example_with_interest().with_events(events).run("2027-01-12") == printed("""
      Unit          Harbor Tower 12B
      Buyer         Cy Tan
      Price         400,000.00
      Paid          220,055.89
      Due now       0.00
      As of         2027-01-12
      Behind        neither side
      Buyer is      on time
      Developer is  on time
      Suspended     the buyer's duties, from 2026-11-16 through 2026-11-25

      Milestone   Promised    Status
      foundation  2026-04-01  certified 2026-03-28, notice given 2026-03-30
      roof        2026-10-01  certified 2026-11-25, notice given 2026-11-27
      completion  2027-07-01  awaited

      Installment       Amount        Paid  Status
      deposit        40,000.00   40,000.00  paid
      first stage    80,000.00   80,000.00  paid
      second stage  100,000.00  100,000.00  paid
      anniversary    20,000.00        0.00  due 2027-01-25
      balance       160,000.00        0.00  awaits the certificate

      Interest           Amount
      charged            662.46
      credited           542.46
      waived              64.11
      paid                55.89
      owed by the buyer    0.00

      Receipt  Date           Amount  Interest  Payer
      R-101    2026-01-15  40,000.00      0.00  Ana Reyes
      R-188    2026-04-10  80,000.00      0.00  Ana Reyes
      R-342    2026-12-11  35,000.50      0.00  Ben Okafor
      R-400    2027-01-11  65,055.39     55.89  Ben Okafor

      Resold      From        To
      2026-06-02  Ana Reyes   Ben Okafor
      2027-01-12  Ben Okafor  Cy Tan

      Action                           Open
      resale                           yes
      handover                         no: not all of the work is certified
      default notice by the buyer      no: the other side isn't in default
      cancellation by the buyer        no: the other side isn't in default
      default notice by the developer  no: the other side isn't in default
      cancellation by the developer    no: the other side isn't in default

      If canceled           Refund   Retained  Compensation
      by the buyer      220,055.89       0.00        542.46
      by the developer  180,000.00  40,055.89          0.00

      """)
  })
}

test "a developer who cancels retains the interest, and none is paid afterward" with scenarios {
  events = `
    {"on": "2027-02-01",
      "action": {"payment": {"receipt": "R-400", "amount": 300, "interest": 300}}},
    {"on": "2027-02-04", "action": {"cancellation_by": "developer"}},
    {"on": "2027-02-05",
      "action": {"payment": {"receipt": "R-401", "amount": 65500, "interest": 500.5}}}
    `
  with_tool(() => {
    expect example_with_interest().with_events(events).run("2027-06-01") == printed("""
      Unit          Harbor Tower 12B
      Buyer         Ben Okafor
      Price         400,000.00
      Paid          220,800.50
      Canceled      2027-02-04, by the developer
      Paid since    65,500.00
      Refund        180,101.88
      Retained      40,698.62
      Compensation  0.00

      Interest    Amount
      charged   1,241.08
      credited    542.46
      waived        0.00
      paid        300.00

      Receipt  Date           Amount  Interest  Payer
      R-101    2026-01-15  40,000.00      0.00  Ana Reyes
      R-188    2026-04-10  80,000.00      0.00  Ana Reyes
      R-342    2026-12-11  35,000.50      0.00  Ben Okafor
      R-400    2027-02-01     300.00    300.00  Ben Okafor
      R-401    2027-02-05  65,500.00      0.00  Ben Okafor

      Resold      From       To
      2026-06-02  Ana Reyes  Ben Okafor

      """)
  })
}

test "a buyer who cancels is compensated with the whole credit" with scenarios {
  sale = unit_3c().with_interest(buyer: "10", developer: "5")
  events = `
    {"on": "2027-01-01", "action": {"payment": {"receipt": "R-1", "amount": 73000}}},
    {"on": "2027-02-11",
      "action": {"payment": {"receipt": "R-2", "amount": 73200, "interest": 200}}},
    {"on": "2027-04-01", "action": {"default_notice_by": "buyer"}},
    {"on": "2027-04-17", "action": {"cancellation_by": "buyer"}}
    `
  with_tool(() => {
    expect sale.with_events(events).run("2027-12-31") == printed("""
      Unit          3C
      Buyer         Ana Reyes
      Price         365,000.00
      Paid          146,200.00
      Canceled      2027-04-17, by the buyer
      Refund        146,200.00
      Retained      0.00
      Compensation  940.00

      Interest  Amount
      charged   200.00
      credited  940.00
      waived      0.00
      paid      200.00

      Receipt  Date           Amount  Interest  Payer
      R-1      2027-01-01  73,000.00      0.00  Ana Reyes
      R-2      2027-02-11  73,200.00    200.00  Ana Reyes

      """)
  })
}

test "a large sale is handed over with compensation, years late" with scenarios {
  sale = unit_3c(scale: 100_000).with_interest(buyer: "18.25", developer: "7.5")
  events = `
    {"on": "2027-01-01", "action": {"payment": {"receipt": "R-1", "amount": 7300000000}}},
    {"on": "2027-02-11",
      "action": {"payment": {"receipt": "R-2", "amount": 7350000000, "interest": 50000000}}},
    {"on": "2030-03-01", "action": {"certificate": "roof"}},
    {"on": "2030-03-01", "action": {"certificate": "completion"}},
    {"on": "2030-03-02", "action": {"payment_notice": "completion"}},
    {"on": "2030-03-12", "action": {"payment": {"receipt": "R-3", "amount": 21900000000}}},
    {"on": "2030-03-15", "action": "handover"}
    `
  with_tool(() => {
    expect sale.with_events(events).run("2030-04-01") == printed("""
      Unit          3C
      Buyer         Ana Reyes
      Price         36,500,000,000.00
      Paid          36,550,000,000.00
      Overpaid      13,500,000.00
      Handed over   2030-03-15
      Compensation  3,291,040,273.97

      Interest            Amount
      charged      36,500,000.00
      credited  3,291,040,273.97
      waived                0.00
      paid         36,500,000.00

      Receipt  Date                   Amount       Interest  Payer
      R-1      2027-01-01   7,300,000,000.00           0.00  Ana Reyes
      R-2      2027-02-11   7,350,000,000.00  36,500,000.00  Ana Reyes
      R-3      2030-03-12  21,900,000,000.00           0.00  Ana Reyes

      """)
  })
}

test "a payment can't be less than its part for interest" with scenarios {
  events = `
    {"on": "2027-01-08",
      "action": {"payment": {"receipt": "R-400", "amount": 50, "interest": 50.01}}}
    `
  with_tool(() => {
    expect example_with_interest().with_events(events).run("2027-01-08")
      == refusal(1, "event 11, on 2027-01-08, is refused: the interest is more than the payment")
  })
}

test "interest that can't be used is refused, with the reason" with scenarios {
  negative =
    `{"on": "2027-01-08", "action": {"payment": {"receipt": "R", "amount": 5, "interest": -1}}}`
  with_tool(() => {
    expect example_with_interest().with_events(negative).run("2027-01-08")
      == refusal(2, `"history[10].action.payment.interest": must be at least 0`)
    expect unit_3c().with_interest(buyer: "100.01", developer: "0").run("2027-01-08")
      == refusal(2, `"terms.interest.buyer_percent": must be 0 to 100`)
    expect unit_3c().with_term("interest", `{"buyer_percent": 10}`).run("2027-01-08").exit_code == 2
    expect unit_3c(scale: 100_000_000).with_interest(buyer: "100", developer: "0").run("2027-01-08")
      == refusal(
        1,
        "the terms are refused: the price and its interest could come to more than can be counted",
      )
  })
}

test "a returned payment keeps its row, and counts for nothing" with scenarios {
  sale = example().without_events_on("2027-01-04")
  events = `
    {"on": "2026-12-15", "action": {"returned_payment": "R-342"}}
    `
  with_tool(() => {
    expect sale.with_events(events).run("2027-01-08") == printed("""
      Unit          Harbor Tower 12B
      Buyer         Ben Okafor
      Price         400,000.00
      Paid          120,000.00
      Due now       100,000.00
      As of         2027-01-08
      Behind        the buyer
      Buyer is      28 days late, in default
      Developer is  on time
      Suspended     the buyer's duties, from 2026-11-16 through 2026-11-25

      Milestone   Promised    Status
      foundation  2026-04-01  certified 2026-03-28, notice given 2026-03-30
      roof        2026-10-01  certified 2026-11-25, notice given 2026-11-27
      completion  2027-07-01  awaited

      Installment       Amount       Paid  Status
      deposit        40,000.00  40,000.00  paid
      first stage    80,000.00  80,000.00  paid
      second stage  100,000.00       0.00  overdue, was due 2026-12-11
      anniversary    20,000.00       0.00  due 2027-01-25
      balance       160,000.00       0.00  awaits the certificate

      Receipt  Date           Amount  Payer
      R-101    2026-01-15  40,000.00  Ana Reyes
      R-188    2026-04-10  80,000.00  Ana Reyes
      R-342    2026-12-11  35,000.50  Ben Okafor

      Returned  Date           Amount
      R-342     2026-12-15  35,000.50

      Resold      From       To
      2026-06-02  Ana Reyes  Ben Okafor

      Action                           Open
      resale                           no: the buyer has overdue installments
      handover                         no: not all of the work is certified
      default notice by the buyer      no: the other side isn't in default
      cancellation by the buyer        no: the other side isn't in default
      default notice by the developer  yes
      cancellation by the developer    no: the other side hasn't been given notice of its default

      If canceled           Refund   Retained
      by the buyer      120,000.00       0.00
      by the developer   80,000.00  40,000.00

      """)
  })
}

test "a resale stands when a payment that it needed is returned" with scenarios {
  events = `
    {"on": "2026-06-10", "action": {"returned_payment": " r-188"}}
    `
  with_tool(() => {
    expect example().with_events(events).run("2026-06-12") == printed("""
      Unit          Harbor Tower 12B
      Buyer         Ben Okafor
      Price         400,000.00
      Paid          40,000.00
      Due now       80,000.00
      As of         2026-06-12
      Behind        the buyer
      Buyer is      60 days late, in default
      Developer is  on time
      Left out      5 later events, through 2027-01-04

      Milestone   Promised    Status
      foundation  2026-04-01  certified 2026-03-28, notice given 2026-03-30
      roof        2026-09-01  awaited
      completion  2027-06-01  awaited

      Installment       Amount       Paid  Status
      deposit        40,000.00  40,000.00  paid
      first stage    80,000.00       0.00  overdue, was due 2026-04-13
      anniversary    20,000.00       0.00  due 2027-01-15
      second stage  100,000.00       0.00  awaits the certificate
      balance       160,000.00       0.00  awaits the certificate

      Receipt  Date           Amount  Payer
      R-101    2026-01-15  40,000.00  Ana Reyes
      R-188    2026-04-10  80,000.00  Ana Reyes

      Returned  Date           Amount
      R-188     2026-06-10  80,000.00

      Resold      From       To
      2026-06-02  Ana Reyes  Ben Okafor

      Action                           Open
      resale                           no: the buyer has overdue installments
      handover                         no: not all of the work is certified
      default notice by the buyer      no: the other side isn't in default
      cancellation by the buyer        no: the other side isn't in default
      default notice by the developer  yes
      cancellation by the developer    no: the other side hasn't been given notice of its default

      If canceled          Refund   Retained
      by the buyer      40,000.00       0.00
      by the developer       0.00  40,000.00

      """)
  })
}

test "a returned payment pays no interest, and its notice stays lapsed" with scenarios {
  events = `
    {"on": "2027-01-08",
      "action": {"payment": {"receipt": "R-400", "amount": 65055.39, "interest": 55.89}}},
    {"on": "2027-01-13", "action": {"returned_payment": "R-400"}}
    `
  with_tool(() => {
    expect example_with_interest().with_events(events).run("2027-01-18") == printed("""
      Unit          Harbor Tower 12B
      Buyer         Ben Okafor
      Price         400,000.00
      Paid          155,000.50
      Due now       64,999.50
      As of         2027-01-18
      Behind        the buyer
      Buyer is      38 days late, in default
      Developer is  on time
      Suspended     the buyer's duties, from 2026-11-16 through 2026-11-25

      Milestone   Promised    Status
      foundation  2026-04-01  certified 2026-03-28, notice given 2026-03-30
      roof        2026-10-01  certified 2026-11-25, notice given 2026-11-27
      completion  2027-07-01  awaited

      Installment       Amount       Paid  Status
      deposit        40,000.00  40,000.00  paid
      first stage    80,000.00  80,000.00  paid
      second stage  100,000.00  35,000.50  overdue, was due 2026-12-11
      anniversary    20,000.00       0.00  due 2027-01-25
      balance       160,000.00       0.00  awaits the certificate

      Interest           Amount
      charged            705.20
      credited           542.46
      waived               0.00
      paid                 0.00
      owed by the buyer  162.74

      Receipt  Date           Amount  Interest  Payer
      R-101    2026-01-15  40,000.00      0.00  Ana Reyes
      R-188    2026-04-10  80,000.00      0.00  Ana Reyes
      R-342    2026-12-11  35,000.50      0.00  Ben Okafor
      R-400    2027-01-08  65,055.39     55.89  Ben Okafor

      Returned  Date           Amount
      R-400     2027-01-13  65,055.39

      Resold      From       To
      2026-06-02  Ana Reyes  Ben Okafor

      Action                           Open
      resale                           no: the buyer has overdue installments
      handover                         no: not all of the work is certified
      default notice by the buyer      no: the other side isn't in default
      cancellation by the buyer        no: the other side isn't in default
      default notice by the developer  yes
      cancellation by the developer    no: the other side hasn't been given notice of its default

      If canceled           Refund   Retained  Compensation
      by the buyer      155,000.50       0.00        542.46
      by the developer  114,837.76  40,162.74          0.00

      """)
  })
}

test "a returned payment doesn't count toward a cure" with scenarios {
  events = `
    {"on": "2027-01-06", "action": {"payment": {"receipt": "R-400", "amount": 30000}}},
    {"on": "2027-01-11", "action": {"returned_payment": "R-400"}},
    {"on": "2027-01-12", "action": {"payment": {"receipt": "R-401", "amount": 34999.5}}}
    `
  with_tool(() => {
    expect example().with_events(events).run("2027-01-12") == printed("""
      Unit          Harbor Tower 12B
      Buyer         Ben Okafor
      Price         400,000.00
      Paid          190,000.00
      Due now       30,000.00
      As of         2027-01-12
      Behind        the buyer
      Buyer is      32 days late, under notice to cure by 2027-02-03
      Developer is  on time
      Suspended     the buyer's duties, from 2026-11-16 through 2026-11-25

      Milestone   Promised    Status
      foundation  2026-04-01  certified 2026-03-28, notice given 2026-03-30
      roof        2026-10-01  certified 2026-11-25, notice given 2026-11-27
      completion  2027-07-01  awaited

      Installment       Amount       Paid  Status
      deposit        40,000.00  40,000.00  paid
      first stage    80,000.00  80,000.00  paid
      second stage  100,000.00  70,000.00  overdue, was due 2026-12-11
      anniversary    20,000.00       0.00  due 2027-01-25
      balance       160,000.00       0.00  awaits the certificate

      Receipt  Date           Amount  Payer
      R-101    2026-01-15  40,000.00  Ana Reyes
      R-188    2026-04-10  80,000.00  Ana Reyes
      R-342    2026-12-11  35,000.50  Ben Okafor
      R-400    2027-01-06  30,000.00  Ben Okafor
      R-401    2027-01-12  34,999.50  Ben Okafor

      Returned  Date           Amount
      R-400     2027-01-11  30,000.00

      Resold      From       To
      2026-06-02  Ana Reyes  Ben Okafor

      Action                           Open
      resale                           no: the buyer has overdue installments
      handover                         no: not all of the work is certified
      default notice by the buyer      no: the other side isn't in default
      cancellation by the buyer        no: the other side isn't in default
      default notice by the developer  no: the other side is already under notice
      cancellation by the developer    no: the other side still has time to cure

      If canceled           Refund   Retained
      by the buyer      190,000.00       0.00
      by the developer  150,000.00  40,000.00

      """)
  })
}

test "returns after a cancellation come off the refund, and are listed in order" with scenarios {
  events = `
    {"on": "2027-02-02", "action": {"payment": {"receipt": "R-400", "amount": 10000}}},
    {"on": "2027-02-04", "action": {"cancellation_by": "developer"}},
    {"on": "2027-02-05", "action": {"payment": {"receipt": "R-401", "amount": 5000}}},
    {"on": "2027-02-05", "action": {"payment": {"receipt": "R-402", "amount": 700}}},
    {"on": "2027-02-08", "action": {"returned_payment": "R-401"}},
    {"on": "2027-02-09", "action": {"returned_payment": "R-400"}}
    `
  with_tool(() => {
    expect example().with_events(events).run("2027-02-10") == printed("""
      Unit        Harbor Tower 12B
      Buyer       Ben Okafor
      Price       400,000.00
      Paid        155,700.50
      Canceled    2027-02-04, by the developer
      Paid since  700.00
      Refund      115,700.50
      Retained    40,000.00

      Receipt  Date           Amount  Payer
      R-101    2026-01-15  40,000.00  Ana Reyes
      R-188    2026-04-10  80,000.00  Ana Reyes
      R-342    2026-12-11  35,000.50  Ben Okafor
      R-400    2027-02-02  10,000.00  Ben Okafor
      R-401    2027-02-05   5,000.00  Ben Okafor
      R-402    2027-02-05     700.00  Ben Okafor

      Returned  Date           Amount
      R-401     2027-02-08   5,000.00
      R-400     2027-02-09  10,000.00

      Resold      From       To
      2026-06-02  Ana Reyes  Ben Okafor

      """)
  })
}

test "a return needs a payment that still counts, and doesn't free its receipt" with scenarios {
  sale = example().without_events_on("2027-01-04")
  early = `{"on": "2026-12-10", "action": {"returned_payment": "R-342"}}`
  returned = `{"on": "2026-12-15", "action": {"returned_payment": "R-342"}}`
  twice = `{"on": "2026-12-16", "action": {"returned_payment": "r-342"}}`
  again = `{"on": "2026-12-18", "action": {"payment": {"receipt": "R-342", "amount": 35000.5}}}`
  with_tool(() => {
    expect sale.with_events(early).run("2027-01-08")
      == refusal(1, "event 10, on 2026-12-10, is refused: no payment has that receipt")
    expect sale.with_events(returned).with_events(twice).run("2027-01-08")
      == refusal(1, "event 11, on 2026-12-16, is refused: that payment was already returned")
    expect sale.with_events(returned).with_events(again).run("2027-01-08") == refusal(
      1,
      "event 11, on 2026-12-18, is refused: a payment with that receipt is already recorded",
    )
  })
}

test "even the only payment from before an ending can be returned" with scenarios {
  returned = `{"on": "2026-02-02", "action": {"returned_payment": "R-1"}}`
  with_tool(() => {
    expect paid_too_late()
      .with_events(returned)
      .run("2026-02-02").stdout
      .contains("Paid since  165.25\nRefund      165.25\nRetained    0.00\n")
    expect handed_over()
      .with_events(returned)
      .run("2026-02-02").stdout
      .contains("Paid         0.00\nStill owed   1,000.00\nHanded over  2026-01-02\n")
  })
}

// The developer retains 40,000 of the 80,000 that seems to be paid.
fn canceled_on_a_check() -> SaleFile {
  example().without_history().with_events(`
    {"on": "2026-01-15", "action": {"payment": {"receipt": "R-1", "amount": 30000}}},
    {"on": "2026-03-28", "action": {"certificate": "foundation"}},
    {"on": "2026-03-30", "action": {"payment_notice": "foundation"}},
    {"on": "2026-04-24", "action": {"default_notice_by": "developer"}},
    {"on": "2026-05-22", "action": {"payment": {"receipt": "R-2", "amount": 50000}}},
    {"on": "2026-05-25", "action": {"cancellation_by": "developer"}}
    `)
}

test "a check that bounces after a cancellation is neither refunded nor retained" with scenarios {
  returned = `{"on": "2026-05-28", "action": {"returned_payment": "R-2"}}`
  with_tool(() => {
    expect canceled_on_a_check().with_events(returned).run("2026-06-01") == printed("""
      Unit      Harbor Tower 12B
      Buyer     Ana Reyes
      Price     400,000.00
      Paid      30,000.00
      Canceled  2026-05-25, by the developer
      Refund    0.00
      Retained  30,000.00

      Receipt  Date           Amount  Payer
      R-1      2026-01-15  30,000.00  Ana Reyes
      R-2      2026-05-22  50,000.00  Ana Reyes

      Returned  Date           Amount
      R-2       2026-05-28  50,000.00

      """)
  })
}

test "money since a cancellation is refunded in full, though it replaces a check" with scenarios {
  receipt = each("R-2", "r\u{2013}2\u{200b}")
  events = """
    \{"on": "2026-05-27", "action": \{"payment": \{"receipt": "R-3", "amount": 50000}}},
    \{"on": "2026-05-28", "action": \{"returned_payment": "{receipt}"}}
    """
  with_tool(() => {
    expect canceled_on_a_check().with_events(events).run("2026-06-10") == printed("""
      Unit        Harbor Tower 12B
      Buyer       Ana Reyes
      Price       400,000.00
      Paid        80,000.00
      Canceled    2026-05-25, by the developer
      Paid since  50,000.00
      Refund      50,000.00
      Retained    30,000.00

      Receipt  Date           Amount  Payer
      R-1      2026-01-15  30,000.00  Ana Reyes
      R-2      2026-05-22  50,000.00  Ana Reyes
      R-3      2026-05-27  50,000.00  Ana Reyes

      Returned  Date           Amount
      R-2       2026-05-28  50,000.00

      """)
  })
}

// The example goes on until only the last 160,000 is left to pay, with any interest.
const ready_to_close = `
  {"on": "2027-01-08", "action": {"payment": {"receipt": "R-400", "amount": 84999.5}}},
  {"on": "2027-06-01", "action": {"certificate": "completion"}}
  `

test "a closing check that bounces and is replaced is counted once" with scenarios {
  sale = example().with_events(ready_to_close)
  events = `
    {"on": "2027-06-02", "action": {"payment": {"receipt": "R-500", "amount": 160000}}},
    {"on": "2027-06-02", "action": "handover"},
    {"on": "2027-06-06", "action": {"payment": {"receipt": "R-501", "amount": 160000}}},
    {"on": "2027-06-07", "action": {"returned_payment": "R-500"}}
    `
  with_tool(() => {
    expect sale.with_events(events).run("2027-06-08") == printed("""
      Unit         Harbor Tower 12B
      Buyer        Ben Okafor
      Price        400,000.00
      Paid         400,000.00
      Handed over  2027-06-02
      Paid since   160,000.00

      Receipt  Date            Amount  Payer
      R-101    2026-01-15   40,000.00  Ana Reyes
      R-188    2026-04-10   80,000.00  Ana Reyes
      R-342    2026-12-11   35,000.50  Ben Okafor
      R-400    2027-01-08   84,999.50  Ben Okafor
      R-500    2027-06-02  160,000.00  Ben Okafor
      R-501    2027-06-06  160,000.00  Ben Okafor

      Returned  Date            Amount
      R-500     2027-06-07  160,000.00

      Resold      From       To
      2026-06-02  Ana Reyes  Ben Okafor

      """)
  })
}

test "what isn't replaced of a closing check is still owed, with its interest" with scenarios {
  sale = example_with_interest().with_events(ready_to_close)
  events = `
    {"on": "2027-06-02",
      "action": {"payment": {"receipt": "R-500", "amount": 160055.89, "interest": 55.89}}},
    {"on": "2027-06-02", "action": "handover"},
    {"on": "2027-06-05", "action": {"returned_payment": "R-500"}},
    {"on": "2027-06-20", "action": {"payment": {"receipt": "R-501", "amount": 100000}}}
    `
  with_tool(() => {
    expect sale.with_events(events).run("2027-07-30") == printed("""
      Unit          Harbor Tower 12B
      Buyer         Ben Okafor
      Price         400,000.00
      Paid          340,000.00
      Still owed    60,055.89
      Handed over   2027-06-02
      Paid since    100,000.00
      Compensation  0.00

      Interest  Amount
      charged   598.35
      credited  542.46
      waived      0.00
      paid        0.00

      Receipt  Date            Amount  Interest  Payer
      R-101    2026-01-15   40,000.00      0.00  Ana Reyes
      R-188    2026-04-10   80,000.00      0.00  Ana Reyes
      R-342    2026-12-11   35,000.50      0.00  Ben Okafor
      R-400    2027-01-08   84,999.50      0.00  Ben Okafor
      R-500    2027-06-02  160,055.89     55.89  Ben Okafor
      R-501    2027-06-20  100,000.00      0.00  Ben Okafor

      Returned  Date            Amount
      R-500     2027-06-05  160,055.89

      Resold      From       To
      2026-06-02  Ana Reyes  Ben Okafor

      """)
  })
}

test "interest that bounces after a handover and is replaced isn't overpaid" with scenarios {
  sale = example_with_interest().with_events(ready_to_close)
  events = `
    {"on": "2027-06-02", "action": {"payment": {"receipt": "R-500", "amount": 160000}}},
    {"on": "2027-06-02",
      "action": {"payment": {"receipt": "R-501", "amount": 55.89, "interest": 55.89}}},
    {"on": "2027-06-02", "action": "handover"},
    {"on": "2027-06-05", "action": {"returned_payment": "R-501"}},
    {"on": "2027-06-06",
      "action": {"payment": {"receipt": "R-502", "amount": 55.89, "interest": 55.89}}}
    `
  with_tool(() => {
    expect sale.with_events(events).run("2027-06-07") == printed("""
      Unit          Harbor Tower 12B
      Buyer         Ben Okafor
      Price         400,000.00
      Paid          400,055.89
      Handed over   2027-06-02
      Paid since    55.89
      Compensation  0.00

      Interest  Amount
      charged   598.35
      credited  542.46
      waived      0.00
      paid        0.00

      Receipt  Date            Amount  Interest  Payer
      R-101    2026-01-15   40,000.00      0.00  Ana Reyes
      R-188    2026-04-10   80,000.00      0.00  Ana Reyes
      R-342    2026-12-11   35,000.50      0.00  Ben Okafor
      R-400    2027-01-08   84,999.50      0.00  Ben Okafor
      R-500    2027-06-02  160,000.00      0.00  Ben Okafor
      R-501    2027-06-02       55.89     55.89  Ben Okafor
      R-502    2027-06-06       55.89      0.00  Ben Okafor

      Returned  Date        Amount
      R-501     2027-06-05   55.89

      Resold      From       To
      2026-06-02  Ana Reyes  Ben Okafor

      """)
  })
}

test "a cure with a mistyped year is said to be left out" with scenarios {
  cure = `{"on": "2072-01-08", "action": {"payment": {"receipt": "R-400", "amount": 64999.5}}}`
  with_tool(() => {
    expect example().with_events(cure).run("2027-02-04") == printed("""
      Unit          Harbor Tower 12B
      Buyer         Ben Okafor
      Price         400,000.00
      Paid          155,000.50
      Due now       84,999.50
      As of         2027-02-04
      Behind        the buyer
      Buyer is      55 days late, and didn't cure by 2027-02-03
      Developer is  on time
      Suspended     the buyer's duties, from 2026-11-16 through 2026-11-25
      Left out      1 later event, through 2072-01-08

      Milestone   Promised    Status
      foundation  2026-04-01  certified 2026-03-28, notice given 2026-03-30
      roof        2026-10-01  certified 2026-11-25, notice given 2026-11-27
      completion  2027-07-01  awaited

      Installment       Amount       Paid  Status
      deposit        40,000.00  40,000.00  paid
      first stage    80,000.00  80,000.00  paid
      second stage  100,000.00  35,000.50  overdue, was due 2026-12-11
      anniversary    20,000.00       0.00  overdue, was due 2027-01-25
      balance       160,000.00       0.00  awaits the certificate

      Receipt  Date           Amount  Payer
      R-101    2026-01-15  40,000.00  Ana Reyes
      R-188    2026-04-10  80,000.00  Ana Reyes
      R-342    2026-12-11  35,000.50  Ben Okafor

      Resold      From       To
      2026-06-02  Ana Reyes  Ben Okafor

      Action                           Open
      resale                           no: the buyer has overdue installments
      handover                         no: not all of the work is certified
      default notice by the buyer      no: the other side isn't in default
      cancellation by the buyer        no: the other side isn't in default
      default notice by the developer  no: the other side is already under notice
      cancellation by the developer    yes

      If canceled           Refund   Retained
      by the buyer      155,000.50       0.00
      by the developer  115,000.50  40,000.00

      """)
  })
}

// Some of these would be refused, if they were judged.
const later_actions = [
  `{"payment": {"receipt": "R-1", "amount": 5}}`,
  `{"returned_payment": "R-1"}`,
  `{"certificate": "pool"}`,
  `{"payment_notice": "roof"}`,
  `{"agreed_delay": {"milestone": "roof", "days": 5}}`,
  `{"default_notice_by": "buyer"}`,
  `{"cancellation_by": "developer"}`,
  `{"resale_to": "Ben"}`,
  `"handover"`,
  `"interest_waiver"`,
]

type DaysLater = Int where 1 <= it <= 2_912_411  // From 2026-02-01 to the end of the calendar.

data LaterEvent { days_later: DaysLater, action: u8, is_listed_first: Bool }

test "later events of any kind, in any order, add one row to the report and change nothing else" (
  later: List<LaterEvent>,
) with scenarios {
  payment = `{"on": "2026-02-01", "action": {"payment": {"receipt": "R-1", "amount": 60}}}`
  day = Day.read("2026-02-01") else panic("that's a date")
  with_tool(() => {
    for sale in [unit_3a().with_events(payment), paid_too_late(), handed_over()] {
      plain = sale.run("{day}").stdout
      expect not plain.contains("Left out")
      most = later.map(event => event.days_later).max() else continue

      var events = sale.history.map(event => event.json()).join(", ")
      for event in later {
        action = later_actions[Int(event.action) % later_actions.size]
        text = "\{\"on\": \"{day.plus(event.days_later)}\", \"action\": {action}}"
        events = if event.is_listed_first { "{text}, {events}" } else { "{events}, {text}" }
      }

      (summary, some(rest)) = plain.cut_text("\n\n") else panic("a report has several tables")
      label = "Left out".pad_end(summary.find_bytes("3A") else panic("it names the unit"))
      count = if later.size == 1 { "1 later event" } else { "{later.size} later events" }
      expect sale.without_history().with_events(events).run("{day}")
        == printed("{summary}\n{label}{count}, through {day.plus(most)}\n\n{rest}")
    }
  })
}

test "a receipt that's entered again in Turkish capitals, or pasted, is refused" with scenarios {
  (first, second) = each(("Yapı-7", "YAPI-7"), ("R-7", "R\u{2013}7"), ("R-7", "R-\u{200b}7"))
  events = """
    \{"on": "2027-01-05", "action": \{"payment": \{"receipt": "{first}", "amount": 35000}}},
    \{"on": "2027-01-05", "action": \{"payment": \{"receipt": "{second}", "amount": 35000}}}
    """
  with_tool(() => {
    expect example().with_events(events).run("2027-01-08") == refusal(
      1,
      "event 12, on 2027-01-05, is refused: a payment with that receipt is already recorded",
    )
  })
}

test "one closing check pays the price and the interest, with no part named" with scenarios {
  sale = example_with_interest().with_events(ready_to_close)
  events = `
    {"on": "2027-06-02", "action": {"payment": {"receipt": "R-500", "amount": 160055.89}}},
    {"on": "2027-06-02", "action": "handover"}
    `
  with_tool(() => {
    expect sale.with_events(events).run("2027-06-02") == printed("""
      Unit          Harbor Tower 12B
      Buyer         Ben Okafor
      Price         400,000.00
      Paid          400,055.89
      Handed over   2027-06-02
      Compensation  0.00

      Interest  Amount
      charged   598.35
      credited  542.46
      waived      0.00
      paid       55.89

      Receipt  Date            Amount  Interest  Payer
      R-101    2026-01-15   40,000.00      0.00  Ana Reyes
      R-188    2026-04-10   80,000.00      0.00  Ana Reyes
      R-342    2026-12-11   35,000.50      0.00  Ben Okafor
      R-400    2027-01-08   84,999.50      0.00  Ben Okafor
      R-500    2027-06-02  160,055.89     55.89  Ben Okafor

      Resold      From       To
      2026-06-02  Ana Reyes  Ben Okafor

      """)
  })
}
