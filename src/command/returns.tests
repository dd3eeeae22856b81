// The command, on returned payments. Those after one kind of ending are in that ending's file.
import server/scenarios
import ./sales {
  example, example_with_interest, handed_over, paid_too_late, printed, refusal, with_tool,
}

test "a returned payment keeps its row, and counts for nothing" with scenarios {
  sale = example().without_events_on("2027-01-04")
  events = `
    {"on": "2026-12-15", "action": {"returned_payment": "R-342"}}
    `
  with_tool(() => {
    expect sale.with_events(events).run("2027-01-08") == printed("""
      Unit          Harbor Tower 12B
      Buyer         Ben Okafor
      Price         400,000.00
      Paid          120,000.00
      Due now       100,000.00
      As of         2027-01-08
      Behind        the buyer
      Buyer is      28 days late, in default
      Developer is  on time
      Suspended     the buyer's duties, from 2026-11-16 through 2026-11-25

      Milestone   Promised    Status
      foundation  2026-04-01  certified 2026-03-28, notice given 2026-03-30
      roof        2026-10-01  certified 2026-11-25, notice given 2026-11-27
      completion  2027-07-01  awaited

      Installment       Amount       Paid  Status
      deposit        40,000.00  40,000.00  paid
      first stage    80,000.00  80,000.00  paid
      second stage  100,000.00       0.00  overdue, was due 2026-12-11
      anniversary    20,000.00       0.00  due 2027-01-25
      balance       160,000.00       0.00  awaits the certificate

      Receipt  Date           Amount  Payer
      R-101    2026-01-15  40,000.00  Ana Reyes
      R-188    2026-04-10  80,000.00  Ana Reyes
      R-342    2026-12-11  35,000.50  Ben Okafor

      Returned  Date           Amount
      R-342     2026-12-15  35,000.50

      Resold      From       To
      2026-06-02  Ana Reyes  Ben Okafor

      Action                           Open
      resale                           no: the buyer has overdue installments
      handover                         no: not all of the work is certified
      default notice by the buyer      no: the other side isn't in default
      cancellation by the buyer        no: the other side isn't in default
      default notice by the developer  yes
      cancellation by the developer    no: the other side hasn't been given notice of its default

      If canceled           Refund   Retained
      by the buyer      120,000.00       0.00
      by the developer   80,000.00  40,000.00

      """)
  })
}

test "a resale stands when a payment that it needed is returned" with scenarios {
  events = `
    {"on": "2026-06-10", "action": {"returned_payment": " r-188"}}
    `
  with_tool(() => {
    expect example().with_events(events).run("2026-06-12") == printed("""
      Unit          Harbor Tower 12B
      Buyer         Ben Okafor
      Price         400,000.00
      Paid          40,000.00
      Due now       80,000.00
      As of         2026-06-12
      Behind        the buyer
      Buyer is      60 days late, in default
      Developer is  on time
      Left out      5 later events, through 2027-01-04

      Milestone   Promised    Status
      foundation  2026-04-01  certified 2026-03-28, notice given 2026-03-30
      roof        2026-09-01  awaited
      completion  2027-06-01  awaited

      Installment       Amount       Paid  Status
      deposit        40,000.00  40,000.00  paid
      first stage    80,000.00       0.00  overdue, was due 2026-04-13
      anniversary    20,000.00       0.00  due 2027-01-15
      second stage  100,000.00       0.00  awaits the certificate
      balance       160,000.00       0.00  awaits the certificate

      Receipt  Date           Amount  Payer
      R-101    2026-01-15  40,000.00  Ana Reyes
      R-188    2026-04-10  80,000.00  Ana Reyes

      Returned  Date           Amount
      R-188     2026-06-10  80,000.00

      Resold      From       To
      2026-06-02  Ana Reyes  Ben Okafor

      Action                           Open
      resale                           no: the buyer has overdue installments
      handover                         no: not all of the work is certified
      default notice by the buyer      no: the other side isn't in default
      cancellation by the buyer        no: the other side isn't in default
      default notice by the developer  yes
      cancellation by the developer    no: the other side hasn't been given notice of its default

      If canceled          Refund   Retained
      by the buyer      40,000.00       0.00
      by the developer       0.00  40,000.00

      """)
  })
}

test "a returned payment pays no interest, and its notice stays lapsed" with scenarios {
  events = `
    {"on": "2027-01-08",
      "action": {"payment": {"receipt": "R-400", "amount": 65055.39, "interest": 55.89}}},
    {"on": "2027-01-13", "action": {"returned_payment": "R-400"}}
    `
  with_tool(() => {
    expect example_with_interest().with_events(events).run("2027-01-18") == printed("""
      Unit          Harbor Tower 12B
      Buyer         Ben Okafor
      Price         400,000.00
      Paid          155,000.50
      Due now       64,999.50
      As of         2027-01-18
      Behind        the buyer
      Buyer is      38 days late, in default
      Developer is  on time
      Suspended     the buyer's duties, from 2026-11-16 through 2026-11-25

      Milestone   Promised    Status
      foundation  2026-04-01  certified 2026-03-28, notice given 2026-03-30
      roof        2026-10-01  certified 2026-11-25, notice given 2026-11-27
      completion  2027-07-01  awaited

      Installment       Amount       Paid  Status
      deposit        40,000.00  40,000.00  paid
      first stage    80,000.00  80,000.00  paid
      second stage  100,000.00  35,000.50  overdue, was due 2026-12-11
      anniversary    20,000.00       0.00  due 2027-01-25
      balance       160,000.00       0.00  awaits the certificate

      Interest           Amount
      charged            705.20
      credited           542.46
      waived               0.00
      paid                 0.00
      owed by the buyer  162.74

      Receipt  Date           Amount  Interest  Payer
      R-101    2026-01-15  40,000.00      0.00  Ana Reyes
      R-188    2026-04-10  80,000.00      0.00  Ana Reyes
      R-342    2026-12-11  35,000.50      0.00  Ben Okafor
      R-400    2027-01-08  65,055.39     55.89  Ben Okafor

      Returned  Date           Amount
      R-400     2027-01-13  65,055.39

      Resold      From       To
      2026-06-02  Ana Reyes  Ben Okafor

      Action                           Open
      resale                           no: the buyer has overdue installments
      handover                         no: not all of the work is certified
      default notice by the buyer      no: the other side isn't in default
      cancellation by the buyer        no: the other side isn't in default
      default notice by the developer  yes
      cancellation by the developer    no: the other side hasn't been given notice of its default

      If canceled           Refund   Retained  Compensation
      by the buyer      155,000.50       0.00        542.46
      by the developer  114,837.76  40,162.74          0.00

      """)
  })
}

test "a returned payment doesn't count toward a cure" with scenarios {
  events = `
    {"on": "2027-01-06", "action": {"payment": {"receipt": "R-400", "amount": 30000}}},
    {"on": "2027-01-11", "action": {"returned_payment": "R-400"}},
    {"on": "2027-01-12", "action": {"payment": {"receipt": "R-401", "amount": 34999.5}}}
    `
  with_tool(() => {
    expect example().with_events(events).run("2027-01-12") == printed("""
      Unit          Harbor Tower 12B
      Buyer         Ben Okafor
      Price         400,000.00
      Paid          190,000.00
      Due now       30,000.00
      As of         2027-01-12
      Behind        the buyer
      Buyer is      32 days late, under notice to cure by 2027-02-03
      Developer is  on time
      Suspended     the buyer's duties, from 2026-11-16 through 2026-11-25

      Milestone   Promised    Status
      foundation  2026-04-01  certified 2026-03-28, notice given 2026-03-30
      roof        2026-10-01  certified 2026-11-25, notice given 2026-11-27
      completion  2027-07-01  awaited

      Installment       Amount       Paid  Status
      deposit        40,000.00  40,000.00  paid
      first stage    80,000.00  80,000.00  paid
      second stage  100,000.00  70,000.00  overdue, was due 2026-12-11
      anniversary    20,000.00       0.00  due 2027-01-25
      balance       160,000.00       0.00  awaits the certificate

      Receipt  Date           Amount  Payer
      R-101    2026-01-15  40,000.00  Ana Reyes
      R-188    2026-04-10  80,000.00  Ana Reyes
      R-342    2026-12-11  35,000.50  Ben Okafor
      R-400    2027-01-06  30,000.00  Ben Okafor
      R-401    2027-01-12  34,999.50  Ben Okafor

      Returned  Date           Amount
      R-400     2027-01-11  30,000.00

      Resold      From       To
      2026-06-02  Ana Reyes  Ben Okafor

      Action                           Open
      resale                           no: the buyer has overdue installments
      handover                         no: not all of the work is certified
      default notice by the buyer      no: the other side isn't in default
      cancellation by the buyer        no: the other side isn't in default
      default notice by the developer  no: the other side is already under notice
      cancellation by the developer    no: the other side still has time to cure

      If canceled           Refund   Retained
      by the buyer      190,000.00       0.00
      by the developer  150,000.00  40,000.00

      """)
  })
}

test "a return needs a payment that still counts, and doesn't free its receipt" with scenarios {
  sale = example().without_events_on("2027-01-04")
  early = `{"on": "2026-12-10", "action": {"returned_payment": "R-342"}}`
  returned = `{"on": "2026-12-15", "action": {"returned_payment": "R-342"}}`
  twice = `{"on": "2026-12-16", "action": {"returned_payment": "r-342"}}`
  again = `{"on": "2026-12-18", "action": {"payment": {"receipt": "R-342", "amount": 35000.5}}}`
  with_tool(() => {
    expect sale.with_events(early).run("2027-01-08")
      == refusal(1, "event 10, on 2026-12-10, is refused: no payment has that receipt")
    expect sale.with_events(returned).with_events(twice).run("2027-01-08")
      == refusal(1, "event 11, on 2026-12-16, is refused: that payment was already returned")
    expect sale.with_events(returned).with_events(again).run("2027-01-08") == refusal(
      1,
      "event 11, on 2026-12-18, is refused: a payment with that receipt is already recorded",
    )
  })
}

test "even the only payment from before an ending can be returned" with scenarios {
  returned = `{"on": "2026-02-02", "action": {"returned_payment": "R-1"}}`
  canceled = paid_too_late().with_events(returned)
  unpaid = handed_over().with_events(returned)
  with_tool(() => {
    expect canceled.run("2026-02-02").stdout
      .contains("Paid since  165.25\nRefund      165.25\nRetained    0.00\n")
    expect unpaid.run("2026-02-02").stdout
      .contains("Paid         0.00\nStill owed   1,000.00\nHanded over  2026-01-02\n")
  })
}
