// The command, on which side is behind and what each may do about it.
import server/scenarios
import ./sales { printed, unit_3a_with_top_up, with_tool }

test "before the signing, money and work count, but no action is open" with scenarios {
  events = `
    {"on": "2025-12-20", "action": {"payment": {"receipt": "R-1", "amount": 5000}}},
    {"on": "2025-12-22", "action": {"certificate": "roof"}}
    `
  with_tool(() => {
    expect unit_3a_with_top_up().with_events(events).run("2025-12-28") == printed("""
      Unit          3A
      Buyer         Ana
      Price         100,000.00
      Paid          5,000.00
      Due now       0.00
      As of         2025-12-28
      Behind        neither side
      Buyer is      on time
      Developer is  on time

      Milestone   Promised    Status
      roof        2026-03-01  certified 2025-12-22
      completion  2026-06-01  awaited

      Installment     Amount      Paid  Status
      deposit      20,000.00  5,000.00  due 2026-01-01
      top-up       10,000.00      0.00  due 2026-03-10
      balance      70,000.00      0.00  awaits the payment notice

      Receipt  Date          Amount  Payer
      R-1      2025-12-20  5,000.00  Ana

      Action                           Open
      resale                           no: the contract isn't signed yet
      handover                         no: the contract isn't signed yet
      default notice by the buyer      no: the contract isn't signed yet
      cancellation by the buyer        no: the contract isn't signed yet
      default notice by the developer  no: the contract isn't signed yet
      cancellation by the developer    no: the contract isn't signed yet

      If canceled         Refund  Retained
      by the buyer      5,000.00      0.00
      by the developer      0.00  5,000.00

      """)
  })
}

test "an installment that's due today isn't late, though work that's a day behind is"
    with scenarios {
  milestones = `
    [
      {"name": "roof", "promised": "2026-03-01"},
      {"name": "completion", "promised": "2026-03-09"}
    ]
    `
  sale = unit_3a_with_top_up().with_term("milestones", milestones)
  events = `
    {"on": "2026-01-01", "action": {"payment": {"receipt": "R-1", "amount": 19000}}},
    {"on": "2026-03-09", "action": {"payment": {"receipt": "R-2", "amount": 1000}}},
    {"on": "2026-03-09", "action": {"certificate": "roof"}}
    `
  with_tool(() => {
    expect sale.with_events(events).run("2026-03-10") == printed("""
      Unit          3A
      Buyer         Ana
      Price         100,000.00
      Paid          20,000.00
      Due now       10,000.00
      As of         2026-03-10
      Behind        the developer
      Buyer is      on time
      Developer is  1 day late, within the grace period

      Milestone   Promised    Status
      roof        2026-03-01  certified 2026-03-09
      completion  2026-03-09  1 day late

      Installment     Amount       Paid  Status
      deposit      20,000.00  20,000.00  paid
      top-up       10,000.00       0.00  due today
      balance      70,000.00       0.00  awaits the payment notice

      Receipt  Date           Amount  Payer
      R-1      2026-01-01  19,000.00  Ana
      R-2      2026-03-09   1,000.00  Ana

      Action                           Open
      payment notice for roof          yes
      resale                           no: too little of the price is paid
      handover                         no: not all of the work is certified
      default notice by the buyer      no: the other side isn't in default
      cancellation by the buyer        no: the other side isn't in default
      default notice by the developer  no: the other side isn't in default
      cancellation by the developer    no: the other side isn't in default

      If canceled          Refund   Retained
      by the buyer      20,000.00       0.00
      by the developer  10,000.00  10,000.00

      """)
  })
}

test "a buyer who's in default can give notice during a suspension" with scenarios {
  events = `
    {"on": "2026-01-01", "action": {"payment": {"receipt": "R-1", "amount": 20000}}},
    {"on": "2026-03-12", "action": {"payment": {"receipt": "R-2", "amount": 4000}}},
    {"on": "2026-04-02", "action": {"default_notice_by": "buyer"}}
    `
  with_tool(() => {
    expect unit_3a_with_top_up().with_events(events).run("2026-04-05") == printed("""
      Unit          3A
      Buyer         Ana
      Price         100,000.00
      Paid          24,000.00
      Due now       0.00
      As of         2026-04-05
      Behind        both sides
      Buyer is      11 days late, in default
      Developer is  35 days late, under notice to cure by 2026-04-12
      Suspended     the buyer's duties, from 2026-03-22 through today

      Milestone   Promised    Status
      roof        2026-03-01  35 days late
      completion  2026-06-01  awaited

      Installment     Amount       Paid  Status
      deposit      20,000.00  20,000.00  paid
      top-up       10,000.00   4,000.00  suspended, was due 2026-03-10
      balance      70,000.00       0.00  awaits the certificate

      Receipt  Date           Amount  Payer
      R-1      2026-01-01  20,000.00  Ana
      R-2      2026-03-12   4,000.00  Ana

      Action                           Open
      resale                           no: the buyer has overdue installments
      handover                         no: not all of the work is certified
      default notice by the buyer      no: the other side is already under notice
      cancellation by the buyer        no: the other side still has time to cure
      default notice by the developer  no: the buyer's duties are suspended
      cancellation by the developer    no: the buyer's duties are suspended

      If canceled          Refund   Retained
      by the buyer      24,000.00       0.00
      by the developer  14,000.00  10,000.00

      """)
  })
}

test "when both sides are in default, only the buyer may cancel" with scenarios {
  sale = unit_3a_with_top_up()
    .with_term("suspend_after_days", "90")
    .with_interest(buyer: "36.5", developer: "7.3")
  events = `
    {"on": "2026-01-01", "action": {"payment": {"receipt": "R-1", "amount": 20000}}},
    {"on": "2026-04-02", "action": {"default_notice_by": "buyer"}}
    `
  with_tool(() => {
    expect sale.with_events(events).run("2026-04-13") == printed("""
      Unit          3A
      Buyer         Ana
      Price         100,000.00
      Paid          20,000.00
      Due now       10,000.00
      As of         2026-04-13
      Behind        both sides
      Buyer is      34 days late, in default
      Developer is  43 days late, and didn't cure by 2026-04-12

      Milestone   Promised    Status
      roof        2026-03-01  43 days late
      completion  2026-06-01  awaited

      Installment     Amount       Paid  Status
      deposit      20,000.00  20,000.00  paid
      top-up       10,000.00       0.00  overdue, was due 2026-03-10
      balance      70,000.00       0.00  awaits the certificate

      Interest           Amount
      charged            340.00
      credited           172.00
      waived               0.00
      paid                 0.00
      owed by the buyer  168.00

      Receipt  Date           Amount  Interest  Payer
      R-1      2026-01-01  20,000.00      0.00  Ana

      Action                           Open
      resale                           no: the buyer has overdue installments
      handover                         no: not all of the work is certified
      default notice by the buyer      no: the other side is already under notice
      cancellation by the buyer        yes
      default notice by the developer  no: the developer is in default itself
      cancellation by the developer    no: the developer is in default itself

      If canceled          Refund   Retained  Compensation
      by the buyer      20,000.00       0.00        172.00
      by the developer   9,832.00  10,168.00          0.00

      """)
  })
}
