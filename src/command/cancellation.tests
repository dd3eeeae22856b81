// The command, on a cancellation and the money that comes or goes after it.
import server/scenarios
import ./sales {
  SaleFile, example, example_with_interest, paid_too_late, printed, unit_3a, unit_3c, with_tool,
}

test "a developer who cancels retains the interest, and none is paid afterward" with scenarios {
  events = `
    {"on": "2027-02-01",
      "action": {"payment": {"receipt": "R-400", "amount": 300, "interest": 300}}},
    {"on": "2027-02-04", "action": {"cancellation_by": "developer"}},
    {"on": "2027-02-05",
      "action": {"payment": {"receipt": "R-401", "amount": 65500, "interest": 500.5}}}
    `
  with_tool(() => {
    expect example_with_interest().with_events(events).run("2027-06-01") == printed("""
      Unit          Harbor Tower 12B
      Buyer         Ben Okafor
      Price         400,000.00
      Paid          220,800.50
      Canceled      2027-02-04, by the developer
      Paid since    65,500.00
      Refund        180,101.88
      Retained      40,698.62
      Compensation  0.00

      Interest    Amount
      charged   1,241.08
      credited    542.46
      waived        0.00
      paid        300.00

      Receipt  Date           Amount  Interest  Payer
      R-101    2026-01-15  40,000.00      0.00  Ana Reyes
      R-188    2026-04-10  80,000.00      0.00  Ana Reyes
      R-342    2026-12-11  35,000.50      0.00  Ben Okafor
      R-400    2027-02-01     300.00    300.00  Ben Okafor
      R-401    2027-02-05  65,500.00      0.00  Ben Okafor

      Resold      From       To
      2026-06-02  Ana Reyes  Ben Okafor

      """)
  })
}

test "a buyer who cancels is compensated with the whole credit" with scenarios {
  sale = unit_3c().with_interest(buyer: "10", developer: "5")
  events = `
    {"on": "2027-01-01", "action": {"payment": {"receipt": "R-1", "amount": 73000}}},
    {"on": "2027-02-11",
      "action": {"payment": {"receipt": "R-2", "amount": 73200, "interest": 200}}},
    {"on": "2027-04-01", "action": {"default_notice_by": "buyer"}},
    {"on": "2027-04-17", "action": {"cancellation_by": "buyer"}}
    `
  with_tool(() => {
    expect sale.with_events(events).run("2027-12-31") == printed("""
      Unit          3C
      Buyer         Ana Reyes
      Price         365,000.00
      Paid          146,200.00
      Canceled      2027-04-17, by the buyer
      Refund        146,200.00
      Retained      0.00
      Compensation  940.00

      Interest  Amount
      charged   200.00
      credited  940.00
      waived      0.00
      paid      200.00

      Receipt  Date           Amount  Interest  Payer
      R-1      2027-01-01  73,000.00      0.00  Ana Reyes
      R-2      2027-02-11  73,200.00    200.00  Ana Reyes

      """)
  })
}

test "a transfer that arrives after a cancellation is refunded" with scenarios {
  events = `
    {"on": "2027-02-04", "action": {"cancellation_by": "developer"}},
    {"on": "2027-02-05", "action": {"payment": {"receipt": "R-400", "amount": 64999.50}}}
    `
  with_tool(() => {
    expect example().with_events(events).run("2027-02-10") == printed("""
      Unit        Harbor Tower 12B
      Buyer       Ben Okafor
      Price       400,000.00
      Paid        220,000.00
      Canceled    2027-02-04, by the developer
      Paid since  64,999.50
      Refund      180,000.00
      Retained    40,000.00

      Receipt  Date           Amount  Payer
      R-101    2026-01-15  40,000.00  Ana Reyes
      R-188    2026-04-10  80,000.00  Ana Reyes
      R-342    2026-12-11  35,000.50  Ben Okafor
      R-400    2027-02-05  64,999.50  Ben Okafor

      Resold      From       To
      2026-06-02  Ana Reyes  Ben Okafor

      """)
    expect example()
      .with_events(events)
      .run("2027-02-04").stdout
      .contains("by the developer\nRefund    115,000.50\n")
  })
}

test "late money doesn't make up the forfeit, even on the day of canceling" with scenarios {
  with_tool(() => {
    expect paid_too_late().run("2026-02-01") == printed("""
      Unit        3A
      Buyer       Ana
      Price       1,000.00
      Paid        225.25
      Canceled    2026-01-18, by the developer
      Paid since  165.25
      Refund      165.25
      Retained    60.00

      Receipt  Date        Amount  Payer
      R-1      2026-01-01   60.00  Ana
      R-2      2026-01-18  140.00  Ana
      R-3      2026-02-01   25.25  Ana

      """)
  })
}

test "a buyer who canceled gets back what's paid since, up to the report's date" with scenarios {
  events = `
    {"on": "2026-01-01", "action": {"payment": {"receipt": "R-1", "amount": 200}}},
    {"on": "2026-04-01", "action": {"default_notice_by": "buyer"}},
    {"on": "2026-04-12", "action": {"cancellation_by": "buyer"}},
    {"on": "2026-05-01", "action": {"payment": {"receipt": "R-2", "amount": 50}}},
    {"on": "2026-06-01", "action": {"payment": {"receipt": "R-3", "amount": 50}}}
    `
  with_tool(() => {
    expect unit_3a().with_events(events).run("2026-05-31") == printed("""
      Unit        3A
      Buyer       Ana
      Price       1,000.00
      Paid        250.00
      Canceled    2026-04-12, by the buyer
      Paid since  50.00
      Refund      250.00
      Retained    0.00
      Left out    1 later event, through 2026-06-01

      Receipt  Date        Amount  Payer
      R-1      2026-01-01  200.00  Ana
      R-2      2026-05-01   50.00  Ana

      """)
  })
}

test "returns after a cancellation come off the refund, and are listed in order" with scenarios {
  events = `
    {"on": "2027-02-02", "action": {"payment": {"receipt": "R-400", "amount": 10000}}},
    {"on": "2027-02-04", "action": {"cancellation_by": "developer"}},
    {"on": "2027-02-05", "action": {"payment": {"receipt": "R-401", "amount": 5000}}},
    {"on": "2027-02-05", "action": {"payment": {"receipt": "R-402", "amount": 700}}},
    {"on": "2027-02-08", "action": {"returned_payment": "R-401"}},
    {"on": "2027-02-09", "action": {"returned_payment": "R-400"}}
    `
  with_tool(() => {
    expect example().with_events(events).run("2027-02-10") == printed("""
      Unit        Harbor Tower 12B
      Buyer       Ben Okafor
      Price       400,000.00
      Paid        155,700.50
      Canceled    2027-02-04, by the developer
      Paid since  700.00
      Refund      115,700.50
      Retained    40,000.00

      Receipt  Date           Amount  Payer
      R-101    2026-01-15  40,000.00  Ana Reyes
      R-188    2026-04-10  80,000.00  Ana Reyes
      R-342    2026-12-11  35,000.50  Ben Okafor
      R-400    2027-02-02  10,000.00  Ben Okafor
      R-401    2027-02-05   5,000.00  Ben Okafor
      R-402    2027-02-05     700.00  Ben Okafor

      Returned  Date           Amount
      R-401     2027-02-08   5,000.00
      R-400     2027-02-09  10,000.00

      Resold      From       To
      2026-06-02  Ana Reyes  Ben Okafor

      """)
  })
}

// The developer retains 40,000 of the 80,000 that seems to be paid.
fn canceled_on_a_check() -> SaleFile {
  example().without_history().with_events(`
    {"on": "2026-01-15", "action": {"payment": {"receipt": "R-1", "amount": 30000}}},
    {"on": "2026-03-28", "action": {"certificate": "foundation"}},
    {"on": "2026-03-30", "action": {"payment_notice": "foundation"}},
    {"on": "2026-04-24", "action": {"default_notice_by": "developer"}},
    {"on": "2026-05-22", "action": {"payment": {"receipt": "R-2", "amount": 50000}}},
    {"on": "2026-05-25", "action": {"cancellation_by": "developer"}}
    `)
}

test "a check that bounces after a cancellation is neither refunded nor retained" with scenarios {
  returned = `{"on": "2026-05-28", "action": {"returned_payment": "R-2"}}`
  with_tool(() => {
    expect canceled_on_a_check().with_events(returned).run("2026-06-01") == printed("""
      Unit      Harbor Tower 12B
      Buyer     Ana Reyes
      Price     400,000.00
      Paid      30,000.00
      Canceled  2026-05-25, by the developer
      Refund    0.00
      Retained  30,000.00

      Receipt  Date           Amount  Payer
      R-1      2026-01-15  30,000.00  Ana Reyes
      R-2      2026-05-22  50,000.00  Ana Reyes

      Returned  Date           Amount
      R-2       2026-05-28  50,000.00

      """)
  })
}

test "money since a cancellation is refunded in full, though it replaces a check" with scenarios {
  receipt = each("R-2", "r\u{2013}2\u{200b}")
  events = """
    \{"on": "2026-05-27", "action": \{"payment": \{"receipt": "R-3", "amount": 50000}}},
    \{"on": "2026-05-28", "action": \{"returned_payment": "{receipt}"}}
    """
  with_tool(() => {
    expect canceled_on_a_check().with_events(events).run("2026-06-10") == printed("""
      Unit        Harbor Tower 12B
      Buyer       Ana Reyes
      Price       400,000.00
      Paid        80,000.00
      Canceled    2026-05-25, by the developer
      Paid since  50,000.00
      Refund      50,000.00
      Retained    30,000.00

      Receipt  Date           Amount  Payer
      R-1      2026-01-15  30,000.00  Ana Reyes
      R-2      2026-05-22  50,000.00  Ana Reyes
      R-3      2026-05-27  50,000.00  Ana Reyes

      Returned  Date           Amount
      R-2       2026-05-28  50,000.00

      """)
  })
}
