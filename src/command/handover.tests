// The command, on a handover and the money that comes or goes after it.
import server/scenarios
import ./sales {
  example, example_with_interest, printed, unit_3a, unit_3c, unit_3a_with_top_up, with_tool,
}

// The example goes on until only the last 160,000 is left to pay, with any interest.
const ready_to_close = `
  {"on": "2027-01-08", "action": {"payment": {"receipt": "R-400", "amount": 84999.5}}},
  {"on": "2027-06-01", "action": {"certificate": "completion"}}
  `

test "one closing check pays the price and the interest, with no part named" with scenarios {
  sale = example_with_interest().with_events(ready_to_close)
  events = `
    {"on": "2027-06-02", "action": {"payment": {"receipt": "R-500", "amount": 160055.89}}},
    {"on": "2027-06-02", "action": "handover"}
    `
  with_tool(() => {
    expect sale.with_events(events).run("2027-06-02") == printed("""
      Unit          Harbor Tower 12B
      Buyer         Ben Okafor
      Price         400,000.00
      Paid          400,055.89
      Handed over   2027-06-02
      Compensation  0.00

      Interest  Amount
      charged   598.35
      credited  542.46
      waived      0.00
      paid       55.89

      Receipt  Date            Amount  Interest  Payer
      R-101    2026-01-15   40,000.00      0.00  Ana Reyes
      R-188    2026-04-10   80,000.00      0.00  Ana Reyes
      R-342    2026-12-11   35,000.50      0.00  Ben Okafor
      R-400    2027-01-08   84,999.50      0.00  Ben Okafor
      R-500    2027-06-02  160,055.89     55.89  Ben Okafor

      Resold      From       To
      2026-06-02  Ana Reyes  Ben Okafor

      """)
  })
}

test "a large sale is handed over with compensation, years late" with scenarios {
  sale = unit_3c(scale: 100_000).with_interest(buyer: "18.25", developer: "7.5")
  events = `
    {"on": "2027-01-01", "action": {"payment": {"receipt": "R-1", "amount": 7300000000}}},
    {"on": "2027-02-11",
      "action": {"payment": {"receipt": "R-2", "amount": 7350000000, "interest": 50000000}}},
    {"on": "2030-03-01", "action": {"certificate": "roof"}},
    {"on": "2030-03-01", "action": {"certificate": "completion"}},
    {"on": "2030-03-02", "action": {"payment_notice": "completion"}},
    {"on": "2030-03-12", "action": {"payment": {"receipt": "R-3", "amount": 21900000000}}},
    {"on": "2030-03-15", "action": "handover"}
    `
  with_tool(() => {
    expect sale.with_events(events).run("2030-04-01") == printed("""
      Unit          3C
      Buyer         Ana Reyes
      Price         36,500,000,000.00
      Paid          36,550,000,000.00
      Overpaid      13,500,000.00
      Handed over   2030-03-15
      Compensation  3,291,040,273.97

      Interest            Amount
      charged      36,500,000.00
      credited  3,291,040,273.97
      waived                0.00
      paid         36,500,000.00

      Receipt  Date                   Amount       Interest  Payer
      R-1      2027-01-01   7,300,000,000.00           0.00  Ana Reyes
      R-2      2027-02-11   7,350,000,000.00  36,500,000.00  Ana Reyes
      R-3      2030-03-12  21,900,000,000.00           0.00  Ana Reyes

      """)
  })
}

test "a payment after a handover is overpaid" with scenarios {
  events = `
    {"on": "2026-01-01", "action": {"payment": {"receipt": "R-1", "amount": 200}}},
    {"on": "2026-03-01", "action": {"certificate": "roof"}},
    {"on": "2026-03-05", "action": {"payment": {"receipt": "R-2", "amount": 810}}},
    {"on": "2026-06-01", "action": {"certificate": "completion"}},
    {"on": "2026-06-02", "action": "handover"},
    {"on": "2026-07-01", "action": {"payment": {"receipt": "R-3", "amount": 50}}}
    `
  with_tool(() => {
    expect unit_3a().with_events(events).run("2026-07-01") == printed("""
      Unit         3A
      Buyer        Ana
      Price        1,000.00
      Paid         1,060.00
      Overpaid     60.00
      Handed over  2026-06-02
      Paid since   50.00

      Receipt  Date        Amount  Payer
      R-1      2026-01-01  200.00  Ana
      R-2      2026-03-05  810.00  Ana
      R-3      2026-07-01   50.00  Ana

      """)
  })
}

test "a closing check that bounces and is replaced is counted once" with scenarios {
  sale = example().with_events(ready_to_close)
  events = `
    {"on": "2027-06-02", "action": {"payment": {"receipt": "R-500", "amount": 160000}}},
    {"on": "2027-06-02", "action": "handover"},
    {"on": "2027-06-06", "action": {"payment": {"receipt": "R-501", "amount": 160000}}},
    {"on": "2027-06-07", "action": {"returned_payment": "R-500"}}
    `
  with_tool(() => {
    expect sale.with_events(events).run("2027-06-08") == printed("""
      Unit         Harbor Tower 12B
      Buyer        Ben Okafor
      Price        400,000.00
      Paid         400,000.00
      Handed over  2027-06-02
      Paid since   160,000.00

      Receipt  Date            Amount  Payer
      R-101    2026-01-15   40,000.00  Ana Reyes
      R-188    2026-04-10   80,000.00  Ana Reyes
      R-342    2026-12-11   35,000.50  Ben Okafor
      R-400    2027-01-08   84,999.50  Ben Okafor
      R-500    2027-06-02  160,000.00  Ben Okafor
      R-501    2027-06-06  160,000.00  Ben Okafor

      Returned  Date            Amount
      R-500     2027-06-07  160,000.00

      Resold      From       To
      2026-06-02  Ana Reyes  Ben Okafor

      """)
  })
}

test "what isn't replaced of a closing check is still owed, with its interest" with scenarios {
  sale = example_with_interest().with_events(ready_to_close)
  events = `
    {"on": "2027-06-02",
      "action": {"payment": {"receipt": "R-500", "amount": 160055.89, "interest": 55.89}}},
    {"on": "2027-06-02", "action": "handover"},
    {"on": "2027-06-05", "action": {"returned_payment": "R-500"}},
    {"on": "2027-06-20", "action": {"payment": {"receipt": "R-501", "amount": 100000}}}
    `
  with_tool(() => {
    expect sale.with_events(events).run("2027-07-30") == printed("""
      Unit          Harbor Tower 12B
      Buyer         Ben Okafor
      Price         400,000.00
      Paid          340,000.00
      Still owed    60,055.89
      Handed over   2027-06-02
      Paid since    100,000.00
      Compensation  0.00

      Interest  Amount
      charged   598.35
      credited  542.46
      waived      0.00
      paid        0.00

      Receipt  Date            Amount  Interest  Payer
      R-101    2026-01-15   40,000.00      0.00  Ana Reyes
      R-188    2026-04-10   80,000.00      0.00  Ana Reyes
      R-342    2026-12-11   35,000.50      0.00  Ben Okafor
      R-400    2027-01-08   84,999.50      0.00  Ben Okafor
      R-500    2027-06-02  160,055.89     55.89  Ben Okafor
      R-501    2027-06-20  100,000.00      0.00  Ben Okafor

      Returned  Date            Amount
      R-500     2027-06-05  160,055.89

      Resold      From       To
      2026-06-02  Ana Reyes  Ben Okafor

      """)
  })
}

test "interest that bounces after a handover and is replaced isn't overpaid" with scenarios {
  sale = example_with_interest().with_events(ready_to_close)
  events = `
    {"on": "2027-06-02", "action": {"payment": {"receipt": "R-500", "amount": 160000}}},
    {"on": "2027-06-02",
      "action": {"payment": {"receipt": "R-501", "amount": 55.89, "interest": 55.89}}},
    {"on": "2027-06-02", "action": "handover"},
    {"on": "2027-06-05", "action": {"returned_payment": "R-501"}},
    {"on": "2027-06-06",
      "action": {"payment": {"receipt": "R-502", "amount": 55.89, "interest": 55.89}}}
    `
  with_tool(() => {
    expect sale.with_events(events).run("2027-06-07") == printed("""
      Unit          Harbor Tower 12B
      Buyer         Ben Okafor
      Price         400,000.00
      Paid          400,055.89
      Handed over   2027-06-02
      Paid since    55.89
      Compensation  0.00

      Interest  Amount
      charged   598.35
      credited  542.46
      waived      0.00
      paid        0.00

      Receipt  Date            Amount  Interest  Payer
      R-101    2026-01-15   40,000.00      0.00  Ana Reyes
      R-188    2026-04-10   80,000.00      0.00  Ana Reyes
      R-342    2026-12-11   35,000.50      0.00  Ben Okafor
      R-400    2027-01-08   84,999.50      0.00  Ben Okafor
      R-500    2027-06-02  160,000.00      0.00  Ben Okafor
      R-501    2027-06-02       55.89     55.89  Ben Okafor
      R-502    2027-06-06       55.89      0.00  Ben Okafor

      Returned  Date        Amount
      R-501     2027-06-05   55.89

      Resold      From       To
      2026-06-02  Ana Reyes  Ben Okafor

      """)
  })
}

test "a report shows what's still owed beside the compensation, and then what's left out"
    with scenarios {
  sale = unit_3a_with_top_up().with_interest(buyer: "36.5", developer: "7.3")
  events = `
    {"on": "2026-01-01", "action": {"payment": {"receipt": "R-1", "amount": 20000}}},
    {"on": "2026-03-10", "action": {"payment": {"receipt": "R-2", "amount": 10000}}},
    {"on": "2026-03-11", "action": {"certificate": "roof"}},
    {"on": "2026-06-01", "action": {"payment": {"receipt": "R-3", "amount": 70000}}},
    {"on": "2026-06-01", "action": {"certificate": "completion"}},
    {"on": "2026-06-02", "action": "handover"},
    {"on": "2026-06-05", "action": {"returned_payment": "R-3"}},
    {"on": "2026-06-08", "action": {"payment": {"receipt": "R-4", "amount": 30000}}},
    {"on": "2026-07-01", "action": {"payment": {"receipt": "R-5", "amount": 40000}}}
    `
  with_tool(() => {
    expect sale.with_events(events).run("2026-06-10") == printed("""
      Unit          3A
      Buyer         Ana
      Price         100,000.00
      Paid          60,000.00
      Still owed    40,000.00
      Handed over   2026-06-02
      Paid since    30,000.00
      Compensation  42.00
      Left out      1 later event, through 2026-07-01

      Interest  Amount
      charged     0.00
      credited   42.00
      waived      0.00
      paid        0.00

      Receipt  Date           Amount  Interest  Payer
      R-1      2026-01-01  20,000.00      0.00  Ana
      R-2      2026-03-10  10,000.00      0.00  Ana
      R-3      2026-06-01  70,000.00      0.00  Ana
      R-4      2026-06-08  30,000.00      0.00  Ana

      Returned  Date           Amount
      R-3       2026-06-05  70,000.00

      """)
  })
}
