{
  "terms": {
    "unit": "Harbor Tower 12B",
    "buyer": "Ana Reyes",
    "signed": "2026-01-15",
    "price": 400000,
    "milestones": [
      {"name": "foundation", "promised": "2026-04-01"},
      {"name": "roof", "promised": "2026-09-01"},
      {"name": "completion", "promised": "2027-06-01"}
    ],
    "installments": [
      {"name": "deposit", "amount": 40000, "due": {"on": "2026-01-15"}},
      {"name": "first stage", "amount": 80000, "due": {"milestone": "foundation"}},
      {"name": "second stage", "amount": 100000, "due": {"milestone": "roof"}},
      {"name": "anniversary", "amount": 20000, "due": {"on": "2027-01-15"}},
      {"name": "balance", "amount": 160000, "due": {"milestone": "completion"}}
    ],
    "days_to_pay": 14,
    "suspend_after_days": 45,
    "buyer_default": {"grace_days": 10, "cure_days": 30},
    "developer_default": {"grace_days": 180, "cure_days": 60},
    "forfeit_percent": 10,
    "resale_percent": 30
  },
  "history": [
    {"on": "2026-01-15", "action": {"payment": {"receipt": "R-101", "amount": 40000}}},
    {"on": "2026-03-28", "action": {"certificate": "foundation"}},
    {"on": "2026-03-30", "action": {"payment_notice": "foundation"}},
    {"on": "2026-04-10", "action": {"payment": {"receipt": "R-188", "amount": 80000}}},
    {"on": "2026-06-02", "action": {"resale_to": "Ben Okafor"}},
    {"on": "2026-08-20", "action": {"agreed_delay": {"milestone": "roof", "days": 30}}},
    {"on": "2026-11-25", "action": {"certificate": "roof"}},
    {"on": "2026-11-27", "action": {"payment_notice": "roof"}},
    {"on": "2026-12-11", "action": {"payment": {"receipt": "R-342", "amount": 35000.50}}},
    {"on": "2027-01-04", "action": {"default_notice_by": "developer"}}
  ]
}
