#!/usr/bin/env python3
# Replays a sale of 9 trillion at the highest rates, with far more installments than any real one,
# to the end of the calendar. Its interest is checked against a sum that's made day by day.
import datetime

from command import report

COUNT = 100_000
EACH = 90_000_000
SIGNED = datetime.date(2026, 1, 1)


def date(day):
    return str(SIGNED + datetime.timedelta(day))


# An installment falls due every day, and one is paid every other day. The work is never done.
terms = {
    "unit": "1A",
    "buyer": "Ana",
    "signed": date(0),
    "price": COUNT * EACH,
    "milestones": [{"name": "roof", "promised": date(0)}],
    "installments": [
        {"name": f"i{n}", "amount": EACH, "due": {"on": date(n)}} for n in range(COUNT)
    ],
    "days_to_pay": 5,
    "suspend_after_days": 3_652_424,
    "buyer_default": {"grace_days": 5, "cure_days": 5},
    "developer_default": {"grace_days": 5, "cure_days": 5},
    "forfeit_percent": 10,
    "resale_percent": 0,
    "interest": {"buyer_percent": 100, "developer_percent": 100},
}

PAYMENTS = 70_000
history = [
    {"on": date(2 * n), "action": {"payment": {"receipt": f"R{n}", "amount": EACH}}}
    for n in range(PAYMENTS)
]

overdue = paid = 0
for day in range(1, (datetime.date.max - SIGNED).days + 1):
    payments = min(PAYMENTS, (day + 1) // 2)
    overdue += min(COUNT, day) - payments
    paid += payments

rows = report({"terms": terms, "history": history}, "9999-12-31")

for name, installment_days in [("charged", overdue), ("credited", paid)]:
    cents = installment_days * EACH * 100 // 365
    assert f"{name} {cents // 100:,}.{cents % 100:02}" in rows, name
