#!/usr/bin/env python3
# Replays a sale far larger than any real one, in which every milestone brings a suspension, a
# default, a notice, a cure and a resale. The history is given newest first.
import datetime

from command import report

MILESTONES = 1000
PAYMENTS_EACH = 100


def date(day):
    return str(datetime.date(2026, 1, 1) + datetime.timedelta(day))


terms = {
    "unit": "1A",
    "buyer": "first",
    "signed": date(0),
    "price": MILESTONES * PAYMENTS_EACH,
    "milestones": [{"name": f"m{i}", "promised": date(200 * i)} for i in range(MILESTONES)],
    "installments": [
        {"name": f"i{i}", "amount": PAYMENTS_EACH, "due": {"milestone": f"m{i}"}}
        for i in range(MILESTONES)
    ],
    "days_to_pay": 5,
    "suspend_after_days": 5,
    "buyer_default": {"grace_days": 5, "cure_days": 200},
    "developer_default": {"grace_days": 5, "cure_days": 200},
    "forfeit_percent": 10,
    "resale_percent": 0,
}

history = []
for i in range(MILESTONES):
    actions = [
        (10, {"default_notice_by": "buyer"}),
        (11, {"certificate": f"m{i}"}),
        (12, {"payment_notice": f"m{i}"}),
        (30, {"default_notice_by": "developer"}),
        *[(31 + n, {"payment": {"receipt": f"{i}-{n}", "amount": 1}}) for n in range(PAYMENTS_EACH)],
        (150, {"resale_to": f"buyer {i}"}),
    ]
    history += [{"on": date(200 * i + day), "action": action} for day, action in actions]

rows = report({"terms": terms, "history": history[::-1]}, date(200 * MILESTONES))
for row in ["Buyer buyer 999", "Paid 100,000.00", "Behind neither side", "handover yes"]:
    assert row in rows, row
assert sum(row.startswith("Suspended") for row in rows) == MILESTONES

# With interest, each installment is charged 6.35, and what's owed is waived before the resale. Each
# milestone is 11 days late, and credited on the installments before it.
terms["interest"] = {"buyer_percent": 36.5, "developer_percent": 0.01}
history += [{"on": date(200 * i + 140), "action": "interest_waiver"} for i in range(MILESTONES)]
rows = report({"terms": terms, "history": history[::-1]}, "9999-12-31")
for row in ["charged 6,350.00", "credited 150.53", "waived 6,199.47", "handover yes"]:
    assert row in rows, row
