#!/usr/bin/env python3
# Replays the example with far more agreed delays, late payments and returns than any real sale.
import datetime
import json
import pathlib

from command import report

COUNT = 100_000

sale = json.loads((pathlib.Path(__file__).parent.parent / "examples/12b.json").read_text())
canceled = datetime.date(2027, 2, 4)

actions = [(0, {"agreed_delay": {"milestone": "completion", "days": n}}) for n in range(COUNT)]
actions.append((0, {"cancellation_by": "developer"}))
actions += [(n, {"payment": {"receipt": f"late {n}", "amount": 1}}) for n in range(COUNT)]
sale["history"] += [
    {"on": str(canceled + datetime.timedelta(day)), "action": action} for day, action in actions
]

rows = report(sale, "9999-12-31")
for row in ["Paid 255,000.50", "Paid since 100,000.00", "Refund 215,000.50", "Retained 40,000.00"]:
    assert row in rows, row
assert sum(row.startswith("late ") for row in rows) == COUNT

# All but the first of those payments are returned, newest first. So are as many from before the
# developer's notice, while it stands.
late = [f"late {n}" for n in reversed(range(1, COUNT))]
early = [f"early {n}" for n in range(COUNT)]
sale["history"] += [
    *[{"on": "9000-01-01", "action": {"returned_payment": each.upper()}} for each in late],
    *[{"on": "2027-01-03", "action": {"payment": {"receipt": each, "amount": 0.01}}} for each in early],
    *[{"on": "2027-01-05", "action": {"returned_payment": each}} for each in early],
]
rows = report(sale, "9999-12-31")
for row in ["Paid 155,001.50", "Paid since 1.00", "Refund 115,001.50", "Retained 40,000.00"]:
    assert row in rows, row
first = rows.index("Returned Date Amount") + 1
assert rows[first : rows.index("", first)] == [
    *[f"{each} 2027-01-05 0.01" for each in early],
    *[f"{each} 9000-01-01 1.00" for each in late],
]

# On an earlier day, the late payments after the first and all their returns are left out.
assert "Left out 199,998 later events, through 9000-01-01" in report(sale, str(canceled))
