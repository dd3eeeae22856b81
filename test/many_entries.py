#!/usr/bin/env python3
# Replays the example with far more agreed delays, and payments after its end, than any real sale.
import datetime
import json
import os
import pathlib
import subprocess

COUNT = 100_000

sale = json.loads((pathlib.Path(__file__).parent.parent / "examples/12b.json").read_text())
canceled = datetime.date(2027, 2, 4)

actions = [(0, {"agreed_delay": {"milestone": "completion", "days": n}}) for n in range(COUNT)]
actions.append((0, {"cancellation_by": "developer"}))
actions += [(n, {"payment": {"receipt": f"late {n}", "amount": 1}}) for n in range(COUNT)]
sale["history"] += [
    {"on": str(canceled + datetime.timedelta(day)), "action": action} for day, action in actions
]

report = subprocess.run(
    [os.environ["PROGRAM"], "--on", "9999-12-31"],
    input=json.dumps(sale),
    stdout=subprocess.PIPE,
    text=True,
    check=True,
).stdout
rows = [" ".join(line.split()) for line in report.splitlines()]

for row in ["Paid 255,000.50", "Paid since 100,000.00", "Refund 215,000.50", "Retained 40,000.00"]:
    assert row in rows, row
assert sum(row.startswith("late ") for row in rows) == COUNT
