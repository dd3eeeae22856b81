#!/bin/sh
# Adds the library to another project, and runs README.md's example there.
set -eu

project="$(cd "$(dirname "$0")/.." && pwd)"

stet new caller tool empty
cd caller
stet add "$project" gallery/offplan

cp "$project/examples/12b.json" src
sed -n '/^```stet$/,/^```$/p' "$project/README.md" | grep -v '^```' > src/example.stet
cat > src/example.tests <<'END'
const sale: [u8] = embed "12b.json"

fn resell_on(date: Str, buyer: Str) -> Text {
  resell(sale.utf8_lossy(), Day.read(date) else panic("that's a date"), buyer)
}

expect resell_on("2026-07-01", "Cy") == "Cy takes over 120000.00 in payments"
expect resell_on("2027-01-08", "Cy") == "the buyer has overdue installments"
expect resell_on("2026-07-01", " ") == "the new buyer needs a name"

test "a caller can ask where the contract stands" {
  day = Day.read("2027-01-08") else panic("that's a date")
  contract = json.decode_strict<Sale>(sale).replay(day)
  expect contract.due_now() == 64_999.50
  expect contract.standing(:buyer) == :under_notice(day.plus(26))
  expect contract.cancellation_refusal(:developer) == :time_to_cure
  expect contract.settlement(:developer).retained == 40_000
  expect offplan.lines(contract)[2].status == :overdue(day.plus(-28))
  expect offplan.buyer_days_late(contract) == 28
}

test "a caller can record money that comes after a cancellation" {
  day = Day.read("2027-02-04") else panic("that's a date")
  var contract = json.decode_strict<Sale>(sale).replay(day)
  contract.record(:cancellation_by(:developer))
  contract.advance_to(day.plus(1))
  contract.record(:payment(offplan.Payment { receipt: "R-400", amount: 64_999.50 }))
  expect contract.ledger.entries[3].on == day.plus(1)
  expect contract.paid_since_end == 64_999.50
  expect contract.ending
    == :canceled(day, :developer, offplan.Settlement { refund: 180_000, retained: 40_000 })
}

test "a caller can record and list returns" {
  day = Day.read("2027-01-08") else panic("that's a date")
  var contract = json.decode_strict<Sale>(sale).replay(day)
  contract.record(:returned_payment("r-342"))
  expect contract.ledger.returns == [offplan.Return { on: day, receipt: "R-342", amount: 35_000.50 }]
  expect contract.ledger.entries[2].is_returned and contract.ledger.total == 120_000
}

test "a caller can ask what's still owed after a handover" {
  day = Day.read("2027-06-01") else panic("that's a date")
  var contract = json.decode_strict<Sale>(sale).replay(day)
  contract.record(:certificate("completion"))
  contract.record(:payment(offplan.Payment { receipt: "R-400", amount: 245_000 }))
  contract.record(:handover)
  expect contract.overpaid() == 0.50 and contract.still_owed() == 0
  contract.record(:returned_payment("R-342"))
  expect contract.overpaid() == 0 and contract.still_owed() == 35_000
}

test "a caller gets the same interest, however it steps through the days" {
  day = Day.read("2027-01-08") else panic("that's a date")
  var with_interest = json.decode_strict<Sale>(sale)
  with_interest.terms.interest = offplan.InterestRates { buyer_percent: 12, developer_percent: 3 }
  var contract = with_interest.replay(day)
  expect contract.interest() == offplan.Interest { charged: 598.35, credited: 542.46 }
  expect contract.interest_owed() == 55.89 and contract.waiver_refusal() is none
  expect contract.settlement(:buyer).compensation == 542.46
  for days in 1..=1000 { contract.advance_to(day.plus(days)) }
  expect contract.interest() == with_interest.replay(day.plus(1000)).interest()
}
END

stet test src/example.stet
