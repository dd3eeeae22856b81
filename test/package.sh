#!/bin/sh
# Adds the library to another project, and runs README.md's example there.
set -eu

project="$(cd "$(dirname "$0")/.." && pwd)"

stet new caller tool empty
cd caller
stet add "$project" gallery/offplan

cp "$project/examples/12b.json" src
sed -n '/^```stet$/,/^```$/p' "$project/README.md" | grep -v '^```' > src/example.stet
cat > src/example.tests <<'END'
const sale: [u8] = embed "12b.json"

fn resell_on(date: Str, buyer: Str) -> Text {
  resell(sale.utf8_lossy(), Day.read(date) else panic("that's a date"), buyer)
}

expect resell_on("2026-07-01", "Cy") == "Cy takes over 120000.00 in payments"
expect resell_on("2027-01-08", "Cy") == "the buyer has overdue installments"
END

stet test src/example.stet
