#!/bin/sh
# Enters a payment as README.md says to, and checks the rows that it shows before and after.
set -eu

project="$(dirname "$0")/.."

# Prints README.md's block of this language and number.
block() {
  awk -v fence="\`\`\`$1" -v wanted="$2" '
    $0 == "```" { inside = 0 }
    inside { print }
    $0 == fence && ++seen == wanted { inside = 1 }
  ' "$project/README.md"
}

summary() { "$PROGRAM" "$1" --on 2027-01-08 | sed '/^$/,$d'; }

summary "$project/examples/12b.json" > before
block text 1 | diff - before

block json 1 > payment
sed '/"history": \[/r payment' "$project/examples/12b.json" > sale.json
summary sale.json | grep -vxFf before > changed
block text 2 | diff - changed
