#!/bin/sh
# Settles a million buildings, and checks that the sheet's rows add up to the statement's totals.
set -eu
. "$(dirname "$0")/helpers.sh"

contracts="$(dirname "$0")/../example/contracts.json"

awk 'BEGIN {
  split("maule biobio metropolitana", regions)
  print "id,region,occupancy,loss"
  for (i = 0; i < 1000000; i++) {
    occupancy = i % 1000 == 0 ? "industrial" : "residential"
    loss = i % 1000 == 0 ? 3000000000 + i : i * 7919 % 50000000
    printf "b%d,%s,%s,%.0f\n", i, regions[i % 3 + 1], occupancy, loss
  }
}' > losses.csv

"$PROGRAM" losses.csv "$contracts" > statement
"$PROGRAM" losses.csv "$contracts" --format buildings > sheet.csv

[ "$(wc -l < sheet.csv)" -eq 1000001 ]
[ "$(column_total losses.csv 4)" = "$(stated Total)" ]
[ "$(column_total sheet.csv 4)" = "$(stated 'Retained by the insurer')" ]

# Both catastrophe layers are spent: one is fully placed, and the other 80%.
grep -qF 'Catastrophe pays 12,000,000,000 of' statement
