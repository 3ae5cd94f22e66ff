#!/bin/sh
# Settles a million buildings through a gross quota share, after a per-risk contract has left a
# third of them too little for their part. It has to pay each building's part and no more.
set -eu
. "$(dirname "$0")/helpers.sh"

awk 'BEGIN {
  print "id,region,occupancy,loss,sum_insured"
  for (i = 0; i < 1000000; i++) printf "b%d,maule,other,%d,900000000\n", i, 1 + i * 7919 % 500000000
}' > losses.csv

cat > contracts.json <<'END'
{"contracts": [
  {"name": "R", "cover": {"per_risk": [{"attachment": 100000000, "limit": 400000000,
    "placement": [{"reinsurer": "Austral Re", "share": 100}]}]}},
  {"name": "G", "cover": {"quota_share":
    {"cession": 30, "basis": "gross", "placement": [{"reinsurer": "Pacific Re", "share": 100}]}}},
  {"name": "S", "cover": {"surplus": {"retention": 100000000,
    "layers": [{"lines": 2, "placement": [{"reinsurer": "Andes Re", "share": 100}]}]}}}
]}
END

"$PROGRAM" losses.csv contracts.json > statement
"$PROGRAM" losses.csv contracts.json --format buildings > sheet.csv

# A part is 30% of the loss, rounded up, or the 100,000,000 that R leaves if that's less.
parts=$(awk -F, 'NR > 1 {
  part = int(($4 * 3 + 9) / 10)
  sum += part < 100000000 ? part : 100000000
} END { printf "%.0f", sum }' losses.csv)

[ "$(stated 'Pacific Re')" = "$parts" ]
[ "$(column_total sheet.csv 4)" = "$(stated 'Retained by the insurer')" ]
[ "$(grep -c - sheet.csv)" -eq 0 ]
[ "$(grep -c ',0$' sheet.csv)" -gt 300000 ]
