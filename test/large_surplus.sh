#!/bin/sh
# Settles a million buildings through a quota share and a surplus, and checks that each layer's rows
# in the sheet of cessions add up to what the statement says that it pays.
set -eu
. "$(dirname "$0")/helpers.sh"

awk 'BEGIN {
  print "id,region,occupancy,loss,sum_insured"
  for (i = 0; i < 1000000; i++) {
    sum = 200000000 + i * 7919 % 900000000
    printf "b%d,maule,%s,%d,%d\n", i, i % 10 ? "residential" : "industrial", sum / (i % 7 + 1), sum
  }
}' > losses.csv

cat > contracts.json <<'END'
{"contracts": [
  {"name": "Q", "cover": {"quota_share":
    {"cession": 30, "placement": [{"reinsurer": "Austral Re", "share": 100}]}}},
  {"name": "S", "cover": {"surplus": {
    "retention": 100000000,
    "retention_by_occupancy": {"industrial": 50000000},
    "layers": [
      {"lines": 2, "event_limit": 1000000000001, "placement": [{"reinsurer": "Andes Re", "share": 100}]},
      {"lines": 5, "placement": [{"reinsurer": "Pacific Re", "share": 80}]}
    ]}}}
]}
END

"$PROGRAM" losses.csv contracts.json > statement
"$PROGRAM" losses.csv contracts.json --format cessions > sheet.csv

# The totals are below 2^53, so awk adds them exactly.
layer_total() { awk -F, -v n="$1" '$2 == n { sum += $8 } END { printf "%.0f", sum }' sheet.csv; }

[ "$(grep -c '^S,1,' sheet.csv)" -eq 1000000 ]
[ "$(stated 'Andes Re')" = 1000000000001 ]
[ "$(layer_total 1)" = "$(stated 'Andes Re')" ]
[ "$(layer_total 2)" = "$(stated 'Pacific Re')" ]
