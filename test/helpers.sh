# Helpers for the large*.sh scripts. With no #! line, this file isn't run as a test.

# `stated LABEL` prints the amount beside a label in the file called statement.
stated() { tr -d , < statement | sed -n "s/^$1  *\([0-9]*\).*/\1/p"; }

# `column_total FILE N` adds up column N of a CSV. The totals are below 2^53, so awk is exact.
column_total() { awk -F, -v n="$2" 'NR > 1 { sum += $n } END { printf "%.0f", sum }' "$1"; }
