#!/bin/sh
# Runs the built program, $PROGRAM, on the example. It starts in an empty folder.
set -eu

example="$(dirname "$0")/../example"

"$PROGRAM" "$example/losses.csv" "$example/contracts.json" > out
diff "$example/statement.txt" out

code=0
"$PROGRAM" missing "$example/contracts.json" 2> err || code=$?
[ "$code" = 2 ]
grep -qF 'no such file or folder' err
