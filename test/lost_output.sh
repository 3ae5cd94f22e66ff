#!/bin/sh
# Output that wasn't all written must never look like a success. Each way of losing it has to end in
# exit code 3, with a message.
set -eu

example="$(dirname "$0")/../example"

# The caller redirects standard output to somewhere that loses it.
expect_lost() {
  for option in --format=statement --format=json --format=buildings --format=cessions --help; do
    code=0
    "$PROGRAM" "$example/losses.csv" "$example/contracts.json" $option 2> err || code=$?
    if [ "$code" != 3 ] || ! grep -qF 'quake-loss: the output is incomplete' err; then
      echo "$1, with $option: exit code $code, and: $(cat err)" >&2
      exit 1
    fi
  done
}

expect_lost 'standard output is closed' >&-

# Not every system has this device.
if [ -c /dev/full ]; then expect_lost 'the disk is full' > /dev/full; fi

# Descriptor 3 reads the pipe just long enough for 4 to open it without waiting.
mkfifo pipe
exec 3<> pipe 4> pipe 3<&-
expect_lost 'the reader has gone' >&4
