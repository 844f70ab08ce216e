#!/bin/sh
# Has the built program, $PROGRAM, write a statement to a full disk.
set -eu

if [ ! -c /dev/full ]; then
  echo "this system has no /dev/full" > "$SKIP_FILE"
  exit 0
fi

code=0
"$PROGRAM" "$(dirname "$0")/../examples/curriculum_writer.json" --today 2027-01-08 \
  > /dev/full 2> errors || code=$?
test "$code" -eq 3
grep -q '^backpay: the output is incomplete: ' errors
