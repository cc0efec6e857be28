#!/bin/sh
# Runs the built program, $PROGRAM, at its default size.
set -eu

"$PROGRAM" run --seed 7 > first
grep -q '^audit  *passed$' first

# A seed repeats its run, and another seed gives another.
"$PROGRAM" run --seed 7 > again
cmp first again
"$PROGRAM" run --seed 8 > other
if cmp -s first other; then exit 1; fi

# Output that can't be written is reported with 3.
if [ -w /dev/full ]; then
  status=0
  "$PROGRAM" run --seed 7 > /dev/full 2> error || status=$?
  test "$status" -eq 3
  grep -q 'output was lost' error
fi
