#!/bin/sh
# Runs the built program, $PROGRAM, with its own Python, on the examples and on a missing file.
set -eu

"$PROGRAM" "$(dirname "$0")/../examples/dairies.json" > out
grep -qx 'Milk: flagged' out
grep -qx 'Milk and substitutes: unresolved' out
grep -qx 'Chilled drinks: clear' out

"$PROGRAM" "$(dirname "$0")/../examples/tail.json" > out
grep -qx 'Others in milk: 45, at most 20 each' out
grep -qx 'Most worth requesting: the largest of the others in milk (0 to 20)' out

"$PROGRAM" "$(dirname "$0")/../examples/tail_answered.json" > out
grep -qx 'Others in milk: 45, at most 20 each, one at least 18' out
grep -qx 'Milk: flagged' out
grep -qx '  HHI after   1849.00 to 2350.00' out

code=0
"$PROGRAM" missing 2> err || code=$?
test "$code" = 2
grep -q 'no such file or folder' err
