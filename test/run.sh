#!/bin/sh
# Runs the built program, $PROGRAM, with its own Python, on the example and on a missing file.
set -eu

"$PROGRAM" "$(dirname "$0")/../examples/dairies.json" > out
grep -qx 'Milk: flagged' out
grep -qx 'Milk and substitutes: unresolved' out
grep -qx 'Chilled drinks: clear' out

code=0
"$PROGRAM" missing 2> err || code=$?
test "$code" = 2
grep -q 'no such file or folder' err
